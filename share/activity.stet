// What a commissioner can record having done. This is all that the totals depend on.
import time { Date }
import ./calendar { first_year }

// Every kind makes its date an active day.
pub table Kind            | label: Str                | is_visit: Bool | is_consultation: Bool {
  visit                   | "Visit"                   | true           | false
  visit_with_consultation | "Visit with consultation" | true           | true
  consultation            | "Consultation"            | false          | true
  service_contact         | "Contact with a service"  | false          | false
  meeting                 | "Meeting"                 | false          | false
  training                | "Training"                | false          | false
  community_work          | "Community work"          | false          | false
}

// These are the topics of the national activity record, in its order.
pub table Topic    | label: Str {
  care_at_home     | "Care at home"
  care_insurance   | "Long-term care insurance"
  health           | "Health and medical care"
  parenting        | "Parenting and maternity"
  child_community  | "Children in the community"
  child_school     | "Children at school"
  living_costs     | "Living costs"
  pensions         | "Pensions and insurance"
  work             | "Work"
  family           | "Family relationships"
  housing          | "Housing"
  environment      | "Living environment"
  everyday_support | "Everyday support"
  other            | "Other"
}

pub type DiaryDate = Date where it.year >= first_year, "Check the year."

pub data Activity { date: DiaryDate, kind: Kind, topic: Topic? = none }
  where @kind.is_consultation == (@topic is not none),
    "A consultation has one topic, and nothing else has any."
