// A month's return, as both its commissioner and the ward office see it. Each time that it's handed
// in makes a new version.
import time { Date, YearMonth }
import ./calendar { first_year }
import ./totals { Line, Totals }

pub table Status | label: Str {
  not_handed_in  | "Not handed in"
  waiting        | "Waiting"
  questioned     | "Questioned"
  accepted       | "Accepted"
  replaced       | "Replaced"
}

pub type ReturnMonth = YearMonth where it.year >= first_year, "Check the year."

pub type Message = Text
  where not it.is_blank() and it.char_count() <= 500,
    "Write your question, in up to 500 characters."

pub data Question { line: Line, message: Message }

// A clerk's decision. It has no question if they accepted.
pub data Review { clerk: Text, at: Moment, question: Question? }

// `review` is the last decision. A version that was accepted after all has an `earlier_question`.
pub data Version {
  key number: Int,
  totals: Totals,
  handed_in_at: Moment,
  status: Status,
  review: Review?,
  earlier_question: Review?,
}

// A return stands as its latest version does.
pub fn status_of(versions: [Version]) -> Status { versions.last()?.status else :not_handed_in }

// What counts in the ward's figures. A correction takes over only once it's accepted too.
pub fn accepted_totals(versions: [Version]) -> Totals? {
  claim (result is none) == versions.all(it => it.status is not :accepted)
  claim if result is some(totals) {
    any i in 0..versions.size {
      versions[i].status is :accepted
        and versions[i].totals == totals
        and every later in i + 1..versions.size { versions[later].status is not :accepted }
    }
  }

  versions.last_where(it => it.status is :accepted)?.totals
}

pub table Obstacle | message: Str {
  month_not_over   | "A return can be handed in once its month is over."
  nothing_new      | "You've already handed in these totals."
}

// Why these totals can't be handed in now, or none if they can.
pub fn obstacle(month: YearMonth, today: Date, totals: Totals, latest: Version?) -> Obstacle? {
  spec is_over = month.year < today.year or (month.year == today.year and month.month < today.month)
  claim if not is_over { result is not none }

  // This never blocks a missing return, an answer to a question or a correction.
  claim if is_over and latest is none { result is none }
  claim if is_over and latest is some(version) {
    (result is none) == (version.status is :questioned or version.totals != totals)
  }

  if month >= today.year_month() { return :month_not_over }
  version = try latest
  if version.totals == totals and version.status is not :questioned { :nothing_new } else { none }
}
