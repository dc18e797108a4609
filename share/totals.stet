// How a month's activities become its totals.
import time { Date }
import ./activity { Activity, Topic }

// One line of the return. A clerk's question is about one of these.
pub type Line = visits | consultations | active_days | topic(Topic)

pub const main_lines: List<Line> = [:visits, :consultations, :active_days]
pub const topic_lines: List<Line> = Topic.all.map(topic => Line.topic(topic))
pub const all_lines: List<Line> = main_lines + topic_lines

pub fn Line.label(self) -> Text {
  match self {
    :visits => "Visits"
    :consultations => "Consultations"
    :active_days => "Active days"
    :topic(topic) => topic.label
  }
}

// What stands for the line in an address.
pub fn Line.slug(self) -> Text {
  match self {
    :visits => "visits"
    :consultations => "consultations"
    :active_days => "active_days"
    :topic(topic) => topic.name
  }
}

pub fn line_with_slug(slug: Str) -> Line? { all_lines.first_where(line => line.slug() == slug) }

// Whether the activity is one of those that make up this line's total.
pub fn Line.includes(self, activity: Activity) -> Bool {
  match self {
    :visits => activity.kind.is_visit
    :consultations => activity.kind.is_consultation
    :active_days => true
    :topic(topic) => activity.topic == topic
  }
}

pub data TopicCount { topic: Topic, count: Size }

// All that the ward office is told about a month.
pub data Totals { visits: Size, consultations: Size, active_days: Size, topics: List<TopicCount> }

pub fn Totals.on(self, line: Line) -> Int {
  claim result == count_of(self, line)

  match line {
    :visits => @visits
    :consultations => @consultations
    :active_days => @active_days
    :topic(topic) => @topics.sum(it => if it.topic == topic { it.count } else { 0 })
  }
}

pub fn tally(activities: [Activity]) -> Totals {
  claim result.visits == activities.count(it => it.kind is :visit | :visit_with_consultation)
  claim result.consultations
    == activities.count(it => it.kind is :consultation | :visit_with_consultation)
  claim result.active_days == active_dates(activities).size

  claim every topic: Topic {
    result.on(:topic(topic)) == activities.count(it => it.topic == topic)
  }

  // No consultation is lost, or counted under two topics.
  claim result.topics.sum(it => it.count) == result.consultations
  claim is_made_of(result, activities)

  totals = Totals {
    visits: activities.count(it => it.kind.is_visit),
    consultations: activities.count(it => it.kind.is_consultation),
    active_days: active_dates(activities).size,
    topics: Topic.all.map(topic => TopicCount {
      topic,
      count: activities.count(it => it.topic == topic),
    }),
  }

  prove every topic: Topic {
    count_of(totals, :topic(topic)) == activities.count(it => it.topic == topic)
  } by {
    finds_topic(totals, topic)
  }

  proof each_total_is_its_entries(totals, activities)
  totals
}

pub fn active_dates(activities: [Activity]) -> Set<Date> {
  claim every date: Date { result.has(date) == activities.any(it => it.date == date) }

  // A date's first activity adds an active day, and no later one does.
  claim result.size
    == range_list(0, activities.size).count(i => is_first_on_its_date(activities, i))

  var dates = Set<Date>()
  for activity in activities { dates.add(activity.date) }
  dates
}

// Several returns together. Two people who are active on one date make two active days.
pub fn add_up(returns: [Totals]) -> Totals {
  claim every line: Line {
    count_of(result, line) == returns.sum(it => count_of(it, line))
  }

  sum = Totals {
    visits: returns.sum(it => it.visits),
    consultations: returns.sum(it => it.consultations),
    active_days: returns.sum(it => it.active_days),
    topics: Topic.all.map(topic => TopicCount {
      topic,
      count: returns.sum(it => it.on(:topic(topic))),
    }),
  }

  prove every topic: Topic {
    count_of(sum, :topic(topic)) == returns.sum(it => count_of(it, :topic(topic)))
  } by {
    finds_topic(sum, topic)
  }

  prove every line: Line { count_of(sum, line) == returns.sum(it => count_of(it, line)) } by {
    cases line
  }

  sum
}

// ## For proofs

// Each total is what someone would get by counting the entries that are shown for it.
pub spec fn is_made_of(totals: Totals, activities: [Activity]) -> Bool {
  opaque

  every line: Line {
    count_of(totals, line) == hand_count(activities.filter(it => line.includes(it)), line)
  }
}

// They count the entries, or for active days the different dates.
pub spec fn hand_count(shown: [Activity], line: Line) -> Int {
  if line is not :active_days { return shown.size }
  range_list(0, shown.size).count(i => is_first_on_its_date(shown, i))
}

spec fn is_first_on_its_date(activities: [Activity], index: Int) -> Bool {
  date = activities.get(index)?.date
  every earlier in 0..index { activities.get(earlier)?.date != date }
}

// `Totals.on`, for a claim that adds up many, where nothing may overflow.
pub spec fn count_of(totals: Totals, line: Line) -> Int {
  match line {
    :visits => totals.visits
    :consultations => totals.consultations
    :active_days => totals.active_days
    :topic(topic) => totals.topics.sum(it => if it.topic == topic { it.count } else { 0 })
  }
}

proof fn finds_topic(totals: Totals, topic: Topic) {
  require totals.topics.size == Topic.all.size
  require every i in 0..Topic.all.size { totals.topics[i].topic == Topic.all[i] }
  claim count_of(totals, :topic(topic)) == totals.topics[Int(topic)].count
}

proof fn each_total_is_its_entries(totals: Totals, activities: [Activity]) {
  require totals.visits == activities.count(it => it.kind.is_visit)
  require totals.consultations == activities.count(it => it.kind.is_consultation)
  require totals.active_days == hand_count(activities, :active_days)
  require every topic: Topic {
    count_of(totals, :topic(topic)) == activities.count(it => it.topic == topic)
  }

  claim is_made_of(totals, activities)

  prove activities.filter(it => Line.active_days.includes(it)) == activities
  prove every line: Line {
    count_of(totals, line) == hand_count(activities.filter(it => line.includes(it)), line)
  } by {
    cases line
  }
}
