import ./activity { Kind }

fn on_day(day: Int, kind: Kind, topic: Topic? = none) -> Activity {
  Activity { date: Date.of(2027, 2, day) else never, kind, topic }
}

test "a month that was worked out by hand, with its dates out of order" {
  totals = tally([
    on_day(9, :visit),
    on_day(3, :visit_with_consultation, :health),
    on_day(9, :consultation, :health),
    on_day(20, :meeting),
    on_day(3, :consultation, :housing),
    on_day(9, :consultation, :other),
    on_day(21, :service_contact),
    on_day(22, :training),
    on_day(28, :community_work),
  ])

  expect main_lines.map(line => totals.on(line)) == [2, 4, 6]
  expect topic_lines.map(line => totals.on(line)) == [0, 0, 2, 0, 0, 0, 0, 0, 0, 0, 1, 0, 0, 1]
}

test "an empty month is all zeros" { expect tally([]).on(each(all_lines)) == 0 }

test "the totals match tally marks made a day at a time" (drawn: List<(time.Day, Kind, Topic)>) {
  activities = drawn.map(((day, kind, topic)) => Activity {
    date: Date.of(2027, 1, day) else never,
    kind,
    topic: if kind.name.contains("consultation") { topic } else { none },
  })

  var marks = List<Text>()
  for day in 1..=31 {
    if drawn.any(it => it.0 == day) { marks.push("active_days") }
    for (_, kind, topic) in drawn.filter(it => it.0 == day) {
      if kind.name.starts_with("visit") { marks.push("visits") }
      if kind.name.contains("consultation") { marks.extend(["consultations", topic.name]) }
    }
  }

  totals = tally(activities)
  for line in all_lines {
    expect totals.on(line) == marks.count(mark => mark == line.slug())
  }
}

test "each line is found by its slug" {
  line = each(all_lines)
  expect line_with_slug(line.slug()) == line
  expect line_with_slug("notes") is none
}

test "returns add up line by line" {
  first = tally([on_day(1, :visit_with_consultation, :work), on_day(2, :visit)])
  second = tally([on_day(1, :consultation, :work), on_day(1, :consultation, :family)])
  sum = add_up([first, second])
  expect main_lines.map(line => sum.on(line)) == [2, 3, 3]
  expect sum.on(:topic(:work)) == 2 and sum.on(:topic(:family)) == 1
  expect add_up([]) == tally([])
}
