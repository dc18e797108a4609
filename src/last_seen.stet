// How a diary's visits tell when a household was last seen, and when it's due.
import time { Date }
import ../share/entries { DiaryEntry }
import ../share/households { ListedHousehold, Watched }
import ../share/spelling { match_key }

// The dates of the visits under one name.
data Dates { answered: List<Date> = [], unanswered: List<Date> = [] }

// Those never seen come first, and then the earliest due. Ties stay in the order of `listed`.
pub fn in_order_due(listed: [ListedHousehold], entries: [DiaryEntry]) -> List<Watched> {
  visits = visits_by_name(entries)
  listed
    .map(row => watched(row, visits))
    .sorted_by(row => row.due?.day_number() else Int.min_value())
}

fn visits_by_name(entries: [DiaryEntry]) -> Map<Text, Dates> {
  var visits = Map<Text, Dates>()
  for row in entries {
    if not row.entry.activity.kind.is_visit { continue }
    edit dates = visits.get_or_insert(match_key(row.entry.who), Dates {})
    if row.entry.no_answer {
      dates.unanswered.push(row.entry.activity.date)
    } else {
      dates.answered.push(row.entry.activity.date)
    }
  }

  visits
}

fn watched(row: ListedHousehold, visits: Map<Text, Dates>) -> Watched {
  var last_seen: Date? = none, unanswered = List<Date>()

  // A spelling may match the name, and a visit mustn't then count twice.
  for key in Set.of(row.household.keys()) {
    dates = visits.get(key) else continue
    unanswered.extend(dates.unanswered)
    latest = dates.answered.max() else continue
    last_seen = max(latest, last_seen else latest)
  }

  Watched {
    id: row.id,
    household: row.household,
    last_seen,
    due: last_seen.map(
      date => date.plus_days(row.household.interval) else panic("it's before 9999")
    ),
    unanswered: unanswered.count(date => if last_seen is some(seen) { date > seen } else { true }),
  }
}
