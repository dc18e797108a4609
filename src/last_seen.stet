// How a diary's visits tell when a household was last seen, and when it's due.
import time { Date }
import ../share/entries { Entry }
import ../share/households { Household, ListedHousehold, Watched }
import ../share/spelling { match_key }

// The dates of the visits under one name.
data Dates { answered: List<Date> = [], unanswered: List<Date> = [] }

// Those never seen come first, and then the earliest due. Ties stay in the order of `listed`.
pub fn in_order_due(listed: [ListedHousehold], entries: [Entry]) -> List<Watched> {
  claim every row in listed { result.any(it => it.id == row.id) }
  claim every row in result {
    listed.has(row.listed())
      and is_latest(row.last_seen, row.household, entries)
      and has_due_date(row)
  }

  visits = visits_by_name(entries)
  rows = listed.map(row => watched(row, visits))
  prove every row in rows { is_latest(row.last_seen, row.household, entries) } by {
    latest_answer_is_latest(row.last_seen, row.household, visits, entries)
  }

  rows.sorted_by(row => row.due?.day_number() else Int.min_value())
}

fn visits_by_name(entries: [Entry]) -> Map<Text, Dates> {
  claim has_answered_dates(result, entries)

  var visits = Map<Text, Dates>()
  for done, entry in entries {
    invariant has_answered_dates(visits, entries[..done])

    if not entry.activity.kind.is_visit { continue }
    edit dates = visits.get_or_insert(match_key(entry.who), Dates {})
    if entry.no_answer {
      dates.unanswered.push(entry.activity.date)
    } else {
      dates.answered.push(entry.activity.date)
    }
  }

  visits
}

fn watched(row: ListedHousehold, visits: Map<Text, Dates>) -> Watched {
  claim result.listed() == row and has_due_date(result)
  claim is_latest_answer(result.last_seen, row.household, visits)

  keys = row.household.keys()
  answered = keys.flat_map(key => visits.get(key)?.answered else [])
  prove every date: Date {
    answered.has(date) == keys.any(key => has_answer(visits, key, date))
  }

  last_seen = answered.max()

  // A spelling may match the name, and a visit mustn't then count twice.
  var unanswered = List<Date>()
  for key in Set.of(keys) { unanswered.extend(visits.get(key)?.unanswered else []) }

  Watched {
    id: row.id,
    household: row.household,
    last_seen,
    due: last_seen.map(
      date => date.plus_days(row.household.interval) else panic("it's before 9999")
    ),
    unanswered: unanswered.count(date => if last_seen is some(seen) { date > seen } else { true }),
  }
}

// ## For proofs

// The entry is an answered visit to the household.
pub spec fn sees(entry: Entry, household: Household) -> Bool {
  is_answered_visit(entry) and household.keys().has(match_key(entry.who))
}

spec fn is_answered_visit(entry: Entry) -> Bool {
  entry.activity.kind is :visit | :visit_with_consultation and not entry.no_answer
}

spec fn is_latest(date: Date?, household: Household, entries: [Entry]) -> Bool {
  (every entry in entries {
    if sees(entry, household) { date is some(latest) and entry.activity.date <= latest }
  })
    and (date is none
      or any entry in entries { sees(entry, household) and entry.activity.date == date })
}

pub spec fn has_due_date(row: Watched) -> Bool {
  row.due == row.last_seen?.plus_days(row.household.interval)
}

spec fn has_answer(visits: Map<Text, Dates>, key: Text, date: Date) -> Bool {
  visits.get(key) is some(dates) and dates.answered.has(date)
}

spec fn has_answered_dates(visits: Map<Text, Dates>, entries: [Entry]) -> Bool {
  every key: Text, date: Date {
    has_answer(visits, key, date) == entries.any(
      it => is_answered_visit(it) and match_key(it.who) == key and it.activity.date == date
    )
  }
}

spec fn is_latest_answer(date: Date?, household: Household, visits: Map<Text, Dates>) -> Bool {
  none_is_later = every key in household.keys() {
    every other: Date {
      if has_answer(visits, key, other) { date is some(latest) and other <= latest }
    }
  }

  none_is_later
    and if date is some(latest) { household.keys().any(key => has_answer(visits, key, latest)) }
}

proof fn latest_answer_is_latest(
  date: Date?,
  household: Household,
  visits: Map<Text, Dates>,
  entries: [Entry],
) {
  require has_answered_dates(visits, entries), is_latest_answer(date, household, visits)
  claim is_latest(date, household, entries)

  prove every entry in entries {
    if is_answered_visit(entry) {
      has_answer(visits, match_key(entry.who), entry.activity.date)
    }
  }
}
