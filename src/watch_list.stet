// A commissioner's own watch list.
import calls { Edit, Seen }
import time { Date, YearMonth }
import server/backend { Now, Tx, User }
import ../share/calendar
import ../share/entries { DiaryEntry, newest_first }
import ../share/households { Household, ListedHousehold, Watched }
import ../share/spelling { match_key }
import ./access
import ./last_seen
import ./state { State }

pub data WatchList { today: Date, rows: List<Watched> }

// Nothing about visits is saved with a household, so the list can't fall behind the diary.
export query list(user: User, db: State, now: Now) -> WatchList {
  claim if succeeds {
    every row in result.rows {
      db.household_of(user.id, row.id) == row.household
        and is_latest_visit(db, user.id, row.household, row.last_seen)
        and last_seen.has_due_date(row)
    }
  }

  // Nobody is left off the list.
  claim if succeeds {
    every id: Text {
      if db.household_of(user.id, id) is not none { result.rows.any(it => it.id == id) }
    }
  }

  reader = access.own_diary(user)
  listed = db.watch_list(reader)
  written = if listed.is_empty() { [] } else { db.all_entries(reader) }
  WatchList { today: calendar.today(now), rows: last_seen.in_order_due(listed, written) }
}

// The diary has an answered visit to the household on this date and none later, or has none at all.
spec fn is_latest_visit(db: State, owner: Str, household: Household, date: Date?) -> Bool {
  none_is_later = every month: YearMonth, id: Text {
    if db.saved_at(owner, month, id)?.entry is some(entry) and last_seen.sees(entry, household) {
      date is some(latest) and entry.activity.date <= latest
    }
  }

  none_is_later
    and (date is none or any month: YearMonth, id: Text {
      db.saved_at(owner, month, id)?.entry is some(entry)
        and last_seen.sees(entry, household)
        and entry.activity.date == date
    })
}

export query due_count(user: User, db: State, now: Now) -> Size {
  WatchList { today, rows } = list(user, db, now)
  rows.count(it => it.is_due(today))
}

// All of one household's entries, of every kind.
export query entries_of(user: User, db: State, id: Text) -> List<DiaryEntry> {
  reader = access.own_diary(user)
  keys = (db.household(reader, id) else fail removed()).keys()
  newest_first(db.entries_where(reader, entry => keys.has(match_key(entry.who))))
}

const max_households = 200

export mutation add(edit db: State, edit tx: Tx, household: Household) {
  claim if succeeds {
    any id: Text {
      db.household_of(tx.user_id, id) == household and has_own_names(db, tx.user_id, id)
    }
  }

  reader = access.diary_to_change(tx)
  listed = db.watch_list(reader)
  if listed.size >= max_households {
    fail calls.invalid("Your watch list is full, with {max_households} households.")
  }

  check_matches_none(household, listed)
  db.put_household(reader, tx.new_id(), household)
}

export mutation update(
  edit db: State,
  edit tx: Tx,
  id: Text,
  change: Edit<Household>,
) -> Household {
  claim if succeeds {
    db.household_of(tx.user_id, id) == result and has_own_names(db, tx.user_id, id)
  }

  reader = access.diary_to_change(tx)
  household = change.over(db.household(reader, id) else fail removed())
  check_matches_none(household, db.watch_list(reader).filter(it => it.id != id))
  db.put_household(reader, id, household)
  household
}

export mutation remove(edit db: State, edit tx: Tx, seen: Seen<ListedHousehold>) {
  reader = access.diary_to_change(tx)
  id = seen.value.id
  household = db.household(reader, id) else fail removed()
  seen.check_unchanged(ListedHousehold { id, household })
  db.remove_household(reader, id)
}

fn removed() -> calls.CallError { calls.not_found("That household has been removed.") }

// Otherwise one visit would count for two households.
fn check_matches_none(household: Household, others: [ListedHousehold]) {
  claim succeeds == every other in others { are_apart(household, other.household) }

  keys = household.keys()
  for other in others {
    taken = other.household.keys()
    at = keys.find_where(key => taken.has(key)) else continue
    field = if at == 0 { "name" } else { "spellings[{at - 1}]" }
    fail calls.invalid("That matches {other.household.name}, who is already listed.", field: field)
  }
}

// No name or spelling of this household's matches another's on its list.
spec fn has_own_names(db: State, owner: Str, id: Str) -> Bool {
  db.household_of(owner, id) is some(household) and every other_id: Text {
    if other_id != id and db.household_of(owner, other_id) is some(other) {
      are_apart(household, other)
    }
  }
}

spec fn are_apart(first: Household, second: Household) -> Bool {
  every key in first.keys() { not second.keys().has(key) }
}
