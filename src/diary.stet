// A commissioner's own diary.
import calls { Edit, Seen }
import time { Date, YearMonth }
import server/backend { Now, Tx, User }
import server/private_rows { Reader }
import ../share/calendar
import ../share/entries { DiaryEntry, Entry, FormId, Note, Source, newest_first }
import ../share/rounds { Round, Stop, list_has_changed }
import ../share/spelling
import ../share/versions { ReturnMonth, Version }
import ./access
import ./roles { Role }
import ./state { EntryKey, SavedEntry, State }
import ./submissions

pub data DiaryMonth {
  month: YearMonth,
  today: Date,
  entries: List<DiaryEntry>,
  handed_in: Version?,
}

// With no `month`, this gives the current one.
export query month(user: User, db: State, now: Now, month: ReturnMonth?) -> DiaryMonth {
  reader = access.own_diary(user)
  today = calendar.today(now)
  shown = month else today.year_month()
  DiaryMonth {
    month: shown,
    today,
    entries: newest_first(db.entries_in(reader, shown)),
    handed_in: submissions.versions_of(db, reader.owner, shown).last(),
  }
}

// One entry as it is now, whichever month it has been moved to.
export query entry_with_id(user: User, db: State, id: Text) -> Entry {
  db.entry(access.own_diary(user), id)?.entry else fail deleted()
}

fn deleted() -> calls.CallError { calls.not_found("That entry has been deleted.") }

// The households' names, and then those in the diary, with the latest first. Most visits are to
// someone who has been seen before.
export query names(user: User, db: State) -> List<Text> {
  reader = access.own_diary(user)
  named = db.entries_where(reader, entry => not entry.who.is_blank())
  var distinct = Set<Text>()
  for row in db.watch_list(reader) { distinct.add(row.household.name) }
  for row in newest_first(named) { distinct.add(row.entry.who) }
  var listed = List<Text>()
  for name in distinct { listed.push(name) }
  listed
}

pub data Found { entries: List<DiaryEntry>, has_more: Bool }

const max_found = 100

// Finds the newest entries that have every word in their name, note, kind or topic.
export query search(user: User, db: State, words: Note) -> Found {
  reader = access.own_diary(user)
  wanted = search_words(words)
  if wanted.is_empty() { return Found { entries: [], has_more: false } }

  var entries = newest_first(db.entries_where(reader, entry => has_words(entry, wanted)))
  has_more = entries.size > max_found
  entries.truncate(max_found)
  Found { entries, has_more }
}

fn search_words(typed: Str) -> List<Text> {
  spelling.plain(typed).words().list().map(word => Text(word))
}

fn has_words(entry: Entry, words: [Text]) -> Bool {
  (kind, topic) = (entry.activity.kind.label, entry.activity.topic?.label else "")
  (name, rest) = (spelling.plain_name(entry.who), spelling.plain("{entry.note} {kind} {topic}"))
  words.all(word => name.contains(word) or rest.contains(word))
}

pub data Written { source: Source, entry: Entry }

// What a form's earlier tries have saved, for a page that didn't hear. It gives no `form_id` until
// a try has failed.
export query written_by(user: User, db: State, form_id: FormId?) -> List<Written> {
  reader = access.own_diary(user)
  saved = db.written_by(reader, form_id else return [])
  saved.filter_map(it => Written { source: try it.source, entry: it.entry })
}

// Everyone shares the server's memory, which one account could otherwise fill in a minute.
const max_new_entries_a_day = 1_000

// Returns the entry's date, so that the page can turn to it.
export mutation add(edit db: State, edit tx: Tx, entry: Entry, form_id: FormId? = none) -> Date {
  claim if succeeds {
    db.entry_count() == (old db).entry_count() + 1 and any id: Text {
      db.has_entry(tx.user_id, id, entry) and db.keeps_other_entries(old db, tx.user_id, id)
    }
  }

  claim if succeeds and form_id is some(id) {
    writes_first_from(Source { form_id: id }, tx.user_id, old db, db)
  }

  reader = access.diary_to_change(tx)
  check_unwritten(db, reader, form_id, [none])
  check_has_happened(entry.activity.date, tx.now)
  check_has_room(db, reader, tx.now, 1)
  source = source_in(form_id, none)
  db.insert_entry(reader, tx.new_id(), SavedEntry { entry, written_at: tx.now, source })
  entry.activity.date
}

export mutation add_round(edit db: State, edit tx: Tx, round: Round, form_id: FormId? = none) {
  claim if fails { identical(db, old db) }
  claim if succeeds {
    db.entry_count() == (old db).entry_count() + round.stops.size
      and db.only_adds_entries(old db, tx.user_id, round.date)
      and every stop in round.stops {
        any id: Text {
          db.has_new_entry(
            old db,
            tx.user_id,
            id,
            stop.entry_on(round.date),
            source_in(form_id, stop.household_id),
          )
        }
      }
  }

  claim if succeeds {
    tx.role < Role.clerk.rank() and round.date <= calendar.today(tx.now)
  }

  // Nothing is written under a name that the household no longer has.
  claim if succeeds {
    every stop in round.stops {
      db.household_of(tx.user_id, stop.household_id)?.name == stop.name
    }
  }

  claim if succeeds and form_id is some(id) {
    every stop in round.stops {
      writes_first_from(
        Source { form_id: id, household_id: stop.household_id },
        tx.user_id,
        old db,
        db,
      )
    }
  }

  reader = access.diary_to_change(tx)
  if round.stops.is_empty() { fail calls.invalid("Tick at least one household.") }
  if Set.of(round.stops.map(it => it.household_id)).size < round.stops.size {
    fail calls.invalid("A household can be ticked only once in a round.")
  }

  check_unwritten(db, reader, form_id, round.stops.map(it => some(it.household_id)))
  check_has_happened(round.date, tx.now, field: "date")
  check_has_room(db, reader, tx.now, round.stops.size)
  check_still_listed(db, reader, round.stops)
  for done, stop in round.stops {
    invariant db.entry_count() == (old db).entry_count() + done
      and db.only_adds_entries(old db, tx.user_id, round.date)
    invariant every i in 0..done {
      any id: Text {
        db.has_new_entry(
          old db,
          tx.user_id,
          id,
          round.stops[i].entry_on(round.date),
          source_in(form_id, round.stops[i].household_id),
        )
      }
    }

    source = source_in(form_id, stop.household_id)
    saved = SavedEntry { entry: stop.entry_on(round.date), written_at: tx.now, source }
    new_id = tx.new_id()
    spec earlier = db
    db.insert_entry(reader, new_id, saved)

    // This stop has its entry, and the earlier stops keep theirs.
    spec key: EntryKey = (tx.user_id, round.date.year_month(), new_id)
    prove db.has_entry(tx.user_id, new_id, saved.entry)
    prove db.source_at(tx.user_id, key) == saved.source
    prove every id: Text, entry: Entry, its_source: Source? {
      if earlier.has_new_entry(old db, tx.user_id, id, entry, its_source) {
        db.has_new_entry(old db, tx.user_id, id, entry, its_source)
      }
    }
  }
}

export mutation update(edit db: State, edit tx: Tx, id: Text, change: Edit<Entry>) -> Entry {
  claim if succeeds {
    every was: Entry {
      if change.over(was) returns typed { identical(result, typed) }
    }
  }

  claim if succeeds {
    db.has_entry(tx.user_id, id, result) and db.keeps_other_entries(old db, tx.user_id, id)
  }

  // An edit doesn't let a form write its visit again.
  claim if succeeds and (old db).is_valid() {
    (old db).has_entry_from(
      tx.user_id,
      id,
      db.source_at(tx.user_id, (tx.user_id, result.activity.date.year_month(), id)),
    )
  }

  // So an entry that moves to another month isn't left in the old one too.
  claim if succeeds and (old db).is_valid() { db.entry_count() == (old db).entry_count() }

  reader = access.diary_to_change(tx)
  saved = db.entry(reader, id) else fail deleted()
  spec source = saved.source
  prove db.has_entry_from(tx.user_id, id, source)
  entry = change.over(saved.entry)
  check_has_happened(entry.activity.date, tx.now)
  db.remove_entry(reader, id, saved.entry)
  db.insert_entry(reader, id, SavedEntry { ..saved, entry })
  prove db.has_entry(tx.user_id, id, entry)
  prove db.source_at(tx.user_id, (tx.user_id, entry.activity.date.year_month(), id)) == source
  entry
}

export mutation delete(edit db: State, edit tx: Tx, seen: Seen<DiaryEntry>) {
  claim if succeeds and (old db).is_valid() {
    (old db).has_entry(tx.user_id, seen.value.id, seen.value.entry)
      and db.keeps_other_entries(old db, tx.user_id, seen.value.id)
      and db.entry_count() == (old db).entry_count() - 1
  }

  reader = access.diary_to_change(tx)
  id = seen.value.id
  saved = db.entry(reader, id) else fail deleted()
  seen.check_unchanged(DiaryEntry { id, entry: saved.entry })
  db.remove_entry(reader, id, saved.entry)
}

// The diary had no entry from this source, and now has one.
spec fn writes_first_from(source: Source, owner: Str, before: State, after: State) -> Bool {
  not before.has_source(owner, source) and after.has_source(owner, source)
}

fn source_in(form_id: FormId?, household_id: Text?) -> Source? {
  Source { form_id: try form_id, household_id }
}

fn check_unwritten(db: State, reader: Reader, form_id: FormId?, household_ids: [Text?]) {
  claim if succeeds {
    every household_id in household_ids {
      if source_in(form_id, household_id) is some(source) {
        not db.has_source(reader.owner, source)
      }
    }
  }

  written = db.written_by(reader, form_id else return)
  for household_id in household_ids {
    if written.any(it => it.source == source_in(form_id, household_id)) {
      fail calls.invalid("Your earlier try was saved, so nothing was written now. Please check.")
    }
  }
}

fn check_has_happened(date: Date, now: Moment, field: Str = "activity.date") {
  if date > calendar.today(now) {
    fail calls.invalid("That day hasn't come yet.", field: field)
  }
}

fn check_has_room(db: State, reader: Reader, now: Moment, wanted: Size) {
  room = max_new_entries_a_day - db.count_written_today(reader, now)
  if room <= 0 {
    fail calls.invalid("Your diary can't take any more new entries today. Please go on tomorrow.")
  }

  if room < wanted {
    more = room.with_noun("more new entry", "more new entries")
    fail calls.invalid("Your diary can take only {more} today. Untick some, or go on tomorrow.")
  }
}

fn check_still_listed(db: State, reader: Reader, stops: [Stop]) {
  changes = stops.filter_map(stop => change_to(db, reader, stop))
  if changes.is_empty() { return }
  fail calls.invalid("{changes.join(" ")} Nothing was written. Please check the round.")
    .with_code(list_has_changed)
}

// What has become of the household since the screen showed it, if anything has.
fn change_to(db: State, reader: Reader, stop: Stop) -> Text? {
  match db.household(reader, stop.household_id) {
    none => "{stop.name} has been removed from your list."
    some(now) if now.name != stop.name => "{stop.name} has been renamed {now.name}."
    some(_) => none
  }
}
