// A commissioner's own diary.
import calls { Edit, Seen }
import time { Date, YearMonth }
import server/backend { Now, Tx, User }
import server/private_rows { Reader }
import ../share/calendar
import ../share/entries { DiaryEntry, Entry, FormId, Note, Source, newest_first }
import ../share/rounds { Round, Stop, list_has_changed }
import ../share/spelling
import ../share/versions { ReturnMonth, Version }
import ./access
import ./roles { Role }
import ./state { SavedEntry, State }
import ./submissions

// ## Reading

pub data DiaryMonth {
  month: YearMonth,
  today: Date,
  entries: List<DiaryEntry>,
  handed_in: Version?,
}

// With no `month`, this gives the current one.
export query month(user: User, db: State, now: Now, month: ReturnMonth?) -> DiaryMonth {
  reader = access.own_diary(user)
  today = calendar.today(now)
  shown = month else today.year_month()
  DiaryMonth {
    month: shown,
    today,
    entries: newest_first(db.entries_in(reader, shown)),
    handed_in: submissions.versions_of(db, reader.owner, shown).last(),
  }
}

// One entry as it is now, whichever month it has been moved to.
export query entry_with_id(user: User, db: State, id: Text) -> Entry {
  db.entry(access.own_diary(user), id)?.entry else fail deleted()
}

fn deleted() -> calls.CallError { calls.not_found("That entry has been deleted.") }

// The households' names, and then those in the diary, with the latest first. Most visits are to
// someone who has been seen before.
export query names(user: User, db: State) -> List<Text> {
  reader = access.own_diary(user)
  named = db.entries_where(reader, entry => not entry.who.is_blank())
  var distinct = Set<Text>()
  for row in db.watch_list(reader) { distinct.add(row.household.name) }
  for row in newest_first(named) { distinct.add(row.entry.who) }
  var listed = List<Text>()
  for name in distinct { listed.push(name) }
  listed
}

pub data Found { entries: List<DiaryEntry>, has_more: Bool }

const max_found = 100

// Finds the newest entries that have every word in their name, note, kind or topic.
export query search(user: User, db: State, words: Note) -> Found {
  reader = access.own_diary(user)
  wanted = search_words(words)
  if wanted.is_empty() { return Found { entries: [], has_more: false } }

  var entries = newest_first(db.entries_where(reader, entry => has_words(entry, wanted)))
  has_more = entries.size > max_found
  entries.truncate(max_found)
  Found { entries, has_more }
}

fn search_words(typed: Str) -> List<Text> {
  spelling.plain(typed).words().list().map(word => Text(word))
}

fn has_words(entry: Entry, words: [Text]) -> Bool {
  (kind, topic) = (entry.activity.kind.label, entry.activity.topic?.label else "")
  (name, rest) = (spelling.plain_name(entry.who), spelling.plain("{entry.note} {kind} {topic}"))
  words.all(word => name.contains(word) or rest.contains(word))
}

pub data Written { source: Source, entry: Entry }

// What a form's earlier tries have saved, for a page that didn't hear. It gives no `form_id` until
// a try has failed.
export query written_by(user: User, db: State, form_id: FormId?) -> List<Written> {
  reader = access.own_diary(user)
  saved = db.written_by(reader, form_id else return [])
  saved.filter_map(it => Written { source: try it.source, entry: it.entry })
}

// ## Writing

// Everyone shares the server's memory, which one account could otherwise fill in a minute.
const max_new_entries_a_day = 1_000

// Returns the entry's date, so that the page can turn to it.
export mutation add(edit db: State, edit tx: Tx, entry: Entry, form_id: FormId? = none) -> Date {
  claim if succeeds {
    db.entry_count() == (old db).entry_count() + 1 and any id: Text {
      db.has_entry(tx.user_id, id, entry) and db.keeps_other_entries(old db, tx.user_id, id)
    }
  }

  claim if succeeds {
    writes_first_from(source_in(form_id), tx.user_id, old db, db)
  }

  reader = access.diary_to_change(tx)
  source = source_in(form_id)
  check_unwritten(db, reader, form_id, [source])
  check_has_happened(entry.activity.date, tx.now)
  check_has_room(db, reader, tx.now, 1)
  db.insert_entry(reader, tx.new_id(), SavedEntry { entry, written_at: tx.now, source })
  entry.activity.date
}

export mutation add_round(edit db: State, edit tx: Tx, round: Round, form_id: FormId? = none) {
  claim if fails { identical(db, old db) }
  claim if succeeds {
    writes_stops(round.stops, round.date, form_id, tx.user_id, old db, db)
  }

  claim if succeeds {
    tx.role < Role.clerk.rank() and round.date <= calendar.today(tx.now)
  }

  // Nothing is written under a name that the household no longer has.
  claim if succeeds {
    every stop in round.stops {
      db.household_of(tx.user_id, stop.household_id)?.name == stop.name
    }
  }

  // A form writes each household only once.
  claim if succeeds {
    every stop in round.stops {
      writes_first_from(source_in(form_id, stop.household_id), tx.user_id, old db, db)
    }
  }

  reader = access.diary_to_change(tx)
  check_ticks(round.stops)
  check_unwritten(db, reader, form_id, round.stops.map(it => source_in(form_id, it.household_id)))
  check_has_happened(round.date, tx.now, field: "date")
  check_has_room(db, reader, tx.now, round.stops.size)
  check_still_listed(db, reader, round.stops)
  for done, stop in round.stops {
    invariant writes_stops(round.stops[..done], round.date, form_id, tx.user_id, old db, db)

    (entry, source) = (stop.entry_on(round.date), source_in(form_id, stop.household_id))
    db.insert_entry(reader, tx.new_id(), SavedEntry { entry, written_at: tx.now, source })
  }
}

export mutation update(edit db: State, edit tx: Tx, id: Text, change: Edit<Entry>) -> Entry {
  claim if succeeds {
    every was: Entry {
      if change.over(was) returns typed { identical(result, typed) }
    }
  }

  claim if succeeds {
    db.has_entry(tx.user_id, id, result) and db.keeps_other_entries(old db, tx.user_id, id)
  }

  // An edit doesn't let a form write its visit again.
  claim if succeeds and (old db).is_valid() {
    any month: YearMonth {
      (old db).saved_at(tx.user_id, month, id) is some(was)
        and db.saved_at(tx.user_id, result.activity.date.year_month(), id)?.source == was.source
    }
  }

  // So an entry that moves to another month isn't left in the old one too.
  claim if succeeds and (old db).is_valid() { db.entry_count() == (old db).entry_count() }

  reader = access.diary_to_change(tx)
  saved = db.entry(reader, id) else fail deleted()
  entry = change.over(saved.entry)
  check_has_happened(entry.activity.date, tx.now)
  db.remove_entry(reader, id, saved.entry)
  db.insert_entry(reader, id, SavedEntry { ..saved, entry })
  entry
}

export mutation delete(edit db: State, edit tx: Tx, seen: Seen<DiaryEntry>) {
  claim if succeeds and (old db).is_valid() {
    (old db).has_entry(tx.user_id, seen.value.id, seen.value.entry)
      and db.keeps_other_entries(old db, tx.user_id, seen.value.id)
      and db.entry_count() == (old db).entry_count() - 1
  }

  reader = access.diary_to_change(tx)
  id = seen.value.id
  saved = db.entry(reader, id) else fail deleted()
  seen.check_unchanged(DiaryEntry { id, entry: saved.entry })
  db.remove_entry(reader, id, saved.entry)
}

// Only an entry in a round has a household. A page from an earlier release gives no `form_id`, so
// its entries have no source.
fn source_in(form_id: FormId?, household_id: Text? = none) -> Source? {
  claim result?.form_id == form_id
  claim if result is some(source) { source.household_id == household_id }

  Source { form_id: try form_id, household_id }
}

// ## Refusals

// `sources` are those of the entries that this form is about to write.
fn check_unwritten(db: State, reader: Reader, form_id: FormId?, sources: [Source?]) {
  claim if succeeds {
    every wanted in sources {
      if wanted is some(source) and source.form_id == form_id {
        not db.has_source(reader.owner, source)
      }
    }
  }

  written = db.written_by(reader, form_id else return)
  if written.any(it => sources.has(it.source)) {
    fail calls.invalid("Your earlier try was saved, so nothing was written now. Please check.")
  }
}

fn check_ticks(stops: [Stop]) {
  if stops.is_empty() { fail calls.invalid("Tick at least one household.") }
  if Set.of(stops.map(it => it.household_id)).size < stops.size {
    fail calls.invalid("A household can be ticked only once in a round.")
  }
}

fn check_has_happened(date: Date, now: Moment, field: Str = "activity.date") {
  if date > calendar.today(now) {
    fail calls.invalid("That day hasn't come yet.", field: field)
  }
}

fn check_has_room(db: State, reader: Reader, now: Moment, wanted: Size) {
  room = max_new_entries_a_day - db.count_written_today(reader, now)
  if room <= 0 {
    fail calls.invalid("Your diary can't take any more new entries today. Please go on tomorrow.")
  }

  if room < wanted {
    more = room.with_noun("more new entry", "more new entries")
    fail calls.invalid("Your diary can take only {more} today. Untick some, or go on tomorrow.")
  }
}

fn check_still_listed(db: State, reader: Reader, stops: [Stop]) {
  changes = stops.filter_map(stop => change_to(db, reader, stop))
  if changes.is_empty() { return }
  fail calls.invalid("{changes.join(" ")} Nothing was written. Please check the round.")
    .with_code(list_has_changed)
}

// What has become of the household since the screen showed it, if anything has.
fn change_to(db: State, reader: Reader, stop: Stop) -> Text? {
  match db.household(reader, stop.household_id) {
    none => "{stop.name} has been removed from your list."
    some(now) if now.name != stop.name => "{stop.name} has been renamed {now.name}."
    some(_) => none
  }
}

// ## For the claims

// If there's a source, the diary had no entry from it, and now has one.
spec fn writes_first_from(source: Source?, owner: Str, before: State, after: State) -> Bool {
  known = source else return true
  not before.has_source(owner, known) and after.has_source(owner, known)
}

// The diary has gained an entry for each stop, and no diary has changed in any other way.
spec fn writes_stops(
  stops: [Stop],
  date: Date,
  form_id: FormId?,
  owner: Str,
  before: State,
  after: State,
) -> Bool {
  after.entry_count() == before.entry_count() + stops.size
    and after.only_adds_entries(before, owner, date)
    and every stop in stops {
      any id: Text {
        before.saved_at(owner, date.year_month(), id) is none
          and after.saved_at(owner, date.year_month(), id) is some(saved)
          and saved.entry == stop.entry_on(date)
          and saved.source == source_in(form_id, stop.household_id)
      }
    }
}
