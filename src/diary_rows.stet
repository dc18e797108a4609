// The only way to the diaries' tables, which are private because even a count of their keys would
// tell on a diary. Each function that reads or writes takes a Reader, which a clerk can't get, and
// keeps to its owner's rows.
part of state

type Row = (EntryKey, Private<SavedEntry>)

// ## Reading

// A month's entries, in the order of their ids.
pub fn State.entries_in(self, reader: Reader, month: YearMonth) -> List<DiaryEntry> {
  claim if @is_valid() {
    every row in result { row.entry.activity.date.year_month() == month }
  }

  claim every row in result {
    @entries.row((reader.owner, month, row.id))?.read(reader)?.entry == row.entry
  }

  claim if @countable(reader, month) returns counted {
    result.map(it => CountedEntry { id: it.id, activity: it.entry.activity }) == counted
  }

  rows = @rows_in(reader, month)
  prove every row in rows {
    row.0.0 == reader.owner and row.0.1 == month and identical(@entries.row(row.0), some(row.1))
  }

  rows.map(((key, stored)) => DiaryEntry { id: key.2, entry: open(stored, reader).entry })
}

// The same entries, with only what a return counts.
pub fn State.countable(self, reader: Reader, month: YearMonth) -> List<CountedEntry> {
  without_words(@rows_in(reader, month), reader)
}

fn State.rows_in(self, reader: Reader, month: YearMonth) -> List<Row> {
  claim every row in result { row.0.0 == reader.owner and row.0.1 == month }

  @entries.all().under((reader.owner, month)).to_list()
}

fn without_words(rows: [Row], reader: Reader) -> List<CountedEntry> {
  claim result.size == rows.size
  claim every i in 0..rows.size {
    result[i].id == rows[i].0.2 and rows[i].1.read(reader)?.entry.activity == result[i].activity
  }

  rows.map(((key, stored)) => CountedEntry {
    id: key.2,
    activity: open(stored, reader).entry.activity,
  })
}

// A proof, which nothing calls: a month counts each entry that's filed under it, and no other.
pub fn counts_just_the_month(db: State, reader: Reader, month: YearMonth, id: Text) -> Bool {
  claim result

  rows = db.rows_in(reader, month)
  counted = db.countable(reader, month)
  prove every row in rows {
    row.0.0 == reader.owner and row.0.1 == month and db.entries.row(row.0) is not none
  }

  prove if db.entries.row((reader.owner, month, id)) is not none {
    any i in 0..rows.size { rows[i].0.2 == id }
  }

  prove counted.size == rows.size and every i in 0..rows.size { counted[i].id == rows[i].0.2 }
  counted.any(it => it.id == id) == db.entries.has((reader.owner, month, id))
}

// What the month's latest version counted, which is nothing if it hasn't been handed in.
pub fn State.counted_entries(self, reader: Reader, month: YearMonth) -> List<CountedEntry> {
  stored = @counted.get((reader.owner, month)) else return []
  open(stored, reader).entries
}

// Someone else's id finds nothing, just as a deleted entry's does.
pub fn State.entry(self, reader: Reader, id: Str) -> SavedEntry? {
  claim if result is some(saved) {
    any month: YearMonth { identical(@saved_at(reader.owner, month, id), some(saved)) }
  }

  (_, stored) = try @entries.find(it => it.id, (reader.owner, id))
  open(stored, reader)
}

pub fn State.entries_where(self, reader: Reader, is_wanted: fn(Entry) -> Bool) -> List<DiaryEntry> {
  var found = List<DiaryEntry>()
  for row in @entries.all().under(reader.owner) {
    saved = open(row.value(), reader)
    if is_wanted(saved.entry) {
      found.push(DiaryEntry { id: row.key().2, entry: saved.entry })
    }
  }

  found
}

// The whole diary, in no useful order.
pub fn State.all_entries(self, reader: Reader) -> List<Entry> {
  claim every entry in result {
    any month: YearMonth, id: Text { @saved_at(reader.owner, month, id)?.entry == entry }
  }

  claim every month: YearMonth, id: Text {
    if @saved_at(reader.owner, month, id) is some(saved) { result.has(saved.entry) }
  }

  rows = @entries.all().under(reader.owner).to_list()
  all = rows.map(((_, stored)) => open(stored, reader).entry)
  prove every i in 0..rows.size {
    @saved_at(reader.owner, rows[i].0.1, rows[i].0.2)?.entry == all[i]
  }

  all
}

// The entries that one form has written, as they are now.
pub fn State.written_by(self, reader: Reader, form_id: FormId) -> List<SavedEntry> {
  claim every month: YearMonth, id: Text {
    if @saved_at(reader.owner, month, id)?.source is some(source) and source.form_id == form_id {
      result.any(it => it.source == source)
    }
  }

  rows = @entries.all().under(reader.owner).to_list()
  rows
    .filter(((_, stored)) => stored.read(reader)?.source?.form_id == form_id)
    .map(((_, stored)) => open(stored, reader))
}

// Counts by when they were written, whatever dates they're about. Ids are in that order.
pub fn State.count_written_today(self, reader: Reader, now: Moment) -> Int {
  var count = 0
  for row in @entries.all_by(it => it.id).under(reader.owner).reversed() {
    if calendar.today(open(row.value(), reader).written_at) != calendar.today(now) { break }
    count += 1
  }

  count
}

// In the order that they were added, as their ids are.
pub fn State.watch_list(self, reader: Reader) -> List<ListedHousehold> {
  claim every row in result { @household_of(reader.owner, row.id) == row.household }
  claim every id: Text {
    if @household_of(reader.owner, id) is not none { result.any(it => it.id == id) }
  }

  rows = @households.all().under(reader.owner).to_list()
  rows.map(((key, stored)) => ListedHousehold {
    id: key.1,
    household: open(stored, reader).household,
  })
}

// Someone else's id finds nothing, just as a removed household's does.
pub fn State.household(self, reader: Reader, id: Str) -> Household? {
  open(try @households.get((reader.owner, id)), reader).household
}

fn open<T: Copy + Owned>(stored: Private<T>, reader: Reader) -> T {
  stored.read(reader) else panic("a private row is filed under its owner")
}

// ## Writing

pub fn State.insert_entry(edit self, reader: Reader, id: Str, saved: SavedEntry) {
  spec month = saved.entry.activity.date.year_month()
  claim (old self).saved_at(reader.owner, month, id) is none
    and identical(@saved_at(reader.owner, month, id), some(saved))

  @entries.insert(key_of(reader, id, saved.entry), Private(reader.owner, saved))
}

pub fn State.remove_entry(edit self, reader: Reader, id: Str, entry: Entry) {
  @entries.remove(key_of(reader, id, entry))
}

fn key_of(reader: Reader, id: Str, entry: Entry) -> EntryKey {
  (reader.owner, entry.activity.date.year_month(), id)
}

pub fn State.put_counted(edit self, reader: Reader, month: YearMonth, counted: Counted) {
  claim identical(@record_of(reader.owner, month), some(counted))

  @counted.put((reader.owner, month), Private(reader.owner, counted))
}

pub fn State.put_household(edit self, reader: Reader, id: Str, household: Household) {
  @households.put((reader.owner, id), Private(reader.owner, SavedHousehold { household }))
}

pub fn State.remove_household(edit self, reader: Reader, id: Str) {
  @households.remove((reader.owner, id))
}

// ## For the claims in diary.stet and watch_list.stet

// The entry with this id, if the owner's diary has it in this month.
pub spec fn State.saved_at(self, owner: Str, month: YearMonth, id: Str) -> SavedEntry? {
  @entries.row((owner, month, id))?.read(private_rows.read_as(owner))
}

// The owner's diary has this entry, word for word, under this id.
pub spec fn State.has_entry(self, owner: Str, id: Str, entry: Entry) -> Bool {
  @saved_at(owner, entry.activity.date.year_month(), id)?.entry == entry
}

// Some entry in the owner's diary was written from this source.
pub spec fn State.has_source(self, owner: Str, source: Source) -> Bool {
  any month: YearMonth, id: Text { @saved_at(owner, month, id)?.source == source }
}

// Apart from the owner's entry with this id, every diary is as it was.
pub spec fn State.keeps_other_entries(self, before: State, owner: Str, id: Str) -> Bool {
  every key: EntryKey {
    (key.0 == owner and key.2 == id) or identical(@entries.row(key), before.entries.row(key))
  }
}

// Any row that differs is a new entry of the owner's, about this date.
pub spec fn State.only_adds_entries(self, before: State, owner: Str, date: Date) -> Bool {
  every key: EntryKey {
    identical(@entries.row(key), before.entries.row(key))
      or (before.entries.row(key) is none
        and key.0 == owner
        and key.1 == date.year_month()
        and @saved_at(owner, key.1, key.2)?.entry.activity.date == date)
  }
}

pub spec fn State.entry_count(self) -> Int { @entries.count_in(:all) }

pub spec fn State.household_of(self, owner: Str, id: Str) -> Household? {
  @households.row((owner, id))?.read(private_rows.read_as(owner))?.household
}

// ## For the proofs in privacy.stet

pub fn State.with_diaries_of(self, other: State) -> State {
  var swapped = copy self
  swapped.entries = copy other.entries
  swapped.counted = copy other.counted
  swapped.households = copy other.households
  swapped
}
