// What's true of all the saved rows together. A new State has it, and `State.rules` proves that
// every change keeps it.
part of state

pub spec fn State.is_valid(self) -> Bool {
  @files_entries_truly() and @remembers_what_was_counted()
}

pub proof fn new_state_is_valid() { claim State {}.is_valid() }

spec fn State.files_entries_truly(self) -> Bool {
  every key: EntryKey {
    if @entries.row(key) is some(stored) {
      stored.read(private_rows.read_as(key.0))?.entry.activity.date.year_month() == key.1
    }
  }
}

// Each month that has been handed in has a record of entries, and no other month has. It's the
// record of the latest version, and those entries make up that version's totals.
spec fn State.remembers_what_was_counted(self) -> Bool {
  (every id: Text, month: YearMonth { @has_its_version(id, month) })
    and every key: SubmissionKey { @has_its_record(key) }
}

pub spec fn State.has_its_version(self, id: Str, month: YearMonth) -> Bool {
  counted = @record_of(id, month) else return true
  @submissions.row((id, month, counted.number)) is some(latest)
    and totals.is_made_of(latest.totals, counted.entries.map(it => it.activity))
}

spec fn State.has_its_record(self, key: SubmissionKey) -> Bool {
  @submissions.row(key) is none
    or (@record_of(key.0, key.1) is some(counted) and key.2 <= counted.number)
}

pub spec fn State.record_of(self, id: Str, month: YearMonth) -> Counted? {
  @counted.row((id, month))?.read(private_rows.read_as(id))
}

pub proof fn valid_after_hand_in(
  before: State,
  after: State,
  id: Text,
  month: YearMonth,
  counted: Counted,
) {
  require before.is_valid(), identical(after.entries, before.entries)
  require after.counted.differs_only_at(before.counted, (id, month)),
    identical(after.record_of(id, month), some(counted))
  require after.has_its_version(id, month)
  require every key: SubmissionKey {
    if key.0 == id and key.1 == month {
      after.submissions.row(key) is none or key.2 <= counted.number
    } else {
      identical(after.submissions.row(key), before.submissions.row(key))
    }
  }

  claim after.is_valid()
}

// What a valid State says of one month's latest version.
pub proof fn latest_has_its_record(db: State, id: Text, month: YearMonth, number: Int) {
  require db.is_valid(), db.submissions.row((id, month, number)) is not none
  require every later: Int {
    later <= number or db.submissions.row((id, month, later)) is none
  }

  claim db.record_of(id, month)?.number == number and db.has_its_version(id, month)
}

pub proof fn no_record_without_a_version(db: State, id: Text, month: YearMonth) {
  require db.is_valid(), every number: Int { db.submissions.row((id, month, number)) is none }
  claim db.record_of(id, month) is none
}
