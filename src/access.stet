// Who may see and do what. A diary is read only through a Reader, which is made here for the caller
// alone. The ward office's exports take `Staff`, which refuses anyone who isn't a clerk.
import calls
import time { YearMonth }
import server/backend { Staff, Tx, User }
import server/members { Member }
import server/private_rows { Private, Reader }
import ./roles { Role }
import ./state {
  CountedEntry, DiaryEntry, Entry, EntryKey, SavedEntry, State, Submission, SubmissionKey,
}

type Row = (EntryKey, Private<SavedEntry>)

// ## The diary

pub fn own_diary(user: User) -> Reader {
  claim succeeds == (user.role < Role.clerk.rank())
  claim if succeeds { result.owner == user.id }

  check_keeps_diary(user.role)
  private_rows.read_as(user.id)
}

// The same for a mutation, whose rules know the caller by `tx`.
pub fn diary_to_change(tx: Tx) -> Reader {
  claim succeeds == (tx.role < Role.clerk.rank())
  claim if succeeds { result.owner == tx.user_id }

  check_keeps_diary(tx.role)
  private_rows.read_as(tx.user_id)
}

fn check_keeps_diary(rank: Int) {
  if rank >= Role.clerk.rank() {
    fail calls.forbidden("Only commissioners keep a diary, and the ward office can't open one.")
  }
}

// A month's entries, in the order of their ids.
pub fn entries_in(db: State, reader: Reader, month: YearMonth) -> List<DiaryEntry> {
  rows = rows_in(db, reader, month)
  rows.map(((key, stored)) => DiaryEntry { id: key.2, entry: open(stored, reader).entry })
}

// The same entries, with only what a return counts.
pub fn countable(db: State, reader: Reader, month: YearMonth) -> List<CountedEntry> {
  without_words(rows_in(db, reader, month), reader)
}

fn rows_in(db: State, reader: Reader, month: YearMonth) -> List<Row> {
  db.entries.all().under((reader.owner, month)).to_list()
}

fn without_words(rows: [Row], reader: Reader) -> List<CountedEntry> {
  claim result.size == rows.size
  claim every i in 0..rows.size {
    result[i].id == rows[i].0.2 and rows[i].1.read(reader)?.entry.activity == result[i].activity
  }

  rows.map(((key, stored)) => CountedEntry {
    id: key.2,
    activity: open(stored, reader).entry.activity,
  })
}

// A proof, which nothing calls: a month counts each entry that's filed under it, and no other.
pub fn counts_just_the_month(db: State, reader: Reader, month: YearMonth, id: Text) -> Bool {
  claim result

  rows = rows_in(db, reader, month)
  counted = countable(db, reader, month)
  prove every row in rows {
    row.0.0 == reader.owner and row.0.1 == month and db.entries.row(row.0) is not none
  }

  prove if db.entries.row((reader.owner, month, id)) is not none {
    any i in 0..rows.size { rows[i].0.2 == id }
  }

  prove counted.size == rows.size and every i in 0..rows.size { counted[i].id == rows[i].0.2 }
  counted.any(it => it.id == id) == db.entries.has((reader.owner, month, id))
}

// What the month's latest version counted, which is nothing if it hasn't been handed in.
pub fn counted_entries(db: State, reader: Reader, month: YearMonth) -> List<CountedEntry> {
  stored = db.counted.get((reader.owner, month)) else return []
  open(stored, reader).entries
}

// Someone else's id finds nothing, just as a deleted entry's does.
pub fn entry(db: State, reader: Reader, id: Str) -> SavedEntry? {
  (_, stored) = try db.entries.find(it => it.id, (reader.owner, id))
  open(stored, reader)
}

pub fn entries_where(db: State, reader: Reader, is_wanted: fn(Entry) -> Bool) -> List<DiaryEntry> {
  var found = List<DiaryEntry>()
  for row in db.entries.all().under(reader.owner) {
    saved = open(row.value(), reader)
    if is_wanted(saved.entry) {
      found.push(DiaryEntry { id: row.key().2, entry: saved.entry })
    }
  }

  found
}

fn open<T: Copy + Owned>(stored: Private<T>, reader: Reader) -> T {
  stored.read(reader) else panic("a private row is filed under its owner")
}

// ## The ward office

// Returns the version, if the caller may accept or question it now.
pub fn version_to_decide(db: State, tx: Tx, key: SubmissionKey) -> Submission {
  // The rules would hold if every decision were refused, so this says exactly when one is allowed.
  claim succeeds
    == (tx.role >= Role.clerk.rank()
      and key.0 != tx.user_id
      and db.submissions.row(key)?.outcome == :waiting)
  claim if succeeds { identical(db.submissions.row(key), some(result)) }

  roles.check_at_least(tx.role, :clerk)
  if key.0 == tx.user_id {
    fail calls.forbidden("Another clerk has to decide on your own return.")
  }

  saved = db.submissions.get(key) else fail calls.not_found("That return hasn't been handed in.")
  match saved.outcome {
    :waiting => saved
    :replaced => fail calls.invalid("A newer version has been handed in. Please look at that one.")
    :decided(_) => fail calls.invalid("A clerk has already decided on this version.")
  }
}

// server/members enforces this, and the page uses it to offer only what would work.
pub fn may_change_account(staff: Staff, member: Member) -> Bool {
  member.role < staff.role or (staff.role >= Role.admin.rank() and member.id != staff.id)
}

pub fn may_edit_details(staff: Staff, member: Member) -> Bool {
  member.id == staff.id or may_change_account(staff, member)
}
