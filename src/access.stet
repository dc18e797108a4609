// Who may see and do what. A diary is read only through a Reader, which is made here for the caller
// alone. The ward office's exports take `Staff`, which refuses anyone who isn't a clerk.
import calls
import time { YearMonth }
import server/backend { Tx, User }
import server/private_rows { Private, Reader }
import ./roles { Role }
import ./state { DiaryEntry, Entry, SavedEntry, State }

pub fn own_diary(user: User) -> Reader {
  claim succeeds == (user.role < Role.clerk.rank())
  claim if succeeds { result.owner == user.id }

  check_keeps_diary(user.role)
  private_rows.read_as(user.id)
}

// The same for a mutation, whose rules know the caller by `tx`.
pub fn diary_to_change(tx: Tx) -> Reader {
  claim succeeds == (tx.role < Role.clerk.rank())
  claim if succeeds { result.owner == tx.user_id }

  check_keeps_diary(tx.role)
  private_rows.read_as(tx.user_id)
}

fn check_keeps_diary(rank: Int) {
  if rank >= Role.clerk.rank() {
    fail calls.forbidden("Only commissioners keep a diary, and the ward office can't open one.")
  }
}

// A month's entries, in the order of their dates and then as they were written.
pub fn entries_in(db: State, reader: Reader, month: YearMonth) -> List<DiaryEntry> {
  db.entries
    .all_by(it => it.date)
    .from((reader.owner, month.first_day()))
    .through((reader.owner, month.last_day()))
    .map(row => DiaryEntry { id: row.key().1, entry: open(row.value(), reader).entry })
}

// Someone else's id finds nothing, just as a deleted entry's does.
pub fn entry(db: State, reader: Reader, id: Str) -> SavedEntry? {
  open(try db.entries.get((reader.owner, id)), reader)
}

// The newest `limit` entries that pass the test.
pub fn newest_entries(
  db: State,
  reader: Reader,
  limit: Int,
  is_wanted: fn(Entry) -> Bool,
) -> List<DiaryEntry> {
  var found = List<DiaryEntry>()
  for row in db.entries.all_by(it => it.date).under(reader.owner).reversed() {
    if found.size >= limit { break }
    saved = open(row.value(), reader)
    if is_wanted(saved.entry) {
      found.push(DiaryEntry { id: row.key().1, entry: saved.entry })
    }
  }

  found
}

fn open(stored: Private<SavedEntry>, reader: Reader) -> SavedEntry {
  stored.read(reader) else panic("an entry is filed under its owner")
}
