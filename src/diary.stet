// A commissioner's own diary.
import calls
import time { Date, YearMonth }
import server/backend { Now, Tx, User }
import server/private_rows { Private }
import ../share/calendar
import ./access
import ./state { DiaryEntry, Entry, SavedEntry, State }

pub data DiaryMonth { month: YearMonth, today: Date, entries: List<DiaryEntry> }

// With no `month`, this gives the current one.
export query month(user: User, db: State, now: Now, month: YearMonth?) -> DiaryMonth {
  reader = access.own_diary(user)
  today = calendar.today(now)
  shown = month else today.year_month()
  DiaryMonth { month: shown, today, entries: access.entries_in(db, reader, shown) }
}

export mutation add(edit db: State, edit tx: Tx, entry: Entry) {
  reader = access.diary_to_change(tx)
  check_has_happened(entry, tx.now)
  saved = SavedEntry { entry, written_at: tx.now }
  db.entries.insert((reader.owner, tx.new_id()), Private(reader.owner, saved))
}

fn check_has_happened(entry: Entry, now: Moment) {
  if entry.activity.date > calendar.today(now) {
    fail calls.invalid("That day hasn't come yet.", field: "activity.date")
  }
}
