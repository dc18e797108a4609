// A clerk chases the commissioners whom the ward office is waiting for, about one month.
import calls
import time { Date, YearMonth }
import server/backend { Staff, Tx }
import server/members { Member }
import server/store
import ../share/calendar
import ../share/versions { ReturnMonth }
import ./chase_mail
import ./people
import ./state { Chase, State }

type Chases = store.Table<(Text, YearMonth), Chase>

// Returns how many were chased.
export mutation chase(_: Staff, edit db: State, edit tx: Tx, month: ReturnMonth) -> Int {
  spec date = calendar.today((old tx).now)
  spec everyone = (old tx).members.list().items
  spec wanted = everyone.filter(it => is_to_be_chased(old db, it, month, date))

  // The rules would hold if nobody were ever chased, so these say exactly who is.
  claim succeeds == (month < date.year_month())
  claim if succeeds {
    result == wanted.size and chases_only(wanted, month, date, (old db).chases, db.chases)
  }

  // There's one mail for each of them, and none for anyone else.
  claim if succeeds { chase_mail.queue.calls.size == wanted.size }
  claim before chase_mail.queue(_, id, about) {
    about == month and wanted.get(chase_mail.queue.calls.size)?.id == id
  }

  today = calendar.today(tx.now)
  if month >= today.year_month() { fail calls.invalid("A month can be chased once it's over.") }
  chosen = tx.members.list().items.filter(it => is_to_be_chased(db, it, month, today))
  save_dates(edit db.chases, chosen, month, today)
  for member in chosen { chase_mail.queue(edit tx, member.id, month) }
  chosen.size
}

fn is_to_be_chased(db: State, member: Member, month: YearMonth, today: Date) -> Bool {
  claim if db.chases.row((member.id, month))?.date == today { not result }

  // If the clock has been set back, they may have been chased on this date too.
  if db.chases.get((member.id, month)) is some(last) and last.date >= today { return false }
  people.is_awaited(db, member, month)
}

// This is given just the one table, so that privacy.stet can prove that no diary affects it.
fn save_dates(edit chases: Chases, chosen: [Member], month: YearMonth, today: Date) {
  claim chases_only(chosen, month, today, old chases, chases)

  for done, member in chosen {
    invariant chases_only(chosen[..done], month, today, old chases, chases)

    chases.put((member.id, month), Chase { date: today })
  }
}

// Each of them now has this date for the month, and every other chase is as it was.
spec fn chases_only(
  chased: [Member],
  month: YearMonth,
  date: Date,
  before: Chases,
  after: Chases,
) -> Bool {
  every key: (Text, YearMonth) {
    if key.1 == month and chased.any(it => it.id == key.0) {
      identical(after.row(key), some(Chase { date }))
    } else {
      identical(after.row(key), before.row(key))
    }
  }
}
