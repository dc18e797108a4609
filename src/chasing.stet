// A clerk chases the commissioners whom the ward office is waiting for, about one month.
import calls
import time { Date, YearMonth }
import server/backend { Staff, Tx }
import server/members { Member }
import ../share/calendar
import ../share/versions { ReturnMonth }
import ./chase_mail
import ./people
import ./state { Chase, State }

// Returns how many were chased.
export mutation chase(_: Staff, edit db: State, edit tx: Tx, month: ReturnMonth) -> Int {
  today = calendar.today(tx.now)
  if month >= today.year_month() { fail calls.invalid("A month can be chased once it's over.") }
  chosen = tx.members.list().items.filter(it => is_to_be_chased(db, it, month, today))
  for member in chosen {
    db.chases.put((member.id, month), Chase { date: today })
    chase_mail.queue(edit tx, member.id, month)
  }

  chosen.size
}

fn is_to_be_chased(db: State, member: Member, month: YearMonth, today: Date) -> Bool {
  // If the clock has been set back, they may have been chased on this date too.
  if db.chases.get((member.id, month)) is some(last) and last.date >= today { return false }
  people.is_awaited(db, member, month)
}
