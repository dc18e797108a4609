// Proofs that what a clerk is sent doesn't depend on any diary. Nothing calls these. Each makes a
// reply, swaps every diary for any other, and makes the reply again.
import time { YearMonth }
import server/backend { Staff }
import server/members { Member }
import ../share/versions { ReturnMonth }
import ./review
import ./state { State }
import ./ward

type Reply<T, E> = sent(T) | refused(E)

fn reply<T, E>(query: fn() -> T fails E) -> Reply<T, E> {
  :sent(query() catch error { return :refused(error) })
}

pub fn a_return_hides_the_diary(
  staff: Staff,
  db: State,
  other: State,
  id: Text,
  month: ReturnMonth,
) -> ProofOnly<Bool> fails nothing {
  claim result

  swapped = db.with_diaries_of(other)
  first = reply(() => review.one(staff, db, id, month))
  second = reply(() => review.one(staff, swapped, id, month))
  proof_only(identical(first, second))
}

pub fn the_queue_hides_the_diary(staff: Staff, db: State, other: State) -> ProofOnly<Bool>
    fails nothing {
  claim result

  first = reply(() => ward.waiting(staff, db))
  second = reply(() => ward.waiting(staff, db.with_diaries_of(other)))
  proof_only(identical(first, second))
}

// The ward's month and year are made from these standings alone.
pub fn the_desk_hides_the_diary(
  db: State,
  other: State,
  everyone: [Member],
  month: YearMonth,
) -> ProofOnly<Bool> fails nothing {
  claim result

  swapped = db.with_diaries_of(other)
  first = reply(() => ward.standings_in(db, everyone, month))
  second = reply(() => ward.standings_in(swapped, everyone, month))
  proof_only(identical(first, second))
}
