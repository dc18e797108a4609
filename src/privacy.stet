// Proofs that what a clerk is sent doesn't depend on any diary. Nothing calls these. Each makes a
// call, swaps every diary and watch list for any other, and makes the call again.
import calls { Edit, Seen }
import server/backend { Staff, Tx, User }
import server/members { Member }
import ../share/calendar { FiscalYear }
import ../share/totals { Line }
import ../share/versions { Message, ReturnMonth }
import ./account
import ./chasing
import ./people { Details }
import ./review { Case }
import ./roles { Role }
import ./state { State }
import ./ward

// ## Queries

// Every query of the ward office's, with its arguments. Add a case for each new one.
// `review.can_answer` needs none, since it claims never to read the State.
pub type Query =
  | own_account(User)
  | one_return(id: Text, month: ReturnMonth)
  | queue
  | ward_month(ReturnMonth?)
  | ward_year(FiscalYear?)
  | people_list

pub fn no_query_depends_on_a_diary(
  staff: Staff,
  db: State,
  other: State,
  everyone: [Member],
  now: Moment,
  query: Query,
) -> ProofOnly<Bool> fails nothing {
  claim result

  match query {
    :own_account(user) => replies_alike(db, other, it => account.me(user, it))
    :one_return(id, month) => replies_alike(db, other, it => review.one(staff, it, id, month))
    :queue => replies_alike(db, other, it => ward.waiting(staff, it))
    :ward_month(month) => replies_alike(db, other, it => ward.month_in(it, everyone, now, month))
    :ward_year(year) => replies_alike(db, other, it => ward.year_in(it, everyone, now, year))
    :people_list => replies_alike(db, other, it => people.listed(staff, it, everyone))
  }
}

fn replies_alike<T, E>(db: State, other: State, query: fn(State) -> T fails E) -> ProofOnly<Bool> {
  swapped = db.with_diaries_of(other)
  (first, second) = (reply(() => query(db)), reply(() => query(swapped)))
  proof_only(identical(first, second))
}

type Reply<T, E> = sent(T) | refused(E)

fn reply<T, E>(call: fn() -> T fails E) -> Reply<T, E> {
  :sent(call() catch error { return :refused(error) })
}

// ## Mutations

// Every mutation of the ward office's, with its arguments. Add a case for each new one. Only
// `people.invite` is missing, since two runs of it aren't proved to agree even on one State.
pub type Mutation =
  | accept(Seen<Case>)
  | question(Seen<Case>, Line, Message)
  | chase(ReturnMonth)
  | update(id: Text, change: Edit<Details>)
  | withdraw(id: Text)
  | set_role(id: Text, role: Role)
  | set_disabled(id: Text, is_disabled: Bool)

pub data Worlds { db: State, other: State, tx: Tx }

pub fn no_mutation_depends_on_a_diary(
  staff: Staff,
  worlds: Worlds,
  mutation: Mutation,
) -> ProofOnly<Bool> fails nothing {
  claim result

  match mutation {
    :accept(seen) => changes_alike(worlds, (db, tx) => review.accept(staff, edit db, edit tx, seen))
    :question(seen, line, message) => changes_alike(
      worlds,
      (db, tx) => review.question(staff, edit db, edit tx, seen, line, message),
    )
    :chase(month) =>
      changes_alike(worlds, (db, tx) => chasing.chase(staff, edit db, edit tx, month))
    :update(id, change) =>
      changes_alike(worlds, (db, tx) => people.update(staff, edit db, edit tx, id, change))
    :withdraw(id) => changes_alike(worlds, (db, tx) => people.withdraw(staff, edit db, edit tx, id))
    :set_role(id, role) =>
      changes_alike(worlds, (db, tx) => people.set_role(staff, edit db, edit tx, id, role))
    :set_disabled(id, is_disabled) => changes_alike(
      worlds,
      (db, tx) => people.set_disabled(staff, edit db, edit tx, id, is_disabled),
    )
  }
}

// What's saved is compared too, since a clerk could read that later.
fn changes_alike<T, E>(
  worlds: Worlds,
  mutation: fn(edit State, edit Tx) -> T fails E,
) -> ProofOnly<Bool> {
  Worlds { db, other, tx } = worlds
  first = outcome(copy db, copy tx, mutation)
  second = outcome(db.with_diaries_of(other), copy tx, mutation)
  saved = first.db.with_diaries_of(second.db)
  proof_only(
    identical(first.reply, second.reply)
      and identical(saved, second.db)
      and identical(first.tx.members, second.tx.members)
  )
}

data Outcome<T, E> { reply: Reply<T, E>, db: State, tx: Tx }

fn outcome<T, E>(
  take before: State,
  take begun: Tx,
  mutation: fn(edit State, edit Tx) -> T fails E,
) -> Outcome<T, E> {
  var db = before, tx = begun
  answer = reply(() => mutation(edit db, edit tx))
  Outcome { reply: answer, db, tx }
}
