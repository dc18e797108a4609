// A clerk reads one return, and accepts it or questions one of its totals. A version that has been
// questioned can be accepted after all, until a newer one is handed in.
import calls { Seen }
import time { YearMonth }
import server/backend { Staff, Tx }
import server/saved_state
import ../share/calendar
import ../share/totals { Line, Totals }
import ../share/versions { Message, Question, ReturnMonth, Version }
import ./access
import ./question_mail
import ./state { Decision, State, Submission, Verdict, database }
import ./submissions

// The version that a clerk is looking at. Its totals never change and it has at most one question,
// so this is all that they can have seen.
pub data Case { commissioner_id: Text, month: ReturnMonth, number: Int, is_questioned: Bool }

// `month_before` is what was last handed in for the previous month, to compare with.
pub data WardReturn { name: Text, versions: List<Version>, month_before: Totals? }

export query one(_: Staff, db: State, commissioner_id: Text, month: ReturnMonth) -> WardReturn {
  name = db.names.get(commissioner_id) else fail calls.not_found("There's no such commissioner.")
  previous = calendar.month_before(month)
  WardReturn {
    name,
    versions: submissions.versions_of(db, commissioner_id, month),
    month_before: submissions.versions_of(db, commissioner_id, previous).last()?.totals,
  }
}

// This isn't part of `one`, since a query that reads the members is polled, and doesn't follow each
// save.
export query can_answer(_: Staff, commissioner_id: Text) -> Bool {
  claim never uses saved_state.Database.state

  member = database.members().get(commissioner_id)
    else fail calls.not_found("There's no such commissioner.")
  access.is_serving(member)
}

export mutation accept(_: Staff, edit db: State, edit tx: Tx, seen: Seen<Case>) {
  claim if succeeds { decides_only(seen.value, :accepted, old db, db) }

  // Nobody accepts past a question that their screen didn't show.
  spec key = (seen.value.commissioner_id, seen.value.month, seen.value.number)
  claim if succeeds and not seen.value.is_questioned {
    (old db).submissions.row(key)?.outcome == :waiting
  }

  decide(edit db, tx, seen.value, :accepted)
}

export mutation question(
  _: Staff,
  edit db: State,
  edit tx: Tx,
  seen: Seen<Case>,
  line: Line,
  message: Message,
) {
  claim if succeeds {
    decides_only(seen.value, :questioned(Question { line, message }), old db, db)
  }

  decide(edit db, tx, seen.value, :questioned(Question { line, message }))
  question_mail.queue(edit tx, seen.value.commissioner_id, seen.value.month)
}

fn decide(edit db: State, tx: Tx, case: Case, verdict: Verdict) {
  key = (case.commissioner_id, case.month, case.number)
  saved = access.version_to_decide(db, tx, key, verdict, case.is_questioned)
  decision = Decision { verdict, clerk_id: tx.user_id, at: tx.now }
  earlier_question = if saved.outcome is :decided(asked) { some(asked) } else { none }
  db.submissions.put(key, Submission { ..saved, outcome: :decided(decision), earlier_question })
}

// The version that the clerk saw has this verdict, and no other version has changed.
spec fn decides_only(case: Case, verdict: Verdict, before: State, after: State) -> Bool {
  key = (case.commissioner_id, case.month, case.number)
  after.submissions.differs_only_at(before.submissions, key)
    and after.submissions.row(key)?.outcome is some(:decided(decision))
    and decision.verdict == verdict
}
