// A clerk reads one return, and accepts it or questions one of its totals.
import calls { Seen }
import time { YearMonth }
import server/backend { Staff, Tx }
import ../share/calendar
import ../share/totals { Line, Totals }
import ../share/versions { Message, Question, ReturnMonth, Version }
import ./access
import ./question_mail
import ./state { Decision, State, Submission, Verdict }
import ./submissions

// The version that a clerk is looking at. Its totals never change, so its number is enough.
pub data Case { commissioner_id: Text, month: ReturnMonth, number: Int }

// `month_before` is what was last handed in for the previous month, to compare with.
pub data WardReturn { name: Text, versions: List<Version>, month_before: Totals? }

export query one(_: Staff, db: State, commissioner_id: Text, month: ReturnMonth) -> WardReturn {
  name = db.names.get(commissioner_id) else fail calls.not_found("There's no such commissioner.")
  previous = calendar.month_before(month)
  WardReturn {
    name,
    versions: submissions.versions_of(db, commissioner_id, month),
    month_before: submissions.versions_of(db, commissioner_id, previous).last()?.totals,
  }
}

export mutation accept(_: Staff, edit db: State, edit tx: Tx, seen: Seen<Case>) {
  claim if succeeds { decides_only(seen.value, :accepted, old db, db) }

  decide(edit db, tx, seen.value, :accepted)
}

export mutation question(
  _: Staff,
  edit db: State,
  edit tx: Tx,
  seen: Seen<Case>,
  line: Line,
  message: Message,
) {
  claim if succeeds {
    decides_only(seen.value, :questioned(Question { line, message }), old db, db)
  }

  decide(edit db, tx, seen.value, :questioned(Question { line, message }))
  question_mail.queue(edit tx, seen.value.commissioner_id, seen.value.month)
}

fn decide(edit db: State, tx: Tx, case: Case, verdict: Verdict) {
  key = (case.commissioner_id, case.month, case.number)
  saved = access.version_to_decide(db, tx, key)
  decision = Decision { verdict, clerk_id: tx.user_id, at: tx.now }
  db.submissions.put(key, Submission { ..saved, outcome: :decided(decision) })
}

// The version that the clerk saw has this verdict, and no other version has changed.
spec fn decides_only(case: Case, verdict: Verdict, before: State, after: State) -> Bool {
  key = (case.commissioner_id, case.month, case.number)
  after.submissions.differs_only_at(before.submissions, key)
    and after.submissions.row(key)?.outcome is some(:decided(decision))
    and decision.verdict == verdict
}
