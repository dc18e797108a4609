// Reads what has been handed in. Nothing here comes from a diary, so the ward office's exports can
// use all of it.
import time { YearMonth }
import ../share/versions { Review, Status, Version }
import ./account
import ./state { Decision, Outcome, State, Submission }

// The oldest is first.
pub fn versions_of(db: State, commissioner_id: Str, month: YearMonth) -> List<Version> {
  rows = db.submissions.all().under((commissioner_id, month))
  rows.map(row => shown(db, row.key().2, row.value()))
}

// The months that someone has handed in, oldest first.
pub fn months_of(db: State, commissioner_id: Str) -> List<YearMonth> {
  db.submissions.all().under(commissioner_id).keys().filter(key => key.2 == 1).map(key => key.1)
}

fn shown(db: State, number: Int, saved: Submission) -> Version {
  Version {
    number,
    totals: saved.totals,
    handed_in_at: saved.handed_in_at,
    status: status_of(saved.outcome),
    review: if saved.outcome is :decided(decision) { review_of(db, decision) } else { none },
  }
}

fn status_of(outcome: Outcome) -> Status {
  match outcome {
    :waiting => :waiting
    :replaced => :replaced
    :decided(decision) => if decision.verdict is :accepted { :accepted } else { :questioned }
  }
}

fn review_of(db: State, decision: Decision) -> Review {
  Review {
    clerk: account.name_of(db, decision.clerk_id),
    at: decision.at,
    question: if decision.verdict is :questioned(question) { question } else { none },
  }
}
