// Reads what has been handed in. Nothing here comes from a diary, so the ward office's exports can
// use all of it.
import time { YearMonth }
import ../share/totals { Totals }
import ../share/versions { Review, Status, Version }
import ./account
import ./state { Decision, Outcome, State, Submission }

// The oldest is first.
pub fn versions_of(db: State, commissioner_id: Str, month: YearMonth) -> List<Version> {
  claim are_the_versions(result, db, commissioner_id, month)

  rows = db.submissions.all().under((commissioner_id, month)).to_list()
  found = rows.map(((key, saved)) => shown(db, key.2, saved))
  prove every i in 0..rows.size { rows[i].0.0 == commissioner_id and rows[i].0.1 == month }
  prove every i in 0..rows.size { identical(db.submissions.row(rows[i].0), some(rows[i].1)) }
  prove every i in 0..rows.size {
    found[i].number == rows[i].0.2
      and found[i].totals == rows[i].1.totals
      and (found[i].status is :accepted) == is_accepted(rows[i].1)
  }

  prove every j in 0..rows.size {
    every i in 0..j { rows[i].0 < rows[j].0 }
  }

  found
}

// The months that someone has handed in, oldest first.
pub fn months_of(db: State, commissioner_id: Str) -> List<YearMonth> {
  claim every month: YearMonth {
    if db.submissions.row((commissioner_id, month, 1)) is not none { result.has(month) }
  }

  db.submissions.all().under(commissioner_id).keys().filter(key => key.2 == 1).map(key => key.1)
}

fn shown(db: State, number: Int, saved: Submission) -> Version {
  Version {
    number,
    totals: saved.totals,
    handed_in_at: saved.handed_in_at,
    status: status_of(saved.outcome),
    review: if saved.outcome is :decided(decision) { review_of(db, decision) } else { none },
    earlier_question: saved.earlier_question.map(decision => review_of(db, decision)),
  }
}

fn status_of(outcome: Outcome) -> Status {
  match outcome {
    :waiting => :waiting
    :replaced => :replaced
    :decided(decision) => if decision.verdict is :accepted { :accepted } else { :questioned }
  }
}

fn review_of(db: State, decision: Decision) -> Review {
  Review {
    clerk: account.name_of(db, decision.clerk_id),
    at: decision.at,
    question: if decision.verdict is :questioned(question) { question } else { none },
  }
}

// ## For proofs

// Each saved version is listed once and in order, and nothing else is.
pub spec fn are_the_versions(listed: [Version], db: State, id: Str, month: YearMonth) -> Bool {
  (every later in 0..listed.size {
    every earlier in 0..later { listed[earlier].number < listed[later].number }
  })
    and (every version in listed {
      db.submissions.row((id, month, version.number)) is some(saved)
        and version.totals == saved.totals
        and (version.status is :accepted) == is_accepted(saved)
    })
    and every number: Int {
      if db.submissions.row((id, month, number)) is not none {
        any version in listed { version.number == number }
      }
    }
}

// The totals of the month's latest accepted version, found from the saved rows alone.
pub spec fn last_accepted(db: State, id: Str, month: YearMonth) -> Totals? {
  rows = db.submissions.entries()
  rows.last_where(((key, saved)) => key.0 == id and key.1 == month and is_accepted(saved))?.1.totals
}

pub proof fn finds_last_accepted(listed: [Version], db: State, id: Str, month: YearMonth) {
  require are_the_versions(listed, db, id, month)
  claim versions.accepted_totals(listed) == last_accepted(db, id, month)
}

spec fn is_accepted(saved: Submission) -> Bool {
  saved.outcome is :decided(decision) and decision.verdict is :accepted
}
