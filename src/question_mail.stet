// Tells a commissioner that the ward office has a question, since they may not open the app for
// weeks.
import time { YearMonth }
import server/backend { Tx }
import server/jobs
import server/members { Member }
import ../share/versions
import ./access
import ./return_mail { Notice }
import ./state { State }
import ./submissions

data Questions {}

Questions is jobs.Queue {
  name = "question_notices"
  Value = Notice
}

Questions is return_mail.Kind {
  fn subject(self, month: Str) -> Text { "A question about your return for {month}" }

  fn words(self, month: Str) -> Text {
    "The ward office has a question about one of your totals for {month}. Open that link to see it."
  }

  fn is_still_wanted(self, db: State, member: Member, month: YearMonth) -> Bool {
    status = versions.status_of(submissions.versions_of(db, member.id, month))
    access.is_serving(member) and status is :questioned
  }

  fn key(self, _job: jobs.Job<Notice>) -> Text { "" }

  fn give_up(self) -> jobs.GiveUp { :after(72h) }
}

// Call this in the change that saves the question.
pub fn queue(edit tx: Tx, commissioner_id: Str, month: YearMonth) {
  Questions {}.add(edit tx, commissioner_id, Notice(commissioner_id, month))
}

pub fn send_all() { return_mail.send_all(Questions {}) }
