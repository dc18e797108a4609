// Mails a reminder to someone who has been chased. It reads the same whatever they have to do.
import time { YearMonth }
import server/backend { Tx }
import server/jobs
import server/members { Member }
import ./people
import ./return_mail { Notice }
import ./state { State }

// This is private, so the only way to add one is `queue`, which package.stet keeps for chasing.
data Reminders {}

Reminders is jobs.Queue {
  name = "reminders"
  Value = Notice
}

Reminders is return_mail.Kind {
  fn subject(self, month: Str) -> Text { "A reminder about your return for {month}" }

  fn words(self, month: Str) -> Text {
    "The ward office is waiting for your return for {month}. Open that link to see what's left to do."
  }

  fn is_still_wanted(self, db: State, member: Member, month: YearMonth) -> Bool {
    people.is_awaited(db, member, month)
  }

  fn key(self, job: jobs.Job<Notice>) -> Text { job.idempotency_key }

  // The clerk has been told that they were chased, so a long outage mustn't lose the mail.
  fn give_up(self) -> jobs.GiveUp { :not_ever }
}

// Call this in the change that saves the chase.
pub fn queue(edit tx: Tx, commissioner_id: Str, month: YearMonth) {
  Reminders {}.add(edit tx, commissioner_id, Notice(commissioner_id, month))
}

pub fn send_all() { return_mail.send_all(Reminders {}) }
