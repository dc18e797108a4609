// Mails a reminder to someone who has been chased. It reads the same whatever they have to do.
import json { Json }
import smtp
import time { YearMonth }
import server/backend { Tx }
import server/jobs
import ./mail_settings { Mailer }
import ./people
import ./return_mail
import ./state { database }

data Reminder { commissioner_id: Text, year: time.Year, month: time.Month }

Reminder is Json { is_saved = true }

data Reminders {}

Reminders is jobs.Queue {
  name = "reminders"
  Value = Reminder
}

// Call this in the change that saves the chase.
pub fn queue(edit tx: Tx, commissioner_id: Str, month: YearMonth) {
  Reminders {}.add(edit tx, commissioner_id, Reminder {
    commissioner_id,
    year: month.year,
    month: month.month,
  })
}

// Sends them until the server stops. account_mail logs what's wrong with the settings.
pub fn send_all() {
  (mailer, site_url) = (mail_settings.mailer(), mail_settings.site_url()) catch _ { return }

  // The clerk has been told that they were chased, so a long outage mustn't lose the mail.
  options = jobs.Options { give_up: :not_ever }
  Reminders {}.run_calls(database, :one_peer, job => send(mailer, site_url, job), options: options)
}

// If this fails, it's called again later, by when they may have handed in or left.
fn send(mailer: Mailer, site_url: Href, job: jobs.Job<Reminder>) {
  month = YearMonth { year: job.value.year, month: job.value.month }
  address = address_to_remind(job.value.commissioner_id, month) else return
  title = return_mail.month_title(month)
  return_mail.send(
    mailer,
    site_url,
    address,
    month,
    "A reminder about your return for {title}",
    "The ward office is waiting for your return for {title}. Open that link to see what's left to do.",
    key: job.idempotency_key,
  )
}

fn address_to_remind(commissioner_id: Str, month: YearMonth) -> smtp.Address? {
  member = try database.members().get(commissioner_id)
  if not people.is_awaited(database.state(), member, month) { return none }
  smtp.Address.parse_international(member.name)
}
