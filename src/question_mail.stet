// Tells a commissioner that the ward office has a question, since they may not open the app for
// weeks. The mail has only the month and a link.
import json { Json }
import smtp
import time { YearMonth }
import server/backend { Tx }
import server/jobs
import ../share/versions
import ./access
import ./mail_settings { Mailer }
import ./return_mail
import ./state { database }
import ./submissions

data Notice { commissioner_id: Text, year: time.Year, month: time.Month }

Notice is Json { is_saved = true }

data Notices {}

Notices is jobs.Queue {
  name = "question_notices"
  Value = Notice
}

// Call this in the change that saves the question.
pub fn queue(edit tx: Tx, commissioner_id: Str, month: YearMonth) {
  Notices {}.add(edit tx, commissioner_id, Notice {
    commissioner_id,
    year: month.year,
    month: month.month,
  })
}

// Sends them until the server stops. account_mail logs what's wrong with the settings.
pub fn send_all() {
  (mailer, site_url) = (mail_settings.mailer(), mail_settings.site_url()) catch _ { return }
  Notices {}.run_calls(database, :one_peer, job => send(mailer, site_url, job.value))
}

// If this fails, it's called again later, by when the question may have been answered.
fn send(mailer: Mailer, site_url: Href, notice: Notice) {
  month = YearMonth { year: notice.year, month: notice.month }
  address = address_to_tell(notice.commissioner_id, month) else return
  title = return_mail.month_title(month)
  return_mail.send(
    mailer,
    site_url,
    address,
    month,
    "A question about your return for {title}",
    "The ward office has a question about one of your totals for {title}. Open that link to see it.",
  )
}

fn address_to_tell(commissioner_id: Str, month: YearMonth) -> smtp.Address? {
  member = try database.members().get(commissioner_id)
  status = versions.status_of(submissions.versions_of(database.state(), commissioner_id, month))
  if not access.is_serving(member) or status is not :questioned { return none }
  smtp.Address.parse_international(member.name)
}
