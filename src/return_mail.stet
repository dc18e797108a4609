// What a question's mail and a reminder share. Each has only a month, and a link to its return.
import smtp
import time { YearMonth }
import server/jobs
import server/mail
import ./mail_settings { Mailer }

// "February 2027"
pub fn month_title(month: YearMonth) -> Text { "{time.month_names[month.month - 1]} {month.year}" }

// Call this in a job, which is tried again if this fails. A mailbox may hide a second mail that has
// the same `key`.
pub fn send(
  mailer: Mailer,
  site_url: Href,
  address: smtp.Address,
  month: YearMonth,
  subject: Str,
  words: Str,
  key: Str = "",
) {
  link: Href = "{site_url}/returns/{month}"
  message = smtp.Mail {
    sender: smtp.Mailbox { name: "", address: mailer.sender },
    to: [smtp.Mailbox { name: "", address }],
    subject,
    text: "{link}\n\n{words}\n",
  }

  with mail.Transport = mailer.relay { jobs.require_sent(mail.try_send(key, message)) }
}
