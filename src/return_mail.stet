// Mails a commissioner about one month's return. The mail has only the month and a link.
// question_mail.stet and chase_mail.stet each describe one kind, and this does the rest.
import json { Json }
import smtp
import time { YearMonth }
import server/jobs
import server/mail
import server/members { Member }
import ./mail_settings { Mailer }
import ./state { State, database }

// A queued mail. The address and the words are looked up at each try.
pub data Notice { commissioner_id: Text, year: time.Year, month: time.Month }

pub Notice is Json { is_saved = true }

pub fn Notice.new(commissioner_id: Str, month: YearMonth) -> Notice {
  Notice { commissioner_id, year: month.year, month: month.month }
}

// All that differs between the kinds.
pub trait Kind {
  // `month` is as in "February 2027".
  subject(self, month: Str) -> Text
  words(self, month: Str) -> Text

  // This is asked at each try, since a mail may be held up for days.
  is_still_wanted(self, db: State, member: Member, month: YearMonth) -> Bool

  // A mailbox may hide a second mail that has the same key. "" is no key.
  key(self, job: jobs.Job<Notice>) -> Text

  give_up(self) -> jobs.GiveUp
}

// Sends the queue's mail until the server stops. account_mail logs what's wrong with the settings.
pub fn send_all<Q: Kind + jobs.Queue of Notice>(queue: Q) {
  (mailer, site_url) = (mail_settings.mailer(), mail_settings.site_url()) catch _ { return }
  options = jobs.Options { give_up: queue.give_up() }
  queue.run_calls(database, :one_peer, job => send(queue, mailer, site_url, job), options: options)
}

// If this fails, it's called again later.
fn send<K: Kind>(kind: K, mailer: Mailer, site_url: Href, job: jobs.Job<Notice>) {
  month = YearMonth { year: job.value.year, month: job.value.month }
  member = database.members().get(job.value.commissioner_id) else return
  if not kind.is_still_wanted(database.state(), member, month) { return }
  address = smtp.Address.parse_international(member.name) else return

  title = "{time.month_names[month.month - 1]} {month.year}"
  link: Href = "{site_url}/returns/{month}"
  message = smtp.Mail {
    sender: smtp.Mailbox { name: "", address: mailer.sender },
    to: [smtp.Mailbox { name: "", address }],
    subject: kind.subject(title),
    text: "{link}\n\n{kind.words(title)}\n",
  }

  with mail.Transport = mailer.relay { jobs.require_sent(mail.try_send(kind.key(job), message)) }
}
