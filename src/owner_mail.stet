// Tells an owner by email that a manager has done something to their house. Mail is often read by
// others, so it has just a link, and no address or amount.
import error
import json { Json }
import smtp
import server/backend { Tx }
import server/jobs
import server/mail
import ./access { Visible }
import ./mail_settings { Mailer }
import ./state { database }

pub table News       | subject: Str {
  quote              | "A repair quote is waiting for your answer"
  deposit            | "A deposit has been paid for a repair"
  deposit_taken_back | "A repair's deposit has been taken back"
  bill               | "A repair has been billed"
  bill_taken_back    | "A repair's bill has been taken back"
  payout_sent        | "Your payout has been sent"
  payout_canceled    | "Your payout has been canceled"
  fee_rate           | "The management fee for your house has changed"
  cost               | "A running cost has been recorded for your house"
}

data Letter { owner_id: Text, house_id: Text, subject: Text }

Letter is Json { is_saved = true }

data Letters {}

Letters is jobs.Queue {
  name = "owner-mail"
  Value = Letter
}

// The mail is saved with the change that it's about, so it's only sent if that is saved.
pub fn tell(edit tx: Tx, visible: Visible, news: News) {
  letter = Letter { owner_id: visible.owner_id, house_id: visible.id, subject: news.subject }
  Letters {}.add(edit tx, visible.owner_id, letter)
}

// Sends the mail until the server stops. account_mail.stet logs what's wrong with the settings.
pub fn send_all() {
  (mailer, site_url) = mail_settings.mailer_and_site() catch _ { return }
  Letters {}.run_calls(database, :one_peer, job => send(mailer, site_url, job))
}

fn send(mailer: Mailer, site_url: Href, job: jobs.Job<Letter>) {
  Letter { owner_id, house_id, subject } = job.value
  owner = database.members().get(owner_id) else return
  if owner.disabled { return }
  address =
    smtp.Address.parse_international(owner.name) else fail jobs.give_up(error.other("bad address"))
  link: Href = "{site_url}/houses/{house_id}"
  message = smtp.Mail {
    sender: smtp.Mailbox { name: "What the Owner Can Draw", address: mailer.sender },
    to: [smtp.Mailbox { name: "", address }],
    subject,
    text: "{subject}. Sign in to see the figures:\n\n{link}\n",
  }

  jobs.require_sent(mail.try_send_smtp(mailer.relay, job.idempotency_key, message))
}
