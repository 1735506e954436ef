// Tells a breeder of a decision by mail, since they may not open the app for weeks.
import error
import json { Json }
import smtp
import server/backend { Tx }
import server/jobs
import server/mail
import ./access { Filed }
import ./account_mail
import ./mail_settings { Mailer }
import ./state { database }

data Letter { to: Text, subject: Text, reason: Text, application_id: Text }

Letter is Json { is_saved = true }

data Letters {}

Letters is jobs.Queue {
  name = "decision_letters"
  Value = Letter
}

// The letter is saved in the same change as the decision, so a crash can't lose one of the two.
pub fn queue(edit tx: Tx, filed: Filed, outcome: Str, reason: Str) {
  breeder = tx.members.get(filed.breeder_id) else return
  if breeder.disabled { return }
  subject = "Your application for ear tag {filed.application.calf.particulars.tag} was {outcome}"
  letter = Letter { to: breeder.name, subject, reason, application_id: filed.id }
  Letters {}.add(edit tx, filed.breeder_id, letter)
}

// Sends the letters until the server stops. `account_mail.send_links` logs what's wrong with the
// settings.
pub fn send_queued() {
  (mailer, site_url) = account_mail.read_settings() catch _ { return }
  Letters {}.run_calls(database, :one_peer, job => send(mailer, site_url, job))
}

fn send(mailer: Mailer, site_url: Href, job: jobs.Job<Letter>) {
  letter = job.value
  address =
    smtp.Address.parse_international(letter.to) else fail jobs.give_up(error.other("bad address"))
  link: Href = "{site_url}/applications/{letter.application_id}"
  message = smtp.Mail {
    sender: smtp.Mailbox { name: "Herd Book", address: mailer.sender },
    to: [smtp.Mailbox { name: "", address }],
    subject: letter.subject,
    text: "{letter.subject}. The registrar's reason:\n\n{letter.reason}\n\n{link}\n",
  }

  jobs.require_sent(mail.try_send_smtp(mailer.relay, job.idempotency_key, message))
}
