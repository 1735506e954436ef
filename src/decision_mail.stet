// Tells a breeder of a decision by mail, since they may not open the app for weeks.
import json { Json }
import server/backend { Tx }
import server/jobs
import ./access { Filed }
import ./account_mail
import ./breeder_mail
import ./mail_settings { Mailer }
import ./state { database }

data Letter { to: Text, subject: Text, reason: Text, application_id: Text }

Letter is Json { is_saved = true }

data Letters {}

Letters is jobs.Queue {
  name = "decision_letters"
  Value = Letter
}

// The letter is saved in the same change as the decision, so a crash can't lose one of the two.
pub fn queue(edit tx: Tx, filed: Filed, outcome: Str, reason: Str) {
  to = breeder_mail.address_of(tx, filed.breeder_id) else return
  subject = "Your application for ear tag {filed.application.calf.particulars.tag} was {outcome}"
  letter = Letter { to, subject, reason, application_id: filed.id }
  Letters {}.add(edit tx, filed.breeder_id, letter)
}

// Sends the letters until the server stops. `account_mail.send_links` logs what's wrong with the
// settings.
pub fn send_queued() {
  (mailer, site_url) = account_mail.read_settings() catch _ { return }
  Letters {}.run_calls(database, :one_peer, job => send(mailer, site_url, job))
}

fn send(mailer: Mailer, site_url: Href, job: jobs.Job<Letter>) {
  letter = job.value
  link: Href = "{site_url}/applications/{letter.application_id}"
  text = "{letter.subject}. The registrar's reason:\n\n{letter.reason}\n\n{link}\n"
  breeder_mail.send(mailer, job.idempotency_key, letter.to, letter.subject, text)
}
