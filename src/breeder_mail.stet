// What the letters to breeders have in common.
import error
import smtp
import server/backend { Tx }
import server/jobs
import server/mail
import ./mail_settings { Mailer }

// This is none if the breeder isn't to be mailed.
pub fn address_of(tx: Tx, breeder_id: Str) -> Text? {
  breeder = try tx.members.get(breeder_id)
  if breeder.disabled { none } else { breeder.name }
}

pub fn send(mailer: Mailer, idempotency_key: Str, to: Str, subject: Str, text: Str) {
  address = smtp.Address.parse_international(to) else fail jobs.give_up(error.other("bad address"))
  message = smtp.Mail {
    sender: smtp.Mailbox { name: "Herd Book", address: mailer.sender },
    to: [smtp.Mailbox { name: "", address }],
    subject,
    text,
  }

  jobs.require_sent(mail.try_send_smtp(mailer.relay, idempotency_key, message))
}
