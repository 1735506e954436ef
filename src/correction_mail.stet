// Tells each breeder by mail what a correction changed in their calves.
import json { Json }
import server/backend { Tx }
import server/jobs
import ../share/cattle
import ../share/wording
import ./account_mail
import ./breeder_mail
import ./changes { Value }
import ./mail_settings { Mailer }
import ./state { Correction, State, database }

// `number` is the corrected animal's.
data Notice { to: Text, number: Int, text: Text }

Notice is Json { is_saved = true }

data Notices {}

Notices is jobs.Queue {
  name = "correction_notices"
  Value = Notice
}

const max_listed = 20

// Call this once `lines`, which go by their animals' numbers, have been added to `db`. The notices
// are saved in the same change, so a crash can't lose one of the two.
pub fn queue(edit tx: Tx, db: State, number: Int, lines: Map<Int, Correction>, reason: Str) {
  var calves_by_breeder = Map<Text, List<Int>>()
  for changed in lines.keys().sorted_by(it => (it != number, it)) {
    breeder_id = db.breeder_of(db.animal(changed)) else continue
    calves_by_breeder.get_or_insert(breeder_id, []).push(changed)
  }

  for breeder_id, calves in calves_by_breeder {
    to = breeder_mail.address_of(tx, breeder_id) else continue
    Notices {}.add(edit tx, breeder_id, Notice {
      to,
      number,
      text: text_for(db, number, lines, calves, reason),
    })
  }
}

fn text_for(
  db: State,
  number: Int,
  lines: Map<Int, Correction>,
  calves: [Int],
  reason: Str,
) -> Text {
  var text = "{db.title(number)} was corrected in the herd book. The registrar's reason:\n\n"
  text.add("{reason}\n\nWhat changed in your calves:\n\n")
  for calf in calves[..min(calves.size, max_listed)] {
    line = lines.get(calf) else panic("the calves came from the lines")
    text.add("{db.title(calf)}\n")
    for change in changes.between(db, line.was, line.now) {
      text.add("- {change.label} from {written(change.was)} to {written(change.now)}\n")
    }

    text.add("\n")
  }

  if calves.size > max_listed {
    text.add("And {(calves.size - max_listed).with_commas()} more.\n\n")
  }

  // An old name may have a mark that would reverse the rest of its line.
  wording.without_forbidden(text)
}

fn written(value: Value) -> Text {
  match value {
    :text(text) => text
    :date(day) => "{day}"
  }
}

// Sends the notices until the server stops. `account_mail.send_links` logs what's wrong with the
// settings.
pub fn send_queued() {
  (mailer, site_url) = account_mail.read_settings() catch _ { return }
  Notices {}.run_calls(database, :one_peer, job => send(mailer, site_url, job))
}

fn send(mailer: Mailer, site_url: Href, job: jobs.Job<Notice>) {
  notice = job.value
  subject = "A correction to {cattle.book_number(notice.number)} in the herd book"
  link: Href = "{site_url}/book/{notice.number}"
  breeder_mail.send(mailer, job.idempotency_key, notice.to, subject, "{notice.text}{link}\n")
}
