// A registrar admits or refuses an application.
import calls { Seen }
import server/backend { Tx, User }
import server/private_rows { Private }
import ../share/applying { Reason, Step }
import ../share/breed
import ../share/cattle
import ./access { Filed }
import ./case_files { Evidence }
import ./decision_mail
import ./entries
import ./state { Admission, Animal, Event, State }

// Returns the calf's number in the book.
export mutation admit(
  user: User,
  edit db: State,
  edit tx: Tx,
  seen: Seen<Evidence>,
  reason: Reason,
) -> Int {
  filed = waiting_as_seen(db, user, seen)
  calf = filed.application.calf
  if entries.obstacle(db, calf) is some(obstacle) { fail calls.invalid(obstacle) }

  number = entries.next_number(db)
  db.animals.insert(number, Animal {
    particulars: calf.particulars,
    share: breed.average(db.animal(calf.sire).share, db.animal(calf.dam).share),
    admission: Admission { sire: calf.sire, dam: calf.dam, application_id: filed.id },
    entered_by: user.id,
    entered_at: tx.now,
  })

  record(edit db, tx, filed, :admitted(reason, number))
  decision_mail.queue(edit tx, filed, "admitted as {cattle.book_number(number)}", reason)
  number
}

export mutation refuse(
  user: User,
  edit db: State,
  edit tx: Tx,
  seen: Seen<Evidence>,
  reason: Reason,
) {
  filed = waiting_as_seen(db, user, seen)
  record(edit db, tx, filed, :refused(reason))
  decision_mail.queue(edit tx, filed, "refused", reason)
}

fn waiting_as_seen(db: State, user: User, seen: Seen<Evidence>) -> Filed {
  filed = access.application_for(db, user, seen.value.version.id, :decide)
  seen.check_unchanged(case_files.evidence(db, filed))
  filed
}

fn record(edit db: State, tx: Tx, filed: Filed, step: Step) {
  decided = filed.application.after(Event { step, by: tx.user_id, at: tx.now })
  db.applications.put(filed.id, Private(filed.breeder_id, decided))
}
