// A registrar admits or refuses an application.
import calls { Seen }
import server/backend { Tx, User }
import server/private_rows { Private }
import ../share/applying { Reason, Step }
import ../share/breed
import ../share/cattle
import ../share/wording
import ./access { Filed }
import ./book { Entry }
import ./case_files { Evidence }
import ./decision_mail
import ./entries
import ./state { Admission, Animal, Event, Mating, State }

// Whether the user may decide, and has sent back the evidence that they'd be shown now.
spec fn may_decide_on(db: State, user: User, shown: Evidence) -> Bool {
  access.may(db, user, shown.version.id, :decide) and case_files.is_current(db, shown)
}

// Every change to an application adds a step to its history, as rules.stet proves. So if it has as
// many steps as the registrar read, it hasn't changed. Nor have its parents.
spec fn is_as_read(db: State, shown: Evidence) -> Bool {
  db.application(shown.version.id) is some(application)
    and shown.version.revision == application.earlier.size + 1
    and is_as_shown(db, application.calf.sire, shown.sire, shown.sires_parents)
    and is_as_shown(db, application.calf.dam, shown.dam, shown.dams_parents)
}

spec fn is_as_shown(db: State, number: Int, shown: Entry, parents: Mating?) -> Bool {
  db.animals.row(number) is some(animal)
    and shown.particulars == animal.particulars
    and shown.share == animal.share
    and parents?.sire == animal.admission?.sire
    and parents?.dam == animal.admission?.dam
}

// Returns the calf's number in the book.
export mutation admit(
  user: User,
  edit db: State,
  edit tx: Tx,
  seen: Seen<Evidence>,
  reason: Reason,
) -> Int {
  spec id = seen.value.version.id
  claim succeeds
    == (may_decide_on(old db, user, seen.value)
      and wording.is_readable(reason, :prose)
      and (old db).application(id) is some(waiting)
      and entries.may_be_admitted(old db, waiting.calf))
  claim if succeeds { is_as_read(old db, seen.value) }
  claim if succeeds {
    db.has_next_step(old db, id, Event {
      step: :admitted(reason, result),
      by: tx.user_id,
      at: tx.now,
    })
  }

  claim if succeeds { db.animals.differs_only_at(old db.animals, result) }
  claim if succeeds {
    db.animals.row(result) is some(admitted) and db.fits_parents(admitted)
  }

  filed = waiting_as_seen(db, user, seen)
  wording.check(reason, :prose, "reason")
  calf = filed.application.calf
  if entries.obstacle(db, calf) is some(obstacle) { fail calls.invalid(obstacle) }

  number = entries.next_number(db)
  db.animals.insert(number, Animal {
    particulars: calf.particulars,
    share: breed.average(db.animal(calf.sire).share, db.animal(calf.dam).share),
    admission: Admission { sire: calf.sire, dam: calf.dam, application_id: filed.id },
    entered_by: user.id,
    entered_at: tx.now,
  })

  record(edit db, tx, filed, :admitted(reason, number))
  decision_mail.queue(edit tx, filed, "admitted as {cattle.book_number(number)}", reason)
  number
}

export mutation refuse(
  user: User,
  edit db: State,
  edit tx: Tx,
  seen: Seen<Evidence>,
  reason: Reason,
) {
  spec id = seen.value.version.id
  claim succeeds
    == (may_decide_on(old db, user, seen.value) and wording.is_readable(reason, :prose))
  claim if succeeds { is_as_read(old db, seen.value) }
  claim if succeeds {
    db.has_next_step(old db, id, Event { step: :refused(reason), by: tx.user_id, at: tx.now })
  }

  claim identical(db.animals, old db.animals)

  filed = waiting_as_seen(db, user, seen)
  wording.check(reason, :prose, "reason")
  record(edit db, tx, filed, :refused(reason))
  decision_mail.queue(edit tx, filed, "refused", reason)
}

fn waiting_as_seen(db: State, user: User, seen: Seen<Evidence>) -> Filed {
  spec id = seen.value.version.id
  claim succeeds == may_decide_on(db, user, seen.value)
  claim if succeeds {
    access.may(db, user, id, :decide) and is_as_read(db, seen.value)
  }

  claim if succeeds { result.id == id and access.is_saved(db, result) }

  filed = access.application_for(db, user, seen.value.version.id, :decide)
  seen.check_unchanged(case_files.evidence(db, filed))
  filed
}

fn record(edit db: State, tx: Tx, filed: Filed, step: Step) {
  proved require access.is_saved(db, filed)
  claim db.has_next_step(old db, filed.id, Event { step, by: tx.user_id, at: tx.now })
  claim identical(db.animals, old db.animals) and identical(db.names, old db.names)

  decided = filed.application.after(Event { step, by: tx.user_id, at: tx.now })
  db.applications.put(filed.id, Private(filed.breeder_id, decided))
}
