// A registrar previews a correction to an animal in the book, and then saves it.
import calls { Seen }
import server/backend { Now, Staff, Tx }
import ../share/applying { Reason }
import ../share/breed { Share, ShareText }
import ../share/cattle { Particulars }
import ../share/wording
import ./changes { Change }
import ./entries
import ./state { Animal, Correction, Details, State }

// What the form edits.
pub data Proposal { particulars: Particulars, share: ShareText }

fn Proposal.new(animal: Animal) -> Proposal {
  Proposal {
    particulars: animal.particulars,
    share: ShareText.of(animal.share.fraction()) else panic("a founder's share was typed"),
  }
}

// An animal as the form opened on it. Each line of its record makes a new revision, so a change
// that was undone still counts.
pub data Version { number: Int, revision: Int }

fn Version.new(db: State, number: Int) -> Version {
  Version { number, revision: db.corrections.count_under(number) }
}

pub data Current { version: Version, proposal: Proposal }

export query get(_: Staff, db: State, number: Int) -> Current {
  Current { proposal: Proposal(founder_at(db, number)), version: Version(db, number) }
}

// All that a save would do. The page sends it back, to show that it was previewed.
pub data Outcome { version: Version, details: Details }

pub data Preview { outcome: Outcome, proposal: Proposal, changes: List<Change> }

export query preview(
  _: Staff,
  db: State,
  now: Now,
  opened_on: Version,
  proposal: Proposal,
) -> Preview {
  details = checked(db, now, opened_on, proposal)
  Preview {
    outcome: Outcome { version: opened_on, details },
    proposal,
    changes: changes.between(db.animal(opened_on.number).details(), details),
  }
}

export mutation save(
  _: Staff,
  edit db: State,
  edit tx: Tx,
  seen: Seen<Outcome>,
  proposal: Proposal,
  reason: Reason,
) {
  claim identical(db.applications, old db.applications)

  version = seen.value.version
  now = checked(db, tx.now, version, proposal)
  seen.check_unchanged(Outcome { version, details: now }, message: preview_is_stale)
  wording.check(reason, :prose, "reason")

  number = version.number
  saved = db.animal(number)
  was = saved.details()
  if now == was { return }
  correction = Correction {
    was,
    now,
    by: tx.user_id,
    at: tx.now,
    cause: :corrected(reason),
    book_size: db.animals.size(),
  }

  db.corrections.insert((number, db.corrections.count_under(number)), correction)
  db.animals.put(number, saved.with_details(now))
}

const form_is_stale = "This animal has changed since you opened the form, so nothing was saved. Check the form, and preview it again."

const preview_is_stale = "The shares that this would change aren't as they were in the preview, so nothing was saved. Preview it again."

// Gives the details that the animal would have, or says why it can't have them.
fn checked(db: State, now: Moment, version: Version, proposal: Proposal) -> Details {
  number = version.number
  saved = founder_at(db, number)

  // allow(unchecked-edit): this came from the page, and isn't read afresh
  Seen.of(version).check_unchanged(Version(db, number), message: form_is_stale)
  particulars = proposal.particulars
  entries.check_wording(particulars, was: saved.particulars)
  entries.check(db, particulars, now, own_number: number)
  share = Share.parse(proposal.share) else panic("ShareText always parses")
  if db.has_calves(number) and not Animal { ..saved, particulars, share }.breeds_like(saved) {
    fail calls.invalid(
      "It has a calf in the book, so its sex, birth date, share and markers can't change."
    )
  }

  Details { particulars, share }
}

fn founder_at(db: State, number: Int) -> Animal {
  animal =
    db.animals.get(number) else fail calls.not_found("No animal in the book has that number.")
  if animal.admission is not none {
    fail calls.forbidden("An admitted calf's record can't be changed.")
  }

  animal
}
