// A registrar previews a correction to an animal in the book, and then saves it.
import calls { Seen }
import server/backend { Now, Staff, Tx }
import ../share/applying { Reason }
import ../share/breed { Share, ShareText }
import ../share/cattle { Particulars }
import ../share/wording
import ./access
import ./changes { Change }
import ./entries
import ./family
import ./state { Animal, Correction, Details, State }

// What the form edits. Only a founder has a share here, since a calf's is never typed.
pub data Proposal { particulars: Particulars, share: ShareText? }

fn Proposal.new(animal: Animal) -> Proposal {
  particulars = animal.particulars
  if animal.admission is not none { return Proposal { particulars, share: none } }
  share = ShareText.of(animal.share.fraction()) else panic("a founder's share was typed")
  Proposal { particulars, share }
}

// An animal as the form opened on it.
pub data Version { number: Int, revision: Int }

pub data Current { version: Version, proposal: Proposal }

export query get(staff: Staff, db: State, number: Int) -> Current {
  animal = access.animal_to_correct(db, staff, number)
  Current { version: Version { number, revision: db.revision(number) }, proposal: Proposal(animal) }
}

// All that a save would do. The page sends it back, to show that it was previewed.
pub data Outcome { version: Version, details: Details }

pub data Preview { outcome: Outcome, proposal: Proposal, changes: List<Change> }

export query preview(
  staff: Staff,
  db: State,
  now: Now,
  opened_on: Version,
  proposal: Proposal,
) -> Preview {
  details = checked(db, staff, now, opened_on, proposal)
  Preview {
    outcome: Outcome { version: opened_on, details },
    proposal,
    changes: changes.between(db.animal(opened_on.number).details(), details),
  }
}

export mutation save(
  staff: Staff,
  edit db: State,
  edit tx: Tx,
  seen: Seen<Outcome>,
  proposal: Proposal,
  reason: Reason,
) {
  claim identical(db.applications, old db.applications)

  version = seen.value.version
  now = checked(db, staff, tx.now, version, proposal)
  seen.check_unchanged(Outcome { version, details: now }, message: preview_is_stale)
  wording.check(reason, :prose, "reason")

  number = version.number
  saved = db.animal(number)
  was = saved.details()
  if now == was { return }
  correction = Correction {
    was,
    now,
    by: tx.user_id,
    at: tx.now,
    cause: :corrected(reason),
    book_size: db.animals.size(),
  }

  db.corrections.insert((number, db.revision(number)), correction)
  db.animals.put(number, saved.with_details(now))
}

const form_is_stale = "This animal has changed since you opened the form, so nothing was saved. Check the form, and preview it again."

const preview_is_stale = "The shares that this would change aren't as they were in the preview, so nothing was saved. Preview it again."

// Gives the details that the animal would have, or says why it can't have them.
fn checked(db: State, staff: Staff, now: Moment, version: Version, proposal: Proposal) -> Details {
  number = version.number
  saved = access.animal_to_correct(db, staff, number)

  // allow(unchecked-edit): this came from the page, and isn't read afresh
  Seen.of(version.revision).check_unchanged(db.revision(number), message: form_is_stale)
  entries.check_wording(proposal.particulars, was: saved.particulars)
  entries.check(db, proposal.particulars, now, own_number: number)
  details = proposed_details(saved, proposal)
  if details.share != saved.share and not db.calves_of(number).is_empty() {
    fail calls.invalid("It has a calf in the book, so its share can't change.")
  }

  var after = copy db

  // allow(lost-edit): this is a trial
  after.animals.put(number, saved.with_details(details))
  family.check(db, after, number)
  details
}

fn proposed_details(saved: Animal, proposal: Proposal) -> Details {
  particulars = proposal.particulars
  if saved.admission is none {
    typed = proposal.share else fail calls.invalid("Enter its share.", field: "share")
    return Details { particulars, share: Share.parse(typed) else panic("ShareText always parses") }
  }

  if proposal.share is not none { fail calls.invalid("A calf's share comes from its parents.") }
  Details { particulars, share: saved.share }
}
