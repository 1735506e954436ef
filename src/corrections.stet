// A registrar previews a correction to an animal in the book, and then saves it.
import calls { Seen }
import codec
import fields
import sha256
import server/backend { Now, Staff, Tx }
import ../share/applying { Reason }
import ../share/breed { Share, ShareText }
import ../share/cattle { Particulars }
import ../share/wording
import ./access
import ./changes { Change }
import ./correction_mail
import ./entries
import ./family
import ./plans { Plan }
import ./state { Animal, Details, Mating, State }

// What the form edits. A founder has a share here, and a calf has parents instead.
pub data Proposal { particulars: Particulars, share: ShareText?, parents: Mating? }

fn Proposal.new(animal: Animal) -> Proposal {
  Details { particulars, share, parents } = animal.details()
  if parents is not none { return Proposal { particulars, share: none, parents } }
  typed = ShareText.of(share.fraction()) else panic("a founder's share was typed")
  Proposal { particulars, share: typed, parents: none }
}

// An animal as the form opened on it.
pub data Version { number: Int, revision: Int }

pub data Current { version: Version, proposal: Proposal }

export query get(staff: Staff, db: State, number: Int) -> Current {
  animal = access.animal_to_correct(db, staff.id, number)
  Current { version: Version { number, revision: db.revision(number) }, proposal: Proposal(animal) }
}

// All that a save would do. The page sends it back, to show that it was previewed. There may be too
// many descendants to send, so it has a hash of their numbers and their old and new shares.
pub data Outcome { version: Version, details: Details, descendants: Text }

fn Outcome.new(db: State, version: Version, plan: Plan) -> Outcome {
  var hash = sha256.Sha256.new()
  for number in plan.shares.keys().sorted() {
    Follower { was, now, .. } = Follower(db, plan, number)
    hash.add("{number} {was.fraction()} {now.fraction()}\n")
  }

  Outcome { version, details: plan.details, descendants: codec.hex(hash.digest()) }
}

// A descendant whose share would change.
pub data Follower { key number: Int, name: Text, was: Share, now: Share }

pub Follower is fields.Fields

fn Follower.new(db: State, plan: Plan, number: Int) -> Follower {
  (animal, now) = (db.animal(number), plan.shares.get(number) else panic("it's in the plan"))
  Follower { number, name: animal.particulars.name, was: animal.share, now }
}

const max_previewed = 20

pub data Preview {
  outcome: Outcome,
  proposal: Proposal,
  changes: List<Change>,
  follower_count: Int,
  first_followers: List<Follower>,
}

export query preview(
  staff: Staff,
  db: State,
  now: Now,
  opened_on: Version,
  proposal: Proposal,
) -> Preview {
  plan = checked(db, staff.id, now, opened_on, proposal)
  var lowest = plan.shares.keys().sorted()
  lowest.truncate(max_previewed)
  Preview {
    outcome: Outcome(db, opened_on, plan),
    proposal,
    changes: changes.between(db, db.animal(opened_on.number).details(), plan.details),
    follower_count: plan.shares.size,
    first_followers: lowest.map(number => Follower(db, plan, number)),
  }
}

export mutation save(
  _: Staff,
  edit db: State,
  edit tx: Tx,
  seen: Seen<Outcome>,
  proposal: Proposal,
  reason: Reason,
) {
  spec shown = seen.value
  claim succeeds
    == (checked(old db, old tx.user_id, old tx.now, shown.version, proposal) returns plan
      and shown == Outcome(old db, shown.version, plan)
      and wording.is_readable(reason, :prose))
  claim if succeeds {
    (old db).corrections.count_in(:under(shown.version.number)) == shown.version.revision
      and db.animals.row(shown.version.number) is some(animal)
      and is_as_typed(animal.details(), proposal)
      and animal.details() == shown.details
  }

  claim plans.keeps_all_but_shares(old db, db, shown.version.number)
  claim identical(db.applications, old db.applications)

  version = seen.value.version
  plan = checked(db, tx.user_id, tx.now, version, proposal)
  seen.check_unchanged(Outcome(db, version, plan), message: preview_is_stale)
  wording.check(reason, :prose, "reason")

  if plan.details == db.animal(plan.number).details() { return }
  lines = plan.carry_out(edit db, tx, reason)
  correction_mail.queue(edit tx, db, plan.number, lines, reason)
}

const form_is_stale = "This animal has changed since you opened the form, so nothing was saved. Check the form, and preview it again."

const preview_is_stale = "The shares that this would change aren't as they were in the preview, so nothing was saved. Preview it again."

spec fn is_as_typed(details: Details, proposal: Proposal) -> Bool {
  details.particulars == proposal.particulars
    and details.parents == proposal.parents
    and if proposal.share is some(typed) { details.share.is_typed_as(typed) }
}

// Gives what the correction would do, or says why it can't be made.
fn checked(db: State, by: Str, now: Moment, version: Version, proposal: Proposal) -> Plan {
  claim succeeds
    == (access.is_open_to(db, by, version.number)
      and db.animals.row(version.number) is some(was)
      and version.revision == db.corrections.count_in(:under(version.number))
      and entries.is_well_worded(proposal.particulars, was.particulars)
      and entries.may_enter(db, proposal.particulars, now, version.number)
      and proposed_details(db, was, proposal) returns details
      and family.fits(db, plans.trial(db, version.number, details), version.number))
  claim if succeeds {
    result.number == version.number and result.suits(db) and is_as_typed(result.details, proposal)
  }

  number = version.number
  saved = access.animal_to_correct(db, by, number)

  // allow(unchecked-edit): this came from the page, and isn't read afresh
  Seen.of(version.revision).check_unchanged(db.revision(number), message: form_is_stale)
  entries.check_wording(proposal.particulars, was: saved.particulars)
  entries.check(db, proposal.particulars, now, own_number: number)
  Plan(db, number, proposed_details(db, saved, proposal))
}

fn proposed_details(db: State, saved: Animal, proposal: Proposal) -> Details {
  claim succeeds
    == if saved.admission is none {
      proposal.share is not none and proposal.parents is none
    } else {
      proposal.share is none
        and proposal.parents is some(parents)
        and db.animals.row(parents.sire) is not none
        and db.animals.row(parents.dam) is not none
    }

  claim if succeeds {
    is_as_typed(result, proposal) and plans.is_derived(db, saved, result)
  }

  particulars = proposal.particulars
  if saved.admission is none {
    if proposal.parents is not none { fail calls.invalid("A founder can't be given parents.") }
    typed = proposal.share else fail calls.invalid("Enter its share.", field: "share")
    return Details { particulars, share: Share.parse(typed) else panic("ShareText always parses") }
  }

  if proposal.share is not none { fail calls.invalid("A calf's share comes from its parents.") }
  parents = proposal.parents else fail calls.invalid("Choose its sire and dam.")
  sire = db.animals.get(parents.sire)
    else fail calls.invalid("The sire isn't in the herd book.", field: "parents.sire")
  dam = db.animals.get(parents.dam)
    else fail calls.invalid("The dam isn't in the herd book.", field: "parents.dam")
  Details { particulars, share: breed.average(sire.share, dam.share), parents }
}
