// What the book suggests about an application. None of it keeps a calf out.
import time
import ../share/applying { Calf }
import ../share/cattle { Particulars }
import ../share/parentage
import ./book { Entry }
import ./entries
import ./state { State }

const months_of_gestation = 9
const youngest_parent_in_months = 18

// Gives what's unusual enough for a registrar to ask about.
pub fn cautions(db: State, breeder_id: Str, calf: Calf) -> List<Text> {
  (young, dam) = (calf.particulars, db.animal(calf.dam).particulars)
  var found = breeders_part(db, breeder_id, calf.sire) + breeders_part(db, breeder_id, calf.dam)
  for parent in [db.animal(calf.sire).particulars, copy dam] {
    if is_within(youngest_parent_in_months, parent.born, young.born) {
      found.push("{parent.name} was under {youngest_parent_in_months} months old at this birth.")
    }
  }

  for row in db.animals.all_with_key(it => it.parent, calf.dam) {
    sibling = row.value().particulars
    name = cattle.title(sibling.name, row.key())
    if sibling.profile.is_same_as(young.profile) {
      found.push("{name} has the same markers, so this may be the same animal.")
    }

    if are_too_close(sibling.born, young.born) {
      found.push("{dam.name} had {name} within {months_of_gestation} months of this birth.")
    }
  }

  found
}

// A registrar may breed too, and could make a parent suit their own calf.
fn breeders_part(db: State, breeder_id: Str, number: Int) -> List<Text> {
  parent = db.animal(number)
  name = cattle.title(parent.particulars.name, number)
  var found = List<Text>()
  if parent.admission is none and parent.entered_by == breeder_id {
    found.push("Its breeder entered {name} as a founder.")
  }

  caused = db.corrections_of(number).filter(it => it.by == breeder_id)
  own = caused.filter(it => it.cause is not :followed(_))
  var facts = List<Str>()
  if own.any(it => it.was.particulars.sex != it.now.particulars.sex) { facts.push("sex") }
  if own.any(it => it.was.particulars.born != it.now.particulars.born) { facts.push("birth date") }
  if own.any(it => it.was.particulars.profile != it.now.particulars.profile) {
    facts.push("markers")
  }

  if own.any(it => it.was.parents?.sire != it.now.parents?.sire) { facts.push("sire") }
  if own.any(it => it.was.parents?.dam != it.now.parents?.dam) { facts.push("dam") }
  if own.any(it => it.was.share != it.now.share) { facts.push("share") }
  if not facts.is_empty() {
    found.push("Its breeder corrected {name}: {facts.join(", ")}.")
  }

  if own.size < caused.size {
    found.push("Its breeder changed the share of {name}, by correcting an ancestor.")
  }

  found
}

// Twins may be born on either side of midnight.
fn are_too_close(a: time.Date, b: time.Date) -> Bool {
  (earlier, later) = if a < b { (a, b) } else { (b, a) }
  later.day_number() - earlier.day_number() > 1 and is_within(months_of_gestation, earlier, later)
}

fn is_within(months: Int, earlier: time.Date, later: time.Date) -> Bool {
  limit = earlier.plus_months(months) else return true
  later < limit
}

const max_alternatives = 6

// Where several bulls run with one herd, the wrong one is often named. So if the check fails, this
// gives animals that would pass it in the place of one claimed parent, with the newest first.
pub fn alternative_parents(db: State, calf: Calf) -> List<Entry> {
  claim every other in result {
    other.particulars.born.day_number() + 270 <= calf.particulars.born.day_number()
  }

  young = calf.particulars
  (sire, dam) = (db.animal(calf.sire).particulars, db.animal(calf.dam).particulars)
  if parentage.passes(young.profile, sire.profile, dam.profile) { return [] }

  var found = List<Entry>()
  for row in db.animals.all().reversed() {
    animal = row.value()
    if would_fit(animal.particulars, young, sire, dam) { found.push(Entry(row.key(), animal)) }
    if found.size == max_alternatives { break }
  }

  found
}

fn would_fit(other: Particulars, calf: Particulars, sire: Particulars, dam: Particulars) -> Bool {
  entries.is_old_enough(other, calf) and match other.sex {
    :bull => parentage.passes(calf.profile, other.profile, dam.profile)
    :cow => parentage.passes(calf.profile, sire.profile, other.profile)
  }
}
