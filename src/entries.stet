// What is checked before an animal goes into the book, whether it's a founder or a calf.
import calls
import time
import tzdata
import ../share/applying { Calf }
import ../share/cattle { Particulars, Sex }
import ../share/parentage
import ../share/wording
import ./state { State }

// The book keeps Argentina's calendar, whose evening is already tomorrow in UTC.
fn today(now: Moment) -> time.Date {
  zone = tzdata.load("America/Argentina/Buenos_Aires") else panic("the zone is built in")
  zone.to_local(now).date
}

// `own_number` is the animal's number if it's in the book already.
pub spec fn may_enter(db: State, animal: Particulars, now: Moment, own_number: Int?) -> Bool {
  animal.born <= today(now) and db.is_tag_free(animal.tag, own_number)
}

pub fn check(db: State, particulars: Particulars, now: Moment, own_number: Int? = none) {
  claim succeeds == may_enter(db, particulars, now, own_number)

  if particulars.born > today(now) {
    fail calls.invalid("That date is in the future.", field: "particulars.born")
  }

  if tag_conflict(db, particulars.tag, own_number) is some(message) {
    fail calls.invalid(message, field: "particulars.tag")
  }
}

// `was` is what's saved, if this is a change. Text that's left as it was isn't checked.
pub spec fn is_well_worded(animal: Particulars, was: Particulars?) -> Bool {
  (was?.name == animal.name or wording.is_readable(animal.name, :line))
    and (was?.estancia == animal.estancia or wording.is_readable(animal.estancia, :line))
    and (was?.lab_report == animal.lab_report or wording.is_readable(animal.lab_report, :line))
}

pub fn check_wording(animal: Particulars, was: Particulars? = none) {
  claim succeeds == is_well_worded(animal, was)

  Particulars { name, estancia, lab_report, .. } = animal
  if was?.name != name { wording.check(name, :line, "particulars.name") }
  if was?.estancia != estancia { wording.check(estancia, :line, "particulars.estancia") }
  if was?.lab_report != lab_report { wording.check(lab_report, :line, "particulars.lab_report") }
}

pub fn tag_conflict(db: State, tag: Str, own_number: Int? = none) -> Text? {
  claim (result is none) == db.is_tag_free(tag, own_number)

  (number, wearer) = try db.animals.find(it => it.tag, cattle.tag_key(tag))
  if own_number == number { return none }
  "That ear tag belongs to {cattle.title(wearer.particulars.name, number)}."
}

// No animal ever leaves the book, so the numbers have no gaps.
pub fn next_number(db: State) -> Int { db.animals.size() + 1 }

pub const least_days_older = 270

pub fn is_old_enough(parent: Particulars, calf: Particulars) -> Bool {
  calf.born.day_number() - parent.born.day_number() >= least_days_older
}

// Says why the animal with this number can't be the calf's sire, if `sex` is bull, or else its dam.
pub fn parent_problem(db: State, calf: Calf, number: Int, sex: Sex) -> Text? {
  animal = db.animals.get(number) else return "The {sex.role()} isn't in the herd book."
  parent = animal.particulars
  if parent.sex != sex {
    return "{parent.name} is a {parent.sex.name}, so can't be the {sex.role()}."
  }

  if parent.born >= calf.particulars.born { return "{parent.name} wasn't born before this calf." }
  if not is_old_enough(parent, calf.particulars) {
    rule = "a parent must be at least {least_days_older} days older than its calf"
    return "{parent.name} was too young: {rule}."
  }

  none
}

pub spec fn has_possible_parents(db: State, calf: Calf) -> Bool {
  db.animals.row(calf.sire) is some(bull)
    and db.animals.row(calf.dam) is some(cow)
    and bull.particulars.sex is :bull
    and cow.particulars.sex is :cow
    and bull.particulars.born < calf.particulars.born
    and cow.particulars.born < calf.particulars.born
    and bull.particulars.born.day_number() + 270 <= calf.particulars.born.day_number()
    and cow.particulars.born.day_number() + 270 <= calf.particulars.born.day_number()
}

pub spec fn may_be_admitted(db: State, calf: Calf) -> Bool {
  has_possible_parents(db, calf)
    and db.animals.row(calf.sire) is some(bull)
    and db.animals.row(calf.dam) is some(cow)
    and parentage.passes(
      calf.particulars.profile, bull.particulars.profile, cow.particulars.profile,
    )
    and db.is_tag_free(calf.particulars.tag, none)
}

// Says what keeps a calf out of the book. The book may have changed since it was applied for.
pub fn obstacle(db: State, calf: Calf) -> Text? {
  claim (result is none) == may_be_admitted(db, calf)

  if parent_problem(db, calf, calf.sire, :bull) is some(problem) { return problem }
  if parent_problem(db, calf, calf.dam, :cow) is some(problem) { return problem }
  (sire, dam) = (db.animal(calf.sire).particulars, db.animal(calf.dam).particulars)
  if not parentage.passes(calf.particulars.profile, sire.profile, dam.profile) {
    return "The calf's markers don't fit its claimed parents."
  }

  tag_conflict(db, calf.particulars.tag)
}
