// Whether a corrected animal still fits its parents, and its calves still fit it.
import calls
import ../share/cattle { Sex }
import ../share/parentage
import ./entries { least_days_older }
import ./state { Animal, State }

const max_named = 20

// The rule from NOTES.md. `after` is the book with the animal corrected.
pub spec fn fits(before: State, after: State, number: Int) -> Bool {
  every other: Int {
    if other == number or after.is_parent(number, other) { fits_parents(before, after, other) }
  }
}

spec fn fits_parents(before: State, after: State, number: Int) -> Bool {
  calf = after.animals.row(number) else return false
  admission = calf.admission else return true
  after.animals.row(admission.sire) is some(bull)
    and after.animals.row(admission.dam) is some(cow)
    and bull.particulars.sex is :bull
    and cow.particulars.sex is :cow
    and parentage.passes(
      calf.particulars.profile, bull.particulars.profile, cow.particulars.profile,
    )
    and has_fair_gap(before, after, number, admission.sire, :bull)
    and has_fair_gap(before, after, number, admission.dam, :cow)
}

spec fn has_fair_gap(before: State, after: State, calf: Int, parent: Int, sex: Sex) -> Bool {
  birth = after.animals.row(calf)?.particulars.born else return false
  parents_birth = after.animals.row(parent)?.particulars.born else return false
  parents_birth.day_number() + 270 <= birth.day_number()
    or (before.animals.row(calf) is some(was)
      and was.admission is some(admission)
      and parent == (if sex is :bull { admission.sire } else { admission.dam })
      and was.particulars.born == birth
      and before.animals.row(parent)?.particulars.born == parents_birth)
}

pub proof fn keeps_parents_older(before: State, after: State, number: Int) {
  require before.animals.row(number) is not none
    and after.animals.differs_only_at(before.animals, number)
  require fits(before, after, number)
  claim if before.is_sound() { after.has_older_parents() }
}

pub fn check(before: State, after: State, number: Int) {
  claim succeeds == fits(before, after, number)

  // A correction may name the animal as its own parent.
  calves = after.calves_of(number).filter(calf => calf != number)
  misfits = ([number] + calves).filter_map(it => misfit(before, after, it))
  if misfits.is_empty() { return }

  var lines: List<Text> = ["The family wouldn't fit, so nothing was saved."]
  lines.extend(misfits[..min(misfits.size, max_named)])
  if misfits.size > max_named {
    lines.push("And {(misfits.size - max_named).with_commas()} more.")
  }

  fail calls.invalid(lines.join("\n"))
}

// Names the animal and says why it wouldn't fit its parents, if it wouldn't.
fn misfit(before: State, after: State, number: Int) -> Text? {
  claim (result is none) == fits_parents(before, after, number)

  calf = after.animal(number)
  admission = try calf.admission
  var reasons = parent_problems(before, after, number, admission.sire, :bull)
    + parent_problems(before, after, number, admission.dam, :cow)

  (sire, dam) = (after.animal(admission.sire).particulars, after.animal(admission.dam).particulars)
  failing = parentage.failing_markers(calf.particulars.profile, sire.profile, dam.profile)
  if not failing.is_empty() {
    markers = failing.map(marker => marker.label).join(", ")
    reasons.push("its markers wouldn't fit {sire.name} and {dam.name} at {markers}")
  }

  if reasons.is_empty() { return none }
  "{after.title(number)}: {reasons.join("; ")}."
}

fn parent_problems(
  before: State,
  after: State,
  calf_number: Int,
  parent_number: Int,
  sex: Sex,
) -> List<Text> {
  claim result.is_empty()
    == (after.animals.row(parent_number)?.particulars.sex == sex
      and has_fair_gap(before, after, calf_number, parent_number, sex))

  (calf, parent) = (after.animal(calf_number).particulars, after.animal(parent_number).particulars)
  subject = "its {sex.role()}, {parent.name},"
  var found = List<Text>()
  if parent.sex != sex { found.push("{subject} would be a {parent.sex.name}") }

  // An earlier release admitted calves with shorter gaps.
  was = before.animal(calf_number)
  is_old_gap = was.parent(sex) == parent_number
    and was.particulars.born == calf.born
    and before.animal(parent_number).particulars.born == parent.born
  if not (is_old_gap or entries.is_old_enough(parent, calf)) {
    found.push("{subject} wouldn't be at least {least_days_older} days older")
  }

  found
}
