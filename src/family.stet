// Whether a corrected animal still fits its parents, and its calves still fit it.
import calls
import ../share/cattle { Sex }
import ../share/parentage
import ./entries { least_days_older }
import ./state { Animal, State }

const max_named = 20

// `after` is the book with the animal corrected.
pub fn check(before: State, after: State, number: Int) {
  misfits = ([number] + after.calves_of(number)).filter_map(it => misfit(before, after, it))
  if misfits.is_empty() { return }

  var lines: List<Text> = ["The family wouldn't fit, so nothing was saved."]
  lines.extend(misfits[..min(misfits.size, max_named)])
  if misfits.size > max_named {
    lines.push("And {(misfits.size - max_named).with_commas()} more.")
  }

  fail calls.invalid(lines.join("\n"))
}

// Names the animal and says why it wouldn't fit its parents, if it wouldn't.
fn misfit(before: State, after: State, number: Int) -> Text? {
  calf = after.animal(number)
  admission = try calf.admission
  var reasons = parent_problems(before, after, number, admission.sire, :bull)
    + parent_problems(before, after, number, admission.dam, :cow)

  (sire, dam) = (after.animal(admission.sire).particulars, after.animal(admission.dam).particulars)
  failing = parentage.failing_markers(calf.particulars.profile, sire.profile, dam.profile)
  if not failing.is_empty() {
    markers = failing.map(marker => marker.label).join(", ")
    reasons.push("its markers wouldn't fit {sire.name} and {dam.name} at {markers}")
  }

  if reasons.is_empty() { return none }
  "{after.title(number)}: {reasons.join("; ")}."
}

fn parent_problems(
  before: State,
  after: State,
  calf_number: Int,
  parent_number: Int,
  sex: Sex,
) -> List<Text> {
  (calf, parent) = (after.animal(calf_number).particulars, after.animal(parent_number).particulars)
  subject = "its {if sex is :bull { "sire" } else { "dam" }}, {parent.name},"
  var found = List<Text>()
  if parent.sex != sex { found.push("{subject} would be a {parent.sex.name}") }

  // An earlier release admitted calves with shorter gaps.
  was = before.animal(calf_number)
  is_old_gap = was.parent(sex) == parent_number
    and was.particulars.born == calf.born
    and before.animal(parent_number).particulars.born == parent.born
  if not (is_old_gap or entries.is_old_enough(parent, calf)) {
    found.push("{subject} wouldn't be at least {least_days_older} days older")
  }

  found
}
