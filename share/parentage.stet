// The parentage check. The page runs it as a breeder types, and the server runs it to decide.
import ./markers { Marker, Pair, Profile }

// What one marker says about the claimed parents.
pub type Finding =
  | fits(from_sire: Int, from_dam: Int)
  | not_sire  // Neither of the calf's values is the sire's.
  | not_dam
  | neither
  // Each parent has a value of the calf's, but it's the same one, and neither has the other.
  | not_together

// The rule from the brief: the calf's pair is one of the sire's values and one of the dam's.
spec fn can_inherit(calf: Pair, sire: Pair, dam: Pair) -> Bool {
  any from_sire in [sire.first, sire.second] {
    any from_dam in [dam.first, dam.second] {
      (calf.first, calf.second) == (from_sire, from_dam)
        or (calf.first, calf.second) == (from_dam, from_sire)
    }
  }
}

pub fn examine(calf: Pair, sire: Pair, dam: Pair) -> Finding {
  claim (result is :fits(_, _)) == can_inherit(calf, sire, dam)
  claim if result is :fits(from_sire, from_dam) { sire.has(from_sire) and dam.has(from_dam) }

  // A parent is blamed just when they share no value with the calf.
  claim (result is :not_sire | :neither) == (every n: Int { not (calf.has(n) and sire.has(n)) })
  claim (result is :not_dam | :neither) == (every n: Int { not (calf.has(n) and dam.has(n)) })

  if sire.has(calf.first) and dam.has(calf.second) { return :fits(calf.first, calf.second) }
  if sire.has(calf.second) and dam.has(calf.first) { return :fits(calf.second, calf.first) }
  match (shares_a_value(calf, sire), shares_a_value(calf, dam)) {
    (true, true) => :not_together
    (false, true) => :not_sire
    (true, false) => :not_dam
    (false, false) => :neither
  }
}

fn shares_a_value(calf: Pair, parent: Pair) -> Bool {
  parent.has(calf.first) or parent.has(calf.second)
}

pub fn failing_markers(calf: Profile, sire: Profile, dam: Profile) -> List<Marker> {
  Marker.all.filter(marker => {
    examine(calf.at(marker), sire.at(marker), dam.at(marker)) is not :fits(_, _)
  })
}

pub fn passes(calf: Profile, sire: Profile, dam: Profile) -> Bool {
  // This names each field, so that it would notice if `Profile.at` mixed two of them up.
  claim result
    == (can_inherit(calf.bm1824, sire.bm1824, dam.bm1824)
      and can_inherit(calf.bm2113, sire.bm2113, dam.bm2113)
      and can_inherit(calf.eth10, sire.eth10, dam.eth10)
      and can_inherit(calf.eth225, sire.eth225, dam.eth225)
      and can_inherit(calf.inra23, sire.inra23, dam.inra23)
      and can_inherit(calf.tgla227, sire.tgla227, dam.tgla227))

  // The harm would be to pass a calf that carries a value which neither parent has.
  claim if result {
    every marker: Marker {
      every n: Int {
        if calf.at(marker).has(n) { sire.at(marker).has(n) or dam.at(marker).has(n) }
      }
    }
  }

  claim never panics

  failing_markers(calf, sire, dam).is_empty()
}
