// How a corrected share passes down to an animal's descendants.
import ../share/breed { Share }
import ./state { Animal, State }

// Whether this calf's share is as it should be, once `shares` are saved.
pub spec fn is_settled(db: State, ancestor: Int, shares: Map<Int, Share>, number: Int) -> Bool {
  calf = db.animals.row(number) else return true
  admission = calf.admission else return true
  (sire, dam) = (admission.sire, admission.dam)
  bull = db.animals.row(sire) else return false
  cow = db.animals.row(dam) else return false
  if sire == ancestor or dam == ancestor or shares.has(sire) or shares.has(dam) {
    (shares.get(number) else calf.share).is_average_of(
      shares.get(sire) else bull.share,
      shares.get(dam) else cow.share,
    )
  } else {
    not shares.has(number)
  }
}

// Whether these are new shares of calves other than the ancestor.
pub spec fn are_new(db: State, ancestor: Int, shares: Map<Int, Share>) -> Bool {
  every number, share in shares {
    number != ancestor
      and db.animals.row(number) is some(calf)
      and calf.admission is not none
      and calf.share != share
  }
}

spec fn are_younger(db: State, ancestor: Int, shares: Map<Int, Share>) -> Bool {
  every number, _ in shares { db.is_older(ancestor, number) }
}

pub spec fn are_settled(db: State, ancestor: Int, shares: Map<Int, Share>) -> Bool {
  are_younger(db, ancestor, shares)
    and (every number: Int {
      number == ancestor or is_settled(db, ancestor, shares, number)
    })
    and is_averaged(db, ancestor)
}

pub spec fn is_averaged(db: State, number: Int) -> Bool {
  calf = db.animals.row(number) else return true
  admission = calf.admission else return true
  db.animals.row(admission.sire) is some(sire)
    and db.animals.row(admission.dam) is some(dam)
    and calf.share.is_average_of(sire.share, dam.share)
}

// Whether `after` is `db` with these shares.
pub spec fn are_saved(db: State, after: State, shares: Map<Int, Share>) -> Bool {
  every number: Int {
    match db.animals.row(number) {
      some(was) => after.animals.row(number)
        == Animal { ..was, share: shares.get(number) else was.share }
      none => after.animals.row(number) is none
    }
  }
}

// Gives the new share of each descendant whose share changes, by its number. `db` has the
// ancestor's new share already.
pub fn new_shares(db: State, ancestor: Int) -> Map<Int, Share> {
  claim are_new(db, ancestor, result)
  claim if db.has_older_parents() { are_younger(db, ancestor, result) }
  claim if db.has_older_parents() {
    every number: Int {
      number == ancestor or is_settled(db, ancestor, result, number)
    }
  }

  // A parent was born before its calf, so it's settled first, however many lines lead to the calf.
  // The numbers wouldn't do, since a calf can be given a parent that was entered after it.
  family = descendants(db, ancestor)
  oldest_first = family.keys().sorted_by(number => db.animal(number).particulars.born)
  prove every j in 0..oldest_first.size {
    every i in 0..j { not db.is_older(oldest_first[j], oldest_first[i]) }
  }

  var shares = Map<Int, Share>()
  for done, number in oldest_first {
    invariant are_new(db, ancestor, shares)
    invariant every changed, _ in shares { family.has(changed) }
    invariant every i in done..oldest_first.size { not shares.has(oldest_first[i]) }
    invariant if db.has_older_parents() { are_younger(db, ancestor, shares) }
    invariant if db.has_older_parents() {
      every i in 0..done {
        oldest_first[i] == ancestor or is_settled(db, ancestor, shares, oldest_first[i])
      }
    }

    if number == ancestor { continue }
    animal = db.animal(number)
    admission = animal.admission else continue
    (sire, dam) = (admission.sire, admission.dam)
    if not (sire == ancestor or dam == ancestor or shares.has(sire) or shares.has(dam)) { continue }
    share = breed.average(share_of(db, shares, sire), share_of(db, shares, dam))
    if share != animal.share { shares[number] = share }
  }

  shares
}

// Gives the animal's own number too.
fn descendants(db: State, ancestor: Int) -> Set<Int> {
  claim result.has(ancestor)
  claim every parent: Int {
    every calf: Int {
      if result.has(parent) and db.is_parent(parent, calf) { result.has(calf) }
    }
  }

  var found = Set.of([ancestor]), unvisited: List<Int> = [ancestor]
  while unvisited.pop() is some(next) {
    invariant found.has(ancestor)
    invariant every parent: Int {
      every calf: Int {
        if found.has(parent) and db.is_parent(parent, calf) {
          found.has(calf) or unvisited.has(parent)
        }
      }
    }

    calves = db.calves_of(next).filter(calf => not found.has(calf))
    found.extend(calves)
    unvisited.extend(calves)
  }

  found
}

fn share_of(db: State, shares: Map<Int, Share>, number: Int) -> Share {
  shares.get(number) else db.animal(number).share
}
