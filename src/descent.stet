// How a corrected share passes down to an animal's descendants.
import ../share/breed { Share }
import ./state { State }

// Gives the new share of each descendant whose share changes, by its number. `db` has the
// ancestor's new share already.
pub fn new_shares(db: State, ancestor: Int) -> Map<Int, Share> {
  // A parent was born before its calf, so it's settled first, however many lines lead to the calf.
  // The numbers wouldn't do, since a calf can be given a parent that was entered after it.
  oldest_first = db.animals.all().to_list().sorted_by(((_, animal)) => animal.particulars.born)

  var shares = Map<Int, Share>()
  for (number, animal) in oldest_first {
    admission = animal.admission else continue
    (sire, dam) = (admission.sire, admission.dam)
    if not (sire == ancestor or dam == ancestor or shares.has(sire) or shares.has(dam)) { continue }
    share = breed.average(share_of(db, shares, sire), share_of(db, shares, dam))
    if share != animal.share { shares[number] = share }
  }

  shares
}

fn share_of(db: State, shares: Map<Int, Share>, number: Int) -> Share {
  shares.get(number) else db.animal(number).share
}
