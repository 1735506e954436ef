// The calves that name an animal as a parent, and are waiting for a decision. They're apart from
// the rest of its page, which everyone may read.
import fields
import time
import server/backend { User }
import ../share/markers { Marker }
import ../share/parentage
import ./access { Filed }
import ./account
import ./case_files
import ./state { State }

pub data WaitingCalf {
  key id: Text,  // This is its application's.
  name: Text,
  tag: Text,
  born: time.Date,
  other_parent: Text,
  breeder: Text,
  failing: List<Marker>,
}

pub WaitingCalf is fields.Fields

// `first` begins with the one that has waited longest.
pub data WaitingCalves { count: Int, first: List<WaitingCalf> }

const max_listed = 20

export query list(user: User, db: State, parent: Int) -> WaitingCalves {
  claim succeeds and every row in result.first { access.is_waiting_for(db, user, parent, row.id) }

  // Each row has the result that the application's own screen works out from its case file.
  claim succeeds and every row in result.first {
    if case_files.get(user, db, row.id) returns file {
      row.failing == parentage.failing_markers(
        file.calf.particulars.profile, file.evidence.sire.particulars.profile,
        file.evidence.dam.particulars.profile,
      )
    }
  }

  queue = access.waiting_with_parent(db, user, parent, max_listed)
  WaitingCalves {
    count: queue.count,
    first: queue.first.map(filed => WaitingCalf(db, parent, filed)),
  }
}

fn WaitingCalf.new(db: State, parent: Int, filed: Filed) -> WaitingCalf {
  calf = filed.application.calf
  (sire, dam) = (db.animal(calf.sire).particulars, db.animal(calf.dam).particulars)
  WaitingCalf {
    id: filed.id,
    name: calf.particulars.name,
    tag: calf.particulars.tag,
    born: calf.particulars.born,
    // This can't go by the parent's sex, which may have been corrected since.
    other_parent: db.title(if calf.sire == parent { calf.dam } else { calf.sire }),
    breeder: account.name_of(db, filed.breeder_id),
    failing: parentage.failing_markers(calf.particulars.profile, sire.profile, dam.profile),
  }
}
