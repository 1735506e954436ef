// The calves that name an animal as a parent, and are waiting for a decision. They're apart from
// the rest of its page, which everyone may read.
import fields
import time
import server/backend { User }
import ../share/markers { Marker }
import ../share/parentage
import ./access { Filed }
import ./account
import ./case_files
import ./listings
import ./roles { Role }
import ./state { State }

pub data WaitingCalf {
  key id: Text,  // This is its application's.
  name: Text,
  tag: Text,
  born: time.Date,
  other_parent: Text,
  breeder: Text,
  failing: List<Marker>,
}

pub WaitingCalf is fields.Fields

// `first` begins with the one that has waited longest.
pub data WaitingCalves { count: Int, first: List<WaitingCalf> }

const max_listed = 20

// Whether the application is waiting, names this animal as a parent, and is one that the user may
// see.
spec fn is_waiting_for(db: State, user: User, parent: Int, id: Str) -> Bool {
  listings.is_selected(db, :waiting_for(parent), id)
    and (db.applications.row(id)?.owner == user.id or user.role >= Role.registrar.rank())
}

export query list(user: User, db: State, parent: Int) -> WaitingCalves {
  claim succeeds and every row in result.first { is_waiting_for(db, user, parent, row.id) }

  // Each row has the result that the application's own screen works out from its case file.
  claim succeeds and every row in result.first {
    if case_files.get(user, db, row.id) returns file {
      row.failing == parentage.failing_markers(
        file.calf.particulars.profile, file.evidence.sire.particulars.profile,
        file.evidence.dam.particulars.profile,
      )
    }
  }

  queue = waiting_with_parent(db, user, parent)
  WaitingCalves {
    count: queue.count,
    first: queue.first.map(filed => WaitingCalf(db, parent, filed)),
  }
}

fn WaitingCalf.new(db: State, parent: Int, filed: Filed) -> WaitingCalf {
  calf = filed.application.calf
  (sire, dam) = (db.animal(calf.sire).particulars, db.animal(calf.dam).particulars)
  WaitingCalf {
    id: filed.id,
    name: calf.particulars.name,
    tag: calf.particulars.tag,
    born: calf.particulars.born,
    // This can't go by the parent's sex, which may have been corrected since.
    other_parent: db.title(if calf.sire == parent { calf.dam } else { calf.sire }),
    breeder: account.name_of(db, filed.breeder_id),
    failing: parentage.failing_markers(calf.particulars.profile, sire.profile, dam.profile),
  }
}

data Queue { count: Int, first: List<Filed> }

fn Queue.new(take waiting: List<Filed>) -> Queue {
  count = waiting.size
  waiting.sort_by(filed => filed.application.latest.at)
  waiting.truncate(max_listed)
  Queue { count, first: waiting }
}

// Counts the waiting applications that name this animal as a parent, and gives those that have
// waited longest. A registrar's queue has everyone's, and a breeder's has their own.
fn waiting_with_parent(db: State, user: User, parent: Int) -> Queue {
  claim every filed in result.first {
    access.is_saved(db, filed) and is_waiting_for(db, user, parent, filed.id)
  }

  if access.sees_everyones(user) { return everyones_waiting(db, user, parent) }

  // A breeder's are all read and then sorted. privacy.stet can then show that they don't depend on
  // anyone else's, which it couldn't for a walk in the queue's order.
  Queue(listings.own(db, user, :waiting_for(parent)))
}

// There may be any number of these, so only the first are read.
fn everyones_waiting(db: State, user: User, parent: Int) -> Queue {
  proved require access.sees_everyones(user)
  claim every filed in result.first {
    access.is_saved(db, filed) and is_waiting_for(db, user, parent, filed.id)
  }

  count = db.applications.all_by(it => it.waiting).under(parent).count()
  rows = db.applications.all_by(it => it.waiting).under(parent).limit(max_listed).to_list()
  prove every (id, _) in rows { is_waiting_for(db, user, parent, id) }
  Queue { count, first: rows.filter_map(((id, stored)) => access.open(user, id, stored)) }
}
