// Lists of applications, read through the table's indexes. access.stet says whose a user's lists
// have, and opens each one.
import server/backend { User }
import ../share/applying { Tray }
import ./access { Filed }
import ./state { State }

// Each of these has an index by breeder.
pub type Selection = all | unadmitted | waiting_for(parent: Int)

pub spec fn is_selected(db: State, selection: Selection, id: Str) -> Bool {
  saved = db.application(id) else return false
  match selection {
    :all => true
    :unadmitted => saved.latest.step is not :admitted(_, _)
    :waiting_for(parent) => saved.latest.step is :applied | :changed
      and (saved.calf.sire == parent or saved.calf.dam == parent)
  }
}

spec fn is_own(db: State, user: User, selection: Selection, id: Str) -> Bool {
  db.applications.row(id)?.owner == user.id and is_selected(db, selection, id)
}

// The oldest comes first. That's claimed so that privacy.stet can show two lists to be the same.
pub fn own_ids(db: State, user: User, selection: Selection) -> List<Text> {
  claim every id: Text { result.has(id) == is_own(db, user, selection, id) }
  claim result.strictly_sorted((a, b) => a < b)

  match selection {
    :all => db.applications.all_with_key(it => it.breeder, user.id).keys()
    :unadmitted => db.applications.all_with_key(it => it.unadmitted, user.id).keys()
    :waiting_for(parent) =>
      db.applications.all_with_key(it => it.own_waiting, (user.id, parent)).keys()
  }
}

// A breeder has at most 2,000 that aren't admitted, so those can be read whole. `:all` can't.
pub fn own(db: State, user: User, selection: Selection) -> List<Filed> {
  proved require selection is not :all
  claim every filed in result {
    filed.breeder_id == user.id
      and access.is_saved(db, filed)
      and is_own(db, user, selection, filed.id)
  }

  claim every id: Text {
    if is_own(db, user, selection, id) {
      any filed in result { filed.id == id }
    }
  }

  claim result.strictly_sorted((a, b) => a.id < b.id)

  own_ids(db, user, selection).map(id => listed(db, user, id))
}

pub fn own_unadmitted_count(db: State, user: User) -> Int {
  db.applications.count_by(it => it.unadmitted, user.id)
}

// This is for an id that one of the user's own lists has just given.
pub fn listed(db: State, user: User, id: Str) -> Filed {
  access.find(db, user, id) else panic("the id was just listed")
}

// A tray wouldn't fit in a request's memory, so only what `summarize` gives is kept. The oldest
// comes first.
pub fn summaries_in<T: Owned>(
  db: State,
  user: User,
  tray: Tray,
  summarize: fn(Filed) -> T?,
) -> List<T> {
  ids = if not access.sees_everyones(user) {
    own_ids(db, user, :all)
  } else if tray.status is some(status) {
    db.applications.all_with_key(it => it.status, status.name).keys()
  } else {
    db.applications.all().keys()
  }

  // This isn't one `filter_map`, which privacy.stet couldn't compare item by item.
  without_nones(ids.map(id => {
    filed = listed(db, user, id)
    if tray.holds(filed.application.status()) { summarize(filed) } else { none }
  }))
}

fn without_nones<T: Owned>(take items: List<T?>) -> List<T> {
  var kept = List<T>()
  for item in take items { kept.push(item else continue) }
  kept
}
