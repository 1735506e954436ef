// Who may see and do what. Queries and mutations get their rows from these functions, and don't
// test the user themselves.
import calls
import server/backend { User }
import server/members { Members }
import server/private_rows { Private }
import ../share/applying { Status, Tray }
import ./roles { Role }
import ./state { Animal, Application, State }

pub fn is_registrar(user: User) -> Bool { user.role >= Role.registrar.rank() }

// The herd book is open to everyone who is signed in. This gives only the animals' numbers, in
// order, since the animals wouldn't fit in a request's memory.
pub fn herd_book(db: State, _user: User) -> List<Int> { db.animals.all().keys() }

pub fn animal(db: State, _user: User, number: Int) -> Animal? { db.animals.get(number) }

pub fn may_correct(db: State, user: User, animal: Animal) -> Bool {
  is_registrar(user) and db.breeder_of(animal) != user.id
}

// Whether the animal is in the book, and isn't a calf that they applied for.
pub spec fn is_open_to(db: State, registrar_id: Str, number: Int) -> Bool {
  found = db.animals.row(number) else return false
  admission = found.admission else return true
  db.applications.row(admission.application_id)?.owner != registrar_id
}

// This is for an export that takes `Staff`.
pub fn animal_to_correct(db: State, registrar_id: Str, number: Int) -> Animal {
  claim succeeds == is_open_to(db, registrar_id, number)
  claim if succeeds {
    db.animals.row(number) is some(saved) and identical(saved, result)
  }

  found = db.animals.get(number) else fail calls.not_found("No animal in the book has that number.")
  if db.breeder_of(found) == registrar_id {
    fail calls.forbidden("Nobody can correct a calf that they applied for.")
  }

  found
}

// An application that someone has been allowed to read.
pub data Filed { id: Text, breeder_id: Text, application: Application }

pub spec fn is_saved(db: State, filed: Filed) -> Bool {
  db.applications.row(filed.id)?.owner == filed.breeder_id
    and db.application(filed.id) is some(saved)
    and identical(saved, filed.application)
}

// This is the only way to look inside a saved application, as main.stet claims.
pub fn open(user: User, id: Str, stored: Private<Application>) -> Filed? {
  claim (result is not none) == (stored.owner == user.id or user.role >= Role.registrar.rank())

  owner = if is_registrar(user) { stored.owner } else { user.id }
  application = try stored.read(private_rows.read_as(owner))
  Filed { id, breeder_id: stored.owner, application }
}

// Another breeder gets the same answer as for an id that doesn't exist.
pub fn find(db: State, user: User, id: Str) -> Filed? {
  open(user, id, try db.applications.get(id))
}

pub fn application(db: State, user: User, id: Str) -> Filed {
  find(db, user, id) else fail calls.not_found("That application wasn't found.")
}

// Gives the email address of an application's breeder, which for anyone but a registrar is their
// own.
pub fn breeder_address(db: State, accounts: Members, user: User, id: Str) -> Text? {
  claim if succeeds {
    db.applications.row(id) is some(stored)
      and (stored.owner == user.id or user.role >= Role.registrar.rank())
      and result == accounts.get(stored.owner)?.name
  }

  accounts.get(application(db, user, id).breeder_id)?.name
}

// The oldest comes first. There's no limit on how many of a breeder's calves are admitted, so their
// applications aren't all read at once.
pub fn own_ids(db: State, user: User) -> List<Text> {
  claim every id: Text {
    result.has(id) == (db.applications.row(id)?.owner == user.id)
  }

  claim result.strictly_sorted((a, b) => a < b)

  db.applications.all_with_key(it => it.breeder, user.id).keys()
}

spec fn is_own_unadmitted(db: State, user: User, id: Str) -> Bool {
  db.applications.row(id)?.owner == user.id
    and db.application(id) is some(saved)
    and saved.latest.step is not :admitted(_, _)
}

// There are at most 2,000 of these.
pub fn own_unadmitted(db: State, user: User) -> List<Filed> {
  claim every filed in result {
    filed.breeder_id == user.id and is_saved(db, filed) and is_own_unadmitted(db, user, filed.id)
  }

  claim every id: Text {
    if is_own_unadmitted(db, user, id) {
      any filed in result { filed.id == id }
    }
  }

  claim result.strictly_sorted((a, b) => a.id < b.id)

  rows = db.applications.all_with_key(it => it.unadmitted, user.id).to_list()
  prove every (_, stored) in rows { stored.owner == user.id }
  prove every (id, _) in rows { is_own_unadmitted(db, user, id) }
  prove every id: Text {
    if is_own_unadmitted(db, user, id) {
      any row in rows { row.0 == id }
    }
  }

  // The order is claimed so that privacy.stet can show that two such lists are the same.
  prove every j in 0..rows.size {
    every i in 0..j { rows[i].0 < rows[j].0 }
  }

  rows.filter_map(((id, stored)) => open(user, id, stored))
}

pub fn own_unadmitted_count(db: State, user: User) -> Int {
  db.applications.count_by(it => it.unadmitted, user.id)
}

// A registrar's trays have everyone's applications, and a breeder's have their own. They wouldn't
// all fit in a request's memory, so only what `summarize` gives is kept. The oldest comes first.
pub fn summaries_in<T: Owned>(
  db: State,
  user: User,
  tray: Tray,
  summarize: fn(Filed) -> T?,
) -> List<T> {
  ids = if not is_registrar(user) {
    own_ids(db, user)
  } else if tray.status is some(status) {
    db.applications.all_with_key(it => it.status, status.name).keys()
  } else {
    db.applications.all().keys()
  }

  // This isn't one `filter_map`, which privacy.stet couldn't compare item by item.
  without_nones(summaries_of(db, user, ids, filed => {
    if tray.holds(filed.application.status()) { summarize(filed) } else { none }
  }))
}

// This is for ids that one of the user's own lists has just given.
pub fn summaries_of<T: Owned>(
  db: State,
  user: User,
  ids: [Text],
  summarize: fn(Filed) -> T,
) -> List<T> {
  ids.map(id => summarize(find(db, user, id) else panic("the id was just listed")))
}

fn without_nones<T: Owned>(take items: List<T?>) -> List<T> {
  var kept = List<T>()
  for item in take items { kept.push(item else continue) }
  kept
}

pub data TrayCount { tray: Tray, count: Int }

pub fn tray_counts(db: State, user: User) -> List<TrayCount> {
  if is_registrar(user) {
    return Tray.all.map(tray => TrayCount { tray, count: everyones_count(db, tray) })
  }

  statuses = summaries_in(db, user, :everything, filed => some(filed.application.status()))
  Tray.all.map(tray => TrayCount { tray, count: statuses.count(status => tray.holds(status)) })
}

fn everyones_count(db: State, tray: Tray) -> Int {
  status = tray.status else return db.applications.size()
  db.applications.count_by(it => it.status, status.name)
}

pub data Queue { count: Int, first: List<Filed> }

fn Queue.new(take waiting: List<Filed>, limit: Size) -> Queue {
  count = waiting.size
  waiting.sort_by(filed => filed.application.latest.at)
  waiting.truncate(limit)
  Queue { count, first: waiting }
}

// Whether the application is waiting, names this animal as a parent, and is one that the user may
// see.
pub spec fn is_waiting_for(db: State, user: User, parent: Int, id: Str) -> Bool {
  db.application(id) is some(saved)
    and saved.latest.step is :applied | :changed
    and (saved.calf.sire == parent or saved.calf.dam == parent)
    and (db.applications.row(id)?.owner == user.id or user.role >= Role.registrar.rank())
}

// Counts the waiting applications that name this animal as a parent, and gives those that have
// waited longest. A registrar's queue has everyone's, and a breeder's has their own.
pub fn waiting_with_parent(db: State, user: User, parent: Int, limit: Size) -> Queue {
  claim every filed in result.first {
    is_saved(db, filed) and is_waiting_for(db, user, parent, filed.id)
  }

  if is_registrar(user) { return everyones_waiting(db, user, parent, limit) }
  Queue(own_waiting(db, user, parent), limit)
}

// There may be any number of these, so only the first are read.
fn everyones_waiting(db: State, user: User, parent: Int, limit: Size) -> Queue {
  proved require is_registrar(user)
  claim every filed in result.first {
    is_saved(db, filed) and is_waiting_for(db, user, parent, filed.id)
  }

  count = db.applications.all_by(it => it.waiting).under(parent).count()
  rows = db.applications.all_by(it => it.waiting).under(parent).limit(limit).to_list()
  prove every (id, _) in rows { is_waiting_for(db, user, parent, id) }
  Queue { count, first: rows.filter_map(((id, stored)) => open(user, id, stored)) }
}

// A breeder has at most 2,000 waiting, so these are all read. privacy.stet can then show that they
// don't depend on anyone else's, which it couldn't for a walk in the queue's order.
pub fn own_waiting(db: State, user: User, parent: Int) -> List<Filed> {
  claim every filed in result {
    filed.breeder_id == user.id
      and is_saved(db, filed)
      and is_waiting_for(db, user, parent, filed.id)
  }

  claim every id: Text {
    if db.applications.row(id)?.owner == user.id and is_waiting_for(db, user, parent, id) {
      any filed in result { filed.id == id }
    }
  }

  claim result.strictly_sorted((a, b) => a.id < b.id)

  rows = db.applications.all_with_key(it => it.own_waiting, (user.id, parent)).to_list()
  prove every (_, stored) in rows { stored.owner == user.id }
  prove every (id, _) in rows { is_waiting_for(db, user, parent, id) }
  prove every id: Text {
    if db.applications.row(id)?.owner == user.id and is_waiting_for(db, user, parent, id) {
      any row in rows { row.0 == id }
    }
  }

  prove every j in 0..rows.size {
    every i in 0..j { rows[i].0 < rows[j].0 }
  }

  rows.filter_map(((id, stored)) => open(user, id, stored))
}

pub type Action = change | withdraw | decide

// The rules from NOTES.md, in terms of the saved steps. The code goes by the table below.
pub spec fn may(db: State, user: User, id: Str, action: Action) -> Bool {
  stored = db.applications.row(id) else return false
  saved = db.application(id) else return false
  step = saved.latest.step
  is_own = stored.owner == user.id
  match action {
    :change => is_own and step is not :admitted(_, _)
    :withdraw => is_own and step is :applied | :changed | :refused(_)
    :decide => not is_own and user.role >= Role.registrar.rank() and step is :applied | :changed
  }
}

// Returns the application if `user` may do `action` to it, and otherwise tells them why not.
pub fn application_for(db: State, user: User, id: Str, action: Action) -> Filed {
  claim succeeds == may(db, user, id, action)
  claim if succeeds { result.id == id and is_saved(db, result) }

  filed = application(db, user, id)
  if refusal(user, filed, action) is some(reason) { fail calls.forbidden(reason) }
  filed
}

// Screens ask this too, so they offer only what the server would allow.
pub fn refusal(user: User, filed: Filed, action: Action) -> Str? {
  standing: Standing = if filed.breeder_id == user.id {
    :owner
  } else if is_registrar(user) {
    :registrar
  } else {
    :stranger
  }

  refusals(action, standing, filed.application.status())
}

// A registrar who has applied for a calf is just that application's owner.
type Standing = owner | registrar | stranger

// The first row that matches wins.
table refusals(action: Action, standing: Standing, status: Status) -> Str? {
  _         | :stranger  | _          => "That isn't your application."
  _         | _          | :admitted  => "This calf has been admitted, so its application is closed."
  :decide   | :owner     | _          => "Nobody can decide on their own application."
  :decide   | :registrar | :refused   => "This application has already been refused."
  :decide   | :registrar | :withdrawn => "Its breeder has withdrawn this application."
  :decide   | :registrar | :waiting   => none
  _         | :registrar | _          => "Only its breeder can change an application."
  :withdraw | :owner     | :withdrawn => "This application has already been withdrawn."
  _         | :owner     | _          => none
}
