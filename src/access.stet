// Who may see and do what. Every test of who the user is belongs here, and other code asks.
import calls
import server/backend { User }
import server/members { Members }
import server/private_rows { Private }
import ../share/applying { Status }
import ./roles { Role }
import ./state { Animal, Application, State }

pub fn is_registrar(user: User) -> Bool { user.role >= Role.registrar.rank() }

// ## Animals

// The herd book is open to everyone who is signed in. The numbers are in order. The animals
// themselves wouldn't fit in a request's memory.
pub fn animal_numbers(db: State, _user: User) -> List<Int> { db.animals.all().keys() }

pub fn animal(db: State, _user: User, number: Int) -> Animal? { db.animals.get(number) }

pub fn may_correct(db: State, user: User, animal: Animal) -> Bool {
  is_registrar(user) and db.breeder_of(animal) != user.id
}

// Whether the animal is in the book, and isn't a calf that they applied for.
pub spec fn is_open_to(db: State, registrar_id: Str, number: Int) -> Bool {
  found = db.animals.row(number) else return false
  admission = found.admission else return true
  db.applications.row(admission.application_id)?.owner != registrar_id
}

// This is for an export that takes `Staff`.
pub fn animal_to_correct(db: State, registrar_id: Str, number: Int) -> Animal {
  claim succeeds == is_open_to(db, registrar_id, number)
  claim if succeeds {
    db.animals.row(number) is some(saved) and identical(saved, result)
  }

  found = db.animals.get(number) else fail calls.not_found("No animal in the book has that number.")
  if db.breeder_of(found) == registrar_id {
    fail calls.forbidden("Nobody can correct a calf that they applied for.")
  }

  found
}

// ## Reading applications

// Whether the user's lists and counts have everyone's applications, or else only their own.
pub fn sees_everyones(user: User) -> Bool { is_registrar(user) }

// An application that someone has been allowed to read.
pub data Filed { id: Text, breeder_id: Text, application: Application }

pub spec fn is_saved(db: State, filed: Filed) -> Bool {
  db.applications.row(filed.id)?.owner == filed.breeder_id
    and db.application(filed.id) is some(saved)
    and identical(saved, filed.application)
}

// This is the only way to look inside a saved application, as main.stet claims.
pub fn open(user: User, id: Str, stored: Private<Application>) -> Filed? {
  claim (result is not none) == (stored.owner == user.id or user.role >= Role.registrar.rank())

  owner = if sees_everyones(user) { stored.owner } else { user.id }
  application = try stored.read(private_rows.read_as(owner))
  Filed { id, breeder_id: stored.owner, application }
}

// Another breeder gets the same answer as for an id that doesn't exist.
pub fn find(db: State, user: User, id: Str) -> Filed? {
  open(user, id, try db.applications.get(id))
}

pub fn application(db: State, user: User, id: Str) -> Filed {
  find(db, user, id) else fail calls.not_found("That application wasn't found.")
}

// Gives the email address of an application's breeder, which for anyone but a registrar is their
// own.
pub fn breeder_address(db: State, accounts: Members, user: User, id: Str) -> Text? {
  claim if succeeds {
    db.applications.row(id) is some(stored)
      and (stored.owner == user.id or user.role >= Role.registrar.rank())
      and result == accounts.get(stored.owner)?.name
  }

  accounts.get(application(db, user, id).breeder_id)?.name
}

// ## Changing and deciding on them

pub type Action = change | withdraw | decide

// The rules from NOTES.md, in terms of the saved steps. The code goes by the table below.
pub spec fn may(db: State, user: User, id: Str, action: Action) -> Bool {
  stored = db.applications.row(id) else return false
  saved = db.application(id) else return false
  step = saved.latest.step
  is_own = stored.owner == user.id
  match action {
    :change => is_own and step is not :admitted(_, _)
    :withdraw => is_own and step is :applied | :changed | :refused(_)
    :decide => not is_own and user.role >= Role.registrar.rank() and step is :applied | :changed
  }
}

// Returns the application if `user` may do `action` to it, and otherwise tells them why not.
pub fn application_for(db: State, user: User, id: Str, action: Action) -> Filed {
  claim succeeds == may(db, user, id, action)
  claim if succeeds { result.id == id and is_saved(db, result) }

  filed = application(db, user, id)
  if refusal(user, filed, action) is some(reason) { fail calls.forbidden(reason) }
  filed
}

// Screens ask this too, so they offer only what the server would allow.
pub fn refusal(user: User, filed: Filed, action: Action) -> Str? {
  standing: Standing = if filed.breeder_id == user.id {
    :owner
  } else if is_registrar(user) {
    :registrar
  } else {
    :stranger
  }

  refusals(action, standing, filed.application.status())
}

// A registrar who has applied for a calf is just that application's owner.
type Standing = owner | registrar | stranger

// The first row that matches wins.
table refusals(action: Action, standing: Standing, status: Status) -> Str? {
  _         | :stranger  | _          => "That isn't your application."
  _         | _          | :admitted  => "This calf has been admitted, so its application is closed."
  :decide   | :owner     | _          => "Nobody can decide on their own application."
  :decide   | :registrar | :refused   => "This application has already been refused."
  :decide   | :registrar | :withdrawn => "Its breeder has withdrawn this application."
  :decide   | :registrar | :waiting   => none
  _         | :registrar | _          => "Only its breeder can change an application."
  :withdraw | :owner     | :withdrawn => "This application has already been withdrawn."
  _         | :owner     | _          => none
}
