// The list of applications. A breeder's has their own, and a registrar's has everyone's.
import fields
import extra/data_table { Query, ServerPage }
import extra/text_order
import server/backend { User }
import ../share/applying { Calf, Status, Tray }
import ../share/breed { Share }
import ../share/parentage
import ./access { Filed }
import ./account
import ./listings
import ./searching { Search }
import ./state { Animal, Application, State }

pub data Row {
  key id: Text,
  name: Text,
  tag: Text,
  breeder: Text,
  parents: Text,
  passes: Bool,
  share: Share,
  status: Status,
  updated: Moment,
  changed_animal: Int?,  // This is the calf's number, if it has changed in the book since.
}

pub Row is fields.Fields

pub data TrayCount { tray: Tray, count: Int }

pub data Desk { tray: Tray, counts: List<TrayCount>, page: ServerPage<Row>, is_book_empty: Bool }

// Until they choose a tray, a registrar sees what's waiting, and a breeder sees everything.
export query list(user: User, db: State, chosen: Tray?, query: Query) -> Desk {
  tray = chosen else if access.is_registrar(user) { Tray.waiting } else { Tray.everything }
  order = searching.order(query, tray.usual_order)
  ids = sorted_ids(db, user, tray, Search(query.search), order.field)
  page = searching.page(query, order, ids, id => Row(db, listings.listed(db, user, id)))
  Desk { tray, counts: tray_counts(db, user), page, is_book_empty: db.animals.size() == 0 }
}

// The id settles ties.
fn sorted_ids(db: State, user: User, tray: Tray, search: Search, column: Str) -> List<Text> {
  match column {
    "name" => found_ids_by(db, user, tray, search, filed => {
      text_order.sort_key(filed.application.calf.particulars.name)
    })
    "breeder" => found_ids_by(db, user, tray, search, filed => {
      text_order.sort_key(account.name_of(db, filed.breeder_id))
    })
    "passes" => found_ids_by(db, user, tray, search, filed => {
      Parents(db, filed.application).fit(filed.application.calf)
    })
    else => found_ids_by(db, user, tray, search, filed => filed.application.latest.at)
  }
}

// Opening an application copies it, so it's searched and given its sort key in one pass.
fn found_ids_by<K: Ordered + Owned>(
  db: State,
  user: User,
  tray: Tray,
  search: Search,
  key_of: fn(Filed) -> K,
) -> List<Text> {
  var found = listings.summaries_in(db, user, tray, filed => {
    if is_found(db, filed, search) { some((key_of(filed), filed.id)) } else { none }
  })

  found.sort()
  found.map(((_, id)) => id)
}

fn is_found(db: State, filed: Filed, search: Search) -> Bool {
  if search.is_empty() { return true }
  (calf, breeder) = (filed.application.calf.particulars, account.name_of(db, filed.breeder_id))
  search.finds("{calf.name} {breeder} {Parents(db, filed.application).names()}", calf.tag)
}

fn Row.new(db: State, filed: Filed) -> Row {
  application = filed.application
  parents = Parents(db, application)
  Row {
    id: filed.id,
    name: application.calf.particulars.name,
    tag: application.calf.particulars.tag,
    breeder: account.name_of(db, filed.breeder_id),
    parents: parents.names(),
    passes: parents.fit(application.calf),
    share: breed.average(parents.sire.share, parents.dam.share),
    status: application.status(),
    updated: application.latest.at,
    changed_animal: db.if_changed(application.admitted_as()),
  }
}

// Once the calf is admitted, these are as they were then.
data Parents { sire: Animal, dam: Animal }

fn Parents.new(db: State, application: Application) -> Parents {
  (calf, admitted) = (application.calf, application.admitted_as())
  Parents { sire: db.animal_as_of(calf.sire, admitted), dam: db.animal_as_of(calf.dam, admitted) }
}

fn Parents.names(self) -> Text { "{@sire.particulars.name} × {@dam.particulars.name}" }

fn Parents.fit(self, calf: Calf) -> Bool {
  parentage.passes(calf.particulars.profile, @sire.particulars.profile, @dam.particulars.profile)
}

fn tray_counts(db: State, user: User) -> List<TrayCount> {
  if access.sees_everyones(user) {
    return Tray.all.map(tray => TrayCount { tray, count: everyones_count(db, tray) })
  }

  statuses = listings.summaries_in(db, user, :everything, filed => some(filed.application.status()))
  Tray.all.map(tray => TrayCount { tray, count: statuses.count(status => tray.holds(status)) })
}

fn everyones_count(db: State, tray: Tray) -> Int {
  status = tray.status else return db.applications.size()
  db.applications.count_by(it => it.status, status.name)
}

// Gives the id of the application that has waited longest, of those that the user may decide on.
export query next_to_decide(user: User, db: State) -> Text? {
  waiting = listings.summaries_in(db, user, :waiting, filed => {
    if access.refusal(user, filed, :decide) is none {
      some((filed.application.latest.at, filed.id))
    } else {
      none
    }
  })

  waiting.min()?.1
}
