// The list of applications. A breeder's has their own, and a registrar's has everyone's.
import fields
import extra/data_table { Query, ServerPage }
import extra/text_order
import server/backend { User }
import ../share/applying { Status, Tray }
import ../share/breed { Share }
import ../share/parentage
import ./access { Filed }
import ./account
import ./listings
import ./searching { Search }
import ./state { State }

pub data Row {
  key id: Text,
  name: Text,
  tag: Text,
  breeder: Text,
  parents: Text,
  passes: Bool,
  share: Share,
  status: Status,
  updated: Moment,
  changed_animal: Int?,  // This is the calf's number, if it has changed in the book since.
}

pub Row is fields.Fields

pub data TrayCount { tray: Tray, count: Int }

pub data Desk { tray: Tray, counts: List<TrayCount>, page: ServerPage<Row>, is_book_empty: Bool }

// Until they choose a tray, a registrar sees what's waiting, and a breeder sees everything.
export query list(user: User, db: State, chosen: Tray?, query: Query) -> Desk {
  tray = chosen else if access.is_registrar(user) { Tray.waiting } else { Tray.everything }
  order = searching.order(query, tray.usual_order)
  var ids = sorted_ids(db, user, tray, Search(query.search), order.field)
  if order.is_descending { ids.reverse() }
  shown = query.page_of(ids)
  rows = shown.rows.map(id => Row(db, listings.listed(db, user, id)))
  page = ServerPage { rows, total: shown.total, query: shown.query }

  counts = tray_counts(db, user)
  Desk { tray, counts, page, is_book_empty: db.animals.size() == 0 }
}

fn Row.new(db: State, filed: Filed) -> Row {
  (calf, admitted) = (filed.application.calf, filed.application.admitted_as())
  (sire, dam) = (db.animal_as_of(calf.sire, admitted), db.animal_as_of(calf.dam, admitted))
  Row {
    id: filed.id,
    name: calf.particulars.name,
    tag: calf.particulars.tag,
    breeder: account.name_of(db, filed.breeder_id),
    parents: "{sire.particulars.name} × {dam.particulars.name}",
    passes: parentage.passes(
      calf.particulars.profile, sire.particulars.profile, dam.particulars.profile,
    ),
    share: breed.average(sire.share, dam.share),
    status: filed.application.status(),
    updated: filed.application.latest.at,
    changed_animal: db.if_changed(admitted),
  }
}

fn sorted_ids(db: State, user: User, tray: Tray, search: Search, column: Str) -> List<Text> {
  var places = listings.summaries_in(db, user, tray, filed => place_of(db, filed, search, column))
  places.sort()
  places.map(place => place.id)
}

// Where an application goes in a list. Only the field for the list's column is set, and the id
// settles ties.
data Place { text: Text = "", passes: Bool = false, updated: Moment = Moment.epoch(), id: Text }

Place is Ordered

// This is none if the search doesn't find it.
fn place_of(db: State, filed: Filed, search: Search, column: Str) -> Place? {
  if not (search.is_empty() or Row(db, filed).is_found_by(search)) { return none }
  (id, application) = (filed.id, filed.application)
  match column {
    "name" => Place { text: text_order.sort_key(application.calf.particulars.name), id }
    "breeder" => Place { text: text_order.sort_key(account.name_of(db, filed.breeder_id)), id }
    "passes" => Place { passes: Row(db, filed).passes, id }
    else => Place { updated: application.latest.at, id }
  }
}

fn Row.is_found_by(self, search: Search) -> Bool {
  search.finds("{@name} {@breeder} {@parents}", @tag)
}

fn tray_counts(db: State, user: User) -> List<TrayCount> {
  if access.sees_everyones(user) {
    return Tray.all.map(tray => TrayCount { tray, count: everyones_count(db, tray) })
  }

  statuses = listings.summaries_in(db, user, :everything, filed => some(filed.application.status()))
  Tray.all.map(tray => TrayCount { tray, count: statuses.count(status => tray.holds(status)) })
}

fn everyones_count(db: State, tray: Tray) -> Int {
  status = tray.status else return db.applications.size()
  db.applications.count_by(it => it.status, status.name)
}

// Gives the id of the application that has waited longest, of those that the user may decide on.
export query next_to_decide(user: User, db: State) -> Text? {
  waiting = listings.summaries_in(db, user, :waiting, filed => {
    if access.refusal(user, filed, :decide) is none {
      some((filed.application.latest.at, filed.id))
    } else {
      none
    }
  })

  waiting.min()?.1
}
