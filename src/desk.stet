// The list of applications. A breeder's has their own, and a registrar's has everyone's.
import fields
import extra/data_table { Query, ServerPage }
import extra/text_order
import server/backend { User }
import ../share/applying { Status, Tray }
import ../share/breed { Share }
import ../share/parentage
import ./access { Filed }
import ./account
import ./searching { Search }
import ./state { State }

pub data Row {
  key id: Text,
  name: Text,
  tag: Text,
  breeder: Text,
  parents: Text,
  passes: Bool,
  share: Share,
  status: Status,
  updated: Moment,
  changed_animal: Int?,  // This is the calf's number, if it has changed in the book since.
}

pub Row is fields.Fields

pub data TrayCount { tray: Tray, count: Int }
pub data Desk { tray: Tray, counts: List<TrayCount>, page: ServerPage<Row>, is_book_empty: Bool }

// Until they choose a tray, a registrar sees what's waiting, and a breeder sees everything.
export query list(user: User, db: State, chosen: Tray?, query: Query) -> Desk {
  tray = chosen else if access.is_registrar(user) { Tray.waiting } else { Tray.everything }
  search = Search(query.search)
  var rows = access.summaries_in(db, user, tray, filed => Row(db, filed))
  rows.retain(row => search.finds("{row.name} {row.breeder} {row.parents}", row.tag))

  order = searching.order(query, tray.usual_order)
  sort_by_column(edit rows, order.field)
  if order.is_descending { rows.reverse() }

  counts = Tray.all.map(each_tray => TrayCount {
    tray: each_tray,
    count: access.count_in(db, user, each_tray),
  })

  Desk { tray, counts, page: query.page_of(rows), is_book_empty: db.animals.size() == 0 }
}

fn Row.new(db: State, filed: Filed) -> Row {
  (calf, admitted) = (filed.application.calf, filed.application.admitted_as())
  (sire, dam) = (db.animal_as_of(calf.sire, admitted), db.animal_as_of(calf.dam, admitted))
  Row {
    id: filed.id,
    name: calf.particulars.name,
    tag: calf.particulars.tag,
    breeder: account.name_of(db, filed.breeder_id),
    parents: "{sire.particulars.name} × {dam.particulars.name}",
    passes: parentage.passes(
      calf.particulars.profile, sire.particulars.profile, dam.particulars.profile,
    ),
    share: breed.average(sire.share, dam.share),
    status: filed.application.status(),
    updated: filed.application.latest.at,
    changed_animal: db.if_changed(admitted),
  }
}

fn sort_by_column(edit rows: List<Row>, column: Str) {
  match column {
    "name" => text_order.sort_by(edit rows, row => row.name)
    "breeder" => text_order.sort_by(edit rows, row => row.breeder)
    "passes" => rows.sort_by(row => row.passes)
    else => rows.sort_by(row => row.updated)
  }
}

data Queued { id: Text, since: Moment, may_decide: Bool }

// Gives the id of the application that has waited longest, of those that the user may decide on.
export query next_to_decide(user: User, db: State) -> Text? {
  waiting = access.summaries_in(db, user, :waiting, filed => Queued {
    id: filed.id,
    since: filed.application.latest.at,
    may_decide: access.refusal(user, filed, :decide) is none,
  })

  waiting.filter(queued => queued.may_decide).min_by(queued => queued.since)?.id
}
