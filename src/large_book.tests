// No animal leaves the book, so a call that reads all of it may keep only a little of each one.
// slow/large_book.py tries the real size on the built server.
import random
import tasks
import text_search
import extra/data_table { Query }
import extra/text_order
import server/backend { User }
import server/private_rows { Private }
import ../share/applying { Calf, Step, Tray }
import ../share/breed { Share, share_of }
import ../share/cattle { Sex }
import ./applications { check_new_calf }
import ./book { Listed }
import ./descent
import ./desk { Row }
import ./herd { animal, lucero }
import ./state { Admission, Animal, Application, Event, State }

const words: [Str] = ["Alameda", "bandurria", "Ñandú", "Nube", "Zorzal"]
const founder_count = 10

// Few values are drawn, so every order has ties. A bull's number is odd, and a cow's is even. Every
// tenth application was withdrawn.
fn drawn_book(seed: u32, size: Int) -> State {
  var db = State {}, rng = random.new(seed)
  for number in 1..=size {
    name = "{words[rng.below(5)]} {words[rng.below(5)]} {rng.below(12)}"
    tag = "{if rng.chance(0.5) { "SR" } else { "LM" }} {number}"
    born = "{if number <= founder_count { 2000 } else { 2010 }}-01-1{rng.below(9)}"
    sex = if number % 2 == 1 { Sex.bull } else { Sex.cow }
    particulars = animal(name, tag, sex, born, "1/{rng.between(1, 2)} 1/2 1/2 1/2 1/2 1/2")
    at = Moment.epoch() + 1h * rng.below(20)
    var added = Animal {
      particulars,
      share: share_of("{rng.below(9)}/8"),
      entered_by: "rita",
      entered_at: at,
    }

    if number > founder_count {
      (sire, dam, id) = (1 + 2 * rng.below(5), 2 + 2 * rng.below(5), rng.below(1 << 50).hex(32))
      added.share = breed.average(db.animal(sire).share, db.animal(dam).share)
      added.admission = Admission { sire, dam, application_id: id }
      step: Step = if number % 10 == 0 { :withdrawn } else { :admitted("In order.", number) }
      application = Application {
        calf: Calf { particulars, sire, dam },
        latest: Event { step, by: "rita", at },
      }

      db.applications.put(id, Private("ana", application))
    }

    db.animals.put(number, added)
  }

  db
}

// A test can't make up a registrar, so one breeder has every application.
fn ana() -> User { backend.fake_user("ana") }

const book_columns: [Str] = ["number", "name", "tag", "sex", "born", "estancia", "share"]
const tray_columns: [Str] = ["name", "breeder", "passes", "updated"]

// A request may use 256 MiB. This is 10,000 animals' part of that, in a book of a million.
const memory = (256 << 20) / 100

fn within_memory(call: concurrent fn()) {
  expect tasks.isolated(limits: tasks.Limits { memory }, call) succeeds
}

test "each call that reads the whole book would fit in a request's memory, with a million animals" {
  set_time_limit(3m)
  db = drawn_book(1, 10_000)
  for search in ["", "a"] {
    for column in book_columns {
      within_memory(() => {
        _ = book.list(ana(), db, Query { search, sort: column, page: 99 })
      })
    }

    for column in tray_columns {
      query = Query { search, sort: column, page: 99 }
      for tray in Tray.all {
        within_memory(() => { _ = desk.list(ana(), db, tray, query) })
      }
    }

    within_memory(() => { _ = book.suggest(ana(), db, :bull, search) })
  }

  within_memory(() => { _ = descent.new_shares(db, 1) })
  within_memory(() => { _ = desk.next_to_decide(ana(), db) })
  within_memory(() => { _ = applications.usual_estancia(ana(), db) })
  calf = Calf { particulars: lucero().particulars, sire: 1, dam: 2 }
  within_memory(() => check_new_calf(db, ana(), calf))
}

// The tests below sort whole rows, as a small book can.
fn descending_if<T: Copy + Owned>(is_descending: Bool, rows: List<T>) -> List<T> {
  if is_descending { rows.reversed() } else { rows }
}

type Page = Int where 1 <= it <= 9

test "each page of the book is as it is with every animal sorted" (seed: u32, page: Page) {
  db = drawn_book(seed, 40)
  for (search, filter) in [("", ""), ("", "sex:cow"), ("nandu", ""), ("nandu", "sex:cow")] {
    var found = db.animals.all().to_list().map(((number, it)) => Listed(number, it))
    found.retain(it => text_search.contains(it.name, search) and (filter == "" or it.sex is :cow))
    for column in book_columns {
      var rows = copy found
      match column {
        "name" => text_order.sort_by(edit rows, it => it.name)
        "tag" => text_order.sort_by(edit rows, it => it.tag)
        "estancia" => text_order.sort_by(edit rows, it => it.estancia)
        "sex" => rows.sort_by(it => it.sex is :cow)
        "born" => rows.sort_by(it => it.born)
        "share" => rows.sort_by(it => it.share.whole_percent())
        else => {}
      }

      for sign in ["", "-"] {
        query = Query { search, filter, sort: "{sign}{column}", page, page_size: 7 }
        expect book.list(ana(), db, query) == query.page_of(descending_if(sign == "-", rows))
      }
    }
  }
}

test "each page of a tray is as it is with every application sorted" (seed: u32, page: Page) {
  db = drawn_book(seed, 40)
  every_row = desk.list(ana(), db, :everything, Query { page_size: 40 }).page.rows
  for (tray, search) in [(Tray.everything, ""), (Tray.admitted, ""), (Tray.admitted, "nandu")] {
    var found = every_row.sorted_by(it => it.id)
    found.retain(it => tray is :everything or it.status is :admitted)
    found.retain(it => text_search.contains("{it.name} {it.breeder} {it.parents}", search))
    for column in tray_columns {
      var rows = copy found
      match column {
        "name" => text_order.sort_by(edit rows, it => it.name)
        "breeder" => text_order.sort_by(edit rows, it => it.breeder)
        "passes" => rows.sort_by(it => it.passes)
        else => rows.sort_by(it => it.updated)
      }

      for sign in ["", "-"] {
        query = Query { search, sort: "{sign}{column}", page, page_size: 7 }
        expect desk.list(ana(), db, tray, query).page
          == query.page_of(descending_if(sign == "-", rows))
      }
    }
  }
}

test "a picker offers whole matches first, and then the newest" (seed: u32, sex: Sex) {
  db = drawn_book(seed, 120)
  oldest = db.animal(Int(sex) + 1).particulars.name
  for typed in ["", " ", "nube", oldest[..]] {
    found = book.list(ana(), db, Query { search: typed, filter: "sex:{sex.name}", page_size: 120 })
    var expected = found.rows.sorted_by(it => it.name != typed).map(it => it.number)
    expected.truncate(20)
    expect book.suggest(ana(), db, sex, typed).map(it => it.number) == expected
  }
}
