// Reading the herd book.
import fields
import text_search
import time
import extra/data_table { Query, ServerPage }
import extra/text_order
import server/backend { User }
import ../share/breed { Share }
import ../share/cattle { Particulars, Sex }
import ./access
import ./searching { Search }
import ./state { Animal, State }

// An animal, with all that the book says about it alone.
pub data Entry { key number: Int, particulars: Particulars, share: Share }

pub fn Entry.new(number: Int, animal: Animal) -> Entry {
  Entry { number, particulars: animal.particulars, share: animal.share }
}

pub fn entry(db: State, number: Int) -> Entry { Entry(number, db.animal(number)) }

// An animal, as a list shows it.
pub data Listed {
  key number: Int,
  name: Text,
  tag: Text,
  sex: Sex,
  born: time.Date,
  estancia: Text,
  share: Share,
}

pub Listed is fields.Fields

pub fn Listed.new(number: Int, animal: Animal) -> Listed {
  Particulars { name, tag, sex, born, estancia, .. } = animal.particulars
  Listed { number, name, tag, sex, born, estancia, share: animal.share }
}

fn is_found(number: Int, animal: Particulars, search: Search) -> Bool {
  search.is_empty()
    or search.finds("{cattle.book_number(number)} {animal.name} {animal.estancia}", animal.tag)
}

export query list(user: User, db: State, query: Query) -> ServerPage<Listed> {
  (search, sexes) = (Search(query.search), searching.filter_values(query, "sex"))
  var found = access.animal_numbers(db, user)
  if not (search.is_empty() and sexes.is_empty()) {
    found.retain(number => {
      animal = db.animal(number).particulars
      (sexes.is_empty() or sexes.has(animal.sex.name)) and is_found(number, animal, search)
    })
  }

  order = searching.order(query, "-number")
  sort_by_column(db, edit found, order.field)
  if order.is_descending { found.reverse() }
  shown = query.page_of(found)
  rows = shown.rows.map(number => Listed(number, db.animal(number)))
  ServerPage { rows, total: shown.total, query: shown.query }
}

// The numbers come in order, which settles ties.
fn sort_by_column(db: State, edit numbers: List<Int>, column: Str) {
  match column {
    "name" => text_order.sort_by(edit numbers, it => db.animal(it).particulars.name)
    "tag" => text_order.sort_by(edit numbers, it => db.animal(it).particulars.tag)
    "estancia" => text_order.sort_by(edit numbers, it => db.animal(it).particulars.estancia)
    "sex" => numbers.sort_by(it => Int(db.animal(it).particulars.sex))
    "born" => numbers.sort_by(it => db.animal(it).particulars.born)
    "share" => {
      var shares = numbers.map(it => (db.animal(it).share, it))
      shares.sort_with((a, b) => a.0.is_less_than(b.0))
      numbers = shares.map(((_, number)) => number)
    }
    else => {}
  }
}

// This takes none too, for a form in which no animal has been chosen yet.
export query find(user: User, db: State, number: Int?) -> Entry? {
  chosen = try number
  Entry(chosen, try access.animal(db, user, chosen))
}

const max_suggestions = 20

// Gives the bulls or cows that match what has been typed. One whose whole ear tag, number or name
// that is comes first, however old it is. The rest are the newest that have its words.
export query suggest(user: User, db: State, sex: Sex, typed: Text) -> List<Entry> {
  (search, tag, name) = (Search(typed), cattle.tag_key(typed), name_key(typed))
  typed_number = (tag.strip_prefix("HB") else tag).to_int()

  var found = List<(Int, Int)>()  // Each is a rank and an animal's number.
  for _, number in reverse access.animal_numbers(db, user) {
    // Every open form asks again after each save, usually with nothing typed.
    if typed.is_empty() and found.size == max_suggestions { break }
    animal = db.animal(number).particulars
    if animal.sex != sex { continue }
    likenesses = [
      cattle.tag_key(animal.tag) == tag,
      typed_number == number,
      name_key(animal.name) == name,
      is_found(number, animal, search),
    ]
    found.push((likenesses.find(true) else continue, number))
  }

  found.sort_by(((rank, _)) => rank)
  found.truncate(max_suggestions)
  found.map(((_, number)) => entry(db, number))
}

fn name_key(name: Str) -> Text { text_search.fold(name.trim()) }
