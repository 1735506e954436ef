// Reading the herd book.
import fields
import text_search
import time
import extra/data_table { Query, ServerPage }
import extra/text_order
import server/backend { User }
import ../share/breed { Share }
import ../share/cattle { Particulars, Sex }
import ./access
import ./searching { Search }
import ./state { Animal, State }

// An animal, with all that the book says about it alone.
pub data Entry { key number: Int, particulars: Particulars, share: Share }

pub fn Entry.new(number: Int, animal: Animal) -> Entry {
  Entry { number, particulars: animal.particulars, share: animal.share }
}

pub fn entry(db: State, number: Int) -> Entry { Entry(number, db.animal(number)) }

// An animal, as a list shows it.
pub data Listed {
  key number: Int,
  name: Text,
  tag: Text,
  sex: Sex,
  born: time.Date,
  estancia: Text,
  share: Share,
}

pub Listed is fields.Fields

pub fn Listed.new(number: Int, animal: Animal) -> Listed {
  Particulars { name, tag, sex, born, estancia, .. } = animal.particulars
  Listed { number, name, tag, sex, born, estancia, share: animal.share }
}

export query list(user: User, db: State, query: Query) -> ServerPage<Listed> {
  order = searching.order(query, "-number")
  numbers = sorted_numbers(db, user, query, order.field)
  searching.page(query, order, numbers, number => Listed(number, db.animal(number)))
}

// The number settles ties.
fn sorted_numbers(db: State, user: User, query: Query, column: Str) -> List<Int> {
  var numbers = found_numbers(db, user, query)
  match column {
    "name" => text_order.sort_by(edit numbers, it => db.animal(it).particulars.name)
    "tag" => text_order.sort_by(edit numbers, it => db.animal(it).particulars.tag)
    "estancia" => text_order.sort_by(edit numbers, it => db.animal(it).particulars.estancia)
    "sex" => numbers.sort_by(it => Int(db.animal(it).particulars.sex))
    "born" => numbers.sort_by(it => db.animal(it).particulars.born)
    "share" => {
      var shares = numbers.map(it => (db.animal(it).share, it))
      shares.sort_with((a, b) => a.0.is_less_than(b.0))
      numbers = shares.map(((_, number)) => number)
    }
    else => {}
  }

  numbers
}

fn found_numbers(db: State, user: User, query: Query) -> List<Int> {
  (search, sexes) = (Search(query.search), searching.filter_values(query, "sex"))
  var numbers = access.animal_numbers(db, user)
  if search.is_empty() and sexes.is_empty() { return numbers }
  numbers.retain(number => {
    animal = db.animal(number).particulars
    (sexes.is_empty() or sexes.has(animal.sex.name)) and is_found(number, animal, search)
  })

  numbers
}

fn is_found(number: Int, animal: Particulars, search: Search) -> Bool {
  search.is_empty()
    or search.finds("{cattle.book_number(number)} {animal.name} {animal.estancia}", animal.tag)
}

// This takes none too, for a form in which no animal has been chosen yet.
export query find(user: User, db: State, number: Int?) -> Entry? {
  chosen = try number
  Entry(chosen, try access.animal(db, user, chosen))
}

const max_suggestions = 20

// How an animal matches what has been typed. The closest come first.
type Likeness = whole_tag | whole_number | whole_name | has_words

// Gives the bulls or cows that match, by their likeness and then from the newest.
export query suggest(user: User, db: State, sex: Sex, typed: Text) -> List<Entry> {
  sought = Sought(typed)
  var found = List<(Likeness, Int)>()
  for _, number in reverse access.animal_numbers(db, user) {
    // Every open form asks again after each save, usually with nothing typed.
    if typed.is_empty() and found.size == max_suggestions { break }
    animal = db.animal(number).particulars
    if animal.sex == sex and sought.likeness(number, animal) is some(likeness) {
      found.push((likeness, number))
    }
  }

  found.sort_by(((likeness, _)) => Int(likeness))
  found.truncate(max_suggestions)
  found.map(((_, number)) => entry(db, number))
}

// What has been typed, read in each way that it may be meant.
data Sought { tag: Text, number: Int?, name: Text, search: Search }

fn Sought.new(typed: Str) -> Sought {
  tag = cattle.tag_key(typed)
  number = (tag.strip_prefix("HB") else tag).to_int()
  Sought { tag, number, name: name_key(typed), search: Search(typed) }
}

fn Sought.likeness(self, number: Int, animal: Particulars) -> Likeness? {
  if cattle.tag_key(animal.tag) == @tag { return :whole_tag }
  if @number == number { return :whole_number }
  if name_key(animal.name) == @name { return :whole_name }
  if is_found(number, animal, @search) { :has_words } else { none }
}

fn name_key(name: Str) -> Text { text_search.fold(name.trim()) }
