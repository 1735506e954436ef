// Reading the herd book.
import fields
import text_search
import time
import extra/data_table { Query, ServerPage }
import extra/text_order
import server/backend { User }
import ../share/breed { Share }
import ../share/cattle { Particulars, Sex }
import ./access
import ./state { Animal, State }

// An animal, with all that the book says about it alone.
pub data Entry { key number: Int, particulars: Particulars, share: Share }

pub fn Entry.new(number: Int, animal: Animal) -> Entry {
  Entry { number, particulars: animal.particulars, share: animal.share }
}

pub fn entry(db: State, number: Int) -> Entry { Entry(number, db.animal(number)) }

// An animal, as a list shows it.
pub data Listed {
  key number: Int,
  name: Text,
  tag: Text,
  sex: Sex,
  born: time.Date,
  estancia: Text,
  share: Share,
}

pub Listed is fields.Fields

pub fn Listed.new(number: Int, animal: Animal) -> Listed {
  Particulars { name, tag, sex, born, estancia, .. } = animal.particulars
  Listed { number, name, tag, sex, born, estancia, share: animal.share }
}

fn Listed.has_words(self, words: [Text]) -> Bool {
  text = "{cattle.book_number(@number)} {@name} {@tag} {cattle.tag_key(@tag)} {@estancia}"
  words.all(word => text_search.contains(text, word))
}

export query list(user: User, db: State, query: Query) -> ServerPage<Listed> {
  (words, sexes) = (query.search_words(), query.filter_values("sex"))
  var found = access.herd_book(db, user).map(((number, animal)) => Listed(number, animal))
  found.retain(animal => animal.has_words(words))
  found.retain(animal => sexes.is_empty() or sexes.has(animal.sex.name))

  order = query.order("-number")
  sort_by_column(edit found, order.field)
  if order.is_descending { found.reverse() }
  query.page_of(found)
}

// The animals come in the order of their numbers, which settles ties.
fn sort_by_column(edit animals: List<Listed>, column: Str) {
  match column {
    "name" => text_order.sort_by(edit animals, animal => animal.name)
    "tag" => text_order.sort_by(edit animals, animal => animal.tag)
    "estancia" => text_order.sort_by(edit animals, animal => animal.estancia)
    "sex" => animals.sort_by(animal => Int(animal.sex))
    "born" => animals.sort_by(animal => animal.born)
    "share" => animals.sort_with((a, b) => a.share.is_less_than(b.share))
    else => {}
  }
}

// This takes none too, for a form in which no animal has been chosen yet.
export query find(user: User, db: State, number: Int?) -> Entry? {
  chosen = try number
  Entry(chosen, try access.animal(db, user, chosen))
}

const max_suggestions = 20

// Gives the newest bulls or cows that match what has been typed.
export query suggest(user: User, db: State, sex: Sex, typed: Text) -> List<Entry> {
  words = Query { search: typed }.search_words()
  var found = List<Entry>()
  for _, (number, animal) in reverse access.herd_book(db, user) {
    if animal.particulars.sex != sex or not Listed(number, animal).has_words(words) { continue }
    found.push(Entry(number, animal))
    if found.size == max_suggestions { break }
  }

  found
}
