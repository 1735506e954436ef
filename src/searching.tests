// Every search box, tried on a book whose tags, numbers and names all overlap.
import extra/data_table { Query }
import server/scenarios { TestClient }
import ./account { signed_in }
import ./applications
import ./book
import ./desk
import ./founders
import ./herd { founding_herd, lucero }
import ./main { play_with_herd }

with scenarios

table Gap | typed: Str {
  nothing | ""
  space   | " "
  hyphen  | "-"
}

data Spelling { gaps: [Gap; 2], is_lower_case: Bool }

fn Spelling.tag(self, serial: Int) -> Text {
  tag = "Z{@gaps[0].typed}K{@gaps[1].typed}{serial}"
  if @is_lower_case { tag.lower_ascii() } else { tag }
}

type Serial = Int where 1 <= it <= 30

// Each bull's number in the book is 4 more than his serial. Their estancia has every digit.
fn enter_bulls(registrar: TestClient, spelling: Spelling) {
  var bull = copy founding_herd()[0]
  bull.particulars.estancia = "Lote 0123456789"
  for serial in 1..=30 {
    (bull.particulars.name, bull.particulars.tag) = ("Ñandú {serial}", spelling.tag(serial))
    _ = registrar.send(Server.founders.enter(bull))
  }
}

test "a parent's whole ear tag, number or name offers it first" (
  serial: Serial,
  saved: Spelling,
  typed: Spelling,
) {
  set_time_limit(5m)
  play_with_herd(() => {
    (registrar, number) = (signed_in("admin"), serial + 4)
    enter_bulls(registrar, saved)
    texts: List<Text> = [
      typed.tag(serial),
      "{number}",
      "HB {number.zero_pad(4)}",
      "hb{number}",
      " nandu {serial}",
    ]
    for text in texts {
      offered = registrar.send(Server.book.suggest(:bull, text))
      expect (text, offered.first()?.number) == (text, some(number)) and offered.size <= 20
    }
  })
}

test "each list finds an ear tag however it's spelled, and no other" (
  saved: Spelling,
  typed: Spelling,
) {
  set_time_limit(5m)
  play_with_herd(() => {
    registrar = signed_in("admin")
    var calf = lucero(), bull = copy founding_herd()[0]
    for serial in [77, 78] {
      (calf.particulars.tag, bull.particulars.tag) = (saved.tag(serial), saved.tag(serial))
      _ = registrar.send(Server.applications.apply(calf))
      _ = registrar.send(Server.founders.enter(bull))
    }

    query = Query { search: typed.tag(77) }
    expect registrar.send(Server.book.list(query)).rows.map(it => it.tag) == [saved.tag(77)]
    expect registrar.send(Server.desk.list(none, query)).page.rows.map(it => it.tag)
      == [saved.tag(77)]
  })
}
