// These tests break each rule in rules.stet on purpose. The mutations never do, so nothing else
// would notice if a rule were weakened or removed.
import ../share/breed { share_of }
import ./herd { founding_herd }

// Returns the name of the rule that stops this person's edit, or none if it's allowed.
fn broken_rule(user_id: Str, make_edit: fn(edit State)) -> Text? {
  role = if user_id is "rita" | "raul" { Role.registrar } else { Role.breeder }
  before = State {}
  var after = copy before, tx = saved_state.fake_tx(user_id, Moment.epoch(), role.rank())
  make_edit(edit after)
  saved_state.run_rules(before, after, edit tx)
  tx.broken_rule.map(rule => "{rule.text()}")
}

test "only a registrar can set someone else's name" {
  expect broken_rule(each("ana", "rita"), db => db.names.put("ana", "Ana")) is none
  expect broken_rule("beto", db => db.names.put("ana", "Ana"))
    == "only a registrar can set someone else's name"
}

test "only a registrar writes in the book" {
  particulars = copy founding_herd()[0].particulars
  animal = Animal {
    particulars,
    share: share_of("1"),
    entered_by: "rita",
    entered_at: Moment.epoch(),
  }

  expect broken_rule("rita", db => db.animals.put(1, animal)) is none
  expect broken_rule("ana", db => db.animals.put(1, animal))
    == "only a registrar writes in the book"
}
