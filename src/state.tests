// These tests break each rule in rules.stet on purpose. The mutations never do, so nothing else
// would notice if a rule were weakened or removed. Ana and Beto are breeders, and Rita is a
// registrar.
import ../share/breed { share_of }
import ./herd { founding_herd, lucero, paloma }

const noon = Moment.epoch() + 12h

// The founding herd is in the book, and Ana's application for Lucero is waiting.
fn sample() -> State {
  var db = State {}
  for i, founder in founding_herd() {
    share = share_of(founder.share)
    db.animals.put(i + 1, Animal {
      particulars: founder.particulars,
      share,
      entered_by: "rita",
      entered_at: noon,
    })
  }

  file(edit db, "ana", applied("ana"))
  db
}

fn event(step: Step, by: Str) -> Event { Event { step, by, at: noon } }

fn applied(by: Str) -> Application { Application { calf: lucero(), latest: event(:applied, by) } }

fn file(edit db: State, breeder_id: Str, application: Application, id: Str = "lucero") {
  db.applications.put(id, Private(breeder_id, application))
}

// Returns the name of the rule that stops this person's edit, or none if it's allowed.
fn broken_rule(user_id: Str, before: State, make_edit: fn(edit State)) -> Text? {
  role = if user_id == "rita" { Role.registrar } else { Role.breeder }
  var after = copy before, tx = saved_state.fake_tx(user_id, noon, role.rank())
  make_edit(edit after)
  saved_state.run_rules(before, after, edit tx)
  tx.broken_rule.map(rule => "{rule.text()}")
}

test "only a registrar can set someone else's name" {
  expect broken_rule(each("ana", "rita"), sample(), db => db.names.put("ana", "Ana")) is none
  expect broken_rule("beto", sample(), db => db.names.put("ana", "Ana"))
    == "only a registrar can set someone else's name"
}

test "only a registrar writes in the book" {
  animal = Animal {
    particulars: paloma().particulars,
    share: share_of("1"),
    entered_by: "rita",
    entered_at: noon,
  }

  expect broken_rule("rita", sample(), db => db.animals.put(5, animal)) is none
  expect broken_rule("ana", sample(), db => db.animals.put(5, animal))
    == "only a registrar writes in the book"
}

test "only its breeder makes, changes or withdraws an application" {
  rule = "only its breeder makes, changes or withdraws an application"
  expect broken_rule("beto", sample(), db => file(edit db, "beto", applied("beto"), "new")) is none
  expect broken_rule("beto", sample(), db => file(edit db, "ana", applied("beto"), "new")) == rule

  (user, step) = (each("ana", "beto", "rita"), each(Step.changed, Step.withdrawn))
  next = applied("ana").after(event(step, user))
  expect broken_rule(user, sample(), db => file(edit db, user, next))
    == (if user == "ana" { none } else { some(Text(rule)) })
  expect (broken_rule(user, sample(), db => file(edit db, "ana", next)) is none) == (user == "ana")
}

test "an application's history is only added to, in the name of whoever acts" {
  rule = "an application's history is only added to"
  forged = each(
    Application { ..applied("ana"), calf: paloma() },
    Application { calf: lucero(), latest: event(:changed, "ana") },
    applied("ana").after(event(:changed, "beto")),
    applied("ana").after(Event { step: :changed, by: "ana", at: noon - 1h }),
  )
  expect broken_rule("ana", sample(), db => file(edit db, "ana", forged)) == rule
  expect broken_rule("ana", sample(), db => db.applications.remove("lucero")) == rule
}
