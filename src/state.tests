// These tests break each rule in rules.stet on purpose. The mutations never do, so nothing else
// would notice if a rule were weakened or removed. Ana and Bo are breeders, and Rita is a
// registrar.
import ../share/applying { Reason }
import ../share/breed { share_of }
import ../share/cattle { LabReport, Name }
import ./herd { aurora, date, founding_herd, lucero, mora, paloma, pampero }

const noon = Moment.epoch() + 12h

// The founding herd is in the book.
fn founded() -> State {
  var db = State {}
  for i, founder in founding_herd() {
    share = share_of(founder.share)
    db.animals.put(i + 1, Animal {
      particulars: founder.particulars,
      share,
      entered_by: "rita",
      entered_at: noon,
    })
  }

  db
}

// Ana's application for Lucero is waiting too.
fn sample() -> State {
  var db = founded()
  file(edit db, "ana", applied("ana"))
  db
}

// Ana has had 100 calves admitted, and has this many more that are waiting, refused or withdrawn.
pub fn with_backlog(count: Int) -> State {
  var db = founded()
  steps = [Step.applied, :changed, :refused("No."), :withdrawn]
  for i in 0..count + 100 {
    step = if i < count { steps[i % 4] } else { Step.admitted("In order.", i) }
    file(edit db, "ana", Application { calf: paloma(), latest: event(step, "ana") }, "old {i}")
  }

  db
}

fn event(step: Step, by: Str) -> Event { Event { step, by, at: noon } }

fn applied(by: Str) -> Application { Application { calf: lucero(), latest: event(:applied, by) } }

fn file(edit db: State, breeder_id: Str, application: Application, id: Str = "lucero") {
  db.applications.put(id, Private(breeder_id, application))
}

// Returns the name of the rule that stops this person's edit, or none if it's allowed.
fn broken_rule(user_id: Str, before: State, make_edit: fn(edit State)) -> Text? {
  role = if user_id == "rita" { Role.registrar } else { Role.breeder }
  var after = copy before, tx = saved_state.fake_tx(user_id, noon, role.rank())
  make_edit(edit after)
  saved_state.run_rules(before, after, edit tx)
  tx.broken_rule.map(rule => "{rule.text()}")
}

// Changes an animal as Rita would, and adds that to its record.
fn correct(edit db: State, number: Int, make_edit: fn(edit Animal)) {
  was = db.animal(number).details()
  _ = db.animals.update(number, make_edit)
  correction = Correction {
    was,
    now: db.animal(number).details(),
    by: "rita",
    at: noon,
    cause: :corrected("Mistyped."),
    book_size: db.animals.size(),
  }

  db.corrections.put((number, db.corrections.count_under(number)), correction)
}

test "only a registrar can set someone else's name" {
  expect broken_rule(each("ana", "rita"), sample(), db => db.names.put("ana", "Ana")) is none
  expect broken_rule("bo", sample(), db => db.names.put("ana", "Ana"))
    == "only a registrar can set someone else's name"
}

test "only a registrar writes in the book" {
  animal = Animal {
    particulars: paloma().particulars,
    share: share_of("1"),
    entered_by: "rita",
    entered_at: noon,
  }

  expect broken_rule("rita", sample(), db => db.animals.put(5, animal)) is none
  expect broken_rule("ana", sample(), db => db.animals.put(5, animal))
    == "only a registrar writes in the book"
}

test "the book says who entered each animal, and when" {
  var animal = sample().animal(mora)
  animal.particulars.tag = "Another"
  number = each(mora, 5)
  forged = each(Animal { ..animal, entered_by: "ana" }, Animal { ..animal, entered_at: noon - 1h })
  expect broken_rule("rita", sample(), db => {
    if number == mora {
      correct(edit db, mora, it => { it = copy animal })
    } else {
      db.animals.put(number, animal)
    }
  }) is none

  expect broken_rule("rita", sample(), db => db.animals.put(number, forged))
    == "the book says who entered each animal, and when"
}

test "only its breeder makes, changes or withdraws an application" {
  rule = "only its breeder makes, changes or withdraws an application"
  expect broken_rule("bo", sample(), db => file(edit db, "bo", applied("bo"), "new")) is none
  expect broken_rule("bo", sample(), db => file(edit db, "ana", applied("bo"), "new")) == rule

  (user, step) = (each("ana", "bo", "rita"), each(Step.changed, Step.withdrawn))
  next = applied("ana").after(event(step, user))
  expect broken_rule(user, sample(), db => file(edit db, user, next))
    == (if user == "ana" { none } else { some(Text(rule)) })
  expect (broken_rule(user, sample(), db => file(edit db, "ana", next)) is none) == (user == "ana")
}

test "an application's history is only added to, in the name of whoever acts" {
  rule = "an application's history is only added to"
  forged = each(
    Application { ..applied("ana"), calf: paloma() },
    Application { calf: lucero(), latest: event(:changed, "ana") },
    applied("ana").after(event(:changed, "bo")),
    applied("ana").after(Event { step: :changed, by: "ana", at: noon - 1h }),
  )
  expect broken_rule("ana", sample(), db => file(edit db, "ana", forged)) == rule
  expect broken_rule("ana", sample(), db => db.applications.remove("lucero")) == rule
}

test "an application's history says what was done" {
  rule = "an application's history says what was done"
  first = Application { calf: lucero(), latest: event(each(Step.changed, Step.withdrawn), "ana") }
  expect broken_rule("ana", sample(), db => file(edit db, "ana", first, "new")) == rule

  step = each(Step.applied, Step.changed, Step.withdrawn)
  swapped = Application { ..applied("ana").after(event(step, "ana")), calf: paloma() }
  broken = broken_rule("ana", sample(), db => file(edit db, "ana", swapped))
  expect if step is :changed { broken is none } else { broken == rule }
}

// Admits Lucero as Rita would. Each test then spoils one thing.
fn admit(edit db: State, calf: Calf = lucero(), share: Str = "7/8") {
  admitted = applied("ana").after(event(:admitted("In order.", 5), "rita"))
  file(edit db, "ana", Application { ..admitted, calf })
  db.animals.put(5, Animal {
    particulars: calf.particulars,
    share: share_of(share),
    admission: Admission { sire: calf.sire, dam: calf.dam, application_id: "lucero" },
    entered_by: "rita",
    entered_at: noon,
  })
}

fn after_admission() -> State {
  var db = sample()
  admit(edit db)
  db
}

test "an animal stays in the book, as the founder or calf that it was" {
  origin = Admission { sire: pampero, dam: aurora, application_id: "another" }
  expect broken_rule("rita", after_admission(), db => match each(1, 2, 3, 4, 5) {
    1 => db.animals.remove(mora)
    2 => db.animals.remove(5)
    3 => correct(edit db, 5, calf => { calf.admission = none })
    4 => correct(edit db, 5, calf => { calf.admission = copy origin })
    else => correct(edit db, mora, cow => { cow.admission = copy origin })
  }) == "an animal stays in the book, as the founder or calf that it was"
}

test "a changed animal and its calves still fit their parents" {
  number = each(pampero, aurora, mora, 5)
  part = each("name", "tag", "estancia", "report", "share", "markers", "sex")
  broken = broken_rule("rita", after_admission(), db => {
    correct(edit db, number, animal => match part {
      "name" => animal.particulars.name = "Another"
      "tag" => animal.particulars.tag = "Another"
      "estancia" => animal.particulars.estancia = "Another"
      "report" => animal.particulars.lab_report = "Another"
      "share" => animal.share = share_of("1/2")
      "markers" => animal.particulars.profile = paloma().particulars.profile
      else => animal.particulars.sex = if animal.particulars.sex is :bull { :cow } else { :bull }
    })
  })

  rule = "a changed animal and its calves still fit their parents"
  is_allowed =
    number == mora or part is "name" | "tag" | "estancia" | "report" or (number, part) == (5, "sex")
  expect if is_allowed { broken is none } else { broken == rule }
}

test "a calf's new sire is on its record, and has to be 270 days older" {
  var before = after_admission(), twin = before.animal(pampero)
  (born, is_recorded) = (each("2020-12-14", "2020-12-15"), each(true, false))
  (twin.particulars.tag, twin.particulars.born) = ("Another", date(born))
  before.animals.put(6, twin)
  broken = broken_rule("rita", before, db => {
    correct(edit db, 5, calf => {
      calf.admission = Admission { sire: 6, dam: aurora, application_id: "lucero" }
    })

    if not is_recorded { db.corrections.remove((5, 0)) }
  })

  expect match (is_recorded, born) {
    (false, _) => broken == "every change to an animal is on its record"
    (true, "2020-12-15") => broken == no_short_gap
    else => broken is none
  }
}

test "nobody corrects a calf that they applied for" {
  var before = after_admission()
  file(edit before, "rita", contents(before.applications.get("lucero") else never))
  expect broken_rule("rita", before, db => {
    correct(edit db, 5, calf => { calf.particulars.name = "Another" })
  }) == "nobody corrects a calf that they applied for"
}

test "every change to an animal is on its record" {
  var before = sample()
  if each(false, true) {
    correct(edit before, mora, animal => { animal.share = share_of("1/4") })
  }

  is_renamed = each(false, true)
  expect broken_rule("rita", before, db => {
    _ = db.animals.update(mora, animal => {
      if is_renamed { animal.particulars.name = "Another" } else { animal.share = share_of("1") }
    })
  }) == "every change to an animal is on its record"
}

test "an animal's record is only added to, and says what was done" {
  var before = sample()
  correct(edit before, mora, animal => { animal.share = share_of("1/4") })
  slip =
    each("none", "erased", "rewritten", "by", "at", "size", "was", "now", "unchanged", "invented")
  broken = broken_rule("rita", before, db => {
    correct(edit db, mora, it => {
      it.share = share_of(if slip == "unchanged" { "1/4" } else { "1" })
    })

    var latest = db.corrections.get((mora, 1)) else never
    match slip {
      "erased" => db.corrections.remove((mora, 0))
      "rewritten" => db.corrections.put((mora, 0), latest)
      "invented" => db.corrections.put((mora, 2), latest)
      "by" => latest.by = "ana"
      "at" => latest.at = noon - 1h
      "size" => latest.book_size = 3
      "was" => latest.was.share = share_of("1/2")
      "now" => latest.now.share = share_of("1/2")
      else => {}
    }

    db.corrections.put((mora, 1), latest)
  })

  rule = "an animal's record is only added to, and says what was done"
  expect if slip == "none" { broken is none } else { broken == rule }
}

test "every new line of a record says why" {
  cause = each(Cause.unexplained, Cause.corrected("..."), Cause.corrected("ok\u{202e}"))
  expect broken_rule("rita", sample(), db => {
    correct(edit db, mora, animal => { animal.share = share_of("1/4") })
    _ = db.corrections.update((mora, 0), line => { line.cause = copy cause })
  }) == "every new line of a record says why"
}

// Halves Pampero's share as Rita would, and has Lucero's follow.
fn halve_sire(edit db: State) {
  correct(edit db, pampero, sire => { sire.share = share_of("1/2") })
  correct(edit db, 5, calf => { calf.share = share_of("5/8") })
  _ = db.corrections.update((5, 0), line => { line.cause = :followed(pampero) })
}

test "only a calf's share follows, even a registrar's own, and only from a new correction" {
  var before = after_admission()
  file(edit before, "rita", contents(before.applications.get("lucero") else never))
  slip = each("none", "ancestor", "renamed", "founder")
  broken = broken_rule("rita", before, db => {
    halve_sire(edit db)
    match slip {
      "ancestor" => _ = db.corrections.update((5, 0), line => { line.cause = :followed(aurora) })
      "renamed" => {
        _ = db.animals.update(5, calf => { calf.particulars.name = "Another" })
        _ = db.corrections.update((5, 0), line => { line.now.particulars.name = "Another" })
      }
      "founder" => {
        correct(edit db, mora, cow => { cow.share = share_of("1") })
        _ = db.corrections.update((mora, 0), line => { line.cause = :followed(pampero) })
      }
      else => {}
    }
  })

  expect if slip == "none" {
    broken is none
  } else {
    broken == "every new line of a record says why"
  }
}

test "an admitted application never changes" {
  admitted = contents(after_admission().applications.get("lucero") else never)
  (user, step) = each(("ana", Step.changed), ("ana", Step.withdrawn), ("rita", Step.refused("No.")))
  changed = admitted.after(event(step, user))
  expect broken_rule(user, after_admission(), db => file(edit db, "ana", changed))
    == "an admitted application never changes"
}

test "a registrar only decides on someone else's waiting application" {
  rule = "a registrar only decides on someone else's waiting application"
  refused = applied("ana").after(event(:refused("No."), "rita"))
  expect broken_rule("rita", sample(), db => file(edit db, "ana", refused)) is none
  expect broken_rule("rita", sample(), db => file(edit db, "bo", refused)) == rule
  altered = Application { ..refused, calf: paloma() }
  expect broken_rule("rita", sample(), db => file(edit db, "ana", altered)) == rule

  (user, breeder_id, previous) = each(
    ("bo", "ana", applied("ana")),
    ("rita", "rita", applied("rita")),
    ("rita", "ana", applied("ana").after(event(:withdrawn, "ana"))),
    ("rita", "ana", refused),
  )
  var before = sample()
  file(edit before, breeder_id, previous)
  decided = previous.after(event(:refused("No."), user))
  expect broken_rule(user, before, db => file(edit db, breeder_id, decided)) == rule
}

test "an admitted calf enters the book as it was applied for" {
  expect broken_rule("rita", sample(), db => admit(edit db)) is none
  expect broken_rule("rita", sample(), db => {
    admit(edit db)
    match each(1, 2, 3) {
      1 => db.animals.remove(5)
      2 => file(edit db, "ana", applied("ana"))
      else => _ = db.animals.update(5, animal => { animal.particulars.name = "Another" })
    }
  }) == "an admitted calf enters the book as it was applied for"
}

test "a calf's markers, share and birth fit its parents" {
  (calf, share) = each(
    (paloma(), "1/2"),
    (lucero(), "1"),
    (Calf { ..lucero(), sire: aurora, dam: pampero }, "7/8"),
    (Calf { ..lucero(), sire: 99 }, "7/8"),
  )
  var before = sample()
  file(edit before, "ana", Application { ..applied("ana"), calf })
  expect broken_rule("rita", before, db => admit(edit db, calf, share))
    == "a calf's markers, share and birth fit its parents"
}

// A change meets the rule on 270 days first, but the rows that a release starts on don't.
test "a calf that's as old as its dam doesn't fit its parents" {
  var premature = after_admission().animal(5)
  expect after_admission().fits_parents(premature)
  premature.particulars.born = date("2019-08-15")
  expect not after_admission().fits_parents(premature)
}

// Lucero was born on 2021-09-10, which is 270 days after 2020-12-14.
test "a calf is only admitted if its parents are 270 days older" {
  (parent, born) = (each(pampero, aurora), each("2020-12-14", "2020-12-15", "2021-09-10"))
  var before = sample()
  correct(edit before, parent, animal => { animal.particulars.born = date(born) })
  broken = broken_rule("rita", before, db => admit(edit db))
  expect if born == "2020-12-14" { broken is none } else { broken == no_short_gap }
}

const no_short_gap = "no change leaves a parent newly under 270 days older"

test "a short gap can stay in the book, but a correction can't make or move one" {
  var before = after_admission()
  if each(false, true) {
    correct(edit before, aurora, dam => { dam.particulars.born = date("2021-09-01") })
  }

  (number, born, is_allowed) = each(
    (pampero, "2020-12-14", true),
    (pampero, "2020-12-15", false),
    (aurora, "2020-12-14", true),
    (aurora, "2020-12-15", false),
    (5, "2020-05-10", false),
    (5, "2022-05-29", true),
  )
  broken = broken_rule("rita", before, db => {
    correct(edit db, number, animal => { animal.particulars.born = date(born) })
  })

  expect if is_allowed { broken is none } else { broken == no_short_gap }
}

test "every new name and reason can be read" {
  text = each("Ñandú 3", "\u{3164}", "ok\u{202e}", "a\nb")
  place =
    each("person", "refusal", "admission", "founder", "correction", "calf", "application", "change")
  var particulars = lucero().particulars
  match each("name", "estancia", "report") {
    "name" => particulars.name = Name.of(text) else never
    "estancia" => particulars.estancia = Name.of(text) else never
    else => particulars.lab_report = LabReport.of(text) else never
  }

  (calf, reason) = (Calf { ..lucero(), particulars }, Reason.of(text) else never)
  before = if place == "calf" { after_admission() } else { sample() }
  broken = broken_rule(if place == "change" { "ana" } else { "rita" }, before, db => match place {
    "person" => db.names.put("ana", UserName.of(text) else never)
    "refusal" => file(edit db, "ana", applied("ana").after(event(:refused(reason), "rita")))
    "admission" => {
      admit(edit db)
      file(edit db, "ana", applied("ana").after(event(:admitted(reason, 5), "rita")))
    }
    "founder" => db.animals.put(5, Animal { ..db.animal(mora), particulars })
    "correction" => correct(edit db, mora, animal => { animal.particulars = particulars })
    "calf" => correct(edit db, 5, animal => { animal.particulars = particulars })
    "application" => file(edit db, "rita", Application { ..applied("rita"), calf }, "new")
    else =>
      file(edit db, "ana", Application { ..applied("ana").after(event(:changed, "ana")), calf })
  })

  is_allowed = text == "Ñandú 3" or (text == "a\nb" and place is "refusal" | "admission")
  expect if is_allowed { broken is none } else { broken == "every new name and reason can be read" }
}

test "no breeder saves applications or changes without end" {
  rule = "no breeder saves applications or changes without end"
  expect broken_rule("ana", with_backlog(1_999), db => file(edit db, "ana", applied("ana"))) is none
  expect broken_rule("ana", with_backlog(2_000), db => file(edit db, "ana", applied("ana"))) == rule

  steps = each(99, 100)
  var before = sample(), long = applied("ana")
  for _ in 1..steps { long = long.after(event(:changed, "ana")) }
  file(edit before, "ana", long)
  broken =
    broken_rule("ana", before, db => file(edit db, "ana", long.after(event(:changed, "ana"))))
  expect if steps == 99 { broken is none } else { broken == rule }
}
