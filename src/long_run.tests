// Two breeders and two registrars take a long run of drawn steps, on the real server and on the
// register in model.tests. Each step has to get the same answer from both, and leave everyone
// seeing the same.
import calls { CallError, Edit, ExportCall, Seen }
import random { Rng }
import extra/data_table { Query }
import server/scenarios { TestClient, power_loss, start, wait }
import ../share/applying { Calf, Reason, Tray }
import ../share/cattle { Particulars, Sex }
import ./account { joined, signed_in }
import ./applications { case_file }
import ./case_files { CaseFile }
import ./corrections { Proposal, Version, saving }
import ./decisions
import ./desk
import ./founders { Founder }
import ./herd { animal, founding_herd }
import ./main { play_with_herd }
import ./model { Amendment, Answer, Beast, Case, Person, Register, whole }
import ./pedigree { AnimalPage }
import ./people { invited }
import ./state { Mating }
import ./waiting_calves

with scenarios

test "the server agrees with a plain register" (seed: u32) {
  set_time_limit(5m)
  play_with_herd(() => { _ = run_steps(seed, 60) })
}

// The test above would pass if nearly every step that it drew were refused.
test "a long run meets every answer to every kind of step, and breeds several generations" {
  set_time_limit(5m)
  play_with_herd(() => {
    run = run_steps(1, 800)
    for move in Move.all {
      expect Answer.all.filter(answer => run.met.has((move, answer))) == move.answers
    }

    flags = run.register.cases.flat_map(case => run.register.flags_on_breeder(case))
    expect ["entered", "corrected", "ancestor"].all(word => flags.any(flag => flag.contains(word)))

    expect run.register.amendments.any(it => it.number != it.corrected)
    expect run.register.amendments.any(it => it.was.parents != it.now.parents)

    numbers = List.filled_by(run.register.book.size, i => i + 1)
    expect numbers.any(number => run.register.tree(number, 1).any(((place, _)) => place >= 8))
  })
}

table Move | weight: F64 | answers: [Answer] {
  apply    | 5.0         | [:done, :invalid]
  change   | 4.0         | [:done, :not_found, :forbidden, :invalid, :out_of_date]
  withdraw | 2.0         | [:done, :not_found, :forbidden, :out_of_date]
  admit    | 6.0         | [:done, :not_found, :forbidden, :invalid, :out_of_date]
  refuse   | 2.0         | [:done, :not_found, :forbidden, :out_of_date]
  enter    | 1.0         | [:done, :forbidden, :invalid]
  correct  | 4.0         | [:done, :forbidden, :invalid]
}

// An application as it was read, with what the register then had for it.
data Reading { file: CaseFile, step_count: Int, calf: Calf, parents: (Beast, Beast) }

data Run {
  rng: Rng,
  clients: List<TestClient>,  // by Person
  register: Register,
  ids: List<Text> = [],
  first_readings: List<Reading> = [],
  met: Set<(Move, Answer)> = Set(),
}

fn run_steps(seed: u32, count: Int) -> Run {
  book = founding_herd().map(founder => {
    (top, bottom) = founder.share.cut('/')
    share = whole * (top.to_int() else never) / (bottom?.to_int() else 1)
    Beast { particulars: founder.particulars, share }
  })

  var run = Run {
    rng: random.new(seed),
    clients: [joined("ana"), joined("bo"), invited("rita", :registrar).0, signed_in("admin")],
    register: Register { book },
  }

  for _ in 0..count {
    run.take_step()
    if run.rng.chance(0.02) {
      power_loss()
      start([])
    }

    wait(1s)
    run.compare_desk(run.anyone(), run.rng.choice(Tray.all) else never)
  }

  for who in Person.all { run.compare_desk(who, :everything) }
  for at in 0..run.ids.size { run.compare_case(at) }
  for number in 1..=run.register.book.size {
    run.compare_animal(number)
    for who in Person.all { run.compare_waiting(who, number) }
  }

  run
}

// ## Taking a step

fn Run.take_step(edit self) {
  @register.now = Moment.checked_from_ms(Clock.now().ms()) else never  // as the store keeps it
  drawn = Move.all[@rng.weighted(Move.all.map(move => move.weight)) else never]
  move = if @ids.is_empty() { Move.apply } else { drawn }
  (expected, answer) = match move {
    :apply => @apply()
    :enter => @enter()
    :correct => @correct()
    else => @act_on_case(move)
  }

  expect (move, answer) == (move, expected)
  @met.add((move, answer))
}

fn Run.apply(edit self) -> (Answer, Answer) {
  (who, calf) = (@anyone(), @draw_calf())
  expected = @register.apply(who, calf)
  id = @client(who).send(Server.applications.apply(calf)) catch e {
    return (expected, answer_for(e))
  }

  if expected is :done {
    @ids.push(id)
    @first_readings.push(@read(@ids.size - 1))
    @compare_case(@ids.size - 1)
  }

  (expected, :done)
}

// This is usually the right person acting on a recent application that they've just read.
fn Run.act_on_case(edit self, move: Move) -> (Answer, Answer) {
  at = @ids.size - 1 - @rng.below(if @rng.chance(0.8) { min(3, @ids.size) } else { @ids.size })
  breeder = @register.cases[at].breeder
  who = if @rng.chance(0.25) {
    @anyone()
  } else if move is :change | :withdraw {
    breeder
  } else {
    @a_registrar()
  }

  now = @read(at)
  seen = if @rng.chance(0.6) { copy @first_readings[at] } else { copy now }
  has_moved = seen.step_count != now.step_count
  evidence = seen.file.evidence
  is_stale =
    has_moved or seen.parents != now.parents or evidence.cautions != now.file.evidence.cautions
  reason: Reason = "Reason {@rng.below(1000)}"
  client = @client(who)

  answers = match move {
    :change => {
      calf = if @rng.chance(0.3) { copy now.calf } else { @draw_calf() }
      expected = @register.change(who, at, calf, has_moved)
      (revision, change) = (Seen.of(evidence.version.revision), Edit.of(seen.calf, calf))
      (expected, ask(client, Server.applications.change(@ids[at], revision, change)))
    }
    :withdraw => {
      expected = @register.withdraw(who, at, has_moved)
      (expected, ask(client, Server.applications.withdraw(Seen.of(evidence.version))))
    }
    :admit => {
      expected = @register.admit(who, at, reason, is_stale)
      (expected, ask(client, Server.decisions.admit(Seen.of(evidence), reason)))
    }
    else => {
      expected = @register.refuse(who, at, reason, is_stale)
      (expected, ask(client, Server.decisions.refuse(Seen.of(evidence), reason)))
    }
  }

  if answers.0 == answers.1 {
    @compare_case(at)
    for parent in [now.calf.sire, now.calf.dam] { @compare_waiting(who, parent) }
  }

  answers
}

fn Run.enter(edit self) -> (Answer, Answer) {
  who = if @rng.chance(0.25) { @anyone() } else { @a_registrar() }
  founder = @draw_founder()
  (@register.enter(who, founder), ask(@client(who), Server.founders.enter(typed(founder))))
}

fn Run.correct(edit self) -> (Answer, Answer) {
  who = if @rng.chance(0.25) { @anyone() } else { @a_registrar() }
  number = @rng.between(1, @register.book.size)
  (was, other) = (@register.beast(number), @draw_founder())
  var now = copy was
  match @rng.below(9) {
    0 | 7 | 8 => match was.parents {
      none => now.share = other.share
      some(parents) => now.parents = @draw_other_parents(was, parents)
    }
    1 => now.particulars.sex = other.particulars.sex
    2 => now.particulars.born = other.particulars.born
    3 => now.particulars.profile = other.particulars.profile
    4 => now.particulars.tag = other.particulars.tag
    5 => now.particulars.name = other.particulars.name
    else => now.particulars.lab_report = other.particulars.lab_report
  }

  reason: Reason = "Reason {@rng.below(1000)}"
  recorded = @register.amendments.size
  expected = @register.correct(who, number, now, reason)
  version = Version { number, revision: @read_animal(number).corrections.size }
  share = if now.parents is none { some(typed(now).share) } else { none }
  proposal = Proposal {
    particulars: now.particulars,
    share,
    parents: now.parents.map(((sire, dam)) => Mating { sire, dam }),
  }

  preview = @client(who).send(Server.corrections.preview(version, proposal)) catch e {
    return (expected, answer_for(e))
  }

  followed = @register.amendments[recorded..].filter(it => it.number != number)
  expect preview.changes == @register.changes(was, @register.beast(number))
  expect preview.follower_count == followed.size
  expect preview.first_followers.map(it => (it.number, it.was.fraction(), it.now.fraction()))
    == followed[..min(20, followed.size)].map(
      it => (it.number, model.fraction(it.was.share), model.fraction(it.now.share))
    )
  (expected, ask(@client(who), saving(preview, reason)))
}

fn typed(founder: Beast) -> Founder {
  Founder { particulars: founder.particulars, share: model.fraction(founder.share) }
}

fn ask<T: Owned>(client: TestClient, call: ExportCall<T>) -> Answer {
  _ = client.send(call) catch e { return answer_for(e) }
  :done
}

fn answer_for(error: CallError) -> Answer {
  if error.code == "changed_elsewhere" { return :out_of_date }
  match error.kind {
    :not_found => :not_found
    :forbidden => :forbidden
    :invalid => :invalid
    else => panic("the server broke: {error}")
  }
}

fn Run.client(self, who: Person) -> TestClient { @clients[Int(who)] }

fn Run.read(self, at: Int) -> Reading {
  Case { calf, steps, .. } = @register.cases[at]
  Reading {
    file: case_file(@client(:admin), @ids[at]),
    step_count: steps.size,
    calf,
    parents: (@register.beast(calf.sire), @register.beast(calf.dam)),
  }
}

fn Run.read_animal(self, number: Int) -> AnimalPage {
  @client(:ana).send(Server.pedigree.page(number))
}

// ## Drawing people and animals

fn Run.anyone(edit self) -> Person { @rng.choice(Person.all) else never }

fn Run.a_registrar(edit self) -> Person {
  if @rng.chance(0.5) { :rita } else { :admin }
}

// Most calves are true to their parents, and the rest have one thing wrong.
fn Run.draw_calf(edit self) -> Calf {
  (sire, dam) = (@draw_parent(:bull), @draw_parent(:cow))
  (bull, cow) = (@register.beast(sire).particulars, @register.beast(dam).particulars)
  var results = List<Text>()
  for i, pair in model.pairs(bull.profile) {
    var inherited = [pair, model.pairs(cow.profile)[i]].map(it => model.values(it)[@rng.below(2)])
    if @rng.chance(0.03) { inherited = model.values(pair) }
    @rng.shuffle(edit inherited)
    results.push("{inherited[0]}/{inherited[1]}")
  }

  younger = if bull.born < cow.born { cow.born } else { bull.born }
  born = younger.plus_days(
    @rng.choice([0, 1, 269, 270, 270, 270, 270, 270, 271, 271, 300, 300, 300, 600]) else never
  ) else never
  particulars = @draw_particulars("{born}", results.join(" "))
  Calf { particulars, sire: if @rng.chance(0.02) { 999 } else { sire }, dam }
}

// One parent changes, if possible to an animal whose markers fit.
fn Run.draw_other_parents(edit self, calf: Beast, parents: (Int, Int)) -> (Int, Int) {
  numbers = List.filled_by(@register.book.size, i => i + 1)
  others = numbers.flat_map(it => [(it, parents.1), (parents.0, it)]).filter(it => it != parents)
  fitting = others.filter(((sire, dam)) => {
    @register.markers_fit(Calf { particulars: calf.particulars, sire, dam })
  })

  @rng.choice(if fitting.is_empty() { others } else { fitting }) else never
}

// Newer animals are likelier, so that pedigrees grow deep, unless their calves would be unborn.
fn Run.draw_parent(edit self, sex: Sex) -> Int {
  for i, beast in reverse @register.book {
    is_suitable = beast.particulars.sex == sex and beast.particulars.born.year < 2026
    if @rng.chance(if is_suitable { 0.4 } else { 0.02 }) { return i + 1 }
  }

  Int(sex) + 1
}

fn Run.draw_founder(edit self) -> Beast {
  born =
    @rng.choice(["2015-05-05", "2016-02-29", "2020-01-01", "2027-03-01", "2027-03-02"]) else never
  var results = List<Text>()
  for _ in 0..6 { results.push("{@rng.between(1, 3)}/{@rng.between(1, 3)}") }
  Beast {
    particulars: @draw_particulars(born, results.join(" ")),
    share: whole / 24 * @rng.between(0, 24),
  }
}

// Tags come from a small range that moves on as the book grows, so they often clash.
fn Run.draw_particulars(edit self, born: Str, results: Str) -> Particulars {
  spelling = @rng.choice(["T ", "t", "T-"]) else never
  tag = "{spelling}{@register.book.size * 3 + @rng.below(8)}"
  drawn = animal("Calf {@rng.below(1000)}", tag, @rng.choice(Sex.all) else never, born, results)
  Particulars { ..drawn, estancia: "Estancia {@rng.below(1000)}" }
}

// ## Comparing what people see

fn Run.compare_desk(self, who: Person, tray: Tray) {
  cases = @register.cases
  visible =
    List.filled_by(cases.size, at => at).filter(at => who.is_registrar or cases[at].breeder == who)
  oldest_first = visible.sorted_by(at => cases[at].updated())
  var listed = oldest_first.filter(at => is_in(tray, cases[at]))
  if tray is not :waiting { listed.reverse() }
  listed.truncate(10)

  desk = @client(who).send(Server.desk.list(tray, Query { page_size: 10 }))
  expect desk.page.rows.map(row => row.id) == listed.map(at => @ids[at])
  for i, row in desk.page.rows {
    case = cases[listed[i]]
    expect row.status == case.status and row.breeder.lower_ascii() == case.breeder.name
    book = @register.as_seen_by(case)
    expect row.changed_animal == @register.changed_animal(case)
    expect row.passes == book.markers_fit(case.calf)
    expect row.share.fraction() == model.fraction(book.share_of(case.calf))
  }

  for counted in desk.counts {
    expect counted.count == visible.count(at => is_in(counted.tray, cases[at]))
  }

  longest_waiting =
    oldest_first.first_where(at => @register.bar_to_deciding(who, at, false) is none)
  expect @client(who).send(Server.desk.next_to_decide()) == longest_waiting.map(at => @ids[at])
  newest = cases.last_where(case => case.breeder == who)
  expect @client(who).send(Server.applications.usual_estancia())
    == (newest?.calf.particulars.estancia else "")
}

fn is_in(tray: Tray, case: Case) -> Bool { tray is :everything or case.status.name == tray.name }

fn Run.compare_case(self, at: Int) {
  case = @register.cases[at]
  for who in Person.all {
    if who != case.breeder and not who.is_registrar {
      expect case_file(@client(who), @ids[at]) fails e and e.kind is :not_found
      continue
    }

    file = case_file(@client(who), @ids[at])
    expect file.calf == case.calf and file.status == case.status
    expect file.history.map(line => (line.step, line.by.lower_ascii()))
      == case.steps.map(line => (line.step, Text(line.by.name)))
    for i, line in case.steps { expect line.at <= file.history[i].at < line.at + 1s }
    expect file.breeder.lower_ascii() == case.breeder.name
    expect (file.obstacle is none)
      == (case.status is :admitted or @register.is_admissible(case.calf))
    expect file.evidence.cautions.filter(flag => flag.starts_with("Its breeder"))
      == @register.flags_on_breeder(case)
    expect file.has_changed == (@register.changed_animal(case) is not none)
    book = @register.as_seen_by(case)
    for parent in [file.evidence.sire, file.evidence.dam] {
      expect parent.particulars == book.beast(parent.number).particulars
      expect parent.share.fraction() == model.fraction(book.beast(parent.number).share)
    }

    expect file.ancestors.map(it => (it.place, it.animal.number))
      == (book.tree(case.calf.sire, 2) + book.tree(case.calf.dam, 3)).sorted()
    expect file.may_decide == (@register.bar_to_deciding(who, at, false) is none)
    expect file.may_withdraw == (who == case.breeder and case.status is :waiting | :refused)
    expect (file.change_refusal is none) == (who == case.breeder and case.status is not :admitted)
  }
}

fn Run.compare_animal(self, number: Int) {
  (beast, page) = (@register.beast(number), @read_animal(number))
  expect page.entry.particulars == beast.particulars
  expect page.entry.share.fraction() == model.fraction(beast.share)
  expect page.entered_by.lower_ascii() == beast.entered_by.name
  expect page.calves.map(calf => calf.number) == @register.calves_of(number)
  expect page.ancestors.map(it => (it.place, it.animal.number))
    == @register.tree(number, 1).sorted()[1..]

  amendments = @register.amendments.filter(it => it.number == number)
  expect page.corrections.size == amendments.size
  for i, line in page.corrections {
    Amendment { was, now, by, at, reason, corrected, .. } = amendments[i]
    expect line.reason == if corrected == number { some(Text(reason)) } else { none }
    expect line.ancestor?.number == if corrected == number { none } else { some(corrected) }
    expect line.by.lower_ascii() == by.name and at <= line.at < at + 1s
    expect line.changes == @register.changes(was, now)
  }
}

fn Run.compare_waiting(self, who: Person, number: Int) {
  listed = @register.waiting_on_page(who, number)
  waiting = @client(who).send(Server.waiting_calves.list(number))
  expect waiting.count == listed.size
  expect waiting.first.map(row => row.id) == listed[..min(20, listed.size)].map(at => @ids[at])
  for i, row in waiting.first {
    Case { calf, breeder, .. } = @register.cases[listed[i]]
    Particulars { name, tag, born, .. } = calf.particulars
    expect row.name == name and row.tag == tag and row.born == born
    expect row.other_parent
      == @register.title([calf.sire, calf.dam].first_where(it => it != number))
    expect row.breeder.lower_ascii() == breeder.name
    expect row.failing.map(marker => Text(marker.label)) == @register.failing_markers(calf)
  }
}
