// A herd book in two plain lists, written from NOTES.md. long_run.tests compares the server with
// it, so it mustn't call any of the server's own checks or arithmetic.
import ../share/applying { Calf, Reason, Status, Step }
import ../share/cattle { Particulars, Sex }
import ../share/markers { Pair, Profile }
import ./changes { Change }
import ./herd { date }

pub table Person | is_registrar: Bool {
  ana            | false
  bo             | false
  rita           | true
  admin          | true
}

pub type Answer = done | not_found | forbidden | invalid | out_of_date

// Shares are counted in parts of this, which can be halved more often than a run has generations.
pub const whole = 3 * (1 << 50)

pub data Beast {
  particulars: Particulars,
  share: Int,
  parents: (Int, Int)? = none,
  entered_by: Person = :admin,
  breeder: Person? = none,
}

// `corrected` is the animal that the correction was of, which may be an ancestor.
pub data Amendment {
  number: Int,
  was: Beast,
  now: Beast,
  by: Person,
  at: Moment,
  reason: Reason,
  corrected: Int,
}

pub data Line { step: Step, by: Person, at: Moment }

pub data Case {
  breeder: Person,
  calf: Calf,
  status: Status,
  steps: List<Line>,
  book_when_admitted: List<Beast>? = none,
}

pub fn Case.updated(self) -> Moment { (@steps.last() else never).at }

// An animal's number is its place in `book`, counting from 1. A case is named by its index.
pub data Register {
  book: List<Beast>,
  cases: List<Case> = [],
  amendments: List<Amendment> = [],
  now: Moment = Moment.epoch(),
}

pub fn Register.beast(self, number: Int) -> Beast { @book[number - 1] }

// The book that a case is shown against.
pub fn Register.as_seen_by(self, case: Case) -> Register {
  Register { book: case.book_when_admitted else @book }
}

pub fn Register.changed_animal(self, case: Case) -> Int? {
  number = (try case.book_when_admitted).size + 1
  if @amendments.any(it => it.number == number) { number } else { none }
}

pub fn Register.apply(edit self, who: Person, calf: Calf) -> Answer {
  if not @is_valid(who, calf, none) { return :invalid }
  @cases.push(Case { breeder: who, calf, status: :waiting, steps: [] })
  @add_step(@cases.size - 1, who, :applied, :waiting)
}

pub fn Register.change(edit self, who: Person, at: Int, calf: Calf, is_stale: Bool) -> Answer {
  case = copy @cases[at]
  if who != case.breeder {
    return if who.is_registrar { :forbidden } else { :not_found }
  }

  if case.status is :admitted { return :forbidden }
  if is_stale { return :out_of_date }
  if case.status is :waiting and calf == case.calf { return :done }
  if not @is_valid(who, calf, at) { return :invalid }
  @cases[at].calf = calf
  @add_step(at, who, :changed, :waiting)
}

pub fn Register.withdraw(edit self, who: Person, at: Int, is_stale: Bool) -> Answer {
  case = copy @cases[at]
  if who != case.breeder {
    return if who.is_registrar { :forbidden } else { :not_found }
  }

  if case.status is :admitted | :withdrawn { return :forbidden }
  if is_stale { return :out_of_date }
  @add_step(at, who, :withdrawn, :withdrawn)
}

pub fn Register.refuse(edit self, who: Person, at: Int, reason: Reason, is_stale: Bool) -> Answer {
  if @bar_to_deciding(who, at, is_stale) is some(answer) { return answer }
  @add_step(at, who, :refused(reason), :refused)
}

pub fn Register.admit(edit self, who: Person, at: Int, reason: Reason, is_stale: Bool) -> Answer {
  if @bar_to_deciding(who, at, is_stale) is some(answer) { return answer }
  calf = copy @cases[at].calf
  if not @is_admissible(calf) { return :invalid }
  share = @share_of(calf)
  @cases[at].book_when_admitted = copy @book
  @book.push(Beast {
    particulars: calf.particulars,
    share,
    parents: (calf.sire, calf.dam),
    entered_by: who,
    breeder: @cases[at].breeder,
  })

  @add_step(at, who, :admitted(reason, @book.size), :admitted)
}

pub fn Register.enter(edit self, who: Person, founder: Beast) -> Answer {
  if not who.is_registrar { return :forbidden }
  if not @may_be_in_book(founder.particulars, none) { return :invalid }
  @book.push(Beast { ..founder, entered_by: who })
  :done
}

pub fn Register.correct(edit self, who: Person, number: Int, now: Beast, reason: Reason) -> Answer {
  was = @beast(number)
  if not who.is_registrar or was.breeder == who { return :forbidden }
  if not @may_be_in_book(now.particulars, number) { return :invalid }

  if not @misfits(number, now).is_empty() { return :invalid }

  var after = copy self
  after.book[number - 1] = now
  for i, old_beast in copy @book {
    beast = Beast { ..after.book[i], share: after.share_from_founders(i + 1) }
    if beast == old_beast { continue }
    @book[i] = beast
    @amendments.push(Amendment {
      number: i + 1,
      was: old_beast,
      now: beast,
      by: who,
      at: @now,
      reason,
      corrected: number,
    })
  }

  :done
}

// The animals that a correction's refusal names, starting with the corrected one.
pub fn Register.misfits(self, number: Int, now: Beast) -> List<Int> {
  var after = copy self, found = List<Int>()
  after.book[number - 1] = now
  for i, beast in after.book {
    (sire, dam) = beast.parents else continue
    calf = Calf { particulars: beast.particulars, sire, dam }
    if not (after.has_parents(calf) and after.markers_fit(calf)) { found.push(i + 1) }
  }

  found.sorted_by(misfit => misfit != number)
}

fn Register.share_from_founders(self, number: Int) -> Int {
  (sire, dam) = @beast(number).parents else return @beast(number).share
  (@share_from_founders(sire) + @share_from_founders(dam)) / 2
}

pub fn Register.calves_of(self, number: Int) -> List<Int> {
  List.filled_by(@book.size, i => i + 1).filter(calf => {
    @beast(calf).parents is some((sire, dam)) and (sire == number or dam == number)
  })
}

pub fn Register.tree(self, number: Int, place: Int) -> List<(Int, Int)> {
  if place >= 16 { return [] }
  (sire, dam) = @beast(number).parents else return [(place, number)]
  [(place, number)] + @tree(sire, 2 * place) + @tree(dam, 2 * place + 1)
}

pub fn Register.share_of(self, calf: Calf) -> Int {
  (@beast(calf.sire).share + @beast(calf.dam).share) / 2
}

pub fn Register.markers_fit(self, calf: Calf) -> Bool { @failing_markers(calf).is_empty() }

const marker_labels: [Str] = ["BM1824", "BM2113", "ETH10", "ETH225", "INRA23", "TGLA227"]

pub fn Register.failing_markers(self, calf: Calf) -> List<Text> {
  bull = pairs(@beast(calf.sire).particulars.profile)
  cow = pairs(@beast(calf.dam).particulars.profile)
  var failing = List<Text>()
  for i, pair in pairs(calf.particulars.profile) {
    possible = values(bull[i]).flat_map(a => values(cow[i]).map(b => (min(a, b), max(a, b))))
    if not possible.has((min(pair.first, pair.second), max(pair.first, pair.second))) {
      failing.push(marker_labels[i])
    }
  }

  failing
}

// The cases that this person sees waiting on an animal's page, starting with the oldest.
pub fn Register.waiting_on_page(self, who: Person, number: Int) -> List<Int> {
  listed = List.filled_by(@cases.size, at => at).filter(at => {
    case = @cases[at]
    case.status is :waiting
      and [case.calf.sire, case.calf.dam].has(number)
      and (who.is_registrar or case.breeder == who)
  })

  listed.sorted_by(at => @cases[at].updated())
}

pub fn Register.is_admissible(self, calf: Calf) -> Bool {
  @has_parents(calf) and @markers_fit(calf) and @may_be_in_book(calf.particulars, none)
}

// The flags that say what part a breeder had in the parents' entries.
pub fn Register.flags_on_breeder(self, case: Case) -> List<Text> {
  var flags = List<Text>()
  if case.status is :admitted { return flags }
  for number in [case.calf.sire, case.calf.dam] {
    parent = @beast(number)
    name = "{parent.particulars.name} (HB {number.zero_pad(4)})"
    if parent.parents is none and parent.entered_by == case.breeder {
      flags.push("Its breeder entered {name} as a founder.")
    }

    var touched = Set<Text>()
    for it in @amendments {
      if it.number != number or it.by != case.breeder { continue }
      if it.corrected != number {
        touched.add("ancestor")
        continue
      }

      if it.was.parents?.0 != it.now.parents?.0 { touched.add("sire") }
      if it.was.parents?.1 != it.now.parents?.1 { touched.add("dam") }
      if it.was.particulars.sex != it.now.particulars.sex { touched.add("sex") }
      if it.was.particulars.born != it.now.particulars.born { touched.add("birth date") }
      if it.was.particulars.profile != it.now.particulars.profile { touched.add("markers") }
      if it.was.share != it.now.share { touched.add("share") }
    }

    which =
      ["sex", "birth date", "markers", "sire", "dam", "share"].filter(word => touched.has(word))
    if not which.is_empty() {
      flags.push("Its breeder corrected {name}: {which.join(", ")}.")
    }

    if touched.has("ancestor") {
      flags.push("Its breeder changed the share of {name}, by correcting an ancestor.")
    }
  }

  flags
}

pub fn Register.bar_to_deciding(self, who: Person, at: Int, is_stale: Bool) -> Answer? {
  case = @cases[at]
  if who == case.breeder { return :forbidden }
  if not who.is_registrar { return :not_found }
  if case.status is not :waiting { return :forbidden }
  if is_stale { :out_of_date } else { none }
}

fn Register.add_step(edit self, at: Int, who: Person, step: Step, status: Status) -> Answer {
  @cases[at].steps.push(Line { step, by: who, at: @now })
  @cases[at].status = status
  :done
}

fn Register.is_valid(self, who: Person, calf: Calf, own_index: Int?) -> Bool {
  for at, other in @cases {
    is_rival = own_index != at and other.breeder == who and other.status is :waiting | :refused
    if is_rival and have_one_tag(other.calf.particulars, calf.particulars) { return false }
  }

  @has_parents(calf) and @may_be_in_book(calf.particulars, none)
}

fn Register.has_parents(self, calf: Calf) -> Bool {
  [(calf.sire, Sex.bull), (calf.dam, Sex.cow)].all(((number, sex)) => {
    @book.get(number - 1) is some(parent)
      and parent.particulars.sex == sex
      and parent.particulars.born.plus_days(270) is some(earliest)
      and earliest <= calf.particulars.born
  })
}

// A scene starts on this date, and a run is over in minutes.
fn Register.may_be_in_book(self, animal: Particulars, own_number: Int?) -> Bool {
  for i, other in @book {
    if own_number != i + 1 and have_one_tag(other.particulars, animal) { return false }
  }

  animal.born <= date("2027-03-01")
}

fn have_one_tag(a: Particulars, b: Particulars) -> Bool {
  a.tag.bytes
    .filter(byte => byte >= '0')
    .equals_no_case_ascii(b.tag.bytes.filter(byte => byte >= '0'))
}

pub fn Register.changes(self, was: Beast, now: Beast) -> List<Change> {
  (a, b) = (was.particulars, now.particulars)
  var all: List<Change> = [
    in_words("Name", a.name, b.name),
    in_words("Ear tag", a.tag, b.tag),
    in_words("Sex", a.sex.label, b.sex.label),
    Change { label: "Born", was: :date(a.born), now: :date(b.born) },
    in_words("Estancia", a.estancia, b.estancia),
    in_words("Lab report", a.lab_report, b.lab_report),
    in_words("Sire", @title(was.parents?.0), @title(now.parents?.0)),
    in_words("Dam", @title(was.parents?.1), @title(now.parents?.1)),
    in_words("Share of the breed", fraction(was.share), fraction(now.share)),
  ]
  for i, label in marker_labels {
    (first, second) = (pairs(a.profile)[i], pairs(b.profile)[i])
    all.push(in_words(label, "{first.first}/{first.second}", "{second.first}/{second.second}"))
  }

  all.filter(it => it.was != it.now)
}

pub fn Register.title(self, animal: Int?) -> Text {
  number = animal else return ""
  "{@beast(number).particulars.name} (HB {number.zero_pad(4)})"
}

fn in_words(label: Str, was: Str, now: Str) -> Change {
  Change { label, was: :text(was), now: :text(now) }
}

pub fn pairs(profile: Profile) -> List<Pair> {
  Profile { bm1824, bm2113, eth10, eth225, inra23, tgla227 } = profile
  [bm1824, bm2113, eth10, eth225, inra23, tgla227]
}

pub fn values(pair: Pair) -> List<Int> { [pair.first, pair.second] }

// Writes a share in its lowest terms, as in "7/8" or "1".
pub fn fraction(share: Int) -> Text {
  var top = share, bottom = whole
  for factor in [2, 3] {
    while top % factor == 0 and bottom % factor == 0 {
      top /= factor
      bottom /= factor
    }
  }

  if bottom == 1 { "{top}" } else { "{top}/{bottom}" }
}
