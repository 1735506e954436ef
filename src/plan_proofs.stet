// Proves that carrying out a plan keeps the store's rules. Nothing runs this code.
part of plans

// ## What callers rely on

pub spec fn Plan.suits(self, db: State) -> Bool {
  opaque

  db.animals.row(@number) is some(saved)
    and (@details.parents is none) == (saved.admission is none)
    and is_trial(db, @alone, @number, @details)
    and family.fits(db, @alone, @number)
    and descent.are_new(db, @number, @shares)
    and if db.is_sound() { descent.are_settled(@alone, @number, @shares) }
}

// Whether nothing but its share has changed in any other animal.
pub spec fn keeps_all_but_shares(before: State, after: State, number: Int) -> Bool {
  every other: Int {
    other == number or match (before.animals.row(other), after.animals.row(other)) {
      (some(was), some(now)) => now == Animal { ..was, share: now.share }
      (none, none) => true
      else => false
    }
  }
}

spec fn records_every_change(before: State, after: State, number: Int) -> Bool {
  every other: Int {
    (other != number and after.animals.row(other) == before.animals.row(other))
      or has_new_line(before, after, other)
  }
}

spec fn has_new_line(before: State, after: State, number: Int) -> Bool {
  place = before.corrections.count_in(:under(number))
  0 <= place <= 1 << 50
    and before.corrections.row((number, place)) is none
    and after.corrections.row((number, place)) is not none
}

spec fn adds_only_true_lines(
  before: State,
  after: State,
  tx: Tx,
  number: Int,
  reason: Reason,
) -> Bool {
  every key: (Int, Int) {
    after.corrections.row(key) == before.corrections.row(key)
      or (before.corrections.row(key) is none
        and after.corrections.row(key) is some(line)
        and key.1 == before.corrections.count_in(:under(key.0))
        and (key.0 == number or line.was.parents is not none)
        and after.animals.row(key.0)?.details() == line.now
        and line.was != line.now
        and is_line_of(before, tx, number, reason, key.0, line))
  }
}

spec fn is_line_of(
  db: State,
  tx: Tx,
  number: Int,
  reason: Reason,
  other: Int,
  line: Correction,
) -> Bool {
  db.animals.row(other)?.details() == line.was
    and line.by == tx.user_id
    and line.at == tx.now
    and line.book_size == db.animals.size()
    and if other == number {
      line.cause == :corrected(reason)
    } else {
      line.cause == :followed(number) and line.now == Details { ..line.was, share: line.now.share }
    }
}

// ## The steps in between

spec fn is_trial(before: State, alone: State, number: Int, details: Details) -> Bool {
  alone.animals.differs_only_at(before.animals, number)
    and before.animals.row(number) is some(was)
    and alone.animals.row(number) == was.with_details(details)
}

spec fn Plan.has_lines(
  self,
  db: State,
  tx: Tx,
  reason: Reason,
  lines: Map<Int, Correction>,
) -> Bool {
  (every other: Int { lines.has(other) == (other == @number or @shares.has(other)) })
    and every other, line in lines { @has_line(db, tx, reason, other, line) }
}

spec fn Plan.has_line(
  self,
  db: State,
  tx: Tx,
  reason: Reason,
  other: Int,
  line: Correction,
) -> Bool {
  is_line_of(db, tx, @number, reason, other, line)
    and if other == @number { line.now == @details } else { @shares.get(other) == line.now.share }
}

spec fn is_recorded(before: State, after: State, lines: Map<Int, Correction>) -> Bool {
  (every number: Int { is_changed_by(before, after, number, lines.get(number)) })
    and every number: Int {
      every place: Int { is_added(before, after, number, place, lines.get(number)) }
    }
}

spec fn is_changed_by(before: State, after: State, number: Int, added: Correction?) -> Bool {
  (was, now) = (before.animals.row(number), after.animals.row(number))
  line = added else return now == was
  was is some(animal)
    and now == animal.with_details(line.now)
    and has_new_line(before, after, number)
}

spec fn is_added(before: State, after: State, number: Int, place: Int, added: Correction?) -> Bool {
  (was, now) = (before.corrections.row((number, place)), after.corrections.row((number, place)))
  if added is not none and place == before.corrections.count_in(:under(number)) {
    was is none and now == added
  } else {
    now == was
  }
}

// In these lemmas, `alone` is the book with just the animal corrected, and `after` has its
// descendants' new shares too.

proof fn the_animal_is_averaged(before: State, alone: State, number: Int, details: Details) {
  require is_trial(before, alone, number, details)
  require before.animals.row(number) is some(saved) and is_derived(before, saved, details)
  claim if alone.has_older_parents() { descent.is_averaged(alone, number) }
}

proof fn nothing_follows_the_same_share(before: State, alone: State, number: Int) {
  require alone.animals.differs_only_at(before.animals, number)
  require alone.animals.row(number)?.share == before.animals.row(number)?.share
  claim if before.is_sound() {
    every other: Int {
      other == number or descent.is_settled(alone, number, Map(), other)
    }
  }
}

proof fn the_lines_save_the_plan(
  before: State,
  alone: State,
  after: State,
  tx: Tx,
  plan: Plan,
  reason: Reason,
  lines: Map<Int, Correction>,
) {
  require is_trial(before, alone, plan.number, plan.details) and not plan.shares.has(plan.number)
  require plan.has_lines(before, tx, reason, lines) and is_recorded(before, after, lines)
  claim descent.are_saved(alone, after, plan.shares)
}

proof fn the_lines_are_true(
  before: State,
  after: State,
  tx: Tx,
  plan: Plan,
  reason: Reason,
  lines: Map<Int, Correction>,
) {
  require before.animals.row(plan.number) is some(was)
    and was.details() != plan.details
    and (plan.details.parents is none) == (was.admission is none)
  require descent.are_new(before, plan.number, plan.shares)
  require plan.has_lines(before, tx, reason, lines) and is_recorded(before, after, lines)
  claim records_every_change(before, after, plan.number)
  claim adds_only_true_lines(before, after, tx, plan.number, reason)
}

proof fn the_book_stays_sound(before: State, alone: State, after: State, plan: Plan) {
  require is_trial(before, alone, plan.number, plan.details)
  require family.fits(before, alone, plan.number) and descent.are_saved(alone, after, plan.shares)
  require if before.is_sound() { descent.are_settled(alone, plan.number, plan.shares) }
  claim if before.is_sound() { after.is_sound() }

  proof family.keeps_parents_older(before, alone, plan.number)
}

proof fn no_gap_is_shortened(before: State, alone: State, after: State, plan: Plan) {
  require is_trial(before, alone, plan.number, plan.details)
  require family.fits(before, alone, plan.number) and descent.are_saved(alone, after, plan.shares)
  claim every calf: Int { after.adds_no_short_gap(before, calf) }
}
