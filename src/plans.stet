// What a correction does to the book: working that out, and then doing it.
part plan_proofs

import server/backend { Tx }
import ../share/applying { Reason }
import ../share/breed { Share }
import ./descent
import ./family
import ./state { Animal, Cause, Correction, Details, State }

// One animal's new details, and the new share of each descendant whose share changes. `alone`
// is the book with just that animal corrected.
pub data Plan { number: Int, details: Details, shares: Map<Int, Share>, alone: ProofOnly<State> }

// Whether a founder still has no parents, and a calf has two and the average of their shares.
pub spec fn is_derived(db: State, saved: Animal, details: Details) -> Bool {
  parents = details.parents else return saved.admission is none
  saved.admission is not none
    and db.animals.row(parents.sire) is some(sire)
    and db.animals.row(parents.dam) is some(dam)
    and details.share.is_average_of(sire.share, dam.share)
}

// Fails if the family wouldn't fit.
pub fn Plan.new(db: State, number: Int, details: Details) -> Plan {
  proved require db.animals.row(number) is some(saved) and is_derived(db, saved, details)
  claim succeeds == family.fits(db, trial(db, number, details), number)
  claim if succeeds {
    result.number == number and result.details == details and result.suits(db)
  }

  after = trial(db, number, details)
  family.check(db, after, number)
  proof family.keeps_parents_older(db, after, number)
  proof the_animal_is_averaged(db, after, number, details)
  if details.share == db.animal(number).share {
    proof nothing_follows_the_same_share(db, after, number)
    return Plan { number, details, shares: Map(), alone: proof_only(after) }
  }

  Plan { number, details, shares: descent.new_shares(after, number), alone: proof_only(after) }
}

// Gives the book as it would be if just this animal were changed.
pub fn trial(db: State, number: Int, details: Details) -> State {
  claim is_trial(db, result, number, details)

  var after = copy db
  after.animals.put(number, db.animal(number).with_details(details))
  after
}

// Returns the line that it adds to the record of each animal that changes, by its number.
pub fn Plan.carry_out(self, edit db: State, tx: Tx, reason: Reason) -> Map<Int, Correction> {
  proved require @suits(db) and db.animals.row(@number)?.details() != @details
  claim (old db).animals.row(@number) is some(was)
    and db.animals.row(@number) == was.with_details(@details)
    and was.with_details(@details).details() == @details
  claim keeps_all_but_shares(old db, db, @number)
  claim if (old db).is_sound() { db.is_sound() }
  claim every calf: Int { db.adds_no_short_gap(old db, calf) }
  claim records_every_change(old db, db, @number)
  claim adds_only_true_lines(old db, db, tx, @number, reason)
  claim identical(db.applications, old db.applications) and identical(db.names, old db.names)

  lines = @lines(db, tx, reason)
  spec before = db
  record(edit db, lines)
  proof the_lines_save_the_plan(before, @alone, db, tx, self, reason, lines)
  proof the_lines_are_true(before, db, tx, self, reason, lines)
  proof the_book_stays_sound(before, @alone, db, self)
  proof no_gap_is_shortened(before, @alone, db, self)
  lines
}

fn Plan.lines(self, db: State, tx: Tx, reason: Reason) -> Map<Int, Correction> {
  claim @has_lines(db, tx, reason, result)

  var lines = Map<Int, Correction>()
  for descendant, share in @shares {
    invariant every other: Int {
      lines.has(other) == (@shares.has(other) and not _rest.has(other))
    }

    invariant every other, line in lines {
      other == @number or @has_line(db, tx, reason, other, line)
    }

    now = Details { ..db.animal(descendant).details(), share }
    lines[descendant] = new_line(db, tx, descendant, now, :followed(@number))
  }

  lines[@number] = new_line(db, tx, @number, @details, :corrected(reason))
  lines
}

fn new_line(db: State, tx: Tx, number: Int, now: Details, cause: Cause) -> Correction {
  was = db.animal(number).details()
  Correction { was, now, by: tx.user_id, at: tx.now, cause, book_size: db.animals.size() }
}

// Adds each line to its animal's record, and changes the animal as it says.
fn record(edit db: State, lines: Map<Int, Correction>) {
  claim is_recorded(old db, db, lines)
  claim identical(db.applications, old db.applications) and identical(db.names, old db.names)

  before = copy db
  for number, line in lines {
    invariant every other: Int {
      is_changed_by(before, db, other, if _rest.has(other) { none } else { lines.get(other) })
    }

    invariant every other: Int {
      every place: Int {
        is_added(before, db, other, place, if _rest.has(other) { none } else { lines.get(other) })
      }
    }

    db.corrections.insert((number, before.revision(number)), line)
    db.animals.put(number, before.animal(number).with_details(line.now))
  }
}
