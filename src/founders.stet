// The founding animals, which a registrar enters with no parents.
import calls { Edit }
import server/backend { Staff, Tx }
import ../share/applying { Reason }
import ../share/breed { Share, ShareText }
import ../share/cattle { Particulars }
import ../share/wording
import ./entries
import ./state { Animal, Correction, State }

pub data Founder { particulars: Particulars, share: ShareText }

fn Founder.new(animal: Animal) -> Founder {
  Founder {
    particulars: animal.particulars,
    share: ShareText.of(animal.share.fraction()) else panic("a founder's share was typed"),
  }
}

fn Founder.exact_share(self) -> Share { Share.parse(@share) else panic("ShareText always parses") }

spec fn is_saved_as_typed(animal: Animal, founder: Founder) -> Bool {
  animal.particulars == founder.particulars
    and animal.share.is_typed_as(founder.share)
    and animal.admission is none
}

// Returns the founder's number in the book.
export mutation enter(_: Staff, edit db: State, edit tx: Tx, founder: Founder) -> Int {
  claim succeeds
    == (entries.may_enter(old db, founder.particulars, old tx.now, none)
      and entries.is_well_worded(founder.particulars, none))
  claim if succeeds {
    db.animals.row(result) is some(animal) and is_saved_as_typed(animal, founder)
  }

  claim if succeeds {
    (old db).animals.row(result) is none and db.animals.differs_only_at(old db.animals, result)
  }

  claim identical(db.applications, old db.applications)

  entries.check_wording(founder.particulars)
  entries.check(db, founder.particulars, tx.now)
  number = entries.next_number(db)
  db.animals.insert(number, Animal {
    particulars: founder.particulars,
    share: founder.exact_share(),
    entered_by: tx.user_id,
    entered_at: tx.now,
  })

  number
}

spec fn keeps_the_facts(saved: Animal, typed: Founder) -> Bool {
  Share.parse(typed.share) == saved.share
    and typed.particulars.sex == saved.particulars.sex
    and typed.particulars.born == saved.particulars.born
    and typed.particulars.profile == saved.particulars.profile
}

// A founder's facts are what its calves were checked against, so they're fixed by its first calf.
export mutation correct(
  _: Staff,
  edit db: State,
  edit tx: Tx,
  number: Int,
  change: Edit<Founder>,
  reason: Reason,
) -> Founder {
  claim succeeds
    == ((old db).animals.row(number) is some(was)
      and was.admission is none
      and wording.is_readable(reason, :prose)
      and change.over(Founder(was)) returns typed
      and entries.may_enter(old db, typed.particulars, old tx.now, number)
      and entries.is_well_worded(typed.particulars, was.particulars)
      and (keeps_the_facts(was, typed) or not (old db).has_calves(number)))
  claim if succeeds {
    (old db).animals.row(number) is some(was)
      and change.over(Founder(was)) returns typed
      and db.animals.row(number) is some(animal)
      and is_saved_as_typed(animal, typed)
  }

  claim if succeeds { db.animals.differs_only_at(old db.animals, number) }
  claim identical(db.applications, old db.applications)

  saved = founder_at(db, number)
  founder = change.over(Founder(saved))
  corrected = Animal { ..saved, particulars: founder.particulars, share: founder.exact_share() }
  if db.has_calves(number) and not corrected.breeds_like(saved) {
    fail calls.invalid(
      "It has a calf in the book, so its sex, birth date, share and markers can't change."
    )
  }

  entries.check_wording(founder.particulars, was: saved.particulars)
  entries.check(db, founder.particulars, tx.now, own_number: number)
  wording.check(reason, :prose, "reason")
  (was, now) = (saved.details(), corrected.details())
  if now != was {
    correction = Correction { was, now, by: tx.user_id, at: tx.now, cause: :corrected(reason) }
    db.corrections.insert((number, db.corrections.count_under(number)), correction)
  }

  db.animals.put(number, corrected)
  Founder(corrected)
}

pub data SavedFounder { founder: Founder, has_calves: Bool }

export query get(_: Staff, db: State, number: Int) -> SavedFounder {
  SavedFounder { founder: Founder(founder_at(db, number)), has_calves: db.has_calves(number) }
}

fn founder_at(db: State, number: Int) -> Animal {
  animal =
    db.animals.get(number) else fail calls.not_found("No animal in the book has that number.")
  if animal.admission is not none {
    fail calls.forbidden("An admitted calf's record can't be changed.")
  }

  animal
}
