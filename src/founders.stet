// The founding animals, which a registrar enters with no parents.
import server/backend { Staff, Tx }
import ../share/breed { Share, ShareText }
import ../share/cattle { Particulars }
import ./entries
import ./state { Animal, State }

pub data Founder { particulars: Particulars, share: ShareText }

fn Founder.exact_share(self) -> Share { Share.parse(@share) else panic("ShareText always parses") }

spec fn is_saved_as_typed(animal: Animal, founder: Founder) -> Bool {
  animal.particulars == founder.particulars
    and animal.share.is_typed_as(founder.share)
    and animal.admission is none
}

// Returns the founder's number in the book.
export mutation enter(_: Staff, edit db: State, edit tx: Tx, founder: Founder) -> Int {
  claim succeeds
    == (entries.may_enter(old db, founder.particulars, old tx.now, none)
      and entries.is_well_worded(founder.particulars, none))
  claim if succeeds {
    db.animals.row(result) is some(animal) and is_saved_as_typed(animal, founder)
  }

  claim if succeeds {
    (old db).animals.row(result) is none and db.animals.differs_only_at(old db.animals, result)
  }

  claim identical(db.applications, old db.applications)

  entries.check_wording(founder.particulars)
  entries.check(db, founder.particulars, tx.now)
  number = entries.next_number(db)
  db.animals.insert(number, Animal {
    particulars: founder.particulars,
    share: founder.exact_share(),
    entered_by: tx.user_id,
    entered_at: tx.now,
  })

  number
}
