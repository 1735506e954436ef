// An animal's page in the book, and the family tree that other screens draw too.
import calls
import server/backend { User }
import ./access
import ./account
import ./book { Entry, Listed }
import ./changes { Change }
import ./state { State }

// Places are numbered as genealogists do it. The calf is 1, and the parents of whoever is at place
// n are at 2n and 2n + 1, with the sire first.
pub data Ancestor { key place: Int, animal: Listed, is_founder: Bool }

// The tree goes back to the great-grandparents, who are at 8 to 15.
const last_place = 15

// With `as_of`, the tree is as it was when the calf with that number was admitted.
pub fn ancestors(db: State, sire: Int, dam: Int, as_of: Int? = none) -> List<Ancestor> {
  var numbers = Map<Int, Int>(), found = List<Ancestor>()
  numbers[2] = sire
  numbers[3] = dam
  for place in 2..=last_place {
    number = copy (numbers.get(place) else continue)
    animal = db.animal_as_of(number, as_of)
    found.push(Ancestor {
      place,
      animal: Listed(number, animal),
      is_founder: animal.admission is none,
    })

    admission = animal.admission else continue
    numbers[2 * place] = admission.sire
    numbers[2 * place + 1] = admission.dam
  }

  found
}

pub data Parents { sire: Entry, dam: Entry }

pub data CorrectionLine {
  changes: List<Change>,
  by: Text,
  at: Moment,
  reason: Text?,
  ancestor: Named?,  // This is the animal that was corrected, if the share only followed.
}

pub data Named { number: Int, title: Text }

pub data AnimalPage {
  entry: Entry,
  parents: Parents?,
  ancestors: List<Ancestor>,
  calves: List<Listed>,
  may_correct: Bool,
  entered_by: Text,
  entered_at: Moment,
  corrections: List<CorrectionLine>,  // The oldest comes first.
}

export query page(user: User, db: State, number: Int) -> AnimalPage {
  animal = access.animal(db, user, number)
    else fail calls.not_found("No animal in the book has that number.")
  calves = db.animals.all_with_key(it => it.parent, number).to_list()
  AnimalPage {
    entry: Entry(number, animal),
    parents: animal.admission.map(it => Parents {
      sire: book.entry(db, it.sire),
      dam: book.entry(db, it.dam),
    }),
    ancestors: animal.admission.map(it => ancestors(db, it.sire, it.dam)) else [],
    calves: calves.map(((calf_number, calf)) => Listed(calf_number, calf)),
    may_correct: access.may_correct(db, user, animal),
    entered_by: account.name_of(db, animal.entered_by),
    entered_at: animal.entered_at,
    corrections: db.corrections_of(number).map(it => CorrectionLine {
      changes: changes.between(db, it.was, it.now),
      by: account.name_of(db, it.by),
      at: it.at,
      reason: if it.cause is :corrected(reason) { reason } else { none },
      ancestor: if it.cause is :followed(ancestor) {
        Named { number: ancestor, title: db.title(ancestor) }
      } else {
        none
      },
    }),
  }
}
