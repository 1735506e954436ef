// The founding animals, which a registrar enters with no parents.
import server/backend { Staff, Tx }
import ../share/breed { Share, ShareText }
import ../share/cattle { Particulars }
import ./entries
import ./state { Animal, State }

pub data Founder { particulars: Particulars, share: ShareText }

fn Founder.exact_share(self) -> Share { Share.parse(@share) else panic("ShareText always parses") }

// Returns the founder's number in the book.
export mutation enter(registrar: Staff, edit db: State, edit tx: Tx, founder: Founder) -> Int {
  entries.check(db, founder.particulars, tx.now)
  number = entries.next_number(db)
  db.animals.insert(number, Animal {
    particulars: founder.particulars,
    share: founder.exact_share(),
    entered_by: registrar.id,
    entered_at: tx.now,
  })

  number
}
