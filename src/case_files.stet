// Reading one application, with all that a breeder or a registrar needs to know about it.
import server/backend { User }
import ../share/applying { Calf, Status, Step }
import ./access { Filed }
import ./account
import ./applications { Version }
import ./book { Entry }
import ./entries
import ./hints
import ./pedigree { Ancestor }
import ./roles { Role }
import ./state { Mating, State, database }

pub data HistoryLine { step: Step, by: Text, at: Moment }

// What a decision rests on. A registrar's page sends it back, to show that it wasn't out of date.
// Once the calf is admitted, it has the parents as they were then.
pub data Evidence {
  version: Version,
  sire: Entry,
  dam: Entry,
  sires_parents: Mating?,
  dams_parents: Mating?,
  cautions: List<Text>,
}

pub fn evidence(db: State, filed: Filed) -> Evidence {
  calf = filed.application.calf
  admitted = filed.application.admitted_as()
  (sire, dam) = (db.animal_as_of(calf.sire, admitted), db.animal_as_of(calf.dam, admitted))
  Evidence {
    version: Version { id: filed.id, revision: filed.application.revision() },
    sire: Entry(calf.sire, sire),
    dam: Entry(calf.dam, dam),
    sires_parents: sire.details().parents,
    dams_parents: dam.details().parents,
    cautions: if admitted is none { hints.cautions(db, filed.breeder_id, calf) } else { [] },
  }
}

pub spec fn is_current(db: State, shown: Evidence) -> Bool {
  id = shown.version.id
  db.applications.row(id) is some(stored)
    and db.application(id) is some(application)
    and shown == evidence(db, Filed { id, breeder_id: stored.owner, application })
}

pub data CaseFile {
  evidence: Evidence,
  calf: Calf,
  ancestors: List<Ancestor>,
  alternative_parents: List<Entry>,
  breeder: Text,
  status: Status,
  history: List<HistoryLine>,  // The oldest comes first.
  obstacle: Text?,             // This says what would keep the calf out of the book.
  has_changed: Bool,           // This is true if the calf has changed in the book since.
  may_decide: Bool,
  may_withdraw: Bool,
  change_refusal: Text?,  // This is none if the user may change it.
}

export query get(user: User, db: State, id: Text) -> CaseFile {
  claim succeeds
    == (db.applications.row(id) is some(stored)
      and (stored.owner == user.id or user.role >= Role.registrar.rank()))
  claim if succeeds { is_current(db, result.evidence) }

  // What's shown is the revision that a decision will name.
  claim if succeeds {
    db.application(id) is some(saved)
      and result.calf == saved.calf
      and result.evidence.version.id == id
      and result.evidence.version.revision == saved.earlier.size + 1
  }

  CaseFile(db, user, access.application(db, user, id))
}

// Names needn't be unique, so this is what tells a registrar whose application it is. It's apart
// from `get` since a query that takes `db` can't read the accounts.
export query breeder_address(user: User, id: Text) -> Text? {
  access.breeder_address(database.state(), database.members(), user, id)
}

fn CaseFile.new(db: State, user: User, filed: Filed) -> CaseFile {
  application = filed.application
  (calf, admitted) = (application.calf, application.admitted_as())
  CaseFile {
    evidence: evidence(db, filed),
    calf,
    ancestors: pedigree.ancestors(db, calf.sire, calf.dam, as_of: admitted),
    alternative_parents: if admitted is none { hints.alternative_parents(db, calf) } else { [] },
    breeder: account.name_of(db, filed.breeder_id),
    status: application.status(),
    history: (application.earlier + [application.latest]).map(event => HistoryLine {
      step: event.step,
      by: account.name_of(db, event.by),
      at: event.at,
    }),
    obstacle: if admitted is none { entries.obstacle(db, calf) } else { none },
    has_changed: db.if_changed(admitted) is not none,
    may_decide: access.refusal(user, filed, :decide) is none,
    change_refusal: access.refusal(user, filed, :change).map(reason => Text(reason)),
    may_withdraw: access.refusal(user, filed, :withdraw) is none,
  }
}
