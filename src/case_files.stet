// Reading one application, with all that a breeder or a registrar needs to know about it.
import server/backend { User }
import ../share/applying { Calf, Status, Step }
import ./access
import ./account
import ./applications { Version }
import ./state { State }

pub data HistoryLine { step: Step, by: Text, at: Moment }

pub data CaseFile {
  version: Version,
  calf: Calf,
  breeder: Text,
  status: Status,
  history: List<HistoryLine>,  // The oldest comes first.
  may_change: Bool,
  may_withdraw: Bool,
}

export query get(user: User, db: State, id: Text) -> CaseFile {
  filed = access.application(db, user, id)
  application = filed.application
  CaseFile {
    version: Version { id, revision: application.revision() },
    calf: application.calf,
    breeder: account.name_of(db, filed.breeder_id),
    status: application.status(),
    history: (application.earlier + [application.latest]).map(event => HistoryLine {
      step: event.step,
      by: account.name_of(db, event.by),
      at: event.at,
    }),
    may_change: access.refusal(user, filed, :change) is none,
    may_withdraw: access.refusal(user, filed, :withdraw) is none,
  }
}
