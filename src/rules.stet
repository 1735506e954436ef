// The rules that run after every change, whichever mutation, job or sign-up made it. If one is
// broken, nothing is saved. Each `proved require` also has the prover show that no mutation can
// break it. state.tests shows that each rule refuses what it should.
part of state

pub State is saved_state.Stored {
  keeps_members = true
  keeps_jobs = true
  staff_role = Role.registrar.rank()  // This is the lowest rank for an export that takes `Staff`.

  fn rules(before: State, after: State, edit tx: saved_state.Tx) {
    State { names, animals, applications } = after
    is_registrar = tx.role >= Role.registrar.rank()

    only_own_name = names.all_changes(before.names, (member_id, _, _) => member_id == tx.user_id)
    tx.guard_rule("only a registrar can set someone else's name", only_own_name or is_registrar)

    by_registrar = animals.all_changes(before.animals, (_, _, _) => is_registrar)
    kept_by_registrar = tx.keeps_rule("only a registrar writes in the book", by_registrar)
    proved require kept_by_registrar

    history_grows = applications.all_changes(before.applications, (_, was, now) => {
      now is some(stored) and adds_one_event(was, stored, tx.user_id, tx.now)
    })

    kept_history = tx.keeps_rule("an application's history is only added to", history_grows)
    proved require kept_history

    by_breeder = applications.all_changes(before.applications, (_, was, now) => {
      stored = now else return false
      stored.owner == tx.user_id and (was is none or was?.owner == stored.owner)
    })

    kept_by_breeder =
      tx.keeps_rule("only its breeder makes, changes or withdraws an application", by_breeder)
    proved require kept_by_breeder
  }
}

fn adds_one_event(
  was: Private<Application>?,
  stored: Private<Application>,
  by: Str,
  at: Moment,
) -> Bool {
  application = contents(stored)
  if application.latest.by != by or application.latest.at != at { return false }
  previous = contents(was else return application.earlier.is_empty())
  application.earlier == previous.earlier + [previous.latest]
}

// The rules read every breeder's rows, and main.stet keeps any other code from calling this.
fn contents(stored: Private<Application>) -> Application {
  stored.read(private_rows.read_as(stored.owner)) else panic("the reader is its owner")
}
