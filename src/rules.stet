// The rules that run after every change, whichever mutation, job or sign-up made it. If one is
// broken, nothing is saved. Each `proved require` also has the prover show that no mutation can
// break it. state.tests shows that each rule refuses what it should.
part of state

pub State is saved_state.Stored {
  keeps_members = true
  keeps_jobs = true
  staff_role = Role.registrar.rank()  // This is the lowest rank for an export that takes `Staff`.

  fn rules(before: State, after: State, edit tx: saved_state.Tx) {
    State { names, animals } = after
    is_registrar = tx.role >= Role.registrar.rank()

    only_own_name = names.all_changes(before.names, (member_id, _, _) => member_id == tx.user_id)
    tx.guard_rule("only a registrar can set someone else's name", only_own_name or is_registrar)

    by_registrar = animals.all_changes(before.animals, (_, _, _) => is_registrar)
    kept_by_registrar = tx.keeps_rule("only a registrar writes in the book", by_registrar)
    proved require kept_by_registrar
  }
}
