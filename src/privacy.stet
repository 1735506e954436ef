// Proves that nothing a breeder is told depends on anyone else's application. Each `pub fn` makes a
// call, changes such an application in any way at all, and makes the call again. Nothing runs this
// code. Add a function here for each new export that a breeder may call and that takes `db`.
import calls { Edit, Seen }
import extra/data_table { Query }
import server/backend { Tx, User }
import server/members { Members }
import server/private_rows { Private }
import ../share/applying { Calf, Reason, Tray }
import ../share/cattle { Sex }
import ./access
import ./account { OwnName }
import ./applications { Version }
import ./book
import ./case_files { Evidence }
import ./decisions
import ./desk
import ./listings { Selection }
import ./pedigree
import ./roles { Role }
import ./state { Application, State }
import ./waiting_calves

// `user` is asking, and the application with this id is added, replaced or removed.
pub data Trial { user: User, id: Text, replacement: Private<Application>? }

type Outcome<T, E> = replied(T) | refused(E)

fn outcome<T, E>(call: fn() -> T fails E) -> Outcome<T, E> {
  :replied(call() catch refusal { return :refused(refusal) })
}

// This doesn't ask access.stet, or a slip there would change the rule along with the code.
fn is_hidden(db: State, trial: Trial) -> Bool {
  trial.user.role < Role.registrar.rank()
    and db.applications.get(trial.id)?.owner != trial.user.id
    and trial.replacement?.owner != trial.user.id
}

fn replace_hidden(edit db: State, trial: Trial) {
  proved require is_hidden(db, trial)
  claim identical(db.animals, old db.animals) and identical(db.names, old db.names)
  claim identical(db.corrections, old db.corrections)
  claim every selection: Selection { has_same_ids(old db, db, trial.user, selection) }
  claim every selection: Selection {
    selection is :all
      or identical(
        listings.own(db, trial.user, selection),
        listings.own(old db, trial.user, selection),
      )
  }

  claim listings.own_unadmitted_count(db, trial.user)
    == listings.own_unadmitted_count(old db, trial.user)
  claim every id: Text {
    id == trial.id or identical(db.applications.row(id), (old db).applications.row(id))
  }

  claim every id: Text {
    identical(access.find(db, trial.user, id), access.find(old db, trial.user, id))
  }

  claim db.applications.row(trial.id)?.owner != trial.user.id

  match trial.replacement {
    some(stored) => db.applications.put(trial.id, stored)
    none => _ = db.applications.remove(trial.id)
  }

  prove every selection: Selection {
    every id: Text {
      listings.own_ids(old db, trial.user, selection).has(id)
        == listings.own_ids(db, trial.user, selection).has(id)
    }
  }

  prove every selection: Selection { has_same_ids(old db, db, trial.user, selection) } by {
    same_members_sorted(
      listings.own_ids(old db, trial.user, selection),
      listings.own_ids(db, trial.user, selection),
      (a, b) => a < b,
    )
  }
}

spec fn has_same_ids(before: State, after: State, user: User, selection: Selection) -> Bool {
  identical(listings.own_ids(before, user, selection), listings.own_ids(after, user, selection))
}

// A refusal is compared too, word for word.
fn is_unmoved<T: Owned, E: Owned>(
  edit db: State,
  trial: Trial,
  call: fn(State) -> T fails E,
) -> ProofOnly<Bool> fails nothing {
  if not is_hidden(db, trial) { return proof_only(true) }
  before = outcome(() => call(db))
  replace_hidden(edit db, trial)
  after = outcome(() => call(db))
  proof_only(identical(before, after))
}

// ## Queries

pub fn case_file(edit db: State, trial: Trial, id: Text) -> ProofOnly<Bool> {
  claim result

  is_unmoved(edit db, trial, state => case_files.get(trial.user, state, id))
}

// The export only fetches the State and the accounts, and passes them to this.
pub fn breeder_address(
  edit db: State,
  accounts: Members,
  trial: Trial,
  id: Text,
) -> ProofOnly<Bool> {
  claim result

  is_unmoved(edit db, trial, state => access.breeder_address(state, accounts, trial.user, id))
}

pub fn desk_list(edit db: State, trial: Trial, tray: Tray?, query: Query) -> ProofOnly<Bool> {
  claim result

  is_unmoved(edit db, trial, state => desk.list(trial.user, state, tray, query))
}

pub fn next_to_decide(edit db: State, trial: Trial) -> ProofOnly<Bool> {
  claim result

  is_unmoved(edit db, trial, state => desk.next_to_decide(trial.user, state))
}

pub fn usual_estancia(edit db: State, trial: Trial) -> ProofOnly<Bool> {
  claim result

  is_unmoved(edit db, trial, state => applications.usual_estancia(trial.user, state))
}

pub fn book_list(edit db: State, trial: Trial, query: Query) -> ProofOnly<Bool> {
  claim result

  is_unmoved(edit db, trial, state => book.list(trial.user, state, query))
}

pub fn book_find(edit db: State, trial: Trial, number: Int?) -> ProofOnly<Bool> {
  claim result

  is_unmoved(edit db, trial, state => book.find(trial.user, state, number))
}

pub fn book_suggest(edit db: State, trial: Trial, sex: Sex, typed: Text) -> ProofOnly<Bool> {
  claim result

  is_unmoved(edit db, trial, state => book.suggest(trial.user, state, sex, typed))
}

pub fn animal_page(edit db: State, trial: Trial, number: Int) -> ProofOnly<Bool> {
  claim result

  is_unmoved(edit db, trial, state => pedigree.page(trial.user, state, number))
}

pub fn waiting_calves_list(edit db: State, trial: Trial, parent: Int) -> ProofOnly<Bool> {
  claim result

  is_unmoved(edit db, trial, state => waiting_calves.list(trial.user, state, parent))
}

pub fn me(edit db: State, trial: Trial) -> ProofOnly<Bool> {
  claim result

  is_unmoved(edit db, trial, state => account.me(trial.user, state))
}

// ## Mutations

fn dry_run<T: Owned, E>(db: State, tx: Tx, call: fn(edit State, edit Tx) -> T fails E) -> T {
  var state = copy db, own_tx = copy tx

  // allow(lost-edit): only the reply is wanted
  call(edit state, edit own_tx)
}

pub fn rename(edit db: State, tx: Tx, trial: Trial, name: Edit<OwnName>) -> ProofOnly<Bool> {
  claim result

  is_unmoved(edit db, trial, saved => dry_run(saved, tx, (state, _) => {
    account.rename(trial.user, edit state, name)
  }))
}

pub fn apply(edit db: State, tx: Tx, trial: Trial, calf: Calf) -> ProofOnly<Bool> {
  claim result

  is_unmoved(edit db, trial, saved => dry_run(saved, tx, (state, own_tx) => {
    applications.apply(trial.user, edit state, edit own_tx, calf)
  }))
}

pub fn change(
  edit db: State,
  tx: Tx,
  trial: Trial,
  id: Text,
  revision: Seen<Int>,
  edited: Edit<Calf>,
) -> ProofOnly<Bool> {
  claim result

  is_unmoved(edit db, trial, saved => dry_run(saved, tx, (state, own_tx) => {
    applications.change(trial.user, edit state, edit own_tx, id, revision, edited)
  }))
}

pub fn withdraw(edit db: State, tx: Tx, trial: Trial, seen: Seen<Version>) -> ProofOnly<Bool> {
  claim result

  is_unmoved(edit db, trial, saved => dry_run(saved, tx, (state, own_tx) => {
    applications.withdraw(trial.user, edit state, edit own_tx, seen)
  }))
}

pub fn admit(
  edit db: State,
  tx: Tx,
  trial: Trial,
  seen: Seen<Evidence>,
  reason: Reason,
) -> ProofOnly<Bool> {
  claim result

  is_unmoved(edit db, trial, saved => dry_run(saved, tx, (state, own_tx) => {
    decisions.admit(trial.user, edit state, edit own_tx, seen, reason)
  }))
}

pub fn refuse(
  edit db: State,
  tx: Tx,
  trial: Trial,
  seen: Seen<Evidence>,
  reason: Reason,
) -> ProofOnly<Bool> {
  claim result

  is_unmoved(edit db, trial, saved => dry_run(saved, tx, (state, own_tx) => {
    decisions.refuse(trial.user, edit state, edit own_tx, seen, reason)
  }))
}
