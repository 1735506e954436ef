// What a breeder does with their own applications.
import calls { Edit, Seen }
import server/backend { Tx, User }
import server/private_rows { Private }
import ../share/applying { Calf }
import ./access { Filed }
import ./entries
import ./listings
import ./state { Application, Event, State, max_steps_to_change, max_unadmitted }
import ../share/cattle

// An application as someone saw it when they chose to withdraw it. Every step makes a new revision.
pub data Version { id: Text, revision: Int }

// The store's rules would all hold if every call were refused. So each mutation claims just when it
// succeeds, and what it then saves. `own_id` is the application that's being changed, if any.
spec fn is_valid(db: State, user: User, own_id: Str?, calf: Calf, now: Moment) -> Bool {
  entries.may_enter(db, calf.particulars, now, none)
    and entries.has_possible_parents(db, calf)
    and every id: Text {
      own_id == id or not is_open_with_tag(db, user, id, calf.particulars.tag)
    }
}

spec fn is_open_with_tag(db: State, user: User, id: Str, tag: Str) -> Bool {
  db.applications.row(id)?.owner == user.id
    and db.application(id) is some(other)
    and other.latest.step is :applied | :changed | :refused(_)
    and cattle.tag_key(other.calf.particulars.tag) == cattle.tag_key(tag)
}

// Returns the application's id. A calf whose markers don't fit may still be applied for, since
// it's the registrar who refuses.
export mutation apply(user: User, edit db: State, edit tx: Tx, calf: Calf) -> Text {
  claim succeeds
    == (is_valid(old db, user, none, calf, old tx.now)
      and entries.is_well_worded(calf.particulars, none)
      and listings.own_unadmitted_count(old db, user) < 2_000)
  claim if succeeds {
    db.application(result) is some(saved) and saved.calf == calf and saved.latest.step is :applied
  }

  claim if succeeds { db.applications.differs_only_at(old db.applications, result) }

  claim identical(db.animals, old db.animals)

  if listings.own_unadmitted_count(db, user) >= max_unadmitted {
    count = "You have {max_unadmitted.with_commas()} applications that haven't been admitted."
    fail calls.invalid("{count} Wait for the registrar, or change one that you no longer need.")
  }

  id = tx.new_id()
  entries.check_wording(calf.particulars)
  check_calf(db, user, id, calf, tx.now)
  latest = Event { step: :applied, by: user.id, at: tx.now }
  db.applications.insert(id, Private(user.id, Application { calf, latest }))
  id
}

// An application that was refused or withdrawn goes back to the registrar. Neither of those alters
// the calf, so it takes `revision` to tell that the breeder knew of them.
export mutation change(
  user: User,
  edit db: State,
  edit tx: Tx,
  id: Text,
  revision: Seen<Int>,
  change: Edit<Calf>,
) -> Calf {
  claim succeeds
    == (access.may(old db, user, id, :change)
      and (old db).application(id) is some(was)
      and revision.value == was.earlier.size + 1
      and change.over(was.calf) returns typed
      and ((is_valid(old db, user, id, typed, old tx.now)
          and entries.is_well_worded(typed.particulars, was.calf.particulars)
          and was.earlier.size + 1 < 100)
        or (typed == was.calf and was.latest.step is :applied | :changed)))
  claim if succeeds {
    (old db).application(id) is some(was)
      and db.application(id) is some(saved)
      and saved.calf == change.over(was.calf)
      and saved.latest.step is :applied | :changed
  }

  claim every other: Text {
    other == id or identical(db.applications.row(other), (old db).applications.row(other))
  }

  claim identical(db.animals, old db.animals)

  saved = access.application_for(db, user, id, :change).application
  calf = change.over(saved.calf)
  revision.check_unchanged(saved.revision())
  if calf == saved.calf and saved.status() is :waiting { return calf }
  if saved.revision() >= max_steps_to_change {
    fail calls.invalid("This has been changed too many times. Once it's withdrawn, apply afresh.")
  }

  entries.check_wording(calf.particulars, was: saved.calf.particulars)
  check_calf(db, user, id, calf, tx.now)
  changed = Application { ..saved.after(Event { step: :changed, by: user.id, at: tx.now }), calf }
  db.applications.put(id, Private(user.id, changed))
  calf
}

export mutation withdraw(user: User, edit db: State, edit tx: Tx, seen: Seen<Version>) {
  spec shown = seen.value
  claim succeeds
    == (access.may(old db, user, shown.id, :withdraw)
      and (old db).application(shown.id) is some(was)
      and shown.revision == was.earlier.size + 1)
  claim if succeeds {
    db.has_next_step(old db, shown.id, Event { step: :withdrawn, by: user.id, at: tx.now })
  }

  claim identical(db.animals, old db.animals)

  id = seen.value.id
  saved = access.application_for(db, user, id, :withdraw).application
  seen.check_unchanged(Version { id, revision: saved.revision() })
  withdrawn = saved.after(Event { step: :withdrawn, by: user.id, at: tx.now })
  db.applications.put(id, Private(user.id, withdrawn))
}

// Gives the estancia of the breeder's newest application, to start the next one with.
export query usual_estancia(user: User, db: State) -> Text {
  newest = copy (listings.own_ids(db, user, :all).last() else return "")
  access.application(db, user, newest).application.calf.particulars.estancia
}

fn check_calf(db: State, user: User, id: Str, calf: Calf, now: Moment) {
  claim succeeds == is_valid(db, user, id, calf, now)

  entries.check(db, calf.particulars, now)
  if entries.parent_problem(db, calf, calf.sire, :bull) is some(problem) {
    fail calls.invalid(problem, field: "sire")
  }

  if entries.parent_problem(db, calf, calf.dam, :cow) is some(problem) {
    fail calls.invalid(problem, field: "dam")
  }

  // Only the breeder's own are compared, since a refusal mustn't reveal anyone else's.
  check_not_applied_for(listings.own(db, user, :unadmitted), id, calf)
}

fn check_not_applied_for(others: [Filed], id: Str, calf: Calf) {
  tag = cattle.tag_key(calf.particulars.tag)
  for other in others {
    particulars = other.application.calf.particulars
    is_open = other.application.status() is :waiting | :refused
    if other.id != id and is_open and cattle.tag_key(particulars.tag) == tag {
      message = "You've already applied for {particulars.name} with that ear tag."
      fail calls.invalid(message, field: "particulars.tag")
    }
  }
}
