import time
import server/saved_state
import server/scenarios { TestClient, kill, start }
import ../share/applying { Step }
import ./account { joined, signed_in }
import ./case_files { CaseFile }
import ./decisions { refusing }
import ./herd { aurora, cacique, date, lucero, paloma, pampero }
import ./main { play_with_herd }
import ./state { with_backlog }

with scenarios

pub fn case_file(member: TestClient, id: Str) -> CaseFile { member.send(Server.case_files.get(id)) }

pub fn change_to(breeder: TestClient, id: Str, calf: Calf) {
  file = case_file(breeder, id)
  revision = Seen.of(file.evidence.version.revision)
  _ = breeder.send(Server.applications.change(id, revision, Edit.of(file.calf, calf)))
}

pub fn withdraw_now(breeder: TestClient, id: Str) {
  breeder.send(Server.applications.withdraw(Seen.of(case_file(breeder, id).evidence.version)))
}

// This is all that applying reads, for a test that can't edit its State.
pub fn check_new_calf(db: State, breeder: User, calf: Calf) {
  check_calf(db, breeder, "new", calf, time.parse("2027-03-01T12:00:00Z") else never)
}

test "a breeder changes, withdraws and sends back an application, and each step is kept" {
  play_with_herd(() => {
    ana = joined("ana")
    id = ana.send(Server.applications.apply(paloma()))
    change_to(ana, id, paloma())  // Saving it as it was isn't a step.
    corrected = Calf { ..paloma(), sire: cacique }
    change_to(ana, id, corrected)
    withdraw_now(ana, id)
    expect case_file(ana, id).status is :withdrawn
    expect withdraw_now(ana, id) fails e and e.message.contains("already been withdrawn")
    change_to(ana, id, corrected)

    file = case_file(ana, id)
    expect file.status is :waiting and file.calf == corrected
    expect file.history.map(line => line.step) == [Step.applied, :changed, :withdrawn, :changed]
  })
}

test "the parents have to be a bull and a cow in the book, who are older than the calf" {
  play_with_herd(() => {
    ana = joined("ana")
    var same_age = lucero()
    same_age.particulars.born = date("2019-08-15")
    (calf, message) = each(
      (Calf { ..lucero(), sire: 99 }, "The sire isn't in the herd book."),
      (Calf { ..lucero(), sire: aurora }, "Aurora is a cow, so can't be the sire."),
      (Calf { ..lucero(), dam: pampero }, "Pampero is a bull, so can't be the dam."),
      (same_age, "Aurora wasn't born before this calf."),
    )
    expect ana.send(Server.applications.apply(calf)) fails e and e.message == message
    id = ana.send(Server.applications.apply(lucero()))
    expect change_to(ana, id, calf) fails e and e.message == message
  })
}

test "a breeder can't apply twice for one ear tag, until they withdraw the first" {
  play_with_herd(() => {
    ana = joined("ana")
    first = ana.send(Server.applications.apply(lucero()))
    var again = lucero()
    again.particulars.tag = "lm-204"
    expect ana.send(Server.applications.apply(again)) fails e
      and e.message == "You've already applied for Lucero with that ear tag."
    withdraw_now(ana, first)
    _ = ana.send(Server.applications.apply(again))
    expect change_to(ana, first, lucero()) fails e and e.kind is :invalid
  })
}

test "another breeder can't find an application, and a registrar can read but not change it" {
  play_with_herd(() => {
    (registrar, ana, bo) = (signed_in("admin"), joined("ana"), joined("bo"))
    id = ana.send(Server.applications.apply(lucero()))
    file = case_file(registrar, id)
    expect file.change_refusal is not none and not file.may_withdraw
    changing = Server.applications.change(id, Seen.of(1), Edit.of(lucero(), paloma()))
    withdrawing = Server.applications.withdraw(Seen.of(file.evidence.version))

    expect case_file(bo, id) fails e and e.kind is :not_found
    expect bo.send(changing) fails e and e.kind is :not_found
    expect bo.send(withdrawing) fails e and e.kind is :not_found
    expect registrar.send(changing) fails e and e.kind is :forbidden
    expect registrar.send(withdrawing) fails e and e.kind is :forbidden
  })
}

test "an application is made once, even if it's sent again after the server is killed" {
  play_with_herd(() => {
    ana = joined("ana").with_header("idempotency-key", "first")
    id = ana.send(Server.applications.apply(lucero()))
    kill()
    start([])
    expect ana.send(Server.applications.apply(lucero())) == id
  })
}

test "a breeder can have 2,000 applications that aren't admitted, and no more" {
  (breeder, backlog, is_accepted) =
    each(("ana", 1_999, true), ("ana", 2_000, false), ("bo", 2_000, true))
  var db = with_backlog(backlog)
  var tx = saved_state.fake_tx(breeder, time.parse("2027-03-01T12:00:00Z") else never)
  user = backend.fake_user(breeder)
  if is_accepted {
    id = apply(user, edit db, edit tx, lucero())
    expect db.applications.has(id)
  } else {
    expect apply(user, edit db, edit tx, lucero()) fails calls.CallError(e)
      and e.message.contains("2,000")
    expect change(user, edit db, edit tx, "old 3", Seen.of(1), Edit.of(paloma(), lucero()))
      == lucero()
  }
}

test "an application with 100 steps can't be changed, but can still be decided or withdrawn" {
  play_with_herd(() => {
    (registrar, ana) = (signed_in("admin"), joined("ana"))
    id = ana.send(Server.applications.apply(lucero()))
    for step in 2..=100 { change_to(ana, id, Calf { ..lucero(), note: "Step {step}" }) }
    expect change_to(ana, id, lucero()) fails e and e.message.contains("too many times")
    registrar.send(refusing(registrar, id))
    withdraw_now(ana, id)
    _ = ana.send(Server.applications.apply(lucero()))
  })
}
