import calls { Edit, Seen }
import server/access_test { Customer }
import server/scenarios { Reply, TestClient, anonymous, served_routes, wait }
import server/two_worlds
import ../share/applying { Calf, Reason }
import ../share/cattle { Sex }
import ./account { joined, rename_to, signed_in }
import ./applications { Version, case_file, change_to, withdraw_now }
import ./book
import ./case_files { Evidence }
import ./corrections { correct_now, correcting }
import ./decisions { admit_calf, admitting, refusing }
import ./herd { cacique, lucero, mora, paloma }
import ./main { play_with_herd }
import ./people { invited }
import ./pedigree
import ./waiting_calves

// This fails if a user can see or change what's another's, or use what's only for staff. It finds
// each export by itself. Whatever the app is meant to share is listed here.
test "each route keeps users apart" with scenarios {
  set_time_limit(5m)
  access_test.run(play_with_calf, set_up_users, [
    :shared("/_calls/account/join"),
    :shared_input("POST /_calls/account/rename", "name"),  // Names needn't be unique.
    :shared("/_calls/reset/*"),
    :shared("/_calls/book/*"),
    :shared("/_calls/pedigree/*"),
    :shared_input("POST /_calls/waiting_calves/list", "parent"),  // Anyone may name any animal.
  ])
}

fn play_with_calf(scene: fn()) {
  play_with_herd(() => {
    _ = admit_calf(joined("neighbor"), Calf { ..paloma(), sire: cacique })
    scene()
  })
}

// The book is `:shared` above, which would let it be opened to visitors unnoticed.
// /_calls/live is Stet's, and runs each query with the checks of that query's own route.
test "a visitor can only load the page, join, sign in and reset a password" with scenarios {
  play_with_herd(() => {
    open = served_routes()
      .filter(((method, path)) => anonymous().call(method, path, "\{}").status() != 401)
    expect open.map(((_, path)) => path).sorted() == [
      "/*", "/_calls/account/join", "/_calls/account/sign_in", "/_calls/live",
      "/_calls/reset/send_link", "/_calls/reset/set_password", "/assets/*", "/healthz",
    ]
  })
}

// The first test lets a `:shared` route send anything. This one plays a scene twice, changing only
// a secret, and fails if any route then sends an outsider something different.
test "only staff can tell what a member's email address is" with scenarios {
  set_time_limit(5m)
  two_worlds.run(play_with_herd, worlds => {
    (admin, (bo, _)) = (signed_in("admin"), invited("bo"))
    _ = worlds.secretly_either(
      owner: admin,
      outsiders: [bo, anonymous()],
      () => admin.post_call(Server.people.invite([], "Ann", "ann@example.com", :breeder)),
      () => admin.post_call(Server.people.invite([], "Ann", "amy@example.com", :breeder)),
    )
    try_other_calls(bo)
  })
}

// The outsiders know the scene's one password, so they could sign in as her.
test "a breeder can't tell the address of another, whose calf is in the book" with scenarios {
  set_time_limit(5m)
  two_worlds.run(
    play_with_herd,
    worlds => {
      (admin, (bo, _)) = (signed_in("admin"), invited("bo"))
      _ = worlds.secretly_either(
        owner: admin,
        outsiders: [bo, anonymous()],
        () => admit_as_ann(admin, "ann"),
        () => admit_as_ann(admin, "amy"),
      )
      _ = bo.send(Server.pedigree.page(5))
      _ = bo.post_call(correcting(admin, 1, _ => {}))
    },
    except: ["POST /_calls/account/sign_in"],
  )
}

// The address is made from `name`.
fn admit_as_ann(registrar: TestClient, name: Str) -> Reply {
  due = Clock.now() + 1m
  (ann, _) = invited(name)
  rename_to(ann, "Ann")
  id = ann.send(Server.applications.apply(Calf { ..paloma(), sire: cacique }))
  admit_at(due, registrar, id, "In order.")
}

test "a breeder can't tell what another has applied for" with scenarios {
  set_time_limit(5m)
  two_worlds.run(play_with_herd, worlds => {
    (ana, (bo, _)) = (joined("ana"), invited("bo"))
    _ = worlds.secretly_either(
      owner: ana,
      outsiders: [bo, anonymous()],
      () => ana.post_call(Server.applications.apply(lucero())),
      () => ana.post_call(Server.applications.apply(paloma())),
    )
    try_other_calls(bo)
  })
}

test "a breeder can't tell whether another has applications, in any status" with scenarios {
  set_time_limit(5m)
  two_worlds.run(play_with_herd, worlds => {
    (registrar, ana, (bo, _)) = (signed_in("admin"), joined("ana"), invited("bo"))
    _ = worlds.secretly(owner: ana, outsiders: [bo, anonymous()], () => {
      withdraw_now(ana, ana.send(Server.applications.apply(lucero())))
      registrar.send(refusing(registrar, ana.send(Server.applications.apply(paloma()))))
      ana.post_call(Server.applications.apply(lucero()))
    })

    try_other_calls(bo)
  })
}

test "a breeder who has its id can't tell what became of another's application" with scenarios {
  set_time_limit(5m)
  two_worlds.run(play_with_herd, worlds => {
    (registrar, ana, (bo, _)) = (signed_in("admin"), joined("ana"), invited("bo"))
    id = ana.send(Server.applications.apply(lucero()))
    evidence = case_file(ana, id).evidence
    _ = worlds.secretly_either(
      owner: ana,
      outsiders: [bo, anonymous()],
      () => registrar.post_call(refusing(registrar, id)),
      () => {
        change_to(ana, id, paloma())
        ana.post_call(Server.applications.withdraw(Seen.of(case_file(ana, id).evidence.version)))
      },
    )

    guess_at(bo, evidence)
    try_other_calls(bo)
  })
}

// The book shows everyone the calf and when it was entered, so those are the same in both worlds.
test "a breeder can't tell an admitted calf's note, history or reason" with scenarios {
  set_time_limit(5m)
  two_worlds.run(play_with_herd, worlds => {
    (registrar, ana, (bo, _)) = (signed_in("admin"), joined("ana"), invited("bo"))
    id = ana.send(Server.applications.apply(lucero()))
    (evidence, due) = (case_file(ana, id).evidence, Clock.now() + 1s)
    _ = worlds.secretly_either(
      owner: ana,
      outsiders: [bo, anonymous()],
      () => {
        registrar.send(refusing(registrar, id))
        change_to(ana, id, Calf { ..lucero(), note: "The first sample was spoiled." })
        admit_at(due, registrar, id, "The second sample fits.")
      },
      () => admit_at(due, registrar, id, "In order."),
    )

    guess_at(bo, evidence)
    _ = bo.send(Server.pedigree.page(5))
    for word in ["Lucero", "sample"] { _ = bo.send(Server.book.suggest(:bull, word)) }
  })
}

fn admit_at(due: Moment, registrar: TestClient, id: Str, reason: Reason) -> Reply {
  call = Server.decisions.admit(Seen.of(case_file(registrar, id).evidence), reason)
  wait(due - Clock.now())
  registrar.post_call(call)
}

// A write is refused if what it sends back is out of date. That mustn't confirm a stranger's guess
// at the calf, or at the length of its history.
fn guess_at(stranger: TestClient, evidence: Evidence) {
  id = evidence.version.id
  _ = stranger.post_call(Server.case_files.get(id))
  _ = stranger.post_call(Server.case_files.breeder_address(id))
  for revision in 1..=4 {
    for calf in [lucero(), paloma()] {
      _ = stranger.post_call(Server.applications.change(id, Seen.of(revision), Edit.of(calf, calf)))
    }

    guess = Evidence { ..evidence, version: Version { id, revision } }
    _ = stranger.post_call(Server.applications.withdraw(Seen.of(guess.version)))
    _ = stranger.post_call(Server.decisions.admit(Seen.of(guess), "A guess."))
    _ = stranger.post_call(Server.decisions.refuse(Seen.of(guess), "A guess."))
  }
}

// two_worlds can't make up good arguments for these calls by itself.
fn try_other_calls(breeder: TestClient) {
  id = breeder.send(Server.applications.apply(lucero()))
  change_to(breeder, id, paloma())
  _ = breeder.post_call(admitting(breeder, id))
  _ = breeder.post_call(refusing(breeder, id))
  _ = breeder.send(Server.book.suggest(:bull, "Lucero"))
  for parent in 1..=4 { _ = breeder.send(Server.waiting_calves.list(parent)) }
  _ = breeder.post_call(correcting(signed_in("admin"), 1, _ => {}))
}

// List what a lower role may use after `except`, so that a route that's added later is refused too.
const only_for_admins = """
  /_calls/people/* except /_calls/people/list /_calls/people/invite /_calls/people/withdraw
  /_calls/people/set_disabled
  """

// This is called for each of two users, on one server. If the test can't make an export work, it
// prints a line to add here, and a release waits for that.
fn set_up_users(name: Str) -> Customer {
  (user, signed_out, admin) = (joined(name), joined("old-{name}"), signed_in("admin"))
  expect signed_out.post("/_calls/sign_out", "").status() == 204
  ((clerk, _), (leaver, leaver_account)) =
    (invited("clerk-{name}", :registrar), invited("left-{name}", :registrar))
  var calf = lucero()
  calf.particulars.name = "Calf of {name}"
  calf.particulars.tag = name
  id = user.send(Server.applications.apply(calf))
  for sex in Sex.all {
    calf.particulars.sex = sex
    change_to(user, id, calf)
  }

  for number in [cacique, mora, 5] {
    correct_now(clerk, number, it => { it.particulars.lab_report = "Report {Clock.now()}" })
  }

  Customer {
    people: [user],
    staff: [copy admin, copy clerk],  // They may see every user's data.
    staff_only: [
      "/_calls/people/*", "/_calls/founders/*", "/_calls/corrections/*", "/_calls/decisions/*",
    ],
    refused: [(signed_out, "/_calls/account/me"), (clerk, only_for_admins)],
    leavers: [(leaver, admin.new_call(Server.people.set_disabled(leaver_account, true)))],
  }
}
