import server/access_test { Customer }
import server/scenarios { TestClient, anonymous }
import server/two_worlds
import ./account { joined, signed_in }
import ./applications { change_to }
import ./book
import ./decisions { admitting, refusing }
import ./herd { lucero, paloma }
import ./main { play_with_herd }
import ./people { invited }

// This fails if a user can see or change what's another's, or use what's only for staff. It finds
// each export by itself. Whatever the app is meant to share is listed here.
test "each route keeps users apart" with scenarios {
  set_time_limit(5m)
  access_test.run(play_with_herd, set_up_users, [
    :shared("/_calls/account/join"),
    :shared("/_calls/reset/*"),
    :shared("/_calls/book/*"),
    :shared("/_calls/pedigree/*"),
  ])
}

// The test above lets a `:shared` route send anything. This one plays a scene twice, changing only
// a secret, and fails if any route then sends an outsider something different.
test "only staff can tell what a member's email address is" with scenarios {
  set_time_limit(5m)
  two_worlds.run(play_with_herd, worlds => {
    (admin, (bo, _)) = (signed_in("admin"), invited("bo"))
    _ = worlds.secretly_either(
      owner: admin,
      outsiders: [bo, anonymous()],
      () => admin.post_call(Server.people.invite("Ann", "ann@example.com", :breeder)),
      () => admin.post_call(Server.people.invite("Ann", "amy@example.com", :breeder)),
    )
    try_other_calls(bo)
  })
}

test "a breeder can't tell what another has applied for" with scenarios {
  set_time_limit(5m)
  two_worlds.run(play_with_herd, worlds => {
    (ana, (beto, _)) = (joined("ana"), invited("beto"))
    _ = worlds.secretly_either(
      owner: ana,
      outsiders: [beto, anonymous()],
      () => ana.post_call(Server.applications.apply(lucero())),
      () => ana.post_call(Server.applications.apply(paloma())),
    )
    try_other_calls(beto)
  })
}

// two_worlds can't make up good arguments for these calls by itself.
fn try_other_calls(breeder: TestClient) {
  id = breeder.send(Server.applications.apply(lucero()))
  change_to(breeder, id, paloma())
  _ = breeder.post_call(admitting(breeder, id))
  _ = breeder.post_call(refusing(breeder, id))
  _ = breeder.send(Server.book.suggest(:bull, "Lucero"))
}

// List what a lower role may use after `except`, so that a route that's added later is refused too.
const only_for_admins = """
  /_calls/people/* except /_calls/people/list /_calls/people/invite /_calls/people/withdraw
  /_calls/people/set_disabled
  """

// This is called for each of two users, on one server. If the test can't make an export work, it
// prints a line to add here, and a release waits for that.
fn set_up_users(name: Str) -> Customer {
  (user, signed_out, admin) = (joined(name), joined("old-{name}"), signed_in("admin"))
  expect signed_out.post("/_calls/sign_out", "").status() == 204
  ((clerk, _), (leaver, leaver_id)) =
    (invited("clerk-{name}", :registrar), invited("left-{name}", :registrar))
  var calf = lucero()
  calf.particulars.name = "Calf of {name}"
  calf.particulars.tag = name
  _ = user.send(Server.applications.apply(calf))
  Customer {
    people: [user],
    staff: [copy admin, copy clerk],  // They may see every user's data.
    staff_only: ["/_calls/people/*", "/_calls/founders/*", "/_calls/decisions/*"],
    refused: [(signed_out, "/_calls/account/me"), (clerk, only_for_admins)],
    leavers: [(leaver, admin.new_call(Server.people.set_disabled(leaver_id, true)))],
  }
}
