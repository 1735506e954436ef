// Admitting and refusing. stopped_decisions.tests has what happens when there's been a change.
import calls { ExportCall }
import tasks
import test_tabs { css }
import extra/data_table { Query }
import server/scenarios { TestClient }
import ../share/applying { Calf }
import ./account { joined, signed_in }
import ./applications { case_file, change_to, withdraw_now }
import ./book
import ./herd { brisa, cacique, lucero, paloma, sol }
import ./main { play_with_family, play_with_herd }
import ./people { invited }
import ./typing { decide }

with scenarios, test_tabs

// These calls decide on the application as it is when they're made, however late they're sent.
pub fn admitting(registrar: TestClient, id: Str) -> ExportCall<Int> {
  Server.decisions.admit(Seen.of(case_file(registrar, id).evidence), "The report is in order.")
}

pub fn refusing(registrar: TestClient, id: Str) -> ExportCall<()> {
  Server.decisions.refuse(Seen.of(case_file(registrar, id).evidence), "The sire is ruled out.")
}

// Has the breeder apply and the admin admit, and returns the calf's number.
pub fn admit_calf(breeder: TestClient, calf: Calf) -> Int {
  registrar = signed_in("admin")
  registrar.send(admitting(registrar, breeder.send(Server.applications.apply(calf))))
}

fn book_size(member: TestClient) -> Int { member.send(Server.book.list(Query {})).total }

test "an admitted calf is in the book with its parents' average, and its application is closed" {
  play_with_herd(() => {
    (registrar, ana) = (signed_in("admin"), joined("ana"))
    id = ana.send(Server.applications.apply(lucero()))
    expect registrar.send(admitting(registrar, id)) == 5
    newest = copy ana.send(Server.book.list(Query {})).rows[0]
    expect newest.name == "Lucero" and newest.share.fraction() == "7/8"

    file = case_file(ana, id)
    expect file.status is :admitted and file.change_refusal is not none and not file.may_withdraw
    closed = "This calf has been admitted, so its application is closed."
    expect change_to(ana, id, paloma()) fails e and e.message == closed
    expect withdraw_now(ana, id) fails e and e.message == closed
    expect registrar.send(refusing(registrar, id)) fails e and e.message == closed
  })
}

test "a calf whose markers don't fit is refused, and admitted once its sire is corrected" {
  play_with_herd(() => {
    (registrar, ana) = (signed_in("admin"), joined("ana"))
    id = ana.send(Server.applications.apply(paloma()))
    expect registrar.send(admitting(registrar, id)) fails e
      and e.message == "The calf's markers don't fit its claimed parents."
    registrar.send(refusing(registrar, id))
    expect case_file(ana, id).status is :refused and book_size(ana) == 4

    change_to(ana, id, Calf { ..paloma(), sire: cacique })
    expect registrar.send(admitting(registrar, id)) == 5
  })
}

test "the server refuses a blank reason that the page wouldn't send" {
  play_with_herd(() => {
    (registrar, ana) = (signed_in("admin"), joined("ana"))
    id = ana.send(Server.applications.apply(lucero()))
    var call = registrar.new_call(refusing(registrar, id))
    call.body = call.body.replace("The sire is ruled out.", each("", " ", "\u{a0}\u{200b}"))
    expect call.send().contains("Give a reason")
    expect case_file(ana, id).status is :waiting
  })
}

test "a breeder can't decide, and nor can a registrar on their own application" {
  play_with_herd(() => {
    (applicant, _) = invited("rita", each(:breeder, :registrar))
    id = applicant.send(Server.applications.apply(lucero()))
    expect not case_file(applicant, id).may_decide
    expect applicant.send(admitting(applicant, id)) fails e and e.kind is :forbidden
    expect applicant.send(refusing(applicant, id)) fails e and e.kind is :forbidden
  })
}

test "of two breeders' calves with one ear tag, only the first is admitted" {
  play_with_herd(() => {
    registrar = signed_in("admin")
    second = joined("bo").send(Server.applications.apply(lucero()))
    _ = admit_calf(joined("ana"), lucero())
    expect registrar.send(admitting(registrar, second)) fails e
      and e.message == "That ear tag belongs to Lucero (HB 0005)."
  })
}

test "when two registrars and the breeder act at once, just one of them succeeds" {
  play_with_herd(() => {
    (admin, (rita, _), ana) = (signed_in("admin"), invited("rita", :registrar), joined("ana"))
    id = ana.send(Server.applications.apply(lucero()))
    (admit_it, refuse_it) = (admitting(admin, id), refusing(rita, id))
    withdraw_it = Server.applications.withdraw(Seen.of(case_file(ana, id).evidence.version))
    replies = simulate(only: [], () => {
      tasks.map_index(4, i => match i {
        0 => admin.post_call(admit_it)
        1 => rita.post_call(admit_it)
        2 => rita.post_call(refuse_it)
        else => ana.post_call(withdraw_it)
      })
    })

    file = case_file(ana, id)
    expect replies.count(reply => reply.status() < 300) == 1 and file.history.size == 2
    expect book_size(ana) == (if file.status is :admitted { 5 } else { 4 })
  })
}

test "a calf is admitted once, even if the server crashes or its disk fails" {
  play_with_herd(() => {
    (registrar, ana) = (signed_in("admin"), joined("ana"))
    id = ana.send(Server.applications.apply(lucero()))
    (sender, call) = (registrar.with_header("idempotency-key", "admit"), admitting(registrar, id))
    _ = simulate(() => sender.post_call(call))
    expect sender.send(call) == 5
    expect book_size(ana) == 5 and case_file(ana, id).status is :admitted
  })
}

test "a registrar admits one calf, goes on to the next, and refuses it" {
  play_with_herd(() => {
    ana = joined("ana")
    for calf in [lucero(), paloma()] { _ = ana.send(Server.applications.apply(calf)) }
    tab = signed_in("admin").open_tab("/")
    tab.click("Lucero")
    tab.click("Use the check's finding")
    tab.click("Admit")
    tab.click("Admit the calf")
    expect tab.texts(css(".outcome")) == [
      "Admitted as HB 0005 by Admin: The markers fit Pampero and Aurora at all 6 places tested.",
    ]

    tab.click("Next waiting application")
    expect tab.is_disabled("Admit")
    expect tab.is_visible("It can't be admitted. The calf's markers don't fit its claimed parents.")
    tab.click("Use the check's finding")
    tab.click("Refuse")
    expect tab.texts(css(".outcome"))
      == ["Refused by Admin: The markers don't fit Pampero and Mora at ETH10, ETH225, and TGLA227."]
    expect not tab.is_visible("Next waiting application") and not tab.is_visible("Your decision")
  })
}

test "a registrar's own application offers no decision, and is never their next" {
  play_with_family((rita, ana, _) => {
    own_id = rita.send(Server.applications.apply(brisa()))
    id = ana.send(Server.applications.apply(sol()))
    tab = rita.open_tab("/applications/{own_id}")
    expect not tab.is_visible("Your decision")

    tab.click("Next waiting application")
    expect tab.address() == "/applications/{id}"
    expect decide(tab, "Admit") == ["Admitted as HB 0009 by rita: I've read it."]
    expect not tab.is_visible("Next waiting application")
    expect case_file(rita, own_id).status is :waiting
  })
}

test "neither decision is made without a reason, and the breeder isn't offered one" {
  play_with_herd(() => {
    ana = joined("ana")
    id = ana.send(Server.applications.apply(lucero()))
    expect not ana.open_tab("/applications/{id}", browser: "ana's").is_visible("Your decision")
    tab = signed_in("admin").open_tab("/applications/{id}")
    tab.type("Reason", "  ")
    tab.click(each("Admit", "Refuse"))
    expect tab.is_visible("Give a reason, in up to 1,000 characters.")
    expect case_file(ana, id).status is :waiting
  })
}
