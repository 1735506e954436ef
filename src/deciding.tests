// Admitting and refusing, through the page.
import test_tabs { css }
import server/scenarios { TestClient, wait }
import ../share/applying { Calf }
import ./account { joined, signed_in }
import ./applications { case_file, change_to, withdraw_now }
import ./decisions { refusing }
import ./corrections { correct_now }
import ./herd { cacique, lucero, paloma, pampero }
import ./main { play_with_herd }
import ./typing { decide }

with scenarios, test_tabs

test "a registrar admits one calf, goes on to the next, and refuses it" {
  play_with_herd(() => {
    ana = joined("ana")
    for calf in [lucero(), paloma()] { _ = ana.send(Server.applications.apply(calf)) }
    tab = signed_in("admin").open_tab("/")
    tab.click("Lucero")
    tab.click("Use the check's finding")
    tab.click("Admit")
    tab.click("Admit the calf")
    expect tab.texts(css(".outcome")) == [
      "Admitted as HB 0005 by Admin: The markers fit Pampero and Aurora at all 6 places tested.",
    ]

    tab.click("Next waiting application")
    expect tab.is_disabled("Admit")
    expect tab.is_visible("It can't be admitted. The calf's markers don't fit its claimed parents.")
    tab.click("Use the check's finding")
    tab.click("Refuse")
    expect tab.texts(css(".outcome"))
      == ["Refused by Admin: The markers don't fit Pampero and Mora at ETH10, ETH225, and TGLA227."]
    expect not tab.is_visible("Next waiting application") and not tab.is_visible("Your decision")
  })
}

test "neither decision is made without a reason, and the breeder isn't offered one" {
  play_with_herd(() => {
    ana = joined("ana")
    id = ana.send(Server.applications.apply(lucero()))
    expect not ana.open_tab("/applications/{id}", browser: "ana's").is_visible("Your decision")
    tab = signed_in("admin").open_tab("/applications/{id}")
    tab.type("Reason", "  ")
    tab.click(each("Admit", "Refuse"))
    expect tab.is_visible("Give a reason, in up to 1,000 characters.")
    expect case_file(ana, id).status is :waiting
  })
}

test "a registrar is stopped if the application changes while they're confirming" {
  play_with_herd(() => {
    ana = joined("ana")
    id = ana.send(Server.applications.apply(lucero()))
    tab = signed_in("admin").open_tab("/applications/{id}")
    tab.type("Reason", "In order.")
    tab.click("Admit")
    change_to(ana, id, Calf { ..paloma(), sire: cacique })
    wait(2s)
    tab.click("Admit the calf")
    expect tab.has_text(css("body"), "has changed since")
    expect case_file(ana, id).status is :waiting
  })
}

test "a registrar is stopped if the application was withdrawn and came back as another calf" {
  play_with_herd(() => {
    ana = joined("ana")
    id = ana.send(Server.applications.apply(lucero()))
    tab = signed_in("admin").open_tab("/applications/{id}")
    withdraw_now(ana, id)
    wait(1s)
    change_to(ana, id, Calf { ..paloma(), sire: cacique })
    wait(2s)
    tab.type("Reason", "It agrees with the lab's report.")
    tab.click("Admit")
    tab.click("Admit the calf")
    expect case_file(ana, id).status is :waiting
    expect tab.has_text(css("body"), "has changed since")
  })
}

type Interruption = change | withdrawal | refusal | correction

// The registrar's own steps here are made on another device, so their page didn't make them.
test "whatever happens after the screen opens, the first press is stopped and the second decides" (
  before_opening: Interruption,
  first: Interruption,
  later: [Interruption?; 2],
  admits: Bool,
) {
  set_time_limit(5m)
  play_with_herd(() => {
    (registrar, ana) = (signed_in("admin"), joined("ana"))
    id = ana.send(Server.applications.apply(lucero()))
    interrupt(registrar, ana, id, before_opening)
    tab = registrar.open_tab("/applications/{id}")
    interrupt(registrar, ana, id, first)
    for next in later { interrupt(registrar, ana, id, next else continue) }
    if case_file(ana, id).status is not :waiting { interrupt(registrar, ana, id, :change) }

    button = if admits { "Admit" } else { "Refuse" }
    _ = decide(tab, button)
    expect case_file(ana, id).status is :waiting
    expect tab.has_text(css("body"), "has changed since")
    _ = decide(tab, button)
    expect case_file(ana, id).status == if admits { :admitted } else { :refused }
  })
}

fn interrupt(registrar: TestClient, breeder: TestClient, id: Str, interruption: Interruption) {
  is_waiting = case_file(breeder, id).status is :waiting
  match interruption {
    :withdrawal if is_waiting => withdraw_now(breeder, id)
    :refusal if is_waiting => registrar.send(refusing(registrar, id))
    :correction => correct_now(registrar, pampero, sire => {
      sire.particulars.name = "{sire.particulars.name}I"
    })
    else => change_to(breeder, id, Calf { ..lucero(), note: "Sent at {Clock.now()}." })
  }

  wait(2s)
}
