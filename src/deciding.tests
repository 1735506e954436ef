// Admitting and refusing, through the page.
import test_tabs { css }
import server/scenarios { wait }
import ../share/applying { Calf }
import ./account { joined, signed_in }
import ./applications { case_file, change_to, withdraw_now }
import ./herd { cacique, lucero, paloma }
import ./main { play_with_herd }

with scenarios, test_tabs

test "a registrar admits one calf, goes on to the next, and refuses it" {
  play_with_herd(() => {
    ana = joined("ana")
    for calf in [lucero(), paloma()] { _ = ana.send(Server.applications.apply(calf)) }
    tab = signed_in("admin").open_tab("/")
    tab.click("Lucero")
    tab.click("Use the check's finding")
    tab.click("Admit")
    tab.click("Admit the calf")
    expect tab.texts(css(".outcome")) == [
      "Admitted as HB 0005 by Admin: The markers fit Pampero and Aurora at all 6 places tested.",
    ]

    tab.click("Next waiting application")
    expect tab.is_disabled("Admit")
    expect tab.is_visible("It can't be admitted. The calf's markers don't fit its claimed parents.")
    tab.click("Use the check's finding")
    tab.click("Refuse")
    expect tab.texts(css(".outcome"))
      == ["Refused by Admin: The markers don't fit Pampero and Mora at ETH10, ETH225, and TGLA227."]
    expect not tab.is_visible("Next waiting application") and not tab.is_visible("Your decision")
  })
}

test "neither decision is made without a reason, and the breeder isn't offered one" {
  play_with_herd(() => {
    ana = joined("ana")
    id = ana.send(Server.applications.apply(lucero()))
    expect not ana.open_tab("/applications/{id}", browser: "ana's").is_visible("Your decision")
    tab = signed_in("admin").open_tab("/applications/{id}")
    tab.type("Reason", "  ")
    tab.click(each("Admit", "Refuse"))
    expect tab.is_visible("Give a reason, in up to 1,000 characters.")
    expect case_file(ana, id).status is :waiting
  })
}

test "a registrar is stopped if the application changes while they're confirming" {
  play_with_herd(() => {
    ana = joined("ana")
    id = ana.send(Server.applications.apply(lucero()))
    tab = signed_in("admin").open_tab("/applications/{id}")
    tab.type("Reason", "In order.")
    tab.click("Admit")
    change_to(ana, id, Calf { ..paloma(), sire: cacique })
    wait(2s)
    tab.click("Admit the calf")
    expect tab.has_text(css("body"), "has changed since")
    expect case_file(ana, id).status is :waiting
  })
}

test "a registrar is stopped if the application was withdrawn and came back as another calf" {
  play_with_herd(() => {
    ana = joined("ana")
    id = ana.send(Server.applications.apply(lucero()))
    tab = signed_in("admin").open_tab("/applications/{id}")
    withdraw_now(ana, id)
    wait(1s)
    change_to(ana, id, Calf { ..paloma(), sire: cacique })
    wait(2s)
    tab.type("Reason", "It agrees with the lab's report.")
    tab.click("Admit")
    tab.click("Admit the calf")
    expect case_file(ana, id).status is :waiting
    expect tab.has_text(css("body"), "has changed since")
  })
}
