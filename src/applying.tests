// Applying and changing an application, through the page.
import test_tabs { BrowserTab, css }
import server/scenarios { becomes_true, wait }
import ./account { joined, signed_in }
import ./applications { case_file, change_to, withdraw_now }
import ./decisions { admitting, refusing }
import ./herd { brisa, cacique, lucero, paloma, sol }
import ./main { play_with_family, play_with_herd }
import ./typing { pick_parent, type_particulars, warnings }

with scenarios, test_tabs

fn fill_in_lucero(tab: BrowserTab) {
  tab.click("Apply for a calf")
  type_particulars(tab, lucero().particulars)
  pick_parent(tab, "Sire", "pamp")
  pick_parent(tab, "Dam", "lm 87")
}

test "a breeder sees the check as they type, and what's saved is what they typed" {
  play_with_herd(() => {
    ana = joined("ana")
    tab = ana.open_tab("/")
    fill_in_lucero(tab)
    expect tab.texts(css(".large-share")) == ["7/8 87.5%"]
    expect tab.texts(css(".finding")).map(text => Text(text[..3]).trim().to_int() else 0)
      == [180, 133, 217, 150, 206, 91]
    tab.type("ETH225 first value", "141")
    expect tab.is_visible("Parentage fails at ETH225.")
    tab.type("ETH225 first value", "140")
    expect tab.is_visible("Parentage passes at all 6 markers.")

    tab.set_network(each(:ok, :lost_reply(1)))
    tab.click("Send to the registrar")
    expect becomes_true(5s, () => tab.is_visible("ana applied"))
    expect case_file(ana, tab.address().cut_last('/').1 else never).calf == lucero()

    tab.click("Applications")
    expect tab.texts(css(".row-link")) == ["Lucero"]
    tab.click("Apply for a calf")
    expect tab.value("Name") == "" and tab.value("Estancia") == "La Martina"
  })
}

test "only bulls are offered as the sire" {
  play_with_herd(() => {
    tab = joined("ana").open_tab("/applications/new")
    tab.type("Sire", "a")
    wait(1s)
    expect tab.texts(css("[role=option] strong")) == ["Cacique", "Pampero"]
  })
}

test "a parent that's missing or too young is pointed out, and a reload loses nothing" {
  play_with_herd(() => {
    tab = joined("ana").open_tab("/")
    fill_in_lucero(tab)
    tab.type("Born", "2019-08-01")
    tab.reload()
    tab.click("Send to the registrar")
    expect tab.texts(css(".parent-picker .field-error")) == ["Aurora wasn't born before this calf."]
    tab.click("Change the sire")
    tab.click("Send to the registrar")
    expect tab.is_focused("Sire") and tab.address() == "/applications/new"
  })
}

test "a breeder corrects a refused application's sire" {
  play_with_herd(() => {
    (registrar, ana) = (signed_in("admin"), joined("ana"))
    id = ana.send(Server.applications.apply(paloma()))
    registrar.send(refusing(registrar, id))
    tab = ana.open_tab("/applications/{id}")
    tab.click("Correct and send again")
    expect tab.is_visible("It was refused: The sire is ruled out.")
    tab.click("Change the sire")
    pick_parent(tab, "Sire", "cacique")
    tab.set_network(each(:ok, :lost_reply(1)))
    tab.click("Send to the registrar")
    wait(5s)
    expect tab.texts(css("h1 .badge")) == ["Waiting"]
      and tab.texts(css(".large-share")) == ["7/16 43.75%"]
    expect case_file(ana, id).calf.sire == cacique
  })
}

test "a change that arrives just after the admission is refused" {
  play_with_herd(() => {
    (registrar, ana) = (signed_in("admin"), joined("ana"))
    id = ana.send(Server.applications.apply(lucero()))
    tab = ana.open_tab("/applications/{id}/change")
    tab.type("Name", "Too late")
    tab.set_network(:late_request(2s))
    tab.click("Send to the registrar")
    _ = registrar.send(admitting(registrar, id))
    wait(10s)
    expect tab.has_text(css("main"), "This calf has been admitted, so its application is closed.")
    expect case_file(ana, id).calf == lucero()
  })
}

test "a change that arrives after its breeder has withdrawn doesn't undo the withdrawal" {
  play_with_herd(() => {
    ana = joined("ana")
    id = ana.send(Server.applications.apply(lucero()))
    tab = ana.open_tab("/applications/{id}/change")
    tab.type("Name", "Lucerito")
    tab.set_network(:late_request(2s))
    tab.click("Send to the registrar")
    withdraw_now(ana, id)
    wait(10s)
    expect case_file(ana, id).status is :withdrawn
    expect tab.has_text(css("main"), "has changed since")

    tab.click("Send to the registrar")
    expect tab.texts(css("h1")) == ["LuceritoWaiting"]
  })
}

test "Cancel drops what was typed in either form, with no warning" {
  play_with_family((_, ana, _) => {
    id = ana.send(Server.applications.apply(sol()))
    tab = ana.open_tab("/applications/{id}")
    tab.click("Change")
    tab.type("Name", "Solito")
    tab.click("Cancel")
    expect tab.texts(css(".history p")) == ["ana applied"] and warnings(tab) == []
    tab.click("Change")
    expect tab.value("Name") == "Sol"

    tab.click("Applications")
    tab.click("Apply for a calf")
    tab.type("Name", "Brisa")
    pick_parent(tab, "Sire", "Pampero")
    tab.click("Cancel")
    expect tab.address() == "/" and warnings(tab) == []
    tab.click("Apply for a calf")
    expect tab.value("Name") == "" and tab.value("Sire") == ""
    expect tab.value("Estancia") == "La Martina" and warnings(tab) == []
  })
}

test "a form starts with the estancia of the last calf applied for, whatever has happened since" {
  play_with_family((rita, ana, _) => {
    var first = brisa(), second = sol()
    second.particulars.estancia = "El Tala"
    first_id = ana.send(Server.applications.apply(first))
    withdraw_now(ana, ana.send(Server.applications.apply(second)))
    first.particulars.estancia = "El Ombú"
    change_to(ana, first_id, first)
    expect ana.open_tab("/applications/new").value("Estancia") == "El Tala"
    expect rita.open_tab("/applications/new", browser: "office").value("Estancia") == ""
  })
}
