// A registrar is told once of each change to an application, wherever they've been in between.
import test_tabs { BrowserTab, css }
import server/scenarios { TestClient, wait }
import ../share/applying { Calf }
import ../share/cattle { Name }
import ./applications { case_file, change_to }
import ./corrections { preview_and_save }
import ./main { play_with_family }
import ./pedigree
import ./waiting_calves { brisa, sol }

with scenarios, test_tabs

fn do_nothing() {}

// Gives what the page then says.
fn decide(tab: BrowserTab, button: Str, while_confirming: fn() = do_nothing) -> List<Text> {
  tab.type("Reason", "I've read it.")
  tab.click(button)
  if button == "Admit" {
    while_confirming()
    tab.click("Admit the calf")
  }

  wait(2s)
  tab.texts(css(".outcome, .form-error, #notices"))
}

fn is_stopped(said: [Text]) -> Bool { said is [only] and only.contains("has changed since") }

const admitted: List<Text> = ["Admitted as HB 0009 by rita: I've read it."]

fn amend(breeder: TestClient, id: Str, make_edit: fn(edit Calf)) {
  var calf = case_file(breeder, id).calf
  make_edit(edit calf)
  change_to(breeder, id, calf)
  wait(2s)
}

test "a change that's made while the registrar is on the sire's page stops them once" {
  play_with_family((rita, ana, _) => {
    id = ana.send(Server.applications.apply(sol()))
    tab = rita.open_tab("/applications/{id}")
    tab.click("Pampero (HB 0001)")
    amend(ana, id, calf => { calf.particulars.tag = "LM 999" })
    if each(true, false) { tab.back() } else { tab.click("Sol") }
    expect is_stopped(decide(tab, each("Admit", "Refuse")))
    expect case_file(ana, id).status is :waiting

    expect decide(tab, "Admit") == admitted
    expect ana.send(Server.pedigree.page(9)).entry.particulars.tag == "LM 999"
  })
}

test "a registrar who comes back to an application that hasn't changed isn't stopped" {
  play_with_family((rita, ana, _) => {
    tab = rita.open_tab("/applications/{ana.send(Server.applications.apply(sol()))}")
    tab.click("Pampero (HB 0001)")
    tab.back()
    expect decide(tab, "Admit") == admitted
  })
}

test "a registrar who leaves to correct the sire isn't stopped" {
  play_with_family((rita, ana, _) => {
    tab = rita.open_tab("/applications/{ana.send(Server.applications.apply(brisa()))}")
    tab.click("Pampero (HB 0001)")
    tab.click("Correct")
    tab.type("BM1824 second value", "184")
    tab.type("Reason", "Mistyped.")
    preview_and_save(tab)
    tab.click("Brisa")
    expect decide(tab, "Admit") == admitted
  })
}

test "a registrar who refused a calf isn't stopped when they open it again, once it's sent back" {
  play_with_family((rita, ana, _) => {
    id = ana.send(Server.applications.apply(sol()))
    tab = rita.open_tab("/applications/{id}")
    expect decide(tab, "Refuse") == ["Refused by rita: I've read it."]
    tab.click("Applications")
    amend(ana, id, calf => { calf.note = "Here is the report." })
    tab.click("Sol")
    expect decide(tab, "Admit") == admitted
  })
}

test "each change that's made while the confirmation is open stops a registrar just once" {
  play_with_family((rita, ana, _) => {
    id = ana.send(Server.applications.apply(sol()))
    tab = rita.open_tab("/applications/{id}")
    names: List<Name> = each(["Solito"], ["Solcito", "Solito"])
    for name in names {
      expect is_stopped(decide(tab, "Admit", while_confirming: () => {
        amend(ana, id, calf => { calf.particulars.name = name })
      }))

      wait(1m)
    }

    expect decide(tab, "Admit") == admitted
    expect ana.send(Server.pedigree.page(9)).entry.particulars.name == "Solito"
  })
}
