// The page warns when it removes a field that has unsaved text. That has to be true each time.
import test_tabs { BrowserTab, css }
import server/scenarios { wait }
import ./applications { case_file, withdraw_now }
import ./founders
import ./herd { hb_lucero, zonda }
import ./main { play_with_family }
import ./typing { pick_parent, type_particulars }
import ./waiting_calves { brisa, sol }

with scenarios, test_tabs

fn warnings(tab: BrowserTab) -> List<Text> { tab.texts(css("#notices > *")) }

// This measures the page, so it runs in Chromium.
test "two calves are applied for on a phone, and no warning covers the form or the navigation" {
  set_time_limit(3m)
  play_with_family((_, ana, _) => {
    tab = ana.open_tab("/")
    tab.resize(390, 800)
    for (calf, uses_mouse) in [(sol(), true), (brisa(), false)] {
      tab.click("Apply for a calf")
      type_particulars(tab, calf.particulars)
      for (role, typed) in [("Sire", "pamp"), ("Dam", "auro")] {
        tab.type(role, typed)
        wait(1s)
        if uses_mouse { tab.click(css("[role=option]")) } else { tab.press("enter") }
        wait(1s)
        expect warnings(tab) == []
      }

      // In Chromium, a click fails if something covers its target.
      tab.click("Send to the registrar")
      wait(1s)
      expect case_file(ana, tab.address().cut_last('/').1 else never).calf == calf
      expect warnings(tab) == []
      tab.click("Applications")
    }
  })
}

test "a sire is chosen in a correction with no warning" {
  play_with_family((rita, _, _) => {
    hb_zonda = rita.send(Server.founders.enter(zonda()))
    tab = rita.open_tab("/book/{hb_lucero}/correct")
    tab.click("Change the sire")
    pick_parent(tab, "Sire", "zon")
    expect warnings(tab) == []
    tab.type("Reason", "The wrong bull was named.")
    tab.click("Preview")
    tab.click("Save")
    expect tab.is_visible("Zonda (HB {hb_zonda.zero_pad(4)})") and warnings(tab) == []
  })
}

test "a registrar is shown the reason that they had typed, if the application is withdrawn" {
  play_with_family((rita, ana, _) => {
    id = ana.send(Server.applications.apply(sol()))
    tab = rita.open_tab("/applications/{id}")
    tab.type("Reason", "The report is in order.")
    withdraw_now(ana, id)
    wait(2s)
    expect warnings(tab) == [
      "This page has changed, and your text may not have been saved. You had typed: “The report is in order.” Dismiss",
    ]
  })
}
