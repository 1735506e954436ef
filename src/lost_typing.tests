// The page warns when it removes a field that has unsaved text. That has to be true each time.
import test_tabs { BrowserTab, css }
import server/scenarios { wait }
import ../share/cattle { Sex }
import ./applications { case_file, withdraw_now }
import ./founders
import ./herd { brisa, hb_lucero, sol, zonda }
import ./main { play_with_family }
import ./typing { pick_parent, preview_and_save, type_particulars, warnings }

with scenarios, test_tabs

// This measures the page, so it runs in Chromium.
test "two calves are applied for on a phone, and no warning covers the form or the navigation" {
  set_time_limit(3m)
  play_with_family((_, ana, _) => {
    tab = ana.open_tab("/")
    tab.resize(390, 800)
    for (calf, uses_mouse) in [(sol(), true), (brisa(), false)] {
      tab.click("Apply for a calf")
      type_particulars(tab, calf.particulars)
      for (role, typed) in [("Sire", "pamp"), ("Dam", "auro")] {
        tab.type(role, typed)
        wait(1s)
        if uses_mouse { tab.click(css("[role=option]")) } else { tab.press("enter") }
        wait(1s)
        expect warnings(tab) == []
      }

      // In Chromium, a click fails if something covers its target.
      tab.click("Send to the registrar")
      wait(1s)
      expect case_file(ana, tab.address().cut_last('/').1 else never).calf == calf
      expect warnings(tab) == []
      tab.click("Applications")
    }
  })
}

test "a sire is chosen in a correction with no warning" {
  play_with_family((rita, _, _) => {
    hb_zonda = rita.send(Server.founders.enter(zonda()))
    tab = rita.open_tab("/book/{hb_lucero}/correct")
    tab.click("Change the sire")
    pick_parent(tab, "Sire", "zon")
    expect warnings(tab) == []
    tab.type("Reason", "The wrong bull was named.")
    tab.click("Preview")
    tab.click("Save")
    expect tab.is_visible("Zonda (HB {hb_zonda.zero_pad(4)})") and warnings(tab) == []
  })
}

test "a registrar is shown the reason that they had typed, if the application is withdrawn" {
  play_with_family((rita, ana, _) => {
    id = ana.send(Server.applications.apply(sol()))
    tab = rita.open_tab("/applications/{id}")
    tab.type("Reason", "The report is in order.")
    withdraw_now(ana, id)
    wait(2s)
    expect warnings(tab) == [
      "This page has changed, and your text may not have been saved. You had typed: “The report is in order.” Dismiss",
    ]
  })
}

type Form = applying | changing | correcting
type Way = mouse | enter | arrows

// On a slow line, the server's answer to the choice comes late.
data Choice { role: Sex, way: Way, is_line_slow: Bool }

test "however a form's parents are chosen, each shows at once and is saved, with no warning" (
  form: Form,
  first: Choice,
  later: [Choice?; 2],
  loses_reply: Bool,
) {
  set_time_limit(5m)
  play_with_family((rita, ana, _) => {
    tab = match form {
      :applying => ana.open_tab("/applications/new")
      :changing =>
        ana.open_tab("/applications/{ana.send(Server.applications.apply(brisa()))}/change")
      :correcting => rita.open_tab("/book/{hb_lucero}/correct")
    }

    choose(tab, first)
    for next in later { choose(tab, next else continue) }
    for role in Sex.all {
      if tab.is_visible(css("#pick-{role.name}")) { choose(tab, Choice { ..first, role }) }
    }

    if loses_reply { tab.set_network(:lost_reply(1)) }
    if form is :correcting {
      tab.type("Name", "Lucerito")
      tab.type("Reason", "Mistyped.")
      preview_and_save(tab)
    } else {
      type_particulars(tab, sol().particulars)
      tab.click("Send to the registrar")
    }

    wait(10s)
    expect tab.has_text(css("h1"), if form is :correcting { "Lucerito" } else { "Sol" })
    expect tab.texts(css(".facts a")) == ["Pampero (HB 0001)", "Aurora (HB 0002)"]
    expect warnings(tab) == []
  })
}

fn choose(tab: BrowserTab, choice: Choice) {
  (label, name) = if choice.role is :bull { ("Sire", "Pampero") } else { ("Dam", "Aurora") }
  change = "Change the {label.lower_ascii()}"
  if tab.is_visible(change) { tab.click(change) }
  tab.type(label, name[..4])
  wait(1s)
  if choice.is_line_slow { tab.set_network(:late_reply(1500ms), only: "book/find") }
  if choice.way is :arrows { tab.press("down") }
  if choice.way is :mouse { tab.click(css("[role=option]")) } else { tab.press("enter") }

  // A search field that stayed would invite more typing, and then be taken away with it.
  expect tab.texts(css(".chosen.{choice.role.name} strong")) == [name]
  wait(3s)
  expect tab.is_focused(change) and warnings(tab) == []
}

// These are the other forms that go, or are emptied, once they're sent.
test "no other form warns of text that it has saved, even if the answer is late or lost" {
  set_time_limit(3m)
  play_with_family((rita, ana, _) => {
    tab = rita.open_tab("/applications/{ana.send(Server.applications.apply(sol()))}")
    tab.set_network(each(:ok, :late_reply(5s), :lost_reply(1)))
    button = each("Admit", "Refuse", "Enter in the book", "Invite")
    match button {
      "Enter in the book" => {
        tab.visit("/book/new-founder")
        type_particulars(tab, zonda().particulars)
        tab.type("Share of the breed", "1/2")
      }
      "Invite" => {
        tab.visit("/people")
        tab.type("Their name", "cy")
        tab.type("Their email", "cy@example.com")
      }
      else => tab.type("Reason", "I've read it.")
    }

    tab.click(button)
    if button == "Admit" { tab.click("Admit the calf") }
    wait(10s)
    tab.click("The book")
    expect warnings(tab) == []
  })
}
