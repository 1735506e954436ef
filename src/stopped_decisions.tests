// A decision is stopped once for each change to the application or its parents, wherever the
// registrar has been in between.
import random
import test_tabs { BrowserTab, css }
import server/scenarios { TestClient, wait }
import ../share/applying { Calf }
import ../share/cattle { Name }
import ./account { joined, signed_in }
import ./applications { case_file, change_to, withdraw_now }
import ./corrections { correct_now }
import ./decisions { admitting, refusing }
import ./founders { Founder }
import ./herd {
  aurora, brisa, cacique, calf_of, hb_lucero, lucero, mora, paloma, pampero, sol, zonda,
}
import ./main { play_with_family, play_with_herd }
import ./pedigree
import ./state { Mating }
import ./typing { decide, preview_and_save }

with scenarios, test_tabs

fn is_stopped(said: [Text]) -> Bool { said is [only] and only.contains("has changed since") }

const admitted: List<Text> = ["Admitted as HB 0009 by rita: I've read it."]

fn amend(breeder: TestClient, id: Str, make_edit: fn(edit Calf)) {
  var calf = case_file(breeder, id).calf
  make_edit(edit calf)
  change_to(breeder, id, calf)
  wait(2s)
}

// ## What the server refuses

test "nothing is decided on an application that has changed or been withdrawn since it was read" {
  play_with_herd(() => {
    (registrar, ana) = (signed_in("admin"), joined("ana"))
    id = ana.send(Server.applications.apply(lucero()))
    (admit_old, refuse_old) = (admitting(registrar, id), refusing(registrar, id))
    change_to(ana, id, Calf { ..paloma(), sire: cacique })
    expect registrar.send(admit_old) fails e and e.code == "changed_elsewhere"
    expect registrar.send(refuse_old) fails e and e.code == "changed_elsewhere"

    withdraw_now(ana, id)
    expect registrar.send(admitting(registrar, id)) fails e
      and e.message == "Its breeder has withdrawn this application."
  })
}

test "an application that was changed and then put back still has to be read again" {
  play_with_herd(() => {
    (registrar, ana) = (signed_in("admin"), joined("ana"))
    id = ana.send(Server.applications.apply(lucero()))
    admit_old = admitting(registrar, id)
    if each(true, false) { withdraw_now(ana, id) } else { change_to(ana, id, paloma()) }
    change_to(ana, id, lucero())
    expect registrar.send(admit_old) fails e and e.code == "changed_elsewhere"
    expect registrar.send(admitting(registrar, id)) == 5
  })
}

test "a decision is stopped if a parent has been corrected since it was read" {
  play_with_herd(() => {
    registrar = signed_in("admin")
    admit_as_read = admitting(registrar, joined("ana").send(Server.applications.apply(lucero())))
    correct_now(registrar, pampero, founder => { founder.share = "1/2" })
    expect registrar.send(admit_as_read) fails e and e.code == "changed_elsewhere"
  })
}

test "a decision is stopped if a parent has been given another sire, even with the same share" {
  play_with_family((rita, ana, _) => {
    sire = rita.send(Server.founders.enter(Founder { ..zonda(), share: "1" }))
    id = ana.send(Server.applications.apply(calf_of(ana, "Nube", :cow, hb_lucero, mora)))
    admit_as_read = admitting(rita, id)
    correct_now(rita, hb_lucero, it => { it.parents = Mating { sire, dam: aurora } })
    expect rita.send(admit_as_read) fails e and e.code == "changed_elsewhere"
    expect rita.send(admitting(rita, id)) == 10
  })
}

// ## While the registrar stays on the screen

test "a registrar is stopped if the application changes while they're confirming" {
  play_with_herd(() => {
    ana = joined("ana")
    id = ana.send(Server.applications.apply(lucero()))
    tab = signed_in("admin").open_tab("/applications/{id}")
    tab.type("Reason", "In order.")
    tab.click("Admit")
    change_to(ana, id, Calf { ..paloma(), sire: cacique })
    wait(2s)
    tab.click("Admit the calf")
    expect tab.has_text(css("body"), "has changed since")
    expect case_file(ana, id).status is :waiting
  })
}

test "each change that's made while the confirmation is open stops a registrar just once" {
  play_with_family((rita, ana, _) => {
    id = ana.send(Server.applications.apply(sol()))
    tab = rita.open_tab("/applications/{id}")
    names: List<Name> = each(["Solito"], ["Solcito", "Solito"])
    for name in names {
      expect is_stopped(decide(tab, "Admit", while_confirming: () => {
        amend(ana, id, calf => { calf.particulars.name = name })
      }))

      wait(1m)
    }

    expect decide(tab, "Admit") == admitted
    expect ana.send(Server.pedigree.page(9)).entry.particulars.name == "Solito"
  })
}

test "a registrar who cancels the confirmation keeps their reason, and is stopped the next time" {
  play_with_family((rita, ana, _) => {
    id = ana.send(Server.applications.apply(sol()))
    tab = rita.open_tab("/applications/{id}")
    tab.type("Reason", "In order.")
    tab.click("Admit")
    amend(ana, id, calf => { calf.note = "Here is the report." })
    tab.click("Cancel")
    expect tab.value("Reason") == "In order."
    expect is_stopped(decide(tab, "Admit"))
    expect decide(tab, "Admit") == admitted
  })
}

test "a registrar is stopped if the application was withdrawn and came back as another calf" {
  play_with_herd(() => {
    ana = joined("ana")
    id = ana.send(Server.applications.apply(lucero()))
    tab = signed_in("admin").open_tab("/applications/{id}")
    withdraw_now(ana, id)
    wait(1s)
    change_to(ana, id, Calf { ..paloma(), sire: cacique })
    wait(2s)
    tab.type("Reason", "It agrees with the lab's report.")
    tab.click("Admit")
    tab.click("Admit the calf")
    expect case_file(ana, id).status is :waiting
    expect tab.has_text(css("body"), "has changed since")
  })
}

type Interruption = change | withdrawal | refusal | correction

// The registrar's own steps here are made on another device, so their page didn't make them.
test "whatever happens after the screen opens, the first press is stopped and the second decides" (
  before_opening: Interruption,
  first: Interruption,
  later: [Interruption?; 2],
  admits: Bool,
) {
  set_time_limit(5m)
  play_with_herd(() => {
    (registrar, ana) = (signed_in("admin"), joined("ana"))
    id = ana.send(Server.applications.apply(lucero()))
    interrupt(registrar, ana, id, before_opening)
    tab = registrar.open_tab("/applications/{id}")
    interrupt(registrar, ana, id, first)
    for next in later { interrupt(registrar, ana, id, next else continue) }
    if case_file(ana, id).status is not :waiting { interrupt(registrar, ana, id, :change) }

    button = if admits { "Admit" } else { "Refuse" }
    _ = decide(tab, button)
    expect case_file(ana, id).status is :waiting
    expect tab.has_text(css("body"), "has changed since")
    _ = decide(tab, button)
    expect case_file(ana, id).status == if admits { :admitted } else { :refused }
  })
}

fn interrupt(registrar: TestClient, breeder: TestClient, id: Str, interruption: Interruption) {
  is_waiting = case_file(breeder, id).status is :waiting
  match interruption {
    :withdrawal if is_waiting => withdraw_now(breeder, id)
    :refusal if is_waiting => registrar.send(refusing(registrar, id))
    :correction => correct_now(registrar, pampero, sire => {
      sire.particulars.name = "{sire.particulars.name}I"
    })
    else => change_to(breeder, id, Calf { ..lucero(), note: "Sent at {Clock.now()}." })
  }

  wait(2s)
}

// ## When they leave and come back

test "a change that's made while the registrar is on the sire's page stops them once" {
  play_with_family((rita, ana, _) => {
    id = ana.send(Server.applications.apply(sol()))
    tab = rita.open_tab("/applications/{id}")
    tab.click("Pampero (HB 0001)")
    amend(ana, id, calf => { calf.particulars.tag = "LM 999" })
    if each(true, false) { tab.back() } else { tab.click("Sol") }
    expect is_stopped(decide(tab, each("Admit", "Refuse")))
    expect case_file(ana, id).status is :waiting

    expect decide(tab, "Admit") == admitted
    expect ana.send(Server.pedigree.page(9)).entry.particulars.tag == "LM 999"
  })
}

test "a change to an application that a registrar has left stops that decision, and no other" {
  play_with_family((rita, ana, _) => {
    id = ana.send(Server.applications.apply(sol()))
    _ = ana.send(Server.applications.apply(brisa()))
    tab = rita.open_tab("/applications/{id}")
    tab.click("Applications")
    tab.click("Brisa")
    amend(ana, id, calf => { calf.note = "Here is the report." })
    expect decide(tab, "Refuse") == ["Refused by rita: I've read it."]

    tab.click("Next waiting application")
    expect tab.address() == "/applications/{id}"
    expect is_stopped(decide(tab, "Admit"))
    expect decide(tab, "Admit") == admitted
  })
}

test "a registrar who comes back to an application that hasn't changed isn't stopped" {
  play_with_family((rita, ana, _) => {
    tab = rita.open_tab("/applications/{ana.send(Server.applications.apply(sol()))}")
    tab.click("Pampero (HB 0001)")
    tab.back()
    expect decide(tab, "Admit") == admitted
  })
}

test "a registrar who leaves to correct the sire isn't stopped" {
  play_with_family((rita, ana, _) => {
    tab = rita.open_tab("/applications/{ana.send(Server.applications.apply(brisa()))}")
    tab.click("Pampero (HB 0001)")
    tab.click("Correct")
    tab.type("BM1824 second value", "184")
    tab.type("Reason", "Mistyped.")
    preview_and_save(tab)
    tab.click("Brisa")
    expect decide(tab, "Admit") == admitted
  })
}

test "a correction doesn't stop a registrar who goes Back, even if the queue has moved too" {
  play_with_family((rita, ana, _) => {
    ahead = ana.send(Server.applications.apply(brisa()))
    _ = ana.send(Server.applications.apply(sol()))
    tab = rita.open_tab("/")
    tab.click("Sol")
    tab.click(each("Pampero (HB 0001)", "Applications"))
    wait(each(0s, 2s))
    withdraw_now(ana, ahead)
    correct_now(rita, pampero, sire => { sire.particulars.name = "Pampero Viejo" })
    tab.back()
    wait(2s)
    expect decide(tab, "Admit") == admitted
  })
}

test "a registrar who refused a calf isn't stopped when they open it again, once it's sent back" {
  play_with_family((rita, ana, _) => {
    id = ana.send(Server.applications.apply(sol()))
    tab = rita.open_tab("/applications/{id}")
    expect decide(tab, "Refuse") == ["Refused by rita: I've read it."]
    tab.click("Applications")
    amend(ana, id, calf => { calf.note = "Here is the report." })
    tab.click("Sol")
    expect decide(tab, "Admit") == admitted
  })
}

type Move =
  | change
  | withdrawal
  | colleagues_refusal
  | correction
  | leave
  | go_back
  | follow_link
  | reload
  | refuse
  | refuse_across_change  // The change overtakes the refusal on its way to the server.
  | admit_across_change   // The change is made while the confirmation is open.

// One tab of Rita's, and what NOTES.md says that she has yet to be told there.
data Visit {
  tab: BrowserTab,
  id: Text,
  rita: TestClient,
  ana: TestClient,
  is_there: Bool = true,
  is_undecided: Bool = true,  // She has seen it waiting, and hasn't decided since.
  owed_change: Bool = false,
  owed_correction: Bool = false,
}

test "wherever a registrar goes, a press is stopped just when there's a change to tell them of" (
  seed: u32,
) {
  set_time_limit(5m)
  play_with_family((rita, ana, _) => {
    id = ana.send(Server.applications.apply(sol()))
    var visit = Visit { tab: rita.open_tab("/applications/{id}"), id, rita, ana }
    var rng = random.new(seed)
    for _ in 0..30 { visit.make(rng.choice(Move.all) else never) }
  })
}

fn Visit.make(edit self, move: Move) {
  is_waiting = case_file(@ana, @id).status is :waiting
  match move {
    :change => @change()
    :withdrawal if is_waiting => withdraw_now(@ana, @id)
    :colleagues_refusal if is_waiting => {
      colleague = signed_in("admin")
      colleague.send(refusing(colleague, @id))
    }
    :correction => {
      correct_now(@rita, pampero, sire => { sire.particulars.lab_report = "{Clock.now()}" })
      @owed_correction = @is_there
    }
    :leave if @is_there => {
      @tab.click("Pampero (HB 0001)")
      (@is_there, @owed_change, @owed_correction) = (false, @owed_change and @is_undecided, false)
    }
    :go_back | :follow_link if not @is_there =>
      @come_back(by_link: move is :follow_link and is_waiting)
    :reload => {
      @tab.reload()
      (@is_undecided, @owed_change, @owed_correction) = (false, false, false)
    }
    :refuse | :refuse_across_change | :admit_across_change => {
      if not is_waiting { @make(:change) }
      if not @is_there { @make(:go_back) }
      @press(move)
    }
    else => {}
  }

  wait(2s)
  if @is_there and case_file(@ana, @id).status is :waiting { @is_undecided = true }
}

fn Visit.change(edit self) {
  amend(@ana, @id, calf => { calf.note = "Sent at {Clock.now()}." })
  if @is_there or @is_undecided { @owed_change = true }
}

fn Visit.come_back(edit self, by_link: Bool = false) {
  if by_link { @tab.click("Sol") } else { @tab.back() }
  @is_there = true
}

fn Visit.press(edit self, move: Move) {
  @tab.type("Reason", "I've read it.")
  if move is :refuse_across_change { @tab.set_network(:late_request(1s)) }
  @tab.click(if move is :admit_across_change { "Admit" } else { "Refuse" })
  if move is not :refuse { @change() }
  if move is :admit_across_change { @tab.click("Admit the calf") }
  wait(2s)

  must_stop = @owed_change or @owed_correction
  expect case_file(@ana, @id).status == if must_stop { :waiting } else { :refused }
  expect is_stopped(@tab.texts(css(".form-error"))) == must_stop
  (@is_undecided, @owed_change, @owed_correction) = (must_stop, false, false)
}

test "a calf that's sent back before its refusal is answered is still undecided in that tab" {
  play_with_family((rita, ana, _) => {
    id = ana.send(Server.applications.apply(sol()))
    tab = rita.open_tab("/applications/{id}")
    tab.type("Reason", "Send the report.")
    tab.set_network(:late_reply(1s))
    tab.click("Refuse")
    amend(ana, id, calf => { calf.note = "Here it is." })
    expect case_file(ana, id).history.size == 3
    tab.click("Pampero (HB 0001)")
    amend(ana, id, calf => { calf.particulars.tag = "LM 999" })
    tab.click("Sol")
    expect is_stopped(decide(tab, "Admit"))
    expect decide(tab, "Admit") == admitted
  })
}

test "a refusal counts, or its warning does, though the registrar left before it was answered" {
  play_with_family((rita, ana, _) => {
    id = ana.send(Server.applications.apply(sol()))
    tab = rita.open_tab("/applications/{id}")
    was_changed = each(false, true)
    if was_changed {
      amend(ana, id, calf => { calf.particulars.tag = "LM 999" })
    }

    tab.type("Reason", "Send the report.")
    tab.set_network(:late_reply(1s))
    tab.click("Refuse")
    tab.click("Applications")
    wait(3s)
    expect tab.screen().contains("has changed since") == was_changed
    if not was_changed {
      amend(ana, id, calf => { calf.note = "Here it is." })
    }

    tab.click("Sol")
    _ = decide(tab, "Admit")
    expect case_file(ana, id).status is :admitted
  })
}

// Back shows the screen as it was left, until the server has answered.
test "a registrar who presses before Back has brought the change is stopped just once" {
  play_with_family((rita, ana, _) => {
    id = ana.send(Server.applications.apply(sol()))
    tab = rita.open_tab("/applications/{id}")
    tab.click("Pampero (HB 0001)")
    amend(ana, id, calf => { calf.particulars.tag = "LM 999" })
    tab.set_network(:late_reply(1500ms), only: "case_files/get")
    tab.back()
    expect tab.is_visible("LM 251")
    _ = decide(tab, each("Admit", "Refuse"))
    expect tab.screen().contains("has changed since") and tab.is_visible("LM 999")
    wait(5s)
    _ = decide(tab, "Admit")
    expect case_file(ana, id).status is :admitted
  })
}
