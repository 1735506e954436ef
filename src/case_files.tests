import test_tabs { BrowserTab, css }
import server/scenarios { becomes_true, move_clock, wait }
import ./account { joined, rename_to, signed_in }
import ./corrections { correct_now }
import ./decisions { admitting, refusing }
import ./herd { lucero, paloma, pair, pampero }
import ./main { play_with_herd }
import ./people { invited }

with scenarios, test_tabs

fn marker_rows(tab: BrowserTab) -> List<Text> {
  tab.texts(css(".markers td")).chunks(5).map(cells => cells.join(" | "))
}

test "an application shows which value came from each parent, and the calf's share" {
  play_with_herd(() => {
    ana = joined("ana")
    tab = ana.open_tab("/applications/{ana.send(Server.applications.apply(lucero()))}")
    expect tab.texts(css(".facts dd")) == [
      "Bull", "Sep 10, 2021", "LM 204", "La Martina", "Report LM 204", "Pampero (HB 0001)",
      "Aurora (HB 0002)",
    ]
    expect tab.is_visible("Parentage passes at all 6 markers.")
    expect marker_rows(tab) == [
      "BM1824 | 180 182 | 180 188 | 182 188 | 180 from the sire, 188 from the dam",
      "BM2113 | 133 135 | 125 133 | 125 139 | 133 from the sire, 125 from the dam",
      "ETH10 | 217 219 | 217 217 | 217 221 | 217 from the sire, 217 from the dam",
      "ETH225 | 148 150 | 140 150 | 140 146 | 150 from the sire, 140 from the dam",
      "INRA23 | 206 208 | 206 214 | 208 214 | 206 from the sire, 214 from the dam",
      "TGLA227 | 89 91 | 91 93 | 81 93 | 91 from the sire, 93 from the dam",
    ]
    expect tab.texts(css(".from-sire")).join(" ") == "180 180 133 133 217 217 150 150 206 206 91 91"
    expect tab.texts(css(".from-dam")).join(" ") == "188 188 125 125 217 217 140 140 214 214 93 93"
    expect tab.texts(css(".large-share")) == ["7/8 87.5%"]
    expect tab.is_visible("The average of the sire's 1 and the dam's 3/4.")
  })
}

test "each marker that fails says why" {
  play_with_herd(() => {
    var calf = lucero()
    calf.particulars.profile.bm1824 = pair("182/190")
    calf.particulars.profile.bm2113 = pair("133/135")
    calf.particulars.profile.eth225 = pair("140/146")
    calf.particulars.profile.tgla227 = pair("77/79")
    ana = joined("ana")
    tab = ana.open_tab("/applications/{ana.send(Server.applications.apply(calf))}")
    expect tab.is_visible("Parentage fails at BM1824, BM2113, ETH225, and TGLA227.")
    expect tab.texts(css(".finding.danger")) == [
      "One value is neither parent's",
      "Neither value is the dam's",
      "Neither value is the sire's",
      "Neither value is either parent's",
    ]
  })
}

test "a breeder sees a refusal arrive, and withdraws" {
  play_with_herd(() => {
    (registrar, ana) = (signed_in("admin"), joined("ana"))
    id = ana.send(Server.applications.apply(paloma()))
    tab = ana.open_tab("/applications/{id}")
    expect not registrar.open_tab("/applications/{id}", browser: "office").is_visible("Withdraw")
    registrar.send(refusing(registrar, id))
    expect becomes_true(2s, () => tab.is_visible("Refused by Admin: The sire is ruled out."))

    // The first press is stopped, in case they hadn't noticed the refusal.
    wait(1s)
    for _ in 0..2 {
      tab.click("Withdraw")
      tab.click("Withdraw it")
    }

    expect tab.texts(css("h1 .badge")) == ["Withdrawn"]
    expect tab.texts(css(".history p"))
      == ["ana applied", "Admin refused it: “The sire is ruled out.”", "ana withdrew it"]
  })
}

test "a history and the book show a person's current name" {
  play_with_herd(() => {
    (registrar, ana) = (signed_in("admin"), joined("ana"))
    id = ana.send(Server.applications.apply(lucero()))
    number = registrar.send(admitting(registrar, id))
    rename_to(registrar, "Rita Etchart")
    expect ana.send(Server.case_files.get(id)).history.map(line => line.by)
      == ["ana", "Rita Etchart"]
    expect ana.send(Server.pedigree.page(number)).entered_by == "Rita Etchart"
  })
}

test "a registrar sees the address of a breeder who has taken another's name, and ana never does" {
  play_with_herd(() => {
    (ana, bo, (rita, _)) = (joined("ana"), joined("bo"), invited("rita", :registrar))
    rename_to(bo, "ana")
    id = bo.send(Server.applications.apply(lucero()))
    expect rita.open_tab("/applications/{id}", browser: "office").texts(css("hgroup p"))
      == ["ana (bo@example.com)'s application to enter this calf in the herd book"]

    number = rita.send(admitting(rita, id))
    tab = ana.open_tab("/")
    for address in ["/book", "/applications/{id}", "/people", "/book/{number}"] {
      tab.visit(address)
    }

    expect tab.received_text().contains("Lucero") and not tab.received_text().contains("bo@")
  })
}

test "whatever a breeder is called, every registrar is shown their address, set apart from that" {
  play_with_herd(() => {
    (bo, _) = invited("bo", each(:breeder, :registrar))
    rename_to(bo, each("ana", "Admin", "ana@example.com", "ana (ana@example.com)"))
    (admin, id) = (signed_in("admin"), bo.send(Server.applications.apply(lucero())))
    if each(false, true) { _ = admin.send(admitting(admin, id)) }
    for registrar in [admin, invited("rita", :registrar).0] {
      expect registrar.open_tab("/applications/{id}").texts(css(".address")) == ["bo@example.com"]
    }
  })
}

test "an admitted application keeps its parents as they were, even if the clock is set back" {
  play_with_herd(() => {
    (registrar, ana) = (signed_in("admin"), joined("ana"))
    correct_now(registrar, pampero, bull => { bull.particulars.name = "Before" })
    move_clock(-1h)
    id = ana.send(Server.applications.apply(lucero()))
    _ = registrar.send(admitting(registrar, id))
    move_clock(-1h)
    correct_now(registrar, pampero, bull => { bull.particulars.name = "After" })
    correct_now(registrar, pampero, bull => { bull.particulars.name = "Latest" })
    _ = ana.send(Server.applications.apply(paloma()))

    tab = ana.open_tab("/applications/{id}")
    expect tab.is_visible("Before (HB 0001)")
    expect tab.texts(css(".tree strong")) == ["Lucero", "Before", "Aurora"]
    tab.visit("/")
    expect tab.is_visible("Before × Aurora") and tab.is_visible("Latest × Mora")
  })
}
