// These measure the page, so they run in Chromium.
import test_tabs { css }
import server/scenarios
import ../share/applying { Calf }
import ../share/cattle { LabReport, Name, Particulars }
import ./account { joined, rename_to, signed_in }
import ./applications
import ./decisions { admit_calf, admitting }
import ./corrections { correct_now }
import ./herd {
  aurora, brisa, cacique, date, hb_lucero, lucero, mora, paloma, pampero, profile, sol,
}
import ./main { play_with_family, play_with_herd }
import ./people { invited }

with scenarios, test_tabs

fn longest_name() -> Name { Name.of("W".repeat(60)) else never }

test "a name of 60 Ws fits in its heading, on its application and on its page" {
  set_time_limit(2m)
  play_with_herd(() => {
    (bo, (rita, _)) = (joined("bo"), invited("rita", :registrar))
    rename_to(bo, "ana")
    var calf = lucero()
    calf.particulars.name = longest_name()
    id = bo.send(Server.applications.apply(calf))
    tab = rita.open_tab("/applications/{id}")
    width = each(390, 1280)
    tab.resize(width, 800)
    expect tab.is_visible("bo@example.com")
    for is_admitted in [false, true] {
      if is_admitted { tab.visit("/book/{rita.send(admitting(rita, id))}") }
      heading = tab.bounding_box(css("h1"))
      expect tab.has_text(css("h1"), longest_name()) and heading.x + heading.width <= F64(width)
      expect not tab.overflows_horizontally(css("h1, html"))
    }
  })
}

fn lengthen(edit animal: Particulars) {
  (animal.name, animal.estancia) = (longest_name(), longest_name())
  animal.lab_report = LabReport.of(longest_name()) else never
}

test "with every name at its longest, nothing spills out of any screen" {
  set_time_limit(3m)
  play_with_herd(() => {
    (admin, (rita, _)) = (signed_in("admin"), invited("rita", :registrar))
    for member in [copy admin, copy rita] { rename_to(member, "W".repeat(100)) }
    for number in [pampero, aurora, cacique, mora] {
      correct_now(rita, number, founder => lengthen(edit founder.particulars))
    }

    var calves: List<Calf> = [lucero(), paloma()]
    for edit calf in calves { lengthen(edit calf.particulars) }
    number = admit_calf(rita, calves[0])

    // This one has a flag, a parent that's too young and a suggested sire.
    id = rita.send(Server.applications.apply(calves[1]))
    correct_now(rita, mora, dam => { dam.particulars.born = date("2021-10-01") })

    tab = each(copy admin, copy rita).open_tab("/")
    tab.resize(each(390, 1280), 800)
    var spilling = List<Text>()
    for address in [
      "/", "/applications/{id}", "/applications/{id}/change", "/book", "/book/{number}",
      "/book/{mora}", "/book/{mora}/correct", "/people", "/account",
    ] {
      tab.visit(address)
      if tab.overflows_horizontally(css("html, h1, hgroup, .alert, .card, .kin, .list")) {
        spilling.push(address.replace(id, "ID"))
      }
    }

    expect spilling == []
  })
}

test "with the longest names and reason, nothing spills out of a correction or its records" {
  set_time_limit(6m)
  play_with_family((rita, ana, _) => {
    for number in 1..=8 {
      correct_now(rita, number, it => lengthen(edit it.particulars))
    }

    office = rita.open_tab("/book/{hb_lucero}/correct")
    width = each(390, 1280)
    office.resize(width, 800)
    boxes = css("html, h1, .alert, .card, .kin, .form-error")
    office.type("Sex", "Cow")
    office.click("Preview")
    expect office.is_visible(css(".form-error")) and not office.overflows_horizontally(boxes)

    office.visit("/book/{pampero}/correct")
    office.type("Name", "M".repeat(60))
    office.type("Share of the breed", "1/99999999999999999999")
    office.type("Reason", "W".repeat(1_000))
    office.click("Preview")
    expect office.is_visible("Before you save") and not office.overflows_horizontally(boxes)
    office.click("Save")
    expect office.is_visible("Corrections") and not office.overflows_horizontally(boxes)

    home = ana.open_tab("/book/{hb_lucero}")
    home.resize(width, 800)
    expect home.is_visible(css(".corrections a")) and not home.overflows_horizontally(boxes)
    home.visit("/")
    expect home.count("Changed since") == 2 and not home.overflows_horizontally(boxes)

    // The rest of its row leads to the application.
    home.click(css("a[href='/book/{hb_lucero}']"))
    expect home.address() == "/book/{hb_lucero}"
  })
}

test "with the longest names, the waiting calves fit on an animal's page, and aren't printed" {
  set_time_limit(3m)
  play_with_family((rita, ana, _) => {
    rename_to(ana, "W".repeat(100))
    for number in [aurora, mora] {
      correct_now(rita, number, it => lengthen(edit it.particulars))
    }

    var calves: List<Calf> = [brisa(), Calf { ..sol(), dam: mora }]
    calves[1].particulars.tag = "W".repeat(20)
    calves[1].particulars.profile = profile("1/1 1/1 1/1 1/1 1/1 1/1")
    for edit calf in calves {
      lengthen(edit calf.particulars)
      _ = ana.send(Server.applications.apply(calf))
    }

    tab = rita.open_tab("/book/{pampero}")
    width = each(390, 1280)
    tab.resize(width, 800)
    expect tab.count(css(".waiting-calves a")) == 2
    expect not tab.overflows_horizontally(css("html, .waiting-calves, .waiting-calves *"))

    tab.set_printing(true)
    expect tab.is_visible("DNA results") and not tab.is_visible(css(".waiting-calves"))
  })
}
