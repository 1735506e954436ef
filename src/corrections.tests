// The record of a founder's corrections.
import calls { Edit }
import tasks
import test_tabs { css }
import server/scenarios { kill, start, wait }
import ./account { joined, signed_in }
import ./applications
import ./decisions { admitting }
import ./founders { Founder, correct_now }
import ./herd { aurora, cacique, date, founding_herd, mora, paloma, pampero }
import ./main { play_with_herd }
import ./pedigree
import ./people { invited }

with scenarios, test_tabs

test "a correction that makes a registrar's own calf pass is on the sire's page, for good" {
  play_with_herd(() => {
    (admin, (rita, _)) = (signed_in("admin"), invited("rita", :registrar))
    id = rita.send(Server.applications.apply(paloma()))
    expect admin.send(admitting(admin, id)) fails e and e.kind is :invalid
    wait(90m)
    correct_now(rita, pampero, sire => {
      sire.particulars.profile = founding_herd()[cacique - 1].particulars.profile
      sire.share = "7/8"
    })

    number = admin.send(admitting(admin, id))
    kill()
    start([])
    tab = joined("ana").open_tab("/book/{number}")
    expect tab.texts(css(".large-share")) == ["7/16 43.75%"]
    tab.visit("/book/{pampero}")
    expect tab.is_visible("Entered as a founder by Admin on Mar 1, 2027")
    expect tab.texts(css(".corrections p")) == ["rita corrected it: “Mistyped.”"]
    expect tab.texts(css(".corrections small")) == ["Mar 1, 2027, 10:30 AM"]
    expect tab.texts(css(".corrections .change")) == [
      "Share of the breed from 1 to 7/8",
      "BM1824 from 180/182 to 178/180",
      "BM2113 from 133/135 to 131/133",
      "ETH10 from 217/219 to 213/223",
      "ETH225 from 148/150 to 144/152",
      "INRA23 from 206/208 to 198/206",
      "TGLA227 from 89/91 to 83/97",
    ]
  })
}

test "a save that changes nothing adds no correction, and nor does one that's sent twice" {
  play_with_herd(() => {
    tab = invited("rita", :registrar).0.open_tab("/book/{aurora}")
    tab.click("Correct")
    tab.type("Name", "Aurora II")
    tab.type("Reason", "Mistyped.")
    tab.set_network(each(:ok, :lost_reply(1)))
    tab.click("Save")
    wait(5s)
    for share in ["3/4", "6/8"] {
      tab.click("Correct")
      tab.type("Share of the breed", share)
      tab.type("Reason", "Mistyped.")
      tab.click("Save")
    }

    expect tab.texts(css(".corrections p")) == ["rita corrected it: “Mistyped.”"]
    expect tab.texts(css(".corrections .change")) == ["Name from Aurora to Aurora II"]
    tab.visit("/book/{pampero}")
    expect not tab.is_visible("Corrections")
  })
}

test "corrections are shown oldest first, and stay even if they're undone" {
  play_with_herd(() => {
    correct_now(invited("rita", :registrar).0, mora, cow => {
      cow.particulars.tag = "SR 41"
      cow.particulars.sex = :bull
      cow.particulars.born = date("2019-07-02")
      cow.particulars.estancia = "El Ombú"
      cow.particulars.lab_report = "R-9"
    })

    correct_now(signed_in("admin"), mora, cow => { cow.particulars.sex = :cow })
    tab = joined("ana").open_tab("/book/{mora}")
    expect tab.texts(css(".corrections p"))
      == ["rita corrected it: “Mistyped.”", "Admin corrected it: “Mistyped.”"]
    expect tab.texts(css(".corrections .change")) == [
      "Ear tag from SR 40 to SR 41",
      "Sex from Cow to Bull",
      "Born from Jul 1, 2019 to Jul 2, 2019",
      "Estancia from Santa Rita to El Ombú",
      "Lab report from Report SR 40 to R-9",
      "Sex from Bull to Cow",
    ]
  })
}

test "when two registrars correct a founder at once, the record has just the one that was saved" {
  play_with_herd(() => {
    (registrars, was) = ([signed_in("admin"), invited("rita", :registrar).0], founding_herd()[0])
    corrected = [Founder { ..was, share: "1/2" }, Founder { ..was, share: "1/4" }]
    replies = simulate(only: [], () => {
      tasks.map_index(2, i => {
        registrars[i].post_call(
          Server.founders.correct(pampero, Edit.of(was, corrected[i]), "Mistyped.")
        )
      })
    })

    expect replies.count(reply => reply.status() < 300) == 1
    page = registrars[0].send(Server.pedigree.page(pampero))
    expect page.corrections.map(line => (line.by, line.now.share.fraction()))
      == [if replies[0].status() < 300 { ("Admin", "1/2") } else { ("rita", "1/4") }]
  })
}

test "a correction needs a reason that can be read, and the form says who can read it" {
  play_with_herd(() => {
    tab = signed_in("admin").open_tab("/book/{aurora}/correct")
    expect tab.is_visible("Everyone who is signed in can read it, on the animal's page.")
    tab.type("Name", "Aurora II")
    for (reason, problem) in [
      ("", "Give a reason, in up to 1,000 characters."),
      ("...", "Include a letter or a digit."),
    ] {
      tab.type("Reason", reason)
      tab.click("Save")
      expect tab.texts(css(".field-error")) == [problem] and tab.is_focused("Reason")
    }

    expect signed_in("admin").send(Server.pedigree.page(aurora)).corrections.is_empty()
  })
}
