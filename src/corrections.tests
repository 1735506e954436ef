import calls { ExportCall }
import tasks
import test_tabs { css }
import extra/data_table { Query }
import server/scenarios { TestClient, kill, start, wait }
import ./account { joined, signed_in }
import ./applications { case_file }
import ./book
import ./decisions { admit_calf, admitting }
import ./founders
import ./herd {
  aurora, cacique, date, founding_herd, hb_lucero, hb_paloma, hb_trueno, lucero, mora, paloma,
  pampero,
}
import ./main { play_with_family, play_with_herd }
import ./pedigree
import ./people { invited }
import ./typing { preview_and_save }

with scenarios, test_tabs

pub fn previewed(registrar: TestClient, number: Int, make_edit: fn(edit Proposal)) -> Preview {
  var current = registrar.send(Server.corrections.get(number))
  make_edit(edit current.proposal)
  registrar.send(Server.corrections.preview(current.version, current.proposal))
}

pub fn saving(preview: Preview, reason: Reason = "Mistyped.") -> ExportCall<()> {
  Server.corrections.save(Seen.of(preview.outcome), preview.proposal, reason)
}

// This saves what's previewed when the call is made, however late it's sent.
pub fn correcting(
  registrar: TestClient,
  number: Int,
  make_edit: fn(edit Proposal),
) -> ExportCall<()> {
  saving(previewed(registrar, number, make_edit))
}

pub fn correct_now(registrar: TestClient, number: Int, make_edit: fn(edit Proposal)) {
  registrar.send(correcting(registrar, number, make_edit))
}

test "a founder's share and name can be corrected, before and after its first calf" {
  play_with_herd(() => {
    tab = signed_in("admin").open_tab("/book/{aurora}")
    tab.click("Correct")
    tab.type("Share of the breed", "2/4")
    tab.type("Reason", "Mistyped.")
    preview_and_save(tab)
    expect tab.texts(css(".large-share")) == ["1/2 50%"]

    calf = admit_calf(joined("ana"), lucero())
    tab.visit("/book/{aurora}/correct")
    tab.type("Reason", "Mistyped.")
    tab.type("Share of the breed", "1")
    tab.type("Name", "Alborada")
    preview_and_save(tab)
    tab.visit("/book/{calf}")
    expect tab.is_visible("Alborada (HB 0002)")
      and tab.texts(css(".large-share")) == ["Purebred 100%"]
  })
}

test "a waiting application is checked again when a parent is corrected" {
  play_with_herd(() => {
    registrar = signed_in("admin")
    id = joined("ana").send(Server.applications.apply(lucero()))
    correct_now(registrar, pampero, founder => { founder.particulars.sex = :cow })
    obstacle = "Pampero is a cow, so can't be the sire."
    expect case_file(registrar, id).obstacle == obstacle
    expect registrar.send(admitting(registrar, id)) fails e and e.message == obstacle
  })
}

test "a correction that makes a registrar's own calf pass is on the sire's page, for good" {
  play_with_herd(() => {
    (admin, (rita, _)) = (signed_in("admin"), invited("rita", :registrar))
    id = rita.send(Server.applications.apply(paloma()))
    expect admin.send(admitting(admin, id)) fails e and e.kind is :invalid
    wait(90m)
    correct_now(rita, pampero, sire => {
      sire.particulars.profile = founding_herd()[cacique - 1].particulars.profile
      sire.share = "7/8"
    })

    number = admin.send(admitting(admin, id))
    kill()
    start([])
    tab = joined("ana").open_tab("/book/{number}")
    expect tab.texts(css(".large-share")) == ["7/16 43.75%"]
    tab.visit("/book/{pampero}")
    expect tab.is_visible("Entered as a founder by Admin on Mar 1, 2027")
    expect tab.texts(css(".corrections p")) == ["rita corrected it: “Mistyped.”"]
    expect tab.texts(css(".corrections small")) == ["Mar 1, 2027, 10:30 AM"]
    expect tab.texts(css(".corrections .change")) == [
      "Share of the breed from 1 to 7/8",
      "BM1824 from 180/182 to 178/180",
      "BM2113 from 133/135 to 131/133",
      "ETH10 from 217/219 to 213/223",
      "ETH225 from 148/150 to 144/152",
      "INRA23 from 206/208 to 198/206",
      "TGLA227 from 89/91 to 83/97",
    ]
  })
}

test "a save that changes nothing adds no correction, and nor does one that's sent twice" {
  play_with_herd(() => {
    tab = invited("rita", :registrar).0.open_tab("/book/{aurora}")
    tab.click("Correct")
    tab.type("Name", "Aurora II")
    tab.type("Reason", "Mistyped.")
    tab.click("Preview")
    tab.set_network(each(:ok, :lost_reply(1)))
    tab.click("Save")
    wait(5s)
    for share in ["3/4", "6/8"] {
      tab.click("Correct")
      expect tab.value("Reason") == ""
      tab.type("Share of the breed", share)
      tab.type("Reason", "Mistyped.")
      tab.click("Preview")
      expect tab.is_visible("Nothing would change.")
      tab.click("Save")
    }

    expect tab.texts(css(".corrections p")) == ["rita corrected it: “Mistyped.”"]
    expect tab.texts(css(".corrections .change")) == ["Name from Aurora to Aurora II"]
    tab.visit("/book/{pampero}")
    expect not tab.is_visible("Corrections")
  })
}

test "corrections are shown oldest first, and stay even if they're undone" {
  play_with_herd(() => {
    correct_now(invited("rita", :registrar).0, mora, cow => {
      cow.particulars.tag = "SR 41"
      cow.particulars.sex = :bull
      cow.particulars.born = date("2019-07-02")
      cow.particulars.estancia = "El Ombú"
      cow.particulars.lab_report = "R-9"
    })

    correct_now(signed_in("admin"), mora, cow => { cow.particulars.sex = :cow })
    tab = joined("ana").open_tab("/book/{mora}")
    expect tab.texts(css(".corrections p"))
      == ["rita corrected it: “Mistyped.”", "Admin corrected it: “Mistyped.”"]
    expect tab.texts(css(".corrections .change")) == [
      "Ear tag from SR 40 to SR 41",
      "Sex from Cow to Bull",
      "Born from Jul 1, 2019 to Jul 2, 2019",
      "Estancia from Santa Rita to El Ombú",
      "Lab report from Report SR 40 to R-9",
      "Sex from Bull to Cow",
    ]
  })
}

test "when two registrars correct a founder at once, the record has just the one that was saved" {
  play_with_herd(() => {
    registrars = [signed_in("admin"), invited("rita", :registrar).0]
    saves = [
      correcting(registrars[0], pampero, bull => { bull.share = "1/2" }),
      correcting(registrars[1], pampero, bull => { bull.share = "1/4" }),
    ]
    replies = simulate(only: [], () => tasks.map_index(2, i => registrars[i].post_call(saves[i])))
    expect replies.count(reply => reply.status() < 300) == 1
    page = registrars[0].send(Server.pedigree.page(pampero))
    (winner, share) = if replies[0].status() < 300 { ("Admin", "1/2") } else { ("rita", "1/4") }
    expect page.corrections.map(line => line.by) == [winner]
    expect page.corrections[0].changes.map(it => it.now) == [:text(share)]
  })
}

test "a correction needs a reason that can be read, and the form says who can read it" {
  play_with_herd(() => {
    tab = signed_in("admin").open_tab("/book/{aurora}/correct")
    expect tab.is_visible("Everyone who is signed in can read it, on the animal's page.")
    tab.type("Name", "Aurora II")
    for (reason, problem) in [
      ("", "Give a reason, in up to 1,000 characters."),
      ("...", "Include a letter or a digit."),
    ] {
      tab.type("Reason", reason)
      preview_and_save(tab)
      expect tab.texts(css(".field-error")) == [problem] and tab.is_focused("Reason")
    }

    expect signed_in("admin").send(Server.pedigree.page(aurora)).corrections.is_empty()
  })
}

test "the preview lists each changed detail, saves nothing, and goes when the form is edited" {
  play_with_herd(() => {
    registrar = signed_in("admin")
    tab = registrar.open_tab("/book/{aurora}/correct")
    tab.type("Born", "2019-08-01")
    tab.type("ETH10 second value", "223")
    expect not tab.is_visible("Save")
    tab.press_in("Name", "enter")
    tab.press_in("Name", "enter")
    expect tab.texts(css(".preview .change"))
      == ["Born from Aug 15, 2019 to Aug 1, 2019", "ETH10 from 217/221 to 217/223"]
    expect registrar.send(Server.pedigree.page(aurora)).corrections.is_empty()

    tab.type("Name", "Aurora II")
    expect not tab.is_visible("Save") and not tab.is_visible("Before you save")
  })
}

test "only what was previewed can be saved" {
  play_with_herd(() => {
    registrar = signed_in("admin")
    var preview = previewed(registrar, aurora, cow => { cow.particulars.name = "Aurora II" })
    preview.proposal.particulars.name = "Aurora III"
    expect registrar.send(saving(preview)) fails e and e.code == "changed_elsewhere"
  })
}

test "a registrar is told if the animal has changed since the form opened, even back again" {
  play_with_herd(() => {
    (admin, (rita, _)) = (signed_in("admin"), invited("rita", :registrar))
    tab = rita.open_tab("/book/{aurora}/correct")
    tab.type("Name", "Aurora II")
    tab.type("Reason", "Renamed.")
    (has_previewed, is_undone) = (each(false, true), each(false, true))
    if has_previewed { tab.click("Preview") }
    correct_now(admin, aurora, cow => { cow.particulars.tag = "LM 88" })
    if is_undone {
      correct_now(admin, aurora, cow => { cow.particulars.tag = "LM 87" })
    }

    wait(2s)

    tab.click(if has_previewed and tab.is_visible("Save") { "Save" } else { "Preview" })
    expect tab.texts(css(".form-error")) == [form_is_stale] and not tab.is_visible("Save")
    expect rita.send(Server.pedigree.page(aurora)).entry.particulars.name == "Aurora"

    preview_and_save(tab)
    saved = rita.send(Server.pedigree.page(aurora)).entry.particulars
    expect saved.name == "Aurora II" and saved.tag == if is_undone { "LM 87" } else { "LM 88" }
  })
}

test "a calf's ear tag can't become another's, and its old one is free again" {
  play_with_family((rita, ana, _) => {
    expect correct_now(rita, hb_lucero, calf => { calf.particulars.tag = "sr-77" }) fails e
      and e.message == "That ear tag belongs to Paloma (HB 0006)."
    correct_now(rita, hb_lucero, calf => { calf.particulars.tag = "LM 900" })
    expect admit_calf(ana, lucero()) == 9
  })
}

test "when an admission, a founder and a correction want one ear tag, just one gets it" {
  play_with_herd(() => {
    registrar = signed_in("admin")
    admit_it = admitting(registrar, joined("ana").send(Server.applications.apply(lucero())))
    var newcomer = copy founding_herd()[0]
    newcomer.particulars.tag = "lm-204"
    correct_it = correcting(registrar, mora, cow => { cow.particulars.tag = "L M204" })
    replies = simulate(only: [], () => {
      tasks.map_index(3, i => match i {
        0 => registrar.post_call(admit_it)
        1 => registrar.post_call(Server.founders.enter(newcomer))
        else => registrar.post_call(correct_it)
      })
    })

    expect replies.count(reply => reply.status() < 300) == 1
    expect replies.count(reply => reply.contains("That ear tag belongs to")) == 2
    expect registrar.send(Server.book.list(Query { search: "LM204" })).total == 1
  })
}

test "a calf's share is never typed, and its new text and birth date follow the usual rules" {
  play_with_family((rita, _, _) => {
    expect not rita.open_tab("/book/{hb_lucero}/correct").is_visible("Share of the breed")
    expect correct_now(rita, hb_lucero, calf => { calf.share = "1" }) fails e
      and e.message == "A calf's share comes from its parents."
    expect correct_now(rita, mora, cow => { cow.share = none }) fails e and e.field == "share"
    expect correct_now(rita, hb_lucero, calf => { calf.particulars.name = "\u{3164}" }) fails e
      and e.field == "particulars.name"
    expect correct_now(rita, hb_trueno, calf => {
      calf.particulars.born = date("2027-03-02")
    }) fails e and e.message == "That date is in the future."
  })
}

test "a breeder can't correct anything, and as a registrar still can't correct her own calf" {
  play_with_family((rita, ana, _) => {
    for number in [pampero, hb_lucero, hb_paloma] {
      preview = previewed(rita, number, it => { it.particulars.name = "Another" })
      expect not ana.open_tab("/book/{number}").is_visible("Correct")
      expect ana.send(Server.corrections.get(number)) fails e and e.kind is :forbidden
      expect ana.send(Server.corrections.preview(preview.outcome.version, preview.proposal)) fails e
        and e.kind is :forbidden
      expect ana.send(saving(preview)) fails e and e.kind is :forbidden
    }

    signed_in("admin").open_tab("/people").click("Make ana@example.com registrar")
    (promoted, own) = (signed_in("ana"), "Nobody can correct a calf that they applied for.")
    rename = previewed(rita, hb_lucero, it => { it.particulars.name = "Another" })
    expect promoted.send(
      Server.corrections.preview(rename.outcome.version, rename.proposal)
    ) fails e and e.message == own
    expect promoted.send(saving(rename)) fails e and e.message == own
    expect not promoted.open_tab("/book/{hb_lucero}", browser: "office").is_visible("Correct")
    expect promoted.open_tab("/book/{hb_paloma}", browser: "office").is_visible("Correct")
  })
}

test "an admitted application keeps its calf's details, and links to the calf once that changes" {
  play_with_family((rita, ana, _) => {
    tab = ana.open_tab("/")
    expect not tab.is_visible("Changed since")
    correct_now(rita, hb_lucero, calf => {
      (calf.particulars.name, calf.particulars.tag) = ("Lucerito", "LM 900")
    })

    tab.reload()
    expect tab.attribute("Changed since", "href") == "/book/{hb_lucero}"
    tab.click("Trueno")
    expect not tab.is_visible("See it as it is now")
    tab.back()
    tab.click("Lucero")
    expect tab.is_visible("LM 204")
    tab.click("See it as it is now")
    expect tab.is_visible("LM 900") and tab.is_visible("Admitted by Admin on Mar 1, 2027")
    expect tab.texts(css("h1")) == ["LuceritoHB 0005"]
  })
}
