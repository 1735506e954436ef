import test_tabs { css }
import server/scenarios { TestClient }
import ../share/cattle { Particulars }
import ./account { joined, signed_in }
import ./applications { case_file }
import ./corrections { Proposal, correct_now, correcting, previewed }
import ./decisions { admit_calf, admitting }
import ./founders
import ./herd {
  aurora, cacique, calves_shares, date, hb_lucero, hb_paloma, hb_trueno, line_counts, lucero, mora,
  pair, pampero, zonda,
}
import ./main { play_with_family, play_with_herd }
import ./model { Beast, Register }
import ./pedigree
import ./state { Mating }
import ./typing { pick_parent, preview_and_save }

with scenarios, test_tabs

// Gives the lines of the correction's refusal that follow its first.
pub fn misfits(registrar: TestClient, number: Int, make_edit: fn(edit Proposal)) -> List<Text> {
  correct_now(registrar, number, make_edit) catch e {
    return e.message.lines()[1..].map(line => Text(line))
  }

  []
}

test "a bull's mistyped marker can be corrected to what his calves fit, and a true calf then passes" {
  play_with_family((rita, ana, bo) => {
    var brisa = lucero()
    edit calf = brisa.particulars
    (calf.name, calf.tag, calf.sex, calf.born) = ("Brisa", "LM 250", :cow, date("2022-09-15"))
    calf.profile.bm1824 = pair("184/188")
    id = ana.send(Server.applications.apply(brisa))
    expect case_file(ana, id).obstacle == "The calf's markers don't fit its claimed parents."

    tab = rita.open_tab("/book/{pampero}/correct")
    tab.type("BM1824 first value", "182")
    tab.type("BM1824 second value", "184")
    tab.click("Preview")
    expect tab.texts(css(".form-error")) == [
      [
        "The family wouldn't fit, so nothing was saved.",
        "Lucero (HB 0005): its markers wouldn't fit Pampero and Aurora at BM1824.",
        "Trueno (HB 0008): its markers wouldn't fit Pampero and Estrella at BM1824.",
      ].join(" "),
    ]

    tab.type("BM1824 first value", "180")
    preview_and_save(tab)
    expect tab.texts(css(".field-error")) == ["Give a reason, in up to 1,000 characters."]
    tab.type("Reason", "Mistyped from the lab report")
    tab.click("Save")
    expect bo.open_tab("/book/{pampero}").texts(css(".corrections li > *")) == [
      "rita corrected it: “Mistyped from the lab report”",
      "BM1824 from 180/182 to 180/184",
      "Mar 1, 2027, 9:00 AM",
    ]

    expect line_counts(bo) == [1, 0, 0, 0, 0, 0, 0, 0]
    expect rita.send(admitting(rita, id)) == 9
  })
}

test "a dam stays a cow and 270 days older, but a calf with no calves can change its sex" {
  play_with_family((rita, _, _) => {
    expect misfits(rita, hb_paloma, it => { it.particulars.sex = :bull })
      == ["Estrella (HB 0007): its dam, Paloma, would be a bull."]
    expect misfits(rita, hb_paloma, it => { it.particulars.born = date("2023-01-05") })
      == ["Estrella (HB 0007): its dam, Paloma, wouldn't be at least 270 days older."]
    expect line_counts(rita) == [0, 0, 0, 0, 0, 0, 0, 0]

    correct_now(rita, hb_paloma, it => { it.particulars.born = date("2023-01-04") })
    correct_now(rita, hb_trueno, it => { it.particulars.sex = :cow })
    expect line_counts(rita) == [0, 0, 0, 0, 0, 1, 0, 1]
  })
}

test "a refusal gives every reason, for the corrected animal and for its calves" {
  play_with_family((rita, _, _) => {
    expect misfits(rita, hb_lucero, it => {
      (it.particulars.sex, it.particulars.born) = (:cow, date("2019-09-01"))
      it.particulars.profile.eth10 = pair("1/1")
      it.particulars.profile.inra23 = pair("206/208")
    })
      == [
        "Lucero (HB 0005): its dam, Aurora, wouldn't be at least 270 days older; its markers wouldn't fit Pampero and Aurora at ETH10.",
        "Estrella (HB 0007): its sire, Lucero, would be a cow; its markers wouldn't fit Lucero and Paloma at ETH10, INRA23.",
      ]
  })
}

test "a refusal names 20 animals, and counts the rest" {
  play_with_herd(() => {
    (registrar, ana, count) = (signed_in("admin"), joined("ana"), each(20, 23))
    for i in 1..=count {
      var calf = lucero()
      calf.particulars.tag = "LM 204-{i}"
      _ = registrar.send(admitting(registrar, ana.send(Server.applications.apply(calf))))
    }

    named = List.filled_by(20, i => {
      "Lucero ({cattle.book_number(i + 5)}): its sire, Pampero, would be a cow."
    })

    expect misfits(registrar, pampero, it => { it.particulars.sex = :cow })
      == if count == 20 { named } else { named + ["And 3 more."] }
  })
}

test "a calf is given its true sire, which its shares and trees follow, but not its application" {
  play_with_family((rita, ana, _) => {
    expect misfits(rita, hb_lucero, it => { it.parents = Mating { sire: cacique, dam: aurora } })
      == [
        "Lucero (HB 0005): its markers wouldn't fit Cacique and Aurora at ETH10, ETH225, TGLA227.",
      ]
    expect misfits(rita, pampero, it => { it.particulars.profile.tgla227 = pair("89/95") })
      == ["Lucero (HB 0005): its markers wouldn't fit Pampero and Aurora at TGLA227."]

    hb_zonda = rita.send(Server.founders.enter(zonda()))
    tab = rita.open_tab("/book/{hb_lucero}/correct")
    tab.click("Change the sire")
    pick_parent(tab, "Sire", "Zonda")
    tab.type("Reason", "The wrong bull was named.")
    tab.click("Preview")
    changes: List<Text> = [
      "Sire from Pampero (HB 0001) to Zonda (HB 0009)",
      "Share of the breed from 7/8 to 5/8",
    ]
    expect tab.texts(css(".preview .change")) == changes
    tab.click("Save")
    expect tab.texts(css(".corrections .change")) == changes
    expect calves_shares(ana) == "5/8 7/16 17/32 49/64"

    tab.visit("/book/{hb_zonda}")
    expect tab.texts(css(".row-link")) == ["Lucero"]
    tab.visit("/book/{pampero}")
    expect tab.texts(css(".row-link")) == ["Trueno"]
    tab.visit("/book/{hb_trueno}")
    expect tab.texts(css("[data-place='12'] small")) == ["Great-grandsire · HB 0009 · founder"]

    correct_now(rita, pampero, it => { it.particulars.profile.tgla227 = pair("89/95") })
    home = ana.open_tab("/")
    expect home.texts(css("td .status")) == ["Passes", "Passes"]
      and home.is_visible("Pampero × Aurora")
    home.click("Lucero")
    expect home.is_visible("Pampero (HB 0001)")
      and home.texts(css(".markers .values"))[15] == "89 91"
    expect home.is_visible("Parentage passes at all 6 markers.")
    expect home.texts(css(".large-share")) == ["7/8 87.5%"] and home.count(css(".hints")) == 0

    correct_now(rita, hb_zonda, it => { it.share = "1/4" })
    expect calves_shares(ana) == "1/2 7/16 15/32 47/64"
  })
}

test "no animal becomes its own ancestor, whatever birth date goes with that" {
  play_with_family((rita, _, _) => {
    (sire, born) = (each(hb_lucero, hb_trueno), each("2021-09-10", "2027-01-01"))
    expect misfits(rita, hb_lucero, it => {
      (it.parents, it.particulars.born) = (Mating { sire, dam: aurora }, date(born))
    }).any(line => line.contains("wouldn't be at least 270 days older"))
  })
}

test "an animal that's made its own parent is named once" {
  play_with_family((rita, _, _) => {
    expect misfits(rita, hb_lucero, it => { it.parents = Mating { sire: hb_lucero, dam: aurora } })
      == ["Lucero (HB 0005): its sire, Lucero, wouldn't be at least 270 days older."]
    expect misfits(rita, hb_paloma, it => { it.parents = Mating { sire: cacique, dam: hb_paloma } })
      == ["Paloma (HB 0006): its dam, Paloma, wouldn't be at least 270 days older."]
    expect line_counts(rita) == [0, 0, 0, 0, 0, 0, 0, 0]
  })
}

test "whatever parents a calf is given, a refusal names each animal that wouldn't fit, once" {
  set_time_limit(3m)
  play_with_family((rita, _, _) => {
    book = List.filled_by(8, i => {
      page = rita.send(Server.pedigree.page(i + 1))
      parents = page.parents.map(it => (it.sire.number, it.dam.number))
      Beast { particulars: page.entry.particulars, share: 0, parents }
    })

    (number, sex) = (each(hb_lucero..=hb_trueno), each(Sex.bull, Sex.cow))
    particulars = Particulars { ..book[number - 1].particulars, sex }
    for sire in 1..=8 {
      for dam in 1..=8 {
        var named = List<Text>()
        _ = previewed(rita, number, it => {
          (it.particulars, it.parents) = (copy particulars, Mating { sire, dam })
        }) catch e {
          named = e.message.lines()[1..].map(line => Text(line.cut(':').0))
        }

        (register, now) = (Register { book }, Beast { particulars, share: 0, parents: (sire, dam) })
        expect (sire, dam, named)
          == (sire, dam, register.misfits(number, now).map(it => register.title(it)))
      }
    }
  })
}

test "a founder stays a founder, and a calf has two parents in the book" {
  play_with_family((rita, _, _) => {
    (number, parents, refusal) = each(
      (mora, some(Mating { sire: pampero, dam: aurora }), "A founder can't be given parents."),
      (hb_lucero, none, "Choose its sire and dam."),
      (hb_lucero, some(Mating { sire: 9, dam: aurora }), "The sire isn't in the herd book."),
      (hb_lucero, some(Mating { sire: pampero, dam: 0 }), "The dam isn't in the herd book."),
    )
    expect correct_now(rita, number, it => { it.parents = copy parents }) fails e
      and e.message == refusal
  })
}

test "a save is refused if the new sire's share has changed since the preview" {
  play_with_herd(() => {
    registrar = signed_in("admin")
    calf = admit_calf(joined("ana"), lucero())
    sire = registrar.send(Server.founders.enter(zonda()))
    save = correcting(registrar, calf, it => { it.parents = Mating { sire, dam: aurora } })
    correct_now(registrar, sire, it => { it.share = "1/4" })
    expect registrar.send(save) fails e and e.code == "changed_elsewhere"
  })
}
