import test_tabs { css }
import server/scenarios { TestClient }
import ../share/applying { Calf }
import ./account { joined, signed_in }
import ./applications { case_file }
import ./corrections { Proposal, correct_now, preview_and_save }
import ./decisions { admit_calf, admitting }
import ./herd { date, hb_lucero, hb_paloma, hb_trueno, lucero, pair, pampero }
import ./main { play_with_family, play_with_herd }
import ./pedigree

with scenarios, test_tabs

// Gives the lines of the correction's refusal that follow its first.
pub fn misfits(registrar: TestClient, number: Int, make_edit: fn(edit Proposal)) -> List<Text> {
  correct_now(registrar, number, make_edit) catch e {
    return e.message.lines()[1..].map(line => Text(line))
  }

  []
}

pub fn line_counts(member: TestClient) -> List<Int> {
  List.filled_by(8, i => member.send(Server.pedigree.page(i + 1)).corrections.size)
}

test "a bull's mistyped marker can be corrected to what his calves fit, and a true calf then passes" {
  play_with_family((rita, ana, bo) => {
    var brisa = lucero()
    edit calf = brisa.particulars
    (calf.name, calf.tag, calf.sex, calf.born) = ("Brisa", "LM 250", :cow, date("2022-09-15"))
    calf.profile.bm1824 = pair("184/188")
    id = ana.send(Server.applications.apply(brisa))
    expect case_file(ana, id).obstacle == "The calf's markers don't fit its claimed parents."

    tab = rita.open_tab("/book/{pampero}/correct")
    tab.type("BM1824 first value", "182")
    tab.type("BM1824 second value", "184")
    tab.click("Preview")
    expect tab.texts(css(".form-error")) == [
      [
        "The family wouldn't fit, so nothing was saved.",
        "Lucero (HB 0005): its markers wouldn't fit Pampero and Aurora at BM1824.",
        "Trueno (HB 0008): its markers wouldn't fit Pampero and Estrella at BM1824.",
      ].join(" "),
    ]

    tab.type("BM1824 first value", "180")
    preview_and_save(tab)
    expect tab.texts(css(".field-error")) == ["Give a reason, in up to 1,000 characters."]
    tab.type("Reason", "Mistyped from the lab report")
    tab.click("Save")
    expect bo.open_tab("/book/{pampero}").texts(css(".corrections li > *")) == [
      "rita corrected it: “Mistyped from the lab report”",
      "BM1824 from 180/182 to 180/184",
      "Mar 1, 2027, 9:00 AM",
    ]

    expect line_counts(bo) == [1, 0, 0, 0, 0, 0, 0, 0]
    expect rita.send(admitting(rita, id)) == 9
  })
}

test "a dam stays a cow and 270 days older, but a calf with no calves can change its sex" {
  play_with_family((rita, _, _) => {
    expect misfits(rita, hb_paloma, it => { it.particulars.sex = :bull })
      == ["Estrella (HB 0007): its dam, Paloma, would be a bull."]
    expect misfits(rita, hb_paloma, it => { it.particulars.born = date("2023-01-05") })
      == ["Estrella (HB 0007): its dam, Paloma, wouldn't be at least 270 days older."]
    expect line_counts(rita) == [0, 0, 0, 0, 0, 0, 0, 0]

    correct_now(rita, hb_paloma, it => { it.particulars.born = date("2023-01-04") })
    correct_now(rita, hb_trueno, it => { it.particulars.sex = :cow })
    expect line_counts(rita) == [0, 0, 0, 0, 0, 1, 0, 1]
  })
}

test "a refusal gives every reason, for the corrected animal and for its calves" {
  play_with_family((rita, _, _) => {
    expect misfits(rita, hb_lucero, it => {
      (it.particulars.sex, it.particulars.born) = (:cow, date("2019-09-01"))
      it.particulars.profile.eth10 = pair("1/1")
      it.particulars.profile.inra23 = pair("206/208")
    })
      == [
        "Lucero (HB 0005): its dam, Aurora, wouldn't be at least 270 days older; its markers wouldn't fit Pampero and Aurora at ETH10.",
        "Estrella (HB 0007): its sire, Lucero, would be a cow; its markers wouldn't fit Lucero and Paloma at ETH10, INRA23.",
      ]
  })
}

test "a refusal names 20 animals, and counts the rest" {
  play_with_herd(() => {
    (registrar, ana, count) = (signed_in("admin"), joined("ana"), each(20, 23))
    for i in 1..=count {
      var calf = lucero()
      calf.particulars.tag = "LM 204-{i}"
      _ = registrar.send(admitting(registrar, ana.send(Server.applications.apply(calf))))
    }

    named = List.filled_by(20, i => {
      "Lucero ({cattle.book_number(i + 5)}): its sire, Pampero, would be a cow."
    })

    expect misfits(registrar, pampero, it => { it.particulars.sex = :cow })
      == if count == 20 { named } else { named + ["And 3 more."] }
  })
}
