import test_tabs { css }
import server/scenarios
import ./account { joined, signed_in }
import ./applications { case_file }
import ./decisions { admit_calf, admitting }
import ./herd {
  aurora, cacique, calf_of, calves_shares, date, founding_herd, hb_lucero, hb_paloma, lucero, mora,
  pair, paloma, pampero, zonda,
}
import ./main { play_with_family, play_with_herd }
import ./corrections { correct_now }
import ./people { invited }
import ./state { Mating }
import ./founders

with scenarios, test_tabs

test "a failed check names the bull or the cow that would fit" {
  play_with_herd(() => {
    ana = joined("ana")
    (calf, expected) = each(
      (paloma(), "Cacique (HB 0003) as the sire"),
      (Calf { ..lucero(), dam: mora }, "Aurora (HB 0002) as the dam"),
      (Calf { ..lucero(), sire: cacique, dam: mora }, ""),
      (Calf { ..lucero(), dam: aurora }, ""),
    )
    tab = ana.open_tab("/applications/{ana.send(Server.applications.apply(calf))}")
    expect tab.texts(css(".alternatives li")).join(", ") == expected
  })
}

test "of seven bulls that would fit, the six newest are named" {
  play_with_herd(() => {
    (registrar, ana) = (signed_in("admin"), joined("ana"))
    for i in 1..=6 {
      var twin = copy founding_herd()[cacique - 1]
      twin.particulars.tag = "SR 12-{i}"
      _ = registrar.send(Server.founders.enter(twin))
    }

    file = case_file(ana, ana.send(Server.applications.apply(paloma())))
    expect file.alternative_parents.map(animal => animal.number) == [10, 9, 8, 7, 6, 5]
  })
}

test "a sire is pointed out until the day that he's 18 months old" {
  play_with_herd(() => {
    ana = joined("ana")
    var calf = Calf { ..paloma(), sire: admit_calf(ana, lucero()) }  // He was born on 2021-09-10.
    (born, count) = each(("2023-03-09", 1), ("2023-03-10", 0))
    calf.particulars.born = date(born)
    expect case_file(ana, ana.send(Server.applications.apply(calf))).evidence.cautions
      == List.filled(count, Text("Lucero was under 18 months old at this birth."))
  })
}

test "a young parent, or a dam's calves that are too close, are pointed out" {
  play_with_herd(() => {
    ana = joined("ana")
    _ = admit_calf(ana, lucero())  // He was born on 2021-09-10, and Aurora on 2019-08-15.
    too_close = "Aurora had Lucero (HB 0005) within 9 months of this birth."
    (born, expected) = each(
      ("2021-09-11", ""),
      ("2021-09-12", too_close),
      ("2022-06-09", too_close),
      ("2022-06-10", ""),
      ("2021-02-15", too_close),
      ("2020-12-10", "Aurora was under 18 months old at this birth."),
    )
    var calf = lucero()
    calf.particulars.tag = "LM 205"
    calf.particulars.born = date(born)
    calf.particulars.profile.eth10 = pair("219/221")
    tab = ana.open_tab("/applications/{ana.send(Server.applications.apply(calf))}")
    expect tab.texts(css(".cautions li")).join(" ") == expected
  })
}

test "the same calf under a new ear tag is pointed out, but not on its own application" {
  play_with_herd(() => {
    ana = joined("ana")
    first = ana.send(Server.applications.apply(lucero()))
    var again = lucero()
    again.particulars.tag = "LM 999"
    again.particulars.profile.bm1824 = pair("188/180")
    second = ana.send(Server.applications.apply(again))
    registrar = signed_in("admin")
    admit_second = admitting(registrar, second)
    _ = registrar.send(admitting(registrar, first))

    expect case_file(ana, first).evidence.cautions.is_empty()
    expect case_file(ana, second).evidence.cautions
      == ["Lucero (HB 0005) has the same markers, so this may be the same animal."]
    expect registrar.send(admit_second) fails e and e.code == "changed_elsewhere"
  })
}

test "a younger brother isn't suggested as the sire, though his markers would fit" {
  play_with_herd(() => {
    ana = joined("ana")
    _ = admit_calf(ana, lucero())
    var elder = Calf { ..lucero(), sire: cacique }
    elder.particulars.tag = "LM 150"
    elder.particulars.born = date("2021-09-09")
    file = case_file(ana, ana.send(Server.applications.apply(elder)))
    expect file.alternative_parents.map(animal => animal.particulars.name) == ["Pampero"]
  })
}

test "an application is flagged if its breeder corrected the sire, and can still be admitted" {
  play_with_herd(() => {
    (admin, (rita, _)) = (signed_in("admin"), invited("rita", :registrar))
    id = rita.send(Server.applications.apply(paloma()))
    correct_now(rita, pampero, sire => {
      sire.particulars.profile = founding_herd()[cacique - 1].particulars.profile
      sire.share = "7/8"
    })

    tab = admin.open_tab("/applications/{id}")
    expect tab.is_visible("Parentage passes at all 6 markers.")
    expect tab.texts(css(".large-share")) == ["7/16 43.75%"]
    expect tab.texts(css(".cautions li"))
      == ["Its breeder corrected Pampero (HB 0001): markers, share."]
    expect admin.send(admitting(admin, id)) == 5
  })
}

test "an application is flagged if its breeder entered a parent, but not if they only renamed it" {
  play_with_herd(() => {
    (admin, (rita, _)) = (signed_in("admin"), invited("rita", :registrar))
    correct_now(rita, aurora, dam => { dam.particulars.name = "Aurora II" })
    (ritas, admins) = (
      rita.send(Server.applications.apply(lucero())),
      admin.send(Server.applications.apply(lucero())),
    )
    expect case_file(admin, ritas).evidence.cautions.is_empty()
    expect case_file(rita, admins).evidence.cautions == [
      "Its breeder entered Pampero (HB 0001) as a founder.",
      "Its breeder entered Aurora II (HB 0002) as a founder.",
    ]
  })
}

test "a breeder's correction is flagged even if it was undone, or they're no longer a registrar" {
  play_with_herd(() => {
    (admin, (rita, _)) = (signed_in("admin"), invited("rita", :registrar))
    correct_now(rita, aurora, dam => { dam.particulars.born = date("2019-08-01") })
    correct_now(rita, aurora, dam => { dam.particulars.sex = :bull })
    correct_now(admin, aurora, dam => { dam.particulars = founding_herd()[aurora - 1].particulars })
    admin.open_tab("/people").click("Make rita@example.com breeder")
    expect case_file(admin, rita.send(Server.applications.apply(lucero()))).evidence.cautions
      == ["Its breeder corrected Aurora (HB 0002): sex, birth date."]
  })
}

test "a breeder's correction of a founder reaches her own calf, and flags her on its descendants" {
  play_with_family((rita, _, bo) => {
    signed_in("admin").open_tab("/people").click("Make ana@example.com registrar")
    ana = signed_in("ana")
    correct_now(ana, mora, cow => { cow.share = "1/2" })
    expect calves_shares(bo) == "7/8 11/16 25/32 57/64"

    var calf = calf_of(bo, "Nube", :cow, pampero, hb_paloma)
    calf.particulars.born = date("2026-01-01")
    expect case_file(rita, ana.send(Server.applications.apply(calf))).evidence.cautions
      == ["Its breeder changed the share of Paloma (HB 0006), by correcting an ancestor."]
    expect case_file(rita, bo.send(Server.applications.apply(calf))).evidence.cautions.is_empty()
  })
}

test "an application is flagged if its breeder corrected an admitted parent, or that parent's own" {
  play_with_family((rita, _, _) => {
    admin = signed_in("admin")
    var twin = copy founding_herd()[aurora - 1]
    twin.particulars.tag = "LM 88"
    (sire, dam) =
      (admin.send(Server.founders.enter(zonda())), admin.send(Server.founders.enter(twin)))
    (parents, born, facts) = each(
      (Mating { sire, dam: aurora }, "2021-09-10", "sire, share"),
      (Mating { sire: pampero, dam }, "2021-09-10", "dam"),
      (Mating { sire: pampero, dam: aurora }, "2021-09-11", "birth date"),
    )
    correct_now(rita, hb_lucero, it => {
      (it.parents, it.particulars.born) = (copy parents, date(born))
    })

    id = rita.send(Server.applications.apply(calf_of(rita, "Nube", :cow, hb_lucero, mora)))
    expect case_file(admin, id).evidence.cautions.filter(it => it.starts_with("Its breeder"))
      == ["Its breeder corrected Lucero (HB 0005): {facts}."]
  })
}
