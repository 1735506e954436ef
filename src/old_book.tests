// test/old_book is a store that the server saved when it took any text that wasn't blank, and any
// parent that was born before its calf. Today's server can't save such rows, so don't remake it.
// test/corrected_book is the same store, after a server that asked for no reason had corrected
// Pampero's lab report and Mora's share.
import test_tabs { css }
import extra/data_table { Query }
import server/scenarios { TestClient, checkpoint, last_as_reply, wait }
import ../share/applying { Calf }
import ../share/cattle { Particulars }
import ./account { signed_in }
import ./applications { case_file, change_to }
import ./book
import ./decisions { admitting, refusing }
import ./desk
import ./corrections { correct_now }
import ./family { misfits }
import ./founders
import ./herd { aurora, date, founding_herd, lucero, mora, pampero, zonda }
import ./main { play }
import ./pedigree
import ./people
import ./state { Mating }
import ./waiting_calves

with scenarios

const first_file: [u8] = embed "../test/old_book/state.0"
const journal: [u8] = embed "../test/old_book/state.1"
const journal_end: [u8] = embed "../test/old_book/state.end"
const corrected_journal: [u8] = embed "../test/corrected_book/state.1"
const corrected_end: [u8] = embed "../test/corrected_book/state.end"

fn play_with_old_book(is_corrected: Bool = false, scene: fn()) {
  files: [(Str, [u8])] = [
    ("data/state.0", first_file),
    ("data/state.1", if is_corrected { corrected_journal } else { journal }),
    ("data/state.end", if is_corrected { corrected_end } else { journal_end }),
  ]
  play(files: files, () => {
    // Scenes saved it, with the idempotency keys that this one will use. Those last for a day.
    wait(96h)
    scene()
  })
}

fn application_for(registrar: TestClient, tag: Str) -> Text {
  copy registrar.send(Server.desk.list(:everything, Query { search: tag })).page.rows[0].id
}

test "an old book opens with every animal, application and account as it was" {
  play_with_old_book(() => {
    rita = signed_in("rita")
    expect rita.send(Server.book.list(Query {})).total == 5
    var founders = founding_herd()
    edit odd = founders[mora - 1].particulars
    (odd.name, odd.estancia, odd.lab_report) = ("Mora\u{202e}", "?", "-")
    for i, founder in founders {
      entry = rita.send(Server.pedigree.page(i + 1)).entry
      expect entry.particulars == founder.particulars and entry.share.fraction() == founder.share
    }

    // He was born one day after his dam.
    calf = rita.send(Server.pedigree.page(5))
    expect calf.entry.particulars
      == Particulars { ..lucero().particulars, born: date("2019-08-16") }
    expect (calf.parents?.sire.number, calf.parents?.dam.number) == (some(pampero), some(aurora))
    expect case_file(rita, application_for(rita, "LM204")).history.map(line => line.step)
      == [:applied, :admitted("\u{3164}", 5)]

    rows = rita.send(Server.desk.list(:everything, Query {})).page.rows
    expect rows.map(row => "{row.name}, {row.breeder}, {row.status.name}")
      == ["Paloma, ana, waiting", "\u{3164}, \u{202e}, waiting", "Lucero, ana, admitted"]
    accounts = rita.send(Server.people.list()).sorted_by(it => it.email[..])
    expect accounts.map(it => "{it.name}, {it.role.name}, {it.is_invited}, {it.is_disabled}") == [
      "Admin, admin, false, false",
      "ana, breeder, false, false",
      "\u{202e}, breeder, false, false",
      "cy, breeder, false, true",
      "di, breeder, true, false",
      "rita, registrar, false, false",
    ]
  })
}

test "the calves that are waiting in an old book are listed under their parents" {
  play_with_old_book(() => {
    (rita, ana) = (signed_in("rita"), signed_in("ana"))
    expect rita.send(Server.waiting_calves.list(mora)).first.map(calf => calf.tag)
      == ["SR 77", "SR 78"]
    expect ana.send(Server.waiting_calves.list(mora)).first.map(calf => calf.tag) == ["SR 78"]
  })
}

test "someone with an invisible name still signs in, and a calf with one is still admitted" {
  play_with_old_book(() => {
    (rita, bo) = (signed_in("rita"), signed_in("bo"))
    expect bo.send(Server.account.me()).name == "\u{202e}"
    expect rita.send(admitting(rita, application_for(rita, "SR77"))) == 6
    expect bo.send(Server.pedigree.page(6)).entry.particulars.name == "\u{3164}"
  })
}

test "a calf that was waiting when it was one day younger than its dam can only be refused" {
  play_with_old_book(() => {
    rita = signed_in("rita")
    id = application_for(rita, "SR78")
    expect rita.send(admitting(rita, id)) fails e and e.message.contains("was too young")
    rita.send(refusing(rita, id))
  })
}

test "the check's finding can be the reason, though it names a dam with a hidden character"
    with test_tabs {
  play_with_old_book(() => {
    rita = signed_in("rita")
    tab = rita.open_tab("/applications/{application_for(rita, "SR77")}")
    tab.click("Use the check's finding")
    tab.click("Admit")
    tab.click("Admit the calf")
    expect tab.texts(css(".outcome"))
      == ["Admitted as HB 0006 by rita: The markers fit Cacique and Mora at all 6 places tested."]
  })
}

test "old text can stay when something else is changed, but what replaces it is checked" {
  play_with_old_book(() => {
    (rita, bo) = (signed_in("rita"), signed_in("bo"))
    correct_now(rita, mora, cow => { cow.share = "1/2" })
    expect correct_now(rita, mora, cow => { cow.particulars.estancia = "??" }) fails e
      and e.field == "particulars.estancia"

    id = application_for(rita, "SR77")
    var calf = Calf { ..case_file(bo, id).calf, note: "Any news?" }
    change_to(bo, id, calf)
    calf.particulars.name = "\u{ffa0}"
    expect change_to(bo, id, calf) fails e and e.field == "particulars.name"
  })
}

test "corrections from before reasons are shown as they were, without one" with test_tabs {
  play_with_old_book(is_corrected: true, () => {
    tab = signed_in("ana").open_tab("/book/{pampero}")
    expect tab.texts(css(".corrections li > *"))
      == ["rita corrected it", "Lab report from Report LM 101 to R-101", "Mar 3, 2027, 9:00 AM"]
    tab.visit("/book/{mora}")
    expect tab.texts(css(".corrections li > *"))
      == ["rita corrected it", "Share of the breed from 0 to 1/4", "Mar 3, 2027, 9:00 AM"]
    tab.visit("/book/5")
    expect tab.texts(css(".large-share")) == ["7/8 87.5%"] and not tab.is_visible("Corrections")
  })
}

test "a calf that's one day younger than its dam can be corrected, while both birth dates stay" {
  play_with_old_book(is_corrected: true, () => {
    rita = signed_in("rita")
    correct_now(rita, 5, calf => { calf.particulars.name = "Lucerito" })
    correct_now(rita, aurora, dam => { dam.particulars.name = "Alborada" })
    correct_now(rita, pampero, sire => { sire.particulars.born = date("2018-01-01") })
    correct_now(rita, pampero, sire => { sire.share = "1/2" })
    expect rita.send(Server.pedigree.page(5)).entry.share.fraction() == "5/8"
    expect case_file(rita, application_for(rita, "LM204")).evidence.sire.share.fraction() == "1"

    (number, born) = each((5, "2019-08-17"), (aurora, "2019-08-14"))
    expect misfits(rita, number, it => { it.particulars.born = date(born) })
      == ["Lucerito (HB 0005): its dam, Alborada, wouldn't be at least 270 days older."]
    correct_now(rita, 5, calf => { calf.particulars.born = date("2020-05-11") })
  })
}

test "a short gap doesn't pass to another dam, even one who was born on the same day" {
  play_with_old_book(() => {
    rita = signed_in("rita")
    var twin = copy founding_herd()[aurora - 1]
    twin.particulars.tag = "LM 88"
    (sire, dam) =
      (rita.send(Server.founders.enter(zonda())), rita.send(Server.founders.enter(twin)))
    correct_now(rita, 5, calf => { calf.parents = Mating { sire, dam: aurora } })
    expect misfits(rita, 5, calf => { calf.parents = Mating { sire, dam } })
      == ["Lucero (HB 0005): its dam, Aurora, wouldn't be at least 270 days older."]
  })
}

test "a mail about an old name leaves out its hidden character" {
  play_with_old_book(() => {
    rita = signed_in("rita")
    _ = rita.send(admitting(rita, application_for(rita, "SR77")))
    wait(2m)
    since = checkpoint()
    correct_now(rita, mora, cow => { cow.share = "1/2" })
    wait(2m)
    expect last_as_reply(since.outgoing_calls("MAIL bo@example.com")).body
      .starts_with("Mora (HB 0004) was")
  })
}
