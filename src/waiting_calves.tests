import tasks
import test_tabs { BrowserTab, css }
import server/scenarios { TestClient, kill, start, wait }
import ../share/applying { Calf }
import ./applications { change_to, withdraw_now }
import ./corrections { correct_now }
import ./decisions { admitting, refusing }
import ./herd { animal, aurora, brisa, cacique, hb_lucero, mora, pair, pampero, sol, zonda }
import ./main { play_with_family }
import ./founders

with scenarios, test_tabs

fn nube() -> Calf {
  results = "178/180 133/137 215/217 146/150 200/206 87/89"
  Calf {
    particulars: animal("Nube", "SR 91", :cow, "2022-10-05", results),
    sire: pampero,
    dam: mora,
  }
}

data Scene { rita: TestClient, ana: TestClient, bo: TestClient, brisa_id: Text, sol_id: Text }

// Ana has applied for Brisa, and then for Sol.
fn play_with_two_waiting(scene: fn(Scene)) {
  play_with_family((rita, ana, bo) => {
    brisa_id = ana.send(Server.applications.apply(brisa()))
    sol_id = ana.send(Server.applications.apply(sol()))
    scene(Scene { rita, ana, bo, brisa_id, sol_id })
  })
}

fn page_of(number: Int, member: TestClient) -> BrowserTab { member.open_tab("/book/{number}") }

// Gives the count of its calves in the book, and then of those waiting if the page has that
// section.
fn counts(tab: BrowserTab) -> List<Text> { tab.texts(css("h2 .count")) }

fn rows(tab: BrowserTab) -> List<Text> {
  tab.texts(css(".waiting-calves td")).chunks(6).map(cells => cells.join(" | "))
}

fn names(tab: BrowserTab) -> List<Text> { tab.texts(css(".waiting-calves a")) }

fn results(tab: BrowserTab) -> List<Text> { tab.texts(css(".waiting-calves .status")) }

test "both parents' pages list the waiting calves, for their breeder and for a registrar" {
  play_with_two_waiting(it => {
    (member, whose) = each((copy it.ana, "Your calves"), (copy it.rita, "Calves"))
    tab = page_of(pampero, member)
    expect tab.texts(css("h2"))[2..] == ["Calves in the book 2", "{whose} waiting for a decision 2"]
    expect rows(tab) == [
      "Brisa | LM 250 | Sep 15, 2022 | Aurora (HB 0002) | ana | Fails at BM1824",
      "Sol | LM 251 | Sep 20, 2023 | Aurora (HB 0002) | ana | Passes",
    ]
    expect not tab.screen().contains("more.")

    tab.click("Brisa")
    expect tab.address() == "/applications/{it.brisa_id}"
      and tab.is_visible("Parentage fails at BM1824.")
    tab.back()
    tab.click("Sol")
    expect tab.address() == "/applications/{it.sol_id}"
      and tab.is_visible("Parentage passes at all 6 markers.")

    tab.visit("/book/{aurora}")
    expect counts(tab) == ["1", "2"]
    expect rows(tab) == [
      "Brisa | LM 250 | Sep 15, 2022 | Pampero (HB 0001) | ana | Fails at BM1824",
      "Sol | LM 251 | Sep 20, 2023 | Pampero (HB 0001) | ana | Passes",
    ]
    for number in [cacique, hb_lucero] {
      tab.visit("/book/{number}")
      expect counts(tab) == ["1"] and not tab.is_visible(css(".waiting-calves"))
    }
  })
}

test "a registrar sees everyone's calves, and one that's changed goes to the back" {
  play_with_two_waiting(it => {
    _ = it.bo.send(Server.applications.apply(nube()))
    expect rows(page_of(mora, it.bo))
      == ["Nube | SR 91 | Oct 5, 2022 | Pampero (HB 0001) | bo | Passes"]
    office = page_of(pampero, it.rita)
    expect names(office) == ["Brisa", "Sol", "Nube"]

    var renamed = brisa()
    renamed.particulars.name = "Brisita"
    change_to(it.ana, it.brisa_id, renamed)
    wait(2s)
    expect names(office) == ["Sol", "Nube", "Brisita"]
  })
}

test "a breeder's section neither lists nor counts another's calves" {
  play_with_two_waiting(it => {
    tab = page_of(pampero, it.bo)
    expect counts(tab) == ["2"] and not tab.is_visible(css(".waiting-calves"))
    _ = it.bo.send(Server.applications.apply(nube()))
    wait(2s)
    expect counts(tab) == ["2", "1"] and names(tab) == ["Nube"]
    expect not tab.received_text().contains("Brisa")

    home = page_of(pampero, it.ana)
    expect counts(home) == ["2", "2"] and names(home) == ["Brisa", "Sol"]
    home.visit("/book/{mora}")
    expect counts(home) == ["1"]
  })
}

test "a correction that makes a waiting calf fail is saved, and changes the rows" {
  play_with_two_waiting(it => {
    (sires, dams) = (page_of(pampero, it.rita), page_of(aurora, it.ana))
    correct_now(it.rita, pampero, sire => { sire.particulars.profile.bm1824 = pair("180/184") })
    wait(2s)
    for tab in [sires, dams] {
      expect names(tab) == ["Brisa", "Sol"] and results(tab) == ["Passes", "Fails at BM1824"]
    }

    _ = it.rita.send(admitting(it.rita, it.brisa_id))
    wait(2s)
    expect counts(sires) == ["3", "1"] and names(sires) == ["Sol"]
  })
}

test "a refused or withdrawn calf isn't listed until it's sent back" {
  play_with_two_waiting(it => {
    it.rita.send(refusing(it.rita, it.brisa_id))
    withdraw_now(it.ana, it.sol_id)
    tab = page_of(pampero, each(copy it.ana, copy it.rita))
    expect counts(tab) == ["2"] and not tab.is_visible(css(".waiting-calves"))

    change_to(it.ana, it.brisa_id, brisa())
    wait(2s)
    expect counts(tab) == ["2", "1"] and names(tab) == ["Brisa"]
    kill()
    start([])
    tab.reload()
    expect counts(tab) == ["2", "1"] and names(tab) == ["Brisa"]
  })
}

test "a calf whose sire is changed moves to the new sire's page" {
  play_with_two_waiting(it => {
    change_to(it.ana, it.sol_id, Calf { ..sol(), sire: cacique })
    tab = page_of(pampero, each(copy it.ana, copy it.rita))
    expect names(tab) == ["Brisa"]

    all_six = "Fails at BM1824, BM2113, ETH10, ETH225, INRA23, and TGLA227"
    tab.visit("/book/{cacique}")
    expect rows(tab) == ["Sol | LM 251 | Sep 20, 2023 | Aurora (HB 0002) | ana | {all_six}"]
    tab.visit("/book/{aurora}")
    expect rows(tab) == [
      "Brisa | LM 250 | Sep 15, 2022 | Pampero (HB 0001) | ana | Fails at BM1824",
      "Sol | LM 251 | Sep 20, 2023 | Cacique (HB 0003) | ana | {all_six}",
    ]
  })
}

test "a sire that's corrected to a cow keeps its waiting calves, with their dam as the other parent" {
  play_with_two_waiting(it => {
    number = it.rita.send(Server.founders.enter(zonda()))
    change_to(it.ana, it.sol_id, Calf { ..sol(), sire: number })
    correct_now(it.rita, number, sire => { sire.particulars.sex = :cow })
    expect rows(page_of(number, it.ana)) == [
      "Sol | LM 251 | Sep 20, 2023 | Aurora (HB 0002) | ana | Fails at BM1824, BM2113, ETH10, ETH225, INRA23, and TGLA227",
    ]
  })
}

fn another_calf(serial: Int) -> Calf {
  var calf = sol()
  (calf.particulars.name, calf.particulars.tag) = ("Calf {serial}", "N {serial}")
  calf
}

test "the first 20 are listed, and the rest are counted" {
  play_with_two_waiting(it => {
    tab = page_of(pampero, each(copy it.ana, copy it.rita))
    first_20 = ["Brisa", "Sol"] + List.filled_by(18, i => "Calf {i + 3}")
    for count in 3..=25 {
      _ = it.ana.send(Server.applications.apply(another_calf(count)))
      if count is not 20 | 21 | 25 { continue }
      wait(2s)
      expect counts(tab) == ["2", "{count}"] and names(tab) == first_20
      expect tab.texts(css(".waiting-calves > p"))
        == if count == 20 { [] } else { ["And {count - 20} more."] }
    }
  })
}

test "calves that are sent in at the same time are in the queue's order" {
  play_with_two_waiting(it => {
    _ = tasks.map([1, 2, 3, 4, 5, 6], serial => {
      breeder = if serial % 2 == 0 { it.ana } else { it.bo }
      breeder.send(Server.applications.apply(another_calf(serial)))
    })

    tab = it.rita.open_tab("/")
    queue = tab.texts(css(".row-link"))
    tab.visit("/book/{pampero}")
    expect queue.size == 8 and names(tab) == queue
  })
}
