import test_tabs { css }
import server/scenarios { TestClient, wait }
import ../share/applying { Calf }
import ./account { joined, signed_in }
import ./applications { change_to }
import ./book
import ./corrections { correct_now }
import ./decisions { admit_calf, refusing }
import ./herd { brisa, lucero, paloma, pampero, sol }
import ./main { play, play_with_family, play_with_herd }
import ./people { invited }

with scenarios, test_tabs

test "a breeder's list and counts have only their own applications" {
  play_with_herd(() => {
    (ana, bo) = (joined("ana"), joined("bo"))
    tab = ana.open_tab("/")
    _ = bo.send(Server.applications.apply(paloma()))
    expect tab.is_visible("There are no applications here.")

    _ = admit_calf(ana, lucero())
    _ = ana.send(Server.applications.apply(paloma()))
    wait(2s)
    expect tab.texts(css("[role=tab]"))
      == ["All 2", "Waiting 1", "Refused 0", "Admitted 1", "Withdrawn 0"]
    expect tab.texts(css("td")).chunks(7).map(cells => cells.join(" | ")) == [
      "Paloma | Waiting | SR 77 | Pampero × Mora | Fails | 1/2 | Mar 1, 2027",
      "Lucero | Admitted | LM 204 | Pampero × Aurora | Passes | 7/8 | Mar 1, 2027",
    ]
    tab.click("Admitted 1")
    expect tab.texts(css(".row-link")) == ["Lucero"]
    tab.click("Lucero")
    expect tab.is_visible("Parentage passes at all 6 markers.")
  })
}

test "a registrar starts with what's waiting, the longest first" {
  play_with_herd(() => {
    (registrar, ana, bo) = (signed_in("admin"), joined("ana"), joined("bo"))
    first = ana.send(Server.applications.apply(lucero()))
    second = bo.send(Server.applications.apply(paloma()))
    registrar.send(refusing(registrar, ana.send(Server.applications.apply(paloma()))))
    tab = registrar.open_tab("/")
    expect tab.texts(css("[role=tab]"))
      == ["All 3", "Waiting 2", "Refused 1", "Admitted 0", "Withdrawn 0"]
    expect tab.texts(css(".row-link")) == ["Lucero", "Paloma"]

    change_to(ana, first, Calf { ..lucero(), note: "One more thing." })
    wait(2s)
    expect tab.texts(css(".row-link")) == ["Paloma", "Lucero"]
    expect registrar.send(Server.desk.next_to_decide()) == second
    tab.type("Search", "bo")
    wait(1s)
    expect tab.texts(css(".row-link")) == ["Paloma"]
  })
}

fn names_in_all(registrar: TestClient, query: Query) -> Text {
  registrar.send(Server.desk.list(:everything, query)).page.rows.map(row => row.name).join(" ")
}

test "a registrar sorts a tray by each column, and the older application settles a tie" {
  play_with_family((rita, ana, _) => {
    _ = ana.send(Server.applications.apply(brisa()))
    (sort, names) = each(
      ("name", "Brisa Estrella Lucero Paloma Trueno"),
      ("breeder", "Lucero Trueno Brisa Paloma Estrella"),
      ("-breeder", "Estrella Paloma Brisa Trueno Lucero"),
      ("passes", "Brisa Lucero Paloma Estrella Trueno"),
      ("-updated", "Brisa Trueno Estrella Paloma Lucero"),
    )
    expect names_in_all(rita, Query { sort }) == names
  })
}

test "a descending tray reverses its ties, and an unknown column or page has a fallback" {
  play_with_family((rita, ana, _) => {
    for calf in [brisa(), sol()] { _ = ana.send(Server.applications.apply(calf)) }
    expect names_in_all(rita, Query { sort: "-passes" })
      == "Sol Trueno Estrella Paloma Lucero Brisa"
    expect names_in_all(rita, Query { sort: "colour" }) == "Lucero Paloma Estrella Trueno Brisa Sol"

    past_the_end = Query { sort: "name", page: 99, page_size: 4 }
    expect names_in_all(rita, past_the_end) == "Sol Trueno"
    expect rita.send(Server.desk.list(:everything, past_the_end)).page.total == 6
  })
}

test "a renamed sire goes by his new name, except on applications that were already admitted" {
  play_with_family((rita, ana, _) => {
    for calf in [brisa(), sol()] { _ = ana.send(Server.applications.apply(calf)) }
    correct_now(rita, pampero, sire => { sire.particulars.name = "Viento" })
    expect names_in_all(rita, Query { search: "viento", sort: "name" }) == "Brisa Sol"
    expect names_in_all(rita, Query { search: "pampero", sort: "name" }) == "Lucero Trueno"
    expect rita.send(Server.book.list(Query { search: "pampero" })).total == 0

    var calf = sol()
    calf.particulars.tag = "lm101"
    expect ana.send(Server.applications.apply(calf)) fails e
      and e.message == "That ear tag belongs to Viento (HB 0001)."
  })
}

test "an empty book tells each person what comes first" {
  play(() => {
    expect joined("ana")
      .open_tab("/", browser: "ana's")
      .is_visible("You can apply for a calf once the registrar has entered its parents.")
    tab = signed_in("admin").open_tab("/")
    tab.click("Enter a founder")
    expect tab.address() == "/book/new-founder"
  })
}

test "a registrar's open screen is sent no more applications once they're demoted or disabled" {
  play_with_herd(() => {
    (admin, ana, (rita, account)) = (signed_in("admin"), joined("ana"), invited("rita", :registrar))
    tab = rita.open_tab("/")
    _ = ana.send(Server.applications.apply(paloma()))
    wait(2s)
    expect tab.is_visible("Paloma")

    admin.send(
      each(Server.people.set_role(account, :breeder), Server.people.set_disabled(account, true))
    )
    _ = ana.send(Server.applications.apply(lucero()))
    for _ in 0..100 {
      wait(100ms)
      expect not tab.screen().contains("Lucero")
    }
  })
}
