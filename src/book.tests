import tasks
import test_tabs { open_tab }
import server/scenarios { TestClient, anonymous }
import ./account { join_by_form }
import ./herd { found_herd, founding_herd }
import ./main { play, play_with_family }
import ./founders

test "the book starts empty, and is closed to visitors" with scenarios, test_tabs {
  play(() => {
    expect anonymous().send(Server.book.list(Query {})) fails e and e.kind is :signed_out
    tab = open_tab("/book")
    join_by_form(tab, "ana")
    expect tab.is_visible("The book has no animals yet.")
    open_tab("/").click("Sign out")
    expect tab.is_visible("Sign in") and not tab.is_visible("The herd book")
  })
}

fn names_for(member: TestClient, query: Query) -> List<Text> {
  member.send(Server.book.list(query)).rows.map(animal => animal.name)
}

test "the book is searched by name, number, tag or estancia, and sorted" with scenarios {
  play(() => {
    reader = found_herd()
    expect names_for(reader, Query {}) == ["Mora", "Cacique", "Aurora", "Pampero"]
    expect names_for(reader, Query { search: each("auró", "0002", "lm87") }) == ["Aurora"]
    expect names_for(reader, Query { search: "rita", filter: "sex:bull" }) == ["Cacique"]
    expect names_for(reader, Query { sort: "-share" }) == ["Pampero", "Cacique", "Aurora", "Mora"]
    expect names_for(reader, Query { sort: "born" }) == ["Cacique", "Pampero", "Mora", "Aurora"]
    expect names_for(reader, Query { sort: "tag" }) == ["Aurora", "Pampero", "Cacique", "Mora"]
    expect names_for(reader, Query { sort: "name", page: 2, page_size: 3 }) == ["Pampero"]
  })
}

test "a descending order reverses its ties too" with scenarios {
  play_with_family((rita, _, _) => {
    expect names_for(rita, Query { sort: "-sex" })
      == ["Estrella", "Paloma", "Mora", "Aurora", "Trueno", "Lucero", "Cacique", "Pampero"]
  })
}

test "an old bull is offered first for his own ear tag, though newer tags contain it"
    with scenarios {
  play(() => {
    registrar = found_herd()
    var bull = copy founding_herd()[2]  // Cacique's tag is SR 12.
    for number in 1200..1220 {
      (bull.particulars.name, bull.particulars.tag) = ("Another", "SR {number}")
      _ = registrar.send(Server.founders.enter(bull))
    }

    offered = registrar.send(Server.book.suggest(:bull, each("SR 12", "sr-12")))
    expect offered.first()?.particulars.name == "Cacique"
  })
}

test "a list that's asked for with 100,000 filters or orders is still answered at once" {
  names = List.filled_by(100_000, i => "sex:{i}").join(",")
  query = each(Query { filter: names }, Query { sort: names })
  page = tasks.isolated(limits: tasks.Limits { cpu: :total(1s) }, () => {
    list(backend.fake_user("ana"), State {}, query)
  })

  expect page.query == query
}
