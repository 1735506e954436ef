import test_tabs { open_tab }
import server/scenarios { TestClient, anonymous }
import ./account { join_by_form }
import ./herd { found_herd }
import ./main { play }

test "the book starts empty, and is closed to visitors" with scenarios, test_tabs {
  play(() => {
    expect anonymous().send(Server.book.list(Query {})) fails e and e.kind is :signed_out
    tab = open_tab("/book")
    join_by_form(tab, "ana")
    expect tab.is_visible("The book has no animals yet.")
    open_tab("/").click("Sign out")
    expect tab.is_visible("Sign in") and not tab.is_visible("The herd book")
  })
}

fn names_for(member: TestClient, query: Query) -> List<Text> {
  member.send(Server.book.list(query)).rows.map(animal => animal.name)
}

test "the book is searched by name, number, tag or estancia, and sorted" with scenarios {
  play(() => {
    reader = found_herd()
    expect names_for(reader, Query {}) == ["Mora", "Cacique", "Aurora", "Pampero"]
    expect names_for(reader, Query { search: each("auró", "0002", "lm87") }) == ["Aurora"]
    expect names_for(reader, Query { search: "rita", filter: "sex:bull" }) == ["Cacique"]
    expect names_for(reader, Query { sort: "-share" }) == ["Pampero", "Cacique", "Aurora", "Mora"]
    expect names_for(reader, Query { sort: "born" }) == ["Cacique", "Pampero", "Mora", "Aurora"]
    expect names_for(reader, Query { sort: "tag" }) == ["Aurora", "Pampero", "Cacique", "Mora"]
    expect names_for(reader, Query { sort: "name", page: 2, page_size: 3 }) == ["Pampero"]
  })
}
