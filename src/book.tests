import test_tabs { open_tab }
import server/scenarios { anonymous }
import ./account { join_by_form }
import ./main { play }

test "the book starts empty, and is closed to visitors" with scenarios, test_tabs {
  play(() => {
    expect anonymous().send(Server.book.list(Query {})) fails e and e.kind is :signed_out
    tab = open_tab("/")
    join_by_form(tab, "ana")
    expect tab.is_visible("The book has no animals yet.")
    open_tab("/").click("Sign out")
    expect tab.is_visible("Sign in") and not tab.is_visible("The herd book")
  })
}
