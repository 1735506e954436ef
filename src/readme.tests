// README.md's example, step by step. Change the two together.
import test_tabs { css, open_tab }
import server/scenarios { wait }
import ./account { join_by_form, sign_in_by_form }
import ./herd { founding_herd, lucero }
import ./main { play }
import ./typing { pick_parent, type_particulars }

test "the example admits Lucero as HB 0003, with 7/8 of the breed" with scenarios, test_tabs {
  play(() => {
    office = open_tab("/")
    sign_in_by_form(office, "admin", "a-password")
    office.click("Enter a founder")
    for i, founder in founding_herd()[..2] {
      type_particulars(office, founder.particulars)
      office.type("Share of the breed", founder.share)
      office.click("Enter in the book")
      expect office.is_visible("Entered as HB 000{i + 1}.")
    }

    home = open_tab("/", browser: "private")
    join_by_form(home, "ana")
    home.click("Apply for a calf")
    type_particulars(home, lucero().particulars)
    pick_parent(home, "Sire", "Pampero")
    pick_parent(home, "Dam", "Aurora")
    expect home.is_visible("Parentage passes at all 6 markers.")
    home.click("Send to the registrar")

    wait(2s)
    office.click("Applications")
    office.click("Lucero")
    office.type("Reason", "The report is in order.")
    office.click("Admit")
    office.click("Admit the calf")
    expect office.texts(css(".outcome"))
      == ["Admitted as HB 0003 by Admin: The report is in order."]
    expect office.texts(css(".large-share")) == ["7/8 87.5%"]
  })
}
