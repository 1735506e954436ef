import test_tabs { css }
import extra/data_table { Query }
import server/scenarios { wait }
import ./account { joined, signed_in }
import ./herd { date, found_herd, founding_herd }
import ./main { play }
import ./typing { type_particulars }
import ./book

with scenarios

test "a registrar enters a founder once, even if the reply is lost" with test_tabs {
  play(() => {
    tab = signed_in("admin").open_tab("/book")
    tab.click("Enter a founder")
    type_particulars(tab, founding_herd()[1].particulars)
    tab.type("Share of the breed", "6/8")
    tab.set_network(each(:ok, :lost_reply(1)))
    tab.click("Enter in the book")
    wait(3s)
    expect tab.is_visible("Entered as HB 0001.") and tab.value("Name") == ""
    tab.click("Back to the book")
    expect tab.texts(css("td"))
      == ["Aurora", "HB 0001", "LM 87", "Cow", "Aug 15, 2019", "La Martina", "3/4"]
  })
}

test "a mistake is explained beside its field, and what was typed stays" with test_tabs {
  play(() => {
    tab = found_herd().open_tab("/book/new-founder")
    type_particulars(tab, founding_herd()[0].particulars)
    tab.type("Share of the breed", "9/8")
    tab.type("ETH10 second value", "2190")
    tab.click("Enter in the book")
    expect tab.texts(css(".field-error"))
      == ["Enter 1 for a purebred, 0 for none, or a fraction such as 7/8.", "Enter 1 to 999."]

    tab.type("Share of the breed", "1")
    tab.type("ETH10 second value", "219")
    tab.type("Ear tag", "lm-101")
    tab.click("Enter in the book")
    expect tab.texts(css(".fields .field-error")) == ["That ear tag belongs to Pampero (HB 0001)."]
    expect tab.value("Name") == "Pampero"
  })
}

test "a birth can't be later than today in Argentina" {
  play(() => {
    var founder = copy founding_herd()[0]
    founder.particulars.born = date("2027-03-02")
    wait(17h)  // It's 02:00 on March 2 in UTC, and 23:00 on March 1 in Buenos Aires.
    registrar = signed_in("admin")
    expect registrar.send(Server.founders.enter(founder)) fails e
      and e.message == "That date is in the future."
    wait(1h)
    expect registrar.send(Server.founders.enter(founder)) == 1
  })
}

test "a breeder can't enter a founder" with test_tabs {
  play(() => {
    ana = joined("ana")
    expect not ana.open_tab("/book").is_visible("Enter a founder")
    expect ana.open_tab("/book/new-founder").is_visible("Only a registrar can enter a founder.")
    expect ana.send(Server.founders.enter(founding_herd()[0])) fails e and e.kind is :forbidden
    expect ana.send(Server.book.list(Query {})).total == 0
  })
}
