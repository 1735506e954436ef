import tasks
import test_tabs { css }
import extra/data_table { Query }
import server/scenarios { wait }
import ./account { joined, signed_in }
import ./applications { case_file }
import ./corrections { correct_now, correcting }
import ./decisions { admit_calf, admitting }
import ./herd { aurora, date, found_herd, founding_herd, lucero, mora, pampero }
import ./main { play }
import ./typing { preview_and_save, type_particulars }
import ./book

with scenarios

test "a registrar enters a founder once, even if the reply is lost" with test_tabs {
  play(() => {
    tab = signed_in("admin").open_tab("/book")
    tab.click("Enter a founder")
    type_particulars(tab, founding_herd()[1].particulars)
    tab.type("Share of the breed", "6/8")
    tab.set_network(each(:ok, :lost_reply(1)))
    tab.click("Enter in the book")
    wait(3s)
    expect tab.is_visible("Entered as HB 0001.") and tab.value("Name") == ""
    tab.click("Back to the book")
    expect tab.texts(css("td"))
      == ["Aurora", "HB 0001", "LM 87", "Cow", "Aug 15, 2019", "La Martina", "3/4"]
  })
}

test "a mistake is explained beside its field, and what was typed stays" with test_tabs {
  play(() => {
    tab = found_herd().open_tab("/book/new-founder")
    type_particulars(tab, founding_herd()[0].particulars)
    tab.type("Share of the breed", "9/8")
    tab.type("ETH10 second value", "2190")
    tab.click("Enter in the book")
    expect tab.texts(css(".field-error"))
      == ["Enter 1 for a purebred, 0 for none, or a fraction such as 7/8.", "Enter 1 to 999."]

    tab.type("Share of the breed", "1")
    tab.type("ETH10 second value", "219")
    tab.type("Ear tag", "lm-101")
    tab.click("Enter in the book")
    expect tab.texts(css(".fields .field-error")) == ["That ear tag belongs to Pampero (HB 0001)."]
    expect tab.value("Name") == "Pampero"
  })
}

test "a birth can't be later than today in Argentina" {
  play(() => {
    var founder = copy founding_herd()[0]
    founder.particulars.born = date("2027-03-02")
    wait(17h)  // It's 02:00 on March 2 in UTC, and 23:00 on March 1 in Buenos Aires.
    registrar = signed_in("admin")
    expect registrar.send(Server.founders.enter(founder)) fails e
      and e.message == "That date is in the future."
    wait(1h)
    expect registrar.send(Server.founders.enter(founder)) == 1
  })
}

test "a breeder can't enter a founder" with test_tabs {
  play(() => {
    ana = joined("ana")
    expect not ana.open_tab("/book").is_visible("Enter a founder")
    expect ana.open_tab("/book/new-founder").is_visible("Only a registrar can enter a founder.")
    expect ana.send(Server.founders.enter(founding_herd()[0])) fails e and e.kind is :forbidden
    expect ana.send(Server.book.list(Query {})).total == 0
  })
}

test "a founder's share and name can be corrected, before and after its first calf" with test_tabs {
  play(() => {
    tab = found_herd().open_tab("/book/{aurora}")
    tab.click("Correct")
    tab.type("Share of the breed", "2/4")
    tab.type("Reason", "Mistyped.")
    preview_and_save(tab)
    expect tab.texts(css(".large-share")) == ["1/2 50%"]

    calf = admit_calf(joined("ana"), lucero())
    tab.visit("/book/{aurora}/correct")
    tab.type("Reason", "Mistyped.")
    tab.type("Share of the breed", "1")
    tab.type("Name", "Alborada")
    preview_and_save(tab)
    tab.visit("/book/{calf}")
    expect tab.is_visible("Alborada (HB 0002)")
      and tab.texts(css(".large-share")) == ["Purebred 100%"]
  })
}

test "a waiting application is checked again when a parent is corrected" {
  play(() => {
    registrar = found_herd()
    id = joined("ana").send(Server.applications.apply(lucero()))
    admit_as_read = admitting(registrar, id)
    correct_now(registrar, pampero, founder => { founder.share = "1/2" })
    expect registrar.send(admit_as_read) fails e and e.code == "changed_elsewhere"

    correct_now(registrar, pampero, founder => { founder.particulars.sex = :cow })
    obstacle = "Pampero is a cow, so can't be the sire."
    expect case_file(registrar, id).obstacle == obstacle
    expect registrar.send(admitting(registrar, id)) fails e and e.message == obstacle
  })
}

test "when an admission, a founder and a correction want one ear tag, just one gets it" {
  play(() => {
    registrar = found_herd()
    admit_it = admitting(registrar, joined("ana").send(Server.applications.apply(lucero())))
    var newcomer = copy founding_herd()[0]
    newcomer.particulars.tag = "lm-204"
    correct_it = correcting(registrar, mora, cow => { cow.particulars.tag = "L M204" })
    replies = simulate(only: [], () => {
      tasks.map_index(3, i => match i {
        0 => registrar.post_call(admit_it)
        1 => registrar.post_call(Server.founders.enter(newcomer))
        else => registrar.post_call(correct_it)
      })
    })

    expect replies.count(reply => reply.status() < 300) == 1
    expect replies.count(reply => reply.contains("That ear tag belongs to")) == 2
    expect registrar.send(Server.book.list(Query { search: "LM204" })).total == 1
  })
}
