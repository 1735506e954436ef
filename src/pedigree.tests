import test_tabs { css }
import server/scenarios { kill, start }
import ./account { joined, signed_in }
import ./decisions { admitting }
import ./founders { Founder }
import ./herd { animal, aurora, calf_of, date, founding_herd, hb_trueno, mora, pampero }
import ./main { play, play_with_family }
import ./applications

with scenarios, test_tabs

test "the tree has each ancestor in its place, with its share" {
  play_with_family((_, ana, _) => {
    tab = ana.open_tab("/book")
    tab.click("Trueno")
    expect tab.texts(css(".tree strong")) == [
      "Trueno", "Pampero", "Estrella", "Lucero", "Pampero", "Aurora", "Paloma", "Cacique", "Mora",
    ]
    expect tab.texts(css(".tree .fraction"))
      == ["53/64", "Purebred", "21/32", "7/8", "Purebred", "3/4", "7/16", "7/8", "0"]
    expect tab.texts(css("[data-place='3'] > ul > [data-place='7'] small")) == [
      "Granddam · HB 0006",
      "Great-grandsire · HB 0003 · founder",
      "Great-granddam · HB 0004 · founder",
    ]
    expect tab.texts(css(".tree .badge")) == ["2 times", "2 times"]
    expect tab.texts(css(".large-share")) == ["53/64 82.812…%"]
    expect tab.is_visible("The average of the sire's 1 and the dam's 21/32.")
    expect tab.attribute(css(".card > .meter > span"), "style")?.contains("width: 82%") == true
    expect tab.texts(css(".markers .values"))[..3] == ["180 182", "180 188", "178 188"]
  })
}

test "an application's tree stops at the great-grandparents" {
  play_with_family((_, ana, _) => {
    id = ana.send(Server.applications.apply(calf_of(ana, "Nube", :cow, hb_trueno, mora)))
    tab = ana.open_tab("/applications/{id}")
    expect tab.texts(css(".subject .fraction")) == ["53/128"]
    expect tab.texts(css(".tree strong"))
      == ["Nube", "Trueno", "Pampero", "Estrella", "Lucero", "Paloma", "Mora"]
    expect tab.texts(css(".markers .values"))[..3] == ["180 188", "180 178", "178 190"]
  })
}

test "a founder's page has its markers and its calves, and no tree" {
  play_with_family((_, ana, _) => {
    tab = ana.open_tab("/book/{pampero}")
    expect tab.texts(css(".values"))
      == ["180 182", "133 135", "217 219", "148 150", "206 208", "89 91"]
    expect tab.texts(css(".row-link")) == ["Trueno", "Lucero"] and not tab.is_visible("Family tree")
    tab.visit("/book/{mora}")
    expect tab.texts(css(".row-link")) == ["Paloma"]
    tab.visit("/book/9")
    expect tab.is_visible("No animal in the book has that number.")
  })
}

test "after seventy generations a share is still exact, on the disk and on the page" {
  set_time_limit(2m)
  play(() => {
    (registrar, ana) = (signed_in("admin"), joined("ana"))
    for i, share in ["1", "0"] {
      var founder = Founder { ..founding_herd()[i], share }
      founder.particulars.born = date("1900-01-01")
      _ = registrar.send(Server.founders.enter(founder))
    }

    var dam = aurora
    for generation in 1..=70 {
      var calf = calf_of(ana, "G{generation}", :cow, pampero, dam)
      calf.particulars.born = date("{1900 + generation}-06-01")
      dam = registrar.send(admitting(registrar, ana.send(Server.applications.apply(calf))))
    }

    kill()
    start([])
    expect ana.open_tab("/book/{dam}").texts(css(".large-share"))
      == ["1180591620717411303423/1180591620717411303424 99.999…%"]
  })
}
