import test_tabs { css }
import server/scenarios { TestClient, kill, start }
import ../share/applying { Calf }
import ../share/cattle { Sex }
import ../share/markers { Marker }
import ./account { joined, signed_in }
import ./decisions { admit_calf, admitting }
import ./founders { Founder }
import ./herd { animal, aurora, cacique, date, founding_herd, lucero, mora, paloma, pampero }
import ./main { play, play_with_herd }
import ./applications

with scenarios, test_tabs

// Every calf that's bred here has the first value of each of its parents' pairs.
pub fn calf_of(breeder: TestClient, name: Str, sex: Sex, sire: Int, dam: Int) -> Calf {
  [bull, cow] =
    [sire, dam].map(n => breeder.send(Server.pedigree.page(n)).entry.particulars) else never
  pairs = Marker.all.map(it => "{bull.profile.at(it).first}/{cow.profile.at(it).first}")
  born = "{max(bull.born.year, cow.born.year) + 2}-02-20"
  Calf { particulars: animal(name, "LM {name}", sex, born, pairs.join(" ")), sire, dam }
}

// Adds Lucero (5), Paloma (6), their daughter Estrella (7), and her son Trueno (8) by Cacique.
pub fn breed_three_generations(breeder: TestClient) {
  _ = admit_calf(breeder, lucero())
  _ = admit_calf(breeder, Calf { ..paloma(), sire: cacique })
  _ = admit_calf(breeder, calf_of(breeder, "Estrella", :cow, 5, 6))
  _ = admit_calf(breeder, calf_of(breeder, "Trueno", :bull, cacique, 7))
}

test "the tree has each ancestor in its place, with its share" {
  play_with_herd(() => {
    ana = joined("ana")
    breed_three_generations(ana)
    tab = ana.open_tab("/book")
    tab.click("Trueno")
    expect tab.texts(css(".tree strong")) == [
      "Trueno", "Cacique", "Estrella", "Lucero", "Pampero", "Aurora", "Paloma", "Cacique", "Mora",
    ]
    expect tab.texts(css(".tree .fraction"))
      == ["49/64", "7/8", "21/32", "7/8", "Purebred", "3/4", "7/16", "7/8", "0"]
    expect tab.texts(css("[data-place='3'] > ul > [data-place='7'] small")) == [
      "Granddam · HB 0006",
      "Great-grandsire · HB 0003 · founder",
      "Great-granddam · HB 0004 · founder",
    ]
    expect tab.texts(css(".tree .badge")) == ["2 times", "2 times"]
    expect tab.texts(css(".large-share")) == ["49/64 76.562…%"]
    expect tab.is_visible("The average of the sire's 7/8 and the dam's 21/32.")
    expect tab.attribute(css(".card > .meter > span"), "style")?.contains("width: 76%") == true
    expect tab.texts(css(".markers .values"))[..3] == ["178 180", "178 180", "180 178"]
  })
}

test "an application's tree stops at the great-grandparents" {
  play_with_herd(() => {
    ana = joined("ana")
    breed_three_generations(ana)
    id = ana.send(Server.applications.apply(calf_of(ana, "Nube", :cow, 8, mora)))
    tab = ana.open_tab("/applications/{id}")
    expect tab.texts(css(".subject .fraction")) == ["49/128"]
    expect tab.texts(css(".tree strong"))
      == ["Nube", "Trueno", "Cacique", "Estrella", "Lucero", "Paloma", "Mora"]
  })
}

test "a founder's page has its markers and its calves, and no tree" {
  play_with_herd(() => {
    ana = joined("ana")
    breed_three_generations(ana)
    tab = ana.open_tab("/book/{cacique}")
    expect tab.texts(css(".values"))
      == ["178 180", "131 133", "213 223", "144 152", "198 206", "83 97"]
    expect tab.texts(css(".row-link")) == ["Trueno", "Paloma"] and not tab.is_visible("Family tree")
    tab.visit("/book/{mora}")
    expect tab.texts(css(".row-link")) == ["Paloma"]
    tab.visit("/book/9")
    expect tab.is_visible("No animal in the book has that number.")
  })
}

test "after seventy generations a share is still exact, on the disk and on the page" {
  set_time_limit(2m)
  play(() => {
    (registrar, ana) = (signed_in("admin"), joined("ana"))
    for i, share in ["1", "0"] {
      var founder = Founder { ..founding_herd()[i], share }
      founder.particulars.born = date("1900-01-01")
      _ = registrar.send(Server.founders.enter(founder))
    }

    var dam = aurora
    for generation in 1..=70 {
      var calf = calf_of(ana, "G{generation}", :cow, pampero, dam)
      calf.particulars.born = date("{1900 + generation}-06-01")
      dam = registrar.send(admitting(registrar, ana.send(Server.applications.apply(calf))))
    }

    kill()
    start([])
    expect ana.open_tab("/book/{dam}").texts(css(".large-share"))
      == ["1180591620717411303423/1180591620717411303424 99.999…%"]
  })
}
