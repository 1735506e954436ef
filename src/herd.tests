// The animals that the tests share. Their numbers in the book are their places in `founding_herd`.
import time
import server/scenarios { TestClient }
import ../share/applying { Calf }
import ../share/cattle { Particulars, Sex }
import ../share/markers { Marker, Pair, Profile }
import ./account { signed_in }
import ./decisions { admit_calf }
import ./founders { Founder }
import ./pedigree

pub const pampero = 1
pub const aurora = 2
pub const cacique = 3
pub const mora = 4

pub fn founding_herd() -> List<Founder> {
  [
    Founder {
      particulars: animal(
        "Pampero",
        "LM 101",
        :bull,
        "2018-09-02",
        "180/182 133/135 217/219 148/150 206/208 89/91",
      ),
      share: "1",
    },
    Founder {
      particulars: animal(
        "Aurora",
        "LM 87",
        :cow,
        "2019-08-15",
        "182/188 125/139 217/221 140/146 208/214 81/93",
      ),
      share: "3/4",
    },
    Founder {
      particulars: animal(
        "Cacique",
        "SR 12",
        :bull,
        "2017-10-20",
        "178/180 131/133 213/223 144/152 198/206 83/97",
      ),
      share: "7/8",
    },
    Founder {
      particulars: animal(
        "Mora",
        "SR 40",
        :cow,
        "2019-07-01",
        "178/190 127/137 215/219 146/150 200/210 77/87",
      ),
      share: "0",
    },
  ]
}

// Enters the founding herd, and returns the registrar who did.
pub fn found_herd() -> TestClient {
  registrar = signed_in("admin")
  for founder in founding_herd() { _ = registrar.send(Server.founders.enter(founder)) }
  registrar
}

pub fn animal(name: Str, tag: Str, sex: Sex, born: Str, results: Str) -> Particulars {
  Particulars {
    name,
    tag,
    sex,
    born: date(born),
    estancia: if tag.starts_with("SR") { "Santa Rita" } else { "La Martina" },
    lab_report: "Report {tag}",
    profile: profile(results),
  }
}

pub fn date(text: Str) -> time.Date { time.Date.parse(text) else panic("that isn't a date") }

pub fn profile(results: Str) -> Profile {
  [bm1824, bm2113, eth10, eth225, inra23, tgla227] =
    results.words().list().map(word => pair(word)) else panic("a profile has six pairs")
  Profile { bm1824, bm2113, eth10, eth225, inra23, tgla227 }
}

pub fn pair(text: Str) -> Pair {
  (first, second) = text.cut('/')
  Pair { first: first.to_int() else never, second: second?.to_int() else never }
}

// A true calf of Pampero and Aurora.
pub fn lucero() -> Calf {
  results = "180/188 125/133 217/217 140/150 206/214 91/93"
  Calf {
    particulars: animal("Lucero", "LM 204", :bull, "2021-09-10", results),
    sire: pampero,
    dam: aurora,
  }
}

// She is claimed as Pampero's, but is really a calf of Cacique and Mora.
pub fn paloma() -> Calf {
  results = "178/180 133/137 213/215 146/152 200/206 83/87"
  Calf {
    particulars: animal("Paloma", "SR 77", :cow, "2021-10-03", results),
    sire: pampero,
    dam: mora,
  }
}

// She is claimed as a calf of Pampero and Aurora, but fails at BM1824, where neither has 184.
pub fn brisa() -> Calf {
  results = "184/188 125/133 217/217 140/150 206/214 91/93"
  Calf {
    particulars: animal("Brisa", "LM 250", :cow, "2022-09-15", results),
    sire: pampero,
    dam: aurora,
  }
}

// Another true calf of Pampero and Aurora.
pub fn sol() -> Calf {
  results = "182/188 135/139 219/221 146/148 208/214 81/89"
  Calf {
    particulars: animal("Sol", "LM 251", :bull, "2023-09-20", results),
    sire: pampero,
    dam: aurora,
  }
}

// Makes a true calf of any two animals in the book. It has the first value of each of their pairs.
pub fn calf_of(breeder: TestClient, name: Str, sex: Sex, sire: Int, dam: Int) -> Calf {
  [bull, cow] =
    [sire, dam].map(n => breeder.send(Server.pedigree.page(n)).entry.particulars) else never
  pairs = Marker.all.map(it => "{bull.profile.at(it).first}/{cow.profile.at(it).first}")
  born = "{max(bull.born.year, cow.born.year) + 2}-02-20"
  Calf { particulars: animal(name, "LM {name}", sex, born, pairs.join(" ")), sire, dam }
}

// The numbers of the calves that `admit_family` adds.
pub const hb_lucero = 5
pub const hb_paloma = 6
pub const hb_estrella = 7
pub const hb_trueno = 8

// Pampero is both Trueno's sire and, through Lucero and Estrella, his great-grandsire.
pub fn admit_family(ana: TestClient, bo: TestClient) {
  estrella =
    animal("Estrella", "SR 90", :cow, "2023-10-01", "178/188 125/137 215/217 140/146 200/214 87/93")
  trueno =
    animal("Trueno", "LM 300", :bull, "2025-10-01", "180/188 125/133 217/219 140/148 206/214 89/93")
  _ = admit_calf(ana, lucero())
  _ = admit_calf(bo, Calf { ..paloma(), sire: cacique })
  _ = admit_calf(bo, Calf { particulars: estrella, sire: hb_lucero, dam: hb_paloma })
  _ = admit_calf(ana, Calf { particulars: trueno, sire: pampero, dam: hb_estrella })
}

// Gives the shares of Lucero, Paloma, Estrella and Trueno.
pub fn calves_shares(member: TestClient) -> Text {
  [5, 6, 7, 8].map(it => member.send(Server.pedigree.page(it)).entry.share.fraction()).join(" ")
}

// Gives the number of lines on each of the eight animals' records.
pub fn line_counts(member: TestClient) -> List<Int> {
  List.filled_by(8, i => member.send(Server.pedigree.page(i + 1)).corrections.size)
}

// Lucero's markers fit this bull too.
pub fn zonda() -> Founder {
  results = "180/186 133/139 217/223 150/152 206/210 91/97"
  Founder { particulars: animal("Zonda", "LM 102", :bull, "2018-09-20", results), share: "1/2" }
}
