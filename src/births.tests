// Each parent has to be at least 270 days older than its calf.
import test_tabs { css }
import server/scenarios
import ../share/applying { Calf }
import ./account { joined, signed_in }
import ./applications { case_file, change_to, withdraw_now }
import ./decisions { admitting, refusing }
import ./corrections { correct_now }
import ./herd { aurora, cacique, date, lucero, paloma, pampero }
import ./main { play_with_herd }

with scenarios, test_tabs

const too_young = "was too young: a parent must be at least 270 days older than its calf."

// Aurora was born on 2019-08-15, so 2020-05-11 is 270 days later.
fn lucero_born(day: Str) -> Calf {
  var calf = lucero()
  calf.particulars.born = date(day)
  calf
}

test "a calf that's 269 days younger than its dam is refused, and at 270 it's only flagged" {
  play_with_herd(() => {
    (registrar, ana) = (signed_in("admin"), joined("ana"))
    early = lucero_born(each("2019-08-16", "2020-05-10"))
    expect ana.send(Server.applications.apply(early)) fails e
      and e.message == "Aurora {too_young}"
      and e.field == "dam"

    id = ana.send(Server.applications.apply(lucero_born("2020-05-11")))
    expect change_to(ana, id, early) fails e and e.message == "Aurora {too_young}"
    expect case_file(ana, id).evidence.cautions == ["Aurora was under 18 months old at this birth."]
    expect registrar.send(admitting(registrar, id)) == 5
  })
}

test "a waiting application says that a parent was too young, and can be anything but admitted" {
  play_with_herd(() => {
    (registrar, ana) = (signed_in("admin"), joined("ana"))
    id = ana.send(Server.applications.apply(lucero_born("2020-05-11")))
    (parent, name) = each((aurora, "Aurora"), (pampero, "Pampero"))
    correct_now(registrar, parent, it => { it.particulars.born = date("2019-08-16") })

    for tab in [
      registrar.open_tab("/applications/{id}", browser: "office"),
      ana.open_tab("/applications/{id}"),
    ] {
      expect tab.is_visible("It can't be admitted. {name} {too_young}")
    }

    expect registrar.send(admitting(registrar, id)) fails e and e.message == "{name} {too_young}"
    match each("refuse", "withdraw", "correct") {
      "refuse" => registrar.send(refusing(registrar, id))
      "withdraw" => withdraw_now(ana, id)
      else => {
        change_to(ana, id, lucero_born("2020-05-12"))
        _ = registrar.send(admitting(registrar, id))
      }
    }

    expect case_file(ana, id).status is not :waiting
  })
}

test "a bull whose markers would fit is only suggested if he's old enough" {
  play_with_herd(() => {
    ana = joined("ana")
    id = ana.send(Server.applications.apply(paloma()))  // She was born on 2021-10-03.
    (born, suggested) = each(("2021-01-06", "Cacique (HB 0003) as the sire"), ("2021-01-07", ""))
    correct_now(signed_in("admin"), cacique, bull => { bull.particulars.born = date(born) })
    expect ana.open_tab("/applications/{id}").texts(css(".alternatives li")).join(", ") == suggested
  })
}
