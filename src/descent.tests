import tasks
import test_tabs { css }
import server/scenarios { kill, start, wait }
import ./account { joined, signed_in }
import ./applications
import ./corrections { correct_now, correcting, previewed, saving }
import ./decisions { admit_calf, admitting }
import ./herd {
  aurora, cacique, calf_of, calves_shares, date, hb_estrella, hb_lucero, hb_trueno, line_counts,
  mora, pampero,
}
import ./main { play_with_family, play_with_herd }
import ./pedigree

with scenarios, test_tabs

const at_first = "7/8 7/16 21/32 53/64"
const with_half_bred_pampero = "5/8 7/16 17/32 33/64"

test "a founder's new share is previewed, and reaches each descendant once, by every line" {
  play_with_family((rita, ana, _) => {
    tab = rita.open_tab("/book/{pampero}/correct")
    tab.type("Share of the breed", "1/2")
    tab.type("Reason", "His dam was a cross.")
    tab.click("Preview")
    expect tab.texts(css(".preview .change")) == ["Share of the breed from 1 to 1/2"]
    expect tab.is_visible("3 descendants' shares will change.")
    expect tab.texts(css(".preview td")).chunks(4).map(cells => cells.join(" "))
      == ["Lucero HB 0005 7/8 5/8", "Estrella HB 0007 21/32 17/32", "Trueno HB 0008 53/64 33/64"]
    expect calves_shares(ana) == at_first

    tab.set_network(each(:ok, :lost_reply(1)))
    tab.click("Save")
    wait(5s)
    expect tab.address() == "/book/{pampero}"
    kill()
    start([])
    expect calves_shares(ana) == with_half_bred_pampero
    expect line_counts(ana) == [1, 0, 0, 0, 1, 0, 1, 1]

    home = ana.open_tab("/book/{hb_trueno}")
    expect home.texts(css(".corrections li > *")) == [
      "rita corrected its ancestor Pampero (HB 0001)",
      "Share of the breed from 53/64 to 33/64",
      "Mar 1, 2027, 9:00 AM",
    ]
    expect home.attribute(css(".corrections a"), "href") == "/book/{pampero}"

    home.visit("/")
    expect home.texts(css("td .fraction")) == ["53/64", "7/8"]
    expect home.count("Changed since") == 2
    home.click("Lucero")
    expect home.texts(css(".large-share")) == ["7/8 87.5%"]
    expect home.texts(css(".tree .fraction")) == ["7/8", "Purebred", "3/4"]
    expect home.attribute("See it as it is now", "href") == "/book/{hb_lucero}"
  })
}

test "a save is refused if another descendant has been admitted since the preview" {
  play_with_family((rita, ana, _) => {
    tab = rita.open_tab("/book/{pampero}/correct")
    tab.type("Share of the breed", "1/2")
    tab.type("Reason", "His dam was a cross.")
    tab.click("Preview")
    _ = admit_calf(ana, calf_of(ana, "Nube", :cow, pampero, mora))
    tab.click("Save")
    expect tab.has_text(
      css(".form-error"),
      "aren't as they were in the preview, so nothing was saved",
    )
    expect calves_shares(ana) == at_first and line_counts(ana).sum() == 0

    tab.click("Preview")
    expect tab.is_visible("4 descendants' shares will change.")
    tab.click("Save")
    expect calves_shares(ana) == with_half_bred_pampero
  })
}

test "a save goes through if others were only renamed since the preview" {
  play_with_family((rita, _, _) => {
    save = correcting(rita, pampero, bull => { bull.share = "1/2" })
    correct_now(signed_in("admin"), each(cacique, hb_estrella), it => {
      it.particulars.name = "Otro"
    })

    rita.send(save)
    expect calves_shares(rita) == with_half_bred_pampero
  })
}

test "the preview lists the 20 lowest numbers, and a change beyond those still stops the save" {
  play_with_herd(() => {
    (registrar, ana) = (signed_in("admin"), joined("ana"))
    for i in 0..21 {
      // The last is the oldest, and is the only one of Mora's.
      var calf = calf_of(ana, "C{i}", :cow, pampero, if i < 20 { aurora } else { mora })
      if i == 20 { calf.particulars.born = date("2021-01-01") }
      _ = registrar.send(admitting(registrar, ana.send(Server.applications.apply(calf))))
    }

    tab = registrar.open_tab("/book/{pampero}/correct")
    tab.type("Share of the breed", "1/2")
    tab.click("Preview")
    expect tab.is_visible(
      "21 descendants' shares will change. These are the 20 with the lowest numbers."
    )
    expect tab.texts(css(".preview td")).chunks(4).map(cells => copy cells[0])
      == List.filled_by(20, i => "C{i}")

    first = previewed(registrar, pampero, bull => { bull.share = "1/2" })
    correct_now(registrar, mora, cow => { cow.share = "1/3" })
    second = previewed(registrar, pampero, bull => { bull.share = "1/2" })
    expect second.first_followers == first.first_followers and second.follower_count == 21
    expect registrar.send(saving(first)) fails e and e.code == "changed_elsewhere"
    registrar.send(saving(second))
    expect ana.send(Server.pedigree.page(25)).entry.share.fraction() == "5/12"
  })
}

test "when two ancestors are corrected and a calf is admitted at once, every share stays exact" {
  play_with_family((rita, ana, _) => {
    admin = signed_in("admin")
    id = ana.send(Server.applications.apply(calf_of(ana, "Nube", :cow, pampero, hb_estrella)))
    admit_it = admitting(admin, id)
    correct_sire = correcting(rita, pampero, bull => { bull.share = "1/2" })
    correct_dam = correcting(admin, mora, cow => { cow.share = "1/2" })
    replies = simulate(only: [], () => {
      tasks.map_index(3, i => match i {
        0 => rita.post_call(correct_sire)
        1 => admin.post_call(correct_dam)
        else => admin.post_call(admit_it)
      })
    })

    [winner] = [0, 1, 2].filter(i => replies[i].status() < 300) else panic("just one is saved")
    expect calves_shares(ana) == [with_half_bred_pampero, "7/8 11/16 25/32 57/64", at_first][winner]
  })
}

test "after a crash or a power cut, every descendant has changed, with its line, or none has" {
  play_with_family((rita, ana, _) => {
    sender = rita.with_header("idempotency-key", "correct")
    call = correcting(rita, pampero, bull => { bull.share = "1/2" })
    _ = simulate(() => sender.post_call(call))
    found = (calves_shares(ana), line_counts(ana))
    saved = (Text(with_half_bred_pampero), [1, 0, 0, 0, 1, 0, 1, 1].map(count => count))
    expect found == saved or (found.0 == at_first and found.1.sum() == 0)

    sender.send(call)
    expect (calves_shares(ana), line_counts(ana)) == saved
  })
}
