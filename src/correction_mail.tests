import test_tabs
import server/scenarios { checkpoint, kill, set_peer, start, wait }
import ./account { joined, signed_in }
import ./applications
import ./breeder_mail { only_mail_to }
import ./corrections { correct_now }
import ./decisions { admitting }
import ./herd { aurora, calf_of, date, hb_lucero, hb_trueno, pair, pampero }
import ./main { play_with_family, play_with_herd }
import ./people { as_shown }

with scenarios, test_tabs

test "each breeder gets one mail about their own calves, though the reply is lost" {
  play_with_family((rita, _, _) => {
    wait(2m)  // for the mail about the admissions
    tab = rita.open_tab("/book/{pampero}/correct")
    tab.type("Share of the breed", "1/2")
    tab.type("Reason", "His dam was a cross.")
    tab.click("Preview")
    since = checkpoint()
    tab.set_network(each(:ok, :lost_reply(1)))
    tab.click("Save")

    expect only_mail_to("ana", since) == [
      "Pampero (HB 0001) was corrected in the herd book. The registrar's reason:",
      "His dam was a cross.",
      "What changed in your calves:",
      "Lucero (HB 0005)",
      "- Share of the breed from 7/8 to 5/8",
      "Trueno (HB 0008)",
      "- Share of the breed from 53/64 to 33/64",
      "https://app.example/book/1",
    ]
    expect only_mail_to("bo", since)[3..] == [
      "Estrella (HB 0007)",
      "- Share of the breed from 21/32 to 17/32",
      "https://app.example/book/1",
    ]
    expect since.outgoing_calls("MAIL").size == 2
  })
}

test "a corrected calf's breeder is told each detail, even across a restart" {
  play_with_family((rita, _, _) => {
    wait(2m)  // for the mail about the admissions
    since = checkpoint()
    set_peer("smtp", :down)
    correct_now(rita, hb_trueno, calf => {
      (calf.particulars.name, calf.particulars.born) = ("Relámpago", date("2025-10-02"))
    })

    kill()
    set_peer("smtp", :ok)
    start([])
    expect only_mail_to("ana", since)[3..6] == [
      "Relámpago (HB 0008)",
      "- Name from Trueno to Relámpago",
      "- Born from 2025-10-01 to 2025-10-02",
    ]
    expect only_mail_to("bo", since).is_empty()
  })
}

test "nobody is mailed if no calf changes, and nor is a breeder who is disabled" {
  play_with_family((rita, _, _) => {
    wait(2m)  // for the mail about the admissions
    since = checkpoint()
    correct_now(rita, pampero, bull => { bull.particulars.profile.bm1824 = pair("180/184") })
    correct_now(rita, hb_lucero, _ => {})
    correct_now(rita, aurora, cow => { cow.share = "6/8" })
    wait(2m)
    expect since.outgoing_calls("MAIL").is_empty()

    rita.send(Server.people.set_disabled(as_shown(rita, "ana"), true))
    correct_now(rita, pampero, bull => { bull.share = "1/2" })
    expect only_mail_to("ana", since).is_empty() and not only_mail_to("bo", since).is_empty()
  })
}

test "a mail lists 20 calves, and counts the rest" {
  play_with_herd(() => {
    (registrar, ana, count) = (signed_in("admin"), joined("ana"), each(20, 22))
    for i in 0..count {
      id = ana.send(Server.applications.apply(calf_of(ana, "C{i}", :cow, pampero, aurora)))
      _ = registrar.send(admitting(registrar, id))
    }

    wait(2m)
    since = checkpoint()
    correct_now(registrar, pampero, bull => { bull.share = "1/2" })
    lines = only_mail_to("ana", since)
    expect lines.filter(line => line.starts_with("C"))
      == List.filled_by(20, i => "C{i} ({cattle.book_number(i + 5)})")
    expect lines[43..lines.size - 1].join("") == if count == 20 { "" } else { "And 2 more." }
  })
}
