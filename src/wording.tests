// A reason, a name, an estancia or a lab report has to be something that people can read.
import test_tabs { css, open_tab }
import server/scenarios { checkpoint, wait }
import ../share/joining { anyone_may_join }
import ./account { joined, rename_to, signed_in }
import ./applications { case_file }
import ./herd { lucero }
import ./main { play, play_with_herd }
import ./typing { type_particulars }

with scenarios, test_tabs

const no_letter = "Include a letter or a digit."
const reversing = "This holds a hidden control character, U+202E. Clear it, and type it again."

test "a reason that can't be read is refused at its field, and the application goes on waiting" {
  play_with_herd(() => {
    ana = joined("ana")
    id = ana.send(Server.applications.apply(lucero()))
    tab = signed_in("admin").open_tab("/applications/{id}")
    for (reason, problem) in [
      ("\u{202e}", reversing),
      ("\u{3164}", no_letter),
      ("\u{2800}", no_letter),
      ("...", no_letter),
      ("\u{202e}ok", reversing),
    ] {
      tab.type("Reason", reason)
      tab.click("Refuse")
      expect tab.texts(css(".decision .field-error")) == [problem]
      tab.click("Admit")
      tab.click("Admit the calf")
      expect tab.texts(css(".decision .field-error")) == [problem]
      expect case_file(ana, id).status is :waiting
    }

    tab.type("Reason", "Señal ilegible.\nReenviar.")
    tab.click("Refuse")
    expect case_file(ana, id).history[1].step == :refused("Señal ilegible.\nReenviar.")
  })
}

test "a name may be in any script, but not on two lines" {
  play_with_herd(() => {
    ana = joined("ana")
    var calf = lucero()
    calf.particulars.name = "a\nb"
    expect ana.send(Server.applications.apply(calf)) fails e and e.message.contains("U+000A")
    expect rename_to(ana, "a\nb") fails e and e.kind is :invalid
    calf.particulars.name = "Ñandú 3"
    expect case_file(ana, ana.send(Server.applications.apply(calf))).calf == calf
    rename_to(ana, "Ñandú 3")
    expect ana.send(Server.account.me()).name == "Ñandú 3"
  })
}

test "each form shows the refusal at the field, and joining mails no code for it" {
  play(() => {
    (office, visitor) = (signed_in("admin").open_tab("/"), open_tab("/", browser: "visitor"))
    office.visit("/book/new-founder")
    for label in ["Name", "Estancia", "Lab report number"] {
      type_particulars(office, lucero().particulars)
      office.type("Share of the breed", "1")
      office.type(label, "\u{3164}")
      office.click("Enter in the book")
      expect office.texts(css(".field-error")) == [no_letter] and office.is_focused(label)
    }

    office.visit("/account")
    office.type("Your name", "\u{3164}")
    office.click("Change name")
    expect office.texts(css(".field-error")) == [no_letter] and office.is_focused("Your name")

    since = checkpoint()
    office.visit("/people")
    office.type("Their name", "\u{3164}")
    office.type("Their email", "ann@example.com")
    office.click("Invite")
    expect office.texts(css(".field-error")) == [no_letter] and office.is_focused("Their name")

    if anyone_may_join {
      visitor.click("Create an account")
      visitor.type("Email", "bo@example.com")
      visitor.type("Name", "\u{3164}")
      visitor.type("Password", "a-password")
      visitor.click("Join")
      expect visitor.texts(css(".field-error")) == [no_letter] and visitor.is_focused("Name")
    }

    wait(1m)
    expect since.outgoing_calls("MAIL").is_empty()
  })
}
