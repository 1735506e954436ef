import server/scenarios { checkpoint, kill, start, wait }
import ../share/applying { Calf }
import ./account { joined, signed_in }
import ./applications
import ./breeder_mail { only_mail_to }
import ./decisions { admit_calf, admitting, refusing }
import ./herd { lucero, paloma }
import ./main { play_with_herd }
import ./people { invited }

with scenarios

test "a breeder is mailed each decision with its reason, even across a restart" {
  play_with_herd(() => {
    (registrar, ana, _) = (signed_in("admin"), joined("ana"), joined("bo"))
    since = checkpoint()
    id = ana.send(Server.applications.apply(paloma()))
    registrar.send(refusing(registrar, id))
    kill()
    start([])
    expect only_mail_to("ana", since) == [
      "Your application for ear tag SR 77 was refused. The registrar's reason:",
      "The sire is ruled out.",
      "https://app.example/applications/{id}",
    ]

    since_refusal = checkpoint()
    _ = admit_calf(ana, lucero())
    expect only_mail_to("ana", since_refusal)[0].contains("LM 204 was admitted as HB 0005.")
    expect only_mail_to("bo", since).is_empty()
  })
}

test "a breeder whose account is disabled isn't mailed" {
  play_with_herd(() => {
    (registrar, (ana, account)) = (signed_in("admin"), invited("ana"))
    id = ana.send(Server.applications.apply(paloma()))
    registrar.send(Server.people.set_disabled(account, true))
    since = checkpoint()
    registrar.send(refusing(registrar, id))
    expect only_mail_to("ana", since).is_empty()
  })
}

test "a reason goes only to its breeder's mail, and a breeder's note to no mail or log" {
  play_with_herd(() => {
    (registrar, ana, _) = (signed_in("admin"), joined("ana"), joined("bo"))
    (since, note) = (checkpoint(), "The first sample was spoiled.")
    id = ana.send(Server.applications.apply(Calf { ..paloma(), note }))
    expect registrar.send(admitting(registrar, id)) fails e and e.kind is :invalid
    registrar.send(refusing(registrar, id))
    wait(2m)
    expect since.places_reached("The sire is ruled out.") == [:mail("ana@example.com")]
    expect since.places_reached(note).is_empty()
  })
}
