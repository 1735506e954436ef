// Scenes run the real main on a simulated network, disk and clock.
import server/scenarios { TestClient }
import ./account { joined }  // so that stet eval has it
import ./herd { admit_family, found_herd }
import ./people { invited }

// Starts the server and runs a scene. Put any settings that the server needs here, as in "LIMIT=5".
pub fn play(files: [(Str, [u8])] = [], scene: fn()) {
  settings: [Str] = [
    "ADMIN_EMAIL=admin@example.com",
    "ADMIN_PASSWORD=a-password",
    "SMTP={scenarios.mail_relay_address("smtp")}",
    "MAIL_FROM=app@example.com",
    "SITE_URL=https://app.example",
  ]

  scenarios.run(main, settings: settings, files: files, scene)
}

// The same, with the founding herd already in the book.
pub fn play_with_herd(scene: fn()) {
  play(() => {
    _ = found_herd()
    scene()
  })
}

// The same, with four calves too. The scene gets Rita, a registrar, and their breeders Ana and Bo.
pub fn play_with_family(scene: fn(TestClient, TestClient, TestClient)) {
  play_with_herd(() => {
    (rita, ana, bo) = (invited("rita", :registrar).0, joined("ana"), joined("bo"))
    admit_family(ana, bo)
    scene(rita, ana, bo)
  })
}
