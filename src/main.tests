// Scenes run the real main on a simulated network, disk and clock.
import server/scenarios
import ./testing/people { joined }  // so that stet eval has it

// Starts the server and runs a scene.
pub fn play(scene: fn()) { scenarios.run(main, settings: settings_for_mail(), scene) }

pub fn settings_for_mail() -> List<Text> {
  [
    "SMTP={scenarios.mail_relay_address("smtp")}",
    "MAIL_FROM=app@example.com",
    "SITE_URL=https://app.example",
  ]
}
