// Scenes run the real main on a simulated network, disk and clock.
import server/scenarios
import ./helpers/sample_town { load_sample }  // so that stet eval has it

// Starts the server and runs a scene.
pub fn play(scene: fn()) { scenarios.run(main, settings: test_settings(), scene) }

// These add the first editor, and send mail to the scene's own relay.
pub fn test_settings() -> List<Text> {
  [
    "ADMIN_EMAIL=editor@example.com",
    "ADMIN_PASSWORD=a-password",
    "SMTP={scenarios.mail_relay_address("smtp")}",
    "MAIL_FROM=app@example.com",
    "SITE_URL=https://app.example",
  ]
}
