// Scenes run the real main on a simulated network, disk and clock. They start on Monday, March 1,
// 2027, at 9:00. The tests' other helpers are in helpers/.
import server/scenarios
import ./helpers/accounts { joined, signed_in }  // so that stet eval has them

// Starts the server and runs a scene. `stet eval` runs its lines in this, so long as it's the only
// function here that takes nothing but a scene.
pub fn play(scene: fn()) { run_scene(autostart: true, scene) }

// Without `autostart`, the scene has to start the server itself.
pub fn run_scene(autostart: Bool, scene: fn()) {
  settings: [Str] = [
    "ADMIN_EMAIL=admin@example.com",
    "ADMIN_PASSWORD=a-password",
    "SMTP={scenarios.mail_relay_address("smtp")}",
    "MAIL_FROM=app@example.com",
    "SITE_URL=https://app.example",
  ]

  scenarios.run(main, autostart: autostart, settings: settings, scene)
}
