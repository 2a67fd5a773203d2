// Scenes run the real main on a simulated network, disk and clock.
import server/scenarios
import ./account { joined, signed_in }  // so that stet eval has them

// Starts the server and runs a scene.
pub fn play(scene: fn()) { play_on(main, scene) }

// This is for a scene that gives the server a provider of its own, and passes that to `play_on`.
pub fn run_server() -> u8 { main() }

// Put any settings that the server needs here, as in "LIMIT=5".
pub fn play_on(server: concurrent fn() -> u8, scene: fn(), files: [(Str, [u8])] = []) {
  settings: [Str] = [
    "ADMIN_EMAIL=admin@example.com",
    "ADMIN_PASSWORD=a-password",
    "SMTP={scenarios.mail_relay_address("smtp")}",
    "MAIL_FROM=app@example.com",
    "SITE_URL=https://app.example",
  ]

  scenarios.run(server, settings: settings, files: files, scene)
}
