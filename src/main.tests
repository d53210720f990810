// Scenes run the real main on a simulated network, disk and clock.
import server/scenarios

// Starts the server and runs a scene.
pub fn play(scene: fn()) { play_on([], scene) }

// The same, on a disk that starts with these files.
pub fn play_on(files: [(Str, [u8])], scene: fn()) { run(files, scenarios.no_service, scene) }

// The same, with a fake service running.
pub fn play_beside(service: concurrent fn(), scene: fn()) { run([], service, scene) }

fn run(files: [(Str, [u8])], service: concurrent fn(), scene: fn()) {
  settings: [Str] = [
    "ADMIN_EMAIL=manager@example.com",
    "ADMIN_PASSWORD=a-password",
    "SMTP={scenarios.mail_relay_address("smtp")}",
    "MAIL_FROM=app@example.com",
    "SITE_URL=https://app.example",
  ]

  scenarios.run(main, settings: settings, files: files, beside: service, scene)
}
