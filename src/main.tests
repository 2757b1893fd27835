// Scenes run the real main on a simulated network, disk and clock.
import server/scenarios { checkpoint, move_clock, start }
import ../share/clock { at, date }
import ./account { joined }  // so that stet eval has it

// Starts the server and runs a scene.
pub fn play(scene: fn()) { install(autostart: true, scene) }

// Put any settings that the server needs here, as in "LIMIT=5".
pub fn install(autostart: Bool = false, scene: fn()) {
  settings: [Str] = [
    "ADMIN_EMAIL=admin@example.com",
    "ADMIN_PASSWORD=a-password",
    "SMTP={scenarios.mail_relay_address("smtp")}",
    "MAIL_FROM=app@example.com",
    "SITE_URL=https://app.example",
  ]

  scenarios.run(main, autostart: autostart, settings: settings, scene)
}

// Starts an installed server at this time in UTC.
pub fn start_on(day: Str, of_day: Str) {
  move_clock(Duration.from_ms(date(day).at(at(of_day)).ms() - checkpoint().at))
  start([])
}
