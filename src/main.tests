// Scenes run the real main on a simulated network, disk and clock.
import server/scenarios
import ./account { joined }  // so that stet eval has it

// Starts the server and runs a scene.
pub fn play(scene: fn()) {
  given = test_settings()
  scenarios.run(main, settings: given.map(it => it[..]), scene)
}

// Like `play`, but `save` runs first as another program, and the scene has to start the server.
pub fn play_after(save: concurrent fn(), scene: fn()) {
  given = test_settings()
  scenarios.run(
    main,
    autostart: false,
    settings: given.map(it => it[..]),
    other_programs: _ => {
      save()
      0
    },
    () => {
      expect scenarios.run_command("", program: "earlier").exit_code == 0
      scene()
    },
  )
}

// Put any settings that the server needs here, as in "LIMIT=5".
fn test_settings() -> List<Text> {
  [
    "ADMIN_EMAIL=admin@example.com",
    "ADMIN_PASSWORD=a-password",
    "SMTP={scenarios.mail_relay_address("smtp")}",
    "MAIL_FROM=app@example.com",
    "SITE_URL=https://app.example",
  ]
}
