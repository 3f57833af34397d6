// Scenes run the real main on a simulated network, disk and clock.
import server/members
import server/scenarios
import ../share/joining { anyone_may_join }
import ../share/limits
import ./helpers/party { gathered }  // so that `stet eval --scene play` has it

// Starts the server and runs a scene. Put any settings that the server needs here, as in "LIMIT=5".
// `files` are on its disk from the start.
pub fn play(files: [(Str, [u8])] = [], scene: fn()) {
  settings: [Str] = [
    "ADMIN_EMAIL=admin@example.com",
    "ADMIN_PASSWORD=a-password",
    "SMTP={scenarios.mail_relay_address("smtp")}",
    "MAIL_FROM=app@example.com",
    "SITE_URL=https://app.example",
  ]

  scenarios.run(main, settings: settings, files: files, scene)
}

// For a scene with guests, which is left out if the site has none.
pub fn play_with_guests(scene: fn()) {
  if anyone_may_join { play(scene) }
}

// Nobody can create an account without mail, so the only one is `signed_in("admin")`. The others
// have to be guests, and the scene is left out if the site has none.
pub fn play_without_mail(max_guests: Int = limits.max_guests, scene: fn()) {
  settings: [Str] = [
    "ADMIN_EMAIL=admin@example.com",
    "ADMIN_PASSWORD=a-password",
    "SITE_URL=https://app.example",
  ]

  usual = state.store_options
  options = saved_state.Options {
    ..usual,
    members: members.Options { ..usual.members, max_guests },
  }

  if anyone_may_join {
    scenarios.run(() => {
      serve(options)
      0
    }, settings: settings, scene)
  }
}
