// Scenes run the real main on a simulated network, disk and clock.
import server/scenarios

import ./account { joined }                             // so that stet eval has it
import ./club { answer_together, new_club, plan_with }  // so that stet eval has it

// Starts the server and runs a scene.
pub fn play(scene: fn()) { play_on([], scene) }

// The same, on a disk that has these files. The settings add an admin, and catch the mail.
pub fn play_on(files: [(Str, [u8])], scene: fn()) {
  settings: [Str] = [
    "ADMIN_EMAIL=admin@example.com",
    "ADMIN_PASSWORD=a-password",
    "SMTP={scenarios.mail_relay_address("smtp")}",
    "MAIL_FROM=app@example.com",
    "SITE_URL=https://app.example",
  ]

  scenarios.run(main, settings: settings, files: files, scene)
}

// A data folder that a scene saved at commit a9751ab, with things that are now refused. To start
// on it, write `play_on(old_disk, …)`.
// - Kim's Otters have athlete0 to athlete12, and blank0 to blank10, who are each named U+200E.
//   Their survey "Own" is open to all 24.
// - Lee is named U+2800, and coaches a team named U+3164. Its athlete is athlete0, and blank0 is
//   waiting. Its survey "Joint" is open, together with the Otters.
// - That team's draft "Theirs" invites the Otters, and it has accepted their draft "Ours".
pub const old_disk = embed "old_disk/"
