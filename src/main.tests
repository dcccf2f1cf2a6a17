// Scenes run the real main on a simulated network, disk and clock.
import server/scenarios
import ./account { cutter, head_butcher }  // so that stet eval has them

// Starts a new shop's server, whose head butcher is Ruth, and runs a scene.
pub fn play(scene: fn()) {
  scenarios.run(main, settings: ["ADMIN_NAME=Ruth", "ADMIN_PASSWORD=a-password"], scene)
}
