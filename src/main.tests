// Scenes run the real main on a simulated network, disk and clock.
import server/scenarios
import ./season { season }  // so that stet eval has it

// Starts the server with a chair, and runs a scene.
pub fn play(scene: fn()) {
  scenarios.run(main, settings: ["CHAIR_LOGIN=chair", "CHAIR_PASSWORD=a-password"], scene)
}
