// The scenes in src/scenes/ run the real server on a simulated network, disk and clock.
import server/scenarios

pub fn with_server(scene: fn()) {
  scenarios.run(main, settings: ["ADMIN_NAME=chair", "ADMIN_PASSWORD=chair password"], scene)
}
