// These two start a scene, which runs the real server on a simulated network, disk and clock. The
// scenes are in scenes/, with a file for each topic, and their shared helpers in scenes/lab.tests.
import server/scenarios

pub fn with_server(scenario: fn()) { scenarios.run(main, scenario) }

// Puts the saved data on the disk, and doesn't start the server.
pub fn with_saved_data(folder: [(Str, [u8])], scenario: fn()) {
  scenarios.run(main, autostart: false, () => {
    for (name, bytes) in folder { scenarios.write_file("data/{name}", bytes) }
    scenario()
  })
}
