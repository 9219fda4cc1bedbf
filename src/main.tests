// Runs the real main on a simulated network, disk and clock, for the tests in scenes/.
import server/scenarios { start }
import ./scenes/client { token }

const settings = ["TOKENS=ci:{token}", "--listen", "127.0.0.1:8090"]

pub fn with_server(scenario: fn()) { scenarios.run(main, settings: settings, scenario) }

// Runs a broker with other limits than main's. It calls `options` each time that it starts.
pub fn with_options(options: concurrent fn() -> listener.Options, scenario: fn()) {
  scenarios.run(() => {
    run(options())
    0
  }, settings: settings, scenario)
}

// Puts these files in the data folder. The scenario has to call `first_start`.
pub fn with_old_data(old_data: [(Str, [u8])], scenario: fn()) {
  paths = old_data.map(((name, _)) => "data/{name}")
  files = List.filled_by(paths.size, i => (paths[i][..], old_data[i].1))
  scenarios.run(main, autostart: false, settings: settings, files: files, scenario)
}

// Gives the broker its arguments, which `start([])` then repeats.
pub fn first_start() { start(settings[1..]) }
