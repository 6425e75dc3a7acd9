// Runs the real main on a simulated network and clock.
import server/scenarios
import ../frame
import ../main
import ./clients { Client }

// A battery so large that its charge, to 0.1%, stays as it is and makes no events.
pub const steady_charge = "--capacity-kwh 100000000"

pub fn with_fresh_server(flags: Str, scene: fn()) {
  scenarios.run(main.main, settings: "--listen 127.0.0.1:8090 {flags}".words().list(), scene)
}

// An earlier connection has already acknowledged the end of initialization.
pub fn with_server(flags: Str, scene: fn()) {
  with_fresh_server(flags, () => {
    var earlier = Client.start("earlier")
    expect earlier.backlog == ["initialized"] and earlier.acknowledge().is_empty()
    scenarios.close(earlier.name)
    scene()
  })
}

// The same, with a steady charge and a client that has started data transfer.
pub fn with_client(flags: Str, scene: fn(edit Client)) {
  with_server("{steady_charge} {flags}", () => {
    var client = Client.start("a")
    scene(edit client)
  })
}

// Sends all the commands at once, and then acknowledges each frame in turn.
pub fn expect_answers(commands: [frame.Payload], expected: [Text]) {
  with_client("--k 1", client => { expect client.ask(commands) + client.drain() == expected })
}

// Holds the station up for this long, as SIGSTOP and SIGCONT would, and returns at once.
pub fn hold_up(duration: Duration) { scenarios.main_host().pause(duration) }
