// Runs the real main on a simulated network and clock.
import server/scenarios
import ../frame
import ../main
import ./clients { ControlRoom }

pub fn with_fresh_server(flags: Str, scene: fn()) {
  scenarios.run(main.main, settings: "--listen 127.0.0.1:8090 {flags}".words().list(), scene)
}

// An earlier connection has already acknowledged the end of initialization.
pub fn with_server(flags: Str, scene: fn()) {
  with_fresh_server(flags, () => {
    var earlier = ControlRoom.start("earlier")
    expect earlier.backlog == ["initialized"] and earlier.acknowledge().is_empty()
    scenarios.close(earlier.name)
    scene()
  })
}

// Sends all the commands at once, and then acknowledges each frame in turn.
pub fn expect_answers(commands: [frame.Payload], expected: [Text]) {
  with_fresh_server("--k 1 --capacity-kwh 100000000", () => {
    var room = ControlRoom.start("a")
    expect room.backlog == ["initialized"] and room.acknowledge().is_empty()
    expect room.ask(commands) + room.drain() == expected
  })
}

// Stops the station for this long, as SIGSTOP and SIGCONT would, and returns at once.
pub fn hold_up(duration: Duration) { scenarios.main_host().pause(duration) }
