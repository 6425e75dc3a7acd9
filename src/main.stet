// An IEC 60870-5-104 controlled station for a simulated grid battery.

import cli
import tasks
import server/listener
import ./options { Options }
import ./session
import ./station { Site, Station }
import ./talk

// Only a step, whose claims say when it may, moves the setpoint, marks an event as acknowledged,
// sets the clock or commands a freeze.
claim never uses Site.execute except [session.Session.step]
claim never uses Site.acknowledge except [session.Session.step]
claim never uses Site.set_clock except [session.Session.step]
claim never uses Site.freeze except [session.Session.step]

const tick = 100ms

fn run_battery() {
  while tasks.sleep(tick) is :woke { Site.advance(Clock.monotonic()) }
}

// The exit code is 2 for a bad option, and 1 for any other failure.
fn main() {
  given = cli.read<Options>("station")
  settings = given.session_settings()
  with Site = Station.new(given.battery(Clock.monotonic()), given.meter_period) {
    has_listened = listener.serve(
      given.listen.host,
      given.listen.port,
      talk.listener_options(settings),
      port => Console.line("listening on {given.listen.line_with_port(port)}"),
      connection => talk.handle_connection(edit connection, settings),
      (_, reason) => talk.log_end(reason),
      background: run_battery,
    )
    if not has_listened { tasks.quit(1) }
  }
}
