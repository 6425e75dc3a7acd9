// An IEC 60870-5-104 controlled station for a simulated grid battery.

import cli
import tasks
import server/listener
import ./options { Options }
import ./talk

// The exit code is 2 for a bad option, and 1 for any other failure.
fn main() {
  given = cli.read<Options>("station")
  settings = given.session_settings()
  has_listened = listener.serve(
    given.listen.host,
    given.listen.port,
    talk.listener_options(settings),
    port => Console.line("listening on {given.listen.line_with_port(port)}"),
    connection => talk.handle_connection(edit connection, settings),
    (_, _) => {},  // The protocol has no message for the end of a connection.
  )
  if not has_listened { tasks.quit(1) }
}
