// An IEC 60870-5-104 controlled station for a simulated grid battery.

import cli
import net
import tasks
import server/listener
import ./talk

// Serves a simulated grid battery over IEC 60870-5-104.
data Options is cli.Cli {
  listen: net.Address,  // where the control room connects, usually at port 2404
}

// The exit code is 2 for a bad option, and 1 for any other failure.
fn main() {
  Options { listen: address } = cli.read<Options>("station")
  has_listened = listener.serve(
    address.host,
    address.port,
    talk.options,
    port => Console.line("listening on {address.line_with_port(port)}"),
    connection => talk.handle_connection(edit connection),
    (_, _) => {},  // The protocol has no message for the end of a connection.
  )
  if not has_listened { tasks.quit(1) }
}
