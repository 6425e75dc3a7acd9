// Runs one connection: it moves frames to and from the socket.
import server/listener
import ./frame { Frame }

pub const options: listener.Options = listener.Options {
  shutdown_timeout: 4s,
  files_per_connection: 0,
}

pub fn handle_connection(edit connection: listener.Connection) fails listener.EndReason {
  loop {
    connection.mark_idle()
    decoded = frame.decode(connection.buffered()) catch e {
      return Log.line("closing a connection: {e}")
    }

    (received, size) = decoded else {
      connection.fill_buffer()
      continue
    }

    connection.skip(size)
    if received is :control(:test) { connection.send(Frame.control(:test_confirmed).encode()) }
  }
}
