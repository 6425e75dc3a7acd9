// Runs one connection: it moves frames between the socket and the session, and keeps time for it.
import tasks
import server/listener { Connection, EndReason }
import ./frame { Frame }
import ./link
import ./session { Session, Settings }
import ./station

pub fn listener_options(settings: Settings) -> listener.Options {
  listener.Options {
    idle_timeout: forever,  // The link tests an idle peer itself.
    read_timeout: settings.link.reply_timeout,
    shutdown_timeout: 4s,
    files_per_connection: 0,
    memory_per_connection: 4 << 20,  // a full outbox and a full window
  }
}

pub fn handle_connection(edit connection: Connection, settings: Settings) fails EndReason {
  // The session is given only what has just been read from this connection, and the clock's time.
  claim before Session.step(_, received, now) {
    (received is none or last take_frame returned taken and taken == received)
      and last Clock.monotonic returned time
      and time == now
  }

  // What a step returns is written before the next, and no wait goes past the link's next timer.
  claim before Session.step {
    Session.step never called
      or (last Session.step returned frames
        and last write(_, written, _) returned _
        and written == frames)
  }

  claim before Connection.wait_for_more_input_or(_, _, timeout, _) {
    last link.Link.next_deadline returned deadline
      and last Clock.monotonic returned time
      and timeout == deadline - time
  }

  // The socket is only waited on for input. So the peer is always heard, and no write has a time
  // limit of its own.
  claim never uses network except [Connection.wait_for_more_input_or, Net.write_some]

  var session = Session.new(settings, Clock.monotonic())
  loop {
    connection.mark_idle()
    if listener.is_draining() { fail :draining }
    woken_by = connection.wait_for_more_input_or(
      station.event_added,
      session.link.next_deadline() - Clock.monotonic(),
      () => session.can_send_event(),
    )

    // A busy peer's waits never time out, so every step looks at the timers.
    frames = {
      received = if woken_by is :input { take_frame(edit connection) } else { none }
      session.step(received, Clock.monotonic())
    } catch e {
      return Log.line("closing a connection: {e}")
    }

    // A peer that has stopped reading mustn't hold its connection past t1.
    deadline = session.link.reply_deadline() else (Clock.monotonic() + settings.link.reply_timeout)
    write(edit connection, frames, deadline)
  }
}

fn take_frame(edit connection: Connection) -> Frame? {
  // A frame's bytes are taken from the stream, so none is read twice.
  claim if succeeds and result is some(received) {
    (old connection.consumed).is_prefix_of(connection.consumed)
      and frame.is_encoding(connection.consumed[old connection.consumed.size..], received)
  }

  (received, size) = try frame.decode(connection.buffered())
  connection.skip(size)
  received
}

fn write(edit connection: Connection, frames: [Frame], deadline: MonotonicTime) {
  // Every frame is written, once and in order.
  claim if succeeds and not frames.is_empty() {
    Connection.send returned _ and Connection.flush returned _
  }

  claim before Connection.send(_, bytes) {
    Connection.send never called and bytes == frames.flat_map(outgoing => outgoing.encode())
  }

  if frames.is_empty() { return }
  tasks.limit_waits(deadline - Clock.monotonic(), () => {
    connection.send(frames.flat_map(outgoing => outgoing.encode()))
    connection.flush()
  })
}

// The protocol has no message for the end of a connection, so only the log says why it ended.
pub fn log_end(reason: EndReason) {
  match reason {
    :idle => Log.line("closing a connection: it stalled partway through a frame")
    :aborted => Log.line("closing a connection: it was reset, or it stopped reading")
    :closed | :draining | :full | :too_long | :stopped(_) => {}
  }
}
