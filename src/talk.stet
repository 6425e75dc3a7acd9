// Runs one connection: it moves frames between the socket and the session, and keeps time for it.
//
// This is the whole of when a link is given up at t1:
// 1. A numbered frame's or a test's t1 starts just after it's first offered to the socket. So a
//    hold-up before the write doesn't count against the peer, but a wait for room in the socket
//    does. Only the frame's acknowledgment, or the test's confirmation, ends it.
// 2. When t1 is found to have run out, that answer may be waiting unread, as after a hold-up. So
//    the connection first catches up. It handles frames as usual until no whole one is waiting, or
//    until it has read as much as its socket could then hold, so that a flood can't keep it open.
// 3. Once it isn't catching up, a step that leaves t1 run out closes the connection, and that
//    step's frames aren't sent.
import sockets { Sockets }
import server/listener { Connection, EndReason }
import ./frame { Frame }
import ./link
import ./receiver { Receiver }
import ./sender { Sender }
import ./session { Session, Settings }
import ./station

// How soon a full socket is tried again, if no input comes first.
const write_retry = 10ms

// The most that can wait for a peer that keeps to the protocol: a window of the longest frames, an
// acknowledgment for each frame of its own largest window, and a few link-control frames.
fn max_unsent(settings: Settings) -> Int { 255 * settings.link.send_window + (256 << 10) }

pub fn listener_options(settings: Settings) -> listener.Options {
  listener.Options {
    idle_timeout: forever,  // The link tests an idle peer itself.
    read_timeout: settings.link.reply_timeout,
    shutdown_timeout: 4s,
    files_per_connection: 0,
    memory_per_connection: (4 << 20) + max_unsent(settings),  // with a full outbox and window
  }
}

pub fn handle_connection(edit connection: Connection, settings: Settings) fails EndReason {
  // The session is given only what has just been read from this connection, and the clock's time.
  claim before Session.step(_, received, now) {
    (received is none or last Receiver.take_frame returned taken and taken == received)
      and last read_clock returned time
      and time == now
  }

  // Every step is followed by a look at t1.
  claim never uses Session.step except [step_or_give_up]

  // Only this connection's own address makes it the control room.
  claim before Session.step(stepped, _, _) {
    last Connection.address returned peer
      and stepped.is_control_room == settings.is_control_room(peer)
  }

  // What a step returns goes to the sender before the next step.
  claim before Session.step { is_last_step_written() }

  // Once those frames are written, their t1 starts at the clock's time, before the next step.
  claim before Session.start_t1(_, now) {
    is_last_step_written() and last read_clock returned time and time == now
  }

  claim before Session.step(stepped, _, _) { stepped.link.is_all_written() }

  // A wait lasts just until the link's next timer. It's only shorter if the socket didn't take all
  // that it was last offered.
  claim before Connection.wait_for_more_input_or(_, _, timeout, _) {
    last link.Link.next_deadline returned deadline
      and last read_clock returned time
      and (timeout == deadline - time or (timeout < deadline - time and is_socket_full()))
  }

  // The socket is only waited on for input. So the peer is always heard, and no write has a time
  // limit of its own.
  claim never uses network except [
    Connection.address,
    Connection.wait_for_more_input_or,
    Net.peek,
    Net.write_some,
    Sockets.get_option,
  ]

  var now = read_clock()
  var session = Session.new(settings, connection.address(), now)
  var receiver = Receiver.new(), sender = Sender.new()
  loop {
    invariant sender.unsent.is_empty() == not is_socket_full()
    invariant is_last_step_written() and session.link.is_all_written()
    invariant last read_clock returned time and time == now

    connection.mark_idle()
    if listener.is_draining() { fail :draining }
    until_timer = session.link.next_deadline() - now
    woken_by = connection.wait_for_more_input_or(
      station.event_added,
      if sender.unsent.is_empty() { until_timer } else { min(until_timer, write_retry) },
      () => session.can_send_event(),
    )

    // A busy peer's waits never time out, so every step looks at the timers.
    frames = {
      received = if woken_by is :input { receiver.take_frame(edit connection) } else { none }
      now = read_clock()
      step_or_give_up(edit session, edit receiver, connection, received, now)
    } catch e {
      return Log.line("closing a connection: {e}")
    }

    sender.write(connection.socket, frames)
    now = read_clock()
    session.start_t1(now)
    if sender.unsent.size > max_unsent(settings) {
      return Log.line("closing a connection: it keeps sending, and has stopped reading")
    }
  }
}

// Returns the frames to send, or fails if the link is dead.
fn step_or_give_up(
  edit session: Session,
  edit receiver: Receiver,
  connection: Connection,
  received: Frame?,
  now: MonotonicTime,
) -> List<Frame> {
  // After a good step, the link is given up just when t1 has run out, and the receiver has found
  // since `now` that the answer can't be waiting to be read.
  claim fails
    == (Session.step never returned _
      or (session.link.has_t1_run_out(now) and last Receiver.is_catching_up returned false))
  claim before Session.step {
    last Receiver.is_catching_up(_, _, _, time) returned _ and time == now
  }

  is_catching_up = receiver.is_catching_up(connection, session.link.reply_deadline(), now)
  frames = session.step(received, now)
  if session.link.has_t1_run_out(now) and not is_catching_up { fail link.Fault.no_reply }
  frames
}

// The station reads the clock too, so the claims above need a name for the connection's readings.
fn read_clock() -> MonotonicTime {
  claim last Clock.monotonic returned time and time == result

  Clock.monotonic()
}

spec fn is_last_step_written() -> Bool {
  Session.step never called
    or (last Session.step returned frames
      and last Sender.write(_, _, written) returned _
      and written == frames)
}

spec fn is_socket_full() -> Bool {
  last Net.write_some(_, offered) returned :sent(size) and size < offered.size
}

// The protocol has no message for the end of a connection, so only the log says why it ended.
pub fn log_end(reason: EndReason) {
  match reason {
    :idle => Log.line("closing a connection: it stalled partway through a frame")
    :aborted => Log.line("closing a connection: it was reset")
    :closed | :draining | :full | :too_long | :stopped(_) => {}
  }
}
