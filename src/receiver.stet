// Takes one connection's frames from its socket, and knows whether an answer may still be among
// those that were waiting when t1 was found to have run out. talk.stet has the whole rule.
import net
import sockets { Sockets }
import server/listener { Connection, EndReason }
import ./frame { Frame }

const largest_packet = 64 << 10

// All that had reached the station at `as_of` is within the connection's first `end` bytes.
data Arrived { as_of: MonotonicTime, end: Int }

pub type Receiver { bytes_taken: Int = 0, arrived: Arrived? = none }

pub fn Receiver.new() -> Receiver { Receiver {} }

pub fn Receiver.take_frame(edit self, edit connection: Connection) -> Frame? {
  // A frame's bytes are taken from the stream, so none is read twice.
  claim if succeeds and result is some(received) {
    (old connection.consumed).is_prefix_of(connection.consumed)
      and frame.is_encoding(connection.consumed[old connection.consumed.size..], received)
  }

  (received, size) = try frame.decode(connection.buffered())
  connection.skip(size)
  @bytes_taken += size
  received
}

// Whether `deadline` has passed, and frames that had arrived when that was found may still be
// waiting. A peer that keeps sending can't keep this true for one deadline.
pub fn Receiver.is_catching_up(
  edit self,
  connection: Connection,
  deadline: MonotonicTime?,
  now: MonotonicTime,
) -> Bool fails EndReason {
  // A link isn't kept open for a socket that has nothing in it.
  claim if succeeds and result and connection.buffered().is_empty() {
    last Net.peek returned :has_input
  }

  due = deadline else return false
  if now < due or not has_input(connection) { return false }
  if @arrived is some(arrived) and due <= arrived.as_of { return @bytes_taken < arrived.end }

  @arrived = Arrived { as_of: now, end: @bytes_taken + most_bytes_waiting(connection) }
  true
}

// Part of a frame doesn't count, once it's all that has arrived.
fn has_input(connection: Connection) -> Bool {
  next = frame.decode(connection.buffered()) catch frame.BadFrame(_) { return true }
  next is not none or Net.peek(connection.socket) is :has_input
}

// The system doesn't say how much a socket holds, only how much it can. Linux lets it hold up to
// twice the size that's given here, and one more packet.
fn most_bytes_waiting(connection: Connection) -> Int fails EndReason {
  :ok(:number(size)) =
    Sockets.get_option(connection.socket, :receive_buffer) else fail EndReason.aborted
  connection.buffered_size() + 2 * size + largest_packet
}
