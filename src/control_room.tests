// The control room's end of a connection, for tests that run the real main.
import server/scenarios { write_bytes, write_bytes_until }
import ./frame { Frame }

pub data ControlRoom { name: Text, is_closed: Bool = false }

// Connects and starts data transfer.
pub fn ControlRoom.start(name: Str) -> ControlRoom {
  var room = ControlRoom { name }
  expect room.send([:control(:start)]) == [:control(:start_confirmed)]
  room
}

// Sends frames, and returns those that come straight back.
pub fn ControlRoom.send(edit self, frames: [Frame]) -> List<Frame> {
  @take_in(write_bytes(@name, frames.flat_map(outgoing => outgoing.encode()), 10ms))
}

// Returns the frames that arrive in the given time.
pub fn ControlRoom.listen(edit self, duration: Duration) -> List<Frame> {
  @take_in(write_bytes_until(@name, [], duration, _ => false))
}

fn ControlRoom.take_in(edit self, reply: scenarios.Reply) -> List<Frame> {
  @is_closed = reply.is_closed()
  bytes = reply.bytes()
  var frames = List<Frame>(), at = 0
  while at < bytes.size {
    (received, size) = frame.decode(bytes[at..]) else panic("the station sent part of a frame")
    frames.push(received)
    at += size
  }

  frames
}
