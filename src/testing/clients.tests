// A client's end of a connection, for tests that run the real main.
import server/scenarios { write_bytes, write_bytes_until }
import ../frame { Frame, Payload }
import ./wire { describe, interrogation }

// `sent` and `received` count numbered frames.
pub data ControlRoom {
  name: Text,
  sent: Size = 0,
  received: Size = 0,
  acknowledged: Size = 0,
  is_closed: Bool = false,
  backlog: List<Text> = [],  // what came straight after the start
}

// Connects and starts data transfer.
pub fn ControlRoom.start(name: Str) -> ControlRoom {
  var room = ControlRoom { name }
  frames = room.send([:control(:start)])
  expect frames.first() == :control(:start_confirmed)
  room.backlog = frames[1..].map(describe)
  room
}

// Sends frames, and returns those that come straight back.
pub fn ControlRoom.send(edit self, frames: [Frame]) -> List<Frame> {
  @take_in(write_bytes(@name, frames.flat_map(outgoing => outgoing.encode()), 10ms))
}

// Sends messages without acknowledging anything more, and describes what comes straight back.
pub fn ControlRoom.ask(edit self, messages: [Payload]) -> List<Text> {
  @submit(messages).map(describe)
}

// Like `ask`, but it returns the frames themselves.
pub fn ControlRoom.submit(edit self, messages: [Payload]) -> List<Frame> {
  var frames = List<Frame>()
  for message in messages {
    frames.push(:numbered(@sent % 32_768, @acknowledged % 32_768, message))
    @sent += 1
  }

  @send(frames)
}

// Sends a message in no time, and leaves what comes back for the next call.
pub fn ControlRoom.post(edit self, message: Payload) {
  bytes = Frame.numbered(@sent % 32_768, @acknowledged % 32_768, message).encode()
  @sent += 1
  expect write_bytes_until(@name, bytes, 0s, _ => true).bytes().is_empty()
}

// Like `ask`, but it keeps the window open, and leaves out all but the replies to setpoints.
pub fn ControlRoom.command(edit self, messages: [Payload]) -> List<Text> {
  (@ask(messages) + @drain()).filter_map(
    line => line.strip_prefix("setpoint ").map(rest => "{rest}")
  )
}

// Interrogates the station, and describes the measurements that it reports.
pub fn ControlRoom.measurements(edit self) -> Text {
  lines = @ask([interrogation]) + @drain()
  report = lines.first_where(line => line.starts_with("report 2001")) else panic("no report")
  report.trim_prefix("report ")
}

// Acknowledges until nothing more arrives, and describes all that did.
pub fn ControlRoom.drain(edit self) -> List<Text> {
  var lines = List<Text>()
  loop {
    more = @acknowledge()
    if more.is_empty() { return lines }
    lines.append(more)
  }
}

// Acknowledges all that has arrived, and describes what comes straight back.
pub fn ControlRoom.acknowledge(edit self) -> List<Text> {
  @acknowledged = @received
  @send([:acknowledgment(@acknowledged % 32_768)]).map(describe)
}

// Returns the frames that arrive in the given time.
pub fn ControlRoom.listen(edit self, duration: Duration) -> List<Frame> {
  @take_in(write_bytes_until(@name, [], duration, _ => false))
}

fn ControlRoom.take_in(edit self, reply: scenarios.Reply) -> List<Frame> {
  @is_closed = reply.is_closed()
  bytes = reply.bytes()
  var frames = List<Frame>(), at = 0
  while at < bytes.size {
    (received, size) = frame.decode(bytes[at..]) else panic("the station sent part of a frame")
    if received is :numbered(number, _, _) {
      expect number == @received % 32_768
      @received += 1
    }

    frames.push(received)
    at += size
  }

  frames
}
