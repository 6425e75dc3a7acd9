// A client's end of a connection, for tests that run the real main. Every client is at 127.0.0.1,
// so it counts as the control room unless --control-room names only other addresses.
import server/scenarios { write_bytes, write_bytes_until }
import ../frame { Frame, Payload }
import ./wire { describe, interrogation }

// `sent` and `received` count numbered frames.
pub data Client {
  name: Text,
  sent: Size = 0,
  received: Size = 0,
  acknowledged: Size = 0,
  is_closed: Bool = false,
  backlog: List<Text> = [],  // the events that came straight after its STARTDT
}

// Connects and starts data transfer.
pub fn Client.start(name: Str) -> Client {
  var client = Client { name }
  frames = client.send([:control(:startdt)])
  expect frames.first() == :control(:startdt_confirmed)
  client.backlog = frames[1..].map(describe)
  client
}

// Sends frames, and returns those that come straight back.
pub fn Client.send(edit self, frames: [Frame]) -> List<Frame> {
  @take_in(write_bytes(@name, frames.flat_map(outgoing => outgoing.encode()), 10ms))
}

// Sends messages without acknowledging anything more, and describes what comes straight back.
pub fn Client.ask(edit self, messages: [Payload]) -> List<Text> { @submit(messages).map(describe) }

// Like `ask`, but it returns the frames themselves.
pub fn Client.submit(edit self, messages: [Payload]) -> List<Frame> {
  var frames = List<Frame>()
  for message in messages {
    frames.push(:numbered(@sent % 32_768, @acknowledged % 32_768, message))
    @sent += 1
  }

  @send(frames)
}

// Sends a message in no time, and leaves what comes back for the next call.
pub fn Client.post(edit self, message: Payload) {
  bytes = Frame.numbered(@sent % 32_768, @acknowledged % 32_768, message).encode()
  @sent += 1
  expect write_bytes_until(@name, bytes, 0s, _ => true).bytes().is_empty()
}

// Like `ask`, but it keeps the window open, and leaves out all but the replies to setpoints.
pub fn Client.command(edit self, messages: [Payload]) -> List<Text> {
  (@ask(messages) + @drain()).filter_map(
    line => line.strip_prefix("setpoint ").map(rest => "{rest}")
  )
}

// Interrogates the station, and describes the measurements that it reports.
pub fn Client.measurements(edit self) -> Text {
  lines = @ask([interrogation]) + @drain()
  report = lines.first_where(line => line.starts_with("report 2001")) else panic("no report")
  report.trim_prefix("report ")
}

// Acknowledges until nothing more arrives, and describes all that did.
pub fn Client.drain(edit self) -> List<Text> {
  var lines = List<Text>()
  loop {
    more = @acknowledge()
    if more.is_empty() { return lines }
    lines.append(more)
  }
}

// Acknowledges all that has arrived, and describes what comes straight back.
pub fn Client.acknowledge(edit self) -> List<Text> {
  @acknowledged = @received
  @send([:acknowledgment(@acknowledged % 32_768)]).map(describe)
}

// Returns the frames that arrive in the given time.
pub fn Client.listen(edit self, duration: Duration) -> List<Frame> {
  @take_in(write_bytes_until(@name, [], duration, _ => false))
}

fn Client.take_in(edit self, reply: scenarios.Reply) -> List<Frame> {
  @is_closed = reply.is_closed()
  bytes = reply.bytes()
  var frames = List<Frame>(), at = 0
  while at < bytes.size {
    (received, size) = frame.decode(bytes[at..]) else panic("the station sent part of a frame")
    if received is :numbered(number, _, _) {
      expect number == @received % 32_768
      @received += 1
    }

    frames.push(received)
    at += size
  }

  frames
}
