// One connection's link: whether data transfer is on, the numbering and acknowledgment of frames,
// and the timers. It's given the time and does no input or output.
import ./frame { Frame, Payload, Sequence, sequence_modulus }

pub type Window = Int where 1 <= it < sequence_modulus

pub data Settings {
  send_window: Window,      // k
  receive_window: Window,   // w
  reply_timeout: Duration,  // t1
  ack_delay: Duration,      // t2
  idle_time: Duration,      // t3
}

// While it's `stopping`, the station waits for its frames to be acknowledged, and only then
// confirms the stop.
pub type Transfer = stopped | started | stopping

// A frame that awaits its acknowledgment, which will vouch for the station's first `events` events.
data Sent { at: MonotonicTime, events: Size }

// The frames that have been received and not yet acknowledged.
data Owed { count: Size, since: MonotonicTime }

pub type Link {
  settings: Settings,
  pub readonly transfer: Transfer = :stopped,
  next_to_send: Sequence = 0,
  next_to_receive: Sequence = 0,
  in_flight: Deque<Sent> = Deque(),
  pub readonly events_delivered: Size = 0,
  owed: Owed? = none,
  last_heard: MonotonicTime,
  test_sent: MonotonicTime? = none,
}
  claim @in_flight.size <= @settings.send_window

// Each of these ends the connection.
pub table Fault      | description: Literal {
  out_of_sequence    | "it sent a frame out of sequence"
  bad_acknowledgment | "it acknowledged a frame that isn't outstanding"
  not_started        | "it sent data while data transfer was stopped"
  stray_confirmation | "it confirmed a start or a stop, which only the station does"
  no_reply           | "it didn't acknowledge a frame or a test within t1"
}

Fault is Shown {
  fn text(self) -> LogLine { "{@description}" }
}

pub fn Link.new(settings: Settings, now: MonotonicTime) -> Link {
  Link { settings, last_heard: now }
}

// Takes in a frame, and returns the confirmation to send at once, if it needs one.
pub fn Link.receive(edit self, received: Frame, now: MonotonicTime) -> Frame? fails Fault {
  @last_heard = now
  match received {
    :numbered(number, expects, _) => {
      if @transfer is not :started { fail Fault.not_started }
      if number != @next_to_receive { fail Fault.out_of_sequence }
      @release(expects)
      @next_to_receive = following(number)
      @owed = Owed { count: (@owed?.count else 0) + 1, since: @owed?.since else now }
    }
    :acknowledgment(expects) => @release(expects)
    :control(:start) => {
      @transfer = :started
      return :control(:start_confirmed)
    }
    :control(:stop) => @transfer = :stopping
    :control(:test) => return :control(:test_confirmed)
    :control(:test_confirmed) => @test_sent = none
    :control(:start_confirmed) | :control(:stop_confirmed) => fail Fault.stray_confirmation
  }

  none
}

fn following(number: Sequence) -> Sequence { (number + 1) % sequence_modulus }

// Forgets the frames that were sent before the one numbered `expects`.
fn Link.release(edit self, expects: Sequence) fails Fault {
  claim if succeeds {
    (expects + @in_flight.size) % sequence_modulus == @next_to_send
  }

  outstanding = (@next_to_send - expects).floor_mod(sequence_modulus)
  if outstanding > @in_flight.size { fail Fault.bad_acknowledgment }
  while @in_flight.size > outstanding {
    @events_delivered = @in_flight[0].events
    @in_flight.pop_front()
  }
}

pub fn Link.can_send(self) -> Bool {
  @transfer is :started and @in_flight.size < @settings.send_window
}

// Returns the next numbered frame, which also acknowledges all that has been received. `events` is
// how many events the control room will have had once it gets this frame.
pub fn Link.send(edit self, take payload: Payload, events: Size, now: MonotonicTime) -> Frame {
  proved require @transfer is :started and @in_flight.size < @settings.send_window
  claim result is :numbered(number, _, _) and number == old @next_to_send
  claim @next_to_send == (old @next_to_send + 1) % sequence_modulus
  claim @in_flight.size == old @in_flight.size + 1

  number = @next_to_send
  @next_to_send = following(number)
  @in_flight.push_back(Sent { at: now, events })
  @owed = none
  :numbered(number, @next_to_receive, payload)
}

// Returns the acknowledgment and the link-control frames that are due. None of them waits for room
// in the window.
pub fn Link.due_frames(edit self, now: MonotonicTime) -> List<Frame> fails Fault {
  // The link is given up just when its oldest frame or its test has waited for t1.
  claim fails
    == ((old @in_flight.first() is some(sent) and now >= sent.at + @settings.reply_timeout)
      or (old @test_sent is some(tested) and now >= tested + @settings.reply_timeout))

  // Nothing that has waited for t2 goes unacknowledged, and nor do w frames.
  claim if succeeds and old @owed is some(owed) {
    if now >= owed.since + @settings.ack_delay or owed.count >= @settings.receive_window {
      result.has(:acknowledgment(@next_to_receive))
    }
  }

  // A link that has been silent for t3 is tested, unless a test is already under way.
  claim if succeeds and old @test_sent is none and now >= @last_heard + @settings.idle_time {
    result.has(:control(:test)) and @test_sent == now
  }

  if @reply_deadline() is some(deadline) and now >= deadline { fail Fault.no_reply }

  var frames = List<Frame>()
  if @is_ack_due(now) {
    @owed = none
    frames.push(:acknowledgment(@next_to_receive))
  }

  if @transfer is :stopping and @in_flight.is_empty() {
    @transfer = :stopped
    frames.push(:control(:stop_confirmed))
  }

  if @test_deadline() is some(deadline) and now >= deadline {
    @test_sent = now
    frames.push(:control(:test))
  }

  frames
}

fn Link.is_ack_due(self, now: MonotonicTime) -> Bool {
  owed = @owed else return false
  @transfer is :stopping
    or owed.count >= @settings.receive_window
    or now >= owed.since + @settings.ack_delay
}

// When the link counts as dead, if the station is waiting for a reply.
pub fn Link.reply_deadline(self) -> MonotonicTime? {
  earlier(@in_flight.first()?.at, @test_sent).map(sent => sent + @settings.reply_timeout)
}

fn Link.test_deadline(self) -> MonotonicTime? {
  if @test_sent is none { @last_heard + @settings.idle_time } else { none }
}

// When `due_frames` next has something to do, if nothing arrives first.
pub fn Link.next_deadline(self) -> MonotonicTime {
  // No timer is slept through.
  claim if @in_flight.first() is some(sent) { result <= sent.at + @settings.reply_timeout }
  claim if @owed is some(owed) { result <= owed.since + @settings.ack_delay }
  claim match @test_sent {
    some(tested) => result <= tested + @settings.reply_timeout
    none => result <= @last_heard + @settings.idle_time
  }

  ack_deadline = @owed.map(owed => owed.since + @settings.ack_delay)
  earlier(earlier(@reply_deadline(), @test_deadline()), ack_deadline)
    else panic("a link is always waiting either to send a test or for its confirmation")
}

fn earlier(a: MonotonicTime?, b: MonotonicTime?) -> MonotonicTime? {
  if a is some(first) and b is some(second) { min(first, second) } else { a else b }
}
