// One connection's link: whether data transfer is on, the numbering and acknowledgment of frames,
// and the timers. It's given the time and does no input or output. talk.stet says when a link is
// given up.
import ./frame { Frame, Payload, Sequence, sequence_modulus }

pub type Window = Int where 1 <= it < sequence_modulus

pub data Settings {
  send_window: Window,      // k
  receive_window: Window,   // w
  reply_timeout: Duration,  // t1
  ack_delay: Duration,      // t2
  idle_time: Duration,      // t3
}

// While it's `ending`, the station waits for its frames to be acknowledged, and only then
// confirms the STOPDT.
pub type Transfer = off | on | ending

// The t1 of a numbered frame or a test. It isn't running until `start_t1` says that the frame has
// been written, since the station may be held up between making a frame and writing it.
pub type T1 = unwritten | running(since: MonotonicTime)

// A frame that awaits its acknowledgment, which will vouch for the station's first `events` events.
pub data Sent { t1: T1, events: Size }

// The frames that have been received and not yet acknowledged.
pub data Owed { count: Size, since: MonotonicTime }

pub type Link {
  pub readonly settings: Settings,
  pub readonly transfer: Transfer = :off,
  pub readonly next_to_send: Sequence = 0,
  pub readonly next_to_receive: Sequence = 0,
  pub readonly in_flight: Deque<Sent> = Deque(),
  pub readonly events_delivered: Size = 0,
  pub readonly owed: Owed? = none,
  pub readonly last_heard: MonotonicTime,
  pub readonly test: T1? = none,  // while one awaits its confirmation
}
  claim @in_flight.size <= @settings.send_window
  claim every method { @settings == old @settings }

  // Only the newest frames can be unwritten.
  claim is_written_in_order(@in_flight.items())

  // No timer is put back while it runs. Only an arrival ends the wait for a frame's acknowledgment,
  // or the silence that t3 measures.
  claim every method {
    if old @owed is some(was) and @owed is some(owed) { owed.since == was.since }
  }
  claim every method {
    if old @test is some(:running(_)) and @test is not none { @test == old @test }
  }
  claim every method except [receive, release, start_t1] {
    (old @in_flight).items().is_prefix_of(@in_flight.items())
  }
  claim every method except [receive, release] { @last_heard == old @last_heard }
  claim every method except [receive, release] { @events_delivered == old @events_delivered }

spec fn is_written_in_order(frames: [Sent]) -> Bool {
  every i in 0..frames.size {
    every j in i..frames.size {
      if frames[i].t1 is :unwritten { frames[j].t1 is :unwritten }
    }
  }
}

// Each of these ends the connection.
pub table Fault      | description: Literal {
  out_of_sequence    | "it sent a frame out of sequence"
  bad_acknowledgment | "it acknowledged a frame that isn't outstanding"
  not_started        | "it sent data while data transfer was stopped"
  stray_confirmation | "it confirmed a start or a stop, which only the station does"
  no_reply           | "it didn't acknowledge a frame or a test within t1"
}

Fault is Shown {
  fn text(self) -> LogLine { "{@description}" }
}

pub fn Link.new(settings: Settings, now: MonotonicTime) -> Link {
  claim result.settings == settings and result.last_heard == now
  claim result.transfer is :off and result.events_delivered == 0
  claim result.in_flight.is_empty() and result.owed is none and result.test is none

  Link { settings, last_heard: now }
}

// How many more of the station's frames `received` acknowledges. They're numbered in order, so the
// oldest one in flight has the number `next_to_send - in_flight.size`.
pub spec fn Link.acknowledged_by(self, received: Frame?) -> Int {
  match received {
    some(:numbered(_, expects, _)) | some(:acknowledgment(expects)) =>
      (expects - (@next_to_send - @in_flight.size)).floor_mod(32_768)
    some(:control(_)) | none => 0
  }
}

// How many events have been delivered once `received` has arrived: as many as the last frame that
// it acknowledges vouches for.
pub spec fn Link.delivered_after(self, received: Frame?) -> Int {
  count = @acknowledged_by(received)
  if 0 < count <= @in_flight.size { @in_flight[count - 1].events } else { @events_delivered }
}

// The frames that are owed an acknowledgment once `received` has arrived. The first starts t2.
pub spec fn Link.is_owed_after(self, received: Frame?, now: MonotonicTime, owed: Owed?) -> Bool {
  if received is not some(:numbered(_, _, _)) { return owed == @owed }
  owed is some(after) and match @owed {
    some(before) => after.count == before.count + 1 and after.since == before.since
    none => after.count == 1 and after.since == now
  }
}

// Takes in a frame, and returns the confirmation to send at once, if it needs one.
pub fn Link.receive(edit self, received: Frame, now: MonotonicTime) -> Frame? fails Fault {
  // A frame is refused just when it breaks the protocol.
  claim fails
    == ((old self).acknowledged_by(received) > old @in_flight.size
      or (received is :numbered(number, _, _)
        and (number != old @next_to_receive or old @transfer is not :on))
      or received is :control(:startdt_confirmed) | :control(:stopdt_confirmed))

  // An arrival restarts t3, may start t2, and ends t1 for just what it answers.
  claim @last_heard == now
  claim if succeeds { (old self).is_owed_after(received, now, @owed) }
  claim if succeeds {
    @in_flight.items() == (old @in_flight).items()[(old self).acknowledged_by(received)..]
  }

  claim @test == if received == :control(:test_confirmed) { none } else { old @test }

  claim if succeeds { @events_delivered == (old self).delivered_after(received) }
  claim if succeeds and received is :numbered(number, _, _) {
    @next_to_receive == (number + 1) % 32_768
  } else {
    @next_to_receive == old @next_to_receive
  }

  claim @transfer == match received {
    :control(:startdt) => :on
    :control(:stopdt) => :ending
    else => old @transfer
  }

  @last_heard = now
  match received {
    :numbered(number, expects, _) => {
      if @transfer is not :on { fail Fault.not_started }
      if number != @next_to_receive { fail Fault.out_of_sequence }
      @release(expects)
      @next_to_receive = following(number)
      @owed = Owed { count: (@owed?.count else 0) + 1, since: @owed?.since else now }
    }
    :acknowledgment(expects) => @release(expects)
    :control(:startdt) => {
      @transfer = :on
      return :control(:startdt_confirmed)
    }
    :control(:stopdt) => @transfer = :ending
    :control(:test) => return :control(:test_confirmed)
    :control(:test_confirmed) => @test = none
    :control(:startdt_confirmed) | :control(:stopdt_confirmed) => fail Fault.stray_confirmation
  }

  none
}

fn following(number: Sequence) -> Sequence { (number + 1) % sequence_modulus }

// Forgets the frames that were sent before the one numbered `expects`.
fn Link.release(edit self, expects: Sequence) fails Fault {
  claim if succeeds {
    (expects + @in_flight.size) % sequence_modulus == @next_to_send
  }

  spec count = (old self).acknowledged_by(:acknowledgment(expects))
  claim fails == (count > old @in_flight.size)
  claim if succeeds { @in_flight.items() == (old @in_flight).items()[count..] }
  claim @events_delivered == (old self).delivered_after(:acknowledgment(expects))

  outstanding = (@next_to_send - expects).floor_mod(sequence_modulus)
  if outstanding > @in_flight.size { fail Fault.bad_acknowledgment }
  while @in_flight.size > outstanding {
    invariant is_written_in_order(@in_flight.items())

    @events_delivered = @in_flight[0].events
    @in_flight.pop_front()
  }
}

pub fn Link.can_send(self) -> Bool { @transfer is :on and @in_flight.size < @settings.send_window }

// Returns the next numbered frame, which also acknowledges all that has been received. `events` is
// how many events the control room will have had once it gets this frame.
pub fn Link.send(edit self, take payload: Payload, events: Size) -> Frame {
  proved require @transfer is :on and @in_flight.size < @settings.send_window
  claim result is :numbered(number, _, _) and number == old @next_to_send
  claim @next_to_send == (old @next_to_send + 1) % sequence_modulus
  claim @in_flight.size == old @in_flight.size + 1

  // It joins the window, and no other frame's or test's t1 is touched.
  claim @in_flight.items() == (old @in_flight).items() + [Sent { t1: :unwritten, events }]
  claim @test == old @test
  claim result == :numbered(old @next_to_send, @next_to_receive, old payload) and @owed is none

  number = @next_to_send
  @next_to_send = following(number)
  @in_flight.push_back(Sent { t1: :unwritten, events })
  @owed = none
  :numbered(number, @next_to_receive, payload)
}

// Starts t1 for the new frames and any new test, which have just been offered to the socket.
pub fn Link.start_t1(edit self, now: MonotonicTime) {
  claim @in_flight.size == old @in_flight.size
  claim every i, was in old @in_flight {
    @in_flight[i] == Sent { ..was, t1: was.t1.once_written(now) }
  }

  claim @test == (old @test).map(was => was.once_written(now))

  for i in reverse 0..@in_flight.size {
    invariant every j, was in old @in_flight {
      @in_flight[j] == if j < i { was } else { Sent { ..was, t1: was.t1.once_written(now) } }
    }

    if @in_flight[i].t1 is :running(_) { break }
    @in_flight[i].t1 = :running(now)
  }

  if @test is some(:unwritten) { @test = :running(now) }
}

// One that's already running isn't put back.
spec fn T1.once_written(self, now: MonotonicTime) -> T1 {
  if self is :unwritten { :running(now) } else { self }
}

// t1 is running for every frame in flight, and for any test.
pub spec fn Link.is_all_written(self) -> Bool {
  @test is not some(:unwritten) and every sent in @in_flight { sent.t1 is :running(_) }
}

// No acknowledgment or test is overdue.
pub spec fn Link.is_on_time(self, now: MonotonicTime) -> Bool {
  may_owe = if @owed is some(owed) {
    now < owed.since + @settings.ack_delay and owed.count < @settings.receive_window
  } else {
    true
  }

  may_owe and (@test is not none or now < @last_heard + @settings.idle_time)
}

// Returns the acknowledgment and the link-control frames that are due. None of them waits for room
// in the window.
pub fn Link.due_frames(edit self, now: MonotonicTime) -> List<Frame> {
  // Nothing that has waited for t2 goes unacknowledged, and nor do w frames.
  claim if old @owed is some(owed) {
    if now >= owed.since + @settings.ack_delay or owed.count >= @settings.receive_window {
      result.has(:acknowledgment(@next_to_receive))
    }
  }

  // A link that has been silent for t3 is tested, unless a test is already under way.
  claim if old @test is none and now >= @last_heard + @settings.idle_time {
    result.has(:control(:test)) and @test is some(:unwritten)
  }

  claim @is_on_time(now) and result.all(due => due is not :numbered(_, _, _))

  // It ends t2 only by acknowledging, and awaits a confirmation only by testing.
  claim @owed == old @owed or (@owed is none and result.has(:acknowledgment(@next_to_receive)))
  claim @test == old @test or (@test is some(:unwritten) and result.has(:control(:test)))

  // A STOPDT is confirmed just when nothing is left in flight.
  spec is_done = old @transfer is :ending and old @in_flight.is_empty()
  claim result.has(:control(:stopdt_confirmed)) == is_done
    and @transfer == if is_done { :off } else { old @transfer }

  var frames = List<Frame>()
  if @is_ack_due(now) {
    @owed = none
    frames.push(:acknowledgment(@next_to_receive))
  }

  if @transfer is :ending and @in_flight.is_empty() {
    @transfer = :off
    frames.push(:control(:stopdt_confirmed))
  }

  if @test_deadline() is some(deadline) and now >= deadline {
    @test = :unwritten
    frames.push(:control(:test))
  }

  frames
}

fn Link.is_ack_due(self, now: MonotonicTime) -> Bool {
  owed = @owed else return false
  @transfer is :ending
    or owed.count >= @settings.receive_window
    or now >= owed.since + @settings.ack_delay
}

// When t1 runs out, if the station is waiting for a reply.
pub fn Link.reply_deadline(self) -> MonotonicTime? {
  oldest = earlier(running_since(@in_flight.first()?.t1), running_since(@test))
  oldest.map(since => since + @settings.reply_timeout)
}

fn running_since(t1: T1?) -> MonotonicTime? {
  if t1 is some(:running(since)) { since } else { none }
}

pub fn Link.has_t1_run_out(self, now: MonotonicTime) -> Bool {
  spec t1 = @settings.reply_timeout
  claim result
    == ((@in_flight.first()?.t1 is some(:running(sent)) and now >= sent + t1)
      or (@test is some(:running(tested)) and now >= tested + t1))

  @reply_deadline() is some(deadline) and now >= deadline
}

fn Link.test_deadline(self) -> MonotonicTime? {
  if @test is none { @last_heard + @settings.idle_time } else { none }
}

// When `due_frames` next has something to do, if nothing arrives first.
pub fn Link.next_deadline(self) -> MonotonicTime {
  proved require @is_all_written()

  // No timer is slept through.
  claim if @in_flight.first()?.t1 is some(:running(sent)) {
    result <= sent + @settings.reply_timeout
  }

  claim if @owed is some(owed) { result <= owed.since + @settings.ack_delay }
  claim if @test is some(:running(tested)) { result <= tested + @settings.reply_timeout }
  claim if @test is none { result <= @last_heard + @settings.idle_time }

  // And one of them does run out then.
  claim (@in_flight.first()?.t1 is some(:running(sent))
      and result == sent + @settings.reply_timeout)
    or (@owed is some(owed) and result == owed.since + @settings.ack_delay)
    or (@test is some(:running(tested)) and result == tested + @settings.reply_timeout)
    or (@test is none and result == @last_heard + @settings.idle_time)

  ack_deadline = @owed.map(owed => owed.since + @settings.ack_delay)
  earlier(earlier(@reply_deadline(), @test_deadline()), ack_deadline)
    else panic("a link is always waiting either to send a test or for its confirmation")
}

fn earlier(a: MonotonicTime?, b: MonotonicTime?) -> MonotonicTime? {
  if a is some(first) and b is some(second) { min(first, second) } else { a else b }
}
