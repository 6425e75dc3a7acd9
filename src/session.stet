// What the station does for one connection, apart from reading and writing its socket.
part session_rules

import addr { Addr }
import ./asdu { Request, StationAddress }
import ./frame { Frame, Payload }
import ./link { Link }
import ./outbox { Item, Outbox, TooManyReplies }
import ./points { Point }
import ./selection { Selection, Selector, Setpoint }
import ./station { Site }

pub data Settings {
  link: link.Settings,
  address: StationAddress,
  select_timeout: Duration,
  control_room: List<Addr>,  // if it's empty, every client counts as the control room
}

// `peer` is none if the connection has no address, as when it has already closed.
pub fn Settings.is_control_room(self, peer: Addr?) -> Bool {
  @control_room.is_empty()
    or (peer is some(address)
      and @control_room.any(given => given.unmapped() == address.unmapped()))
}

pub type Session {
  settings: Settings,
  pub readonly is_control_room: Bool,
  pub readonly link: Link,
  outbox: Outbox,
  selector: Selector,
  has_started: Bool = false,
}
  // No frame vouches for an event that this connection hasn't reached.
  claim @link.events_delivered <= @outbox.next_event
  claim every sent in @link.in_flight { sent.events <= @outbox.next_event }
  claim if not @has_started {
    @link.transfer is not :on and @link.in_flight.is_empty() and @link.events_delivered == 0
  }
  claim if @outbox.has_point_read() { @has_started }  // So the first STARTDT drops none.

  claim every method {
    @settings == old @settings and @is_control_room == old @is_control_room
  }
  claim every method {
    if old @has_started { @has_started }
  }

pub data FellBehind {}

FellBehind is Shown {
  fn text(self) -> LogLine {
    "it fell too far behind the events that another has acknowledged"
  }
}

pub fn Session.new(settings: Settings, peer: Addr?, now: MonotonicTime) -> Session {
  claim result.selector.selection is none and not result.has_started
  claim result.settings == settings and result.link.settings == settings.link
  claim result.link.last_heard == now
  claim result.is_control_room == settings.is_control_room(peer)

  Session {
    settings,
    is_control_room: settings.is_control_room(peer),
    link: Link.new(settings.link, now),
    outbox: Outbox.new(first_event: 0),
    selector: Selector.new(),
  }
}

// Handles a frame, if one has arrived, and returns the frames to send now. A failure ends the
// connection. It never waits, so no other connection acts in the middle of it.
pub fn Session.step(edit self, received: Frame?, now: MonotonicTime) -> List<Frame> {
  // session_rules.stet spells out each rule that's named here, in this order.
  spec was = old self

  // Select before execute.
  claim if @selection_made_since(was) is some(made) { was.may_select(made, received, now) }
  claim before Site.may_be_stale(timeout) {
    timeout == was.settings.select_timeout and Site.advance(now) called
  }

  claim before Site.execute(permit) { was.may_execute(permit.setpoint, received, now) }
  claim if succeeds { was.has_tried_matching_execute(received, now) }
  claim if Site.execute called or (succeeds and was.is_execute_or_stopdt(received)) {
    @selector.selection is none
  }

  // Only the control room sets the clock, to the time that this frame's bytes give, as of now.
  claim before Site.set_clock(time) {
    old @is_control_room
      and received is some(:numbered(_, _, payload))
      and asdu.is_synchronization(payload, old @settings.address, time)
      and Site.advance(now) called
  }

  // Nor does anyone else command a freeze, and only the bytes of one do.
  claim before Site.freeze {
    old @is_control_room
      and received is some(:numbered(_, _, payload))
      and asdu.is_freeze(payload, old @settings.address)
      and Site.advance(now) called
  }

  claim if succeeds and @is_control_room and received is some(:numbered(_, _, payload)) {
    if asdu.is_freeze(payload, @settings.address) { Site.freeze called }
  }

  claim if Site.set_clock called or Site.freeze called {
    @selector.selection == old @selector.selection
  }

  // Each point read joins the outbox once, with its own bytes and point, and nothing else does.
  claim Outbox.read_point.calls.size <= 1
  claim before Outbox.read_point(_, request, point) {
    received is some(:numbered(_, _, payload))
      and request.bytes == payload
      and asdu.is_point_read(payload, old @settings.address, point)
  }

  claim if succeeds and received is some(:numbered(_, _, payload)) {
    every point: Point {
      if asdu.is_point_read(payload, @settings.address, point) { Outbox.read_point called }
    }
  }

  // No value or report is read from a battery that hasn't first been brought up to date.
  claim before Site.snapshot { Site.advance(now) called }

  // Good or bad, a point read operates nothing.
  claim if received is some(:numbered(_, _, payload)) and payload is [102, ..] {
    @selector.selection == old @selector.selection
      and Site.execute never called
      and Site.set_clock never called
      and Site.freeze never called
  }

  // However full the window is, no acknowledgment or test is left overdue.
  claim if succeeds { @link.is_on_time(now) }

  // Each numbered frame gets the next number, and holds its place in the window until
  // it's acknowledged.
  claim if succeeds {
    sent = numbered_in(result)
    waiting = (old @link).in_flight.items()[(old @link).acknowledged_by(received)..]
    is_numbered_from(sent, old @link.next_to_send)
      and @link.next_to_send == (old @link.next_to_send + sent.size) % 32_768
      and @link.in_flight.size == waiting.size + sent.size
      and waiting.is_prefix_of(@link.in_flight.items())
      and every i in waiting.size..@link.in_flight.size { @link.in_flight[i].t1 is :unwritten }
  }

  // A STOPDT is confirmed just when nothing is left in flight.
  claim if succeeds {
    is_ending = received == :control(:stopdt)
      or (old @link.transfer is :ending and received != :control(:startdt))
    result.has(:control(:stopdt_confirmed)) == (is_ending and @link.in_flight.is_empty())
  }

  // t2 runs from the first frame that's owed an acknowledgment, until one is sent.
  claim if succeeds {
    (old @link).is_owed_after(received, now, @link.owed)
      or (@link.owed is none
        and result.any(outgoing => acknowledges(outgoing, @link.next_to_receive)))
  }

  // t3 runs from the last arrival, and a test is awaited from when it's sent until it's confirmed.
  claim @link.last_heard == if received is none { old @link.last_heard } else { now }
  claim if succeeds {
    unanswered = if received == :control(:test_confirmed) { none } else { old @link.test }
    @link.test == unanswered
      or (unanswered is none and @link.test is some(:unwritten) and result.has(:control(:test)))
  }

  // Only the control room marks events, and just as far as a frame that it has acknowledged vouches
  // for them.
  claim before Site.acknowledge { old @is_control_room }
  claim if succeeds and @is_control_room and received is not none { Site.acknowledge called }
  claim before Site.acknowledge(count) { count == (old @link).delivered_after(received) }
  claim if succeeds {
    @link.events_delivered == (old @link).delivered_after(received)
  }

  // A connection begins at the first event that isn't marked, and from then on carries on from
  // where it was. Its frames vouch for no more events than they've carried.
  spec is_first_startdt = received == :control(:startdt) and not old @has_started
  claim if succeeds { @has_started == (old @has_started or is_first_startdt) }
  claim if succeeds and is_first_startdt {
    any Site.first_unacknowledged returned first { @has_carried(numbered_in(result), first) }
  }

  claim if succeeds and not is_first_startdt {
    @has_carried(numbered_in(result), old @outbox.next_event)
  }

  // Until an event has been marked, a connection is told of the restart before anything else.
  claim if succeeds and is_first_startdt and last Site.first_unacknowledged returned 0 {
    if site_announces_first() { @begins_with_announcement(numbered_in(result)) }
  }

  // The outbox chooses each numbered frame, going by the station as it is now, and its count of the
  // replies that have gone ahead lasts from step to step.
  claim before Outbox.next(_, given) { last Site.snapshot returned latest and given == latest }
  claim before Link.send(_, payload, _) {
    last Outbox.next returned some(item)
      and last Session.message(_, chosen) returned message
      and chosen == item
      and message == payload
  }

  claim if Outbox.new called { is_first_startdt }

  // All that it chooses is sent, once.
  claim if succeeds { numbered_in(result).size == items_chosen() }

  // No event or point read is left waiting while the window has room.
  claim if succeeds
      and @link.transfer is :on
      and @link.in_flight.size < @link.settings.send_window {
    last Site.snapshot returned latest
      and @outbox.next_event == latest.event_count
      and not @outbox.has_point_read()
  }

  Site.advance(now)

  var frames = List<Frame>()
  if received is some(incoming) and @receive(incoming, now) is some(confirmation) {
    frames.push(confirmation)
  }

  sent = @fill_window()
  due = @link.due_frames(now)
  prove numbered_in(frames) == [] and numbered_in(due) == [] and numbered_in(sent) == sent
  prove numbered_in(frames + sent + due) == sent
  frames + sent + due
}

// Returns a numbered frame for each thing that's waiting, as far as the window has room.
fn Session.fill_window(edit self) -> List<Frame> {
  claim if succeeds {
    has_sent(old @link, result, @link) and @has_carried(result, old @outbox.next_event)
  }

  claim if succeeds { result.size == items_chosen() }
  claim if succeeds and @link.can_send() {
    last Site.snapshot returned latest
      and @outbox.next_event == latest.event_count
      and not @outbox.has_point_read()
  }

  // An outbox that's new, and at the station's first event, sends that first.
  spec is_at_beginning = (old @link).can_send() and old @outbox == Outbox.new(first_event: 0)
  claim if succeeds and is_at_beginning and site_announces_first() {
    @begins_with_announcement(result)
  }

  var frames = List<Frame>()
  latest = Site.snapshot()
  while @link.can_send() {
    invariant has_sent(old @link, frames, @link)
    invariant @has_carried(frames, old @outbox.next_event)
    invariant frames.size == items_chosen()
    invariant if is_at_beginning and site_announces_first() {
      if frames.is_empty() { @outbox == old @outbox } else { @begins_with_announcement(frames) }
    }

    item = @outbox.next(latest) else break
    frames.push(@link.send(@message(item), @outbox.next_event))
  }

  frames
}

// Call this once a step's frames have been offered to the socket. A step can't start their t1
// itself, since it ends before they're written.
pub fn Session.start_t1(edit self, now: MonotonicTime) {
  @link.start_t1(now)

  // Each frame still vouches for the same events.
  prove every i, sent in @link.in_flight { sent.events == (old @link).in_flight[i].events }
}

pub fn Session.can_send_event(self) -> Bool {
  @link.can_send() and @outbox.next_event < Site.event_count()
}

fn Session.message(self, item: Item) -> Payload {
  claim if item is :value(request, reading) { succeeds and result == request.report_value(reading) }

  match item {
    :reply(payload) => payload
    :value(request, reading) => request.report_value(reading)
    :report(report) => match report.topic {
      :statuses => report.request.report(:status, report.snapshot.readings)
      :measurements => report.request.report(:measurement, report.snapshot.readings)
      :totals => report.request.report_totals(report.snapshot.metered)
    }
    :event(number) =>
      asdu.event_message(Site.event(number) else fail FellBehind {}, @settings.address)
  }
}

fn Session.receive(edit self, incoming: Frame, now: MonotonicTime) -> Frame? {
  confirmation = @link.receive(incoming, now)
  if @is_control_room and not Site.acknowledge(@link.events_delivered) {
    panic("only an event that has happened can have been sent")
  }

  match incoming {
    :numbered(_, _, payload) => @answer(asdu.parse(payload, @settings.address), now)
    :control(:startdt) if not @has_started => {
      // After a later STOPDT and STARTDT, it carries on from where it was.
      @has_started = true
      @outbox = Outbox.new(first_event: Site.first_unacknowledged())
    }
    :control(:stopdt) => @selector.clear()
    :control(_) | :acknowledgment(_) => {}
  }

  confirmation
}

fn Session.answer(edit self, request: Request, now: MonotonicTime) {
  proved require @has_started

  // A deactivation ends the selection, as an execute does.
  claim if succeeds and request.command is :execute(_) | :cancel_selection {
    @selector.selection is none
  }

  // A point read's value is its only answer.
  claim if request.command is :read_point(_) { Outbox.reply never called }

  if @outbox.is_full() { fail TooManyReplies {} }
  match request.command {
    :interrogate => @outbox.interrogate(request)
    :cancel_interrogation => @outbox.cancel_interrogation(request)
    :select(setpoint) => @select(request, setpoint, now)
    :execute(setpoint) => @execute(request, setpoint, now)
    :cancel_selection => {
      is_selected = @selector.is_selected(now, Site.stop_count())
      @outbox.reply(request, if is_selected { :canceled } else { :not_canceled })
      @selector.clear()
    }
    :synchronize(time) => @synchronize(request, time)
    :freeze => @freeze(request)
    :read_totals => @outbox.read_totals(request)
    :read_point(point) => @outbox.read_point(request, point)
    :unsupported(reply) => @outbox.reply(request, reply)
  }
}

fn Session.select(edit self, request: Request, setpoint: Setpoint, now: MonotonicTime) {
  @selector.clear()  // Even if this one is refused, the operator no longer wants the last.
  is_suspect = not setpoint.is_zero() and Site.may_be_stale(@settings.select_timeout)
  if is_suspect or not Site.allows(setpoint) { return @outbox.reply(request, :refused) }
  @selector.select(setpoint, now + @settings.select_timeout, Site.stop_count())
  @outbox.reply(request, :confirmed)
}

fn Session.execute(edit self, request: Request, setpoint: Setpoint, now: MonotonicTime) {
  permit =
    @selector.execute(setpoint, now, Site.stop_count()) else return @outbox.reply(request, :refused)
  if not Site.execute(permit) { return @outbox.reply(request, :refused) }
  Log.line("the setpoint is now {setpoint.kilowatts()} kW")
  @outbox.reply(request, :confirmed)
  @outbox.reply(request, :finished)
}

fn Session.synchronize(edit self, request: Request, time: Moment) {
  if not @is_control_room { return @outbox.reply(request, :refused) }
  Site.set_clock(time)
  @outbox.reply(request, :confirmed)
}

fn Session.freeze(edit self, request: Request) {
  if not @is_control_room or not Site.freeze() { return @outbox.reply(request, :refused) }
  @outbox.reply(request, :confirmed)
  @outbox.reply(request, :finished)
}
