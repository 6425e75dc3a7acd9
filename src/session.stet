// What the station does for one connection, apart from reading and writing its socket.
part session_rules

import addr { Addr }
import ./asdu { Request, StationAddress }
import ./frame { Frame, Payload }
import ./link { Link }
import ./outbox { Item, Outbox, TooManyReplies }
import ./points { Point }
import ./selection { Selection, Selector, Setpoint }
import ./station { Site }

pub data Settings {
  link: link.Settings,
  address: StationAddress,
  select_timeout: Duration,
  control_room: List<Addr>,  // if it's empty, every client counts as the control room
}

// `peer` is none if the connection has no address, as when it has already closed.
pub fn Settings.is_control_room(self, peer: Addr?) -> Bool {
  @control_room.is_empty()
    or (peer is some(address)
      and @control_room.any(given => given.unmapped() == address.unmapped()))
}

pub type Session {
  settings: Settings,
  pub readonly is_control_room: Bool,
  pub readonly link: Link,
  outbox: Outbox,
  selector: Selector,
  has_started: Bool = false,
}
  // No frame vouches for an event that this connection hasn't reached.
  claim @link.events_delivered <= @outbox.next_event
  claim every sent in @link.in_flight { sent.events <= @outbox.next_event }
  claim if not @has_started {
    @link.transfer is not :on and @link.in_flight.is_empty() and @link.events_delivered == 0
  }
  claim if @outbox.has_point_read() { @has_started }  // So the first STARTDT drops none.

  claim every method {
    @settings == old @settings and @is_control_room == old @is_control_room
  }
  claim every method {
    if old @has_started { @has_started }
  }

pub data FellBehind {}

FellBehind is Shown {
  fn text(self) -> LogLine {
    "it fell too far behind the events that another has acknowledged"
  }
}

pub fn Session.new(settings: Settings, peer: Addr?, now: MonotonicTime) -> Session {
  claim result.selector.selection is none and not result.has_started
  claim result.settings == settings and result.link.settings == settings.link
  claim result.link.last_heard == now
  claim result.is_control_room == settings.is_control_room(peer)

  Session {
    settings,
    is_control_room: settings.is_control_room(peer),
    link: Link.new(settings.link, now),
    outbox: Outbox.new(first_event: 0),
    selector: Selector.new(),
  }
}

// Handles a frame, if one has arrived, and returns the frames to send now. A failure ends the
// connection. It never waits, so no other connection acts in the middle of it.
pub fn Session.step(edit self, received: Frame?, now: MonotonicTime) -> List<Frame> {
  // session_rules.stet spells out each rule that's named here, in this order.
  spec was = old self

  // Select before execute.
  claim if @selection_made_since(was) is some(made) { was.may_select(made, received, now) }
  claim before Site.may_be_stale(timeout) { was.may_ask_about_hold_ups(timeout, now) }
  claim before Site.execute(permit) { was.may_execute(permit.setpoint, received, now) }
  claim if succeeds { was.has_tried_matching_execute(received, now) }
  claim if Site.execute called or (succeeds and was.is_execute_or_stopdt(received)) {
    @selector.selection is none
  }

  // The clock and the meter are the control room's, and their commands leave a selection alone.
  claim before Site.set_clock(time) { was.may_set_clock(time, received, now) }
  claim before Site.freeze { was.is_freeze_command(received) and Site.advance(now) called }
  claim if succeeds and was.is_freeze_command(received) { Site.freeze called }
  claim if Site.set_clock called or Site.freeze called {
    @selector.selection == was.selector.selection
  }

  // Each point read joins the outbox once. Good or bad, it operates nothing.
  claim before Outbox.read_point(_, request, point) { was.may_read_point(request, point, received) }
  claim if succeeds and was.is_good_point_read(received) { Outbox.read_point called }
  claim if received is some(:numbered(_, _, [102, ..])) { @has_operated_nothing(was) }

  // The window and the timers.
  claim if succeeds { keeps_window(was.link, received, result, @link) }
  claim if succeeds { confirms_stopdt(was.link, received, result, @link) }
  claim if succeeds { keeps_timers(was.link, received, now, result, @link) }
  claim @link.last_heard == if received is none { was.link.last_heard } else { now }  // for t3

  // No event is lost, and a restart is announced first.
  claim before Site.acknowledge(count) { was.may_mark_events(count, received) }
  claim if succeeds { @has_counted_delivery(was, received) }
  claim if succeeds { @keeps_event_order(was, received, numbered_in(result)) }
  claim if succeeds and was.owes_announcement(received) {
    @begins_with_announcement(numbered_in(result))
  }

  // The outbox chooses each numbered frame, once the battery has been brought up to date. Only the
  // first STARTDT replaces it, so its count of the replies that have gone ahead outlasts a step.
  claim before Site.snapshot { Site.advance(now) called }
  claim before Outbox.next(_, given) { last Site.snapshot returned latest and given == latest }
  claim before Link.send(_, payload, _) { is_outbox_choice(payload) }
  claim if succeeds { @has_sent_all_it_can(numbered_in(result)) }
  claim if Outbox.new called { was.is_first_startdt(received) }

  Site.advance(now)

  var frames = List<Frame>()
  if received is some(incoming) and @receive(incoming, now) is some(confirmation) {
    frames.push(confirmation)
  }

  sent = @fill_window()
  due = @link.due_frames(now)
  prove numbered_in(frames) == [] and numbered_in(due) == [] and numbered_in(sent) == sent
  prove numbered_in(frames + sent + due) == sent
  frames + sent + due
}

// Returns a numbered frame for each thing that's waiting, as far as the window has room.
fn Session.fill_window(edit self) -> List<Frame> {
  claim if succeeds {
    has_sent(old @link, result, @link) and @has_carried(result, old @outbox.next_event)
  }

  claim if succeeds { @has_sent_all_it_can(result) }

  // An outbox that's new, and at the station's first event, sends that first.
  spec is_at_beginning = (old @link).can_send() and old @outbox == Outbox.new(first_event: 0)
  claim if succeeds and is_at_beginning and site_announces_first() {
    @begins_with_announcement(result)
  }

  var frames = List<Frame>()
  latest = Site.snapshot()
  while @link.can_send() {
    invariant has_sent(old @link, frames, @link)
    invariant @has_carried(frames, old @outbox.next_event)
    invariant frames.size == items_chosen()
    invariant if is_at_beginning and site_announces_first() {
      if frames.is_empty() { @outbox == old @outbox } else { @begins_with_announcement(frames) }
    }

    item = @outbox.next(latest) else break
    frames.push(@link.send(@message(item), @outbox.next_event))
  }

  frames
}

// Call this once a step's frames have been offered to the socket. A step can't start their t1
// itself, since it ends before they're written.
pub fn Session.start_t1(edit self, now: MonotonicTime) {
  @link.start_t1(now)

  // Each frame still vouches for the same events.
  prove every i, sent in @link.in_flight { sent.events == (old @link).in_flight[i].events }
}

pub fn Session.can_send_event(self) -> Bool {
  @link.can_send() and @outbox.next_event < Site.event_count()
}

fn Session.message(self, item: Item) -> Payload {
  claim if item is :value(request, reading) { succeeds and result == request.report_value(reading) }

  match item {
    :reply(payload) => payload
    :value(request, reading) => request.report_value(reading)
    :report(report) => match report.topic {
      :statuses => report.request.report(:status, report.snapshot.readings)
      :measurements => report.request.report(:measurement, report.snapshot.readings)
      :totals => report.request.report_totals(report.snapshot.metered)
    }
    :event(number) =>
      asdu.event_message(Site.event(number) else fail FellBehind {}, @settings.address)
  }
}

fn Session.receive(edit self, incoming: Frame, now: MonotonicTime) -> Frame? {
  confirmation = @link.receive(incoming, now)
  if @is_control_room and not Site.acknowledge(@link.events_delivered) {
    panic("only an event that has happened can have been sent")
  }

  match incoming {
    :numbered(_, _, payload) => @answer(asdu.parse(payload, @settings.address), now)
    :control(:startdt) if not @has_started => {
      // After a later STOPDT and STARTDT, it carries on from where it was.
      @has_started = true
      @outbox = Outbox.new(first_event: Site.first_unacknowledged())
    }
    :control(:stopdt) => @selector.clear()
    :control(_) | :acknowledgment(_) => {}
  }

  confirmation
}

fn Session.answer(edit self, request: Request, now: MonotonicTime) {
  proved require @has_started

  // A deactivation ends the selection, as an execute does.
  claim if succeeds and request.command is :execute(_) | :cancel_selection {
    @selector.selection is none
  }

  // A point read's value is its only answer.
  claim if request.command is :read_point(_) { Outbox.reply never called }

  if @outbox.is_full() { fail TooManyReplies {} }
  match request.command {
    :interrogate => @outbox.interrogate(request)
    :cancel_interrogation => @outbox.cancel_interrogation(request)
    :select(setpoint) => @select(request, setpoint, now)
    :execute(setpoint) => @execute(request, setpoint, now)
    :cancel_selection => {
      is_selected = @selector.is_selected(now, Site.stop_count())
      @outbox.reply(request, if is_selected { :canceled } else { :not_canceled })
      @selector.clear()
    }
    :synchronize(time) => @synchronize(request, time)
    :freeze => @freeze(request)
    :read_totals => @outbox.read_totals(request)
    :read_point(point) => @outbox.read_point(request, point)
    :unsupported(reply) => @outbox.reply(request, reply)
  }
}

fn Session.select(edit self, request: Request, setpoint: Setpoint, now: MonotonicTime) {
  @selector.clear()  // Even if this one is refused, the operator no longer wants the last.
  is_suspect = not setpoint.is_zero() and Site.may_be_stale(@settings.select_timeout)
  if is_suspect or not Site.allows(setpoint) { return @outbox.reply(request, :refused) }
  @selector.select(setpoint, now + @settings.select_timeout, Site.stop_count())
  @outbox.reply(request, :confirmed)
}

fn Session.execute(edit self, request: Request, setpoint: Setpoint, now: MonotonicTime) {
  permit =
    @selector.execute(setpoint, now, Site.stop_count()) else return @outbox.reply(request, :refused)
  if not Site.execute(permit) { return @outbox.reply(request, :refused) }
  Log.line("the setpoint is now {setpoint.kilowatts()} kW")
  @outbox.reply(request, :confirmed)
  @outbox.reply(request, :finished)
}

fn Session.synchronize(edit self, request: Request, time: Moment) {
  if not @is_control_room { return @outbox.reply(request, :refused) }
  Site.set_clock(time)
  @outbox.reply(request, :confirmed)
}

fn Session.freeze(edit self, request: Request) {
  if not @is_control_room or not Site.freeze() { return @outbox.reply(request, :refused) }
  @outbox.reply(request, :confirmed)
  @outbox.reply(request, :finished)
}
