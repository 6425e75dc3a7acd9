// Two clients take generated steps against one station. The first is the control room, and the
// second may be too. Each checks what it's sent by the rules in NOTES.md, and keeps its own account
// of the timers.
import ./points { Point }
import ./testing/samples { at, small_station }
import ./testing/wire {
  cancel_interrogation, cancel_selection, describe, execute, freeze, in_june, interrogation,
  read_point, read_totals, readings, select, synchronize,
}

const window = 3
const t2 = 1s
const tick = 100ms

// With `never_reached`, links last long enough for the battery to reach its limits.
table Timers    | t1: Duration | t3: Duration | w: link.Window {
  never_reached | 24h          | 24h          | 2
  test_first    | 3s           | 1.5s         | 4
  give_up_first | 1.5s         | 2s           | 2
}

fn ip(text: Str) -> Addr { addr.parse(text) else panic("not an address") }

table Role     | address: Str {
  control_room | "10.0.0.1"
  laptop       | "10.0.0.2"
}

fn Timers.settings(self) -> Settings {
  Settings {
    link: link.Settings {
      send_window: window,
      receive_window: @w,
      reply_timeout: @t1,
      ack_delay: t2,
      idle_time: @t3,
    },
    address: 1,
    select_timeout: 1s,
    control_room: [ip("10.0.0.1")],
  }
}

table Value | kilowatts: F32 {
  charge    | -36.0
  stop      | 0.0
  discharge | 72.0
  too_much  | 101.0
}

type Action =
  | interrogate
  | cancel_interrogation
  | select(Value)
  | execute(Value)
  | operate(Value)
  | cancel_selection
  | read_totals
  | read_point(Point)
  | read_every_point
  | freeze
  | synchronize(past_noon: Tenths)
  | burst  // more commands than the window has room to answer
  | acknowledge(all_but: Few)
  | startdt
  | stopdt
  | test_link
  | confirm_test
  | pause(tenths: Tenths)
  | hold_up(tenths: Tenths)
  | reconnect(starts: Bool)

type Few = Int where 0 <= it <= 2
type Tenths = Int where 0 <= it <= 35

// A session, and what the client at its other end knows.
data Peer {
  session: Session,
  role: Role,
  timers: Timers,
  transfer: link.Transfer = :off,

  // What it has sent.
  last_spoke: MonotonicTime,
  sent_at: List<MonotonicTime> = [],  // by frame number
  answered: Size = 0,                 // how many of those the station has acknowledged
  selected: (Value, MonotonicTime)? = none,
  has_selected_since_stop: Bool = false,  // whoever stopped the battery

  // What it's waiting for, in order.
  confirmations: List<frame.Control> = [],
  replies: List<Text> = [],
  value_after: Size? = none,  // how many events go before the next value, once it has been read
  reports: List<Text> = [],   // a general interrogation's
  awaits_totals: Bool = false,
  ready: List<(Text, Size)> = [],  // the reports that have been read, and after how many events

  // What it has received.
  received_at: List<MonotonicTime> = [],  // by frame number
  went_ahead: List<Bool> = [],            // whether each was a reply ahead of an event or a report
  acknowledged: Size = 0,
  tested_at: MonotonicTime? = none,       // until it confirms the test
  next_event: Size? = none,               // once it has started
  event_frames: Map<Size, Size> = Map(),  // each event's number, by the frame that it came in
  picture: Map<Int, F32> = Map(),         // the latest value of each point
  frozen: List<Text> = [],                // each frozen total
}

fn Peer.new(role: Role, timers: Timers, now: MonotonicTime) -> Peer {
  session = Session.new(timers.settings(), ip(role.address), now)
  Peer { session, role, timers, last_spoke: now }
}

fn Peer.in_flight(self) -> Int { @received_at.size - @acknowledged }

fn Peer.held(self, now: MonotonicTime) -> Value? {
  (value, until) = try @selected
  if now < until and (value is :stop or @has_selected_since_stop) { value } else { none }
}

fn Peer.is_dead(self, now: MonotonicTime) -> Bool {
  [@received_at.get(@acknowledged), @tested_at].any(
    since => since is some(time) and now >= time + @timers.t1
  )
}

fn Peer.is_ack_due(self, now: MonotonicTime) -> Bool {
  oldest = @sent_at.get(@answered) else return false
  @transfer is :ending or @sent_at.size - @answered >= @timers.w or now >= oldest + t2
}

fn Peer.is_test_due(self, now: MonotonicTime) -> Bool {
  @tested_at is none and now >= @last_spoke + @timers.t3
}

fn Peer.is_stopdt_due(self) -> Bool { @transfer is :ending and @in_flight() == 0 }

// Nothing comes before it's due.
fn Peer.exchange(edit self, sent: Frame?, now: MonotonicTime) {
  if sent is not none { @last_spoke = now }
  frames = @session.step(sent, now)
  expect not @session.link.has_t1_run_out(now)
  @session.start_t1(now)
  for received in frames {
    match received {
      :numbered(number, expects, message) => {
        expect @transfer is :on and @in_flight() < window
        expect number == @received_at.size and expects == @sent_at.size
        @take_in(describe(received), message)
        @received_at.push(now)
        @answered = expects
      }
      :acknowledgment(expects) => {
        expect @is_ack_due(now) and expects == @sent_at.size
        @answered = expects
      }
      :control(:test) => {
        expect @is_test_due(now)
        @tested_at = now
      }
      :control(:stopdt_confirmed) => {
        expect @is_stopdt_due() and @answered == @sent_at.size
        @transfer = :off
      }
      :control(control) => expect @confirmations.pop() == control
    }
  }
}

// Nothing that's due is still to come.
fn Peer.expect_up_to_date(self, now: MonotonicTime) {
  expect not @is_ack_due(now) and not @is_test_due(now) and not @is_stopdt_due()
  expect @confirmations.is_empty()
  if @transfer is :on and @in_flight() < window {
    expect @replies.is_empty() and @reports.is_empty() and not @awaits_totals
    expect @next_event == Site.event_count()
  }
}

fn Peer.take_in(edit self, line: Str, message: Payload) {
  is_any_waiting = not @ready.is_empty() or @next_event != Site.event_count()
  must_yield = is_any_waiting and @went_ahead.last_items(2) == [true, true]
  reply = if must_yield { none } else { @take_due_reply() }
  @went_ahead.push(reply is not none and is_any_waiting)

  if reply is some(expected) {
    if expected.starts_with("value") { return @take_in_value(expected, line, message) }
    expect line == expected
    if line == "interrogation confirmed" and not @replies.has(line) { @expect_next_report() }
    if line == "counters confirmed" and message[9] == 5 {
      @ready.push(("totals", Site.event_count()))
    }
  } else if @ready.first() is some((_, place)) and @next_event == place {
    expect line.starts_with(@ready.remove(0).0)
    expect @next_event != 0  // No reading comes before the end of initialization.
    @take_in_report(line, message)
  } else {
    number = @next_event else panic("it hasn't started")
    expect message == asdu.event_message(Site.event(number) else panic("no such event"), 1)
    expect (line == "initialized") == (number == 0)
    if line.strip_prefix("frozen ") is some(total) {
      @frozen.push(total)
    } else if number > 0 {
      for (address, value) in readings(message) {
        expect @picture.get(address) != value
        @picture[address] = value
      }
    }

    @event_frames[@received_at.size] = number
    @next_event = number + 1
  }
}

// The oldest reply, unless that's a value with events still to go before it. Then it's the oldest
// that isn't a value.
fn Peer.take_due_reply(edit self) -> Text? {
  if (try @replies.first()).starts_with("value") {
    @value_after = @value_after else Site.event_count()
    if @next_event != @value_after {
      return @replies.remove(try @replies.find_where(reply => not reply.starts_with("value")))
    }
  }

  @replies.remove(0)
}

fn Peer.take_in_value(edit self, expected: Str, line: Str, message: Payload) {
  expect line.cut('=').0 == expected and @next_event != 0
  @value_after = none
  @expect_in_picture(message)
}

// Events keep the picture up to date, so a report or a value that differs from it is out of turn.
fn Peer.expect_in_picture(edit self, message: Payload) {
  for (address, value) in readings(message) {
    expect @picture.get_or_insert(address, value) == value
  }
}

fn Peer.expect_next_report(edit self) {
  if @reports.first() is some(next) { @ready.push((next, Site.event_count())) }
}

fn Peer.take_in_report(edit self, line: Str, message: Payload) {
  if line.starts_with("totals") {
    expect line.ends_with(@frozen.last_items(2).join(" "))
    @awaits_totals = false
    return @replies.push("counters finished")
  }

  _ = @reports.remove(0)
  @expect_next_report()
  if @reports.is_empty() { @replies.push("interrogation finished") }
  @expect_in_picture(message)
}

fn Peer.ask(edit self, message: Payload, replies: [Text], now: MonotonicTime) {
  @replies.extend(replies)
  @sent_at.push(now)
  @exchange(:numbered(@sent_at.size - 1, @acknowledged, message), now)
}

data World {
  timers: Timers,
  peers: List<Peer> = [],
  now: MonotonicTime,
  delivered: Set<Size> = Set(),  // the events that the control room has acknowledged
  dead_links: Size = 0,
  refuses_until: MonotonicTime = MonotonicTime.distant_past(),  // after a long hold-up
}

fn World.new(timers: Timers, second: Role = :control_room) -> World {
  var world = World { timers, now: Clock.monotonic() }
  for at, role in [Role.control_room, second] {
    world.peers.push(Peer.new(role, timers, world.now))
    world.act(at, :startdt)
  }

  world
}

fn World.first_undelivered(self) -> Size {
  var number = 0
  while @delivered.has(number) { number += 1 }
  number
}

fn reading_of(point: Point) -> Int { Site.snapshot().readings[Int(point)].value }

fn is_possible(value: Value) -> Bool {
  match value {
    :charge => reading_of(:full) == 0
    :stop => true
    :discharge => reading_of(:empty) == 0
    :too_much => false
  }
}

// A client starts data transfer before it asks for anything.
fn Action.needs_transfer(self) -> Bool {
  self is :interrogate | :cancel_interrogation | :select(_) | :execute(_) | :cancel_selection
    or self is :read_totals | :read_point(_) | :freeze | :synchronize(_)
}

fn World.act(edit self, at: Size, action: Action) {
  if action.needs_transfer() and @peers[at].transfer is not :on { @act(at, :startdt) }

  var setpoint = reading_of(:setpoint)
  first_undelivered = @first_undelivered()
  edit peer = @peers[at]
  held = peer.held(@now)
  match action {
    :interrogate => {
      reply = if peer.reports.is_empty() { "confirmed" } else { "refused" }
      if peer.reports.is_empty() { peer.reports = ["report 1001", "report 2001"] }
      peer.ask(interrogation, ["interrogation {reply}"], @now)
    }
    :cancel_interrogation => {
      reply = if peer.reports.is_empty() { "not canceled" } else { "canceled" }
      peer.reports.clear()
      peer.ready.retain(((report, _)) => report == "totals")
      peer.ask(cancel_interrogation, ["interrogation {reply}"], @now)
    }
    :select(value) => {
      is_accepted = is_possible(value) and (value is :stop or @now >= @refuses_until)
      reply = if is_accepted { "confirmed" } else { "refused" }
      peer.selected = if is_accepted { (value, @now + 1s) } else { none }
      peer.has_selected_since_stop = true
      peer.ask(select(value.kilowatts), ["setpoint {reply}"], @now)
    }
    :execute(value) => {
      peer.selected = none
      if held == value and is_possible(value) {
        setpoint = 1000 * (value.kilowatts.to_int() else panic("not a number"))
        peer.ask(execute(value.kilowatts), ["setpoint confirmed", "setpoint finished"], @now)
        if value is :stop {
          for edit any_peer in @peers { any_peer.has_selected_since_stop = false }
        }
      } else {
        peer.ask(execute(value.kilowatts), ["setpoint refused"], @now)
      }
    }
    :operate(value) => {
      @act(at, :select(value))
      return @act(at, :execute(value))
    }
    :burst => for _ in 0..window + 3 { @act(at, :select(:stop)) }
    :cancel_selection => {
      reply = if held is none { "not canceled" } else { "canceled" }
      peer.selected = none
      peer.ask(cancel_selection(0.0), ["setpoint {reply}"], @now)
    }
    :read_totals => {
      reply = if peer.awaits_totals { "refused" } else { "confirmed" }
      peer.awaits_totals = true
      peer.ask(read_totals, ["counters {reply}"], @now)
    }
    :read_point(point) => {
      before = Site.event_count()
      peer.ask(read_point(point.address), ["value {point.address}"], @now)
      expect Site.event_count() == before
    }
    :read_every_point => for point in Point.all { @act(at, :read_point(point)) }
    :freeze => {
      before = Site.event_count()
      if peer.role is :control_room {
        peer.ask(freeze, ["counters confirmed", "counters finished"], @now)
        expect Site.event_count() == before + 2
      } else {
        peer.ask(freeze, ["counters refused"], @now)
        expect Site.event_count() == before
      }
    }
    :synchronize(tenths) => {
      reply = if peer.role is :control_room { "confirmed" } else { "refused" }
      peer.ask(synchronize(in_june("12:00:00") + tenths * tick), ["clock {reply}"], @now)
    }
    :acknowledge(all_but) => {
      peer.acknowledged = max(peer.received_at.size - all_but, peer.acknowledged)
      for number, event in peer.event_frames {
        if peer.role is :control_room and number < peer.acknowledged { @delivered.add(event) }
      }

      peer.exchange(:acknowledgment(peer.acknowledged), @now)
    }
    :startdt => {
      peer.transfer = :on
      peer.next_event = peer.next_event else first_undelivered
      peer.confirmations.push(:startdt_confirmed)
      peer.exchange(:control(:startdt), @now)
    }
    :stopdt => {
      peer.transfer = :ending
      peer.selected = none
      peer.exchange(:control(:stopdt), @now)
    }
    :test_link => {
      peer.confirmations.push(:test_confirmed)
      peer.exchange(:control(:test), @now)
    }
    :confirm_test => {
      peer.tested_at = none
      peer.exchange(:control(:test_confirmed), @now)
    }
    :pause(tenths) => for _ in 0..tenths {
      @now += tick
      Site.advance(@now)
      @settle()
    }
    :hold_up(tenths) => {
      @now += tenths * tick
      if tenths > 10 { @refuses_until = @now + 1s }
      Site.advance(@now)
    }
    :reconnect(starts) => {
      peer = Peer.new(peer.role, @timers, @now)
      if starts { @act(at, :startdt) }
    }
  }

  @settle()
  expect reading_of(:setpoint) == setpoint
  expect Site.first_unacknowledged() == @first_undelivered()
}

// Wakes just the sessions that ask to be woken, as talk.stet does, and replaces the dead links.
fn World.settle(edit self) {
  for edit peer in @peers {
    is_woken = peer.session.link.next_deadline() <= @now or peer.session.can_send_event()
    if peer.is_dead(@now) {
      expect is_woken
      _ = peer.session.step(none, @now)
      expect peer.session.link.has_t1_run_out(@now)
      peer = Peer.new(peer.role, @timers, @now)
      @dead_links += 1
    } else if is_woken {
      peer.exchange(none, @now)
    }

    peer.expect_up_to_date(@now)
  }

  expect 40_000 <= reading_of(:charge) <= 60_000
}

fn World.drain(edit self, at: Size) {
  while @peers[at].in_flight() > 0 { @act(at, :acknowledge(0)) }
}

fn play(timers: Timers, steps: [(Bool, Action)], second: Role = :control_room) -> World {
  var world = World.new(timers, second)
  for (is_second, action) in steps {
    world.act(if is_second { 1 } else { 0 }, action)
  }

  for at in 0..2 {
    world.act(at, :startdt)
    world.drain(at)
    world.act(at, :interrogate)
    world.drain(at)
    peer = world.peers[at]
    expect peer.next_event == Site.event_count() and peer.picture.size == 9
  }

  expect world.delivered.size == Site.event_count()
  world
}

test "whatever two clients do, the rules hold" (second: Role, steps: [(Bool, Action)])
    with Site = small_station(100_000, period: 2s) {
  _ = play(:never_reached, steps, second)
}

test "whatever two clients do, the rules hold as links are tested and given up" (
  tests_first: Bool,
  second: Role,
  steps: [(Bool, Action)],
) with Site = small_station(100_000) {
  _ = play(if tests_first { :test_first } else { :give_up_first }, steps, second)
}

// Generated steps seldom put one client's execute between the other's select and execute.
test "after a stop, only a later select starts the battery, in any order of two clients' commands"
    with Site = small_station(100_000) {
  (mine, theirs) = (each(Value.all), each(Value.all))
  var steps: List<(Bool, Action)> = [
    (false, :operate(each(:stop, :discharge))),
    (false, :select(mine)),
    (false, each(:execute(mine), :cancel_selection)),
  ]
  selects_at = each(1..=3)
  steps.insert(selects_at, (true, :select(theirs)))
  steps.insert(each(selects_at + 1..=4), (true, :execute(theirs)))
  _ = play(:never_reached, steps, :laptop)
}

test "selects are refused for exactly 1 s, even if a short hold-up follows the long one"
    with Site = small_station(100_000) {
  later: Tenths = each(0, 9, 10)
  actions: List<Action> = [
    :hold_up(each(10, 11)),
    each(:pause(later), :hold_up(later)),
    :operate(each(Value.all)),
  ]
  _ = play(:never_reached, actions.map(action => (false, action)))
}

test "an execute and an interrogation share a full window, in either order"
    with Site = small_station(100_000) {
  actions: List<Action> =
    each([:operate(:discharge), :interrogate], [:interrogate, :operate(:charge)])
  _ = play(:never_reached, actions.map(action => (false, action)), :laptop)
}

test "a read of the totals, a freeze and an interrogation share a full window, in any order"
    with Site = small_station(100_000, period: 1s) {
  var actions: List<Action> = [:synchronize(0), :operate(:discharge), :pause(15)]
  for _ in 0..3 { actions.push(each(:read_totals, :freeze, :interrogate)) }
  _ = play(:never_reached, actions.map(action => (false, action)))
}

test "point reads share a full window with events and reports, in any order"
    with Site = small_station(100_000) {
  var actions: List<Action> = [:operate(:discharge), :read_every_point]
  for _ in 0..3 {
    actions.push(each(:pause(3), :interrogate, :cancel_interrogation, :read_totals))
    actions.push(:acknowledge(0))
  }

  _ = play(:never_reached, actions.map(action => (false, action)))
}

test "a link dies at t1 whether transfer is on, ending or off, and its events aren't lost"
    with Site = small_station(100_000) {
  last: List<Action> = each([], [:stopdt], [:stopdt, :acknowledge(0)])
  actions: List<Action> = [:operate(:discharge)] + last + [:pause(35), :pause(10)]
  world = play(each(:test_first, :give_up_first), actions.map(action => (false, action)))
  expect world.dead_links == 2
}

test "a connection that falls too far behind is closed, and never skips an event"
    with Site = small_station(8) {
  var world = World.new(:never_reached)
  for value in [Value.charge, :discharge, :charge, :discharge] {
    world.act(0, :operate(value))
    world.drain(0)
  }

  expect world.peers[1].session.step(:acknowledgment(window), world.now) fails FellBehind {}
}

test "a peer that asks without taking the answers is closed" with Site = small_station(8) {
  var world = World.new(:never_reached)
  world.drain(0)
  for _ in 0..window + outbox.max_replies { world.act(0, :execute(:discharge)) }
  expect world.act(0, :execute(:discharge)) fails TooManyReplies {}
}

test "the control room is known by its address, in either of an IPv4 address's forms" {
  (given, peer, expected) = each(
    ("", "10.0.0.2", true),
    ("", "unknown", true),
    ("10.0.0.1", "10.0.0.1", true),
    ("10.0.0.1", "10.0.0.2", false),
    ("10.0.0.1", "unknown", false),
    ("10.0.0.1 10.0.0.2", "10.0.0.2", true),
    ("10.0.0.1", "::ffff:10.0.0.1", true),
    ("::ffff:10.0.0.1", "10.0.0.1", true),
    ("10.0.0.1", "::10.0.0.1", false),
    ("10.0.0.1", "64:ff9b::10.0.0.1", false),
    ("2001:DB8:0::1", "2001:db8::1", true),
    ("::1", "127.0.0.1", false),
    ("0.0.0.0", "10.0.0.1", false),
  )
  settings = Settings { ..Timers.never_reached.settings(), control_room: given.words().map(ip) }
  expect settings.is_control_room(addr.parse(peer)) == expected
}
