// Two control rooms take generated steps against one station. Each checks what it's sent by the
// rules in NOTES.md.
import ./control_room { describe, execute, interrogation, readings, select }
import ./points { Point }
import ./station { small_station }

const window = 3

const settings = Settings {
  link: link.Settings {
    send_window: window,
    receive_window: 2,
    reply_timeout: 24h,
    ack_delay: 1s,
    idle_time: 24h,
  },
  address: 1,
  select_timeout: 1s,
}

table Value | kilowatts: F32 {
  charge    | -36.0
  stop      | 0.0
  discharge | 72.0
  too_much  | 101.0
}

type Action =
  | interrogate
  | select(Value)
  | execute(Value)
  | operate(Value)
  | acknowledge(all_but: Few)
  | pause(tenths: Tenths)
  | reconnect

type Few = Int where 0 <= it <= 2
type Tenths = Int where 0 <= it <= 12

data Room {
  session: Session,
  sent: Size = 0,
  received: Size = 0,
  acknowledged: Size = 0,
  next_event: Size,
  event_frames: Map<Size, Size> = Map(),  // each event's number, by the frame that it came in
  picture: Map<Int, F32> = Map(),         // the latest value of each point
  selected: (Value, MonotonicTime)? = none,
  interrogations: Int = 0,  // those confirmed and not finished
}

data World {
  rooms: List<Room> = [],
  now: MonotonicTime = MonotonicTime.distant_past(),
  delivered: Set<Size> = Set(),  // the events that some control room has acknowledged
}

fn World.connect(self) -> Room {
  var first_missing = 0
  while @delivered.has(first_missing) { first_missing += 1 }
  var room = Room { session: Session.new(settings, @now), next_event: first_missing }
  room.exchange(:control(:start), @now)
  room
}

fn Room.exchange(edit self, sent: Frame?, now: MonotonicTime) {
  for received in @session.step(sent, now) {
    :numbered(number, _, message) = received else continue
    expect number == @received and @received - @acknowledged < window
    line = describe(received)
    if line == "interrogation confirmed" { @interrogations += 1 }
    if line == "interrogation finished" { @interrogations -= 1 }

    // Events keep the picture up to date, so a report that differs from it is out of turn.
    if line.starts_with("report") {
      for (address, value) in readings(message) {
        expect @picture.get_or_insert(address, value) == value
      }
    }

    if line.starts_with("event") {
      expect message == asdu.event_message(Site.event(@next_event) else panic("no such event"), 1)
      for (address, value) in readings(message) {
        expect @picture.get(address) != value
        @picture[address] = value
      }

      @event_frames[@received] = @next_event
      @next_event += 1
    }

    @received += 1
  }
}

fn Room.ask(edit self, message: Payload, now: MonotonicTime) {
  @sent += 1
  @exchange(:numbered(@sent - 1, @acknowledged, message), now)
}

fn Room.acknowledge(edit self, all_but: Size, edit delivered: Set<Size>, now: MonotonicTime) {
  @acknowledged = max(@received - all_but, @acknowledged)
  for number, event in @event_frames {
    if number < @acknowledged { delivered.add(event) }
  }

  @exchange(:acknowledgment(@acknowledged), now)
}

fn reading_of(point: Point) -> Int { Site.snapshot().readings[Int(point)].value }

fn is_possible(value: Value) -> Bool {
  match value {
    :charge => reading_of(:full) == 0
    :stop => true
    :discharge => reading_of(:empty) == 0
    :too_much => false
  }
}

fn World.act(edit self, at: Size, action: Action) {
  var setpoint = reading_of(:setpoint)
  edit room = @rooms[at]
  match action {
    :interrogate => room.ask(interrogation, @now)
    :select(value) => {
      room.selected = if is_possible(value) { (value, @now + 1s) } else { none }
      room.ask(select(value.kilowatts), @now)
    }
    :execute(value) => {
      is_selected = room.selected.take() is some((held, until)) and held == value and @now < until
      if is_selected and is_possible(value) {
        setpoint = 1000 * (value.kilowatts.to_int() else panic("not a number"))
      }

      room.ask(execute(value.kilowatts), @now)
    }
    :operate(value) => {
      @act(at, :select(value))
      return @act(at, :execute(value))
    }
    :acknowledge(all_but) => room.acknowledge(all_but, edit @delivered, @now)
    :pause(tenths) => @now += tenths * 100ms
    :reconnect => @rooms[at] = @connect()
  }

  for edit other in @rooms { other.exchange(none, @now) }
  expect reading_of(:setpoint) == setpoint
  expect 40_000 <= reading_of(:charge) <= 60_000
}

fn World.drain(edit self, at: Size) {
  edit room = @rooms[at]
  while room.acknowledged < room.received { room.acknowledge(0, edit @delivered, @now) }
}

test "whatever two control rooms do, the rules hold" (steps: [(Bool, Action)])
    with Site = small_station(100_000) {
  var world = World {}
  for _ in 0..2 { world.rooms.push(world.connect()) }
  for (is_second, action) in steps {
    world.act(if is_second { 1 } else { 0 }, action)
  }

  for at in 0..2 {
    world.drain(at)
    world.act(at, :interrogate)
    world.drain(at)
    room = world.rooms[at]
    expect room.next_event == Site.event_count() and room.interrogations == 0
    expect room.picture.size == 9
  }

  expect world.delivered.size == Site.event_count()
}

test "a connection that falls too far behind is closed, and never skips an event"
    with Site = small_station(8) {
  var world = World {}
  for _ in 0..2 { world.rooms.push(world.connect()) }
  for value in [Value.charge, :discharge, :charge, :discharge] {
    world.act(0, :operate(value))
    world.drain(0)
  }

  expect world.rooms[1].session.step(:acknowledgment(window), world.now) fails FellBehind {}
}

test "a peer that asks without taking the answers is closed" with Site = small_station(8) {
  world = World {}
  var room = world.connect()
  for _ in 0..window + outbox.max_replies { room.ask(execute(1.0), world.now) }
  expect room.ask(execute(1.0), world.now) fails TooManyReplies {}
}
