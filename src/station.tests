import ./battery { Limits }
import ./testing/samples { permit_for, small_station }

// A test's own clock stands still unless it waits.
fn after(elapsed: Duration) -> MonotonicTime { Clock.monotonic() + elapsed }

fn Station.changes_from(self, first: Size) -> Text {
  List
    .filled_by(@event_count() - first, i => {
      some(:changed(reading, _)) = @event(first + i) else panic("it's gone, or isn't a change")
      "{reading.point.name}={reading.value}"
    })
    .join(" ")
}

test "each reading that changes makes one event" {
  var station = small_station(100)
  expect station.execute(permit_for(36.0)) and station.execute(permit_for(36.0))
  expect station.changes_from(1) == "discharging=1 power=36000 setpoint=36000"
  station.advance(after(10ms))
  station.advance(after(1s))
  expect station.changes_from(4) == "charge=49000"
  station.advance(after(1h))
  station.advance(after(2h))
  expect station.changes_from(5) == "discharging=0 charge_low=1 empty=1 charge=40000 power=0"
}

test "while too many events wait, the battery can only be stopped" {
  var station = small_station(4)  // The end of initialization counts too.
  expect station.execute(permit_for(36.0))
  expect not station.execute(permit_for(20.0)) and station.execute(permit_for(0.0))
  expect station.acknowledge(5) and station.execute(permit_for(20.0))
}

test "while too many events wait, no freeze is made, and its number and flag wait for the next" {
  var station = small_station(4)
  expect station.execute(permit_for(36.0))
  station.set_clock(Moment.epoch())
  expect not station.freeze() and station.event_count() == 4
  expect station.acknowledge(1) and station.freeze() and station.event_count() == 6
  expect station.event(4) is some(:frozen(count, _)) and count.number == 1 and count.is_adjusted
}

// Each new freeze's time tag in seconds from 1970, its discharged total, and its number.
fn Station.freezes_from(self, first: Size) -> List<(Int, Int, Int)> {
  List.filled_by(@event_count() - first, i => @event(first + i)).filter_map(found => {
    some(:frozen(count, tag)) = found else return none
    if count.counter is :charged { none } else { (tag.seconds(), count.watt_hours, count.number) }
  })
}

test "a station that was held up freezes each boundary with that instant's totals" {
  var station = small_station(100, 3s)
  station.set_clock(Moment.epoch() + 500ms)
  expect station.execute(permit_for(36.0))
  station.advance(after(14.5s))
  expect station.freezes_from(1) == [(3, 25, 1), (6, 55, 2), (9, 85, 3), (12, 100, 4), (15, 100, 5)]
}

test "a hold-up just after the time is read isn't taken for a step of the machine's clock" {
  first = Clock.now().seconds() + 1
  var station = small_station(100, 1s)
  now = Clock.monotonic()
  _ = tasks.sleep(3s)
  station.advance(now)
  station.advance(Clock.monotonic())
  expect station.freezes_from(1) == [(first, 0, 1), (first + 1, 0, 2), (first + 2, 0, 3)]
}

test "a boundary that passes while too many events wait is never made up" {
  var station = small_station(7, 1s)
  station.set_clock(Moment.epoch())
  expect station.execute(permit_for(3.6))
  station.advance(after(5s))
  station.set_clock(Moment.epoch() + 60s)
  expect station.freezes_from(1) == [(1, 1, 1), (2, 2, 2)]

  waiting = station.event_count()
  expect station.acknowledge(waiting)
  station.advance(after(6s))
  expect station.freezes_from(waiting) == [(61, 6, 3)]
}

test "a station that's held up for a year stops freezing at the largest backlog" {
  var station = small_station(100_000, 1s)
  station.set_clock(Moment.epoch())
  station.advance(after(365 * 24h))
  expect station.event_count() == 100_001
  expect station.freezes_from(99_999) == [(50_000, 0, 50_000 % 32)]
}

test "the boundary that was last frozen comes again only after another" {
  var station = small_station(100, 10s)
  for seconds in [0, 20, 5, 25] { station.set_clock(Moment.from_seconds(seconds)) }
  expect station.freeze()
  station.set_clock(Moment.from_seconds(19))
  station.advance(after(2s))
  expect station.freezes_from(1) == [(20, 0, 1), (25, 0, 2)]

  station.set_clock(Moment.from_seconds(9))
  station.advance(after(13s))
  expect station.freezes_from(5) == [(10, 0, 3), (20, 0, 4)]
}

test "a jump back that lands exactly on a boundary doesn't freeze it" {
  var station = small_station(100, 10s)
  for seconds in [0, 30, 10] { station.set_clock(Moment.from_seconds(seconds)) }
  station.advance(after(10s))
  expect station.freezes_from(1) == [(30, 0, 1), (20, 0, 2)]
}

test "an event that hasn't happened can't be acknowledged, and the station carries on" {
  var station = small_station(100)
  expect station.execute(permit_for(36.0)) and station.event_count() == 4
  expect not station.acknowledge(5) and station.first_unacknowledged() == 0
  expect station.acknowledge(4) and station.first_unacknowledged() == 4
}

test "as the events run out of numbers, the battery can still run down and be stopped" {
  last_count = events.max_count - reserve
  var station = Station { ..small_station(100), events: events.log_after(last_count) }
  expect station.execute(permit_for(36.0))
    and not station.execute(permit_for(20.0))
    and not station.freeze()
  for tenths in 0..=100 { station.advance(after(tenths * 100ms)) }
  expect station.execute(permit_for(0.0))
  expect station.changes_from(station.event_count() - 3) == "charge=40000 power=0 setpoint=0"
  expect station.event_count() == last_count + 108
}

// A plain meter that goes one millisecond at a time. It follows NOTES.md, and shares no code with
// the station.
data Model {
  period_ms: Int,
  clock_ms: Int = 0,
  watts: Int = 0,
  held: Int = 0,  // the change in what the battery holds, in millijoules
  charged: Int = 0,
  discharged: Int = 0,
  last_boundary: Int? = none,
  is_adjusted: Bool = false,
  freezes: Size = 0,
  waiting: Size = 0,  // the events that are unacknowledged
  expected: List<Event> = [],
}

const model_capacity = 30

fn Model.freeze(edit self, tag_ms: Int) -> Bool {
  if @waiting >= model_capacity { return false }
  @freezes += 1
  for (counter, total) in [(Counter.charged, @charged), (Counter.discharged, @discharged)] {
    count = meter.Count {
      counter,
      watt_hours: total / 3_600_000,
      number: @freezes % 32,
      has_carry: false,
      is_adjusted: @is_adjusted,
    }

    @expected.push(:frozen(count, Moment.from_ms(tag_ms)))
  }

  @waiting += 2
  @is_adjusted = false
  true
}

fn Model.freeze_boundary(edit self, boundary: Int) {
  if boundary != @last_boundary and @freeze(boundary) { @last_boundary = boundary }
}

fn Model.tick(edit self) {
  flow = (@held - @watts).clamp(-360_000_000, 360_000_000) - @held
  @held += flow
  if flow > 0 { @charged += flow } else { @discharged -= flow }
  @clock_ms += 1
  if @clock_ms % @period_ms == 0 { @freeze_boundary(@clock_ms) }
}

fn Model.set(edit self, clock_ms: Int) {
  if (clock_ms - @clock_ms).abs() > 1000 { @is_adjusted = true }
  var reached: Int? = none
  for passed in @clock_ms + 1..=clock_ms {
    if passed % @period_ms == 0 { reached = passed }
  }

  if reached is some(boundary) { @freeze_boundary(boundary) }
  @clock_ms = clock_ms
}

// Steps are in quarters of a second, give or take a millisecond, so they often end at a boundary.
type Quarters = Int where 0 <= it <= 24
type Nudge = Int where -1 <= it <= 1

type Step =
  | command(kilowatts: i8)
  | pause(Quarters, Nudge)
  | set(Quarters, Nudge)
  | freeze
  | acknowledge

test "the freezes are those of a plain meter" (is_slow: Bool, steps: [Step]) {
  period = if is_slow { 2s } else { 1s }
  var station = small_station(model_capacity, period), now = Clock.monotonic()
  var model = Model { period_ms: period.ms(), is_adjusted: true }
  station.set_clock(Moment.epoch())
  for step in steps {
    first = station.event_count()
    model.waiting = first - station.first_unacknowledged()
    model.expected.clear()
    match step {
      :command(kilowatts) => if station.execute(permit_for(F32(kilowatts))) {
        model.watts = 1000 * Int(kilowatts)
      }
      :pause(quarters, nudge) => {
        ms = (250 * quarters + nudge).abs()
        now += ms * 1ms
        station.advance(now)
        for _ in 0..ms { model.tick() }
      }
      :set(quarters, nudge) => {
        station.set_clock(Moment.from_ms(250 * quarters + nudge))
        model.set(250 * quarters + nudge)
      }
      :freeze => expect station.freeze() == model.freeze(model.clock_ms)
      :acknowledge => expect station.acknowledge(first)
    }

    added = List.filled_by(
      station.event_count() - first,
      i => station.event(first + i) else panic("gone"),
    )
    expect added.filter(event => event is :frozen(_, _)) == model.expected
  }
}

table Delay | length: Duration {
  usual     | 1us
  slight    | 300us
  sub_tag   | 900us
  preempted | 30ms
  held_up   | 3.2s
}

const boot = MonotonicTime.distant_past()

// A machine on which time passes before each reading of either clock.
shared type StallingMachine {
  delays: List<Delay> = [],
  elapsed: Duration = 5ms,
  booted: Moment = Moment.epoch(),
}

StallingMachine is Clock {
  fn monotonic_micros(edit self) -> Int {
    @elapsed += (@delays.pop() else Delay.usual).length
    @elapsed.micros()
  }

  fn monotonic(edit self) -> MonotonicTime { boot + @monotonic_micros() * 1us }

  fn now(edit self) -> Moment { @booted + @monotonic_micros() * 1us }
}

test "wherever the machine stalls, each boundary is frozen once, on time, with its own totals" (
  delays: List<Delay>,
) with Clock = StallingMachine {} {
  limits = Limits { ..small_station(1).battery.limits, capacity: 100_000, discharge_rating: 3600 }
  Clock.delays = delays
  began = Clock.monotonic()
  var station = Station.new(Battery.new(limits, 50, began), 1s)
  expect station.execute(permit_for(3600.0))  // a watt-hour each millisecond
  for _ in delays {
    station.advance(Clock.monotonic())
    expect station.freezes_from(1).all(((second, _, _)) => second <= Clock.elapsed.seconds())
  }

  Clock.elapsed = (Clock.elapsed.seconds() + 2) * 1s + 1ms
  station.advance(Clock.monotonic())
  freezes = station.freezes_from(1)
  (first, total, _) = freezes[0]
  expect first == (began - boot).seconds() + 1
  expect 0 <= total - (boot + first * 1s - began).ms() <= 1  // A time tag is no finer than that.
  expect freezes == List.filled_by(
    Clock.elapsed.seconds() + 1 - first,
    i => (first + i, total + 1000 * i, (i + 1) % 32),
  )
}

test "wherever the machine stalls, a step of its clock is still a jump" (delays: List<Delay>)
    with Clock = StallingMachine {} {
  var station = small_station(100, 24h)
  Clock.delays = delays
  Clock.booted += 72h
  station.advance(Clock.monotonic())
  expect station.freezes_from(1) == [(72h.seconds(), 0, 1)]
}
