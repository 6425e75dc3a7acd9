// What all the connections share: the battery, the clock, the meter, and the events that they make.
// A panic here would end the process, so it's proved that there's none.
must not panic

part station_terms

import tasks
import ./battery { Battery, Totals }
import ./events { Event, EventLog }
import ./hold_ups { HoldUp, HoldUps }
import ./meter { Counter, Freeze, Meter, Period, is_dated }
import ./points { Point, Reading }
import ./selection { Permit, Setpoint, StopCount }
import ./station_clock { StationClock, machine_time_at }

pub const event_added = tasks.Notify.new()

pub shared port Site = Station {
  snapshot,
  allows,
  execute,
  stop_count,
  advance,
  may_be_stale,
  set_clock,
  freeze,
  event,
  event_count,
  first_unacknowledged,
  acknowledge,
}

// More events than an execute, all that the battery then does by itself, and a stop can make.
const reserve = 10_000

pub type Station {
  battery: Battery,
  clock: StationClock,
  meter: Meter,
  events: EventLog,
  hold_ups: HoldUps,
  stops: StopCount = 0,
}
  // There's always room for all that the battery may still do, so the backlog has a limit and the
  // events never run out of numbers.
  claim @most_events() <= @events.acknowledged + @events.capacity + reserve
  claim @most_events() <= events.max_count

  // No freeze has more than has flowed.
  claim @meter.is_behind(@battery.totals)

  // Without a period, only `freeze` makes a freeze.
  claim every method { @meter.period == old @meter.period }
  claim every method except [freeze] {
    if @meter.period is none { @meter.latest == old @meter.latest }
  }

  // The first event announces that the station has started, and no other does.
  claim @events.count > 0
  claim every number in 0..@events.count {
    if @events.get(number) is some(event) { (event is :initialized) == (number == 0) }
  }

  claim every method except [execute] { @battery.setpoint == old @battery.setpoint }
  claim every method { @battery.limits == old @battery.limits }
  claim every method { battery.has_metered(old @battery, @battery) }
  claim every method except [advance, execute] { @battery == old @battery }
  claim every method except [execute] { @stops == old @stops }
  claim every method except [advance] { @hold_ups == old @hold_ups }

  // Only `set_clock` sets the clock.
  claim every method except [set_clock] { @clock.is_set == old @clock.is_set }
  claim every method except [advance, set_clock] { @clock == old @clock }

  // No reading changes without an event, and no event has a reading that's out of date.
  claim every method { has_recorded(old @events, @events, old @battery, @battery) }

  // An event is kept, under the same number, until `acknowledge` marks it.
  claim every method except [acknowledge] { @events.acknowledged == old @events.acknowledged }
  claim every method { has_kept(old @events, @events) }

// The readings and the totals as they stand after the first `event_count` events.
pub data Snapshot { readings: List<Reading>, metered: Freeze, event_count: Size }
  where readings.size == Point.all.size

pub fn Snapshot.value(self, point: Point) -> Int { @readings[Int(point)].value }

pub fn Station.new(battery: Battery, period: Period?, event_capacity: Size = 100_000) -> Station {
  claim result.events.acknowledged == 0

  var log = EventLog.new(event_capacity)
  log.add(:initialized)
  clock = StationClock.new(machine_time_at(battery.as_of), battery.as_of)
  Station {
    battery,
    clock,
    meter: Meter.new(period),
    events: log,
    hold_ups: HoldUps.new(battery.as_of),
  }
}

pub fn Station.snapshot(self) -> Snapshot {
  claim result.event_count == @events.count
  claim result.event_count > 0
  claim result.readings == Point.all.map(point => point.read(@battery))
  claim every point in Point.all { result.value(point) == point.read(@battery).value }
  claim match @meter.latest {
    some(latest) => result.metered == latest
    none => result.metered.totals == @battery.totals and result.metered.number == 0
  }

  Snapshot {
    readings: points.read_all(@battery),
    metered: @meter.read(@battery.totals),
    event_count: @event_count(),
  }
}

pub fn Station.advance(edit self, now: MonotonicTime) {
  // The energy that flows depends on elapsed time alone. So does the clock, if it has been set or
  // the machine's agrees with it about that same instant.
  claim @battery == (old @battery).at(now)
  claim @clock.as_of == max(old @clock.as_of, now)
  claim last machine_time_at(instant) returned _ and instant == @clock.as_of
  claim if @clock.is_set or agrees_with_machine(old @clock) {
    @clock.time == old @clock.time + (@clock.as_of - old @clock.as_of)
  }

  // Then just the boundaries that it reaches are frozen.
  claim if @clock.is_set or agrees_with_machine(old @clock) {
    has_frozen_boundaries(old @events, @events, old @meter, old @battery, old @clock, @clock.time)
  }

  // Each gap of more than 1 s is remembered as a hold-up, until the next.
  spec gap = now - old @hold_ups.last_awake
  claim @hold_ups.last_awake == max(old @hold_ups.last_awake, now)
  claim @hold_ups.latest
    == if gap > 1s { HoldUp { length: gap, ended: now } } else { old @hold_ups.latest }

  @hold_ups.note_awake(now)

  before = @battery
  clock_before = @clock
  @battery.advance(now)
  @clock.advance(now)
  record_boundaries(edit @events, edit @meter, before, clock_before, @clock.time)

  // No boundary's totals are above those of now.
  proof battery.totals_rise(before, min(clock_before.instant_of(@clock.time), now), now)

  from = @clock.time
  @clock.follow(machine_time_at(@clock.as_of))
  record_jump(edit @events, edit @meter, @battery.totals, from, @clock.time)
  record_changes(edit @events, before, @battery, @clock.time)
}

// Whether a select that's read now may have waited past `timeout`. Call `advance` first, which is
// what notices a hold-up.
pub fn Station.may_be_stale(self, timeout: Duration) -> Bool {
  claim result
    == (@hold_ups.latest is some(last)
      and last.length > timeout
      and @hold_ups.last_awake < last.ended + 1s)

  @hold_ups.may_be_stale(timeout)
}

// Call `advance` first, since the clock then reads `time` as of that instant.
pub fn Station.set_clock(edit self, time: Moment) {
  claim @clock.is_set and @clock.time == time and @clock.as_of == old @clock.as_of

  // Only a jump to or past a boundary makes a freeze. Whichever freeze is next is marked if the
  // clock has been moved by more than 1 s.
  spec is_adjusted = old @meter.is_adjusted or (time - old @clock.time).abs() > 1s
  claim if has_room(old @events)
      and (old @meter).due_at_jump(old @clock.time, time) is some(boundary) {
    has_frozen(old @events, @events, @meter, @battery.totals, boundary)
      and @meter.latest?.is_adjusted == is_adjusted
  } else {
    @events.count == old @events.count and @meter.is_adjusted == is_adjusted
  }

  @meter.note_setting(moved_by: time - @clock.time)
  record_jump(edit @events, edit @meter, @battery.totals, @clock.time, time)
  @clock.set(time)
}

// Returns whether a freeze could be made. Call `advance` first, so that it has the totals of now.
pub fn Station.freeze(edit self) -> Bool {
  claim result
    == (old @events.count < old @events.acknowledged + @events.capacity
      and old @events.count <= (1 << 56) - 10_000)
  claim if result {
    has_frozen(old @events, @events, @meter, @battery.totals, @clock.time)
  } else {
    self == old self
  }

  if not has_room(@events) { return false }
  record_freeze(edit @events, edit @meter, @battery.totals, @clock.time)
  true
}

fn has_room(log: EventLog) -> Bool {
  not log.is_backed_up() and log.count <= events.max_count - reserve
}

// Events can't be dropped, so while too many wait, only a stop is allowed. That bounds them, since
// a battery that's left alone reaches a limit and makes no more.
pub fn Station.allows(self, setpoint: Setpoint) -> Bool {
  // What the battery allows is only refused when events are short of room.
  claim if setpoint.watts() is some(watts) and @battery.allows(watts) {
    result or @events.count >= min(@events.acknowledged + @events.capacity, (1 << 56) - 10_000)
  }

  watts = setpoint.watts() else return false
  @battery.allows(watts) and (watts == 0 or has_room(@events))
}

// Returns whether the permit's value became the setpoint. Call `advance` first, so that the time
// until now is counted at the old power.
pub fn Station.execute(edit self, permit: Permit) -> Bool {
  claim result == (old self).allows(permit.setpoint)
  claim if result { permit.setpoint.watts() == @battery.setpoint }
  claim if not result { @battery.setpoint == old @battery.setpoint }
  claim if permit.setpoint.watts() == 0 { result }  // The battery can always be stopped.

  // Each stop is counted, even if the setpoint was already 0, and nothing else is.
  claim @stops == (old @stops + if permit.setpoint.watts() == 0 { 1 } else { 0 }) % (1 << 64)

  before = @battery
  if not @allows(permit.setpoint) or not @battery.execute(permit) { return false }
  if permit.setpoint.is_zero() { @stops = @stops +% 1 }
  record_changes(edit @events, before, @battery, @clock.time)
  true
}

pub fn Station.stop_count(self) -> StopCount {
  claim result == @stops

  @stops
}

fn record_changes(edit log: EventLog, before: Battery, after: Battery, time: Moment) {
  proved require reads_the_same(before, after) or log.count + Point.all.size <= events.max_count
  claim log.count <= old log.count + if reads_the_same(before, after) { 0 } else { Point.all.size }
  claim has_recorded(old log, log, before, after) and has_kept(old log, log)
  claim every number in old log.count..log.count {
    log.get(number) is some(:changed(_, tag)) and tag == time
  }

  for point in Point.all {
    reading = point.read(after)
    if reading != point.read(before) {
      log.add(:changed(reading, time))
      event_added.wake_all()
    }
  }
}

// Freezes each boundary that `clock` reaches as it runs on to `to`, with the totals that `battery`
// has by then.
fn record_boundaries(
  edit log: EventLog,
  edit meter: Meter,
  battery: Battery,
  clock: StationClock,
  to: Moment,
) {
  proved require meter.is_behind(battery.totals)
  claim has_only_frozen(old log, log)
  claim meter.period == old meter.period and if meter.period is none { meter == old meter }
  claim has_frozen_boundaries(old log, log, old meter, battery, clock, to)
  claim meter == old meter
    or (clock.time < to and meter.is_behind(battery.at(clock.instant_of(to)).totals))

  var from = clock.time
  while has_room(log) and meter.first_due(from, to) is some(boundary) {
    invariant has_only_frozen(old log, log)
    invariant (from == clock.time and meter == old meter)
      or (clock.time < from <= to and meter.last_boundary == from)
    invariant has_frozen_boundaries(old log, log, old meter, battery, clock, from)
    invariant meter == old meter or meter.is_behind(battery.at(clock.instant_of(from)).totals)

    record_freeze(edit log, edit meter, battery.at(clock.instant_of(boundary)).totals, boundary)
    meter.note_boundary(boundary)
    from = boundary
  }
}

fn record_jump(edit log: EventLog, edit meter: Meter, totals: Totals, from: Moment, to: Moment) {
  proved require meter.is_behind(totals)
  claim has_only_frozen(old log, log)
  claim if has_room(old log) and (old meter).due_at_jump(from, to) is some(boundary) {
    has_frozen(old log, log, meter, totals, boundary) and meter.last_boundary == boundary
  } else {
    log.count == old log.count and meter == old meter
  }

  if has_room(log) and meter.due_at_jump(from, to) is some(boundary) {
    record_freeze(edit log, edit meter, totals, boundary)
    meter.note_boundary(boundary)
  }
}

fn record_freeze(edit log: EventLog, edit meter: Meter, totals: Totals, time: Moment) {
  proved require has_room(log) and meter.is_behind(totals)
  claim has_frozen(old log, log, meter, totals, time)
  claim meter.latest?.number == ((old meter.latest?.number else 0) + 1) % 32
  claim meter.latest?.previous == (old meter.latest?.totals else Totals {})
  claim meter.latest?.is_adjusted == old meter.is_adjusted and not meter.is_adjusted

  made = meter.freeze(totals)
  for counter in Counter.all { log.add(:frozen(made.count(counter), time)) }
  event_added.wake_all()
}

// Returns none if the event has been acknowledged, and so many have followed that it's gone.
pub fn Station.event(self, number: Size) -> Event? {
  claim result == @events.get(number)
  claim if @events.acknowledged <= number < @events.count { result is not none }
  claim if result is some(event) { (event is :initialized) == (number == 0) }

  @events.get(number)
}

pub fn Station.event_count(self) -> Size { @events.count }

pub fn Station.first_unacknowledged(self) -> Size {
  claim result == @events.acknowledged

  @events.acknowledged
}

// Marks the first `count` events. If there haven't been so many, it returns false and marks none,
// so that the caller's bug ends its own connection and not the process.
pub fn Station.acknowledge(edit self, count: Size) -> Bool {
  claim result == (count <= @events.count) and @events.count == old @events.count
  claim @events.acknowledged == max(old @events.acknowledged, if result { count } else { 0 })

  if count > @events.count { return false }
  @events.acknowledge(count)
  true
}
