// The terms that the station's claims use. None of this is built.
part of station

// The most events that there can be until the next execute that isn't a stop.
spec fn Station.most_events(self) -> Int {
  @events.count + Point.all.size * points.changes_left(@battery)
}

// Each reading that changed has a new event, and each new event but a freeze's has the new reading.
spec fn has_recorded(was: EventLog, log: EventLog, before: Battery, after: Battery) -> Bool {
  has_each_change = every point in Point.all {
    if point.read(after) != point.read(before) {
      any number in was.count..log.count {
        log.get(number) is some(:changed(reading, _)) and reading == point.read(after)
      }
    }
  }

  was.count <= log.count and has_each_change and every number in was.count..log.count {
    log.get(number) is some(:frozen(_, _))
      or (log.get(number) is some(:changed(reading, _)) and reading == reading.point.read(after))
  }
}

spec fn has_kept(was: EventLog, log: EventLog) -> Bool {
  every number in 0..was.count {
    if log.get(number) is none {
      number < log.acknowledged
    } else {
      log.get(number) == was.get(number)
    }
  }
}

spec fn reads_the_same(before: Battery, after: Battery) -> Bool {
  every point in Point.all { point.read(before) == point.read(after) }
}

// All that's new is freezes, and they were made while there was room.
spec fn has_only_frozen(was: EventLog, log: EventLog) -> Bool {
  has_kept(was, log)
    and log.acknowledged == was.acknowledged
    and log.capacity == was.capacity
    and was.count <= log.count
    and (log.count == was.count
      or log.count <= min(log.acknowledged + log.capacity + 1, events.max_count - reserve + 2))
    and every number in was.count..log.count { log.get(number) is some(:frozen(_, _)) }
}

// The machine's clock was last found within 1 ms of what `clock` runs on to by that instant.
spec fn agrees_with_machine(clock: StationClock) -> Bool {
  last machine_time_at(instant) returned time
    and (time - (clock.time + (instant - clock.as_of))).abs() < 1ms
}

// As `clock` ran on to `to`, each new freeze was of a boundary that it reached, with the totals of
// that instant. Unless events ran short of room, no boundary that was due was left out.
spec fn has_frozen_boundaries(
  was: EventLog,
  log: EventLog,
  meter: Meter,
  battery: Battery,
  clock: StationClock,
  to: Moment,
) -> Bool {
  is_each_right = every number in was.count..log.count {
    log.get(number) is some(:changed(_, _))
      or is_of_boundary(log.get(number), meter, battery, clock, to)
  }

  is_none_missed = every boundary: Moment {
    if meter.is_due(boundary, clock.time, to) { is_tagged(was, log, boundary) }
  }

  if is_dated(clock.time) and is_dated(to) {
    is_each_right and (is_none_missed or not has_room(log))
  } else {
    true
  }
}

spec fn is_of_boundary(
  event: Event?,
  meter: Meter,
  battery: Battery,
  clock: StationClock,
  to: Moment,
) -> Bool {
  some(:frozen(count, tag)) = event else return false
  totals = battery.at(clock.as_of + (tag - clock.time)).totals
  total = if count.counter is :charged { totals.charged } else { totals.discharged }
  meter.is_boundary(tag)
    and clock.time < tag <= to
    and count.watt_hours == total / 3_600_000 % (1 << 31)
}

spec fn is_tagged(was: EventLog, log: EventLog, time: Moment) -> Bool {
  any number in was.count..log.count { log.get(number) is some(:frozen(_, tag)) and tag == time }
}

// The meter's latest freeze is of these totals, and its two events are all that's new.
spec fn has_frozen(
  was: EventLog,
  log: EventLog,
  meter: Meter,
  totals: Totals,
  time: Moment,
) -> Bool {
  meter.latest is some(made)
    and made.totals == totals
    and log.count == was.count + 2
    and log.get(was.count) == :frozen(made.count(:charged), time)
    and log.get(was.count + 1) == :frozen(made.count(:discharged), time)
}
