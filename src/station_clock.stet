// The station's clock, which gives the time tags. It's the machine's until it's first set, and then
// runs on by elapsed time alone. No timer and no flow of energy goes by it.
must not panic

// It reads `time` at the instant `as_of`.
pub type StationClock {
  pub readonly time: Moment,
  pub readonly as_of: MonotonicTime,
  pub readonly is_set: Bool = false,
}

pub fn StationClock.new(machine_time: Moment, now: MonotonicTime) -> StationClock {
  StationClock { time: machine_time, as_of: now }
}

// When it will read `time`, if it's left alone.
pub fn StationClock.instant_of(self, time: Moment) -> MonotonicTime { @as_of + (time - @time) }

pub fn StationClock.advance(edit self, now: MonotonicTime) {
  if now <= @as_of { return }
  @time += now - @as_of
  @as_of = now
}

pub fn StationClock.set(edit self, time: Moment) {
  @time = time
  @is_set = true
}

// Takes up a step of the machine's clock. The machine's two clocks are never read at quite the same
// instant, so a difference that's finer than a time tag is no step.
pub fn StationClock.follow(edit self, machine_time: Moment) {
  if not @is_set and (machine_time - @time).abs() >= 1ms { @time = machine_time }
}
