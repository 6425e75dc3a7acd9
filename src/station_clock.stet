// The station's clock, which gives the time tags. It's the machine's until it's first set, and then
// runs on by elapsed time alone. No timer and no flow of energy goes by it.
must not panic

// A difference from the machine's clock that's finer than a time tag is no step.
const least_step = 1ms

// It reads `time` at the instant `as_of`.
pub type StationClock {
  pub readonly time: Moment,
  pub readonly as_of: MonotonicTime,
  pub readonly is_set: Bool = false,
}

pub fn StationClock.new(machine_time: Moment, now: MonotonicTime) -> StationClock {
  StationClock { time: machine_time, as_of: now }
}

// When it will read `time`, if it's left alone.
pub fn StationClock.instant_of(self, time: Moment) -> MonotonicTime { @as_of + (time - @time) }

pub fn StationClock.advance(edit self, now: MonotonicTime) {
  if now <= @as_of { return }
  @time += now - @as_of
  @as_of = now
}

pub fn StationClock.set(edit self, time: Moment) {
  @time = time
  @is_set = true
}

// Takes up a step of the machine's clock, which read `machine_time` at the instant `as_of`.
pub fn StationClock.follow(edit self, machine_time: Moment) {
  if not @is_set and (machine_time - @time).abs() >= least_step { @time = machine_time }
}

// What the machine's clock, as it's now set, read at the past `instant`. The answer is never ahead,
// and is behind by too little to be taken for a step.
pub fn machine_time_at(instant: MonotonicTime) -> Moment {
  // The station can be held up between any two readings, and then it takes them again.
  var earliest = instant
  loop {
    time = Clock.now()
    latest = Clock.monotonic()
    if latest - earliest < least_step / 2 { return time - (latest - instant) }
    earliest = latest
  }
}
