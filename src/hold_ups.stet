// Notices when the station has been held up. It's awake every 100 ms at least, so a longer gap
// between two such times is a hold-up.
must not panic

// No hold-up of this length or less makes a select suspect, however short the select timeout is.
const harmless = 1s

// The time that's allowed for reading the frames that waited through a hold-up.
const aftermath = 1s

pub data HoldUp { length: Duration, ended: MonotonicTime }

pub type HoldUps {
  pub readonly last_awake: MonotonicTime,
  // The last that wasn't harmless. It outlasted the aftermath of any before it.
  pub readonly latest: HoldUp? = none,
}

pub fn HoldUps.new(now: MonotonicTime) -> HoldUps { HoldUps { last_awake: now } }

pub fn HoldUps.note_awake(edit self, now: MonotonicTime) {
  gap = now - @last_awake
  if gap > harmless { @latest = HoldUp { length: gap, ended: now } }
  @last_awake = max(@last_awake, now)
}

// Whether a frame that's read now may have waited through a hold-up of more than `timeout`.
pub fn HoldUps.may_be_stale(self, timeout: Duration) -> Bool {
  @latest is some(last) and last.length > timeout and @last_awake < last.ended + aftermath
}
