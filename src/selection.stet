// Select before execute. Each connection owns one Selector, which is the only source of the Permit
// that the battery needs.

// A value as the control room sent it. An execute has to repeat its selection bit for bit.
pub data Setpoint {
  kilowatt_bits: u32,  // a 32-bit float
  qualifier: u8,
}

pub fn Setpoint.kilowatts(self) -> F32 { F32.from_bits(@kilowatt_bits) }

// The value to the nearest watt, or none if it isn't a finite number that an Int can hold.
pub fn Setpoint.watts(self) -> Int? { (F64(@kilowatts()) * 1000.0).round().to_int() }

pub fn Setpoint.is_zero(self) -> Bool { @watts() == 0 }

// A stop is an accepted execute that rounds to 0 W, and this counts those of every connection. It's
// only compared, to tell whether there has been a stop since, so it may wrap.
pub type StopCount = u64

pub data Selection { setpoint: Setpoint, expires: MonotonicTime, stops: StopCount }

pub type Selector { pub readonly selection: Selection? = none }

pub check Permit { pub setpoint: Setpoint }

pub fn Selector.new() -> Selector { Selector {} }

pub fn Selector.select(edit self, setpoint: Setpoint, expires: MonotonicTime, stops: StopCount) {
  @selection = Selection { setpoint, expires, stops }
}

pub fn Selector.clear(edit self) { @selection = none }

// A stop ends a selection of any other power, as if that had expired.
pub fn Selector.is_selected(self, now: MonotonicTime, stops: StopCount) -> Bool {
  selection = @selection else return false
  now < selection.expires and (selection.stops == stops or selection.setpoint.is_zero())
}

// An execute uses the selection up, whether or not it matches.
pub fn Selector.execute(
  edit self,
  setpoint: Setpoint,
  now: MonotonicTime,
  stops: StopCount,
) -> Permit? {
  claim (result is not none)
    == (old @selection is some(selection)
      and selection.setpoint == setpoint
      and now < selection.expires
      and (selection.stops == stops or setpoint.watts() == 0))
  claim if result is some(permit) { permit.setpoint == setpoint }
  claim @selection is none

  is_match = @is_selected(now, stops) and @selection?.setpoint == setpoint
  @clear()
  if is_match { Permit { setpoint } } else { none }
}
