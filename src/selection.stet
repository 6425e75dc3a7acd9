// Select before execute. Each connection owns one Selector, which is the only source of the Permit
// that the battery needs.

// A value as the control room sent it. An execute has to repeat its selection bit for bit.
pub data Setpoint {
  kilowatt_bits: u32,  // a 32-bit float
  qualifier: u8,
}

pub fn Setpoint.kilowatts(self) -> F32 { F32.from_bits(@kilowatt_bits) }

// The value to the nearest watt, or none if it isn't a finite number that an Int can hold.
pub fn Setpoint.watts(self) -> Int? { (F64(@kilowatts()) * 1000.0).round().to_int() }

pub data Selection { setpoint: Setpoint, expires: MonotonicTime }

pub type Selector { pub readonly selection: Selection? = none }

pub check Permit { pub setpoint: Setpoint }

pub fn Selector.new() -> Selector { Selector {} }

pub fn Selector.select(edit self, setpoint: Setpoint, expires: MonotonicTime) {
  @selection = Selection { setpoint, expires }
}

pub fn Selector.clear(edit self) { @selection = none }

pub fn Selector.is_selected(self, now: MonotonicTime) -> Bool {
  @selection is some(selection) and now < selection.expires
}

// An execute uses the selection up, whether or not it matches.
pub fn Selector.execute(edit self, setpoint: Setpoint, now: MonotonicTime) -> Permit? {
  claim (result is not none)
    == (old @selection is some(selection)
      and selection.setpoint == setpoint
      and now < selection.expires)
  claim if result is some(permit) { permit.setpoint == setpoint }
  claim @selection is none

  is_match = @is_selected(now) and @selection?.setpoint == setpoint
  @clear()
  if is_match { Permit { setpoint } } else { none }
}
