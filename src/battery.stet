// The simulated battery. It has no losses, and follows its setpoint at once until its charge
// reaches a limit. Positive power discharges it, and negative power charges it.
must only panic explicitly

import ./selection { Permit }

// A watt for a millisecond is a millijoule, so the charge is always exact.
const millijoules_per_kwh = 3_600_000_000

// These two bounds are far above any real site's, and keep the energy within 64 bits.
pub type Kilowatts = Int where 0 <= it <= 10_000_000
pub type KilowattHours = Int where 1 <= it <= 100_000_000
pub type Percent = Int where 0 <= it <= 100

pub data Limits {
  capacity: KilowattHours,
  charge_rating: Kilowatts,
  discharge_rating: Kilowatts,
  min_charge: Percent,
  max_charge: Percent,
  alarm_margin: Percent,
} where min_charge < max_charge

fn Limits.energy_at(self, percent: Int) -> Int {
  require -100 <= percent <= 200

  @capacity * (millijoules_per_kwh / 100) * percent
}

// The largest battery's totals could fill 64 bits in three weeks.
pub type Millijoules = i128 where it >= 0

// The energy that has flowed each way.
pub data Totals { charged: Millijoules = 0, discharged: Millijoules = 0 }

pub spec fn Totals.is_at_most(self, later: Totals) -> Bool {
  @charged <= later.charged and @discharged <= later.discharged
}

pub type Battery {
  pub readonly limits: Limits,
  pub readonly energy: Int,        // in millijoules
  pub readonly setpoint: Int = 0,  // in watts
  pub readonly totals: Totals = Totals {},
  pub readonly as_of: MonotonicTime,
}
  claim @limits.energy_at(@limits.min_charge) <= @energy <= @limits.energy_at(@limits.max_charge)
  claim -1000 * @limits.charge_rating <= @setpoint <= 1000 * @limits.discharge_rating
  claim every method except [execute] { @setpoint == old @setpoint }
  claim every method { @limits == old @limits }
  claim every method { has_metered(old self, self) }

  // No more has flowed than the largest rating allows in the time, so the totals can't overflow.
  claim @totals.charged + @totals.discharged
    <= 10_000_000 * (@as_of - MonotonicTime.distant_past()).micros()

// The totals account for exactly the change in what the battery holds. Neither has fallen, and only
// one has risen.
pub spec fn has_metered(before: Battery, after: Battery) -> Bool {
  charged = after.totals.charged - before.totals.charged
  discharged = after.totals.discharged - before.totals.discharged
  charged - discharged == after.energy - before.energy and min(charged, discharged) == 0
}

pub fn Battery.new(limits: Limits, charge: Percent, now: MonotonicTime) -> Battery {
  require limits.min_charge <= charge <= limits.max_charge
  claim result.totals.charged == 0 and result.totals.discharged == 0

  Battery { limits, energy: limits.energy_at(charge), as_of: now }
}

pub fn Battery.is_empty(self) -> Bool { @energy <= @limits.energy_at(@limits.min_charge) }

pub fn Battery.is_full(self) -> Bool { @energy >= @limits.energy_at(@limits.max_charge) }

pub fn Battery.is_low(self) -> Bool {
  @energy <= @limits.energy_at(@limits.min_charge + @limits.alarm_margin)
}

pub fn Battery.is_high(self) -> Bool {
  @energy >= @limits.energy_at(@limits.max_charge - @limits.alarm_margin)
}

// The state of charge, to the nearest tenth of a percent.
pub fn Battery.charge_permille(self) -> Int {
  claim 0 <= result <= 1000

  step = @limits.capacity * (millijoules_per_kwh / 1000)
  (@energy + step / 2) / step
}

// Whether the rating and the charge allow this power now.
pub fn Battery.allows(self, watts: Int) -> Bool {
  claim if watts == 0 { result }
  claim if watts != 0 {
    limit_percent = if watts > 0 { @limits.min_charge } else { @limits.max_charge }
    result
      == (-1000 * @limits.charge_rating <= watts <= 1000 * @limits.discharge_rating
        and 100 * @energy != limit_percent * @limits.capacity * 3_600_000_000)
  }

  if watts > 0 {
    return watts <= 1000 * @limits.discharge_rating and not @is_empty()
  }

  if watts < 0 {
    return watts >= -1000 * @limits.charge_rating and not @is_full()
  }

  true
}

// The power that's flowing, in watts.
pub fn Battery.power(self) -> Int {
  claim result == @setpoint or result == 0

  // Nothing is drawn from an empty battery, or pushed into a full one.
  claim if result > 0 {
    100 * @energy > @limits.min_charge * @limits.capacity * 3_600_000_000
  }

  claim if result < 0 {
    100 * @energy < @limits.max_charge * @limits.capacity * 3_600_000_000
  }

  if @allows(@setpoint) { @setpoint } else { 0 }
}

// Takes the permit's value as the setpoint, if the rating and the charge allow it.
pub fn Battery.execute(edit self, permit: Permit) -> Bool {
  claim result == (permit.setpoint.watts() is some(watts) and (old self).allows(watts))
  claim if result { permit.setpoint.watts() == @setpoint } else { @setpoint == old @setpoint }
  claim if result { @power() == @setpoint }

  watts = permit.setpoint.watts() else return false
  if not @allows(watts) { return false }
  @setpoint = watts
  true
}

// Lets the power flow until `now`. Part of a millisecond is left for the next call.
pub fn Battery.advance(edit self, now: MonotonicTime) {
  // Time alone changes the power only by stopping it at a limit.
  claim @power() == (old self).power() or (@power() == 0 and (@is_empty() or @is_full()))

  // The charge only moves the way that the setpoint drives it.
  claim if @setpoint >= 0 {
    @energy <= old @energy and @charge_permille() <= (old self).charge_permille()
  }

  claim if @setpoint <= 0 {
    @energy >= old @energy and @charge_permille() >= (old self).charge_permille()
  }

  elapsed_ms = (now - @as_of).ms()
  if elapsed_ms <= 0 { return }
  @as_of += Duration.from_ms(elapsed_ms)

  // The flow stops at a limit.
  unlimited = i128(@energy) - i128(@setpoint) * i128(elapsed_ms)
  lowest = i128(@limits.energy_at(@limits.min_charge))
  highest = i128(@limits.energy_at(@limits.max_charge))
  reached = Int(max(lowest, min(unlimited, highest)))
  if reached > @energy {
    @totals.charged += i128(reached - @energy)
  } else {
    @totals.discharged += i128(@energy - reached)
  }

  @energy = reached
}

// The battery as it will be at `instant`, if it's left alone.
pub fn Battery.at(self, instant: MonotonicTime) -> Battery {
  var later = copy self
  later.advance(instant)
  later
}

pub proof fn totals_rise(battery: Battery, earlier: MonotonicTime, later: MonotonicTime) {
  require earlier <= later
  claim battery.at(earlier).totals.is_at_most(battery.at(later).totals)
}
