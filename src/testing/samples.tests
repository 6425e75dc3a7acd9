// Values for the tests that call a module directly.
import ../battery { Battery, Limits }
import ../meter { Period }
import ../selection { Permit, Selector, Setpoint }
import ../station { Station }

pub fn at(elapsed: Duration) -> MonotonicTime { MonotonicTime.distant_past() + elapsed }

pub fn setpoint_of(kilowatts: F32) -> Setpoint {
  Setpoint { kilowatt_bits: kilowatts.bits(), qualifier: 0 }
}

// Only a select and its execute can make a permit.
pub fn permit_for(kilowatts: F32) -> Permit {
  var selector = Selector.new()
  selector.select(setpoint_of(kilowatts), at(1s), stops: 0)
  selector.execute(setpoint_of(kilowatts), at(0s), stops: 0) else panic("it was selected")
}

pub fn small_station(event_capacity: Size, period: Period? = none) -> Station {
  limits = Limits {
    capacity: 1,
    charge_rating: 100,
    discharge_rating: 100,
    min_charge: 40,
    max_charge: 60,
    alarm_margin: 5,
  }

  Station.new(Battery.new(limits, 50, Clock.monotonic()), period, event_capacity)
}
