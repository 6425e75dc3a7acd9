// Values for the tests that call a module directly.
import ../battery { Battery, Limits }
import ../meter { Period }
import ../station { Station }

pub fn small_station(event_capacity: Size, period: Period? = none) -> Station {
  limits = Limits {
    capacity: 1,
    charge_rating: 100,
    discharge_rating: 100,
    min_charge: 40,
    max_charge: 60,
    alarm_margin: 5,
  }

  Station.new(Battery.new(limits, 50, Clock.monotonic()), period, event_capacity)
}
