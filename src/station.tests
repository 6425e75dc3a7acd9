import ./battery { Limits }
import ./selection { Selector }

const start = MonotonicTime.distant_past()

pub fn small_station(event_capacity: Size, period: Period? = none) -> Station {
  limits = Limits {
    capacity: 1,
    charge_rating: 100,
    discharge_rating: 100,
    min_charge: 40,
    max_charge: 60,
    alarm_margin: 5,
  }

  Station.new(Battery.new(limits, 50, start), period, event_capacity)
}

fn Station.command(edit self, kilowatts: F32) -> Bool {
  setpoint = Setpoint { kilowatt_bits: kilowatts.bits(), qualifier: 0 }
  var selector = Selector.new()
  selector.select(setpoint, start + 1s)
  @execute(selector.execute(setpoint, start) else panic("it was selected"))
}

fn Station.changes_from(self, first: Size) -> Text {
  List
    .filled_by(@event_count() - first, i => {
      some(:changed(reading, _)) = @event(first + i) else panic("it's gone, or isn't a change")
      "{reading.point.name}={reading.value}"
    })
    .join(" ")
}

test "each reading that changes makes one event" {
  var station = small_station(100)
  expect station.command(36.0) and station.command(36.0)
  expect station.changes_from(1) == "discharging=1 power=36000 setpoint=36000"
  station.advance(start + 10ms)
  station.advance(start + 1s)
  expect station.changes_from(4) == "charge=49000"
  station.advance(start + 1h)
  station.advance(start + 2h)
  expect station.changes_from(5) == "discharging=0 charge_low=1 empty=1 charge=40000 power=0"
}

test "while too many events wait, the battery can only be stopped" {
  var station = small_station(4)  // The end of initialization counts too.
  expect station.command(36.0)
  expect not station.command(20.0) and station.command(0.0)
  expect station.acknowledge(5) and station.command(20.0)
}

test "while too many events wait, no freeze is made, and its number and flag wait for the next" {
  var station = small_station(4)
  expect station.command(36.0)
  station.set_clock(Moment.epoch())
  expect not station.freeze() and station.event_count() == 4
  expect station.acknowledge(1) and station.freeze() and station.event_count() == 6
  expect station.event(4) is some(:frozen(count, _)) and count.number == 1 and count.is_adjusted
}

// Each new freeze's time tag in seconds from 1970, its discharged total, and its number.
fn Station.freezes_from(self, first: Size) -> List<(Int, Int, Int)> {
  List.filled_by(@event_count() - first, i => @event(first + i)).filter_map(found => {
    some(:frozen(count, tag)) = found else return none
    if count.counter is :charged { none } else { (tag.seconds(), count.watt_hours, count.number) }
  })
}

test "a station that was held up freezes each boundary with that instant's totals" {
  var station = small_station(100, 3s)
  station.set_clock(Moment.epoch() + 500ms)
  expect station.command(36.0)
  station.advance(start + 14.5s)
  expect station.freezes_from(1) == [(3, 25, 1), (6, 55, 2), (9, 85, 3), (12, 100, 4), (15, 100, 5)]
}

test "a boundary that passes while too many events wait is never made up" {
  var station = small_station(7, 1s)
  station.set_clock(Moment.epoch())
  expect station.command(3.6)
  station.advance(start + 5s)
  station.set_clock(Moment.epoch() + 60s)
  expect station.freezes_from(1) == [(1, 1, 1), (2, 2, 2)]

  waiting = station.event_count()
  expect station.acknowledge(waiting)
  station.advance(start + 6s)
  expect station.freezes_from(waiting) == [(61, 6, 3)]
}

test "the boundary that was last frozen comes again only after another" {
  var station = small_station(100, 10s)
  for seconds in [0, 20, 5, 25] { station.set_clock(Moment.from_seconds(seconds)) }
  expect station.freeze()
  station.set_clock(Moment.from_seconds(19))
  station.advance(start + 2s)
  expect station.freezes_from(1) == [(20, 0, 1), (25, 0, 2)]

  station.set_clock(Moment.from_seconds(9))
  station.advance(start + 13s)
  expect station.freezes_from(5) == [(10, 0, 3), (20, 0, 4)]
}

test "an event that hasn't happened can't be acknowledged, and the station carries on" {
  var station = small_station(100)
  expect station.command(36.0) and station.event_count() == 4
  expect not station.acknowledge(5) and station.first_unacknowledged() == 0
  expect station.acknowledge(4) and station.first_unacknowledged() == 4
}

test "as the events run out of numbers, the battery can still run down and be stopped" {
  last_count = events.max_count - reserve
  var station = Station { ..small_station(100), events: events.log_after(last_count) }
  expect station.command(36.0) and not station.command(20.0) and not station.freeze()
  for tenths in 0..=100 { station.advance(start + tenths * 100ms) }
  expect station.command(0.0)
  expect station.changes_from(station.event_count() - 3) == "charge=40000 power=0 setpoint=0"
  expect station.event_count() == last_count + 108
}
