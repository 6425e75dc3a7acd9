import server/scenarios { wait }
import ./testing/clients { Client }
import ./testing/samples { at, permit_for }
import ./testing/scenes { with_client, with_server }
import ./testing/wire { describe, execute, read_point, select }

const limits = Limits {
  capacity: 1000,
  charge_rating: 400,
  discharge_rating: 500,
  min_charge: 10,
  max_charge: 90,
  alarm_margin: 5,
}

test "each direction has its own rating" {
  var battery = Battery.new(limits, 50, at(0s))
  expect battery.execute(permit_for(500.0)) and battery.execute(permit_for(-400.0))
  expect not battery.execute(permit_for(each(500.001, -400.001, F32.nan())))
  expect battery.power() == -400_000
}

test "a discharge raises the alarm, and stops at the lower limit" {
  var battery = Battery.new(limits, 50, at(0s))
  expect battery.execute(permit_for(100.0))
  battery.advance(at(209m))
  expect battery.charge_permille() == 152 and not battery.is_low()
  battery.advance(at(210m))
  expect battery.is_low() and not battery.is_empty() and battery.power() == 100_000
  battery.advance(at(5h))
  expect battery.charge_permille() == 100 and battery.is_empty()
  expect battery.power() == 0 and battery.setpoint == 100_000
  expect not battery.execute(permit_for(1.0)) and battery.execute(permit_for(-1.0))
}

test "a charge raises the alarm, and stops at the upper limit" {
  var battery = Battery.new(limits, 84, at(0s))
  expect battery.execute(permit_for(-100.0)) and not battery.is_high()
  battery.advance(at(6m))
  expect battery.is_high() and not battery.is_full()
  battery.advance(at(36m))
  expect battery.is_full() and battery.power() == 0
  expect not battery.execute(permit_for(-1.0)) and battery.execute(permit_for(0.0))
}

test "the charge doesn't depend on how often it's advanced" (steps: [u32]) {
  var often = Battery.new(limits, 50, at(0s)), elapsed = 0s
  expect often.execute(permit_for(each(-333.3, 0.007)))
  var once = copy often
  for micros in steps {
    elapsed += Int(micros) * 1us
    often.advance(at(elapsed))
  }

  once.advance(at(elapsed))
  expect often.energy == once.energy and often.totals == once.totals
}

test "the largest battery can run for a thousand years" {
  largest = Limits { ..limits, capacity: 100_000_000, charge_rating: 10_000_000 }
  var battery = Battery.new(largest, 10, at(0s))
  expect battery.execute(permit_for(-1e7))
  battery.advance(at(24h * 365_000))
  expect battery.charge_permille() == 900
}

test "each total counts what has flowed its way, and stops with the flow at a limit" {
  var battery = Battery.new(limits, 50, at(0s))
  expect battery.execute(permit_for(0.001))
  battery.advance(at(7ms))
  expect battery.totals == Totals { charged: 0, discharged: 7 }
  expect battery.execute(permit_for(-400.0))
  battery.advance(at(5h))
  expect battery.totals == Totals { charged: 400 * millijoules_per_kwh + 7, discharged: 7 }
}

test "the totals keep counting past 64 bits" {
  largest = Limits {
    ..limits,
    capacity: 100_000_000,
    charge_rating: 10_000_000,
    discharge_rating: 10_000_000,
  }

  var battery = Battery.new(largest, 10, at(0s))
  for day in 1..=200 {
    expect battery.execute(permit_for(if day % 2 == 1 { -1e7 } else { 1e7 }))
    battery.advance(at(day * 24h))
  }

  cycled = 100 * i128(80_000_000 * millijoules_per_kwh)
  expect battery.totals == Totals { charged: cycled, discharged: cycled }
}

// The rest run the real main on a simulated network and clock.

test "a value past the rating, or that isn't a number, can't be selected or executed"
    with scenarios {
  with_server("--max-charge-kw 200 --max-discharge-kw 300", () => {
    value: F32 = each(300.01, -200.01, F32.nan(), F32.infinity(), F32.min_value())
    var client = Client.start("a")
    expect client.command([select(value), execute(value)]) == ["refused", "refused"]
    expect client.command([select(300.0), select(-200.0)]) == ["confirmed", "confirmed"]
  })
}

test "a value is rounded to a watt before it's compared with the rating" with scenarios {
  with_client("--max-charge-kw 0", client => {
    expect client.command([select(500.001), select(-0.001)]) == ["refused", "refused"]
    for (value, rounded) in [(F32(500.0004), "500"), (F32(-0.0004), "0")] {
      expect client.command([select(value), execute(value)])
        == ["confirmed", "confirmed", "finished"]
      expect client.ask([read_point(2003)]) == ["value 2003={rounded}"]
    }
  })
}

test "an execute is refused if the battery has emptied since the selection" with scenarios {
  with_server("--capacity-kwh 1 --k 500", () => {
    var client = Client.start("a")
    expect client.command([select(360.0), execute(360.0), select(5.0)]).last() == "confirmed"
    wait(4s)
    expect client.command([execute(5.0), select(5.0)]) == ["refused", "refused"]
    expect client.measurements() == "2001=10 2002=0 2003=360"
    expect client.command([select(-5.0), execute(-5.0)]).last() == "finished"
  })
}

test "a charge stops at the upper limit that the user gave" with scenarios {
  with_server("--capacity-kwh 1 --k 500 --max-percent 70 --alarm-margin 1", () => {
    var client = Client.start("a")
    expect client.ask([select(-360.0), execute(-360.0)]).has("setpoint finished")
    expect client.listen(5s).map(describe).last_items(6) == [
      "event 1004=1",
      "event 2001=69.1",  // It gains 1% between readings.
      "event 1001=0",
      "event 1006=1",
      "event 2001=70",
      "event 2002=0",
    ]
    expect client.command([select(-1.0), select(1.0)]) == ["refused", "confirmed"]
  })
}
