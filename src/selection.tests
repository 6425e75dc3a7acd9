fn kilowatts(value: F32) -> Setpoint { Setpoint { kilowatt_bits: value.bits(), qualifier: 0 } }

expect kilowatts(-250.0).watts() == -250_000
expect kilowatts(0.1).watts() == 100
expect kilowatts(0.0004).watts() == 0
expect kilowatts(F32.nan()).watts() is none
expect kilowatts(F32.infinity()).watts() is none
expect kilowatts(F32.max_value()).watts() is none

test "a selection is good for one execute, until the instant that it expires" {
  start = MonotonicTime.distant_past()
  var selector = Selector.new()
  selector.select(kilowatts(5.0), start + 10s)
  expect selector.execute(kilowatts(5.0), start + 9.999s) is not none
  expect selector.execute(kilowatts(5.0), start + 9.999s) is none

  selector.select(kilowatts(5.0), start + 10s)
  expect selector.execute(kilowatts(5.0), start + 10s) is none
}
