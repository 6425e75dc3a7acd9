fn numbered(value: Int) -> Event { :changed(Reading { point: :power, value }, Moment.epoch()) }

// A log whose `count` events have all been acknowledged, and are gone.
pub fn log_after(count: Size) -> EventLog { EventLog { capacity: 100, count, acknowledged: count } }

test "only an acknowledged event makes room for a new one" {
  var log = EventLog.new(3)
  for number in 0..4 {
    expect log.is_backed_up() == (number >= 3)
    log.add(numbered(number))
  }

  expect log.get(0) == numbered(0)
  log.acknowledge(2)
  log.acknowledge(1)  // A slower connection catches up.
  expect not log.is_backed_up() and log.get(0) == numbered(0)

  for number in 4..7 { log.add(numbered(number)) }
  expect log.get(1) is none and log.get(7) is none
  for number in 2..7 { expect log.get(number) == numbered(number) }
}
