import time
import server/scenarios { move_clock, wait }
import ./frame { Frame }
import ./testing/clients { Client }
import ./testing/scenes { with_client, with_fresh_server, with_server }
import ./testing/wire {
  describe, execute, freeze, hex, in_june, messages, read_totals, select, synchronize, time_tags,
}

with scenarios

fn charged(millijoules: Millijoules) -> Totals { Totals { charged: millijoules } }

test "a total is rounded down, and its fraction carries on" {
  var meter = Meter.new()
  for (millijoules, watt_hours) in [(3_599_999, 0), (3_600_000, 1), (7_199_999, 1)] {
    expect meter.freeze(charged(millijoules)).count(:charged).watt_hours == watt_hours
  }
}

test "a total has the carry bit just when it has wrapped, even if it's no lower" {
  var meter = Meter.new()
  for (whole, sent, has_carry) in [
    ((1 << 31) - 1, (1 << 31) - 1, false),
    (1 << 31, 0, true),
    (1 << 31, 0, false),
    ((3 << 31) + 5, 5, true),
  ] {
    made = meter.freeze(charged(i128(whole) * 3_600_000))
    expect made.count(:charged).watt_hours == sent and made.count(:charged).has_carry == has_carry
    expect not made.count(:discharged).has_carry
  }
}

test "freezes are numbered from 1, modulo 32" {
  var meter = Meter.new()
  for count in 1..=65 { expect meter.freeze(Totals {}).number == count % 32 }
}

test "only the first freeze after a setting of more than 1 s is adjusted" {
  (moved_by, is_adjusted) = each((1s, false), (-1s, false), (1.001s, true), (-1.001s, true))
  var meter = Meter.new()
  meter.note_setting(moved_by)
  meter.note_setting(0s)
  expect meter.freeze(Totals {}).is_adjusted == is_adjusted
  expect not meter.freeze(Totals {}).is_adjusted
}

// The rest run the real main on a simulated network and clock.

// Commands a freeze, and describes its two events.
fn frozen(edit client: Client) -> List<Text> {
  _ = client.drain()
  lines = client.ask([freeze])
  expect lines[..2] == ["counters confirmed", "counters finished"]
  lines[2..].map(line => "{line.trim_prefix("frozen ")}")
}

fn run_until(edit client: Client, kilowatts: F32, alarm: Str) {
  lines = client.ask([select(kilowatts), execute(kilowatts)])
  wait(1s)
  expect (lines + client.drain()).has(alarm)
}

test "a freeze is tagged by the clock, wakes every connection, and leaves a selection alone" {
  with_server("", () => {
    var client = Client.start("a"), watcher = Client.start("b")
    noon = in_june("12:00:00")
    expect client.ask([select(1.0), synchronize(noon), freeze]).size == 6
    frames = watcher.listen(10ms)
    expect frames.map(describe) == ["frozen 4001=0/41", "frozen 4002=0/41"]
    expect time_tags(frames) == [noon, noon]
    expect client.command([execute(1.0)]) == ["confirmed", "finished"]
  })
}

test "a read of the totals gives the running ones until there's a freeze, and then the latest" {
  with_server("--capacity-kwh 1 --max-charge-kw 5000 --max-discharge-kw 5000", () => {
    var client = Client.start("a")
    run_until(edit client, 5000.0, "event 1005=1")
    run_until(edit client, -5000.0, "event 1006=1")
    expect messages(client.submit([hex("65 01 06 00 01 00 00 00 00 05")])) == [
      hex("65 01 07 00 01 00 00 00 00 05"),
      hex("0f 02 25 00 01 00 a1 0f 00 20 03 00 00 00 a2 0f 00 90 01 00 00 00"),
      hex("65 01 0a 00 01 00 00 00 00 05"),
    ]
    expect frozen(edit client) == ["4001=800/01", "4002=400/01"]

    run_until(edit client, 5000.0, "event 1005=1")
    expect client.ask([read_totals])[1] == "totals 4001=800/01 4002=400/01"
    expect frozen(edit client) == ["4001=800/02", "4002=1200/02"]
  })
}

test "only the control room commands a freeze, but any client may read the totals" {
  with_fresh_server("--control-room 10.0.0.1", () => {
    var laptop = Client.start("a")
    expect laptop.ask([freeze]) == ["counters refused"]
    expect laptop.ask([read_totals])
      == ["counters confirmed", "totals 4001=0/00 4002=0/00", "counters finished"]
  })
}

test "a total wraps at 2^31 watt-hours" {
  // This battery gives 3 GWh in 18 minutes, and is then empty.
  with_server("--capacity-kwh 100000000 --max-discharge-kw 10000000 --min-percent 47", () => {
    var client = Client.start("a")
    expect client.command([select(1e7), execute(1e7)]).last() == "finished"
    scenarios.close("a")
    wait(17m + 50s)

    client = Client.start("b")
    expect not client.backlog.has("event 1005=1") and not client.drain().has("event 1005=1")
    expect client.listen(12s).map(describe).has("event 1005=1")
    expect frozen(edit client) == ["4001=0/01", "4002=852516352/21"]
    expect client.ask([read_totals])[1] == "totals 4001=0/01 4002=852516352/21"
    expect frozen(edit client) == ["4001=0/02", "4002=852516352/02"]
  })
}

// Describes each frozen total, after the time of day in its tag.
fn tagged(frames: [Frame]) -> List<Text> {
  found = frames.filter(received => describe(received).starts_with("frozen"))
  tags = time_tags(found)
  List.filled_by(found.size, i => {
    "{time.format_ms(tags[i])[11..23]} {describe(found[i]).trim_prefix("frozen ")}"
  })
}

test "settings of less than 1 s each add up with no adjusted bit" {
  with_client("", client => {
    noon = in_june("12:00:00")
    expect tagged(client.submit([synchronize(noon), freeze]))
      == ["12:00:00.000 4001=0/41", "12:00:00.000 4002=0/41"]
    settings = [0.9s, 1.8s, 2.7s].map(past_noon => synchronize(noon + past_noon))
    expect tagged(client.submit(settings + [freeze]))
      == ["12:00:02.700 4001=0/02", "12:00:02.700 4002=0/02"]
  })
}

test "each second is frozen with its own energy, whether or not anyone is connected" {
  with_client("--meter-period 1s --k 100", client => {
    _ = client.ask([synchronize(in_june("12:30:00.237")), select(360.0), execute(360.0)])
    lines = tagged(client.listen(3s))
    expect client.acknowledge().is_empty()
    scenarios.close("a")
    wait(3s)

    var next = Client { name: "b" }
    var expected = List<Text>()
    for second in 1..=6 {
      expected.push("12:30:0{second}.000 4001=0/0{second + 1}")
      expected.push("12:30:0{second}.000 4002={100 * second - 24}/0{second + 1}")
    }

    expect lines + tagged(next.send([:control(:startdt)])) == expected
  })
}

test "a jump forward freezes its last boundary, and none is frozen twice running" {
  with_client("--meter-period 15m", client => {
    expect tagged(client.submit([synchronize(in_june("12:14:59"))]))
      == ["12:00:00.000 4001=0/41", "12:00:00.000 4002=0/41"]
    expect client.listen(800ms).is_empty()
    expect tagged(client.listen(200ms)) == ["12:15:00.000 4001=0/02", "12:15:00.000 4002=0/02"]
    expect client.ask([synchronize(in_june("12:14:59"))]) == ["clock confirmed"]
    expect client.listen(2s).is_empty()
    expect tagged(client.submit([synchronize(in_june("13:05:00"))]) + client.listen(2s))
      == ["13:00:00.000 4001=0/43", "13:00:00.000 4002=0/43"]
  })
}

test "until it's set, the boundaries follow the machine's clock, and its steps are jumps" {
  with_server("--meter-period 24h", () => {
    var client = Client.start("a")
    midnight = Clock.now().round_down(24h) + 72h
    move_clock(midnight - 1s - Clock.now())
    frames = client.listen(2s)
    expect time_tags(frames) == [midnight - 24h, midnight - 24h, midnight, midnight]
    expect frames.map(describe).last_items(3)
      == ["frozen 4002=0/01", "frozen 4001=0/02", "frozen 4002=0/02"]
    move_clock(-2s)
    expect client.listen(3s).is_empty()
  })
}
