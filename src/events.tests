import server/scenarios { wait }
import ./testing/clients { Client }
import ./testing/scenes { with_client, with_fresh_server, with_server }
import ./testing/wire { describe, execute, select }

with scenarios

fn numbered(value: Int) -> Event { :changed(Reading { point: :power, value }, Moment.epoch()) }

// A log whose `count` events have all been acknowledged, and are gone.
pub fn log_after(count: Size) -> EventLog { EventLog { capacity: 100, count, acknowledged: count } }

test "only an acknowledged event makes room for a new one" {
  var log = EventLog.new(3)
  for number in 0..4 {
    expect log.is_backed_up() == (number >= 3)
    log.add(numbered(number))
  }

  expect log.get(0) == numbered(0)
  log.acknowledge(2)
  log.acknowledge(1)  // A slower connection catches up.
  expect not log.is_backed_up() and log.get(0) == numbered(0)

  for number in 4..7 { log.add(numbered(number)) }
  expect log.get(1) is none and log.get(7) is none
  for number in 2..7 { expect log.get(number) == numbered(number) }
}

// The rest run the real main on a simulated network and clock.

const discharge_events: List<Text> = ["event 1002=1", "event 2002=360", "event 2003=360"]

test "every started connection is told of changes as they happen" {
  with_server("--t1 60s --t3 60s", () => {
    var client = Client.start("a"), watcher = Client.start("b")
    var unstarted = Client { name: "c" }
    expect unstarted.listen(10ms).is_empty()
    expect client.ask([select(360.0), execute(360.0)])[3..] == discharge_events
    expect watcher.listen(4s).map(describe) == discharge_events
    expect watcher.listen(12s).map(describe) == ["event 2001=49.9", "event 2001=49.8"]
    expect unstarted.listen(10ms).is_empty()
  })
}

test "a connection is woken for a change to the setpoint alone" {
  with_server("--capacity-kwh 1 --k 500", () => {
    var client = Client.start("a"), watcher = Client.start("b")
    _ = client.ask([select(360.0), execute(360.0)])
    expect watcher.listen(5s).map(describe).last() == "event 2002=0"
    expect client.command([select(0.0), execute(0.0)]).last() == "finished"
    expect watcher.listen(10ms).map(describe) == ["event 2003=0"]
  })
}

test "what a dead link didn't acknowledge, and what happened since, reaches the next connection" {
  with_server("--capacity-kwh 10 --min-percent 49 --alarm-margin 0", () => {
    var first = Client.start("a")
    _ = first.ask([select(360.0), execute(360.0)])
    _ = first.send([:acknowledgment(4)])  // the three replies and one event
    scenarios.close("a")
    wait(1m)

    var second = Client.start("b")
    expect second.backlog[..2] == discharge_events[1..]
    rest = second.drain()
    lines = second.backlog + rest
    expect lines.count(line => line.starts_with("event 2001")) == 10
    expect lines.last_items(5)
      == ["event 1002=0", "event 1003=1", "event 1005=1", "event 2001=49", "event 2002=0"]
    expect Client.start("c").backlog.is_empty()
  })
}

test "an execute that can't be confirmed is carried out, and the next connection gets its events" {
  with_client("--k 1 --t1 2s --t2 1s", client => {
    asked = Clock.monotonic()
    expect client.ask([select(100.0), execute(100.0)]) == ["setpoint confirmed"]
    expect client.listen(asked + 1.99s - Clock.monotonic()) == [:acknowledgment(2)]
    expect not client.is_closed
    expect client.listen(20ms).is_empty() and client.is_closed

    var next = Client.start("b")
    expect next.backlog == ["event 1002=1"]
    expect next.drain() == ["event 2002=100", "event 2003=100"]
  })
}

test "the next connection begins with the first event whose own frame wasn't acknowledged" {
  with_server("", () => {
    acknowledged = each(0..=6)  // of three replies and then three events
    var first = Client.start("a")
    expect first.ask([select(360.0), execute(360.0)]).size == 6
    _ = first.send([:acknowledgment(acknowledged)])
    scenarios.close("a")
    expect Client.start("b").backlog == discharge_events[max(acknowledged - 3, 0)..]
  })
}

test "events wait through a STOPDT, even if another connection acknowledges them" {
  with_server("", () => {
    var client = Client.start("a"), operator = Client.start("b")
    expect client.send([:control(:stopdt)]) == [:control(:stopdt_confirmed)]
    expect operator.command([select(360.0), execute(360.0)]).last() == "finished"
    expect client.listen(1s).is_empty()
    expect client.send([:control(:startdt)])[1..].map(describe) == discharge_events
  })
}

// A scene's clients are all at 127.0.0.1, so test/run.py has the cases with two addresses.
test "a client that isn't the control room may set the power, and its events are kept" {
  with_fresh_server("--control-room 10.0.0.1 --control-room ::1 --k 1", () => {
    var laptop = Client.start("a")
    expect laptop.backlog == ["initialized"] and laptop.acknowledge().is_empty()
    expect laptop.command([select(360.0), execute(360.0)]) == ["confirmed", "confirmed", "finished"]
    expect laptop.acknowledged == 7

    var next = Client.start("b")
    expect next.backlog == ["initialized"] and next.drain() == discharge_events
  })
}
