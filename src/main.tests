// These tests run the real main on a simulated network and clock.
import tasks
import server/scenarios { checkpoint, run_command, send_sigterm, wait, write_bytes }
import ./frame
import ./testing/clients { Client }
import ./testing/scenes { expect_answers, with_fresh_server, with_server }
import ./testing/wire { cancel_interrogation, execute, freeze, interrogation, read_totals, select }

with scenarios

test "a shutdown doesn't wait for an idle client" {
  with_server("", () => {
    _ = write_bytes("a", [0x68, 4, 0x43, 0, 0, 0], 1s)
    since = checkpoint()
    send_sigterm()
    expect since.exit_codes() == [0]
    expect checkpoint().at - since.at < 1000
  })
}

test "an interrogation reports every point" {
  with_server("--initial-percent 12", () => {
    var client = Client.start("a")
    expect client.ask([interrogation]) == [
      "interrogation confirmed",
      "report 1001=0 1002=0 1003=1 1004=0 1005=0 1006=0",
      "report 2001=12 2002=0 2003=0",
      "interrogation finished",
    ]
  })
}

test "an interrogation that's under way can be canceled, but not repeated" {
  with_server("--k 1", () => {
    var client = Client.start("a")
    expect client.ask([interrogation, interrogation, cancel_interrogation, cancel_interrogation])
      == ["interrogation confirmed"]
    expect client.acknowledge() == ["interrogation refused"]
    expect client.acknowledge() == ["interrogation canceled"]
    expect client.acknowledge() == ["interrogation not canceled"]
    expect client.acknowledge().is_empty()
  })
}

test "events go out between an interrogation's replies, in the order of their readings" {
  with_server("--k 1", () => {
    var client = Client.start("a"), operator = Client.start("b")
    expect client.ask([interrogation]) == ["interrogation confirmed"]
    expect operator.command([select(36.0), execute(36.0)]).last() == "finished"
    expect client.drain() == [
      "report 1001=0 1002=0 1003=0 1004=0 1005=0 1006=0",
      "event 1002=1",
      "event 2002=36",
      "event 2003=36",
      "report 2001=50 2002=36 2003=36",
      "interrogation finished",
    ]
  })
}

test "each start of the station is announced, until the announcement is acknowledged" {
  with_fresh_server("--common-address 7", () => {
    announced: List<frame.Frame> = [
      :control(:startdt_confirmed),
      :numbered(0, 0, [0x46, 1, 4, 0, 7, 0, 0, 0, 0, 0]),
    ]
    for _ in 0..2 {
      var first = Client { name: "a" }, second = Client { name: "b" }
      expect first.send([:control(:startdt)]) == announced
      scenarios.close("a")
      expect second.send([:control(:startdt)]) == announced
      expect second.acknowledge().is_empty()
      expect second.send([:control(:stopdt), :control(:startdt)])
        == [:control(:stopdt_confirmed), :control(:startdt_confirmed)]
      expect Client.start("c").backlog.is_empty()

      for name in ["b", "c"] { scenarios.close(name) }
      send_sigterm()
      scenarios.start([])
    }
  })
}

test "a crash that zeroes the setpoint is announced before any reading" {
  with_fresh_server("", () => {
    var before = Client.start("a")
    expect before.command([select(100.0), execute(100.0)]).last() == "finished"
    scenarios.kill()
    scenarios.start([])

    var after = Client.start("b")
    expect after.backlog == ["initialized"]
    expect after.measurements() == "2001=50 2002=0 2003=0"
  })
}

test "an alarm gets through while commands are always outstanding" {
  k = each(1, 12)
  with_server("--k {k} --capacity-kwh 1 --initial-percent 20", () => {
    var client = Client.start("a")
    var lines = client.ask([select(500.0), execute(500.0)] + List.filled(2 * k, select(0.0)))
    for _ in 0..60 {
      client.acknowledged = client.received
      lines += client.ask(List.filled(k, select(0.0)))
    }

    expect lines.has("event 1003=1") and lines.has("event 1005=1")
  })
}

test "a waiting event goes after every two replies" {
  expect_answers([select(100.0), execute(100.0)] + List.filled(3, select(0.0)), [
    "setpoint confirmed",
    "setpoint confirmed",
    "setpoint finished",
    "event 1002=1",
    "setpoint confirmed",
    "setpoint confirmed",
    "event 2002=100",
    "setpoint confirmed",
    "event 2003=100",
  ])
}

test "a waiting report goes after every two replies" {
  expect_answers([interrogation] + List.filled(5, select(0.0)), [
    "interrogation confirmed",
    "setpoint confirmed",
    "setpoint confirmed",
    "report 1001=0 1002=0 1003=0 1004=0 1005=0 1006=0",
    "setpoint confirmed",
    "setpoint confirmed",
    "report 2001=50 2002=0 2003=0",
    "setpoint confirmed",
    "interrogation finished",
  ])
}

test "no report goes ahead of its interrogation's confirmation" {
  expect_answers(
    List.filled(5, select(0.0)) + [interrogation],
    List.filled(5, "setpoint confirmed") + [
      "interrogation confirmed",
      "report 1001=0 1002=0 1003=0 1004=0 1005=0 1006=0",
      "report 2001=50 2002=0 2003=0",
      "interrogation finished",
    ],
  )
}

test "the statuses are read when the confirmation is sent" {
  expect_answers(
    [select(100.0), interrogation, execute(100.0)],
    [
      "setpoint confirmed",
      "interrogation confirmed",
      "setpoint confirmed",
      "event 1002=1",
      "setpoint finished",
      "event 2002=100",
      "event 2003=100",
      "report 1001=0 1002=1 1003=0 1004=0 1005=0 1006=0",
      "report 2001=50 2002=100 2003=100",
      "interrogation finished",
    ],
  )
}

test "a canceled interrogation's confirmation doesn't release the next one's reports" {
  expect_answers(
    [select(0.0), interrogation, cancel_interrogation, cancel_interrogation, interrogation],
    [
      "setpoint confirmed",
      "interrogation confirmed",
      "interrogation canceled",
      "interrogation not canceled",
      "interrogation confirmed",
      "report 1001=0 1002=0 1003=0 1004=0 1005=0 1006=0",
      "report 2001=50 2002=0 2003=0",
      "interrogation finished",
    ],
  )
}

test "the totals and an interrogation take turns, and a second read of the totals is refused" {
  expect_answers(
    [interrogation, read_totals, read_totals],
    [
      "interrogation confirmed",
      "counters confirmed",
      "counters refused",
      "report 1001=0 1002=0 1003=0 1004=0 1005=0 1006=0",
      "totals 4001=0/00 4002=0/00",
      "counters finished",
      "report 2001=50 2002=0 2003=0",
      "interrogation finished",
    ],
  )
}

test "the totals go first if they were read first, and a deactivation leaves them alone" {
  expect_answers(
    [read_totals, cancel_interrogation, interrogation],
    [
      "counters confirmed",
      "interrogation not canceled",
      "interrogation confirmed",
      "totals 4001=0/00 4002=0/00",
      "counters finished",
      "report 1001=0 1002=0 1003=0 1004=0 1005=0 1006=0",
      "report 2001=50 2002=0 2003=0",
      "interrogation finished",
    ],
  )
}

test "the totals are read when the confirmation is sent, and go between the freezes" {
  expect_answers(
    [read_totals, freeze],
    [
      "counters confirmed",
      "counters confirmed",
      "counters finished",
      "totals 4001=0/00 4002=0/00",
      "counters finished",
      "frozen 4001=0/01",
      "frozen 4002=0/01",
    ],
  )
  expect_answers(
    [select(0.0), read_totals, freeze],
    [
      "setpoint confirmed",
      "counters confirmed",
      "counters confirmed",
      "frozen 4001=0/01",
      "counters finished",
      "frozen 4002=0/01",
      "totals 4001=0/01 4002=0/01",
      "counters finished",
    ],
  )
}
