// These tests check the order of the real main's replies, reports, values and events.
import server/scenarios
import ./testing/clients { Client }
import ./testing/scenes { expect_answers, with_client, with_fresh_server, with_server }
import ./testing/wire {
  cancel_interrogation, describe, execute, freeze, interrogation, messages, read_point, read_totals,
  select,
}

with scenarios

test "an interrogation that's under way can be canceled, but not repeated" {
  with_server("--k 1", () => {
    var client = Client.start("a")
    expect client.ask([interrogation, interrogation, cancel_interrogation, cancel_interrogation])
      == ["interrogation confirmed"]
    expect client.acknowledge() == ["interrogation refused"]
    expect client.acknowledge() == ["interrogation canceled"]
    expect client.acknowledge() == ["interrogation not canceled"]
    expect client.acknowledge().is_empty()
  })
}

test "events go out between an interrogation's replies, in the order of their readings" {
  with_server("--k 1", () => {
    var client = Client.start("a"), operator = Client.start("b")
    expect client.ask([interrogation]) == ["interrogation confirmed"]
    expect operator.command([select(36.0), execute(36.0)]).last() == "finished"
    expect client.drain() == [
      "report 1001=0 1002=0 1003=0 1004=0 1005=0 1006=0",
      "event 1002=1",
      "event 2002=36",
      "event 2003=36",
      "report 2001=50 2002=36 2003=36",
      "interrogation finished",
    ]
  })
}

test "an alarm gets through while commands are always outstanding" {
  k = each(1, 12)
  with_server("--k {k} --capacity-kwh 1 --initial-percent 20", () => {
    var client = Client.start("a")
    var lines = client.ask([select(500.0), execute(500.0)] + List.filled(2 * k, select(0.0)))
    for _ in 0..60 {
      client.acknowledged = client.received
      lines += client.ask(List.filled(k, select(0.0)))
    }

    expect lines.has("event 1003=1") and lines.has("event 1005=1")
  })
}

test "a waiting event goes after every two replies" {
  expect_answers([select(100.0), execute(100.0)] + List.filled(3, select(0.0)), [
    "setpoint confirmed",
    "setpoint confirmed",
    "setpoint finished",
    "event 1002=1",
    "setpoint confirmed",
    "setpoint confirmed",
    "event 2002=100",
    "setpoint confirmed",
    "event 2003=100",
  ])
}

test "a waiting report goes after every two replies" {
  expect_answers([interrogation] + List.filled(5, select(0.0)), [
    "interrogation confirmed",
    "setpoint confirmed",
    "setpoint confirmed",
    "report 1001=0 1002=0 1003=0 1004=0 1005=0 1006=0",
    "setpoint confirmed",
    "setpoint confirmed",
    "report 2001=50 2002=0 2003=0",
    "setpoint confirmed",
    "interrogation finished",
  ])
}

test "no report goes ahead of its interrogation's confirmation" {
  expect_answers(
    List.filled(5, select(0.0)) + [interrogation],
    List.filled(5, "setpoint confirmed") + [
      "interrogation confirmed",
      "report 1001=0 1002=0 1003=0 1004=0 1005=0 1006=0",
      "report 2001=50 2002=0 2003=0",
      "interrogation finished",
    ],
  )
}

test "the statuses are read when the confirmation is sent" {
  expect_answers(
    [select(100.0), interrogation, execute(100.0)],
    [
      "setpoint confirmed",
      "interrogation confirmed",
      "setpoint confirmed",
      "event 1002=1",
      "setpoint finished",
      "event 2002=100",
      "event 2003=100",
      "report 1001=0 1002=1 1003=0 1004=0 1005=0 1006=0",
      "report 2001=50 2002=100 2003=100",
      "interrogation finished",
    ],
  )
}

test "a canceled interrogation's confirmation doesn't release the next one's reports" {
  expect_answers(
    [select(0.0), interrogation, cancel_interrogation, cancel_interrogation, interrogation],
    [
      "setpoint confirmed",
      "interrogation confirmed",
      "interrogation canceled",
      "interrogation not canceled",
      "interrogation confirmed",
      "report 1001=0 1002=0 1003=0 1004=0 1005=0 1006=0",
      "report 2001=50 2002=0 2003=0",
      "interrogation finished",
    ],
  )
}

test "the totals and an interrogation take turns, and a second read of the totals is refused" {
  expect_answers(
    [interrogation, read_totals, read_totals],
    [
      "interrogation confirmed",
      "counters confirmed",
      "counters refused",
      "report 1001=0 1002=0 1003=0 1004=0 1005=0 1006=0",
      "totals 4001=0/00 4002=0/00",
      "counters finished",
      "report 2001=50 2002=0 2003=0",
      "interrogation finished",
    ],
  )
}

test "the totals go first if they were read first, and a deactivation leaves them alone" {
  expect_answers(
    [read_totals, cancel_interrogation, interrogation],
    [
      "counters confirmed",
      "interrogation not canceled",
      "interrogation confirmed",
      "totals 4001=0/00 4002=0/00",
      "counters finished",
      "report 1001=0 1002=0 1003=0 1004=0 1005=0 1006=0",
      "report 2001=50 2002=0 2003=0",
      "interrogation finished",
    ],
  )
}

test "the totals are read when the confirmation is sent, and go between the freezes" {
  expect_answers(
    [read_totals, freeze],
    [
      "counters confirmed",
      "counters confirmed",
      "counters finished",
      "totals 4001=0/00 4002=0/00",
      "counters finished",
      "frozen 4001=0/01",
      "frozen 4002=0/01",
    ],
  )
  expect_answers(
    [select(0.0), read_totals, freeze],
    [
      "setpoint confirmed",
      "counters confirmed",
      "counters confirmed",
      "frozen 4001=0/01",
      "counters finished",
      "frozen 4002=0/01",
      "totals 4001=0/01 4002=0/01",
      "counters finished",
    ],
  )
}

test "a value takes its turn among the other replies" {
  expect_answers(
    [select(0.0), read_point(2001), select(0.0), read_point(0), read_point(1001), select(0.0)],
    [
      "setpoint confirmed",
      "value 2001=50",
      "setpoint confirmed",
      "type 102 with another cause",
      "value 1001=0",
      "setpoint confirmed",
    ],
  )
}

test "a value waits for the older events, and the other replies don't" {
  expect_answers(
    [select(1.0), execute(1.0), select(2.0), execute(2.0), read_point(2003), select(501.0)],
    [
      "setpoint confirmed",
      "setpoint confirmed",
      "setpoint finished",
      "event 1002=1",
      "setpoint confirmed",
      "setpoint confirmed",
      "event 2002=1",
      "setpoint finished",
      "setpoint refused",
      "event 2003=1",
      "event 2002=2",
      "event 2003=2",
      "value 2003=2",
    ],
  )
}

test "no value goes ahead of the end of initialization" {
  with_fresh_server("--k 1", () => {
    var client = Client { name: "a" }
    expect client.send([:control(:startdt), :numbered(0, 0, read_point(2001))])[1..].map(describe)
      == ["initialized"]
    expect client.drain() == ["value 2001=50"]
  })
}

test "points may be read during an interrogation, whose reports go after every two values" {
  expect_answers([interrogation] + List.filled(5, read_point(2001)), [
    "interrogation confirmed",
    "value 2001=50",
    "value 2001=50",
    "report 1001=0 1002=0 1003=0 1004=0 1005=0 1006=0",
    "value 2001=50",
    "value 2001=50",
    "report 2001=50 2002=0 2003=0",
    "value 2001=50",
    "interrogation finished",
  ])
}

test "waiting point reads hold no event back, and no later event puts off a value once it's read" {
  with_client("--k 1", client => {
    var operator = Client.start("b")
    expect client.ask(List.filled(3, read_point(2003))) == ["value 2003=0"]
    expect operator.command([select(1.0), execute(1.0)]).last() == "finished"
    expect client.acknowledge() == ["event 1002=1"]
    expect operator.command([select(2.0), execute(2.0)]).last() == "finished"
    expect client.drain() == [
      "event 2002=1",
      "event 2003=1",
      "value 2003=1",
      "event 2002=2",
      "event 2003=2",
      "value 2003=2",
    ]
  })
}

test "the points' values wait for the window, in the order asked" {
  with_client("--k 1", client => {
    expect client.ask([read_point(2001), read_point(1006), read_point(2001)]) == ["value 2001=50"]
    expect client.acknowledge() == ["value 1006=0"]
    expect client.acknowledge() == ["value 2001=50"]
    expect client.acknowledge().is_empty()
  })
}

test "an unanswered point read waits through a STOPDT" {
  with_client("--k 1", client => {
    expect client.ask([read_point(2001), read_point(1006)]) == ["value 2001=50"]
    expect client.send([:control(:stopdt)]) == [:acknowledgment(2)]
    expect client.acknowledge() == ["stopdt_confirmed"]
    expect client.send([:control(:startdt)])[1..].map(describe) == ["value 1006=0"]
    expect client.acknowledge().is_empty()
  })
}

test "unanswered point reads count toward the 10,000 waiting replies" {
  with_client("--k 1", client => {
    (last, extra) = each(
      (read_point(2001), read_point(2001)),
      (select(0.0), read_point(2001)),
      (read_point(2001), select(0.0)),
    )
    expect messages(client.submit(List.filled(10_000, read_point(2001)) + [last])).size == 1
    expect client.send([:control(:test)]) == [:control(:test_confirmed)]
    expect client.ask([extra]).is_empty() and client.is_closed
  })
}
