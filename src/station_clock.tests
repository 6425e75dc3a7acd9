// These tests run the real main on a simulated network and clock.
import server/scenarios { move_clock, wait }
import ./testing/clients { Client }
import ./testing/scenes { hold_up, with_client, with_fresh_server, with_server }
import ./testing/wire {
  describe, execute, hex, in_june, messages, read_totals, select, synchronize, time_tags,
}

with scenarios

// Changes the power, and returns the time tag of the events that that makes.
fn tag_of_change(edit client: Client, kilowatts: F32) -> Moment {
  _ = client.drain()
  tags = time_tags(client.submit([select(kilowatts), execute(kilowatts)]))
  expect tags.size >= 2 and tags.all(tag => tag == tags[0])
  tags[0]
}

fn is_just_after(tag: Moment, expected: Moment) -> Bool { expected <= tag < expected + 10ms }

test "a synchronization is just confirmed, and gives the later time tags" {
  with_client("", client => {
    asked = Clock.monotonic()
    expect messages(client.submit([hex("67 01 06 00 01 00 00 00 00 00 00 1e 0c 0f 06 1e")]))
      == [hex("67 01 07 00 01 00 00 00 00 00 00 1e 0c 0f 06 1e")]
    expect client.listen(asked + 2s - Clock.monotonic()).is_empty()
    tags = time_tags(client.submit([select(100.0), execute(100.0)]))
    expect tags.size == 3 and tags.all(tag => is_just_after(tag, in_june("12:30:02")))
  })
}

test "setting the clock doesn't move when a selection expires" {
  with_client("--select-timeout 2s", client => {
    noon = in_june("12:00:00")
    expect client.ask([synchronize(noon)]) == ["clock confirmed"]
    expect client.command([select(200.0), synchronize(noon + 365 * 24h), execute(200.0)])
      == ["confirmed", "confirmed", "finished"]
    expect client.ask([select(300.0), synchronize(noon)])
      == ["setpoint confirmed", "clock confirmed"]
    wait(2s)
    expect client.command([execute(300.0)]) == ["refused"]
  })
}

test "setting the clock changes neither the charge, a link's timers nor an existing event" {
  with_server("--t1 3s --t2 1s --t3 90s", () => {
    var client = Client.start("a")
    events = messages(client.submit([select(100.0), execute(100.0)]))[3..]
    expect client.ask([synchronize(in_june("12:00:00") - each(0, 10_000) * 24h)]).size == 1
    expect client.listen(2.5s).is_empty() and not client.is_closed
    expect client.listen(500ms).is_empty() and client.is_closed

    var next = Client { name: "b" }
    expect messages(next.send([:control(:startdt)])) == events
    expect next.measurements() == "2001=50 2002=100 2003=100"
  })
}

test "the clock is the machine's until it's set, and again after a restart" {
  with_server("", () => {
    var client = Client.start("a")
    move_clock(each(1h, -1h))
    expect (tag_of_change(edit client, 1.0) - Clock.now()).abs() < 1s

    expect client.ask([synchronize(in_june("12:00:00"))]) == ["clock confirmed"]
    expect Clock.now() < in_june("00:00:00")
    move_clock(1h)
    expect (tag_of_change(edit client, 2.0) - in_june("12:00:00")).abs() < 1s

    scenarios.kill()
    scenarios.start([])
    client = Client.start("b")
    expect (tag_of_change(edit client, 3.0) - Clock.now()).abs() < 1s
  })
}

test "only the control room sets the clock" {
  with_fresh_server("--control-room 10.0.0.1", () => {
    var laptop = Client.start("a")
    expect laptop.ask([synchronize(in_june("12:00:00"))]) == ["clock refused"]
    expect (tag_of_change(edit laptop, 1.0) - Clock.now()).abs() < 1s
  })
}

test "an alarm in a hold-up is tagged with its end, though the totals are exact" {
  with_server("--capacity-kwh 1 --initial-percent 20", () => {
    var client = Client.start("a")
    expect client.ask([select(360.0), execute(360.0)]).has("setpoint finished")
    _ = client.acknowledge()
    ended = Clock.now() + 5s
    hold_up(5s)
    alarms = client.listen(5.2s).filter(received => describe(received) == "event 1005=1")
    expect time_tags(alarms) is [tag] and is_just_after(tag, ended.round_down(1ms))
    expect client.acknowledge().is_empty()
    expect client.ask([read_totals])[1] == "totals 4001=0/00 4002=100/00"
  })
}
