import cli
import sim
import server/scenarios { wait }
import ./frame { Frame }
import ./options { Options }
import ./station { Site }
import ./testing/clients { Client }
import ./testing/samples { small_station }
import ./testing/scenes { hold_up, steady_charge, with_fresh_server }
import ./testing/wire { describe, execute, read_point, select }

// Serves with the default options, but leaves the Site to the test, which can count its calls.
fn serve() -> u8 {
  given = cli.read<Options>("station") catch e { return cli.report(e) }
  settings = given.session_settings()
  has_listened = listener.serve(
    given.listen.host,
    given.listen.port,
    listener_options(settings),
    _ => {},
    connection => handle_connection(edit connection, settings),
    (_, reason) => log_end(reason),
  )
  if has_listened { 0 } else { 1 }
}

// Each wait ends in a step, which advances the battery. Here nothing else does.
fn waits_ended() -> Int { Site.advance.calls.size }

test "a quiet connection waits once, for the whole of t3"
    with scenarios, Site = small_station(100) {
  scenarios.run(serve, settings: ["--listen", "127.0.0.1:8090"], () => {
    var client = Client.start("a")
    expect client.backlog == ["initialized"] and client.acknowledge().is_empty()
    before = waits_ended()
    expect client.listen(19.8s).is_empty() and waits_ended() == before
    expect client.listen(200ms) == [:control(:test)] and waits_ended() == before + 1
  })
}

// The end of initialization is sent at 0 s, and 100 kW is selected at 8 s. The scene begins at
// 9.5 s, in a hold-up that lasts until 15.5 s.
fn with_hold_up_past_t1(scene: fn(edit Client)) {
  with_fresh_server(steady_charge, () => {
    var client = Client.start("a")
    wait(8s)
    expect client.ask([select(100.0)]) == ["setpoint confirmed"]
    wait(1s)
    hold_up(6.5s)
    wait(500ms)
    scene(edit client)
  })
}

// Acknowledges the end of initialization at 10 s, and describes what has come by 17 s.
fn acknowledge_in_time(edit client: Client) -> List<Text> {
  wait(500ms)
  expect client.send([:acknowledgment(1)]).is_empty()
  lines = client.listen(7s).map(describe)
  expect not client.is_closed
  lines
}

test "an acknowledgment that waited behind a test counts" with scenarios {
  with_hold_up_past_t1(client => {
    expect client.send([:control(:test)]) == []
      and acknowledge_in_time(edit client) == ["test_confirmed"]
  })
}

test "an acknowledgment that waited behind an execute counts" with scenarios {
  with_hold_up_past_t1(client => {
    expect client.ask([execute(100.0)]) + acknowledge_in_time(edit client) == [
      "setpoint confirmed",
      "setpoint finished",
      "event 1002=1",
      "event 2002=100",
      "event 2003=100",
    ]
  })
}

test "an acknowledgment that waited behind 1,000 point reads counts" with scenarios {
  with_hold_up_past_t1(client => {
    expect client.ask(List.filled(1000, read_point(2001))).is_empty()
    lines = acknowledge_in_time(edit client) + client.drain()
    expect lines.count(line => line == "value 2001=50") == 1000
  })
}

test "a link with no acknowledgment waiting is closed as the hold-up ends" with scenarios {
  with_hold_up_past_t1(client => {
    expect client.send(each([], [:control(:test)])).is_empty()
    _ = client.listen(6.1s)
    expect client.is_closed
  })
}

test "a peer that keeps sending without acknowledging is closed at t1" with scenarios {
  with_fresh_server("--t1 2s --t2 1s", () => {
    began = Clock.monotonic()
    var client = Client.start("a")
    while not client.is_closed {
      expect client.send([:acknowledgment(0)]).is_empty() and Clock.monotonic() - began < 2.01s
    }

    expect Clock.monotonic() - began >= 2s
  })
}

test "a link catches up after each of many hold-ups, with more in all than its socket holds"
    with scenarios {
  with_fresh_server("--t1 2s --t2 1s", () => {
    var client = Client.start("a")
    for count in 1..=30 {
      hold_up(2.5s)
      _ = client.send(List.filled(3000, Frame.acknowledgment(count - 1)))
      expect client.acknowledge().is_empty() and client.listen(2.6s).is_empty()
      expect client.ask([read_point(2001)]) == ["value 2001=50"]
    }
  })
}

table Crowd | size: Size {
  nothing   | 0
  one       | 1
  few       | 9
  many      | 1000  // more than one read of the socket takes
}

type ByteOfFrame = Int where 0 <= it < 6

test "after a hold-up past t1, a link is open just if its whole answer had reached the station" (
  owes_test: Bool,
  has_freezes: Bool,  // Then events wake the connection too.
  ahead: Crowd,
  are_tests_ahead: Bool,
  sent_early: ByteOfFrame,
  is_cut_short: Bool,
) with scenarios {
  period = if has_freezes { "--meter-period 1s" } else { "" }
  with_fresh_server("--t1 2s --t2 1s --t3 500ms {period}", () => {
    var client = Client.start("a")
    if owes_test {
      expect client.acknowledge() == [] and client.listen(500ms) == [:control(:test)]
    }

    filler: Frame = if are_tests_ahead {
      :control(:test)
    } else {
      :acknowledgment(client.acknowledged)
    }

    answer: Frame = if owes_test { :control(:test_confirmed) } else { :acknowledgment(1) }
    var bytes = (List.filled(ahead.size, filler) + [answer]).flat_map(sent => sent.encode())
    if is_cut_short { bytes.truncate(bytes.size - 1) }

    _ = scenarios.write_bytes(client.name, bytes[..sent_early], 10ms)
    hold_up(2.5s)
    _ = scenarios.write_bytes(client.name, bytes[sent_early..], 10ms)
    frames = client.listen(2.6s)
    expect client.is_closed == is_cut_short
    if are_tests_ahead and not is_cut_short {
      expect frames.count(received => received == :control(:test_confirmed)) == ahead.size
    }
  })
}

// Holds the station up for longer than t1, just after one of its readings of the clock.
shared port Stall = Countdown { arm, is_due }

type Countdown { readings_left: Int = -1 }

fn Countdown.arm(edit self, readings: Int) { @readings_left = readings }

fn Countdown.is_due(edit self) -> Bool {
  @readings_left -= 1
  @readings_left == 0
}

data StallingClock {}

StallingClock is Clock {
  fn now(self) -> Moment { Clock.now() }

  fn monotonic_micros(self) -> Int { Clock.monotonic_micros() }

  fn monotonic(self) -> MonotonicTime {
    time = Clock.monotonic()
    if Stall.is_due() { sim.block_core(16s) }
    time
  }
}

fn serve_with_stall() -> u8 {
  with Clock = StallingClock {} { serve() }
}

test "wherever a connection is held up, a peer that answers in time isn't taken for dead"
    with scenarios, Site = small_station(100), Stall = Countdown {} {
  scenarios.run(serve_with_stall, settings: ["--listen", "127.0.0.1:8090"], () => {
    var client = Client.start("a")
    expect client.backlog == ["initialized"] and client.acknowledge().is_empty()
    Stall.arm(each(1..=60))

    // It answers each frame and test a second or so after it comes.
    var frames = client.submit([read_point(2001)])
    for _ in 0..60 {
      later = client.listen(1s)
      expect not client.is_closed
      if frames.has(:control(:test)) { _ = client.send([:control(:test_confirmed)]) }
      if frames.any(received => received is :numbered(_, _, _)) { _ = client.acknowledge() }
      frames = later
    }

    expect client.received == 2
  })
}
