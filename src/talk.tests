import cli
import server/scenarios { wait }
import ./control_room { ControlRoom, describe, execute, hold_up, read_point, select }
import ./main { with_fresh_server }
import ./options { Options }
import ./station { Site, small_station }

// Serves with the default options, but leaves the Site to the test, which can count its calls.
fn serve() -> u8 {
  given = cli.read<Options>("station") catch e { return cli.report(e) }
  settings = given.session_settings()
  has_listened = listener.serve(
    given.listen.host,
    given.listen.port,
    listener_options(settings),
    _ => {},
    connection => handle_connection(edit connection, settings),
    (_, reason) => log_end(reason),
  )
  if has_listened { 0 } else { 1 }
}

// Each wait ends in a step, which advances the battery. Here nothing else does.
fn waits_ended() -> Int { Site.advance.calls.size }

test "a quiet connection waits once, for the whole of t3"
    with scenarios, Site = small_station(100) {
  scenarios.run(serve, settings: ["--listen", "127.0.0.1:8090"], () => {
    var room = ControlRoom.start("a")
    expect room.backlog == ["initialized"] and room.acknowledge().is_empty()
    before = waits_ended()
    expect room.listen(19.8s).is_empty() and waits_ended() == before
    expect room.listen(200ms) == [:control(:test)] and waits_ended() == before + 1
  })
}

// The end of initialization is sent at 0 s, and 100 kW is selected at 8 s. The scene begins at
// 9.5 s, in a hold-up that lasts until 15.5 s.
fn with_hold_up_past_t1(scene: fn(edit ControlRoom)) {
  with_fresh_server("--capacity-kwh 100000000", () => {
    var room = ControlRoom.start("a")
    wait(8s)
    expect room.ask([select(100.0)]) == ["setpoint confirmed"]
    wait(1s)
    hold_up(6.5s)
    wait(500ms)
    scene(edit room)
  })
}

// Acknowledges the end of initialization at 10 s, and describes what has come by 17 s.
fn acknowledge_in_time(edit room: ControlRoom) -> List<Text> {
  wait(500ms)
  expect room.send([:acknowledgment(1)]).is_empty()
  lines = room.listen(7s).map(describe)
  expect not room.is_closed
  lines
}

test "an acknowledgment that waited behind a test counts" with scenarios {
  with_hold_up_past_t1(room => {
    expect room.send([:control(:test)]) == []
      and acknowledge_in_time(edit room) == ["test_confirmed"]
  })
}

test "an acknowledgment that waited behind an execute counts" with scenarios {
  with_hold_up_past_t1(room => {
    expect room.ask([execute(100.0)]) + acknowledge_in_time(edit room) == [
      "setpoint confirmed",
      "setpoint finished",
      "event 1002=1",
      "event 2002=100",
      "event 2003=100",
    ]
  })
}

test "an acknowledgment that waited behind 1,000 point reads counts" with scenarios {
  with_hold_up_past_t1(room => {
    expect room.ask(List.filled(1000, read_point(2001))).is_empty()
    lines = acknowledge_in_time(edit room) + room.drain()
    expect lines.count(line => line == "value 2001=50") == 1000
  })
}

test "a link with no acknowledgment waiting is closed as the hold-up ends" with scenarios {
  with_hold_up_past_t1(room => {
    expect room.send(each([], [:control(:test)])).is_empty()
    _ = room.listen(6.1s)
    expect room.is_closed
  })
}

test "a peer that keeps sending without acknowledging is closed at t1" with scenarios {
  with_fresh_server("--t1 2s --t2 1s", () => {
    began = Clock.monotonic()
    var room = ControlRoom.start("a")
    while not room.is_closed {
      expect room.send([:acknowledgment(0)]).is_empty() and Clock.monotonic() - began < 2.01s
    }

    expect Clock.monotonic() - began >= 2s
  })
}
