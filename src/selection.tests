import server/scenarios { wait }
import ./testing/clients { Client }
import ./testing/samples { setpoint_of }
import ./testing/scenes { hold_up, with_client }
import ./testing/wire { describe, execute, read_point, select }

expect setpoint_of(-250.0).watts() == -250_000
expect setpoint_of(0.1).watts() == 100
expect setpoint_of(0.0004).watts() == 0
expect setpoint_of(F32.nan()).watts() is none
expect setpoint_of(F32.infinity()).watts() is none
expect setpoint_of(F32.max_value()).watts() is none

test "a selection is good for one execute, until the instant that it expires" {
  start = MonotonicTime.distant_past()
  var selector = Selector.new()
  selector.select(setpoint_of(5.0), start + 10s, stops: 0)
  expect selector.execute(setpoint_of(5.0), start + 9.999s, stops: 0) is not none
  expect selector.execute(setpoint_of(5.0), start + 9.999s, stops: 0) is none

  selector.select(setpoint_of(5.0), start + 10s, stops: 0)
  expect selector.execute(setpoint_of(5.0), start + 10s, stops: 0) is none
}

// The rest run the real main on a simulated network and clock.

const accepted: List<Text> = ["setpoint confirmed", "setpoint confirmed", "setpoint finished"]

test "a stop silently ends another connection's selection, even if the setpoint was 0"
    with scenarios {
  with_client("", client => {
    var other = Client.start("b")
    zero: F32 = each(0.0, -0.0, 0.0004)
    expect other.command([select(500.0)]) == ["confirmed"]
    expect client.ask([select(zero), execute(zero)]) == accepted
    expect other.ask([execute(500.0), read_point(2002)]) == ["setpoint refused", "value 2002=0"]
    expect other.ask([select(500.0), execute(500.0)])[..3] == accepted
  })
}

test "a stop leaves a selection of 0 alone, and no other execute ends a selection" with scenarios {
  with_client("", client => {
    var other = Client.start("b")
    zero: F32 = each(0.0, -0.0, 0.0004)
    expect client.ask([select(0.0)]) + other.ask([select(zero)]) == accepted[..2]
    expect client.ask([execute(0.0)]) == accepted[1..]
    expect other.ask([execute(zero)]) == accepted[1..]

    expect other.command([select(500.0)]) == ["confirmed"]
    expect client.command([select(100.0), execute(100.0), execute(0.0)])
      == ["confirmed", "confirmed", "finished", "refused"]
    expect other.command([execute(500.0)]) == ["confirmed", "finished"]
    expect other.ask([read_point(2002)]) == ["value 2002=500"]
  })
}

test "an execute that waited through a hold-up doesn't undo a later stop" with scenarios {
  with_client("", client => {
    var other = Client.start("b")
    expect other.ask([select(500.0)]) + client.ask([select(0.0)]) == accepted[..2]
    simulate(only: [], () => {
      hold_up(170ms)
      _ = other.ask(List.filled(9, read_point(2001)) + [execute(500.0)])
      wait(90ms)
      lines = client.ask([execute(0.0)]) + client.listen(1s).map(describe)
      expect lines.filter(line => line.starts_with("setpoint")) == accepted[1..]
    })

    expect client.ask([read_point(2002)]) == ["value 2002=0"]
  })
}

test "a select that waited through a hold-up past its timeout is refused, but a stop works"
    with scenarios {
  with_client("--select-timeout 1s", client => {
    hold_up(3.2s)
    expect client.ask([select(500.0)]).is_empty()
    wait(3s)
    expect client.ask([execute(500.0)]).is_empty()
    expect client.listen(300ms).map(describe) == ["setpoint refused", "setpoint refused"]
    expect client.ask([read_point(2002)]) == ["value 2002=0"]

    wait(1.3s)
    expect client.command([select(500.0), execute(500.0)]) == ["confirmed", "confirmed", "finished"]

    hold_up(3.2s)
    expect client.ask([select(0.0), execute(0.0)]).is_empty()
    expect client.listen(3.3s).map(describe)[..3] == accepted
    expect client.ask([read_point(2002)]) == ["value 2002=0"]
  })
}

test "a command that was abandoned in a long hold-up doesn't start the battery" with scenarios {
  with_client("", client => {
    hold_up(20s)
    expect client.ask([select(500.0), execute(500.0)]).is_empty()
    wait(15s)
    scenarios.close(client.name)
    wait(7s)
    expect Client.start("next").backlog.is_empty()

    client = Client.start("a")
    expect client.measurements() == "2001=50 2002=0 2003=0"
    hold_up(3s)
    expect client.ask([select(500.0), execute(500.0)]).is_empty()
    expect client.listen(3.1s).map(describe)[..3] == accepted
  })
}

test "whatever its timeout, a select is refused just in the second after a long hold-up"
    with scenarios {
  (timeout, length) = (each(200ms, 1s, 3s), each(800ms, 1.1s, 2.8s, 3.1s))
  with_client("--select-timeout {timeout.ms()}ms", client => {
    hold_up(length)
    ended = Clock.monotonic() + length
    for since in [10ms, 900ms, 1.1s] {
      wait(ended + since - Clock.monotonic())
      reply = if length > 1s and length > timeout and since < 1s { "refused" } else { "confirmed" }
      expected: List<Text> = ["setpoint {reply}", "setpoint {reply}", "setpoint confirmed"]
      expect client.ask([select(-500.0), select(0.001), select(0.0004)]) == expected
      if since == 10ms { client = Client.start("newcomer") }
    }
  })
}
