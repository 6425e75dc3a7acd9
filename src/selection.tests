import tasks
import server/scenarios { wait }
import ./testing/clients { Client }
import ./testing/samples { setpoint_of }
import ./testing/scenes { hold_up, with_client, with_server }
import ./testing/wire { cancel_selection, describe, execute, messages, read_point, select }

with scenarios

expect setpoint_of(-250.0).watts() == -250_000
expect setpoint_of(0.1).watts() == 100
expect setpoint_of(0.0004).watts() == 0
expect setpoint_of(F32.nan()).watts() is none
expect setpoint_of(F32.infinity()).watts() is none
expect setpoint_of(F32.max_value()).watts() is none

test "a selection is good for one execute, until the instant that it expires" {
  start = MonotonicTime.distant_past()
  var selector = Selector.new()
  selector.select(setpoint_of(5.0), start + 10s, stops: 0)
  expect selector.execute(setpoint_of(5.0), start + 9.999s, stops: 0) is not none
  expect selector.execute(setpoint_of(5.0), start + 9.999s, stops: 0) is none

  selector.select(setpoint_of(5.0), start + 10s, stops: 0)
  expect selector.execute(setpoint_of(5.0), start + 10s, stops: 0) is none
}

// The rest run the real main on a simulated network and clock.

// The replies to a select and its execute.
const accepted: List<Text> = ["setpoint confirmed", "setpoint confirmed", "setpoint finished"]

test "a selection changes nothing, and its execute sets the power, once" {
  with_server("", () => {
    var client = Client.start("a")
    expect client.command([select(-12.5)]) == ["confirmed"]
    expect client.measurements() == "2001=50 2002=0 2003=0"
    expect client.command([execute(-12.5)]) == ["confirmed", "finished"]
    expect client.measurements() == "2001=50 2002=-12.5 2003=-12.5"
    expect client.command([execute(-12.5)]) == ["refused"]
  })
}

test "an execute is refused once its selection is gone" {
  with_server("--select-timeout 3s", () => {
    var client = Client.start("a")
    expect client.command([select(100.0)]) == ["confirmed"]
    match each(0..8) {
      0 => wait(3s)
      1 => expect client.command([execute(100.00001)]) == ["refused"]
      2 => expect client.command([execute(100.0, qualifier: 1)]) == ["refused"]
      3 => expect client.command([select(200.0)]) == ["confirmed"]
      4 => expect client.command([select(501.0)]) == ["refused"]
      5 => {
        cancel = cancel_selection(100.0)
        expect client.command([cancel, cancel]) == ["canceled", "not canceled"]
      }
      6 => expect client.send([:control(:stopdt), :control(:startdt)]).size == 2
      else => {
        scenarios.close("a")
        client = Client.start("a")
      }
    }

    expect client.command([execute(100.0)]) == ["refused"]
    expect client.measurements() == "2001=50 2002=0 2003=0"
  })
}

test "a command that's marked as a test, or is for another object, leaves the selection alone" {
  with_server("", () => {
    var client = Client.start("a")
    var other = each(select(7.0), execute(100.0), cancel_selection(100.0))
    if each(true, false) { other[2] |= 0x80 } else { other[6] += 1 }
    expect client.command([select(100.0), other]).size == 2
    expect client.command([execute(100.0)]) == ["confirmed", "finished"]
  })
}

test "no message that's one bit away from the selected execute sets the power" {
  with_server("", () => {
    for bit in 0..8 * execute(100.0).size {
      if bit / 8 == 3 { continue }  // Any originator may execute.
      var client = Client.start("client-{bit}"), message = execute(100.0)
      message[bit / 8] ^= u8(1 << (bit % 8))
      expect client.command([select(100.0)]) == ["confirmed"]
      expect not client.ask([message]).has("setpoint finished")
      scenarios.close(client.name)
    }

    var client = Client.start("a")
    expect client.backlog.is_empty() and client.measurements() == "2001=50 2002=0 2003=0"
  })
}

test "any originator on the connection may execute its selection, and gets its own replies" {
  with_client("", client => {
    var selected = select(100.0), executed = execute(100.0)
    selected[3] = 7
    executed[3] = 9
    replies = client.submit([selected, executed])[..3]
    expect replies.map(describe) == accepted
    expect messages(replies).map(reply => reply[3]) == [7, 9, 9]
    expect client.ask([read_point(2002)]) == ["value 2002=100"]
  })
}

test "another connection can neither execute a selection nor spoil it" {
  with_server("", () => {
    var owner = Client.start("a"), other = Client.start("b")
    expect owner.command([select(100.0)]) == ["confirmed"]
    expect other.command([execute(100.0), select(7.0)]) == ["refused", "confirmed"]
    wait(9s)
    expect owner.command([execute(100.0)]) == ["confirmed", "finished"]
    expect other.measurements() == "2001=50 2002=100 2003=100"
  })
}

test "of clients that all execute at once, only the one that selected succeeds" {
  with_server("", () => {
    var clients = List.filled_by(3, i => Client.start("client-{i}"))
    simulate(only: [], () => tasks.each(edit clients, (i, client) => {
      if i == 1 {
        expect client.command([select(9.0)]) == ["confirmed"]
        expect client.command([execute(9.0)]) == ["confirmed", "finished"]
      } else {
        for _ in 0..2 { expect client.command([execute(9.0)]) == ["refused"] }
      }
    }))

    expect clients[0].measurements() == "2001=50 2002=9 2003=9"
  })
}

test "a stop silently ends another connection's selection, even if the setpoint was 0" {
  with_client("", client => {
    var other = Client.start("b")
    zero: F32 = each(0.0, -0.0, 0.0004)
    expect other.command([select(500.0)]) == ["confirmed"]
    expect client.ask([select(zero), execute(zero)]) == accepted
    expect other.ask([execute(500.0), read_point(2002)]) == ["setpoint refused", "value 2002=0"]
    expect other.ask([select(500.0), execute(500.0)])[..3] == accepted
  })
}

test "a stop leaves a selection of 0 alone, and no other execute ends a selection" {
  with_client("", client => {
    var other = Client.start("b")
    zero: F32 = each(0.0, -0.0, 0.0004)
    expect client.ask([select(0.0)]) + other.ask([select(zero)]) == accepted[..2]
    expect client.ask([execute(0.0)]) == accepted[1..]
    expect other.ask([execute(zero)]) == accepted[1..]

    expect other.command([select(500.0)]) == ["confirmed"]
    expect client.command([select(100.0), execute(100.0), execute(0.0)])
      == ["confirmed", "confirmed", "finished", "refused"]
    expect other.command([execute(500.0)]) == ["confirmed", "finished"]
    expect other.ask([read_point(2002)]) == ["value 2002=500"]
  })
}

test "an execute of -0 doesn't match a selection of 0, and so is no stop" {
  with_client("", client => {
    var other = Client.start("b")
    expect client.command([select(500.0)]) == ["confirmed"]
    expect other.command([select(0.0), execute(-0.0)]) == ["confirmed", "refused"]
    expect client.command([execute(500.0)]) == ["confirmed", "finished"]
    expect client.ask([read_point(2002)]) == ["value 2002=500"]
  })
}

test "a selection of 0 expires in a hold-up like any other, and a new one works at once" {
  with_client("--select-timeout 1s", client => {
    expect client.command([select(100.0), execute(100.0), select(0.0)])
      == ["confirmed", "confirmed", "finished", "confirmed"]
    hold_up(2s)
    expect client.ask([execute(0.0)]).is_empty()
    expect client.listen(2.1s).map(describe) == ["setpoint refused"]
    expect client.ask([read_point(2002)]) == ["value 2002=100"]
    expect client.ask([select(0.0), execute(0.0)])[..3] == accepted
    expect client.ask([read_point(2002)]) == ["value 2002=0"]
  })
}

test "an execute that waited through a hold-up doesn't undo a later stop" {
  with_client("", client => {
    var other = Client.start("b")
    expect other.ask([select(500.0)]) + client.ask([select(0.0)]) == accepted[..2]
    simulate(only: [], () => {
      hold_up(170ms)
      _ = other.ask(List.filled(9, read_point(2001)) + [execute(500.0)])
      wait(90ms)
      lines = client.ask([execute(0.0)]) + client.listen(1s).map(describe)
      expect lines.filter(line => line.starts_with("setpoint")) == accepted[1..]
    })

    expect client.ask([read_point(2002)]) == ["value 2002=0"]
  })
}

test "a select that waited through a hold-up past its timeout is refused, but a stop works" {
  with_client("--select-timeout 1s", client => {
    hold_up(3.2s)
    expect client.ask([select(500.0)]).is_empty()
    wait(3s)
    expect client.ask([execute(500.0)]).is_empty()
    expect client.listen(300ms).map(describe) == ["setpoint refused", "setpoint refused"]
    expect client.ask([read_point(2002)]) == ["value 2002=0"]

    wait(1.3s)
    expect client.command([select(500.0), execute(500.0)]) == ["confirmed", "confirmed", "finished"]

    hold_up(3.2s)
    expect client.ask([select(0.0), execute(0.0)]).is_empty()
    expect client.listen(3.3s).map(describe)[..3] == accepted
    expect client.ask([read_point(2002)]) == ["value 2002=0"]
  })
}

test "a command that was abandoned in a long hold-up doesn't start the battery" {
  with_client("", client => {
    hold_up(20s)
    expect client.ask([select(500.0), execute(500.0)]).is_empty()
    wait(15s)
    scenarios.close(client.name)
    wait(7s)
    expect Client.start("next").backlog.is_empty()

    client = Client.start("a")
    expect client.measurements() == "2001=50 2002=0 2003=0"
    hold_up(3s)
    expect client.ask([select(500.0), execute(500.0)]).is_empty()
    expect client.listen(3.1s).map(describe)[..3] == accepted
  })
}

test "whatever its timeout, a select is refused just in the second after a long hold-up" {
  (timeout, length) = (each(200ms, 1s, 3s), each(800ms, 1.1s, 2.8s, 3.1s))
  with_client("--select-timeout {timeout.ms()}ms", client => {
    hold_up(length)
    ended = Clock.monotonic() + length
    for since in [10ms, 900ms, 1.1s] {
      wait(ended + since - Clock.monotonic())
      reply = if length > 1s and length > timeout and since < 1s { "refused" } else { "confirmed" }
      expected: List<Text> = ["setpoint {reply}", "setpoint {reply}", "setpoint confirmed"]
      expect client.ask([select(-500.0), select(0.001), select(0.0004)]) == expected
      if since == 10ms { client = Client.start("newcomer") }
    }
  })
}
