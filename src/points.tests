// These tests read points from the real main, on a simulated network and clock.
import server/scenarios
import ./asdu { hex }
import ./control_room { ControlRoom, execute, messages, read_point, select }
import ./main { with_server }

with scenarios

// The battery is so large that its charge stays as it is.
fn with_room(flags: Str, scene: fn(edit ControlRoom)) {
  with_server("--capacity-kwh 100000000 {flags}", () => {
    var room = ControlRoom.start("a")
    scene(edit room)
  })
}

test "a point read's only answer is the value" {
  with_room("", room => {
    expect messages(room.submit([hex("66 01 05 00 01 00 d1 07 00")]))
      == [hex("0d 01 05 00 01 00 d1 07 00 00 00 48 42 00")]
    expect room.acknowledge().is_empty() and room.listen(1s).is_empty()
  })
}

// test/run.py has this case with two addresses.
test "a point's value goes to its originator, and to no other connection" {
  with_room("--initial-percent 12", room => {
    var other = ControlRoom.start("b")
    expect messages(room.submit([hex("66 01 05 09 01 00 eb 03 00")]))
      == [hex("01 01 05 09 01 00 eb 03 00 01")]
    expect room.ask([read_point(1005)]) == ["value 1005=0"]
    expect other.listen(1s).is_empty()
  })
}

test "a point read leaves a selection alone, and sees its execute" {
  with_room("", room => {
    expect room.ask([select(100.0), read_point(2003)]) == ["setpoint confirmed", "value 2003=0"]
    expect room.command([execute(100.0)]) == ["confirmed", "finished"]
    expect room.ask([read_point(2002), read_point(2003), read_point(1002), read_point(1001)])
      == ["value 2002=100", "value 2003=100", "value 1002=1", "value 1001=0"]
  })
}

test "a bad point read is sent back with its first fault, and leaves a selection alone" {
  with_room("--k 100 --w 100", room => {
    expect room.command([select(100.0)]) == ["confirmed"]
    for (text, cause) in [
      ("66 01 05 00 0100 000000", 0x6f),
      ("66 01 05 00 0100 b90b00", 0x6f),  // 3001
      ("66 01 05 00 0100 a10f00", 0x6f),  // 4001
      ("66 01 05 00 0100 a20f00", 0x6f),  // 4002
      ("66 01 05 00 0100 d10701", 0x6f),  // 2001 + 65536
      ("66 01 06 00 0100 d10700", 0x6d),
      ("66 01 08 00 0100 d10700", 0x6d),
      ("66 01 45 00 0100 d10700", 0x6d),  // negative
      ("66 01 85 00 0100 d10700", 0xed),  // a test
      ("66 01 85 09 0100 000000", 0xed),
      ("66 01 05 00 0200 d10700", 0x6e),
      ("66 01 05 00 ffff d10700", 0x6e),
      ("66 01 86 00 ffff 000000", 0xee),
    ] {
      var refusal = hex(text)
      refusal[2] = u8(cause)
      expect messages(room.submit([hex(text)])) == [refusal]
    }

    expect room.command([execute(100.0)]) == ["confirmed", "finished"]
  })
}

test "a point read with a byte too many closes the connection" {
  with_room("", room => {
    expect room.ask([hex("66 01 05 00 01 00 d1 07 00 00")]).is_empty() and room.is_closed
  })
}

test "the points' values wait for the window, in the order asked" {
  with_room("--k 1", room => {
    expect room.ask([read_point(2001), read_point(1006), read_point(2001)]) == ["value 2001=50"]
    expect room.acknowledge() == ["value 1006=0"]
    expect room.acknowledge() == ["value 2001=50"]
    expect room.acknowledge().is_empty()
  })
}

test "unanswered point reads count toward the 10,000 waiting replies" {
  with_room("--k 1", room => {
    (last, extra) = each(
      (read_point(2001), read_point(2001)),
      (select(0.0), read_point(2001)),
      (read_point(2001), select(0.0)),
    )
    expect messages(room.submit(List.filled(10_000, read_point(2001)) + [last])).size == 1
    expect room.send([:control(:test)]) == [:control(:test_confirmed)]
    expect room.ask([extra]).is_empty() and room.is_closed
  })
}
