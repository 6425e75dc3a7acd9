// These tests read points from the real main, on a simulated network and clock.
import tasks
import server/scenarios { wait }
import ./testing/clients { Client }
import ./testing/scenes { with_client, with_fresh_server, with_server }
import ./testing/wire { execute, hex, interrogation, messages, read_point, select }

with scenarios

test "an interrogation reports every point" {
  with_server("--initial-percent 12", () => {
    var client = Client.start("a")
    expect client.ask([interrogation]) == [
      "interrogation confirmed",
      "report 1001=0 1002=0 1003=1 1004=0 1005=0 1006=0",
      "report 2001=12 2002=0 2003=0",
      "interrogation finished",
    ]
  })
}

test "a point read's only answer is the value" {
  with_client("", client => {
    expect messages(client.submit([hex("66 01 05 00 01 00 d1 07 00")]))
      == [hex("0d 01 05 00 01 00 d1 07 00 00 00 48 42 00")]
    expect client.acknowledge().is_empty() and client.listen(1s).is_empty()
  })
}

test "a point read brings the battery up to date, between two of the station's readings" {
  with_fresh_server("--capacity-kwh 1", () => {
    var client = Client.start("a")
    expect client.command([select(360.0)]) == ["confirmed"]

    wait(Clock.now().round_down(1s) + 1.01s - Clock.now())  // A reading falls on each second.
    client.post(execute(360.0))
    wait(50ms)
    expect client.ask([read_point(2001)]).last_items(4) == [
      "event 2003=360",
      "event 2001=49.5",
      "value 2001=49.5",
      "event 2001=49.1",  // the next reading
    ]
  })
}

// test/run.py has this case with two addresses.
test "a point's value goes to its originator, and to no other connection" {
  with_client("--initial-percent 12", client => {
    var other = Client.start("b")
    expect messages(client.submit([hex("66 01 05 09 01 00 eb 03 00")]))
      == [hex("01 01 05 09 01 00 eb 03 00 01")]
    expect client.ask([read_point(1005)]) == ["value 1005=0"]
    expect other.listen(1s).is_empty()
  })
}

test "a point read leaves a selection alone, and sees its execute" {
  with_client("", client => {
    expect client.ask([select(100.0), read_point(2003)]) == ["setpoint confirmed", "value 2003=0"]
    expect client.command([execute(100.0)]) == ["confirmed", "finished"]
    expect client.ask([read_point(2002), read_point(2003), read_point(1002), read_point(1001)])
      == ["value 2002=100", "value 2003=100", "value 1002=1", "value 1001=0"]
  })
}

test "a bad point read is sent back with its first fault, and leaves a selection alone" {
  with_client("--k 100 --w 100", client => {
    expect client.command([select(100.0)]) == ["confirmed"]
    for (text, cause) in [
      ("66 01 05 00 0100 000000", 0x6f),
      ("66 01 05 00 0100 b90b00", 0x6f),  // 3001
      ("66 01 05 00 0100 a10f00", 0x6f),  // 4001
      ("66 01 05 00 0100 a20f00", 0x6f),  // 4002
      ("66 01 05 00 0100 d10701", 0x6f),  // 2001 + 65536
      ("66 01 06 00 0100 d10700", 0x6d),
      ("66 01 08 00 0100 d10700", 0x6d),
      ("66 01 45 00 0100 d10700", 0x6d),  // negative
      ("66 01 85 00 0100 d10700", 0xed),  // a test
      ("66 01 85 09 0100 000000", 0xed),
      ("66 01 05 00 0200 d10700", 0x6e),
      ("66 01 05 00 ffff d10700", 0x6e),
      ("66 01 86 00 ffff 000000", 0xee),
    ] {
      var refusal = hex(text)
      refusal[2] = u8(cause)
      expect messages(client.submit([hex(text)])) == [refusal]
    }

    expect client.command([execute(100.0)]) == ["confirmed", "finished"]
  })
}

test "a point read with a byte too many closes the connection" {
  with_client("", client => {
    expect client.ask([hex("66 01 05 00 01 00 d1 07 00 00")]).is_empty() and client.is_closed
  })
}

test "clients that all read points at once each get just their own values" {
  with_server("", () => {
    var clients = List.filled_by(3, i => Client.start("client-{i}"))
    simulate(only: [], () => tasks.each(edit clients, (i, client) => {
      for address in [1001 + i, 1004 + i] {
        expect client.ask([read_point(u16(address))]) + client.drain() == ["value {address}=0"]
      }
    }))
  })
}
