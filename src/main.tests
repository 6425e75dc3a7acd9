// These tests start and end the real main, on a simulated network and clock.
import server/scenarios { checkpoint, send_sigterm, write_bytes }
import ./frame
import ./testing/clients { Client }
import ./testing/scenes { with_fresh_server, with_server }
import ./testing/wire { execute, select }

with scenarios

test "a shutdown doesn't wait for an idle client" {
  with_server("", () => {
    _ = write_bytes("a", [0x68, 4, 0x43, 0, 0, 0], 1s)
    since = checkpoint()
    send_sigterm()
    expect since.exit_codes() == [0]
    expect checkpoint().at - since.at < 1000
  })
}

test "each start of the station is announced, until the announcement is acknowledged" {
  with_fresh_server("--common-address 7", () => {
    announced: List<frame.Frame> = [
      :control(:startdt_confirmed),
      :numbered(0, 0, [0x46, 1, 4, 0, 7, 0, 0, 0, 0, 0]),
    ]
    for _ in 0..2 {
      var first = Client { name: "a" }, second = Client { name: "b" }
      expect first.send([:control(:startdt)]) == announced
      scenarios.close("a")
      expect second.send([:control(:startdt)]) == announced
      expect second.acknowledge().is_empty()
      expect second.send([:control(:stopdt), :control(:startdt)])
        == [:control(:stopdt_confirmed), :control(:startdt_confirmed)]
      expect Client.start("c").backlog.is_empty()

      for name in ["b", "c"] { scenarios.close(name) }
      send_sigterm()
      scenarios.start([])
    }
  })
}

test "a crash that zeroes the setpoint is announced before any reading" {
  with_fresh_server("", () => {
    var before = Client.start("a")
    expect before.command([select(100.0), execute(100.0)]).last() == "finished"
    scenarios.kill()
    scenarios.start([])

    var after = Client.start("b")
    expect after.backlog == ["initialized"]
    expect after.measurements() == "2001=50 2002=0 2003=0"
  })
}
