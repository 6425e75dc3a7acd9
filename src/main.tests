// These tests run the real main on a simulated network and clock.
import server/scenarios { checkpoint, run_command, send_sigterm, write_bytes }
import ./control_room { ControlRoom }

with scenarios

fn with_server(flags: Str, scene: fn()) {
  scenarios.run(main, settings: "--listen 127.0.0.1:8090 {flags}".words().list(), scene)
}

test "a test frame is confirmed, even if it arrives in pieces" {
  with_server("", () => {
    expect write_bytes("a", [0x68, 4, 0x43], 1s).bytes().is_empty()
    expect write_bytes("a", [0, 0, 0], 1s).bytes() == [0x68, 4, 0x83, 0, 0, 0]
  })
}

test "a malformed frame closes the connection" {
  with_server("", () => { expect write_bytes("a", [0x68, 2, 0, 0], 1s).is_closed() })
}

test "a shutdown doesn't wait for an idle client" {
  with_server("", () => {
    _ = write_bytes("a", [0x68, 4, 0x43, 0, 0, 0], 1s)
    since = checkpoint()
    send_sigterm()
    expect since.exit_codes() == [0]
    expect checkpoint().at - since.at < 1000
  })
}

test "data transfer starts and stops, and data outside it closes the connection" {
  with_server("", () => {
    var room = ControlRoom.start("a")
    expect room.send([:control(:stop)]) == [:control(:stop_confirmed)]
    expect room.send([:numbered(0, 0, [1])]).is_empty() and room.is_closed
  })
}

test "an idle link is tested at t3, and closed t1 later unless it answers" {
  with_server("--t1 3s --t2 1s --t3 90s", () => {
    var room = ControlRoom.start("a")
    expect room.listen(89s).is_empty()
    expect room.listen(1s) == [:control(:test)]
    expect room.send([:control(:test_confirmed)]).is_empty()
    expect room.listen(92s) == [:control(:test)] and not room.is_closed
    expect room.listen(1s).is_empty() and room.is_closed
  })
}

test "a peer that never speaks, or stops partway through a frame, is closed" {
  with_server("", () => {
    var room = ControlRoom { name: "a" }
    _ = write_bytes("a", if each(true, false) { [] } else { "\x68\x04".bytes }, 10ms)
    _ = room.listen(36s)
    expect room.is_closed
  })
}

test "windows and timeouts that the standard rules out are refused" {
  flags = each("--k 0", "--k 32768", "--w 0", "--t3 0s", "--t1 10s")
  scenarios.run(main, autostart: false, () => {
    expect run_command("--listen 127.0.0.1:8090 {flags}").exit_code == 2
  })
}
