// These tests run the real main on a simulated network and clock.
import server/scenarios { checkpoint, run_command, send_sigterm, wait, write_bytes }
import ./control_room { ControlRoom, interrogation }
import ./frame

with scenarios

fn with_server(flags: Str, scene: fn()) {
  scenarios.run(main, settings: "--listen 127.0.0.1:8090 {flags}".words().list(), scene)
}

test "a test frame is confirmed, even if it arrives in pieces" {
  with_server("", () => {
    expect write_bytes("a", [0x68, 4, 0x43], 1s).bytes().is_empty()
    expect write_bytes("a", [0, 0, 0], 1s).bytes() == [0x68, 4, 0x83, 0, 0, 0]
  })
}

test "a malformed frame closes the connection" {
  with_server("", () => { expect write_bytes("a", [0x68, 2, 0, 0], 1s).is_closed() })
}

test "a shutdown doesn't wait for an idle client" {
  with_server("", () => {
    _ = write_bytes("a", [0x68, 4, 0x43, 0, 0, 0], 1s)
    since = checkpoint()
    send_sigterm()
    expect since.exit_codes() == [0]
    expect checkpoint().at - since.at < 1000
  })
}

test "data transfer starts and stops, and data outside it closes the connection" {
  with_server("", () => {
    var room = ControlRoom.start("a")
    expect room.send([:control(:stop)]) == [:control(:stop_confirmed)]
    expect room.send([:numbered(0, 0, [1])]).is_empty() and room.is_closed
  })
}

test "an idle link is tested at t3, and closed t1 later unless it answers" {
  with_server("--t1 3s --t2 1s --t3 90s", () => {
    var room = ControlRoom.start("a")
    expect room.listen(89s).is_empty()
    expect room.listen(1s) == [:control(:test)]
    expect room.send([:control(:test_confirmed)]).is_empty()
    expect room.listen(92s) == [:control(:test)] and not room.is_closed
    expect room.listen(1s).is_empty() and room.is_closed
  })
}

test "a peer that never speaks, or stops partway through a frame, is closed" {
  with_server("", () => {
    var room = ControlRoom { name: "a" }
    _ = write_bytes("a", if each(true, false) { [] } else { "\x68\x04".bytes }, 10ms)
    _ = room.listen(36s)
    expect room.is_closed
  })
}

test "settings that can't work are refused" {
  flags = each(
    "--k 0",
    "--k 32768",
    "--w 0",
    "--t3 0s",
    "--t1 10s",
    "--capacity-kwh 0",
    "--initial-percent 95",
    "--min-percent 50 --max-percent 50",
    "--common-address 65535",
  )
  scenarios.run(main, autostart: false, () => {
    expect run_command("--listen 127.0.0.1:8090 {flags}").exit_code == 2
  })
}

test "an interrogation reports every point" {
  with_server("--initial-percent 12", () => {
    var room = ControlRoom.start("a")
    expect room.ask([interrogation]) == [
      "interrogation confirmed",
      "report 1001=0 1002=0 1003=1 1004=0 1005=0 1006=0",
      "report 2001=12 2002=0 2003=0",
      "interrogation finished",
    ]
  })
}

test "other types and other stations' messages are sent back" {
  with_server("--common-address 7", () => {
    var room = ControlRoom.start("a")
    expect room.ask([interrogation, [45, 1, 6, 0, 7, 0, 1, 0, 0, 1]])
      == ["interrogation misaddressed", "type 45 unknown"]
  })
}

test "an interrogation that's under way can be canceled, but not repeated" {
  with_server("--k 1", () => {
    cancel: frame.Payload = [100, 1, 8, 0, 1, 0, 0, 0, 0, 20]
    var room = ControlRoom.start("a")
    expect room.ask([interrogation, interrogation, cancel, cancel]) == ["interrogation confirmed"]
    expect room.acknowledge() == ["interrogation refused"]
    expect room.acknowledge() == ["interrogation canceled"]
    expect room.acknowledge() == ["interrogation not canceled"]
    expect room.acknowledge().is_empty()
  })
}

test "while the window is full, frames are acknowledged, the link is tested, and t1 closes it" {
  with_server("--k 2 --w 3 --t1 9s --t2 2s --t3 4s", () => {
    var room = ControlRoom.start("a")
    expect room.ask([interrogation]).size == 2
    expect room.ask([interrogation, interrogation, interrogation]) == ["acknowledged 4"]
    expect room.ask([interrogation]).is_empty()
    expect room.listen(1.5s).is_empty()
    expect room.listen(1s) == [:acknowledgment(5)]
    expect room.listen(2s) == [:control(:test)]
    expect room.send([:control(:test_confirmed), :control(:test)]) == [:control(:test_confirmed)]
    expect room.listen(3s).is_empty() and not room.is_closed
    _ = room.listen(1.5s)
    expect room.is_closed
  })
}

test "a peer that stops reading is closed at t1" {
  with_server("--k 32767 --t1 5s --t2 1s", () => {
    _ = ControlRoom.start("a")
    unknown: frame.Payload = List.filled(249, u8(200))
    flood = List.filled_by(400, i => frame.Frame.numbered(i, 0, unknown).encode())
    _ = scenarios.write_bytes_until("a", flood.join([]), 0s, _ => true)
    since = checkpoint()
    wait(4.5s)
    expect not since.was_logged("closing")
    wait(1s)
    expect since.was_logged("stopped reading")
    expect write_bytes("a", [], 10ms).is_closed()
  })
}
