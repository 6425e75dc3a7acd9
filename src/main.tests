// These tests run the real main on a simulated network and clock.
import server/scenarios { checkpoint, send_sigterm, write_bytes }

with scenarios

fn with_server(scene: fn()) {
  scenarios.run(main, settings: ["--listen", "127.0.0.1:8090"], scene)
}

test "a test frame is confirmed, even if it arrives in pieces" {
  with_server(() => {
    expect write_bytes("a", [0x68, 4, 0x43], 1s).bytes().is_empty()
    expect write_bytes("a", [0, 0, 0], 1s).bytes() == [0x68, 4, 0x83, 0, 0, 0]
  })
}

test "a malformed frame closes the connection" {
  with_server(() => { expect write_bytes("a", [0x68, 2, 0, 0], 1s).is_closed() })
}

test "a shutdown doesn't wait for an idle client" {
  with_server(() => {
    _ = write_bytes("a", [0x68, 4, 0x43, 0, 0, 0], 1s)
    since = checkpoint()
    send_sigterm()
    expect since.exit_codes() == [0]
    expect checkpoint().at - since.at < 1000
  })
}
