// These tests send the real main its frames in pieces, or malformed.
import server/scenarios { write_bytes }
import ./testing/clients { Client }
import ./testing/scenes { with_server }

with scenarios

test "a test frame is confirmed, even if it arrives in pieces" {
  with_server("", () => {
    expect write_bytes("a", [0x68, 4, 0x43], 1s).bytes().is_empty()
    expect write_bytes("a", [0, 0, 0], 1s).bytes() == [0x68, 4, 0x83, 0, 0, 0]
  })
}

test "a malformed frame closes the connection" {
  with_server("", () => { expect write_bytes("a", [0x68, 2, 0, 0], 1s).is_closed() })
}

test "a peer that never speaks, or stalls partway through a frame, is closed" {
  with_server("", () => {
    var client = Client { name: "a" }
    _ = write_bytes("a", if each(true, false) { [] } else { "\x68\x04".bytes }, 10ms)
    _ = client.listen(36s)
    expect client.is_closed
  })
}
