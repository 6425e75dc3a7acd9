// These tests fill the real main's socket, on a simulated network and clock.
import server/scenarios { checkpoint, wait, write_bytes }
import ./testing/clients { Client }
import ./testing/scenes { with_server }
import ./testing/wire { describe, execute, interrogation, select }

with scenarios

// Asks for more replies than the socket holds, and reads none of them.
fn stop_reading(name: Str, first_number: frame.Sequence, followed_by: [frame.Frame] = []) {
  unknown: frame.Payload = List.filled(249, u8(200))
  flood = List.filled_by(400, i => frame.Frame.numbered(first_number + i, 0, unknown))
  bytes = (flood + followed_by).flat_map(outgoing => outgoing.encode())
  _ = scenarios.write_bytes_until(name, bytes, 0s, _ => true)
}

test "a peer that stops reading is closed at t1" {
  with_server("--k 32767 --t1 5s --t2 1s", () => {
    _ = Client.start("a")
    stop_reading("a", first_number: 0)
    since = checkpoint()
    wait(4.5s)
    expect not since.was_logged("closing")
    wait(1s)
    expect since.was_logged("didn't acknowledge")
    expect write_bytes("a", [], 10ms).is_closed()
  })
}

test "a peer that stops reading is closed at t1 from its oldest unacknowledged frame" {
  with_server("--k 32767 --t1 5s --t2 1s", () => {
    var client = Client.start("a")
    expect client.ask([interrogation]).size == 4
    wait(3s)
    stop_reading("a", first_number: 1)
    since = checkpoint()
    wait(1.5s)
    expect not since.was_logged("closing")
    wait(1s)
    expect since.was_logged("didn't acknowledge")
  })
}

test "a peer that stops reading has the whole of t1, however long that is" {
  t1 = each(20s, 100s, 255s)
  with_server("--k 32767 --t1 {t1.seconds()}s --t3 1h", () => {
    var client = Client.start("a")
    stop_reading("a", first_number: 0)
    wait(t1 - 2s)
    expect client.listen(1s).size == 400 and not client.is_closed
  })
}

test "a peer that keeps testing the link and reads nothing is closed before it can fill memory" {
  with_server("", () => {
    tests = List.filled(60_000, frame.Frame.control(:test).encode()).join([])
    since = checkpoint()
    _ = scenarios.write_bytes_until("a", tests, 0s, _ => true)
    wait(1s)
    expect since.was_logged("stopped reading")
  })
}

test "a stop is carried out at once, even while the socket is full" {
  with_server("--k 32767", () => {
    var client = Client.start("a"), watcher = Client.start("b")
    expect client.ask([select(1.0), execute(1.0)]).size == 6
    expect watcher.listen(10ms).map(describe).last() == "event 2003=1"
    stop: List<frame.Frame> = [:numbered(402, 0, select(0.0)), :numbered(403, 0, execute(0.0))]
    stop_reading("a", first_number: 2, followed_by: stop)
    expect watcher.listen(1s).map(describe).last() == "event 2003=0"
  })
}

test "events that are acknowledged while the socket is full don't come again" {
  with_server("--k 32767 --t1 5s --t2 1s", () => {
    var client = Client.start("a")
    expect client.ask([select(1.0), execute(1.0)]).size == 6
    stop_reading("a", first_number: 2, followed_by: [:acknowledgment(6)])
    wait(6s)
    expect Client.start("b").backlog == []
  })
}

test "a frame that's acknowledged while the socket is full doesn't run into t1" {
  with_server("--k 32767 --t1 5s --t2 1s", () => {
    var client = Client.start("a")
    expect client.ask([interrogation]).size == 4
    wait(3s)
    stop_reading("a", first_number: 1, followed_by: [:acknowledgment(4)])
    wait(3s)
    expect client.listen(1s).map(describe) == List.filled(400, "type 200 with another cause")
    expect not client.is_closed
  })
}
