import server/scenarios
import ./testing/clients { Client }
import ./testing/samples { at }
import ./testing/scenes { with_server }
import ./testing/wire { interrogation }

with scenarios

fn started(send_window: Window = 2) -> Link {
  settings = Settings {
    send_window,
    receive_window: 3,
    reply_timeout: 15s,
    ack_delay: 10s,
    idle_time: 20s,
  }

  var link = Link.new(settings, at(0s))
  expect link.receive(:control(:startdt), at(0s)) == :control(:startdt_confirmed)
  link
}

fn Link.hear(edit self, received: Frame, elapsed: Duration = 0s) {
  expect @receive(received, at(elapsed)) is none
}

fn Link.write_frame(edit self, elapsed: Duration = 0s) {
  _ = @send([1], 0)
  @start_t1(at(elapsed))
}

fn Link.fill_window(edit self) {
  while @can_send() { @write_frame() }
}

test "an acknowledgment opens the window by as much as it covers" {
  var link = started()
  link.fill_window()
  link.hear(:acknowledgment(0))
  expect not link.can_send()
  link.hear(:numbered(0, 1, [1]))
  expect link.send([7], 0) == :numbered(2, 1, [7])
  expect not link.can_send()
}

test "numbers wrap around in both directions" {
  var link = started()
  for count in 0..70_000 {
    number = count % 32_768
    link.hear(:numbered(number, number, [1]))
    expect link.send([1], 0) == :numbered(number, (count + 1) % 32_768, [1])
  }
}

test "the largest window can be acknowledged at once" {
  var link = started(send_window: 32_767)
  link.fill_window()
  link.hear(:acknowledgment(32_767))
  expect link.reply_deadline() is none
}

test "a frame that doesn't fit the numbering is a fault" {
  var link = started()
  link.fill_window()
  link.hear(:acknowledgment(1))
  expect link.receive(:acknowledgment(each(0, 3)), at(0s)) fails :bad_acknowledgment
  expect link.receive(:numbered(1, 1, [1]), at(0s)) fails :out_of_sequence
}

test "frames are acknowledged after w of them, or t2 after the first" {
  var link = started()
  for number in 0..3 {
    expect link.due_frames(at(0s)).is_empty()
    link.hear(:numbered(number, 0, [1]))
  }

  expect link.due_frames(at(0s)) == [:acknowledgment(3)]

  link.hear(:numbered(3, 0, [1]), 1s)
  link.hear(:numbered(4, 0, [1]), 5s)
  expect link.next_deadline() == at(11s)
  expect link.due_frames(at(11s)) == [:acknowledgment(5)]
}

test "t1 runs from when the oldest unacknowledged frame was sent" {
  var link = started()
  link.write_frame(0s)
  link.write_frame(4s)
  link.hear(:acknowledgment(1), 14s)
  expect link.due_frames(at(18.999s)).is_empty() and not link.has_t1_run_out(at(18.999s))
  expect link.has_t1_run_out(at(19s))
}

test "only its confirmation answers a test" {
  var link = started()
  expect link.due_frames(at(20s)) == [:control(:test)]
  link.start_t1(at(20s))
  link.hear(:control(:test_confirmed), 21s)
  expect link.next_deadline() == at(41s) and not link.has_t1_run_out(at(41s))
  expect link.due_frames(at(41s)) == [:control(:test)]
  link.start_t1(at(41s))
  link.hear(:acknowledgment(0), 50s)
  expect link.has_t1_run_out(at(56s))
}

test "a STOPDT is confirmed once both sides have acknowledged everything" {
  var link = started()
  link.write_frame(0s)
  link.hear(:numbered(0, 0, [1]))
  link.hear(:control(:stopdt))
  expect not link.can_send()
  expect link.due_frames(at(0s)) == [:acknowledgment(1)]
  link.hear(:acknowledgment(1))
  expect link.due_frames(at(0s)) == [:control(:stopdt_confirmed)]
  expect link.receive(:numbered(1, 1, [1]), at(0s)) fails :not_started
}

test "events count as delivered only when their frame is acknowledged" {
  var link = started()
  _ = link.send([1], 41)
  _ = link.send([1], 42)
  expect link.events_delivered == 0
  link.hear(:acknowledgment(1))
  expect link.events_delivered == 41
}

test "t1 runs from when a frame or a test is written, which puts back no earlier one's" {
  var link = started()
  link.write_frame(0s)
  _ = link.send([1], 0)
  link.start_t1(at(9s))
  expect link.reply_deadline() == at(15s)
  link.hear(:acknowledgment(1), 10s)
  expect link.reply_deadline() == at(24s)

  link.hear(:acknowledgment(2), 10s)
  expect link.due_frames(at(30s)) == [:control(:test)] and not link.has_t1_run_out(at(50s))
  link.start_t1(at(50s))
  link.start_t1(at(60s))
  expect link.reply_deadline() == at(65s)
}

// The rest run the real main on a simulated network and clock.

test "a STOPDT is confirmed, and data after it closes the connection" {
  with_server("", () => {
    var client = Client.start("a")
    expect client.send([:control(:stopdt)]) == [:control(:stopdt_confirmed)]
    expect client.send([:numbered(0, 0, [1])]).is_empty() and client.is_closed
  })
}

test "a confirmation of a STARTDT or a STOPDT closes the connection" {
  with_server("", () => {
    var client = Client.start("a")
    expect client.send([:control(each(:startdt_confirmed, :stopdt_confirmed))]).is_empty()
    expect client.is_closed
  })
}

test "an idle link is tested at t3, and closed t1 later unless it answers" {
  with_server("--t1 3s --t2 1s --t3 90s", () => {
    var client = Client.start("a")
    expect client.listen(89s).is_empty()
    expect client.listen(1s) == [:control(:test)]
    expect client.send([:control(:test_confirmed)]).is_empty()
    expect client.listen(92s) == [:control(:test)] and not client.is_closed
    expect client.listen(1s).is_empty() and client.is_closed
  })
}

test "while the window is full, frames are acknowledged, the link is tested, and t1 closes it" {
  with_server("--k 2 --w 3 --t1 9s --t2 2s --t3 4s", () => {
    var client = Client.start("a")
    expect client.ask([interrogation]).size == 2
    expect client.ask([interrogation, interrogation, interrogation]) == ["acknowledged 4"]
    expect client.ask([interrogation]).is_empty()
    expect client.listen(1.5s).is_empty()
    expect client.listen(1s) == [:acknowledgment(5)]
    expect client.listen(2s) == [:control(:test)]
    expect client.send([:control(:test_confirmed), :control(:test)]) == [:control(:test_confirmed)]
    expect client.listen(3s).is_empty() and not client.is_closed
    _ = client.listen(1.5s)
    expect client.is_closed
  })
}

test "the frames that the station sends later don't put back t1" {
  with_server("--k 100 --t1 9s --t2 2s", () => {
    var client = Client.start("a")
    for _ in 0..9 {
      expect client.ask([interrogation]).size == 4 and not client.is_closed
      _ = client.listen(1s)
    }

    expect client.is_closed
  })
}

test "the frames that the station receives later don't put back t2" {
  with_server("--k 1 --w 100 --t1 9s --t2 2s", () => {
    var client = Client.start("a")
    expect client.ask([interrogation]).size == 1
    for _ in 0..3 {
      expect client.ask([interrogation]).is_empty() and client.listen(600ms).is_empty()
    }

    expect client.listen(300ms) == [:acknowledgment(4)]
  })
}
