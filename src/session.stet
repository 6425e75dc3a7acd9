// What the station does for one connection, apart from reading and writing its socket.
import ./asdu { Request, StationAddress }
import ./frame { Frame }
import ./link { Link }
import ./outbox { Outbox, TooManyReplies }
import ./station { Site }

pub data Settings { link: link.Settings, address: StationAddress }

pub type Session { settings: Settings, pub readonly link: Link, outbox: Outbox }

pub fn Session.new(settings: Settings, now: MonotonicTime) -> Session {
  Session { settings, link: Link.new(settings.link, now), outbox: Outbox.new() }
}

// Handles a frame, if one has arrived, and returns the frames to send now. A failure ends the
// connection.
pub fn Session.step(edit self, received: Frame?, now: MonotonicTime) -> List<Frame> {
  var frames = List<Frame>()
  if received is some(incoming) {
    if @link.receive(incoming, now) is some(confirmation) { frames.push(confirmation) }
    if incoming is :numbered(_, _, payload) { @answer(asdu.parse(payload, @settings.address)) }
  }

  latest = Site.snapshot()
  while @link.can_send() {
    payload = @outbox.next(latest) else break
    frames.push(@link.send(payload, now))
  }

  frames + @link.due_frames(now)
}

fn Session.answer(edit self, request: Request) {
  if @outbox.is_full() { fail TooManyReplies {} }
  match request.command {
    :interrogate => @outbox.interrogate(request, Site.snapshot())
    :cancel_interrogation => @outbox.cancel_interrogation(request)
    :select(_) | :execute(_) => @outbox.reply(request, :refused)
    :cancel_selection => @outbox.reply(request, :not_canceled)
    :unsupported(reply) => @outbox.reply(request, reply)
  }
}
