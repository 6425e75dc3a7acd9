// What the station does for one connection, apart from reading and writing its socket.
import ./frame { Frame }
import ./link { Link }

pub data Settings { link: link.Settings }

pub type Session { pub readonly link: Link }

pub fn Session.new(settings: Settings, now: MonotonicTime) -> Session {
  Session { link: Link.new(settings.link, now) }
}

// Handles a frame, if one has arrived, and returns the frames to send now. A failure ends the
// connection.
pub fn Session.step(edit self, received: Frame?, now: MonotonicTime) -> List<Frame> {
  var frames = List<Frame>()
  if received is some(incoming) and @link.receive(incoming, now) is some(confirmation) {
    frames.push(confirmation)
  }

  frames + @link.due_frames(now)
}
