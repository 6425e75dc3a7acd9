// The command line.
import cli
import net
import ./link { Window }
import ./session

type Timeout = Duration where it > 0s, "must be more than 0s"

// Serves a simulated grid battery over IEC 60870-5-104.
pub data Options {
  listen: net.Address,  // where the control room connects, usually at port 2404
  k: Window = 12,       // the most frames to send without an acknowledgment
  w: Window = 8,        // the most frames to receive before acknowledging them
  t1: Timeout = 15s,    // how long to wait for an acknowledgment or a test's confirmation
  t2: Timeout = 10s,    // the longest to put off an acknowledgment
  t3: Timeout = 20s,    // how long a link may be silent before it's tested
} where t2 < t1, "--t2 must be less than --t1"

pub Options is cli.Cli

pub fn Options.session_settings(self) -> session.Settings {
  session.Settings {
    link: link.Settings {
      send_window: @k,
      receive_window: @w,
      reply_timeout: @t1,
      ack_delay: @t2,
      idle_time: @t3,
    },
  }
}
