// The command line.
import addr
import cli
import net
import ./asdu { StationAddress }
import ./battery { Battery, KilowattHours, Kilowatts, Limits, Percent }
import ./link { Window }
import ./meter { Period }
import ./session

type Timeout = Duration where it > 0s, "must be more than 0s"

// Serves a simulated grid battery over IEC 60870-5-104.
pub data Options {
  listen: net.Address,  // where the control room connects, usually at port 2404
  control_room: List<addr.Addr>,  // an address of the control room; without one, any client is
  common_address: StationAddress = 1,  // the station's address in every message
  capacity_kwh: KilowattHours = 1000,  // the energy that the battery holds at 100%
  max_charge_kw: Kilowatts = 500,  // the rating for charging
  max_discharge_kw: Kilowatts = 500,  // the rating for discharging
  min_percent: Percent = 10,  // the charge at which discharging stops
  max_percent: Percent = 90,  // the charge at which charging stops
  initial_percent: Percent = 50,  // the charge to start with
  alarm_margin: Percent = 5,  // how many percent before either limit its alarm is raised
  meter_period: Period? = none,  // how often to freeze the energy totals, from midnight UTC
  select_timeout: Timeout = 10s,  // how long a selection can be executed for
  k: Window = 12,  // the most frames to send without an acknowledgment
  w: Window = 8,  // the most frames to receive before acknowledging them
  t1: Timeout = 15s,  // how long to wait for an acknowledgment or a test's confirmation
  t2: Timeout = 10s,  // the longest to put off an acknowledgment
  t3: Timeout = 20s,  // how long a link may be silent before it's tested
}
  where min_percent < max_percent, "--min-percent must be less than --max-percent",
    min_percent <= initial_percent <= max_percent,
    "--initial-percent must be from --min-percent to --max-percent",
    t2 < t1, "--t2 must be less than --t1"

pub Options is cli.Cli { control_room as "--control-room IP" }

pub fn Options.session_settings(self) -> session.Settings {
  session.Settings {
    link: link.Settings {
      send_window: @k,
      receive_window: @w,
      reply_timeout: @t1,
      ack_delay: @t2,
      idle_time: @t3,
    },
    address: @common_address,
    select_timeout: @select_timeout,
    control_room: @control_room,
  }
}

pub fn Options.battery(self, now: MonotonicTime) -> Battery {
  limits = Limits {
    capacity: @capacity_kwh,
    charge_rating: @max_charge_kw,
    discharge_rating: @max_discharge_kw,
    min_charge: @min_percent,
    max_charge: @max_percent,
    alarm_margin: @alarm_margin,
  }

  Battery.new(limits, @initial_percent, now)
}
