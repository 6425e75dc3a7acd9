// What all the connections share. A panic here would end the process, so the guards are proved.
must only panic explicitly

import ./battery { Battery }
import ./points { Reading }
import ./selection { Permit, Setpoint }

pub shared port Site = Station { snapshot, allows, execute, advance }

pub type Station { battery: Battery }
  claim every method except [execute] { @battery.setpoint == old @battery.setpoint }

pub data Snapshot { readings: List<Reading> }

pub fn Station.new(battery: Battery) -> Station { Station { battery } }

pub fn Station.snapshot(self) -> Snapshot { Snapshot { readings: points.read_all(@battery) } }

pub fn Station.advance(edit self, now: MonotonicTime) { @battery.advance(now) }

pub fn Station.allows(self, setpoint: Setpoint) -> Bool {
  setpoint.watts() is some(watts) and @battery.allows(watts)
}

// Returns whether the permit's value became the setpoint. Call `advance` first, so that the time
// until now is counted at the old power.
pub fn Station.execute(edit self, permit: Permit) -> Bool {
  claim result == (old self).allows(permit.setpoint)
  claim if result { permit.setpoint.watts() == @battery.setpoint }
  claim if not result { @battery.setpoint == old @battery.setpoint }

  @battery.execute(permit)
}
