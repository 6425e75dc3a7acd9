// The station's points: their addresses, and how each is read from the battery.
must only panic explicitly

import ./battery { Battery }

// Where the control room sends its setpoint commands.
pub const command_address = 3001

pub type Kind = status | measurement

pub table Point | address: u16 | kind: Kind {
  charging      | 1001         | :status
  discharging   | 1002         | :status
  charge_low    | 1003         | :status
  charge_high   | 1004         | :status
  empty         | 1005         | :status
  full          | 1006         | :status
  charge        | 2001         | :measurement  // percent
  power         | 2002         | :measurement  // kW
  setpoint      | 2003         | :measurement  // kW
}

pub fn Point.at(address: Int) -> Point? { Point.all.first_where(point => point.address == address) }

// A status is 0 or 1, and a measurement is in thousandths of its unit.
pub data Reading { point: Point, value: Int }

pub fn Point.read(self, battery: Battery) -> Reading {
  value = match self {
    :charging => flag(battery.power() < 0)
    :discharging => flag(battery.power() > 0)
    :charge_low => flag(battery.is_low())
    :charge_high => flag(battery.is_high())
    :empty => flag(battery.is_empty())
    :full => flag(battery.is_full())
    :charge => 100 * battery.charge_permille()
    :power => battery.power()
    :setpoint => battery.setpoint
  }

  Reading { point: self, value }
}

fn flag(is_on: Bool) -> Int {
  if is_on { 1 } else { 0 }
}

pub fn read_all(battery: Battery) -> List<Reading> { Point.all.map(point => point.read(battery)) }

// The most times that the readings can still change if the battery is left alone or stopped. The
// charge only moves one way, and each alarm only flips once on that way.
pub spec fn changes_left(battery: Battery) -> Int {
  claim 0 <= result <= 1005

  if battery.setpoint == 0 { return 0 }
  steps_down = battery.charge_permille()
    + flag(battery.is_full())
    + flag(battery.is_high())
    + flag(not battery.is_low())
    + flag(not battery.is_empty())
  steps = if battery.setpoint > 0 { steps_down } else { 1004 - steps_down }
  steps + 1  // for the stop
}
