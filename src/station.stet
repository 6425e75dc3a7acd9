// What all the connections share. A panic here would end the process, so the guards are proved.
must only panic explicitly

import ./battery { Battery }
import ./points { Reading }

pub shared port Site = Station { snapshot }

pub type Station { battery: Battery }

pub data Snapshot { readings: List<Reading> }

pub fn Station.new(battery: Battery) -> Station { Station { battery } }

pub fn Station.snapshot(self) -> Snapshot { Snapshot { readings: points.read_all(@battery) } }
