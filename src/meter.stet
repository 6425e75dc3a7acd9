// The energy meter: what a freeze makes of the battery's totals, and which boundaries get one.
must not panic

import ./battery { Millijoules, Totals }

const millijoules_per_wh = 3_600_000
const count_modulus = 1 << 31
const number_modulus = 32

pub table Counter | address: u16 {
  charged         | 4001
  discharged      | 4002
}

// It divides a day, so boundaries that are counted from 1970 are counted from every midnight.
pub type Period = Duration
  where it >= 1s and it.micros() % 1_000_000 == 0 and 86_400 % it.seconds() == 0,
    "must be whole seconds that divide 24h"

pub type WattHours = Int where 0 <= it < count_modulus
pub type FreezeNumber = Int where 0 <= it < number_modulus

// One total as it's sent.
pub data Count {
  counter: Counter,
  watt_hours: WattHours,
  number: FreezeNumber,
  has_carry: Bool,
  is_adjusted: Bool,
}

// `previous` is the totals of the freeze before, and `is_adjusted` is whether the clock has been
// moved since then.
pub data Freeze { totals: Totals, previous: Totals, number: FreezeNumber, is_adjusted: Bool }

pub fn Freeze.count(self, counter: Counter) -> Count {
  // These spell their numbers out, so that they share no constant with the code.
  spec total = if counter.address == 4001 { @totals.charged } else { @totals.discharged }
  spec earlier = if counter.address == 4001 { @previous.charged } else { @previous.discharged }
  claim result.watt_hours == total / 3_600_000 % 2_147_483_648
  claim result.has_carry
    == (total / 3_600_000 / 2_147_483_648 > earlier / 3_600_000 / 2_147_483_648)
  claim result.counter == counter and result.number == @number
  claim result.is_adjusted == @is_adjusted

  whole = counter.read(@totals) / millijoules_per_wh
  whole_before = counter.read(@previous) / millijoules_per_wh
  Count {
    counter,
    watt_hours: Int(whole % count_modulus),
    number: @number,
    has_carry: whole / count_modulus > whole_before / count_modulus,
    is_adjusted: @is_adjusted,
  }
}

fn Counter.read(self, totals: Totals) -> Millijoules {
  match self {
    :charged => totals.charged
    :discharged => totals.discharged
  }
}

pub type Meter {
  pub readonly period: Period?,
  pub readonly last_boundary: Moment? = none,  // the one that was last frozen
  pub readonly latest: Freeze? = none,
  pub readonly is_adjusted: Bool = false,  // for the next freeze
}

pub fn Meter.new(period: Period? = none) -> Meter { Meter { period } }

pub spec fn Meter.is_behind(self, totals: Totals) -> Bool {
  if @latest is some(last) { last.totals.is_at_most(totals) } else { true }
}

pub fn Meter.freeze(edit self, totals: Totals) -> Freeze {
  proved require @is_behind(totals)  // So no freeze has a lower total than an earlier one.
  claim @latest == result and result.totals == totals
  claim result.is_adjusted == old @is_adjusted and not @is_adjusted
  claim match old @latest {
    some(last) => result.number == (last.number + 1) % 32 and result.previous == last.totals
    none => result.number == 1 and result.previous.charged == result.previous.discharged == 0
  }

  made = Freeze {
    totals,
    previous: @latest?.totals else Totals {},
    number: ((@latest?.number else 0) + 1) % number_modulus,
    is_adjusted: @is_adjusted,
  }

  @latest = made
  @is_adjusted = false
  made
}

pub fn Meter.note_boundary(edit self, boundary: Moment) { @last_boundary = boundary }

// It's a boundary that the clock reaches between `from` and `to`, and not the one last frozen.
pub spec fn Meter.is_due(self, moment: Moment, from: Moment, to: Moment) -> Bool {
  @is_boundary(moment) and from < moment <= to and moment != @last_boundary
}

pub spec fn Meter.is_boundary(self, moment: Moment) -> Bool {
  @period is some(period) and moment.micros() % period.micros() == 0
}

// From 1970 to 9999, far from where a Moment's arithmetic stops being exact.
pub spec fn is_dated(moment: Moment) -> Bool { 0 <= moment.seconds() <= 253_402_300_799 }

// The first boundary to freeze as the clock runs on from `from` to `to`.
pub fn Meter.first_due(self, from: Moment, to: Moment) -> Moment? {
  claim if result is some(boundary) { @period is not none and from < boundary <= to }
  claim if is_dated(from) and is_dated(to) {
    match result {
      some(first) => @is_due(first, from, to) and every other: Moment {
        if @is_due(other, from, to) { first <= other }
      }
      none => every other: Moment { not @is_due(other, from, to) }
    }
  }

  period = try @period
  next = from.round_down(period) + period
  boundary = if next == @last_boundary { next + period } else { next }
  if from < boundary <= to { boundary } else { none }
}

// The one boundary to freeze as the clock jumps from `from` to `to`.
pub fn Meter.due_at_jump(self, from: Moment, to: Moment) -> Moment? {
  claim if is_dated(from) and is_dated(to) {
    every boundary: Moment {
      (result == boundary)
        == (@is_due(boundary, from, to) and @period is some(period) and to - boundary < period)
    }
  }

  boundary = to.round_down(try @period)
  if boundary > from and boundary != @last_boundary { boundary } else { none }
}

// What a read of the totals gives: the latest freeze, or before any, the running totals with no
// number or flag.
pub fn Meter.read(self, running: Totals) -> Freeze {
  @latest else Freeze { totals: running, previous: running, number: 0, is_adjusted: false }
}

pub fn Meter.note_setting(edit self, moved_by: Duration) {
  if moved_by.abs() > 1s { @is_adjusted = true }
}
