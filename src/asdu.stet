// The messages inside numbered frames (ASDUs). Each has a type, a count of objects, a cause, an
// originator and the station's address, and then its objects, which begin with their addresses.
import time
import ./events { Event }
import ./frame { Payload }
import ./meter { Count, Counter, Freeze }
import ./points { Kind, Point, Reading }
import ./selection { Setpoint }

const header_size = 6
const object_address_size = 3

const totals_type: u8 = 15       // M_IT_NA_1
const frozen_type: u8 = 37       // M_IT_TB_1
const initialized_type: u8 = 70  // M_EI_NA_1

table CommandType | id: u8 | value_size: Size | may_broadcast: Bool {
  setpoint        | 50     | 5                | false  // C_SE_NC_1
  interrogation   | 100    | 1                | true   // C_IC_NA_1
  counter         | 101    | 1                | true   // C_CI_NA_1
  point_read      | 102    | 0                | false  // C_RD_NA_1
  synchronization | 103    | 7                | true   // C_CS_NA_1
}

fn CommandType.of(id: u8) -> CommandType? { CommandType.all.first_where(known => known.id == id) }

const spontaneous: u8 = 3
const initialized: u8 = 4
const requested: u8 = 5
const activation: u8 = 6
const deactivation: u8 = 8
const interrogated: u8 = 20
const counters_requested: u8 = 37
const test_bit: u8 = 0x80

const select_bit: u8 = 0x80
const invalid_bit: u8 = 0x80
const summer_time_bit: u8 = 0x80
const carry_bit: u8 = 0x20
const adjusted_bit: u8 = 0x40
const whole_station: u8 = 20
const read_all_counters: u8 = 5
const freeze_all_counters: u8 = 69
const broadcast_address = 0xffff

pub type StationAddress = Int where 1 <= it < broadcast_address

// A reply repeats its request with another cause, in which 0x40 marks a refusal.
pub table Reply   | cause: u8 {
  confirmed       | 7
  refused         | 0x40 + 7
  canceled        | 9
  not_canceled    | 0x40 + 9
  finished        | 10
  unknown_type    | 0x40 + 44
  unknown_cause   | 0x40 + 45
  unknown_station | 0x40 + 46
  unknown_object  | 0x40 + 47
}

pub type Command =
  | interrogate
  | cancel_interrogation
  | select(Setpoint)
  | execute(Setpoint)
  | cancel_selection
  | synchronize(Moment)
  | freeze
  | read_totals
  | read_point(Point)
  | unsupported(Reply)

pub type Request { pub readonly command: Command, pub readonly bytes: Payload }
  where bytes.size >= header_size

pub data BadMessage {}

BadMessage is Shown {
  fn text(self) -> LogLine { "it sent a malformed message" }
}

// The bytes of a real select or execute. These are written from the standard, and share no constant
// with the parser.
pub spec fn is_select(bytes: [u8], station: Int, setpoint: Setpoint) -> Bool {
  activates(bytes, station, setpoint) and bytes[13] == setpoint.qualifier + 128
}

pub spec fn is_execute(bytes: [u8], station: Int, setpoint: Setpoint) -> Bool {
  activates(bytes, station, setpoint) and bytes[13] == setpoint.qualifier and bytes[13] < 128
}

spec fn activates(bytes: [u8], station: Int, setpoint: Setpoint) -> Bool {
  bytes.size == 14
    and bytes[0] == 50  // a float setpoint
    and bytes[1] == 1   // one object
    and bytes[2] == 6   // an activation, which is neither a test nor negative
    and little_endian(bytes[4..6]) == station
    and little_endian(bytes[6..9]) == 3001
    and little_endian(bytes[9..13]) == setpoint.kilowatt_bits
}

// The bytes of a real clock synchronization, for a time that's valid and isn't summer time.
pub spec fn is_synchronization(bytes: [u8], station: Int, moment: Moment) -> Bool {
  is_station_command(bytes, 103, station)
    and bytes[9..] is [ms_low, ms_high, minute, hour, day, month, year]
    and minute < 128
    and hour < 128
    and year % 128 < 100
    and time.Date.of(2000 + year % 128, month % 16, day % 32) is some(date)
    and moment.ms() - date.start_of_day().ms()
      == 3_600_000 * (hour % 32) + 60_000 * (minute % 64) + 256 * ms_high + ms_low
}

pub spec fn is_freeze(bytes: [u8], station: Int) -> Bool {
  is_station_command(bytes, 101, station) and bytes[9..] is [69]
}

pub spec fn is_point_read(bytes: [u8], station: Int, point: Point) -> Bool {
  bytes is [102, 1, 5, _, station_low, station_high, low, high, 0]
    and station_low + 256 * station_high == station
    and low + 256 * high == point.address
}

// An activation of object 0, for this station or for all.
spec fn is_station_command(bytes: [u8], type_id: Int, station: Int) -> Bool {
  bytes is [given_type, 1, 6, _, low, high, 0, 0, 0, _, ..]
    and given_type == type_id
    and (low + 256 * high == station or low + 256 * high == 65_535)
}

pub fn parse(payload: Payload, station: StationAddress) -> Request fails BadMessage {
  claim never panics

  // Every real execute is read as one, with its own value, and nothing else is. So is a select.
  claim every setpoint: Setpoint {
    (succeeds and result.command == :execute(setpoint)) == is_execute(payload, station, setpoint)
  }

  claim every setpoint: Setpoint {
    (succeeds and result.command == :select(setpoint)) == is_select(payload, station, setpoint)
  }

  claim if succeeds and result.command is :synchronize(moment) {
    is_synchronization(payload, station, moment)
  }

  claim (succeeds and result.command is :freeze) == is_freeze(payload, station)

  claim every point: Point {
    (succeeds and result.command == :read_point(point)) == is_point_read(payload, station, point)
  }

  // Whatever else is in a point read, it's never taken for another command.
  claim if succeeds and payload is [102, ..] {
    result.bytes == payload and result.command is :read_point(_) | :unsupported(_)
  }

  if payload.size < header_size { fail BadMessage {} }

  // A broadcast is answered under the station's own address.
  var bytes = copy payload
  if CommandType.of(bytes[0])?.may_broadcast == true and bytes.le16(4) == broadcast_address {
    bytes[4] = u8(station % 256)
    bytes[5] = u8(station / 256)
  }

  command = parse_command(bytes, station) else fail BadMessage {}
  Request { command, bytes }
}

// Returns none for a malformed message. Otherwise a bad one is sent back with its first fault, in
// the order of these checks.
fn parse_command(bytes: [u8], station: StationAddress) -> Command? {
  [type_id, count, cause, _, _, _, ..] = bytes else return none
  command_type = CommandType.of(type_id) else return :unsupported(:unknown_type)
  value_at = header_size + object_address_size
  if count != 1 or bytes.size != value_at + command_type.value_size { return none }
  if Int(try bytes.le16(4)) != station { return :unsupported(:unknown_station) }
  if not command_type.knows_cause(cause) { return :unsupported(:unknown_cause) }

  object = Int(try bytes.le16(header_size)) + 0x1_0000 * Int(bytes[header_size + 2])
  value = bytes[value_at..]
  is_cancel = (cause & ~test_bit) == deactivation
  refusal = Command.unsupported(if is_cancel { :not_canceled } else { :refused })
  command: Command = match command_type {
    :setpoint if object == points.command_address =>
      parse_setpoint(try value.le32(0), value[4], is_cancel)
    :interrogation if object == 0 => parse_interrogation(value[0], is_cancel) else refusal
    :counter if object == 0 => parse_counter(value[0]) else refusal
    :point_read if Point.at(object) is some(point) => :read_point(point)
    :synchronization if object == 0 => parse_synchronization(value) else refusal
    else => return :unsupported(:unknown_object)
  }

  // A message that's marked as a test must not operate anything.
  if (cause & test_bit) != 0 { refusal } else { command }
}

fn CommandType.knows_cause(self, cause: u8) -> Bool {
  match self {
    // It has no confirmation in which to refuse a test, so the test bit makes an unknown cause.
    :point_read => cause == requested
    :counter | :synchronization => (cause & ~test_bit) == activation
    :setpoint | :interrogation => [activation, deactivation].has(cause & ~test_bit)
  }
}

fn parse_setpoint(kilowatt_bits: u32, qualifier: u8, is_cancel: Bool) -> Command {
  if is_cancel { return :cancel_selection }
  setpoint = Setpoint { kilowatt_bits, qualifier: qualifier & ~select_bit }
  if (qualifier & select_bit) != 0 { :select(setpoint) } else { :execute(setpoint) }
}

fn parse_interrogation(qualifier: u8, is_cancel: Bool) -> Command? {
  if qualifier != whole_station { return none }
  if is_cancel { :cancel_interrogation } else { :interrogate }
}

fn parse_counter(qualifier: u8) -> Command? {
  if qualifier == read_all_counters { return :read_totals }
  if qualifier == freeze_all_counters { :freeze } else { none }
}

fn parse_synchronization(value: [u8]) -> Command? { :synchronize(try parse_time(value)) }

// CP56Time2a, in UTC. The masks leave out the weekday and the reserved bits.
fn parse_time(bytes: [u8]) -> Moment? {
  [_, _, minute, hour, day, month, year] = bytes else return none
  if (minute & invalid_bit) != 0 or (hour & summer_time_bit) != 0 { return none }

  ms = Int(try bytes.le16(0))
  date = try time.Date.of(2000 + Int(year & 0x7f), month & 0x0f, day & 0x1f)
  clock = try time.TimeOfDay.of(hour & 0x1f, minute & 0x3f, ms / 1000)
  if date.year > 2099 { return none }
  date.at(time.TimeOfDay { ..clock, ms: ms % 1000 })
}

pub fn Request.reply(self, reply: Reply) -> Payload {
  var bytes = copy @bytes
  bytes[2] = (bytes[2] & test_bit) | reply.cause
  bytes
}

table reading_type(kind: Kind) -> u8 {
  :status      => 1   // M_SP_NA_1
  :measurement => 13  // M_ME_NC_1
}

// Answers an interrogation with those of the readings that are of one kind.
pub fn Request.report(self, kind: Kind, readings: [Reading]) -> Payload {
  chosen = readings.filter(reading => reading.point.kind == kind)
  var bytes = @report_header(reading_type(kind), u8(chosen.size), interrogated)
  for reading in chosen { put_reading(edit bytes, reading) }
  bytes
}

// Answers a read of the totals.
pub fn Request.report_totals(self, metered: Freeze) -> Payload {
  var bytes = @report_header(totals_type, u8(Counter.all.size), counters_requested)
  for counter in Counter.all { put_count(edit bytes, metered.count(counter)) }
  bytes
}

// Answers a point read.
pub fn Request.report_value(self, reading: Reading) -> Payload {
  // It repeats the point read's count, cause, originator, station and object.
  claim every station: Int {
    if is_point_read(@bytes, station, reading.point) { result[1..9] == @bytes[1..] }
  }

  claim if reading.point.address < 2000 {
    result[0] == 1 and result.size == 10 and result[9] == reading.value
  } else {
    result[0] == 13 and result.size == 14
  }

  var bytes = @report_header(reading_type(reading.point.kind), 1, requested)
  put_reading(edit bytes, reading)
  bytes
}

fn Request.report_header(self, type_id: u8, count: u8, cause: u8) -> List<u8> {
  var bytes: List<u8> = [type_id, count, cause]
  bytes.extend(@bytes[3..header_size])  // the originator and the station's address
  bytes
}

table event_type(kind: Kind) -> u8 {
  :status      => 30  // M_SP_TB_1
  :measurement => 36  // M_ME_TF_1
}

// The bytes of an end of initialization, which are also written from the standard.
pub spec fn is_end_of_initialization(bytes: [u8], station: Int) -> Bool {
  bytes is [70, 1, 4, 0, low, high, 0, 0, 0, 0] and low + 256 * high == station
}

pub fn event_message(event: Event, station: StationAddress) -> Payload {
  claim (event is :initialized) == is_end_of_initialization(result, station)

  match event {
    // The object's address is 0, and so is the qualifier, which means "local power switch on".
    :initialized => event_header(initialized_type, initialized, station) + [0, 0, 0, 0]
    :changed(reading, moment) => {
      var bytes = event_header(event_type(reading.point.kind), spontaneous, station)
      put_reading(edit bytes, reading)
      put_time(edit bytes, moment)
      bytes
    }
    :frozen(count, moment) => {
      var bytes = event_header(frozen_type, spontaneous, station)
      put_count(edit bytes, count)
      put_time(edit bytes, moment)
      bytes
    }
  }
}

fn event_header(type_id: u8, cause: u8, station: StationAddress) -> List<u8> {
  var bytes: List<u8> = [type_id, 1, cause, 0]
  bytes.put_le16(u16(station))
  bytes
}

// CP56Time2a, in UTC.
fn put_time(edit bytes: List<u8>, moment: Moment) {
  date = time.date(moment)
  clock = time.time_of_day(moment)
  bytes.put_le16(u16(1000 * clock.second + clock.ms))
  for field in [
    clock.minute,
    clock.hour,
    32 * date.weekday() + date.day,
    date.month,
    date.year % 100,
  ] {
    bytes.push(u8(field))
  }
}

// No quality flag is ever set, since a simulated reading is always good.
fn put_reading(edit bytes: List<u8>, reading: Reading) {
  bytes.put_le16(reading.point.address)
  bytes.push(0)
  match reading.point.kind {
    :status => bytes.push(u8(reading.value))
    :measurement => {
      bytes.put_le32(F32(F64(reading.value) / 1000.0).bits())
      bytes.push(0)
    }
  }
}

fn put_count(edit bytes: List<u8>, count: Count) {
  bytes.put_le16(count.counter.address)
  bytes.push(0)
  bytes.put_le32(u32(count.watt_hours))
  carry = if count.has_carry { carry_bit } else { 0 }
  adjusted = if count.is_adjusted { adjusted_bit } else { 0 }
  bytes.push(u8(count.number) | carry | adjusted)
}
