// Writes a client's messages and reads the station's, going by the standard and not by asdu.stet.
import codec
import time
import ../frame { Frame, Payload }

pub fn hex(text: Str) -> Payload { codec.from_hex(text.replace(" ", "")) else panic("not hex") }

pub const interrogation: Payload = [100, 1, 6, 0, 1, 0, 0, 0, 0, 20]
pub const cancel_interrogation: Payload = [100, 1, 8, 0, 1, 0, 0, 0, 0, 20]
pub const freeze: Payload = [101, 1, 6, 0, 1, 0, 0, 0, 0, 69]
pub const read_totals: Payload = [101, 1, 6, 0, 1, 0, 0, 0, 0, 5]

pub fn read_point(address: u16) -> Payload {
  concat([[102, 1, 5, 0, 1, 0], address.le_bytes(), [0]])
}

const select_bit: u8 = 0x80

pub fn select(kilowatts: F32) -> Payload { setpoint_command(6, kilowatts, select_bit) }

pub fn execute(kilowatts: F32, qualifier: u8 = 0) -> Payload {
  setpoint_command(6, kilowatts, qualifier)
}

pub fn cancel_selection(kilowatts: F32) -> Payload { setpoint_command(8, kilowatts, select_bit) }

fn setpoint_command(cause: u8, kilowatts: F32, qualifier: u8) -> Payload {
  concat([[50, 1, cause, 0, 1, 0, 0xb9, 0x0b, 0], kilowatts.bits().le_bytes(), [qualifier]])
}

// A time on 15 June 2030, which is years ahead of the simulated machine's clock.
pub fn in_june(time_of_day: Str) -> Moment {
  time.parse("2030-06-15T{time_of_day}Z") else panic("not a time")
}

pub fn synchronize(moment: Moment) -> Payload {
  date = time.date(moment)
  clock = time.time_of_day(moment)
  concat([
    [103, 1, 6, 0, 1, 0, 0, 0, 0],
    u16(1000 * clock.second + clock.ms).le_bytes(),
    [clock.minute, clock.hour, date.day, date.month, date.year - 2000].map(field => u8(field)),
  ])
}

// Puts a frame in words.
pub fn describe(received: Frame) -> Text {
  match received {
    :acknowledgment(expects) => "acknowledged {expects}"
    :control(control) => "{control.name}"
    :numbered(_, _, message) => match (message[0], message[2]) {
      (1 | 13, 20) => "report {readings_text(message)}"
      (1 | 13, 5) => "value {readings_text(message)}"
      (30 | 36, 3) => "event {readings_text(message)}"
      (15, 37) => "totals {counts_text(message)}"
      (37, 3) => "frozen {counts_text(message)}"
      (70, 4) => "initialized"
      (50, cause) => "setpoint {cause_name(cause)}"
      (100, cause) => "interrogation {cause_name(cause)}"
      (101, cause) => "counters {cause_name(cause)}"
      (103, cause) => "clock {cause_name(cause)}"
      (type_id, cause) => "type {type_id} {cause_name(cause)}"
    }
  }
}

table cause_name(cause: u8) -> Str {
  7    => "confirmed"
  0x47 => "refused"
  9    => "canceled"
  0x49 => "not canceled"
  10   => "finished"
  0x6c => "unknown"
  0x6e => "misaddressed"
  else => "with another cause"
}

fn readings_text(message: [u8]) -> Text {
  readings(message).map(((address, value)) => "{address}={value}").join(" ")
}

// Each total's address, its value and then its last byte, as in "4001=800/01".
fn counts_text(message: [u8]) -> Text {
  objects = message[6..].chunks(if message[0] == 37 { 15 } else { 8 })
  var texts = List<Text>()
  for object in objects {
    value = object.le32(3) else panic("short")
    texts.push("{object.le16(0) else panic("short")}={value}/{object[7].hex(2)}")
  }

  expect texts.size == Int(message[1])
  texts.join(" ")
}

// Returns the address and the value of each object in a message.
pub fn readings(message: [u8]) -> List<(Int, F32)> {
  is_status = message[0] is 1 | 30
  time_size = if message[0] is 30 | 36 { 7 } else { 0 }
  objects = message[6..].chunks(time_size + if is_status { 4 } else { 8 })
  var found = List<(Int, F32)>()
  for object in objects {
    value = if is_status {
      F32(object[3])
    } else {
      F32.from_bits(object.le32(3) else panic("short"))
    }

    found.push((Int(object.le16(0) else panic("short")), value))
  }

  expect found.size == Int(message[1])
  found
}

pub fn messages(frames: [Frame]) -> List<Payload> {
  frames.filter_map(received => if received is :numbered(_, _, message) { message } else { none })
}

// The time tag of each event that has one.
pub fn time_tags(frames: [Frame]) -> List<Moment> {
  messages(frames).filter(message => message[2] == 3).map(message => {
    [low, high, minute, hour, day, month, year] = message.last_items(7) else panic("short")
    date = time.Date.of(2000 + Int(year), month, day % 32) else panic("not a date")
    date.start_of_day() + Int(hour) * 1h + Int(minute) * 1m + (Int(low) + 256 * Int(high)) * 1ms
  })
}
