import server/scenarios
import ./battery
import ./testing/clients { Client }
import ./testing/scenes { with_server }
import ./testing/wire { hex, interrogation }

fn request(text: Str) -> Request { parse(hex(text), 0x0102) }

fn command(text: Str) -> Command { request(text).command }

const hundred_kw = Setpoint { kilowatt_bits: 0x42c8_0000, qualifier: 0 }

expect command("64 01 06 00 0201 000000 14") == :interrogate
expect command("64 01 08 00 0201 000000 14") == :cancel_interrogation
expect command("32 01 06 00 0201 b90b00 0000c842 80") == :select(hundred_kw)
expect command("32 01 06 00 0201 b90b00 0000c842 00") == :execute(hundred_kw)
expect command("32 01 08 00 0201 b90b00 0000c842 80") == :cancel_selection
expect command("65 01 06 00 0201 000000 45") == :freeze
expect command("65 01 06 00 ffff 000000 45") == :freeze
expect command("65 01 06 00 0201 000000 05") == :read_totals
expect command("66 01 05 00 0201 d10700") == :read_point(:charge)

test "what the station doesn't do is sent back with the reason" {
  (text, cause) = each(
    ("2d 01 06 00 0201 b90b00 01", 0x6c),           // a single command
    ("32 01 03 00 0201 b90b00 0000c842 00", 0x6d),  // spontaneous
    ("32 01 46 00 0201 b90b00 0000c842 00", 0x6d),  // negative
    ("32 01 06 00 0301 b90b00 0000c842 00", 0x6e),  // for another station
    ("32 01 06 00 ffff b90b00 0000c842 00", 0x6e),  // broadcast
    ("32 01 06 00 0201 ba0b00 0000c842 00", 0x6f),  // for another object
    ("32 01 06 00 0201 b90b01 0000c842 00", 0x6f),
    ("64 01 06 00 0201 010000 14", 0x6f),
    ("32 01 86 00 0201 b90b00 0000c842 00", 0xc7),  // a test
    ("32 01 88 00 0201 b90b00 0000c842 80", 0xc9),  // a test of a deactivation
    ("64 01 06 00 0201 000000 15", 0x47),           // of a group
    ("65 01 06 00 0201 000000 01", 0x47),           // a group's totals
    ("65 01 06 00 0201 000000 85", 0x47),           // a freeze and a reset
    ("65 01 06 00 0201 000000 c5", 0x47),           // a reset
    ("65 01 08 00 0201 000000 45", 0x6d),
    ("65 01 06 00 0301 000000 45", 0x6e),
    ("65 01 06 00 0201 010000 45", 0x6f),
    ("65 01 86 00 0201 000000 45", 0xc7),
    ("67 01 08 00 0201 000000 0000 1e 0c 0f 06 1e", 0x6d),
    ("67 01 88 00 0201 000000 0000 1e 0c 0f 06 1e", 0xed),
    ("67 01 06 00 0301 000000 0000 1e 0c 0f 06 1e", 0x6e),
    ("67 01 06 00 0201 010000 0000 1e 0c 0f 06 1e", 0x6f),
    ("67 01 86 00 0201 000000 0000 1e 0c 0f 06 1e", 0xc7),
  )
  :unsupported(reply) = command(text) else panic("it was accepted")
  expect request(text).reply(reply) == concat([hex(text)[..2], [u8(cause)], hex(text)[3..]])
}

test "a message of the wrong size or count is malformed" {
  text = each(
    "2d 01 06 00 02",
    "64 01 06 00 0201 000000",
    "64 01 06 00 0201 000000 14 00",
    "32 02 06 00 0201 b90b00 0000c842 00",
    "65 01 06 00 0201 000000 45 00",
    "66 01 05 00 0201 d107",
    "66 00 05 00 0201 d10700",
    "66 81 05 00 0201 d10700",
    "66 02 05 00 0201 d10700 d20700",
    "66 01 06 00 0301 000000 00",
    "67 01 06 00 0201 000000 0000 1e 0c 0f 06",
  )
  expect request(text) fails BadMessage {}
}

test "a broadcast interrogation is answered to its originator, under the station's address" {
  asked = request("64 01 06 07 ffff 000000 14")
  readings = [
    Reading { point: :charging, value: 1 },
    Reading { point: :full, value: 0 },
    Reading { point: :power, value: -100_000 },
  ]
  expect asked.reply(:confirmed) == hex("64 01 07 07 0201 000000 14")
  expect asked.report(:status, readings) == hex("01 02 14 07 0201 e90300 01 ee0300 00")
  expect asked.report(:measurement, readings) == hex("0d 01 14 07 0201 d20700 0000c8c2 00")
}

test "a broadcast read of the totals is answered to its originator, under the station's address" {
  asked = request("65 01 06 07 ffff 000000 05")
  running = battery.Totals { charged: 3_600_000, discharged: 7_200_000 }
  expect asked.reply(:finished) == hex("65 01 0a 07 0201 000000 05")
  expect asked.report_totals(meter.Meter.new().read(running))
    == hex("0f 02 25 07 0201 a10f00 01000000 00 a20f00 02000000 00")
}

test "an event has its reading and its time" {
  sunday = time.parse("2027-01-31T23:59:58.999Z") else panic("not a time")
  alarm = Event.changed(Reading { point: :empty, value: 1 }, sunday)
  charge = Event.changed(Reading { point: :charge, value: 12_500 }, sunday)
  expect event_message(alarm, 0x0102) == hex("1e 01 03 00 0201 ed0300 01 77e6 3b 17 ff 01 1b")
  expect event_message(charge, 1) == hex("24 01 03 00 0100 d10700 00004841 00 77e6 3b 17 ff 01 1b")

  count = Count {
    counter: :discharged,
    watt_hours: 0x7f01_0203,
    number: 31,
    has_carry: true,
    is_adjusted: true,
  }

  expect event_message(:frozen(count, sunday), 1)
    == hex("25 01 03 00 0100 a20f00 0302017f 7f 77e6 3b 17 ff 01 1b")
}

test "a synchronization gives its time, whatever its weekday and reserved bits are" {
  (tag, expected) = each(
    ("0000 00 00 01 01 00", "2000-01-01T00:00:00Z"),
    ("5fea 3b 17 1f 0c 63", "2099-12-31T23:59:59.999Z"),
    ("0000 00 00 1d 02 00", "2000-02-29T00:00:00Z"),
    ("0000 1e 0c 2f 06 1e", "2030-06-15T12:30:00Z"),
    ("0000 5e 6c ef f6 9e", "2030-06-15T12:30:00Z"),
  )
  asked = request("67 01 06 07 {each("0201", "ffff")} 000000 {tag}")
  expect asked.command == :synchronize(time.parse(expected) else panic("not a time"))
  expect asked.reply(:confirmed) == hex("67 01 07 07 0201 000000 {tag}")
}

test "a time that's impossible, invalid or in summer time is refused" {
  tag = each(
    "60ea 1e 0c 0f 06 1e",  // second 60
    "0000 3c 0c 0f 06 1e",  // minute 60
    "0000 1e 18 0f 06 1e",  // hour 24
    "0000 1e 0c 00 06 1e",  // day 0
    "0000 1e 0c 1d 02 1e",  // 29 February 2030
    "0000 1e 0c 0f 00 1e",  // month 0
    "0000 1e 0c 0f 0d 1e",  // month 13
    "0000 1e 0c 0f 06 64",  // 2100
    "0000 9e 0c 0f 06 1e",  // invalid
    "0000 1e 8c 0f 06 1e",  // summer time
  )
  expect command("67 01 06 00 0201 000000 {tag}") == :unsupported(:refused)
}

test "every time tag of the century reads back as its time" (day: u16, ms: u32) {
  moment = Moment.from_seconds(946_684_800) + Int(day % 36_525) * 24h + Int(ms % 86_400_000) * 1ms
  var tag = List<u8>()
  put_time(edit tag, moment)
  expect parse_time(tag) == moment
}

test "other types and other stations' messages are sent back" with scenarios {
  with_server("--common-address 7", () => {
    var client = Client.start("a")
    expect client.ask([interrogation, [45, 1, 6, 0, 7, 0, 1, 0, 0, 1]])
      == ["interrogation misaddressed", "type 45 unknown"]
  })
}
