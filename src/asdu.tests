import codec

fn hex(text: Str) -> Payload { codec.from_hex(text.replace(" ", "")) else panic("not hex") }

fn request(text: Str) -> Request { parse(hex(text), 0x0102) }

fn command(text: Str) -> Command { request(text).command }

const hundred_kw = Setpoint { kilowatt_bits: 0x42c8_0000, qualifier: 0 }

expect command("64 01 06 00 0201 000000 14") == :interrogate
expect command("64 01 08 00 0201 000000 14") == :cancel_interrogation
expect command("32 01 06 00 0201 b90b00 0000c842 80") == :select(hundred_kw)
expect command("32 01 06 00 0201 b90b00 0000c842 00") == :execute(hundred_kw)
expect command("32 01 08 00 0201 b90b00 0000c842 80") == :cancel_selection

test "what the station doesn't do is sent back with the reason" {
  (text, cause) = each(
    ("2d 01 06 00 0201 b90b00 01", 0x6c),           // a single command
    ("32 01 03 00 0201 b90b00 0000c842 00", 0x6d),  // spontaneous
    ("32 01 46 00 0201 b90b00 0000c842 00", 0x6d),  // negative
    ("32 01 06 00 0301 b90b00 0000c842 00", 0x6e),  // for another station
    ("32 01 06 00 ffff b90b00 0000c842 00", 0x6e),  // broadcast
    ("32 01 06 00 0201 ba0b00 0000c842 00", 0x6f),  // for another object
    ("32 01 06 00 0201 b90b01 0000c842 00", 0x6f),
    ("64 01 06 00 0201 010000 14", 0x6f),
    ("32 01 86 00 0201 b90b00 0000c842 00", 0xc7),  // a test
    ("32 01 88 00 0201 b90b00 0000c842 80", 0xc9),  // a test of a deactivation
    ("64 01 06 00 0201 000000 15", 0x47),           // of a group
  )
  :unsupported(reply) = command(text) else panic("it was accepted")
  expect request(text).reply(reply) == concat([hex(text)[..2], [u8(cause)], hex(text)[3..]])
}

test "a message of the wrong size or count is malformed" {
  text = each(
    "2d 01 06 00 02",
    "64 01 06 00 0201 000000",
    "64 01 06 00 0201 000000 14 00",
    "32 02 06 00 0201 b90b00 0000c842 00",
  )
  expect request(text) fails BadMessage {}
}

test "a broadcast interrogation is answered to its originator, under the station's address" {
  asked = request("64 01 06 07 ffff 000000 14")
  readings = [
    Reading { point: :charging, value: 1 },
    Reading { point: :full, value: 0 },
    Reading { point: :power, value: -100_000 },
  ]
  expect asked.reply(:confirmed) == hex("64 01 07 07 0201 000000 14")
  expect asked.report(:status, readings) == hex("01 02 14 07 0201 e90300 01 ee0300 00")
  expect asked.report(:measurement, readings) == hex("0d 01 14 07 0201 d20700 0000c8c2 00")
}

test "an event has its reading and its time" {
  sunday = time.parse("2027-01-31T23:59:58.999Z") else panic("not a time")
  alarm = Event.changed(Reading { point: :empty, value: 1 }, sunday)
  charge = Event.changed(Reading { point: :charge, value: 12_500 }, sunday)
  expect event_message(alarm, 0x0102) == hex("1e 01 03 00 0201 ed0300 01 77e6 3b 17 ff 01 1b")
  expect event_message(charge, 1) == hex("24 01 03 00 0100 d10700 00004841 00 77e6 3b 17 ff 01 1b")
}
