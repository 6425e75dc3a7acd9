// The frames of IEC 60870-5-104 (APDUs): a start byte, a length, four control bytes and, in a
// numbered frame, one message (an ASDU).

const start_byte: u8 = 0x68
const control_size = 4
const max_length = 253

pub const sequence_modulus = 32_768

pub type Sequence = Int where 0 <= it < sequence_modulus
pub type Payload = List<u8> where 1 <= it.size <= max_length - control_size

// The link-control functions and their confirmations. STARTDT turns data transfer on, STOPDT turns
// it off, and TESTFR tests the link.
pub table Control   | code: u8 {
  startdt           | 0x07
  startdt_confirmed | 0x0b
  stopdt            | 0x13
  stopdt_confirmed  | 0x23
  test              | 0x43
  test_confirmed    | 0x83
}

// The I, S and U formats. `expects` is the number of the next frame that the sender expects, so it
// acknowledges all those before it.
pub type Frame =
  | numbered(number: Sequence, expects: Sequence, payload: Payload)
  | acknowledgment(expects: Sequence)
  | control(Control)

pub data BadFrame {}

BadFrame is Shown {
  fn text(self) -> LogLine { "it sent a malformed frame" }
}

// A frame's bytes, as the standard gives them.
pub spec fn is_encoding(bytes: [u8], frame: Frame) -> Bool {
  if bytes.size < 6 or bytes[0] != 0x68 or bytes[1] != bytes.size - 2 { return false }
  first = bytes[2] + 256 * bytes[3]
  second = bytes[4] + 256 * bytes[5]
  match frame {
    :numbered(number, expects, payload) =>
      first == 2 * number and second == 2 * expects and bytes[6..] == payload
    :acknowledgment(expects) => first == 1 and second == 2 * expects and bytes.size == 6
    :control(control) => first == control.code and second == 0 and bytes.size == 6
  }
}

// Returns the frame that `input` begins with and its size, or none if it hasn't all arrived.
pub fn decode(input: [u8]) -> (Frame, Size)? fails BadFrame {
  claim never panics

  // Only a frame's exact bytes are read as that frame.
  claim if succeeds and result is some((frame, size)) {
    size <= input.size and is_encoding(input[..size], frame)
  }

  if (try input.get(0)) != start_byte { fail BadFrame {} }
  length = Int(try input.get(1))
  if not control_size <= length <= max_length { fail BadFrame {} }
  body = try input.slice(2, 2 + length)
  frame = decode_body(body) else fail BadFrame {}
  (frame, 2 + length)
}

fn decode_body(body: [u8]) -> Frame? {
  first = Int(try body.le16(0))
  second = Int(try body.le16(2))
  payload = body[control_size..]
  if second % 2 != 0 { return none }
  if first % 2 == 0 {
    return :numbered(first / 2, second / 2, try Payload.of(copy payload))
  }

  if not payload.is_empty() { return none }
  if first == 1 { return :acknowledgment(second / 2) }
  if second != 0 { return none }
  :control(try Control.all.first_where(control => Int(control.code) == first))
}

pub fn Frame.encode(self) -> List<u8> {
  claim is_encoding(result, self)

  match self {
    :numbered(number, expects, payload) => assemble(u16(2 * number), u16(2 * expects), payload)
    :acknowledgment(expects) => assemble(1, u16(2 * expects), [])
    :control(control) => assemble(control.code, 0, [])
  }
}

fn assemble(first: u16, second: u16, payload: [u8]) -> List<u8> {
  require payload.size <= max_length - control_size

  var bytes: List<u8> = [start_byte, u8(control_size + payload.size)]
  bytes.put_le16(first)
  bytes.put_le16(second)
  bytes.extend(payload)
  bytes
}
