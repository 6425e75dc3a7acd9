expect Frame.control(:startdt).encode() == [0x68, 4, 0x07, 0, 0, 0]
expect Frame.acknowledgment(32_767).encode() == [0x68, 4, 0x01, 0, 0xfe, 0xff]
expect Frame.numbered(128, 3, [9]).encode() == [0x68, 5, 0x00, 0x01, 0x06, 0, 9]

test "a frame reads back, whatever follows it, but not before it's whole" (
  frame: Frame,
  rest: [u8],
) {
  bytes = frame.encode()
  expect decode(bytes + rest) == (frame, bytes.size)
  for size in 0..bytes.size { expect decode(bytes[..size]) is none }
}

test "only the exact bytes of a frame are read as one" (body: [u8; 4], payload: [u8; 2]) {
  input: List<u8> = concat([[0x68, each(4, 6)], body, payload])
  (frame, size) = (decode(input) catch _ { return }) else panic("the frame is whole")
  expect frame.encode() == input[..size]
}

expect decode([0x69]) fails BadFrame {}
expect decode([0x68, 3]) fails BadFrame {}
expect decode([0x68, 254]) fails BadFrame {}
expect decode([0x68, 4, 0x00, 0, 0, 0]) fails BadFrame {}     // numbered, with no message
expect decode([0x68, 5, 0x01, 0, 0, 0, 9]) fails BadFrame {}  // an acknowledgment with one
expect decode([0x68, 4, 0x47, 0, 0, 0]) fails BadFrame {}     // two functions at once
