// Numbers in a world's file, which take a byte for each seven bits, from the lowest up.

pub inline fn put(edit bytes: List<u8>, number: Size) {
  var rest = number
  while rest >= 128 {
    bytes.push(u8(rest & 127) | 128)
    rest >>= 7
  }

  bytes.push(u8(rest))
}

// For bytes that have passed their checksum, and so are as the program wrote them.
pub inline fn read(bytes: [u8], edit at: Int) -> Size {
  var number = 0
  for shift in 0..56 by 7 {
    byte = bytes[at]
    at += 1
    number |= Int(byte & 127) << shift
    if byte < 128 { return number }
  }

  panic("a saved number is a size")
}

test "a number reads back" {
  number = each(0, 127, 128, 16_383, 16_384, (1 << 56) - 1)
  var bytes = List<u8>(), at = 0
  put(edit bytes, number)
  expect read(bytes, edit at) == number and at == bytes.size
}
