// Numbers in a world's file, which take a byte for each seven bits, from the lowest up.
part proofs/varint

// The number that starts at this place.
pub spec fn number_at(bytes: [u8], at: Int) -> Int {
  decreases bytes.size - at
  claim result >= 0

  byte = Int(bytes.get(at) else 0)
  if byte < 128 { byte } else { byte - 128 + 128 * number_at(bytes, at + 1) }
}

// The place after that number, which is past the end if it's cut short.
pub spec fn end_of(bytes: [u8], at: Int) -> Int {
  decreases bytes.size - at
  claim result > at

  if (bytes.get(at) else 0) < 128 { at + 1 } else { end_of(bytes, at + 1) }
}

// The numbers from this place to the end.
pub spec fn numbers_from(bytes: [u8], at: Int) -> [Int] {
  decreases bytes.size - at

  if at >= bytes.size {
    []
  } else {
    [number_at(bytes, at)] + numbers_from(bytes, end_of(bytes, at))
  }
}

// `later` has the whole numbers of `bytes`, in the same places.
pub spec fn keeps_numbers(bytes: [u8], later: [u8]) -> Bool {
  every at in 0..bytes.size {
    if end_of(bytes, at) <= bytes.size {
      end_of(later, at) == end_of(bytes, at) and number_at(later, at) == number_at(bytes, at)
    }
  }
}

pub inline fn put(edit bytes: List<u8>, number: Size) {
  claim (old bytes).is_prefix_of(bytes) and bytes.size > old bytes.size
  claim bytes[bytes.size - 1] < 128
  claim number_at(bytes, old bytes.size) == number and end_of(bytes, old bytes.size) == bytes.size
  claim keeps_numbers(old bytes, bytes)
  claim number_at(bytes[old bytes.size..], 0) == number
    and end_of(bytes[old bytes.size..], 0) == bytes.size - old bytes.size

  var rest = number
  while rest >= 128 {
    bytes.push(u8(rest & 127) | 128)
    rest >>= 7
  }

  bytes.push(u8(rest))
  proof encoding_reads_back(bytes[old bytes.size..], 0, number)
  proof numbers_move(old bytes, bytes, 0)
}

// For bytes that have passed their checksum, and so are as the program wrote them.
pub inline fn read(bytes: [u8], edit at: Int) -> Size {
  claim result == number_at(bytes, old at) and at == end_of(bytes, old at)
  claim 0 <= old at and at <= bytes.size

  var number = 0
  for shift in 0..56 by 7 {
    invariant 0 <= number < 1 << shift and at == old at + shift / 7
    invariant number_at(bytes, old at) == number + (number_at(bytes, at) << shift)
    invariant end_of(bytes, old at) == end_of(bytes, at)

    byte = bytes[at]
    at += 1
    prove number | (Int(byte & 127) << shift) == number + (Int(byte & 127) << shift) by {
      cases shift
    }

    number |= Int(byte & 127) << shift
    if byte < 128 { return number }
  }

  panic("a saved number is a size")
}

test "a number reads back" {
  number = each(0, 127, 128, 16_383, 16_384, (1 << 56) - 1)
  var bytes = List<u8>(), at = 0
  put(edit bytes, number)
  expect read(bytes, edit at) == number and at == bytes.size
}
