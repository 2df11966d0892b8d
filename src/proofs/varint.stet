// Why a number reads back, whatever is around it.
part of varint

spec fn encoding(number: Int) -> [u8] {
  claim result.size > 0 and (number < 0 or result[result.size - 1] < 128)

  if number < 128 {
    [u8.wrap(number)]
  } else {
    [u8.wrap(number % 128 + 128)] + encoding(number / 128)
  }
}

proof fn encoding_reads_back(bytes: [u8], at: Int, number: Int) {
  require number >= 0, appears_at(bytes, encoding(number), at)
  decreases number
  claim number_at(bytes, at) == number and end_of(bytes, at) == at + encoding(number).size

  if number >= 128 { encoding_reads_back(bytes, at + 1, number / 128) }
}

pub proof fn numbers_move(part: [u8], whole: [u8], offset: Int) {
  require appears_at(whole, part, offset)
  claim every at in 0..part.size {
    if end_of(part, at) <= part.size {
      end_of(whole, offset + at) == offset + end_of(part, at)
        and number_at(whole, offset + at) == number_at(part, at)
    }
  } by {
    number_moves(part, whole, offset, at)
  }
}

pub proof fn number_moves(part: [u8], whole: [u8], offset: Int, at: Int) {
  require appears_at(whole, part, offset), at >= 0
  decreases part.size - at
  claim if end_of(part, at) <= part.size {
    end_of(whole, offset + at) == offset + end_of(part, at)
      and number_at(whole, offset + at) == number_at(part, at)
  }

  if at < part.size { number_moves(part, whole, offset, at + 1) }
}

pub proof fn one_more_number(bytes: [u8], added: [u8], at: Int) {
  require 0 <= at <= bytes.size, (bytes.last() else 0) < 128, end_of(added, 0) == added.size
  decreases bytes.size - at
  claim numbers_from(bytes + added, at) == numbers_from(bytes, at) + [number_at(added, 0)]

  if at < bytes.size {
    number_moves(bytes, bytes + added, 0, at)
    one_more_number(bytes, added, end_of(bytes, at))
  } else {
    number_moves(added, bytes + added, bytes.size, 0)
  }
}
