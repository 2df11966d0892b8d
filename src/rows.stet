// The grid as it's saved, a row at a time.
//
// Most events are plainly before or after each other, or else unrelated. So a row has two bits for
// each cell, in blocks of 32, and then the masks of the cells that are none of those three.
import ./relations { Mask, Relation, anything }

const block = 32
const before = Relation.before.bit()
const after = Relation.after.bit()

// It ignores the bits above a cell's mask.
pub simd fn put(edit bytes: List<u8>, row: [u16]) {
  require row.size % block == 0

  start = bytes.size
  bytes.grow_by(row.size / 4, 0)
  for at in 0..row.size by block {
    var cells = [u16(0); block]
    whole = row[at..at + block]
    for k in 0..block { cells[k] = whole[k] & anything }
    var befores: u32 = 0, afters: u32 = 0, blanks: u32 = 0
    for k in 0..block {
      befores |= if cells[k] == before { u32(1) << k } else { 0 }
    }

    for k in 0..block {
      afters |= if cells[k] == after { u32(1) << k } else { 0 }
    }

    for k in 0..block {
      blanks |= if cells[k] == anything { u32(1) << k } else { 0 }
    }

    bytes.store_le32(start + at / 4, befores | blanks)
    bytes.store_le32(start + at / 4 + 4, afters | blanks)
    var others = ~(befores | afters | blanks)
    while others != 0 {
      bytes.put_le16(whole[others.trailing_zeros()] & anything)
      others &= others - 1
    }
  }
}

// `row` has to be as long as the one that was put.
pub simd fn read(bytes: [u8], edit row: [u16]) {
  require row.size % block == 0

  var next_other = row.size / 4
  for at in 0..row.size by block {
    edit cells = row[at..at + block]
    (befores, afters) = (bytes.load_le32(at / 4), bytes.load_le32(at / 4 + 4))
    for half in 0..2 {
      (half_befores, half_afters) =
        (u16.wrap(befores >> (16 * half)), u16.wrap(afters >> (16 * half)))
      for k in 0..16 {
        bit = u16(1) << k
        plain = if half_afters & bit == 0 { before } else { anything }
        cells[16 * half + k] = if half_befores & bit == 0 { after } else { plain }
      }
    }

    var others = ~(befores | afters)
    while others != 0 {
      cells[others.trailing_zeros()] = bytes.load_le16(next_other)
      next_other += 2
      others &= others - 1
    }
  }
}

test "a row reads back" (cells: [(u8, Mask); 64]) {
  row = cells.map(((kind, mask)) => u16([before, after, anything, mask][kind % 4]))
  var bytes: List<u8> = [9], found = List.filled(row.size, u16(0))
  put(edit bytes, row)
  read(bytes[1..], edit found)
  expect found == row
}
