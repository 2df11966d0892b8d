// The grid as it's saved, a row at a time.
//
// A row has a bit for each block of 32 cells that says anything, and then those blocks. Most events
// are plainly before or after each other, or else unrelated. So a block has two bits for each cell,
// and then the masks of the cells that are none of those three.
import ./relations { Mask, Relation, anything }

const block = 32
const before = Relation.before.bit()
const after = Relation.after.bit()

// It ignores the bits above a cell's mask.
pub simd fn put(edit bytes: List<u8>, row: [u16]) {
  require row.size % block == 0

  start = bytes.size
  bytes.grow_by(row.size.ceil_div(8 * block), 0)
  for at in 0..row.size by block {
    var cells = [u16(0); block]
    whole = row[at..at + block]
    for k in 0..block { cells[k] = whole[k] & anything }
    var befores: u32 = 0, afters: u32 = 0, blanks: u32 = 0
    for k in 0..block {
      befores |= if cells[k] == before { u32(1) << k } else { 0 }
    }

    for k in 0..block {
      afters |= if cells[k] == after { u32(1) << k } else { 0 }
    }

    for k in 0..block {
      blanks |= if cells[k] == anything { u32(1) << k } else { 0 }
    }

    if ~blanks == 0 { continue }
    bytes[start + at / block / 8] |= u8(1) << (at / block % 8)
    bytes.put_le64(u64(befores | blanks) | (u64(afters | blanks) << 32))
    var others = ~(befores | afters | blanks)
    while others != 0 {
      bytes.put_le16(whole[others.trailing_zeros()] & anything)
      others &= others - 1
    }
  }
}

// `row` has to be as long as the one that was put, and start out blank.
pub simd fn read(bytes: [u8], edit row: [u16]) {
  require row.size % block == 0

  var next = row.size.ceil_div(8 * block)
  for at in 0..row.size by block {
    if (bytes[at / block / 8] >> (at / block % 8)) & 1 == 0 { continue }
    edit cells = row[at..at + block]
    (befores, afters) = (bytes.load_le32(next), bytes.load_le32(next + 4))
    next += 8
    for half in 0..2 {
      (half_befores, half_afters) =
        (u16.wrap(befores >> (16 * half)), u16.wrap(afters >> (16 * half)))
      for k in 0..16 {
        bit = u16(1) << k
        plain = if half_afters & bit == 0 { before } else { anything }
        cells[16 * half + k] = if half_befores & bit == 0 { after } else { plain }
      }
    }

    var others = ~(befores | afters)
    while others != 0 {
      cells[others.trailing_zeros()] = bytes.load_le16(next)
      next += 2
      others &= others - 1
    }
  }
}

test "a row reads back" (cells: [(u8, Mask); 64], blank_blocks: u8) {
  kept = cells.map(((kind, mask)) => u16([before, after, anything, mask][kind % 4]))
  row = kept[..block] + List.filled<u16>(Int(blank_blocks) % 20 * block, anything) + kept[block..]
  var bytes: List<u8> = [9], found = List.filled<u16>(row.size, anything)
  put(edit bytes, row)
  read(bytes[1..], edit found)
  expect found == row
}
