// The hot loop, which finds the cells of a row that can be narrowed, 32 at a time.
//
// It only proposes. The network works out each new mask by itself, so a slip here could miss a
// conclusion but never draw a false one.
import /src/relations { Mask, compose, half_count, halves, mask_of_half }

// A row's size is a multiple of this.
pub const block_size = 32

// What one mask composes to with each value of each nibble of another. The first four tables hold
// the low bytes, and the last four the high bytes, so that a lookup is one vector shuffle.
type Shuffles = [[u8; 16]; 8]

const shuffles_by_half: [Shuffles; half_count] = make_shuffles()

fn make_shuffles() -> [Shuffles; half_count] {
  var made = [[[u8(0); 16]; 8]; half_count]
  for half in 0..half_count {
    for nibble in 0..4 {
      for value in 0..16 {
        second = Mask.of(value << (4 * nibble)) else continue  // The top nibble has just one bit.
        [low, high] = compose(mask_of_half(half), second).le_bytes()
        made[half][nibble][value] = low
        made[half][4 + nibble][value] = high
      }
    }
  }

  made
}

// Pushes each i at which `direct[i]` has a relation that `compose(first, onward[i])` lacks.
pub simd fn find_narrowable(first: Mask, onward: [Mask], direct: [Mask], edit found: List<u32>) {
  require onward.size == direct.size

  (low_half, high_half) = halves(first)
  var shuffles: Shuffles = [[0; 16]; 8]
  for row in 0..8 {
    for k in 0..16 {
      shuffles[row][k] = shuffles_by_half[low_half][row][k] | shuffles_by_half[high_half][row][k]
    }
  }

  var at: Size = 0
  while at + block_size <= onward.size {
    var lanes = narrowable_lanes(shuffles, onward, direct, at)
    while lanes != 0 {
      found.push(u32(at + lanes.trailing_zeros()))
      lanes &= lanes - 1
    }

    at += block_size
  }
}

inline fn narrowable_lanes(shuffles: Shuffles, onward: [Mask], direct: [Mask], at: Size) -> u32 {
  require at + block_size <= onward.size, at + block_size <= direct.size

  (onward_low, onward_high) = split_bytes(onward, at)
  (direct_low, direct_high) = split_bytes(direct, at)
  var lanes: u32 = 0
  for k in 0..block_size {
    (a, b) = (Int(onward_low[k] & 15), Int(onward_low[k] >> 4))
    (c, d) = (Int(onward_high[k] & 15), Int(onward_high[k] >> 4))
    low = shuffles[0][a] | shuffles[1][b] | shuffles[2][c] | shuffles[3][d]
    high = shuffles[4][a] | shuffles[5][b] | shuffles[6][c] | shuffles[7][d]
    excluded = (direct_low[k] & ~low) | (direct_high[k] & ~high)
    lanes |= if excluded != 0 { u32(1) << k } else { 0 }
  }

  lanes
}

inline fn split_bytes(row: [Mask], at: Size) -> ([u8; block_size], [u8; block_size]) {
  require at + block_size <= row.size

  var low = [u8(0); block_size], high = [u8(0); block_size]
  for k in 0..block_size {
    low[k] = u8.wrap(row[at + k])
    high[k] = u8.wrap(row[at + k] >> 8)
  }

  (low, high)
}
