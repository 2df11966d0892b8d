// Finds the cells of a row that can be narrowed, 64 at a time. It ignores the bits above a cell's
// mask.
import ./common_masks
import ./relations {
  Mask, Relation, anything, compose, half_count, halves, mask_of_half, mask_where,
}

// A row's size is a multiple of this.
pub const block_size = 64

// Pushes each i at which `direct[i]` has a relation that `compose(first, onward[i])` lacks.
pub inline fn find_narrowable(first: Mask, onward: [u16], direct: [u16], edit found: List<u32>) {
  if common_masks.code_of(first) is some(code) {
    find_by_ladder(ladders[code], onward, direct, edit found)
  } else {
    find_by_shuffles(first, onward, direct, edit found)
  }
}

// A common mask composes with any other to one of three, each within the next. Which it is depends
// only on whether the other has a relation of `to_middle`, or of `to_anything`.
data Ladder { to_middle: u16, to_anything: u16, least_excludes: u16, middle_excludes: u16 }

const ladders: List<Ladder> = common_masks.all.map(first => {
  rungs = Relation.all.map(relation => compose(first, relation.bit()))
  least = rungs.min_by(rung => rung.count_ones()) else anything
  middle = rungs.first_where(rung => rung != least and rung != anything) else anything
  Ladder {
    to_middle: mask_where(relation => rungs[Int(relation)] != least),
    to_anything: mask_where(relation => rungs[Int(relation)] == anything),
    least_excludes: anything & ~least,
    middle_excludes: anything & ~middle,
  }
})

simd fn find_by_ladder(ladder: Ladder, onward: [u16], direct: [u16], edit found: List<u32>) {
  require onward.size == direct.size

  Ladder { to_middle, to_anything, least_excludes, middle_excludes } = ladder
  var at: Size = 0
  while at + block_size <= onward.size {
    var lanes: u64 = 0
    for half in 0..2 {
      var excluded = [u16(0); 32], half_lanes: u32 = 0
      for k in 0..32 {
        second = onward[at + 32 * half + k]
        bounded = if second & to_middle == 0 { least_excludes } else { middle_excludes }
        excluded[k] = direct[at + 32 * half + k]
          & if second & to_anything == 0 { bounded } else { 0 }
      }

      for k in 0..32 {
        half_lanes |= if excluded[k] != 0 { u32(1) << k } else { 0 }
      }

      lanes |= u64(half_lanes) << (32 * half)
    }

    push_lanes(lanes, at, edit found)
    at += block_size
  }
}

inline fn push_lanes(lanes: u64, at: Size, edit found: List<u32>) {
  var rest = lanes
  while rest != 0 {
    found.push(u32(at + rest.trailing_zeros()))
    rest &= rest - 1
  }
}

// What one mask composes to with each value of each nibble of another. The first four tables hold
// the low bytes, and the last four the high bytes, so that a lookup is one vector shuffle.
type Shuffles = [[u8; 16]; 8]

const shuffles_by_half: [Shuffles; half_count] = make_shuffles()

fn make_shuffles() -> [Shuffles; half_count] {
  var made = [[[u8(0); 16]; 8]; half_count]
  for half in 0..half_count {
    for nibble in 0..4 {
      for value in 0..16 {
        second = u16(value << (4 * nibble)) & anything
        [low, high] = (compose(mask_of_half(half), second) | ~anything).le_bytes()
        made[half][nibble][value] = low
        made[half][4 + nibble][value] = high
      }
    }
  }

  made
}

simd fn find_by_shuffles(first: Mask, onward: [u16], direct: [u16], edit found: List<u32>) {
  require onward.size == direct.size

  (low_half, high_half) = halves(first)
  var shuffles: Shuffles = [[0; 16]; 8]
  for row in 0..8 {
    for k in 0..16 {
      shuffles[row][k] = shuffles_by_half[low_half][row][k] | shuffles_by_half[high_half][row][k]
    }
  }

  var at: Size = 0
  while at + block_size <= onward.size {
    push_lanes(narrowable_lanes(shuffles, onward, direct, at), at, edit found)
    at += block_size
  }
}

inline fn narrowable_lanes(shuffles: Shuffles, onward: [u16], direct: [u16], at: Size) -> u64 {
  require at + block_size <= onward.size, at + block_size <= direct.size

  (onward_low, onward_high) = split_bytes(onward, at)
  (direct_low, direct_high) = split_bytes(direct, at)
  var lanes: u64 = 0
  for k in 0..block_size {
    (a, b) = (Int(onward_low[k] & 15), Int(onward_low[k] >> 4))
    (c, d) = (Int(onward_high[k] & 15), Int(onward_high[k] >> 4))
    low = shuffles[0][a] | shuffles[1][b] | shuffles[2][c] | shuffles[3][d]
    high = shuffles[4][a] | shuffles[5][b] | shuffles[6][c] | shuffles[7][d]
    excluded = (direct_low[k] & ~low) | (direct_high[k] & ~high)
    lanes |= if excluded != 0 { u64(1) << k } else { 0 }
  }

  lanes
}

inline fn split_bytes(row: [u16], at: Size) -> ([u8; block_size], [u8; block_size]) {
  require at + block_size <= row.size

  var low = [u8(0); block_size], high = [u8(0); block_size]
  for k in 0..block_size {
    low[k] = u8.wrap(row[at + k])
    high[k] = u8.wrap(row[at + k] >> 8)
  }

  (low, high)
}
