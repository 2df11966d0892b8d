import random
import ./plain

fn compare_with_plain(first: Mask, seed: u64) {
  var rng = random.new(seed), onward = List<u16>(), direct = List<u16>(), expected = List<u32>()
  for i in 0..3 * block_size {
    // Sparse masks compose to less than everything, so some cells narrow and some don't.
    second = u16(rng.below(8192) & rng.below(8192) & rng.below(8192)) | u16(1 << rng.below(13))
    held = u16(1 << rng.below(13)) | u16(1 << rng.below(13))
    if held & ~plain.compose(first, second) != 0 { expected.push(u32(i)) }
    onward.push(second | u16(rng.below(8) << 13))
    direct.push(held | u16(rng.below(8) << 13))
  }

  var found = List<u32>()
  find_narrowable(first, onward, direct, edit found)
  expect found == expected
}

test "the scan finds just the cells that a plain loop does" (first: Mask, seed: u64) {
  compare_with_plain(first, seed)
}

test "it does for each common mask too" (seed: u64) {
  for first in common_masks.all { compare_with_plain(first, seed) }
}

test "a common mask composes with each relation to a rung of its ladder" {
  for code, first in common_masks.all {
    Ladder { to_middle, to_anything, least_excludes, middle_excludes } = ladders[code]
    expect least_excludes & middle_excludes == middle_excludes
    for relation in Relation.all {
      bounded = if relation.bit() & to_middle == 0 { least_excludes } else { middle_excludes }
      excluded = if relation.bit() & to_anything == 0 { bounded } else { 0 }
      expect plain.compose(first, relation.bit()) == anything & ~excluded
    }
  }
}
