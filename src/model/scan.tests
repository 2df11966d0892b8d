import random
import /src/plain

test "the scan finds just the cells that a plain loop does" (first: Mask, seed: u64) {
  var rng = random.new(seed), onward = List<Mask>(), direct = List<Mask>()
  for _ in 0..3 * block_size {
    // Sparse masks compose to less than everything, so some cells narrow and some don't.
    onward.push(u16(rng.below(8192) & rng.below(8192) & rng.below(8192)))
    direct.push(u16(1 << rng.below(13)) | u16(1 << rng.below(13)))
  }

  var expected = List<u32>(), found = List<u32>()
  for i in 0..direct.size {
    if direct[i] & ~plain.compose(first, onward[i]) != 0 { expected.push(u32(i)) }
  }

  find_narrowable(first, onward, direct, edit found)
  expect found == expected
}
