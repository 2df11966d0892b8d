// Nearly every mask that narrowing meets says just that an edge of one event is before, or after,
// an edge of the other. These eight have quicker ways to be composed, and shorter ways to be saved.
import ./relations { Edge, Mask, Order, anything, compose, converse, ordered }

pub type Code = Int where 0 <= it < 8

pub const all = make_masks()

fn make_masks() -> [Mask; 8] {
  var made = [Mask(0); 8]
  for code in 0..8 {
    order = if code < 4 { Order.earlier } else { :later }
    made[code] = ordered(Edge.all[(code >> 1) & 1], order, Edge.all[code & 1])
  }

  made
}

pub const mask_count = 1 << 13

const codes: List<u8> = List.filled_by(mask_count, mask => u8(all.find(u16(mask)) else 8))

pub inline fn code_of(mask: Mask) -> Code? { Code.of(codes[mask]) }

// For each common mask and then each other mask, the relations that their composition lacks. The
// second half has the converses of those.
const exclusions: List<Mask> = List.filled_by(16 * mask_count, at => {
  excluded = anything & ~compose(all[at / mask_count % 8], u16(at % mask_count))
  if at < 8 * mask_count { excluded } else { converse(excluded) }
})

// Returns what a common mask rules out when it's composed with each mask, or the converses of that.
pub inline fn exclusions_of(code: Code, is_turned: Bool) -> [Mask] {
  claim result.size == mask_count

  start = (code + 8 * Int(is_turned)) * mask_count
  exclusions[start..start + mask_count]
}
