// A step, with what its cell held before. Narrowing makes millions, so they're packed into 16
// bytes.
import ./fact { Cause, Event, Fact, Step }
import ./relations { Mask, anything }

// `source` is the number in the step's cause. `packed` has the mask from before, and the flags
// below.
pub data Change { first: Event, second: Event, source: u32, allowed: Mask, packed: u16 }

pub const by_fact: u16 = 1 << 13
pub const by_scan: u16 = 1 << 14
pub const was_linked: u16 = 1 << 15  // An earlier step had linked its events.

// The change that the fact at some position makes to a cell that held `before`.
pub fn Change.of(fact: Fact, position: Size, before: Mask) -> Change {
  Fact { first, second, allowed } = fact
  Change { first, second, source: u32(position), allowed, packed: before | by_fact }
}

pub fn Change.has(self, flag: u16) -> Bool { @packed & flag != 0 }
pub fn Change.before(self) -> Mask { @packed & anything }
pub fn Change.after(self) -> Mask { @packed & @allowed }

pub fn Change.step(self) -> Step {
  cause: Cause = if @has(by_fact) { :fact(@source) } else { :via(@source) }
  Step { first: @first, second: @second, allowed: @allowed, cause }
}

// A step links its events unless it leaves their cell just the composition of two others.
// Composition is associative, so whatever follows from such a cell also follows from those two in
// turn. It's therefore enough to spread a change along links, and most events have few of those.
pub fn Change.is_link(self) -> Bool {
  claim result == (@has(by_fact) or @after() != @allowed)

  // It's asked of every step, so it tests both at once. Flipping the mask's bits turns what the
  // cell held into what it lacked, and leaves the flags as they are.
  lacked_and_flags = @packed ^ anything
  lacked_and_flags & (@allowed | by_fact) != 0
}
