// Narrows a grid of masks until nothing changes. It takes just the steps that model/narrower does,
// in the same order, since those decide which statements are cited.
//
// The methods that return a Bool return false as soon as a cell has no relation left.
import ./common
import ./fact { Cause, Event, Fact, Inference, Step }
import ./relations { Mask, Relation, anything, compose, converse, nothing }
import ./scan

// A change is spread by a scan if there are more links to follow than the grid's width divided by
// this. Another rule would take other steps, and so lead to other citations.
const cells_per_link = 24

// The grid is a whole number of 32s wide, and its spare events are related to nothing.
pub fn width_for(event_count: Size) -> Size { event_count.round_up(32) }

// A step, and what its cell held before it.
pub data Change { step: Step, before: Mask, is_from_scan: Bool = false, made_link: Bool = false }

// The change that the fact at some position makes to a cell that held `before`.
pub fn Change.of(fact: Fact, position: Size, before: Mask) -> Change {
  Fact { first, second, allowed } = fact
  Change { step: Step { first, second, allowed, cause: :fact(u32(position)) }, before }
}

pub fn Change.after(self) -> Mask { @before & @step.allowed }

// A step links its events unless it leaves their cell just the composition of two others.
// Composition is associative, so whatever follows from such a cell also follows from those two in
// turn. It's therefore enough to spread a change along links, and most events have few of those.
pub fn Change.is_link(self) -> Bool { @step.cause is :fact(_) or @after() != @step.allowed }

// This bit of a cell says that its events are linked.
const linked: u16 = 1 << 15

// `mask` is a copy of the cell, so that following an event's links needn't read its row.
data Link { other: Event, mask: Mask }

// An event's links are in the order that they were first made. `link_count` counts the steps that
// made them, of which a link can have several. `touches` is explained at `Narrower.touch_count`.
data Ties { links: List<Link> = [], link_count: Int = 0, touches: Int = 0 }

pub type Narrower {
  pub readonly width: Size = 0,
  pub readonly changes: List<Change> = [],  // What the latest facts led to, even if it was undone.
  cells: List<u16> = [],  // How a may relate to b is at `a * stride + b`. Both directions are kept.
  stride: u32 = 0,
  expected_count: Size = 0,
  ties: List<Ties> = [],
  touch_base: Int = 0,
  found: List<Event> = [],  // Scratch space for scans.
}

pub fn Narrower.new() -> Narrower { Narrower {} }

// Says how many events there will be at most, so that the grid can grow to that in a few moves.
pub fn Narrower.plan_for(edit self, event_count: Size) { @expected_count = event_count }

pub fn Narrower.make_room(edit self, event_count: Size) {
  if event_count <= @width { return }
  width = width_for(event_count)
  if width > @stride { @widen(max(width, min(4 * width, @expected_count))) }
  @cells.grow_to(width * @stride, anything)
  for event in @width..width { @cells[event * @stride + event] = Relation.equals.bit() }
  @ties.grow_to(width, Ties {})
  @width = width
}

fn Narrower.widen(edit self, capacity: Size) {
  // An odd number of blocks keeps a column's cells from crowding into a few sets of the cache.
  stride = (capacity.ceil_div(scan.block_size) | 1) * scan.block_size
  var cells = List<u16>()
  cells.reserve_exact(stride * stride)
  for event in 0..@width {
    cells.extend(@cells.chunk(event, @stride))
    cells.grow_by(stride - @stride, anything)
  }

  (@cells, @stride) = (cells, u32(stride))
}

inline fn Narrower.place(self, a: Event, b: Event) -> Int { Int(u64(a) * u64(@stride)) + b }

pub inline fn Narrower.get(self, a: Event, b: Event) -> Mask { @cells[@place(a, b)] & anything }

pub simd fn Narrower.read_row(self, event: Event, edit row: [Mask]) {
  cells = @cells[@place(event, 0)..][..row.size]
  for at in 0..row.size { row[at] = cells[at] & anything }
}

// These three make a narrower again as it was saved. The links have to come last.
pub fn Narrower.write_row(edit self, event: Event, row: [Mask]) {
  start = @place(event, 0)
  edit cells = @cells[start..start + row.size]
  for at in 0..row.size { cells[at] = row[at] }
}

pub inline fn Narrower.recall(edit self, a: Event, b: Event, allowed: Mask) {
  @cells[@place(a, b)] &= allowed
  @cells[@place(b, a)] &= converse(allowed)
}

pub fn Narrower.link(edit self, a: Event, b: Event) {
  is_new = @cells[@place(a, b)] & linked == 0
  for (event, other) in [(a, b), (b, a)] {
    @ties[event].link_count += 1
    if not is_new { continue }
    @ties[event].links.push(Link { other, mask: @get(event, other) })
    @cells[@place(event, other)] |= linked
  }
}

// Adds all of the facts, or none of them if they lead to a contradiction. The first is to have the
// position `position`.
pub fn Narrower.add(edit self, facts: [Fact], position: Size) -> Bool {
  if @state(facts, position) and @settle() { return true }
  for at in reverse 0..@changes.size { @undo(@changes[at]) }
  false
}

fn Narrower.undo(edit self, change: Change) {
  (first, second) = (change.step.first, change.step.second)
  for (event, other) in [(first, second), (second, first)] {
    if not change.is_link() { break }
    @ties[event].link_count -= 1
    if change.made_link {
      @ties[event].links.pop()
      @cells[@place(event, other)] &= ~linked
    }
  }

  @set(first, second, change.before, @cells[@place(first, second)] & linked)
}

// Adds facts by the inferences that were once made for them. Also returns false if one names an
// event that the grid has no room for. Either way, it undoes nothing.
pub fn Narrower.replay(edit self, facts: [Fact], position: Size, inferences: [Inference]) -> Bool {
  if not @state(facts, position) { return false }
  for inference in inferences {
    Inference { first, via, second } = inference
    if max(first, max(via, second)) >= @width { return false }
    allowed = compose(@get(first, via), @get(via, second))
    if not @narrow(first, second, allowed, :via(via)) { return false }
  }

  true
}

fn Narrower.state(edit self, facts: [Fact], position: Size) -> Bool {
  @touch_base += 2 * @changes.size
  @changes.clear()
  for at, fact in facts {
    if not @narrow(fact.first, fact.second, fact.allowed, :fact(u32(position + at))) {
      return false
    }
  }

  true
}

// How many of `changes` are in an event's row. Raising the base sets all of these to 0 at once.
inline fn Narrower.touch_count(self, event: Event) -> Int {
  max(@ties[event].touches - @touch_base, 0)
}

// Spreads each change, and the changes that those lead to.
fn Narrower.settle(edit self) -> Bool {
  var next = 0
  most_links = @width / cells_per_link
  while next < @changes.size {
    change = @changes[next]
    next += 1
    (first, second) = (change.step.first, change.step.second)
    if change.is_link() {
      if not @spread_by_scan(first, second) or not @spread_by_scan(second, first) { return false }
      continue
    }

    // Of the two rows, the one that has changed more is likelier to be in the cache.
    second_count = @touch_count(second)
    is_first_hot = @touch_count(first) >= second_count
    mask = change.after()
    held = if is_first_hot { @get(first, second) } else { converse(@get(second, first)) }
    if held != mask { continue }  // The cell's later step will do as much.

    // A scan has brought all of `first`'s row into line with that of some event v. If nothing else
    // in `second`'s row has changed, v's row was already in line with it, so there's nothing to
    // find.
    if not (change.is_from_scan and second_count == 1) {
      fits = if @ties[second].link_count > most_links {
        @spread_by_scan(first, second)
      } else {
        @spread_by_links(first, second, mask, reads_column: not is_first_hot)
      }

      if not fits { return false }
    }

    fits = if @ties[first].link_count > most_links {
      @spread_by_scan(second, first)
    } else {
      @spread_by_links(second, first, converse(mask), reads_column: is_first_hot)
    }

    if not fits { return false }
  }

  true
}

// Narrows how `first` relates to every other event, by way of `via`.
fn Narrower.spread_by_scan(edit self, first: Event, via: Event) -> Bool {
  (mask, size) = (@get(first, via), @width.round_up(scan.block_size))
  (onward, direct) = (@place(via, 0), @place(first, 0))
  @found.clear()
  scan.find_narrowable(
    mask,
    @cells[onward..onward + size],
    @cells[direct..direct + size],
    edit @found,
  )
  for at in 0..@found.size {
    second = @found[at]
    allowed = compose(mask, @cells[onward + second] & anything)
    if not @narrow(first, second, allowed, :via(via), is_from_scan: true) { return false }
  }

  true
}

// Narrows how `first`, which relates to `via` by `mask`, relates to the events that `via` is linked
// to.
inline fn Narrower.spread_by_links(
  edit self,
  first: Event,
  via: Event,
  mask: Mask,
  reads_column: Bool,
) -> Bool {
  @found.clear()
  links = @ties[via].links
  if common.code_of(mask) is some(code) {
    exclusions = common.exclusions_of(code, is_turned: reads_column)
    (start, step) = if reads_column { (Int(first), @stride) } else { (@place(first, 0), u32(1)) }
    cells = @cells[start..]
    for at, link in links {
      if cells[Int(u64(link.other) * u64(step))] & exclusions[link.mask] != 0 {
        @found.push(u32(at))
      }
    }
  } else {
    for at in 0..links.size { @found.push(u32(at)) }
  }

  for at in 0..@found.size {
    link = @ties[via].links[@found[at]]
    if not @narrow(first, link.other, compose(mask, link.mask), :via(via)) { return false }
  }

  true
}

inline fn Narrower.narrow(
  edit self,
  first: Event,
  second: Event,
  allowed: Mask,
  cause: Cause,
  is_from_scan: Bool = false,
) -> Bool {
  held = @cells[@place(first, second)]
  var change = Change {
    step: Step { first, second, allowed, cause },
    before: held & anything,
    is_from_scan,
  }

  if change.after() == change.before { return true }
  @set(first, second, change.after(), held & linked)
  for event in [first, second] {
    @ties[event].touches = max(@ties[event].touches, @touch_base) + 1
  }

  if change.is_link() {
    change.made_link = held & linked == 0
    @link(first, second)
  }

  @changes.push(change)
  change.after() != nothing
}

// `flag` is the cell's `linked` bit.
inline fn Narrower.set(edit self, a: Event, b: Event, mask: Mask, flag: u16) {
  @cells[@place(b, a)] = converse(mask) | flag
  @cells[@place(a, b)] = mask | flag
  if flag != 0 { @copy_to_links(a, b) }
}

fn Narrower.copy_to_links(edit self, a: Event, b: Event) {
  for (event, other) in [(a, b), (b, a)] {
    mask = @get(event, other)
    edit link =
      @ties[event].links.first_where(link => link.other == other) else panic("they're linked")
    link.mask = mask
  }
}
