// Narrows a grid of masks until nothing changes. It takes just the steps that model/narrower does,
// in the same order, since those decide which statements are cited.
//
// The methods that return a Bool return false as soon as a cell has no relation left.
part proofs/narrower

import parallel
import ./change { Change, by_fact, by_scan, was_linked }
import ./common_masks
import ./fact { Event, Fact }
import ./relations { Mask, Relation, anything, compose, converse, nothing }
import ./scan

// A change is spread by a scan if there are more links to follow than `needed_width` divided by
// this. Another rule would take other steps, and so lead to other citations.
const cells_per_link = 24

// The grid is a whole number of 32s wide, and its spare events are related to nothing.
pub fn width_for(event_count: Size) -> Size { event_count.round_up(32) }

// This bit of a cell says that its events are linked, and goes with its mask into a change.
const linked = was_linked

// `mask` is a copy of the cell, so that following an event's links needn't read its row.
data Link { other: Event, mask: Mask }

// An event's links are in the order that they were first made. `link_count` counts the steps that
// made them, of which a link can have several. `touches` is explained at `Narrower.touch_count`.
data Ties {
  links: List<Link> = [],
  link_count: Int = 0,
  touches: Int = 0,
  last_touched_by: Event = 0,
}

// A wider grid couldn't be addressed.
type Stride = Int where 0 <= it < 1 << 30

pub type Narrower {
  pub readonly width: Size = 0,
  pub readonly changes: List<Change> = [],  // What the latest facts led to, even if it was undone.
  cells: List<u16> = [],  // How a may relate to b is at `a * stride + b`. Both directions are kept.
  stride: Stride = 0,
  needed_width: Size = 0,  // Less than `width` if facts that were turned down needed more.
  expected_count: Size = 0,
  ties: List<Ties> = [],
  touch_base: Int = 0,
  laggards: List<Link> = [],                     // See `find_laggards`.
  laggards_of: (Event, Event, Int) = (0, 0, 0),  // Their hub and via, and the hub's touches then.
  found: List<Event> = [],                       // Scratch space for scans.
}
  claim @width <= @stride and @cells.size == @width * @stride

// A pair that the grid has no room for yet is blank.
pub spec fn Narrower.cell(self, a: Event, b: Event) -> Mask {
  if a < @width and b < @stride and @cells.get(a * @stride + b) is some(held) {
    return held & anything
  }

  if a == b { Relation.equals.bit() } else { anything }
}

// The grid's two directions agree. That's only tested of one that has been read from a file.
pub spec fn Narrower.is_mirrored(self) -> Bool {
  (every a: Event, b: Event { @cell(b, a) == converse(@cell(a, b)) })
    and every a: Event { @cell(a, a) & ~Relation.equals.bit() == nothing }
}

pub spec fn Narrower.has_masks_of(self, other: Narrower) -> Bool {
  every a: Event, b: Event { @cell(a, b) == other.cell(a, b) }
}

pub spec fn Narrower.has_emptied_a_cell(self) -> Bool {
  any change in @changes { change.after() == nothing }
}

pub fn Narrower.new() -> Narrower {
  claim result.is_mirrored()

  Narrower {}
}

// Says how many events there will be at most, so that the grid can grow to that in a few moves.
pub fn Narrower.plan_for(edit self, event_count: Size) { @expected_count = event_count }

// Says how many events there will be with the next facts.
pub fn Narrower.make_room(edit self, event_count: Size) {
  claim @has_masks_of(old self)

  width = width_for(event_count)
  @needed_width = width
  if width <= @width { return }
  if width > @stride { @widen(max(width, min(4 * width, @expected_count))) }
  spec widened = self
  @cells.grow_to(width * @stride, anything)
  for event in @width..width {
    invariant every a: Event, b: Event {
      if a < width and b < @stride {
        @cells[a * @stride + b] & anything
          == if a == b and a >= event { anything } else { widened.cell(a, b) }
      }
    }

    @cells[event * @stride + event] = Relation.equals.bit()
  }

  @ties.grow_to(width, Ties {})
  @width = width
}

fn Narrower.widen(edit self, capacity: Size) {
  proved require capacity > @stride
  claim @width == old @width and @stride >= capacity
  claim @has_masks_of(old self)

  // An odd number of blocks keeps a column's cells from crowding into a few sets of the cache.
  stride = (capacity.ceil_div(scan.block_size) | 1) * scan.block_size
  var cells = List<u16>()
  cells.reserve_exact(stride * stride)
  for event in 0..@width {
    invariant cells.size == event * stride
    invariant every a: Event, b: Event {
      if a < event and b < stride { cells[a * stride + b] & anything == @cell(a, b) }
    }

    cells.extend(@cells.chunk(event, @stride))
    cells.grow_by(stride - @stride, anything)
  }

  (@cells, @stride) = (cells, stride)
}

inline fn Narrower.place(self, a: Event, b: Event) -> Int { a * @stride + b }

pub inline fn Narrower.get(self, a: Event, b: Event) -> Mask { @cells[@place(a, b)] & anything }

// The bits above a cell's mask are the narrower's own.
pub fn Narrower.row(self, event: Event) -> [u16] { @cells.chunk(event, @stride) }

// These make a narrower again as it was saved, and the links have to come last. This one narrows
// the first rows, each by itself, and returns what `fill` does for each.
pub fn Narrower.fill_rows(
  edit self,
  count: Size,
  fill: pure fn(Event, edit [u16]) -> Size,
) -> List<Size> {
  stride = @stride
  bounds = List.filled_by(count + 1, event => event * stride)
  parallel.map_parts(
    edit @cells[..count * stride],
    bounds,
    (event, edit row) => fill(Event(event), edit row),
  )
}

// Narrows each cell by the one for the other direction. It goes a tile at a time, for the cache's
// sake.
pub fn Narrower.match_directions(edit self) {
  for top in 0..@width by tile_size {
    for left in 0..=top by tile_size { match_tiles(edit @cells, @stride, top, left) }
  }
}

const tile_size = 32

simd fn match_tiles(edit cells: [u16], stride: Stride, top: Size, left: Size) {
  var tile = [[u16(0); tile_size]; tile_size]
  for (from, to) in [
    (top * stride + left, left * stride + top),
    (left * stride + top, top * stride + left),
  ] {
    for y in 0..tile_size {
      row = cells[from + y * stride..][..tile_size]
      for x in 0..tile_size { tile[x][y] = row[x] }
    }

    for y in 0..tile_size {
      edit row = cells[to + y * stride..][..tile_size]
      for x in 0..tile_size { row[x] &= converse(tile[y][x] & anything) }
    }
  }
}

pub inline fn Narrower.recall(edit self, a: Event, b: Event, allowed: Mask) {
  @cells[@place(a, b)] &= allowed
  @cells[@place(b, a)] &= converse(allowed)
}

pub fn Narrower.link(edit self, a: Event, b: Event) {
  claim if (old self).is_mirrored() { @has_masks_of(old self) }

  held = @cells[@place(a, b)]
  @ties[a].link_count += 1
  @ties[b].link_count += 1
  if held & linked != 0 { return }
  mask = held & anything
  @ties[a].links.push(Link { other: b, mask })
  @ties[b].links.push(Link { other: a, mask: converse(mask) })
  @cells[@place(a, b)] = mask | linked
  @cells[@place(b, a)] = converse(mask) | linked
}

// Adds all of the facts, or none of them if they lead to a contradiction. The first is to have the
// position `position`.
pub fn Narrower.add(edit self, facts: [Fact], position: Size) -> Bool {
  claim if (old self).is_mirrored() { @is_mirrored() and (result or @has_masks_of(old self)) }
  claim result != @has_emptied_a_cell()

  if @state(facts, position) and @settle() { return true }
  for at in reverse 0..@changes.size {
    invariant if (old self).is_mirrored() {
      every a: Event, b: Event {
        rewound(@cell(a, b), @changes[..at], a, b) == (old self).cell(a, b)
      }
    }

    @undo(@changes[at])
  }

  false
}

fn Narrower.undo(edit self, change: Change) {
  claim every x: Event, y: Event {
    @cell(x, y)
      == after_setting((old self).cell(x, y), x, y, change.first, change.second, change.before())
  }

  (first, second) = (change.first, change.second)
  for (event, other) in [(first, second), (second, first)] {
    invariant @has_masks_of(old self)

    if not change.is_link() { break }
    @ties[event].link_count -= 1
    if not change.has(was_linked) {
      @ties[event].links.pop()
      @cells[@place(event, other)] &= ~linked
    }
  }

  @set(first, second, change.before(), change.packed & linked)
}

fn Narrower.state(edit self, facts: [Fact], position: Size) -> Bool {
  claim if (old self).is_mirrored() {
    @is_mirrored() and every a: Event, b: Event { @origin(a, b) == (old self).cell(a, b) }
  }

  claim result != @has_emptied_a_cell()

  @touch_base += 2 * @changes.size
  @changes.clear()
  for at, fact in facts {
    if not @narrow_cell(fact.first, fact.second, fact.allowed, u32(position + at), by_fact) {
      return false
    }
  }

  true
}

// How many of `changes` are in an event's row. Raising the base sets all of these to 0 at once.
inline fn Narrower.touch_count(self, event: Event) -> Int {
  max(@ties[event].touches - @touch_base, 0)
}

// Spreads each change, and the changes that those lead to.
fn Narrower.settle(edit self) -> Bool {
  claim @follows(old self, fits: result)

  var next = 0
  while next < @changes.size {
    invariant @follows(old self, fits: true)

    change = @changes[next]
    next += 1
    (first, second) = (change.first, change.second)
    if change.is_link() {
      if not @spread_by_scan(first, second) or not @spread_by_scan(second, first) { return false }
      continue
    }

    // A scan has brought all of `first`'s row into line with that of some event. If nothing else in
    // `second`'s row has changed, that event's row was in line with it, and so `first`'s is now.
    (mask, second_count) = (change.after(), @touch_count(second))
    if change.has(by_scan) and second_count == 1 {
      fits = if @has_laggards(next - 1) {
        @spread_along(second, first, converse(mask), along: :laggards, reads_column: true)
      } else {
        @spread(second, first, converse(mask), reads_column: true)
      }

      if not fits { return false }
      continue
    }

    // Of the two rows, the one that has changed more is likelier to be in the cache.
    is_first_hot = @touch_count(first) >= second_count
    held = if is_first_hot { @get(first, second) } else { converse(@get(second, first)) }
    if held != mask { continue }  // The cell's later step will do as much.
    if not @spread(first, second, mask, reads_column: not is_first_hot) { return false }
    if not @spread(second, first, converse(mask), reads_column: is_first_hot) { return false }
  }

  true
}

inline fn Narrower.has_many_links(self, event: Event) -> Bool {
  @ties[event].link_count * cells_per_link > @needed_width
}

// Narrows how `first`, which relates to `via` by `mask`, relates to other events.
inline fn Narrower.spread(
  edit self,
  first: Event,
  via: Event,
  mask: Mask,
  reads_column: Bool,
) -> Bool {
  claim @follows(old self, fits: result)

  if @has_many_links(via) { return @spread_by_scan(first, via) }
  @spread_along(first, via, mask, along: :links, reads_column: reads_column)
}

// Finding a scan's laggards pays if it took this many steps.
const long_scan = 12

// Returns true if `laggards` are those of the scan that made this change.
inline fn Narrower.has_laggards(edit self, at: Size) -> Bool {
  (hub, via) = (@changes[at].first, @changes[at].source)
  if @laggards_of == (hub, via, @ties[hub].touches) { return true }
  later = @changes.get(at + long_scan) else return false
  if later.first != hub or later.source != via { return false }
  @find_laggards(hub, via)
  true
}

// What a scan has passed on from `via` to `hub` is no news to an event that was already in line
// with those two before the latest facts came. This finds the others that a spread from `hub` would
// try.
fn Narrower.find_laggards(edit self, hub: Event, via: Event) {
  @laggards.clear()
  @laggards_of = (hub, via, @ties[hub].touches)
  (mask, is_all) = (@get(via, hub), @has_many_links(hub))
  for at in 0..if is_all { @width } else { @ties[hub].links.size } {
    other = if is_all { Event(at) } else { @ties[hub].links[at].other }
    may_have_changed = @touch_count(other) > Int(@ties[other].last_touched_by == hub)
    if may_have_changed or @get(via, other) & ~compose(mask, @get(hub, other)) != nothing {
      @laggards.push(Link { other, mask: @get(hub, other) })
    }
  }
}

// Narrows how `first` relates to every other event, by way of `via`.
fn Narrower.spread_by_scan(edit self, first: Event, via: Event) -> Bool {
  claim @follows(old self, fits: result)

  (mask, size) = (@get(first, via), @width.round_up(scan.block_size))
  (onward, direct) = (@place(via, 0), @place(first, 0))
  @found.clear()
  scan.find_narrowable(
    mask,
    @cells[onward..onward + size],
    @cells[direct..direct + size],
    edit @found,
  )
  for at in 0..@found.size {
    second = @found[at]
    if at + 8 < @found.size { @cells.prefetch(@place(@found[at + 8], first)) }
    allowed = compose(mask, @cells[onward + second] & anything)
    if not @narrow_cell(first, second, allowed, via, by_scan) { return false }
  }

  true
}

// The events that a spread tries: all those that its `via` is linked to, or just the laggards.
type Route = links | laggards

inline fn Narrower.links_along(self, route: Route, via: Event) -> [Link] {
  if route == :laggards { @laggards[..] } else { @ties[via].links[..] }
}

// Links are tried this many at a time, as `pick` has a bit for each.
const batch_size = 64

// Like `spread`, for just the events along a route.
inline fn Narrower.spread_along(
  edit self,
  first: Event,
  via: Event,
  mask: Mask,
  along: Route,
  reads_column: Bool,
) -> Bool {
  claim @follows(old self, fits: result)

  var start = 0
  loop {
    batch = @links_along(along, via)[start..].first_items(batch_size)
    if batch.is_empty() { return true }
    var picked = @pick(first, mask, batch, reads_column)
    is_last = batch.size < batch_size
    while picked != 0 {
      link = @links_along(along, via)[start + picked.trailing_zeros()]
      picked &= picked - 1
      held = @held(first, link.other, reads_column)
      if not @narrow(first, link.other, held, compose(mask, link.mask), via, 0) { return false }
    }

    if is_last { return true }
    start += batch_size
  }
}

// Returns the cell for two events, with its `linked` bit. `first`'s row and column give the same
// answer, so `reads_column` only says which is likelier to be in the cache.
inline fn Narrower.held(self, first: Event, second: Event, reads_column: Bool) -> u16 {
  if reads_column { turned(@cells[@place(second, first)]) } else { @cells[@place(first, second)] }
}

// A cell as it's seen from its other event.
inline fn turned(cell: u16) -> u16 { converse(cell & anything) | (cell & linked) }

// Returns a bit for each link of a batch whose cell in `first`'s row may have something to lose.
// Few have, and those unpredictably, so this doesn't branch on that.
inline fn Narrower.pick(self, first: Event, mask: Mask, links: [Link], reads_column: Bool) -> u64 {
  require 1 <= links.size <= batch_size

  code = common_masks.code_of(mask) else return u64.max_value() >> (64 - links.size)
  exclusions = common_masks.exclusions_of(code, is_turned: reads_column)
  var picked: u64 = 0
  if reads_column {
    (column, stride) = (@cells[first..], @stride)
    for link in reverse links {
      picked = (picked <<% 1) +% u64(Int(column[link.other * stride] & exclusions[link.mask] != 0))
    }
  } else {
    row = @cells[@place(first, 0)..]
    for link in reverse links {
      picked = (picked <<% 1) +% u64(Int(row[link.other] & exclusions[link.mask] != 0))
    }
  }

  picked
}

inline fn Narrower.narrow_cell(
  edit self,
  first: Event,
  second: Event,
  allowed: Mask,
  source: u32,
  flags: u16,
) -> Bool {
  proved require flags & anything == 0
  claim @follows(old self, fits: result)

  @narrow(first, second, @cells[@place(first, second)], allowed, source, flags)
}

// `held` is the cell as it stands, and `source` and `flags` are as in a Change.
inline fn Narrower.narrow(
  edit self,
  first: Event,
  second: Event,
  held: u16,
  allowed: Mask,
  source: u32,
  flags: u16,
) -> Bool {
  proved require flags & anything == 0
  proved require if @is_mirrored() and first < @width and second < @width {
    held & anything == @cell(first, second)
  }

  claim @follows(old self, fits: result)

  change = Change { first, second, source, allowed, packed: held | flags }
  if change.after() == change.before() { return true }
  @changes.push(change)
  @set(first, second, change.after(), held & linked)
  proof setting_keeps_mirror(old self, self, first, second, change.after())
  proof noted_change_is_undone(old self, self, change)
  prove change.before() == held & anything and change.after() & ~change.before() == nothing
  spec noted = self
  @touch(first, second)
  @touch(second, first)
  if change.is_link() { @link(first, second) }
  prove if noted.is_mirrored() { @has_masks_of(noted) and @changes == noted.changes }
  change.after() != nothing
}

inline fn Narrower.touch(edit self, event: Event, other: Event) {
  edit ties = @ties[event]
  (ties.touches, ties.last_touched_by) = (max(ties.touches, @touch_base) + 1, other)
}

// `flag` is the cell's `linked` bit.
inline fn Narrower.set(edit self, a: Event, b: Event, mask: Mask, flag: u16) {
  proved require flag & anything == 0
  claim a < @width and b < @width
  claim every x: Event, y: Event {
    @cell(x, y) == after_setting((old self).cell(x, y), x, y, a, b, mask)
  }

  proof places_differ(a, b, @stride, @width)
  proof places_differ(b, a, @stride, @width)
  @cells[@place(b, a)] = converse(mask) | flag
  @cells[@place(a, b)] = mask | flag
  if flag != 0 { @copy_to_links(a, b) }
}

fn Narrower.copy_to_links(edit self, a: Event, b: Event) {
  for (event, other) in [(a, b), (b, a)] {
    mask = @get(event, other)
    edit link =
      @ties[event].links.first_where(link => link.other == other) else panic("they're linked")
    link.mask = mask
  }
}
