// The relations that are still possible between each pair of events.
import /src/fact { Event }
import /src/relations { Mask, Relation, anything, converse }
import /src/timeline { Timeline }

const block_size = 32

// `rows[a][b]` is how a may relate to b. Both directions are stored, so that a scan reads only
// rows. The grid is a whole number of blocks wide, and its spare events are related to nothing.
pub type Grid { pub readonly rows: List<List<Mask>> = [] }
  claim every row in @rows { row.size == @rows.size }
  claim every a in 0..@rows.size, b in 0..@rows.size {
    a == b or @rows[b][a] == converse(@rows[a][b])
  }

// A pair that the grid has no room for yet is blank.
pub spec fn Grid.cell(self, a: Event, b: Event) -> Mask {
  if a < @rows.size and b < @rows.size { @rows[a][b] } else { blank_cell(a, b) }
}

// The grid hasn't ruled out anything that's so in this timeline.
pub spec fn Grid.admits(self, timeline: Timeline) -> Bool {
  every a: Event, b: Event { timeline.fits(a, b, @cell(a, b)) }
}

pub spec fn Grid.agrees_with(self, other: Grid) -> Bool {
  every a: Event, b: Event { @cell(a, b) == other.cell(a, b) }
}

pub fn Grid.new() -> Grid {
  claim every timeline: Timeline { result.admits(timeline) }

  Grid {}
}

// What's known of two events before anything is said about them.
pub fn blank_cell(a: Int, b: Int) -> Mask {
  if a == b { Relation.equals.bit() } else { anything }
}

pub fn Grid.make_room(edit self, event_count: Size) {
  claim @agrees_with(old self)

  if event_count <= @rows.size { return }
  size = event_count.round_up(block_size)
  for edit row in @rows { row.grow_to(size, anything) }
  for a in @rows.size..size { @rows.push(List.filled_by(size, b => blank_cell(a, b))) }
}

pub inline fn Grid.get(self, a: Event, b: Event) -> Mask {
  claim result == @cell(a, b)

  @rows[a][b]
}

pub inline fn Grid.set(edit self, a: Event, b: Event, mask: Mask) {
  claim every x: Event, y: Event {
    @cell(x, y) == after_setting((old self).cell(x, y), x, y, a, b, mask)
  }

  @rows[b][a] = converse(mask)
  @rows[a][b] = mask
}

// What the cell for x and y, which held `held`, holds once that for a and b is set to `mask`.
pub spec fn after_setting(held: Mask, x: Event, y: Event, a: Event, b: Event, mask: Mask) -> Mask {
  if x == a and y == b { mask } else if x == b and y == a { converse(mask) } else { held }
}
