// The relations that are still possible between each pair of events.
import ./relations { Mask, Relation, anything, converse }
import ./scan { block_size }

// Events are numbered from 0.
pub type Event = u32

// `rows[a][b]` is how a may relate to b. Both directions are stored, so that a scan reads only
// rows. The grid is a whole number of blocks wide, and its spare events are related to nothing.
pub type Grid { pub readonly rows: List<List<Mask>> = [] }

pub fn Grid.new() -> Grid { Grid {} }

// What's known of two events before anything is said about them.
pub fn blank_cell(a: Int, b: Int) -> Mask {
  if a == b { Relation.equals.bit() } else { anything }
}

pub fn Grid.make_room(edit self, event_count: Size) {
  if event_count <= @rows.size { return }
  size = event_count.round_up(block_size)
  for edit row in @rows { row.grow_to(size, anything) }
  for a in @rows.size..size { @rows.push(List.filled_by(size, b => blank_cell(a, b))) }
}

pub inline fn Grid.get(self, a: Event, b: Event) -> Mask { @rows[a][b] }

pub inline fn Grid.set(edit self, a: Event, b: Event, mask: Mask) {
  @rows[b][a] = converse(mask)
  @rows[a][b] = mask
}
