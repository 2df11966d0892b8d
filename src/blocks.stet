// Splits facts into blocks, which are the biconnected components of the graph of their events. Two
// facts are in one block if some loop goes through both, and through no event twice.
//
// Blocks touch only at single events. Composition is associative, so narrowing one teaches another
// nothing, and it finds a contradiction among the facts just if it finds one in some block alone.
import ./fact { Event, Fact }

// Returns the positions of each block's facts, in order. A fact that's in no loop is left out.
pub fn among(event_count: Size, facts: [Fact]) -> List<List<Size>> {
  var search = Search {
    heads: List.filled<u32?>(event_count, none),
    depths: List.filled<u32?>(event_count, none),
  }

  for at, fact in facts {
    if fact.first == fact.second { search.blocks.push([at]) }
    for (from, to) in [(fact.first, fact.second), (fact.second, fact.first)] {
      next = replace(edit search.heads[from], u32(search.links.size))
      search.links.push(Link { position: u32(at), to, next })
    }
  }

  for event in 0..Event(event_count) {
    if search.depths[event] is none { _ = search.visit(event, 0, none) }
  }

  search.blocks
}

// A fact as it leads from one of its events, whose links go on at `next`.
data Link { position: u32, to: Event, next: u32? }

// Hopcroft and Tarjan's depth-first search.
type Search {
  heads: List<u32?>,  // For each event, its latest link.
  depths: List<u32?>,
  links: List<Link> = [],
  pending: List<Size> = [],  // The facts that have been followed, and aren't in a block yet.
  blocks: List<List<Size>> = [],
}

// Returns the least depth that a fact leads back to, from this event or those found beyond it.
fn Search.visit(edit self, event: Event, depth: u32, arrived_by: u32?) -> u32 {
  @depths[event] = depth
  var least = depth, next = @heads[event]
  while next is some(at) {
    link = @links[at]
    next = link.next
    if @depths[link.to] is some(other) {
      if other >= depth or link.position == arrived_by { continue }
      @pending.push(link.position)
      least = min(least, other)
      continue
    }

    start = @pending.size
    @pending.push(link.position)
    reached = @visit(link.to, depth + 1, link.position)
    least = min(least, reached)
    if reached == depth { @blocks.push(@pending[start..].sorted()) }
    if reached >= depth { @pending.truncate(start) }
  }

  least
}
