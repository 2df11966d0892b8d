// Finds the facts around a few events.
import ./fact { Event, Fact }
import ./ledger { Ledger, is_struck }

// For each event, the facts that name it.
pub type Mentions { starts: List<Size>, mentions: List<Mention> }

data Mention { position: u32, other: Event }

pub fn Mentions.new(event_count: Size, ledger: Ledger) -> Mentions {
  var starts = List.filled(event_count + 1, Size(0))
  for position in 0..ledger.size() {
    fact = ledger.fact(position)
    if is_struck(fact) { continue }
    starts[fact.first] += 1
    starts[fact.second] += 1
  }

  // Each start is at the end of its event's part, until that part has been filled from the back.
  for event in 0..event_count { starts[event + 1] += starts[event] }
  var mentions = List.filled(starts[event_count], Mention { position: 0, other: 0 })
  for position in reverse 0..ledger.size() {
    fact = ledger.fact(position)
    if is_struck(fact) { continue }
    for (event, other) in [(fact.first, fact.second), (fact.second, fact.first)] {
      starts[event] -= 1
      mentions[starts[event]] = Mention { position: u32(position), other }
    }
  }

  Mentions { starts, mentions }
}

// A new event has none.
fn Mentions.of(self, event: Event) -> [Mention] {
  if event + 1 < @starts.size { @mentions[@starts[event]..@starts[event + 1]] } else { [] }
}

// The events in order of how few facts they are from a proposal, as far as they've been needed.
pub type Nearby {
  fact_count: Size,  // Facts from this position on came after the proposal, and don't count.
  events: List<Event> = [],
  ranks: List<u32>,  // For each event, its position in `events`.
  proposed_count: Size = 0,
  explored_count: Size = 0,
}

const unranked = u32.max_value()

pub fn Nearby.new(mentions: Mentions, fact_count: Size, proposed: [Fact]) -> Nearby {
  var nearby = Nearby { fact_count, ranks: List.filled(mentions.starts.size, unranked) }
  for fact in proposed {
    nearby.ranks.grow_to(max(fact.first, fact.second) + 1, unranked)
    nearby.take_in(fact.first)
    nearby.take_in(fact.second)
  }

  nearby.proposed_count = nearby.events.size
  nearby
}

fn Nearby.take_in(edit self, event: Event) {
  if @ranks[event] != unranked { return }
  @ranks[event] = u32(@events.size)
  @events.push(event)
}

// Returns the positions of the facts among the nearest events. Of the events that are equally far,
// those that an earlier fact leads to are nearer.
pub fn Nearby.facts_among(
  edit self,
  mentions: Mentions,
  ledger: Ledger,
  event_count: Size,
) -> List<Size> {
  while @events.size < event_count and @explored_count < @events.size {
    outward = @positions(mentions, @events[@explored_count..], rank => rank == unranked)
    @explored_count = @events.size
    for position in outward {
      @take_in(ledger.fact(position).first)
      @take_in(ledger.fact(position).second)
    }
  }

  near_count = max(event_count, @proposed_count)
  @positions(mentions, @events.first_items(near_count), rank => rank < near_count)
}

// Returns, in order, the facts that lead from these events to one whose rank is wanted.
fn Nearby.positions(
  self,
  mentions: Mentions,
  events: [Event],
  is_wanted: fn(u32) -> Bool,
) -> List<Size> {
  var marks = List.filled(@fact_count.ceil_div(64), u64(0)), positions = List<Size>()
  for event in events {
    for mention in mentions.of(event) {
      if mention.position >= @fact_count { break }
      marks[mention.position / 64] |= u64(Int(is_wanted(@ranks[mention.other])))
        << (mention.position % 64)
    }
  }

  for at, word in marks {
    var bits = word
    while bits != 0 {
      positions.push(64 * at + bits.trailing_zeros())
      bits &= bits - 1
    }
  }

  positions
}

// Returns a fact about events that have been reached, with their ranks in place of their numbers.
pub fn Nearby.ranked(self, fact: Fact) -> Fact {
  Fact { ..fact, first: @ranks[fact.first], second: @ranks[fact.second] }
}

// The ranks of the events that `facts_among` takes in are below this.
pub fn Nearby.rank_limit(self, event_count: Size) -> Size { max(event_count, @proposed_count) }
