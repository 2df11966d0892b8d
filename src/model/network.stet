// Facts about numbered events, and all that narrowing concludes from them. A group of facts is
// taken whole or not at all.
import /src/fact { Event, Fact, Inference }
import /src/relations { Mask }
import /src/timeline { Timeline, is_impossible }
import ./narrower { Narrower }
import ./trace

pub type Network { narrower: Narrower, pub readonly facts: List<Fact> = [] }
  // A relation is ruled out only when the facts exclude it.
  claim every timeline: Timeline {
    if timeline.satisfies(@facts) { @narrower.grid.admits(timeline) }
  }

// The two have the same facts, conclusions and trail, though one may have more room.
pub spec fn Network.agrees_with(self, other: Network) -> Bool {
  @facts == other.facts
    and @narrower.trail == other.narrower.trail
    and @narrower.grid.agrees_with(other.narrower.grid)
}

pub fn Network.new() -> Network {
  claim result.facts == []

  Network { narrower: Narrower.new() }
}

pub fn Network.make_room(edit self, event_count: Size) {
  claim @agrees_with(old self)

  @narrower.make_room(event_count)
}

// Returns the ways in which `first` may still relate to `second`.
pub fn Network.between(self, first: Event, second: Event) -> Mask {
  claim every timeline: Timeline {
    if timeline.satisfies(@facts) { timeline.fits(first, second, result) }
  }

  @narrower.grid.get(first, second)
}

pub fn Network.step_count(self) -> Size { @narrower.trail.size }

// Adds all of the facts, or none of them if they lead to a contradiction.
pub fn Network.add(edit self, facts: [Fact]) -> Bool {
  claim if result { @facts == old @facts + facts } else { @agrees_with(old self) }
  claim result or is_impossible(@facts + facts)

  start = @step_count()
  fits = @narrower.state(facts, @facts.size) and @narrower.settle(start)
  if fits { @facts.extend(facts) } else { @narrower.undo(start) }
  prove fits or @narrower.grid.agrees_with(old @narrower.grid)
  fits
}

// Adds facts by the inferences that `add` once made for them, which is quicker than searching. Each
// is worked out again, so a wrong one can't rule out anything that the facts allow. Changes nothing
// and returns false if one names an unknown event or leads to a contradiction.
pub fn Network.replay(edit self, facts: [Fact], inferences: [Inference]) -> Bool {
  claim if result { @facts == old @facts + facts } else { @agrees_with(old self) }

  start = @step_count()
  fits = @narrower.state(facts, @facts.size) and @narrower.infer_each(inferences)
  if fits { @facts.extend(facts) } else { @narrower.undo(start) }
  prove fits or @narrower.grid.agrees_with(old @narrower.grid)
  fits
}

pub fn Network.inferences(self, from_step: Size, to_step: Size) -> List<Inference> {
  @narrower.trail[from_step..to_step].filter_map(step => {
    :via(via) = step.cause else return none
    Inference { first: step.first, via, second: step.second }
  })
}

// If adding `facts` would lead to a contradiction, returns the positions of the facts behind it,
// counting the new ones after the network's own. Either way, it leaves the network as it was.
pub fn Network.conflict_with(edit self, facts: [Fact]) -> List<Size>? {
  claim @agrees_with(old self)

  start = @step_count()
  fits = @narrower.state(facts, @facts.size) and @narrower.settle(start)
  behind = if fits { none } else { trace.facts_behind(@narrower.grid, @narrower.trail) }
  @narrower.undo(start)
  prove @narrower.grid.agrees_with(old @narrower.grid)
  behind
}
