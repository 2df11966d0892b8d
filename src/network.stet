// Facts about numbered events, and all that narrowing concludes from them. A group of facts is
// taken whole or not at all.
import ./grid { Event }
import ./narrower { Fact, Inference, Narrower }
import ./relations { Mask }
import ./trace

pub type Network { narrower: Narrower, pub readonly facts: List<Fact> = [] }

pub fn Network.new() -> Network { Network { narrower: Narrower.new() } }

pub fn Network.make_room(edit self, event_count: Size) { @narrower.make_room(event_count) }

// Returns the ways in which `first` may still relate to `second`.
pub fn Network.between(self, first: Event, second: Event) -> Mask {
  @narrower.grid.get(first, second)
}

pub fn Network.step_count(self) -> Size { @narrower.trail.size }

// Adds all of the facts, or none of them if they lead to a contradiction.
pub fn Network.add(edit self, facts: [Fact]) -> Bool {
  start = @step_count()
  fits = @narrower.state(facts, @facts.size) and @narrower.settle(start)
  if fits { @facts.extend(facts) } else { @narrower.undo(start) }
  fits
}

// Adds facts by the inferences that `add` once made for them, which is quicker than searching. Each
// is worked out again, so a wrong one can't rule out anything that the facts allow. Changes nothing
// and returns false if one names an unknown event or leads to a contradiction.
pub fn Network.replay(edit self, facts: [Fact], inferences: [Inference]) -> Bool {
  start = @step_count()
  fits = @narrower.state(facts, @facts.size) and @narrower.infer_each(inferences)
  if fits { @facts.extend(facts) } else { @narrower.undo(start) }
  fits
}

pub fn Network.inferences(self, from_step: Size, to_step: Size) -> List<Inference> {
  @narrower.trail[from_step..to_step].filter_map(step => {
    :via(via) = step.cause else return none
    Inference { first: step.first, via, second: step.second }
  })
}

// If adding `facts` would lead to a contradiction, returns the positions of the facts behind it,
// counting the new ones after the network's own. Either way, it leaves the network as it was.
pub fn Network.conflict_with(edit self, facts: [Fact]) -> List<Size>? {
  start = @step_count()
  fits = @narrower.state(facts, @facts.size) and @narrower.settle(start)
  behind = if fits { none } else { trace.facts_behind(@narrower.grid, @narrower.trail) }
  @narrower.undo(start)
  behind
}
