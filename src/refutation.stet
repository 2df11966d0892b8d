// Checks that some facts can't all be true. Nothing proves the code that narrows, traces and saves,
// so whatever it concludes is worked out again here before anyone is told.
import ./fact { Event, Fact, Inference }
import ./relations { Mask, Relation, anything, compose, converse, nothing }
import ./timeline { Timeline, is_impossible }

// Returns true if taking these inferences from the facts leaves some pair with no relation.
pub fn refutes(facts: [Fact], inferences: [Inference]) -> Bool {
  claim if result { is_impossible(facts) }

  var known = Known {}
  for fact in facts {
    if not known.narrow(fact.first, fact.second, fact.allowed) { return true }
  }

  for inference in inferences {
    invariant every timeline: Timeline {
      if timeline.satisfies(facts) { known.admits(timeline) }
    }

    Inference { first, via, second } = inference
    allowed = compose(known.get(first, via), known.get(via, second))
    if not known.narrow(first, second, allowed) { return true }
  }

  false
}

// How the first event of each pair may relate to the second, which never has the lower number.
type Known { cells: Map<(Event, Event), Mask> = Map() }

spec fn Known.admits(self, timeline: Timeline) -> Bool {
  every a: Event, b: Event {
    if @cells.get((a, b)) is some(mask) { timeline.fits(a, b, mask) }
  }
}

fn Known.get(self, a: Event, b: Event) -> Mask {
  claim every timeline: Timeline {
    if @admits(timeline) { timeline.fits(a, b, result) }
  }

  if a == b { return Relation.equals.bit() }
  if a < b { @cells.get((a, b)) else anything } else { converse(@cells.get((b, a)) else anything) }
}

// Returns false if no relation is left.
fn Known.narrow(edit self, a: Event, b: Event, allowed: Mask) -> Bool {
  claim every timeline: Timeline {
    if (old self).admits(timeline) and timeline.fits(a, b, allowed) { result and @admits(timeline) }
  }

  left = @get(a, b) & allowed
  if a < b { @cells[(a, b)] = left } else { @cells[(b, a)] = converse(left) }
  left != nothing
}

test "a loop of three is refuted, but only by the inference that shows it" {
  facts = [(0, 1), (1, 2), (2, 0)].map(((first, second)) => {
    Fact { first: u32(first), second: u32(second), allowed: Relation.before.bit() }
  })

  inferences = [Inference { first: 0, via: 1, second: 2 }]
  expect refutes(facts, inferences)
  expect not refutes(facts, []) and not refutes(facts[..2], inferences)
}
