import random
import ./plain { SmallFact, few_events }

test "a timeline is found only where narrowing finds no contradiction" (given: [SmallFact; 7]) {
  facts = given.map(small => small.fact())
  if is_found(few_events, facts) { expect plain.narrowed(few_events, facts) is not none }
}

test "a timeline is found for any one fact that allows something" {
  for allowed in 0..=anything {
    expect is_found(2, [Fact { first: 0, second: 1, allowed }]) == (allowed != 0)
  }
}

test "a timeline is found for true facts that have no alternatives" (seed: u64) {
  var rng = random.new(seed)
  timeline = plain.random_timeline(edit rng, 12, 12)
  facts = List.filled_by(30, _ => {
    fact = plain.true_fact(edit rng, timeline)
    Fact { ..fact, allowed: relation_between(timeline[fact.first], timeline[fact.second]).bit() }
  })

  expect is_found(timeline.size, facts)
}

test "a timeline is found though the first choice leaves a later fact none" {
  before = Relation.before.bit()
  facts = [
    Fact { first: 0, second: 1, allowed: before },
    Fact { first: 1, second: 2, allowed: before },
    Fact { first: 2, second: 3, allowed: before },
    Fact { first: 1, second: 4, allowed: plain.mask_of([:before, :during]) },
    Fact { first: 2, second: 4, allowed: plain.mask_of([:before, :after]) },
    Fact { first: 3, second: 4, allowed: plain.mask_of([:before, :during]) },
  ]

  expect is_found(5, facts)
}
