import random
import ./model/narrower as model
import ./plain

// Adds groups of facts, a few of them false, to a narrower and to the model.
fn compare_with_model(seed: u64, event_count: Size, room: Size, group_count: Size) {
  var rng = random.new(seed), narrower = Narrower(), expected = model.Narrower(), position = 0
  timeline = plain.random_timeline(edit rng, event_count, 3 * event_count)
  narrower.make_room(room)
  expected.make_room(room)
  for _ in 0..group_count {
    facts = List.filled_by(1 + rng.below(2) * rng.below(3), _ => {
      fact = plain.true_fact(edit rng, timeline)
      if rng.below(12) == 0 { Fact { ..fact, allowed: converse(fact.allowed) } } else { fact }
    })

    start = expected.trail.size
    fits = expected.state(facts, position) and expected.settle(start)
    expect narrower.add(facts, position) == fits
    expect narrower.changes.map(change => (change.first, change.second, change.before()))
      == expected.trail[start..].map(step => (step.first, step.second, step.before))
    expect narrower.changes.map(change => (change.allowed, change.step().cause))
      == expected.trail[start..].map(step => (step.allowed, step.cause))
    if fits { position += facts.size } else { expected.undo(start) }
  }

  for a in 0..Event(event_count) {
    for b in 0..Event(event_count) { expect narrower.get(a, b) == expected.grid.get(a, b) }
  }
}

// In a small grid most changes are spread by scans, and in a large one along links.
test "among a few events, it takes the model's steps" (seed: u64) {
  compare_with_model(seed, event_count: 10, room: each(10, 160), group_count: 25)
}

test "among many events, it takes the model's steps" {
  set_time_limit(120s)
  compare_with_model(each(1, 2), event_count: 150, room: each(150, 500), group_count: 700)
}
