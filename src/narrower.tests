import random
import ./model/narrower as model
import ./plain

fn add_to_both(
  edit narrower: Narrower,
  edit expected: model.Narrower,
  facts: [Fact],
  position: Size,
) -> Bool {
  start = expected.trail.size
  fits = expected.state(facts, position) and expected.settle(start)
  expect narrower.add(facts, position) == fits
  expect narrower.changes.map(change => (change.first, change.second, change.before()))
    == expected.trail[start..].map(step => (step.first, step.second, step.before))
  expect narrower.changes.map(change => (change.allowed, change.step().cause))
    == expected.trail[start..].map(step => (step.allowed, step.cause))
  if not fits { expected.undo(start) }
  fits
}

// Adds groups of facts, a few of them false, to a narrower and to the model.
fn compare_with_model(seed: u64, event_count: Size, room: Size, group_count: Size) {
  var rng = random.new(seed), narrower = Narrower(), expected = model.Narrower(), position = 0
  timeline = plain.random_timeline(edit rng, event_count, 3 * event_count)
  narrower.make_room(room)
  expected.make_room(room)
  for _ in 0..group_count {
    facts = List.filled_by(1 + rng.below(2) * rng.below(3), _ => {
      fact = plain.true_fact(edit rng, timeline)
      if rng.below(12) == 0 { Fact { ..fact, allowed: converse(fact.allowed) } } else { fact }
    })

    if add_to_both(edit narrower, edit expected, facts, position) { position += facts.size }
  }

  for a in 0..Event(event_count) {
    for b in 0..Event(event_count) { expect narrower.get(a, b) == expected.grid.get(a, b) }
  }
}

// In a small grid most changes are spread by scans, and in a large one along links.
test "among a few events, it takes the model's steps" (seed: u64) {
  compare_with_model(seed, event_count: 10, room: each(10, 160), group_count: 25)
}

test "among many events, it takes the model's steps" {
  set_time_limit(120s)
  compare_with_model(each(1, 2), event_count: 150, room: each(150, 500), group_count: 700)
}

// The scans for the new facts find most contradictions, but they don't get all the way round these.
test "a long loop is found by the model's steps, and undone" {
  set_time_limit(120s)
  var rng = random.new(each(0..6)), narrower = Narrower(), expected = model.Narrower()
  narrower.make_room(200)
  expected.make_room(200)
  event_count = 60
  var facts = List.filled_by(event_count, at => {
    Fact { first: Event(at), second: Event((at + 1) % event_count), allowed: Relation.before.bit() }
  })

  rng.shuffle(edit facts)
  known = each(0, 30, 54)
  for at in 0..known {
    expect add_to_both(edit narrower, edit expected, [facts[at]], at)
  }

  expect not add_to_both(edit narrower, edit expected, facts[known..], known)
  expect add_to_both(edit narrower, edit expected, facts[known + 1..], known)
}
