import /src/plain { SmallFact, few_events, mask_of }

fn before(first: Event, second: Event) -> Fact {
  Fact { first, second, allowed: mask_of([:before]) }
}

test "a trace leaves out an unrelated fact, and one that a later fact outdid" {
  var network = Network.new()
  network.make_room(5)
  expect network.add([
    Fact { first: 0, second: 1, allowed: mask_of([:before, :after]) },
    before(3, 4),
    before(1, 2),
    before(0, 1),
  ])

  expect network.conflict_with([before(2, 0)]) == [2, 3, 4]
  expect network.conflict_with([before(2, 2)]) == [4]
  expect network.conflict_with([before(2, 3)]) is none
}

test "traced facts conflict on their own, and once trimmed they're all needed" (
  given: [SmallFact; 16],
) {
  var network = Network.new()
  network.make_room(few_events)
  for small in given {
    proposed: List<Fact> = [small.fact()]
    untouched = copy network
    found = network.conflict_with(proposed)
    expect network == untouched
    expect network.add(proposed) == (found is none)
    if found is none { continue }
    traced = suspects(edit network, proposed).map(at => network.facts[at])
    expect plain.narrowed(few_events, traced + proposed) is none

    cited = trim(proposed, traced, fact => [fact])
    expect plain.narrowed(few_events, cited + proposed) is none
    for at in 0..cited.size {
      expect plain.narrowed(few_events, cited[..at] + cited[at + 1..] + proposed) is not none
    }
  }
}

test "events with large numbers are checked in a small grid" {
  expect is_found_among([before(7, 4_000_000_000), before(4_000_000_000, 7)])
  expect not is_found_among([before(7, 4_000_000_000), before(4_000_000_000, 8)])
  expect not is_found_among([])
}

test "a short way that was learned later is cited in place of a long one" {
  var network = Network.new()
  network.make_room(12)
  for event in 0..10 { expect network.add([before(Event(event), Event(event + 1))]) }
  expect suspects(edit network, [before(10, 0)]).size == 10
  expect network.add([before(0, 11), before(11, 10)])
  expect suspects(edit network, [before(10, 0)]) == [10, 11]
}
