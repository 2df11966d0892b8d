import random
import /src/plain { SmallFact, few_events, mask_of }
import /src/relations { has, relation_between }

fn Network.cells(self, event_count: Size) -> List<List<Mask>> {
  @narrower.grid.rows[..event_count].map(row => copy row[..event_count])
}

// In a small grid most changes are spread by scans, and in a large one along links.
fn any_room() -> Size { each(few_events, 320) }

test "a siege that began during a reign can't be before the crowning that opened it" {
  (siege, reign, crowning) = (Event(0), Event(1), Event(2))
  var network = Network.new()
  network.make_room(3)
  expect network.add([
    Fact { first: siege, second: reign, allowed: mask_of([:during, :finishes, :overlapped_by]) },
    Fact { first: crowning, second: reign, allowed: mask_of([:meets]) },
  ])

  expect network.between(siege, crowning) == mask_of([:after])
  expect not network.add([Fact { first: siege, second: crowning, allowed: mask_of([:before]) }])
}

test "each group of facts is taken or left whole, as in the plain version" (
  groups: List<(SmallFact, SmallFact?)>,
) {
  var network = Network.new(), accepted = List<Fact>()
  network.make_room(any_room())
  for (first, second) in groups.first_items(20) {
    var facts: List<Fact> = [first.fact()]
    if second is some(another) { facts.push(another.fact()) }
    before = copy network
    if plain.narrowed(few_events, accepted + facts) is some(cells) {
      expect network.add(facts) and network.cells(few_events) == cells
      accepted.extend(facts)
    } else {
      expect not network.add(facts) and network == before
    }
  }
}

test "facts that are true of a timeline never rule it out, as the grid grows" (seed: u64) {
  var rng = random.new(seed), network = Network.new()
  timeline = plain.random_timeline(edit rng, 40, 30)
  for event_count in [8, 32, 33, 40] {
    network.make_room(event_count)
    for _ in 0..25 {
      expect network.add([plain.true_fact(edit rng, timeline[..event_count])])
    }
  }

  for a, row in network.cells(timeline.size) {
    for b, cell in row { expect has(cell, relation_between(timeline[a], timeline[b])) }
  }
}

test "a grid of several blocks settles where the plain version does" {
  var rng = random.new(each(1, 2)), network = Network.new()
  timeline = plain.random_timeline(edit rng, 40, 30)
  network.make_room(max(timeline.size, any_room()))
  for _ in 0..150 { expect network.add([plain.true_fact(edit rng, timeline)]) }
  expect network.cells(timeline.size) == plain.narrowed(timeline.size, network.facts)
}
