import ./plain { SmallFact, few_events }
import ./relations { anything }

test "loops that share only an event are separate blocks, and loose ends are in none" {
  pairs: List<(Event, Event)> = [
    (0, 1),
    (2, 3),
    (1, 2),
    (3, 4),
    (2, 0),
    (4, 2),
    (4, 5),
    (5, 5),
    (6, 7),
    (7, 6),
    (7, 8),
  ]
  facts = pairs.map(((first, second)) => Fact { first, second, allowed: anything })
  expect among(10, facts).sorted() == [[0, 2, 4], [1, 3, 5], [7], [8, 9]]
  expect among(10, facts + [Fact { first: 5, second: 1, allowed: anything }]).sorted()
    == [[0, 1, 2, 3, 4, 5, 6, 11], [7], [8, 9]]
}

fn conflict(facts: [Fact]) -> Bool { plain.narrowed(few_events, facts) is none }

test "narrowing finds a contradiction just if it finds one in some block" (given: [SmallFact; 9]) {
  facts = given[..each(5, 7, 9)].map(small => small.fact())
  expect conflict(facts)
    == among(few_events, facts).any(block => conflict(block.map(at => facts[at])))
}

// Some path leads from one fact to the other without going through this event.
fn are_joined(facts: [Fact], one: Fact, other: Fact, avoided: Event) -> Bool {
  var reached = Set.of([one.first, one.second].filter(event => event != avoided))
  for _ in facts {
    for fact in facts {
      ends = [fact.first, fact.second]
      if not ends.has(avoided) and ends.any(event => reached.has(event)) { reached.extend(ends) }
    }
  }

  reached.has(other.first) or reached.has(other.second)
}

test "two facts are in one block just if no single event separates them" (given: [SmallFact; 9]) {
  facts = given.map(small => small.fact())
  found = among(few_events, facts)
  for at, one in facts {
    for earlier, other in facts[..at] {
      is_inseparable = every event in 0..Event(few_events) { are_joined(facts, one, other, event) }
      expect found.count(block => block.has(at) and block.has(earlier)) == Int(is_inseparable)
    }
  }
}
