// Checks and shortens the list of statements that a contradiction cites, away from their world.
import ./grid { Event }
import ./narrower { Fact }
import ./network { Network }

// Trimming narrows a new network for each statement, so its time grows as the fourth power.
const most_to_trim = 100

// Returns true if narrowing finds a contradiction among these facts and no others.
pub fn is_found_among(facts: [Fact]) -> Bool {
  // The events are numbered afresh, so that a few facts need only a small grid.
  var numbers = Map<Event, Event>(), renumbered = List<Fact>()
  for fact in facts {
    first = renumber(edit numbers, fact.first)
    second = renumber(edit numbers, fact.second)
    renumbered.push(Fact { first, second, allowed: fact.allowed })
  }

  var network = Network.new()
  network.make_room(numbers.size)
  not network.add(renumbered)
}

fn renumber(edit numbers: Map<Event, Event>, event: Event) -> Event {
  unused = Event(numbers.size)
  numbers.get_or_insert(event, unused)
}

// `suspects` conflict with `proposed`. Returns them without those that the conflict doesn't need.
pub fn trim<T: Copy>(
  proposed: [Fact],
  take suspects: List<T>,
  facts_of: fn(T) -> List<Fact>,
) -> List<T> {
  if suspects.size > most_to_trim { return suspects }
  for at in reverse 0..suspects.size {
    suspect = suspects.remove(at)
    if not is_found_among(suspects.flat_map(facts_of) + proposed) { suspects.insert(at, suspect) }
  }

  suspects
}
