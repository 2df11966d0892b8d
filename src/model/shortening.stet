// Checks and shortens the list of statements that a contradiction cites, away from their world.
import /src/fact { Event, Fact }
import /src/timeline { Timeline, is_impossible }
import ./network { Network }

// Trimming narrows a new network for each statement, so its time grows as the fourth power.
const most_to_trim = 100

// A citation this short isn't worth searching for a shorter one.
const short_enough = 3

// How many events around a proposal that search takes in, at each try.
const search_sizes = [16, 64, 256]

// Returns true if narrowing finds a contradiction among these facts and no others.
pub fn is_found_among(facts: [Fact]) -> Bool {
  claim if result { is_impossible(facts) }

  var (network, renumbered) = small_network_for(facts)
  not network.add(renumbered)
}

// Returns the positions of some of the network's facts that conflict with `proposed`, which it
// can't take.
pub fn suspects(edit network: Network, proposed: [Fact]) -> List<Size> {
  claim network.agrees_with(old network)

  behind = network.conflict_with(proposed) else panic("only a contradiction can be traced")
  traced = behind.filter(at => at < network.facts.size)
  if traced.size <= short_enough { return traced }

  // The trail has the first way that a thing was learned, but later facts may give a shorter one.
  for event_count in search_sizes {
    nearby = facts_near(network.facts, proposed, event_count)

    // The proposal goes first, so that the search spreads out from it.
    var (small, renumbered) = small_network_for(proposed + nearby.map(at => network.facts[at]))
    found = small.conflict_with(renumbered) else continue
    shortcut = found.filter_map(at => nearby.get(at - proposed.size))
    return if shortcut.size < traced.size { shortcut } else { traced }
  }

  traced
}

// Returns the positions of the facts among the events that are the fewest facts from `proposed`.
pub fn facts_near(facts: [Fact], proposed: [Fact], event_count: Size) -> List<Size> {
  var near = Set.of(proposed.flat_map(fact => [fact.first, fact.second]))
  while near.size < event_count {
    next = facts.filter_map(fact => {
      if near.has(fact.first) == near.has(fact.second) { return none }
      if near.has(fact.first) { fact.second } else { fact.first }
    })

    if next.is_empty() { break }
    for event in next {
      if near.size < event_count { near.add(event) }
    }
  }

  var positions = List<Size>()
  for at, fact in facts {
    if near.has(fact.first) and near.has(fact.second) { positions.push(at) }
  }

  positions
}

// Numbers the events afresh, so that a few facts need only a small grid. The network is empty.
fn small_network_for(facts: [Fact]) -> (Network, List<Fact>) {
  claim result.0.facts == []
  claim if is_impossible(result.1) { is_impossible(facts) }

  var numbers = Map<Event, Event>(), renumbered = List<Fact>()
  for at, fact in facts {
    invariant is_numbering(numbers) and renumbered.size == at
    invariant every i in 0..at { stands_for(renumbered[i], facts[i], numbers.keys()) }

    first = renumber(edit numbers, fact.first)
    second = renumber(edit numbers, fact.second)
    renumbered.push(Fact { first, second, allowed: fact.allowed })
  }

  prove every timeline: Timeline {
    if timeline.satisfies(facts) { timeline.of_events(numbers.keys()).satisfies(renumbered) }
  }

  var network = Network.new()
  network.make_room(numbers.size)
  (network, renumbered)
}

fn renumber(edit numbers: Map<Event, Event>, event: Event) -> Event {
  proved require is_numbering(numbers)
  claim is_numbering(numbers) and (old numbers).keys().is_prefix_of(numbers.keys())
  claim numbers.keys().get(result) == event

  unused = Event(numbers.size)
  numbers.get_or_insert(event, unused)
}

// Each event's number is its position among the keys.
spec fn is_numbering(numbers: Map<Event, Event>) -> Bool {
  every event, number in numbers { numbers.keys().get(number) == event }
}

spec fn stands_for(renumbered: Fact, fact: Fact, events: [Event]) -> Bool {
  events.get(renumbered.first) == fact.first
    and events.get(renumbered.second) == fact.second
    and renumbered.allowed == fact.allowed
}

// `cited` conflict with `proposed`. Returns them without those that the conflict doesn't need.
pub fn trim<T: Copy + Equal>(
  proposed: [Fact],
  take cited: List<T>,
  facts_of: fn(T) -> List<Fact>,
) -> List<T> {
  claim every item in result { (old cited).has(item) }

  if cited.size > most_to_trim { return cited }
  for at in reverse 0..cited.size {
    suspect = cited.remove(at)
    if not is_found_among(cited.flat_map(facts_of) + proposed) { cited.insert(at, suspect) }
  }

  cited
}
