// Shortens the list of statements that a contradiction cites. It comes to the same list as
// model/conflict, but doesn't narrow facts that it can tell have no contradiction.
import ./blocks
import ./fact { Event, Fact, Inference }
import ./ledger { Ledger }
import ./narrower { Narrower }
import ./nearby { Mentions, Nearby }
import ./trace
import ./trace { Derivation }
import ./witness

// Trimming may narrow a new network for each statement, so its time grows as the fourth power.
const most_to_trim = 100

// A citation this short isn't worth searching for a shorter one.
pub const short_enough = 3

// How many events around a proposal that search takes in, at each try.
const search_sizes = [16, 64, 256]

// Some statements, by their offsets, and how they contradict a proposal.
pub data Citation { offsets: List<Size>, inferences: List<Inference> }

// `traced` is how `proposed` was found to contradict the ledger's first `fact_count` facts.
pub fn cite(
  ledger: Ledger,
  mentions: Mentions,
  fact_count: Size,
  proposed: [Fact],
  take traced: Derivation,
) -> Citation {
  traced.positions.retain(at => at < fact_count)

  // The trace has the first way that a thing was learned, but later facts may give a shorter one.
  if traced.positions.size > short_enough
      and shortcut(ledger, mentions, fact_count, proposed) is some(found)
      and found.positions.size < traced.positions.size {
    traced = found
  }

  var offsets = ledger.offsets_of(traced.positions)
  trimmed = if offsets.size <= most_to_trim { trim(ledger, proposed, edit offsets) } else { none }
  Citation { offsets, inferences: trimmed else traced.inferences }
}

fn shortcut(ledger: Ledger, mentions: Mentions, fact_count: Size, proposed: [Fact]) -> Derivation? {
  var nearby = Nearby(mentions, fact_count, proposed)
  for event_count in search_sizes {
    positions = nearby.facts_among(mentions, ledger, event_count)

    // The proposal goes first, so that the search spreads out from it.
    near = proposed + positions.map(at => ledger.fact(at))
    if witness.is_found(nearby.rank_limit(event_count), near.map(fact => nearby.ranked(fact))) {
      continue
    }

    var found = derive(near) else continue
    found.positions = found.positions.filter_map(at => positions.get(at - proposed.size))
    return found
  }

  none
}

// Narrows these facts and no others, and traces the contradiction if there is one.
fn derive(facts: [Fact]) -> Derivation? {
  (events, renumbered) = renumber(facts)
  var narrower = Narrower()
  narrower.make_room(events.size)
  if narrower.add(renumbered, 0) { return none }
  var derivation = trace.behind(narrower.changes, 0, (_, _) => [])
  derivation.inferences = with_old_numbers(derivation.inferences, events)
  derivation
}

// Numbers the events afresh, so that a few facts need only a small grid. Also returns the old
// numbers.
fn renumber(facts: [Fact]) -> (List<Event>, List<Fact>) {
  var numbers = Map<Event, Event>(), renumbered = List<Fact>()
  for fact in facts {
    first = copy numbers.get_or_insert(fact.first, Event(numbers.size))
    second = copy numbers.get_or_insert(fact.second, Event(numbers.size))
    renumbered.push(Fact { first, second, allowed: fact.allowed })
  }

  (numbers.keys(), renumbered)
}

fn with_old_numbers(inferences: [Inference], events: [Event]) -> List<Inference> {
  inferences.map(inference => {
    Inference { first, via, second } = inference
    Inference { first: events[first], via: events[via], second: events[second] }
  })
}

// Drops the statements that the contradiction doesn't need, from the last to the first. If there
// were any, it returns how the others contradict the proposal.
fn trim(ledger: Ledger, proposed: [Fact], edit offsets: List<Size>) -> List<Inference>? {
  var facts = List<Fact>(), starts: List<Size> = [0]
  for offset in offsets {
    facts.extend(ledger.facts_of(offset))
    starts.push(facts.size)
  }

  var (events, rest) = renumber(facts + proposed)
  chains = chains_of(events.size, rest)

  // For each chain, whether the contradiction is known to need it.
  var is_needed = List.filled(chains.size, false), latest: Derivation? = none
  for at in reverse 0..offsets.size {
    (start, end) = (starts[at], starts[at + 1])
    if chains[start..end].any(chain => is_needed[chain]) { continue }
    others = rest[..start] + rest[end..]

    // Only later facts have been dropped since it was derived, so these still have their positions.
    is_unused = latest is some(found) and not found.positions.any(used => start <= used < end)
    if not is_unused {
      derivation = derive_by_blocks(events.size, others) else {
        if end - start == 1 { is_needed[chains[start]] = true }
        continue
      }

      latest = derivation
    }

    rest = others
    offsets.remove(at)
  }

  with_old_numbers((try latest).inferences, events)
}

// Finds a contradiction just if `derive` would, given facts that each allow something. It narrows
// only the blocks that it finds no timeline for.
fn derive_by_blocks(event_count: Size, facts: [Fact]) -> Derivation? {
  if witness.is_found(event_count, facts) { return none }
  for positions in blocks.among(event_count, facts) {
    block = positions.map(at => facts[at])
    (events, renumbered) = renumber(block)
    if witness.is_found(events.size, renumbered) { continue }
    found = derive(block) else continue
    return Derivation { ..found, positions: found.positions.map(at => positions[at]) }
  }

  none
}

// Two facts are in one chain if they're the only ones to name some event. A chain with a fact
// missing is just loose ends, which can't contradict anything, so its facts are needed all or none.
// Returns, for each fact, the position of one that stands for its chain.
fn chains_of(event_count: Size, facts: [Fact]) -> List<Size> {
  var counts = List.filled(event_count, 0), ends = List.filled(event_count, [Size(0); 2])
  for at, fact in facts {
    for event in [fact.first, fact.second] {
      ends[event][counts[event] % 2] = at
      counts[event] += 1
    }
  }

  var parents = List.filled_by(facts.size, at => Size(at))
  for event, count in counts {
    if count != 2 { continue }
    [one, other] = ends[event]
    joined = root_of(edit parents, other)
    parents[root_of(edit parents, one)] = joined
  }

  List.filled_by(facts.size, at => root_of(edit parents, at))
}

fn root_of(edit parents: [Size], start: Size) -> Size {
  var at = start
  while parents[at] != at {
    parents[at] = parents[parents[at]]
    at = parents[at]
  }

  at
}
