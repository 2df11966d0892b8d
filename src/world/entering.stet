// Turns one statement into facts, narrows by them, and puts it on the shelf if they fit. Adding,
// converting and retracting all do this.
part of world

// A sentence's facts, and the events in it that the world doesn't have, which get the next numbers.
data Reading { facts: List<Fact> = [], new_keys: List<Text> = [], new_names: List<Text> = [] }

fn World.read(self, sentence: Sentence) -> Reading {
  claim if succeeds { result.facts.size > 0 and not is_struck(result.facts[0]) }

  var reading = Reading {}, unknown = Map<Text, Event>()
  first = @event_or_next(sentence.subject, edit unknown, edit reading)
  for clause in sentence.clauses {
    second = @event_or_next(clause.object, edit unknown, edit reading)
    reading.facts.push(Fact { first, second, allowed: clause.allowed })
  }

  reading
}

fn World.event_or_next(
  self,
  name: Str,
  edit unknown: Map<Text, Event>,
  edit reading: Reading,
) -> Event {
  key = naming.key_for(name)
  if (unknown.get(key) else @event_with_key(key)) is some(event) { return event }
  next = Event(@shelf.totals.event_count + unknown.size)
  unknown[key] = next
  reading.new_keys.push(key)
  reading.new_names.push(name)
  next
}

// It's the same, though it may have read its ledger or its grid, or made more room.
spec fn World.is_as(self, earlier: World) -> Bool {
  identical(@shelf, earlier.shelf)
    and identical(@index, earlier.index)
    and (not earlier.has_ledger() or @ledger == earlier.ledger)
    and if earlier.has_narrower and earlier.narrower.is_mirrored() {
      @has_narrower and @narrower.has_masks_of(earlier.narrower)
    }
}

fn World.add_as(
  edit self,
  number: Int,
  story: Str,
  text: Str,
  facts: [Fact],
  new_keys: [Text],
) -> Rejection? {
  spec was = (old self).register()
  claim if succeeds { result is none or @is_as(old self) }
  claim if succeeds { @shelf.has_file_of(old @shelf) }
  claim if succeeds and (old self).is_sound() and was.is_below(number) { @is_sound() }
  claim if succeeds and (old self).is_sound() and was.is_below(number) and result is none {
    @register().is_below(number + 1)
      and @register().next_number == max(was.next_number, number + 1)
      and if any fact in facts { not is_struck(fact) } {
        @register().adds(was, Wording { number, story, text })
      }
  }

  if not @has_narrower and facts is [fact] and @evident_changes(fact) is some(changes) {
    if changes is [change] and change.after() == nothing { return @rejection(facts, changes) }
    @enter(story, text, facts, new_keys)
    @shelf.push(number, story, text, facts, new_keys, changes)
    return none
  }

  @load_narrower(new_keys.size)
  if not @narrower.add(facts, @shelf.totals.fact_count) {
    return @rejection(facts, @narrower.changes)
  }

  @enter(story, text, facts, new_keys)
  @shelf.push(number, story, text, facts, new_keys, @narrower.changes)
  none
}

// Returns the changes that narrowing would make for a fact, if that's clear without the whole grid.
fn World.evident_changes(self, fact: Fact) -> List<Change>? {
  stated = Change.of(fact, @shelf.totals.fact_count, @cell(fact.first, fact.second))
  if stated.after() == stated.before() { return [] }
  if stated.after() == nothing { return [stated] }

  // A new event's row is that of the one event that it's tied to, seen through the fact.
  // Composition is associative, so nothing more follows.
  (first, via) = (max(fact.first, fact.second), min(fact.first, fact.second))
  if first < @shelf.totals.event_count { return none }
  tie = if first == fact.first { fact.allowed } else { converse(fact.allowed) }
  row = @shelf.row(via)
  var changes: List<Change> = [stated]
  changes.reserve_exact(row.size)
  for second, onward in row {
    allowed = compose(tie, onward)
    if allowed == anything or second == via { continue }
    changes.push(Change { first, second: Event(second), source: via, allowed, packed: anything })
  }

  changes
}

// Notes a statement that's about to go on the shelf.
fn World.enter(edit self, story: Str, text: Str, facts: [Fact], new_keys: [Text]) {
  claim if (old self).has_ledger() and has_whole_records(old @ledger.bytes) {
    has_whole_records(@ledger.bytes)
      and @ledger.records()
        == (old @ledger).records() + ledger.records_for(@register().entries.size, facts)
  }

  claim (old self).has_ledger() or @ledger == old @ledger

  offset = @shelf.end()
  if edit @index is some(index) {
    index.add(story, text, offset)
    for key in new_keys { index.events[key] = Event(index.events.size) }
  }

  if @has_ledger() { @ledger.push(offset, facts) }
}
