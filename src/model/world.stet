// The plain version of a world, which the tests hold the real one to, down to its citations.
import unicode
import /src/fact { Event, Fact, Inference }
import /src/relations { Mask, anything }
import /src/sentence { Sentence }
import /src/tale { Proposal }
import /src/timeline { Timeline, is_impossible }
import ./network { Network }
import ./shortening

// Its number stays the same for good, and isn't given to another statement.
pub data Statement { number: Int, story: Text, text: Text, facts: List<Fact> }

pub type Outcome =
  | accepted(number: Int, new_events: List<Text>)
  | repeated(number: Int)
  | rejected(cited: List<Statement>)

pub type World {
  pub readonly statements: List<Statement> = [],
  network: Network,
  events: Map<Text, Event> = Map(),  // by `key_for`
  owners: List<Size> = [],  // For each of the network's facts, its statement's position.
  step_counts: List<Size> = [0],  // The trail's size at first, and after each statement.
  numbers: Map<(Text, Text), Int> = Map(),  // by story and text
  pub readonly next_number: Int,
}
  claim @network.facts == facts_in(@statements)

spec fn facts_in(statements: [Statement]) -> [Fact] {
  statements.flat_map(statement => statement.facts)
}

// Nothing that can be asked or saved tells the two apart.
spec fn World.agrees_with(self, other: World) -> Bool {
  @statements == other.statements
    and @network.agrees_with(other.network)
    and @events == other.events
    and @owners == other.owners
    and @step_counts == other.step_counts
    and @numbers == other.numbers
    and @next_number == other.next_number
}

// `cited` are among the world's statements, and no timeline satisfies both them and `proposed`.
spec fn World.is_refuted_by(self, proposed: [Fact], cited: [Statement]) -> Bool {
  (every statement in cited { @statements.has(statement) })
    and is_impossible(facts_in(cited) + proposed)
}

pub fn World.new(next_number: Int = 1) -> World { World { network: Network.new(), next_number } }

// Names are the same event's if they have the same key.
fn key_for(name: Str) -> Text {
  var text = name.replace("‘", "'").replace("’", "'")
  for ignored in ["\u{ad}", "\u{200b}", "\u{2060}", "\u{feff}"] { text = text.replace(ignored, "") }
  unicode.name_key(unicode.words(text).join(" "))
}

pub fn World.event(self, name: Str) -> Event? { @events.get(key_for(name)) }

// Returns the ways in which `first` may still relate to `second`.
pub fn World.between(self, first: Event, second: Event) -> Mask {
  // A relation is ruled out only when the statements exclude it.
  claim every timeline: Timeline {
    if timeline.satisfies(facts_in(@statements)) { timeline.fits(first, second, result) }
  }

  @network.between(first, second)
}

pub fn World.add(edit self, proposal: Proposal) -> Outcome {
  // A rejected statement changes nothing, and what's cited against it conflicts with it.
  claim result is :accepted(_, _) or @agrees_with(old self)
  claim if result is :rejected(cited) {
    (old self).is_refuted_by((old self).facts_of(proposal.sentence).0, cited)
  }

  if @numbers.get((proposal.story, proposal.text)) is some(number) { return :repeated(number) }
  outcome = @add_as(@next_number, proposal)
  if outcome is :accepted(_, _) { @next_number += 1 }
  outcome
}

fn World.add_as(edit self, number: Int, proposal: Proposal) -> Outcome {
  claim result is :accepted(_, _) or @agrees_with(old self)
  claim if result is :rejected(cited) {
    (old self).is_refuted_by((old self).facts_of(proposal.sentence).0, cited)
  }

  (facts, new_events) = @facts_of(proposal.sentence)
  @network.make_room(@events.size + new_events.size)
  if not @network.add(facts) { return :rejected(@cite(facts)) }
  @statements.push(Statement { number, story: proposal.story, text: proposal.text, facts })
  @index_last(new_events)
  :accepted(number, new_events)
}

// Narrowing can't be undone out of order, so this builds a new world from the other statements.
pub fn World.without(self, numbers: [Int]) -> World {
  var rest = World.new(@next_number)
  for statement in @statements {
    if numbers.has(statement.number) { continue }
    proposal = Proposal(statement.story, statement.text) catch _ {
      panic("it has been read before")
    }

    if rest.add_as(statement.number, proposal) is :rejected(_) {
      panic("fewer statements can't have more contradictions")
    }
  }

  rest
}

pub data Revision { world: World, citations: List<List<Statement>> }

// Takes out what the stories' drafts lack, and then tries each line of the drafts once. The
// revision only stands if there are no citations.
pub fn World.revised(self, stories: [Str], proposals: [Proposal]) -> Revision {
  dropped = @statements.filter(statement => {
    stories.has(statement.story)
      and not proposals.any(
        proposal => proposal.story == statement.story and proposal.text == statement.text
      )
  })

  var world = @without(dropped.map(statement => statement.number))
  var citations = List<List<Statement>>()
  for at, proposal in proposals {
    if proposals[..at].any(other => other.story == proposal.story and other.text == proposal.text) {
      continue
    }

    if world.add(proposal) is :rejected(cited) { citations.push(cited) }
  }

  Revision { world, citations }
}

// Retracts a statement and offers the words to its story, unless they're its own. If they're
// rejected, the world is as it was.
pub fn World.replaced(self, statement: Statement, text: Str) -> (World, Outcome) {
  if text == statement.text { return (self, :repeated(statement.number)) }
  var world = @without([statement.number])
  outcome = world.add(Proposal(statement.story, text))
  if outcome is :rejected(_) { (self, outcome) } else { (world, outcome) }
}

// Returns the events that the other world lacks, spelled and ordered as they first appear.
pub fn World.events_not_in(self, other: World) -> List<Text> {
  var names = List<Text>()
  for statement in @statements {
    proposal = Proposal(statement.story, statement.text) catch _ {
      panic("it has been read before")
    }

    for name in other.facts_of(proposal.sentence).1 {
      if not names.any(known => key_for(known) == key_for(name)) { names.push(name) }
    }
  }

  names
}

// Returns what was inferred when the statement at this position was added.
pub fn World.inferences(self, position: Size) -> List<Inference> {
  @network.inferences(@step_counts[position], @step_counts[position + 1])
}

// Puts back a statement that was saved with its inferences. Returns false if they don't fit.
pub fn World.restore(edit self, number: Int, proposal: Proposal, inferences: [Inference]) -> Bool {
  (facts, new_events) = @facts_of(proposal.sentence)
  @network.make_room(@events.size + new_events.size)
  if not @network.replay(facts, inferences) { return false }
  @statements.push(Statement { number, story: proposal.story, text: proposal.text, facts })
  @index_last(new_events)
  true
}

// Returns statements that together exclude every relation that `between` leaves out.
pub fn World.why(edit self, first: Event, second: Event) -> List<Statement> {
  claim every timeline: Timeline {
    if timeline.satisfies(facts_in(result)) {
      timeline.fits(first, second, (old self).between(first, second))
    }
  }

  @cite([Fact { first, second, allowed: anything & ~@between(first, second) }])
}

// Also returns the names that the world doesn't have yet, which are given the next free numbers.
fn World.facts_of(self, sentence: Sentence) -> (List<Fact>, List<Text>) {
  var unknown = Map<Text, (Event, Text)>(), facts = List<Fact>()
  first = @event_or_next(sentence.subject, edit unknown)
  for clause in sentence.clauses {
    second = @event_or_next(clause.object, edit unknown)
    facts.push(Fact { first, second, allowed: clause.allowed })
  }

  (facts, unknown.map((_, named) => named.1))
}

fn World.event_or_next(self, name: Str, edit unknown: Map<Text, (Event, Text)>) -> Event {
  key = key_for(name)
  next = Event(@events.size + unknown.size)
  @events.get(key) else unknown.get_or_insert(key, (next, name)).0
}

// Enters the statement that has just been added, and the events that it's the first to name.
fn World.index_last(edit self, new_events: [Text]) {
  for name in new_events {
    event = Event(@events.size)
    @events[key_for(name)] = event
  }

  position = @statements.size - 1
  statement = @statements[position]
  @owners.grow_by(statement.facts.size, position)
  @step_counts.push(@network.step_count())
  @numbers[(statement.story, statement.text)] = statement.number
}

// Returns statements that conflict with `proposed`, which the network can't take.
fn World.cite(edit self, proposed: [Fact]) -> List<Statement> {
  claim @agrees_with(old self) and @is_refuted_by(proposed, result)

  var positions = shortening.suspects(edit @network, proposed).map(at => @owners[at]).sorted()
  positions.dedup()
  cited =
    shortening.trim(proposed, positions.map(at => @statements[at]), statement => statement.facts)

  // Nothing proves the trace, so no author is blamed until the conflict has been found afresh.
  if not shortening.is_found_among(cited.flat_map(statement => statement.facts) + proposed) {
    panic("the cited statements should conflict on their own")
  }

  cited
}
