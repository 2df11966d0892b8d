// The statements that have been accepted, the events that they name, and what follows from them.
//
// A world is a shelf, most of which usually stays on the disk, and whatever a command has needed to
// work out from that so far.
import unicode
import xxh
import ./archive { Addition }
import ./change { Change }
import ./citing
import ./citing { Rejection }
import ./entry { Statement }
import ./fact { Event, Fact, Inference }
import ./ledger { Ledger, is_struck }
import ./meaning
import ./meaning { Assertion, History, assertions_in }
import ./narrower { Narrower }
import ./relations { Mask, Relation, anything, compose, converse, nothing }
import ./sentence { Sentence }
import ./shelf { Shelf }
import ./tale { Draft }
import ./timeline { is_impossible }

pub type Outcome =
  | accepted(number: Int, new_events: List<Text>)
  | repeated(number: Int)
  | rejected(cited: List<Statement>)

pub type World {
  shelf: Shelf,
  narrower: Narrower = Narrower(),
  has_narrower: Bool = false,
  ledger: Ledger = Ledger(),
  index: Index? = none,
}

// Finds events by their keys, and statements by a hash of their story and text. A statement whose
// hash is taken has the next one that isn't.
type Index { events: Map<Text, Event>, positions: Map<u64, Size> }

fn hash_of(story: Str, text: Str) -> u64 { xxh.xxh64(text, seed: xxh.xxh64(story)) }

fn Index.add(edit self, story: Str, text: Str, position: Size) {
  var hash = hash_of(story, text)
  while @positions.get_or_insert(hash, position) != position { hash +%= 1 }
}

pub fn World.new(next_number: Int = 1) -> World {
  var shelf = Shelf()
  shelf.totals.next_number = next_number
  World.of(shelf)
}

pub fn World.of(take shelf: Shelf) -> World { World { shelf } }

// Returns the contents of a file that holds the world, in pieces.
pub fn World.encode(take self) -> List<List<u8>> {
  var world = self
  world.put_away()
  (take world.shelf).encode()
}

// Trades the narrower and the index for the saved form of the grid, which is far smaller.
fn World.put_away(edit self) {
  if @shelf.has_current_grid { return }
  @load_narrower()
  (@has_narrower, @index) = (false, none)
  @shelf.keep_grid(replace(edit @narrower, Narrower()))
}

// Returns what the world's file lacks, or none if it has to be written whole.
pub fn World.addition(edit self) -> Addition? { @shelf.addition() }

// The last run that added to the world's file didn't finish.
pub fn World.was_interrupted(self) -> Bool { @shelf.was_interrupted() }

pub fn World.next_number(self) -> Int { @shelf.totals.next_number }

pub fn World.event(self, name: Str) -> Event? { @event_with_key(unicode.name_key(name)) }

fn World.event_with_key(self, key: Str) -> Event? {
  if @index is some(index) { return index.events.get(key) }
  var event: Event = 0
  for name in @shelf.names().split('\n') {
    if name == key and event < @shelf.totals.event_count { return event }
    event += 1
  }

  none
}

pub fn World.statements(edit self) -> List<Statement> {
  @load_ledger()
  @shelf.statements(@ledger.statements())
}

fn World.has_ledger(self) -> Bool { @ledger.size() == @shelf.totals.fact_count }

fn World.load_ledger(edit self) {
  if not @has_ledger() { @ledger = @shelf.read_ledger() }
}

fn World.load_narrower(edit self, new_event_count: Size = 0) {
  room = @shelf.totals.event_count + new_event_count
  if not @has_narrower { (@narrower, @has_narrower) = (@shelf.narrower(room), true) }
  @narrower.make_room(room)
}

// Reads all of the world, for work that's going to need much of it.
fn World.load(edit self) {
  if @index is not none { return }
  @load_narrower()
  @load_ledger()
  @shelf.load()
  var index = Index { events: Map(), positions: Map() }
  for key in @shelf.names().lines() { index.events[key] = Event(index.events.size) }
  for position in @ledger.statements() {
    statement = @shelf.entry(position).statement
    index.add(statement.story, statement.text, position)
  }

  @index = index
}

pub data UnknownEvent { name: Text }

// The ways in which one event may still relate to another, and statements that exclude the rest.
pub data Answer { remaining: Mask, reasons: List<Statement> }

// It takes longer to find reasons that are few enough to be shown.
pub fn World.ask(edit self, first: Str, second: Str, will_show_reasons: Bool) -> Answer {
  // A relation is ruled out only when the reasons, as they're worded, exclude it on their own.
  claim every history: History {
    if succeeds and bears_out_all(history, result.reasons) {
      history.fits(Assertion.of(first, second, result.remaining))
    }
  }

  a = @event(first) else fail UnknownEvent { name: first }
  b = @event(second) else fail UnknownEvent { name: second }
  remaining = @cell(a, b)
  denial = @denial(a, b, remaining)
  @load_ledger()
  positions = if will_show_reasons {
    citing.cite_each(@shelf, @ledger, [denial])[0]
  } else {
    citing.cite_roughly(@shelf, @ledger, denial)
  }

  otherwise = Assertion.of(first, second, anything & ~remaining)
  Answer { remaining, reasons: @testify(positions, denial.proposed, [otherwise]) }
}

spec fn bears_out_all(history: History, statements: [Statement]) -> Bool {
  every statement in statements { history.bears_out(statement.text) }
}

// Returns the statements at these positions, whose facts conflict with `proposed`. It panics unless
// their words conflict with `asserted` in the same way.
fn World.testify(
  self,
  positions: [Size],
  proposed: [Fact],
  asserted: [Assertion],
) -> List<Statement> {
  proved require is_impossible(@ledger.facts_of_each(positions) + proposed)
  claim every history: History {
    if succeeds and bears_out_all(history, result) {
      any assertion in asserted { not history.fits(assertion) }
    }
  }

  cited = @shelf.statements(positions)
  var said = List<Assertion>()
  for statement in cited {
    invariant every history: History {
      if bears_out_all(history, cited) {
        every assertion in said { history.fits(assertion) }
      }
    }

    said.append(assertions_in(statement.text) else panic("only statements are saved"))
  }

  if not meaning.restate(said + asserted, @ledger.facts_of_each(positions) + proposed) {
    panic("the cited statements' words should say what their facts do")
  }

  cited
}

// What the logs say of two events, which nothing has checked.
fn World.cell(self, first: Event, second: Event) -> Mask {
  var held = if first == second { Relation.equals.bit() } else { anything }
  for timed in @shelf.steps_between(first, second, @shelf.totals.step_count) {
    held &= if timed.step.first == first {
      timed.step.allowed
    } else {
      converse(timed.step.allowed)
    }
  }

  held
}

// The rejection of a statement that two events relate in none of the ways that remain.
fn World.denial(self, first: Event, second: Event, remaining: Mask) -> Rejection {
  fact = Fact { first, second, allowed: anything & ~remaining }
  @rejection([fact], [Change.of(fact, @shelf.totals.fact_count, remaining)])
}

fn World.rejection(self, proposed: [Fact], changes: [Change]) -> Rejection {
  Rejection {
    proposed,
    changes,
    time: @shelf.totals.step_count,
    fact_count: @shelf.totals.fact_count,
  }
}

// Returns the positions of the statements to cite for each.
fn World.cite(edit self, rejections: [Rejection]) -> List<List<Size>> {
  claim if succeeds { citing.refutes_each(@ledger, result, rejections) }

  if rejections.is_empty() { return [] }
  @load_ledger()
  citing.cite_each(@shelf, @ledger, rejections)
}

// For more drafts than this, it's quicker to read the whole world than to look things up in its
// file.
const few_drafts = 4

// Rejections are cited together, but before they hold more changes than this between them.
const most_waiting_changes = 1 << 20

// Offers each draft in turn, and tells `visit` its position and what came of it, in the same order.
pub fn World.add_each(edit self, drafts: [Draft], visit: fn(Size, Outcome)) {
  // No history bears out both a rejected draft and the statements that are handed out with it.
  claim before tell(at, outcome, _) {
    at < drafts.size
      and if outcome is :rejected(cited) {
        every history: History {
          not (bears_out_all(history, cited) and history.bears_out(drafts[at].text))
        }
      }
  }

  // Each draft's outcome is told once, in order.
  claim before tell(at, _, _) { at == tell.calls.size }
  claim if succeeds { tell.calls.size == drafts.size }

  if drafts.size > few_drafts {
    @load()
    var names = Set<Str>()
    for draft in drafts {
      names.add(draft.sentence.subject)
      for clause in draft.sentence.clauses { names.add(clause.object) }
    }

    @narrower.plan_for(@shelf.totals.event_count + names.size)
  }

  var done = 0
  while done < drafts.size {
    invariant tell.calls.size == done and done <= drafts.size

    var outcomes = List<Outcome>(), waiting = List<Rejection>(), change_count = 0
    for draft in drafts[done..] {
      outcome = @offer(draft, edit waiting)
      if outcome is :rejected(_) { change_count += waiting[waiting.size - 1].changes.size }
      outcomes.push(outcome)
      if change_count > most_waiting_changes { break }
    }

    if @index is not none and done + outcomes.size == drafts.size { @put_away() }
    citations = @cite(waiting)
    var cited_count = 0
    for outcome in outcomes {
      invariant tell.calls.size == done and done <= drafts.size

      draft = drafts[done]
      if outcome is :rejected(_) {
        asserted = assertions_in(draft.text) else panic("it has been read before")
        cited = @testify(citations[cited_count], waiting[cited_count].proposed, asserted)
        tell(done, :rejected(cited), visit)
        cited_count += 1
      } else {
        tell(done, outcome, visit)
      }

      done += 1
    }
  }
}

// Claims can name this call, as they can't one of `visit` itself.
fn tell(at: Size, outcome: Outcome, visit: fn(Size, Outcome)) { visit(at, outcome) }

// If the draft is rejected, this leaves the citing to its caller, and adds what that needs to
// `waiting`.
fn World.offer(edit self, draft: Draft, edit waiting: List<Rejection>) -> Outcome {
  // A rejected statement changes nothing that's saved.
  claim if succeeds { result is :accepted(_, _) or identical(@shelf, old @shelf) }

  Reading { facts, new_keys, new_names } = @read(draft.sentence)
  if new_keys.is_empty() and @number_of(draft, facts[0]) is some(number) {
    return :repeated(number)
  }

  number = @next_number()
  if @add_as(number, draft.story, draft.text, facts, new_keys) is some(rejection) {
    waiting.push(rejection)
    return :rejected([])
  }

  @shelf.totals.next_number += 1
  :accepted(number, new_names)
}

// A sentence's facts, and the events in it that the world doesn't have, which get the next numbers.
data Reading { facts: List<Fact> = [], new_keys: List<Text> = [], new_names: List<Text> = [] }

fn World.read(self, sentence: Sentence) -> Reading {
  var reading = Reading {}, unknown = Map<Text, Event>()
  first = @event_or_next(sentence.subject, edit unknown, edit reading)
  for clause in sentence.clauses {
    second = @event_or_next(clause.object, edit unknown, edit reading)
    reading.facts.push(Fact { first, second, allowed: clause.allowed })
  }

  reading
}

fn World.event_or_next(
  self,
  name: Str,
  edit unknown: Map<Text, Event>,
  edit reading: Reading,
) -> Event {
  key = unicode.name_key(name)
  if (unknown.get(key) else @event_with_key(key)) is some(event) { return event }
  next = Event(@shelf.totals.event_count + unknown.size)
  unknown[key] = next
  reading.new_keys.push(key)
  reading.new_names.push(name)
  next
}

// Returns the number of the statement that the same story has made in the same words.
fn World.number_of(edit self, draft: Draft, first_fact: Fact) -> Int? {
  var candidates = List<Size>()
  if @index is some(index) {
    var hash = hash_of(draft.story, draft.text)
    while index.positions.get(hash) is some(position) {
      candidates.push(position)
      hash +%= 1
    }
  } else {
    @load_ledger()
    for at in 0..@ledger.size() {
      if @ledger.fact(at) == first_fact { candidates.push(@ledger.owner(at)) }
    }
  }

  for statement in @shelf.statements(candidates) {
    if statement.story == draft.story and statement.text == draft.text { return statement.number }
  }

  none
}

fn World.add_as(
  edit self,
  number: Int,
  story: Str,
  text: Str,
  facts: [Fact],
  new_keys: [Text],
) -> Rejection? {
  claim if succeeds { result is none or identical(@shelf, old @shelf) }

  if not @has_narrower and facts is [fact] and @evident_changes(fact) is some(changes) {
    if changes is [change] and change.after() == nothing { return @rejection(facts, changes) }
    @enter(story, text, facts, new_keys)
    @shelf.push(number, story, text, facts, new_keys, changes)
    return none
  }

  @load_narrower(new_keys.size)
  if not @narrower.add(facts, @shelf.totals.fact_count) {
    return @rejection(facts, @narrower.changes)
  }

  @enter(story, text, facts, new_keys)
  @shelf.push(number, story, text, facts, new_keys, @narrower.changes)
  none
}

// Returns the changes that narrowing would make for a fact, if that's clear without the whole grid.
fn World.evident_changes(self, fact: Fact) -> List<Change>? {
  stated = Change.of(fact, @shelf.totals.fact_count, @cell(fact.first, fact.second))
  if stated.after() == stated.before() { return [] }
  if stated.after() == nothing { return [stated] }

  // A new event's row is that of the one event that it's tied to, seen through the fact.
  // Composition is associative, so nothing more follows.
  (first, via) = (max(fact.first, fact.second), min(fact.first, fact.second))
  if first < @shelf.totals.event_count { return none }
  tie = if first == fact.first { fact.allowed } else { converse(fact.allowed) }
  row = @shelf.row(via)
  var changes: List<Change> = [stated]
  changes.reserve_exact(row.size)
  for second, onward in row {
    allowed = compose(tie, onward)
    if allowed == anything or second == via { continue }
    changes.push(Change { first, second: Event(second), source: via, allowed, packed: anything })
  }

  changes
}

// Notes a statement that's about to go on the shelf.
fn World.enter(edit self, story: Str, text: Str, facts: [Fact], new_keys: [Text]) {
  position = @shelf.end()
  if edit @index is some(index) {
    index.add(story, text, position)
    for key in new_keys { index.events[key] = Event(index.events.size) }
  }

  if @has_ledger() { @ledger.push(position, facts) }
}

// Puts back a statement that was saved with its inferences. Returns false if they don't fit.
pub fn World.restore(edit self, number: Int, draft: Draft, inferences: [Inference]) -> Bool {
  @load()
  Reading { facts, new_keys, .. } = @read(draft.sentence)
  @load_narrower(new_keys.size)
  if not @narrower.replay(facts, @shelf.totals.fact_count, inferences) { return false }
  @shelf.totals.first_unusual = 0  // The inferences don't say how wide a grid they were made in.
  @enter(draft.story, draft.text, facts, new_keys)
  @shelf.push(number, draft.story, draft.text, facts, new_keys, @narrower.changes)
  true
}

pub data UnknownStatement { number: Int }

// Leaves the world that the other statements would have made, and returns those that it took out.
pub fn World.retract(edit self, numbers: [Int]) -> List<Statement> {
  var positions = numbers.map(number => @position_of(number) else fail UnknownStatement { number })
  positions.sort()
  positions.dedup()
  retracted = @shelf.statements(positions)

  // Without a statement that led to no step and named no new event, the others would do as they
  // did.
  var from = @shelf.totals.first_unusual
  for position in positions {
    next = @ledger.owner_after(position)
    if @shelf.mark(position) != @shelf.mark(next) { from = min(position, from else position) }
    @ledger.strike(position)
    @shelf.strike(position)
  }

  @index = none
  if from is some(position) { @redo(position) }
  retracted
}

fn World.position_of(edit self, number: Int) -> Size? {
  @load_ledger()
  var at: Size = 0, high = @ledger.size()
  while at < high {
    middle = (at + high) / 2
    if @shelf.entry(@ledger.owner(middle)).statement.number < number {
      at = middle + 1
    } else {
      high = middle
    }
  }

  if at == @ledger.size() { return none }
  position = @ledger.owner(at)
  is_there = @shelf.entry(position).statement.number == number and not is_struck(@ledger.fact(at))
  if is_there { position } else { none }
}

// Narrowing can't be undone out of order, so this goes back to the statement at the position
// `from`, and adds it and the later ones again, apart from those that have been struck out.
fn World.redo(edit self, from: Size) {
  @shelf.load()
  later = @ledger.split_off(from)
  positions = later.statements()
  statements = @shelf.statements(positions)
  keys = @shelf.names().lines().map(key => copy key)
  @narrower = Narrower()
  (@narrower, @has_narrower) = (@shelf.rewind(from, @ledger), true)

  // Events are numbered in the order that they're first named, which may now be another.
  var renamed = List.filled_by(@shelf.totals.event_count, event => some(Event(event)))
  renamed.grow_to(keys.size, none)
  for at, statement in statements {
    var facts = later.facts_of(positions[at]), new_keys = List<Text>()
    for edit fact in facts {
      fact.first = @rename(fact.first, keys, edit renamed, edit new_keys)
      fact.second = @rename(fact.second, keys, edit renamed, edit new_keys)
    }

    if @add_as(statement.number, statement.story, statement.text, facts, new_keys) is not none {
      panic("fewer statements can't have more contradictions")
    }
  }
}

// Returns the number that an event has now, which is the next free one if nothing has named it yet.
fn World.rename(
  self,
  event: Event,
  keys: [Text],
  edit renamed: [Event?],
  edit new_keys: List<Text>,
) -> Event {
  if renamed[event] is some(known) { return known }
  next = Event(@shelf.totals.event_count + new_keys.size)
  renamed[event] = next
  new_keys.push(keys[event])
  next
}
