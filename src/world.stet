// The statements that have been accepted, the events that they name, and what follows from them.
//
// A world is a shelf, most of which usually stays on the disk, and whatever a command has needed to
// work out from that so far.
part world/asking
part world/evidence
part world/converting
part world/retracting
part proofs/world

import xxh
import ./archive { Addition }
import ./change { Change }
import ./citing
import ./citing { Rejection }
import ./entry { Statement, Wording, wording_at }
import ./fact { Event, Fact }
import ./ledger
import ./ledger { Ledger, has_whole_records, is_live, is_struck }
import ./meaning
import ./meaning { Assertion, CourseOfEvents, assertions_in }
import ./naming
import ./narrower { Narrower }
import ./register
import ./register { Register }
import ./relations { Mask, Relation, anything, compose, converse, nothing }
import ./sentence
import ./sentence { Sentence }
import ./shelf
import ./shelf { Shelf }
import ./tale { Proposal }
import ./timeline { is_impossible }

pub type Outcome =
  | accepted(number: Int, new_events: List<Text>)
  | repeated(number: Int)
  | rejected(cited: List<Statement>)

pub type World {
  shelf: Shelf,
  narrower: Narrower = Narrower(),
  has_narrower: Bool = false,
  ledger: Ledger = Ledger(),
  index: Index? = none,
  pub was_interrupted: Bool = false,  // The last run that added to the world's file didn't finish.
}

// Finds events by their keys, and statements by a hash of their story and text. A statement whose
// hash is taken has the next one that isn't.
type Index { events: Map<Text, Event>, offsets: Map<u64, Size> }

fn hash_of(story: Str, text: Str) -> u64 { xxh.xxh64(text, seed: xxh.xxh64(story)) }

fn Index.add(edit self, story: Str, text: Str, offset: Size) {
  var hash = hash_of(story, text)
  while @offsets.get_or_insert(hash, offset) != offset { hash +%= 1 }
}

pub spec fn World.register(self) -> Register { @shelf.register() }

pub spec fn World.has(self, statement: Statement) -> Bool { @register().has(statement.wording()) }

// The condition of the claims about which statements a world has. Its register is as the program
// leaves it, its ledger is unread or up to date, and its file hasn't changed under it.
pub spec fn World.is_sound(self) -> Bool {
  @register().is_sound() and (@ledger.bytes.is_empty() or @has_current_ledger()) and @is_steady()
}

pub spec fn World.is_steady(self) -> Bool { @shelf.is_steady() }

spec fn World.has_current_ledger(self) -> Bool {
  has_whole_records(@ledger.bytes) and @ledger.records() == @register().records()
}

// If `earlier` was sound, so is this, and it has the same statements and the same next number.
pub spec fn World.keeps(self, earlier: World) -> Bool {
  @shelf.has_file_of(earlier.shelf)
    and if earlier.is_sound() { @is_sound() and @register() == earlier.register() }
}

pub fn World.new(next_number: Int = 1) -> World {
  claim result.is_sound() and every statement: Statement { not result.has(statement) }
  claim result.register().records().is_empty() and result.register().next_number == next_number

  World { shelf: Shelf(next_number) }
}

pub fn World.of(take shelf: Shelf) -> World {
  World { was_interrupted: shelf.was_interrupted(), shelf }
}

// Returns the contents of a file that holds the world, in pieces.
pub fn World.encode(take self) -> List<List<u8>> {
  var world = self
  world.put_away()
  (take world.shelf).encode()
}

// Trades the narrower and the index for the saved form of the grid, which is far smaller.
fn World.put_away(edit self) {
  claim if succeeds { @keeps(old self) }

  if @shelf.has_current_grid { return }
  @load_narrower()
  (@has_narrower, @index) = (false, none)
  @shelf.keep_grid(replace(edit @narrower, Narrower()))
}

// Returns what the world's file lacks, or none if it has to be written whole.
pub fn World.addition(edit self) -> Addition? { @shelf.addition() }

pub fn World.next_number(self) -> Int { @shelf.totals.next_number }

pub fn World.event(self, name: Str) -> Event? { @event_with_key(naming.key_for(name)) }

pub fn World.event_keys(self) -> List<Text> { @shelf.keys() }

fn World.event_with_key(self, key: Str) -> Event? {
  if @index is some(index) { index.events.get(key) } else { @shelf.event_with_key(key) }
}

pub fn World.statements(edit self) -> List<Statement> {
  claim never uses files except [files.read]
  claim if succeeds { @keeps(old self) }

  // It lists just the statements that the world has, once each, in order of their numbers.
  claim if succeeds and (old self).is_sound() {
    (every statement in result { @has(statement) })
      and (every wording: Wording {
        if @register().has(wording) {
          any statement in result { statement.wording() == wording }
        }
      })
      and every at in 1..result.size { result[at - 1].number < result[at].number }
  }

  @load_ledger()
  @shelf.statements(@ledger.live_offsets())
}

pub fn World.statement(edit self, number: Int) -> Statement? {
  claim if succeeds { @keeps(old self) }
  claim if succeeds and (old self).is_sound() {
    if result is some(found) {
      @has(found) and found.number == number
    } else {
      not @register().has_number(number)
    }
  }

  @load_ledger()
  offset = try @offset_of(number)
  @quote([offset])[0]
}

fn World.offset_of(self, number: Int) -> Size? {
  claim if succeeds and @is_sound() and @has_current_ledger() {
    if result is some(offset) {
      @register().has_at(offset, number)
    } else {
      not @register().has_number(number)
    }
  }

  var at: Size = 0, high = @ledger.size()
  while at < high {
    invariant if @is_sound() and @has_current_ledger() {
      (at == 0 or @register().number_of(at - 1) < number)
        and (high == @ledger.size() or @register().number_of(high) >= number)
    }

    middle = (at + high) / 2
    if @number_at(middle) < number { at = middle + 1 } else { high = middle }
  }

  proof if @is_sound() and @has_current_ledger() {
    register.only_place_for(@register(), number, at)
  }

  if at == @ledger.size() or @number_at(at) != number { return none }
  offset = @ledger.offset(at)
  if @ledger.has(offset) { offset } else { none }
}

// Returns the number of the statement that a fact in the ledger belongs to.
fn World.number_at(self, at: Size) -> Int {
  claim if succeeds and @is_sound() and @has_current_ledger() {
    result == @register().number_of(at)
  }

  @shelf.entry(@ledger.offset(at)).statement.number
}

// Returns the statements at these offsets, and panics if one has been retracted.
fn World.quote(self, offsets: [Size]) -> List<Statement> {
  claim if succeeds and @is_sound() {
    shelf.are_at(@register().entries, offsets, result)
      and every statement in result { @has(statement) }
  }

  if not offsets.all(offset => @ledger.has(offset)) {
    panic("only the world's statements are quoted")
  }

  @shelf.statements(offsets)
}

fn World.has_ledger(self) -> Bool { @ledger.size() == @shelf.totals.fact_count }

fn World.load_ledger(edit self) {
  claim if succeeds { @keeps(old self) }
  claim if succeeds and (old self).is_sound() { @has_current_ledger() }

  if not @has_ledger() { @ledger = @shelf.read_ledger() }
}

fn World.load_narrower(edit self, new_event_count: Size = 0) {
  room = @shelf.totals.event_count + new_event_count
  if not @has_narrower { (@narrower, @has_narrower) = (@shelf.narrower(room), true) }
  @narrower.make_room(room)
}

// Reads all of the world, for work that's going to need much of it.
pub fn World.load(edit self) {
  claim if succeeds { @keeps(old self) }

  if @index is not none { return }
  @load_narrower()
  @load_ledger()
  @shelf.load()
  var index = Index { events: Map(), offsets: Map() }
  for event, key in @shelf.keys() { index.events[key] = Event(event) }
  for offset in @ledger.live_offsets() {
    statement = @shelf.entry(offset).statement
    index.add(statement.story, statement.text, offset)
  }

  @index = index
}

// What the logs say of two events, which nothing has checked.
fn World.cell(self, first: Event, second: Event) -> Mask {
  var held = if first == second { Relation.equals.bit() } else { anything }
  for timed in @shelf.steps_between(first, second, @shelf.totals.step_count) {
    held &= if timed.step.first == first {
      timed.step.allowed
    } else {
      converse(timed.step.allowed)
    }
  }

  held
}

// For more proposals than this, it's quicker to read the whole world than to look things up in its
// file.
const few_proposals = 4

// Rejections are cited together, but before they hold more changes than this between them.
const most_waiting_changes = 1 << 20

// Offers each proposal in turn, and tells `visit` its position and what came of it, in the same
// order. For the claims, it also returns the outcomes.
pub fn World.add_each(
  edit self,
  proposals: [Proposal],
  visit: fn(Size, Outcome),
  most_waiting: Size = most_waiting_changes,
) -> ProofOnly<List<Outcome>> {
  // No course of events bears out both a rejected proposal and the statements cited against it.
  claim before tell(at, outcome, _) {
    at < proposals.size
      and if outcome is :rejected(cited) {
        every course: CourseOfEvents {
          not (bears_out_all(course, cited) and course.bears_out(proposals[at].text))
        }
      }
  }

  // Each proposal's outcome is told once, in order.
  claim before tell(at, _, _) { at == tell.calls.size }
  claim if succeeds {
    tell.calls.size == proposals.size and result.size == proposals.size
  }

  claim if succeeds {
    every tell(at, outcome, _) returned _ { at < result.size and result[at] == outcome }
  }

  claim if succeeds { @shelf.has_file_of(old @shelf) }
  claim if succeeds and (old self).is_sound() {
    @is_sound() and @comes_of(old self, proposals, result)
  }

  if proposals.size > few_proposals {
    @load()
    var names = Set<Str>()
    for proposal in proposals {
      names.add(proposal.sentence.subject)
      for clause in proposal.sentence.clauses { names.add(clause.object) }
    }

    @narrower.plan_for(@shelf.totals.event_count + names.size)
  }

  var done = 0, told: ProofOnly<List<Outcome>> = proof_only([])
  while done < proposals.size {
    invariant tell.calls.size == done and done <= proposals.size and told.size == done
    invariant if (old self).is_sound() { @is_sound() and @comes_of(old self, proposals, told) }

    var outcomes = List<Outcome>(), waiting = List<Rejection>(), change_count = 0
    for offered, proposal in proposals[done..] {
      invariant outcomes.size == offered and @shelf.has_file_of(old @shelf)
      invariant if (old self).is_sound() {
        @is_sound() and @comes_of(old self, proposals, told + outcomes)
      }

      spec before = self
      outcome = @offer(proposal, edit waiting)
      proof if (old self).is_sound() {
        one_more_outcome(old self, before, self, proposals, told + outcomes, outcome)
      }

      prove told + outcomes + [outcome] == told + (outcomes + [outcome])
      if outcome is :rejected(_) { change_count += waiting[waiting.size - 1].changes.size }
      outcomes.push(outcome)
      if change_count > most_waiting { break }
    }

    if @index is not none and done + outcomes.size == proposals.size { @put_away() }
    citations = @cite(waiting)
    var cited_count = 0
    spec start = done
    for count, outcome in outcomes {
      invariant tell.calls.size == done and done == start + count and told.size == done
      invariant if (old self).is_sound() {
        @comes_of(old self, proposals, told + outcomes[count..])
      }

      var whole = outcome
      if outcome is :rejected(_) {
        asserted = assertions_in(proposals[done].text) else panic("it has been read before")
        whole = :rejected(@testify(citations[cited_count], waiting[cited_count].proposed, asserted))
        cited_count += 1
      }

      prove told + [whole] + outcomes[count + 1..]
        == (told + outcomes[count..]).with_item_at(done, whole)
      tell(done, whole, visit)
      told = proof_only(told + [whole])
      done += 1
    }
  }

  told
}

// The world is what became of `earlier` when the first proposals had these outcomes.
pub spec fn World.comes_of(
  self,
  earlier: World,
  proposals: [Proposal],
  outcomes: [Outcome],
) -> Bool {
  opaque
  (was, now) = (earlier.register(), @register())
  outcomes.size <= proposals.size
    // It has the earlier statements and the accepted proposals, and nothing else.
    and (every wording: Wording {
      now.has(wording)
        == (was.has(wording) or any at, outcome in outcomes {
          outcome is :accepted(number, _) and wording == wording_of(proposals[at], number)
        })
    })
    and now.next_number == was.next_number + outcomes.count(outcome => outcome is :accepted(_, _))
    and every at, outcome in outcomes {
      match outcome {
        :accepted(number, _) => was.next_number <= number < now.next_number
        :repeated(number) => now.has(wording_of(proposals[at], number))
        :rejected(cited) => every statement in cited { @has(statement) }
      }
    }
}

pub spec fn wording_of(proposal: Proposal, number: Int) -> Wording {
  Wording { number, story: proposal.story, text: proposal.text }
}

// Claims can name this call, as they can't one of `visit` itself.
fn tell(at: Size, outcome: Outcome, visit: fn(Size, Outcome)) { visit(at, outcome) }

// If the proposal is rejected, this leaves the citing to its caller, and adds what that needs to
// `waiting`.
fn World.offer(edit self, proposal: Proposal, edit waiting: List<Rejection>) -> Outcome {
  // A statement that isn't accepted changes nothing that's saved, nor how anything is looked up.
  claim if succeeds { result is :accepted(_, _) or @is_as(old self) }
  claim if succeeds { @shelf.has_file_of(old @shelf) }
  claim if succeeds and (old self).is_sound() {
    @is_sound() and @is_after(old self, proposal, result)
  }

  Reading { facts, new_keys, new_names } = @read(proposal.sentence)
  if new_keys.is_empty() and @number_of(proposal, facts[0]) is some(number) {
    return :repeated(number)
  }

  number = @next_number()
  if @add_as(number, proposal.story, proposal.text, facts, new_keys) is some(rejection) {
    waiting.push(rejection)
    return :rejected([])
  }

  :accepted(number, new_names)
}

// It's the same, though it may have read its ledger or its grid, or made more room.
spec fn World.is_as(self, earlier: World) -> Bool {
  identical(@shelf, earlier.shelf)
    and identical(@index, earlier.index)
    and (not earlier.has_ledger() or @ledger == earlier.ledger)
    and if earlier.has_narrower and earlier.narrower.is_mirrored() {
      @has_narrower and @narrower.has_masks_of(earlier.narrower)
    }
}

spec fn World.is_after(self, earlier: World, proposal: Proposal, outcome: Outcome) -> Bool {
  (was, now) = (earlier.register(), @register())
  match outcome {
    :accepted(number, _) => {
      number == was.next_number
        and now.next_number == number + 1
        and now.adds(was, wording_of(proposal, number))
    }
    :repeated(number) => now == was and now.has(wording_of(proposal, number))
    :rejected(cited) => now == was and cited.is_empty()
  }
}

// A sentence's facts, and the events in it that the world doesn't have, which get the next numbers.
data Reading { facts: List<Fact> = [], new_keys: List<Text> = [], new_names: List<Text> = [] }

fn World.read(self, sentence: Sentence) -> Reading {
  claim if succeeds { result.facts.size > 0 and not is_struck(result.facts[0]) }

  var reading = Reading {}, unknown = Map<Text, Event>()
  first = @event_or_next(sentence.subject, edit unknown, edit reading)
  for clause in sentence.clauses {
    second = @event_or_next(clause.object, edit unknown, edit reading)
    reading.facts.push(Fact { first, second, allowed: clause.allowed })
  }

  reading
}

fn World.event_or_next(
  self,
  name: Str,
  edit unknown: Map<Text, Event>,
  edit reading: Reading,
) -> Event {
  key = naming.key_for(name)
  if (unknown.get(key) else @event_with_key(key)) is some(event) { return event }
  next = Event(@shelf.totals.event_count + unknown.size)
  unknown[key] = next
  reading.new_keys.push(key)
  reading.new_names.push(name)
  next
}

// Returns the number of the statement that the same story has made in the same words.
fn World.number_of(edit self, proposal: Proposal, first_fact: Fact) -> Int? {
  claim if succeeds { @keeps(old self) and @is_as(old self) }
  claim if succeeds and (old self).is_sound() and result is some(number) {
    @register().has(wording_of(proposal, number))
  }

  var candidates = List<Size>()
  if @index is some(index) {
    var hash = hash_of(proposal.story, proposal.text)
    while index.offsets.get(hash) is some(offset) {
      candidates.push(offset)
      hash +%= 1
    }
  } else {
    @load_ledger()
    for at in 0..@ledger.size() {
      if @ledger.fact(at) == first_fact { candidates.push(@ledger.offset(at)) }
    }
  }

  for statement in @quote(candidates) {
    if statement.story == proposal.story and statement.text == proposal.text {
      return statement.number
    }
  }

  none
}

fn World.add_as(
  edit self,
  number: Int,
  story: Str,
  text: Str,
  facts: [Fact],
  new_keys: [Text],
) -> Rejection? {
  spec was = (old self).register()
  claim if succeeds { result is none or @is_as(old self) }
  claim if succeeds { @shelf.has_file_of(old @shelf) }
  claim if succeeds and (old self).is_sound() and was.is_below(number) { @is_sound() }
  claim if succeeds and (old self).is_sound() and was.is_below(number) and result is none {
    @register().is_below(number + 1)
      and @register().next_number == max(was.next_number, number + 1)
      and if any fact in facts { not is_struck(fact) } {
        @register().adds(was, Wording { number, story, text })
      }
  }

  if not @has_narrower and facts is [fact] and @evident_changes(fact) is some(changes) {
    if changes is [change] and change.after() == nothing { return @rejection(facts, changes) }
    @enter(story, text, facts, new_keys)
    @shelf.push(number, story, text, facts, new_keys, changes)
    return none
  }

  @load_narrower(new_keys.size)
  if not @narrower.add(facts, @shelf.totals.fact_count) {
    return @rejection(facts, @narrower.changes)
  }

  @enter(story, text, facts, new_keys)
  @shelf.push(number, story, text, facts, new_keys, @narrower.changes)
  none
}

// Returns the changes that narrowing would make for a fact, if that's clear without the whole grid.
fn World.evident_changes(self, fact: Fact) -> List<Change>? {
  stated = Change.of(fact, @shelf.totals.fact_count, @cell(fact.first, fact.second))
  if stated.after() == stated.before() { return [] }
  if stated.after() == nothing { return [stated] }

  // A new event's row is that of the one event that it's tied to, seen through the fact.
  // Composition is associative, so nothing more follows.
  (first, via) = (max(fact.first, fact.second), min(fact.first, fact.second))
  if first < @shelf.totals.event_count { return none }
  tie = if first == fact.first { fact.allowed } else { converse(fact.allowed) }
  row = @shelf.row(via)
  var changes: List<Change> = [stated]
  changes.reserve_exact(row.size)
  for second, onward in row {
    allowed = compose(tie, onward)
    if allowed == anything or second == via { continue }
    changes.push(Change { first, second: Event(second), source: via, allowed, packed: anything })
  }

  changes
}

// Notes a statement that's about to go on the shelf.
fn World.enter(edit self, story: Str, text: Str, facts: [Fact], new_keys: [Text]) {
  claim if (old self).has_ledger() and has_whole_records(old @ledger.bytes) {
    has_whole_records(@ledger.bytes)
      and @ledger.records()
        == (old @ledger).records() + ledger.records_for(@register().entries.size, facts)
  }

  claim (old self).has_ledger() or @ledger == old @ledger

  offset = @shelf.end()
  if edit @index is some(index) {
    index.add(story, text, offset)
    for key in new_keys { index.events[key] = Event(index.events.size) }
  }

  if @has_ledger() { @ledger.push(offset, facts) }
}
