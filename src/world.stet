// The statements that have been accepted, the events that they name, and what follows from them.
//
// A world is a shelf, most of which usually stays on the disk, and whatever a command has needed to
// work out from that so far. This file loads it and looks statements up, and each of its other jobs
// has a part of its own.
part world/adding
part world/asking
part world/converting
part world/entering
part world/evidence
part world/retracting
part proofs/world

import xxh
import ./archive { Addition }
import ./change { Change }
import ./citing
import ./citing { Rejection }
import ./entry { Statement, Wording, wording_at }
import ./fact { Event, Fact }
import ./ledger
import ./ledger { Ledger, has_whole_records, is_live, is_struck }
import ./meaning
import ./meaning { Assertion, CourseOfEvents, assertions_in }
import ./naming
import ./narrower { Narrower }
import ./register
import ./register { Register }
import ./relations { Mask, Relation, anything, compose, converse, nothing }
import ./sentence
import ./sentence { Sentence }
import ./shelf
import ./shelf { Shelf }
import ./tale { Proposal }
import ./timeline { is_impossible }

pub type World {
  shelf: Shelf,
  narrower: Narrower = Narrower(),
  has_narrower: Bool = false,
  ledger: Ledger = Ledger(),
  index: Index? = none,
  pub was_interrupted: Bool = false,  // The last run that added to the world's file didn't finish.
}

// Finds events by their keys, and statements by a hash of their story and text. A statement whose
// hash is taken has the next one that isn't.
type Index { events: Map<Text, Event>, offsets: Map<u64, Size> }

fn hash_of(story: Str, text: Str) -> u64 { xxh.xxh64(text, seed: xxh.xxh64(story)) }

fn Index.add(edit self, story: Str, text: Str, offset: Size) {
  var hash = hash_of(story, text)
  while @offsets.get_or_insert(hash, offset) != offset { hash +%= 1 }
}

pub spec fn World.register(self) -> Register { @shelf.register() }

pub spec fn World.has(self, statement: Statement) -> Bool { @register().has(statement.wording()) }

// The condition of the claims about which statements a world has. Its register is as the program
// leaves it, its ledger is unread or up to date, and its file hasn't changed under it.
pub spec fn World.is_sound(self) -> Bool {
  @register().is_sound() and (@ledger.bytes.is_empty() or @has_current_ledger()) and @is_steady()
}

pub spec fn World.is_steady(self) -> Bool { @shelf.is_steady() }

spec fn World.has_current_ledger(self) -> Bool {
  has_whole_records(@ledger.bytes) and @ledger.records() == @register().records()
}

// If `earlier` was sound, so is this, and it has the same statements and the same next number.
pub spec fn World.keeps(self, earlier: World) -> Bool {
  @shelf.has_file_of(earlier.shelf)
    and if earlier.is_sound() { @is_sound() and @register() == earlier.register() }
}

pub fn World.new(next_number: Int = 1) -> World {
  claim result.is_sound() and every statement: Statement { not result.has(statement) }
  claim result.register().records().is_empty() and result.register().next_number == next_number

  World { shelf: Shelf(next_number) }
}

pub fn World.of(take shelf: Shelf) -> World {
  World { was_interrupted: shelf.was_interrupted(), shelf }
}

// Returns the contents of a file that holds the world, in pieces.
pub fn World.encode(take self) -> List<List<u8>> {
  var world = self
  world.put_away()
  (take world.shelf).encode()
}

// Trades the narrower and the index for the saved form of the grid, which is far smaller.
fn World.put_away(edit self) {
  claim if succeeds { @keeps(old self) }

  if @shelf.has_current_grid { return }
  @load_narrower()
  (@has_narrower, @index) = (false, none)
  @shelf.keep_grid(replace(edit @narrower, Narrower()))
}

// Returns what the world's file lacks, or none if it has to be written whole.
pub fn World.addition(edit self) -> Addition? { @shelf.addition() }

pub fn World.next_number(self) -> Int { @shelf.totals.next_number }

pub fn World.event(self, name: Str) -> Event? { @event_with_key(naming.key_for(name)) }

pub fn World.event_keys(self) -> List<Text> { @shelf.keys() }

fn World.event_with_key(self, key: Str) -> Event? {
  if @index is some(index) { index.events.get(key) } else { @shelf.event_with_key(key) }
}

pub fn World.statements(edit self) -> List<Statement> {
  claim never uses files except [files.read]
  claim if succeeds { @keeps(old self) }

  // It lists just the statements that the world has, once each, in order of their numbers.
  claim if succeeds and (old self).is_sound() {
    (every statement in result { @has(statement) })
      and (every wording: Wording {
        if @register().has(wording) {
          any statement in result { statement.wording() == wording }
        }
      })
      and every at in 1..result.size { result[at - 1].number < result[at].number }
  }

  @load_ledger()
  @shelf.statements(@ledger.live_offsets())
}

pub fn World.statement(edit self, number: Int) -> Statement? {
  claim if succeeds { @keeps(old self) }
  claim if succeeds and (old self).is_sound() {
    if result is some(found) {
      @has(found) and found.number == number
    } else {
      not @register().has_number(number)
    }
  }

  @load_ledger()
  offset = try @offset_of(number)
  @quote([offset])[0]
}

fn World.offset_of(self, number: Int) -> Size? {
  claim if succeeds and @is_sound() and @has_current_ledger() {
    if result is some(offset) {
      @register().has_at(offset, number)
    } else {
      not @register().has_number(number)
    }
  }

  var at: Size = 0, high = @ledger.size()
  while at < high {
    invariant if @is_sound() and @has_current_ledger() {
      (at == 0 or @register().number_of(at - 1) < number)
        and (high == @ledger.size() or @register().number_of(high) >= number)
    }

    middle = (at + high) / 2
    if @number_at(middle) < number { at = middle + 1 } else { high = middle }
  }

  proof if @is_sound() and @has_current_ledger() {
    register.only_place_for(@register(), number, at)
  }

  if at == @ledger.size() or @number_at(at) != number { return none }
  offset = @ledger.offset(at)
  if @ledger.has(offset) { offset } else { none }
}

// Returns the number of the statement that a fact in the ledger belongs to.
fn World.number_at(self, at: Size) -> Int {
  claim if succeeds and @is_sound() and @has_current_ledger() {
    result == @register().number_of(at)
  }

  @shelf.entry(@ledger.offset(at)).statement.number
}

// Returns the statements at these offsets, and panics if one has been retracted.
fn World.quote(self, offsets: [Size]) -> List<Statement> {
  claim if succeeds and @is_sound() {
    shelf.are_at(@register().entries, offsets, result)
      and every statement in result { @has(statement) }
  }

  if not offsets.all(offset => @ledger.has(offset)) {
    panic("only the world's statements are quoted")
  }

  @shelf.statements(offsets)
}

fn World.has_ledger(self) -> Bool { @ledger.size() == @shelf.totals.fact_count }

fn World.load_ledger(edit self) {
  claim if succeeds { @keeps(old self) }
  claim if succeeds and (old self).is_sound() { @has_current_ledger() }

  if not @has_ledger() { @ledger = @shelf.read_ledger() }
}

fn World.load_narrower(edit self, new_event_count: Size = 0) {
  room = @shelf.totals.event_count + new_event_count
  if not @has_narrower { (@narrower, @has_narrower) = (@shelf.narrower(room), true) }
  @narrower.make_room(room)
}

// Reads all of the world, for work that's going to need much of it.
pub fn World.load(edit self) {
  claim if succeeds { @keeps(old self) }

  if @index is not none { return }
  @load_narrower()
  @load_ledger()
  @shelf.load()
  var index = Index { events: Map(), offsets: Map() }
  for event, key in @shelf.keys() { index.events[key] = Event(event) }
  for offset in @ledger.live_offsets() {
    statement = @shelf.entry(offset).statement
    index.add(statement.story, statement.text, offset)
  }

  @index = index
}

// What the logs say of two events, which nothing has checked.
fn World.cell(self, first: Event, second: Event) -> Mask {
  var held = if first == second { Relation.equals.bit() } else { anything }
  for timed in @shelf.steps_between(first, second, @shelf.totals.step_count) {
    held &= if timed.step.first == first {
      timed.step.allowed
    } else {
      converse(timed.step.allowed)
    }
  }

  held
}
