// Narrows a grid of masks until nothing changes. It takes just the steps that model/narrower does,
// in the same order, since those decide which statements are cited.
//
// The methods that return a Bool return false as soon as a cell has no relation left.
import ./fact { Cause, Event, Fact, Inference, Step }
import ./model/scan
import ./model/scan { block_size }
import ./relations { Mask, Relation, anything, compose, converse, nothing }

// A scan does about this many cells in the time that it takes to follow one link.
const cells_per_link = 24

// The grid is a whole number of blocks wide, and its spare events are related to nothing.
pub fn width_for(event_count: Size) -> Size { event_count.round_up(block_size) }

// A step, and what its cell held before it.
pub data Change { step: Step, before: Mask }

// The change that the fact at some position makes to a cell that held `before`.
pub fn Change.of(fact: Fact, position: Size, before: Mask) -> Change {
  Fact { first, second, allowed } = fact
  Change { step: Step { first, second, allowed, cause: :fact(u32(position)) }, before }
}

pub fn Change.after(self) -> Mask { @before & @step.allowed }

// A step links its events unless it leaves their cell just the composition of two others.
// Composition is associative, so whatever follows from such a cell also follows from those two in
// turn. It's therefore enough to spread a change along links, and most events have few of those.
pub fn Change.is_link(self) -> Bool { @step.cause is :fact(_) or @after() != @step.allowed }

pub type Narrower {
  pub readonly width: Size = 0,
  pub readonly changes: List<Change> = [],  // What the latest facts led to, even if it was undone.
  rows: List<List<Mask>> = [],
  links: List<List<Event>> = [],  // For each event, the other end of each step that links it.
}

pub fn Narrower.new(_capacity: Size = 0) -> Narrower { Narrower {} }

// These four are for saving a narrower and making it again.
pub fn Narrower.read_row(self, event: Event, edit row: [Mask]) {
  row.copy_from(@rows[event][..row.size])
}

pub fn Narrower.write_row(edit self, event: Event, row: [Mask]) {
  @rows[event][..row.size].copy_from(row)
}

pub inline fn Narrower.recall(edit self, a: Event, b: Event, allowed: Mask) {
  @set(a, b, @get(a, b) & allowed)
}

pub fn Narrower.link(edit self, a: Event, b: Event) {
  @links[a].push(b)
  @links[b].push(a)
}

pub fn Narrower.make_room(edit self, event_count: Size) {
  if event_count <= @width { return }
  @width = width_for(event_count)
  for edit row in @rows { row.grow_to(@width, anything) }
  for a in @rows.size..@width {
    @rows.push(List.filled(@width, anything))
    @rows[a][a] = Relation.equals.bit()
  }

  @links.grow_to(@width, [])
}

pub inline fn Narrower.get(self, a: Event, b: Event) -> Mask { @rows[a][b] }

inline fn Narrower.set(edit self, a: Event, b: Event, mask: Mask) {
  @rows[b][a] = converse(mask)
  @rows[a][b] = mask
}

// Adds all of the facts, or none of them if they lead to a contradiction. The first is to have the
// position `position`.
pub fn Narrower.add(edit self, facts: [Fact], position: Size) -> Bool {
  if @state(facts, position) and @settle() { return true }
  for change in reverse @changes {
    @rows[change.step.second][change.step.first] = converse(change.before)
    @rows[change.step.first][change.step.second] = change.before
    if change.is_link() {
      _ = @links[change.step.first].pop()
      _ = @links[change.step.second].pop()
    }
  }

  false
}

// Adds facts by the inferences that were once made for them. Also returns false if one names an
// event that the grid has no room for. Either way, it undoes nothing.
pub fn Narrower.replay(edit self, facts: [Fact], position: Size, inferences: [Inference]) -> Bool {
  if not @state(facts, position) { return false }
  for inference in inferences {
    Inference { first, via, second } = inference
    if max(first, max(via, second)) >= @width or not @infer(first, via, second) { return false }
  }

  true
}

fn Narrower.state(edit self, facts: [Fact], position: Size) -> Bool {
  @changes.clear()
  for at, fact in facts {
    if not @narrow(fact.first, fact.second, fact.allowed, :fact(u32(position + at))) {
      return false
    }
  }

  true
}

// Spreads each change, and the changes that those lead to.
fn Narrower.settle(edit self) -> Bool {
  var next = 0, found = List<Event>()
  while next < @changes.size {
    change = @changes[next]
    next += 1
    (first, second, is_link) = (change.step.first, change.step.second, change.is_link())
    is_outdated = @get(first, second) != change.after()
    if is_outdated and not is_link { continue }  // The cell's later step will do as much.
    if not @spread(first, second, is_link, edit found) { return false }
    if not @spread(second, first, is_link, edit found) { return false }
  }

  true
}

// Narrows how `first` relates to other events, by way of `via`. A new link has to be tried with all
// of them. `found` is scratch space.
fn Narrower.spread(
  edit self,
  first: Event,
  via: Event,
  is_link: Bool,
  edit found: List<Event>,
) -> Bool {
  found.clear()
  if is_link or @links[via].size > @width / cells_per_link {
    scan.find_narrowable(@get(first, via), @rows[via], @rows[first], edit found)
  } else {
    found.extend(@links[via])
  }

  for second in found {
    if not @infer(first, via, second) { return false }
  }

  true
}

inline fn Narrower.infer(edit self, first: Event, via: Event, second: Event) -> Bool {
  @narrow(first, second, compose(@get(first, via), @get(via, second)), :via(via))
}

inline fn Narrower.narrow(
  edit self,
  first: Event,
  second: Event,
  allowed: Mask,
  cause: Cause,
) -> Bool {
  change = Change { step: Step { first, second, allowed, cause }, before: @get(first, second) }
  if change.after() != change.before {
    @set(first, second, change.after())
    @changes.push(change)
    if change.is_link() { @link(first, second) }
  }

  change.after() != nothing
}
