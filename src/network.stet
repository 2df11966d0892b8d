// Narrows the grid as facts arrive, and keeps a trail of every step that it took.
//
// The trail does three jobs. Its end is the queue of cells whose change has yet to be spread, it
// undoes facts that turn out to conflict, and it shows which facts a conclusion came from.
import ./grid { Event, Grid }
import ./relations { Mask, compose, nothing }
import ./scan
import ./trace

// Says that `first` relates to `second` in one of the allowed ways.
pub data Fact { first: Event, second: Event, allowed: Mask }

// A cell is narrowed by the fact at some position, or by how both its events relate to a third.
pub type Cause = fact(u32) | via(Event)

// A cell that held `before` lost the relations that its cause doesn't allow.
pub data Step { first: Event, second: Event, before: Mask, allowed: Mask, cause: Cause }

pub fn Step.after(self) -> Mask { @before & @allowed }

// All that's needed to take a step again: the cell, and the event that it was narrowed by way of.
pub data Inference { first: Event, via: Event, second: Event }

pub type Network {
  pub readonly grid: Grid,
  pub readonly facts: List<Fact> = [],
  pub readonly trail: List<Step> = [],
}

pub fn Network.new() -> Network { Network { grid: Grid.new() } }

pub fn Network.make_room(edit self, event_count: Size) { @grid.make_room(event_count) }

// Adds all of the facts, or none of them if they lead to a contradiction.
pub fn Network.add(edit self, facts: [Fact]) -> Bool {
  step_count = @trail.size
  if state(edit @grid, edit @trail, facts, @facts.size)
      and settle(edit @grid, edit @trail, step_count) {
    @facts.extend(facts)
    return true
  }

  undo(edit @grid, edit @trail, step_count)
  false
}

// Adds facts by the inferences that `add` once made for them, which is far quicker than searching.
// Each is worked out again, so a wrong one can't rule out anything that the facts allow. Changes
// nothing and returns false if one names an unknown event or leads to a contradiction.
pub fn Network.replay(edit self, facts: [Fact], inferences: [Inference]) -> Bool {
  step_count = @trail.size
  if state(edit @grid, edit @trail, facts, @facts.size)
      and infer_each(edit @grid, edit @trail, inferences) {
    @facts.extend(facts)
    return true
  }

  undo(edit @grid, edit @trail, step_count)
  false
}

pub fn Network.inferences(self, from_step: Size, to_step: Size) -> List<Inference> {
  @trail[from_step..to_step].filter_map(step => {
    if step.cause is :via(via) {
      Inference { first: step.first, via, second: step.second }
    } else {
      none
    }
  })
}

// If adding `facts` would lead to a contradiction, returns the positions of the network's own facts
// that take part in it. Either way, it leaves the network as it was.
pub fn Network.conflict_with(edit self, facts: [Fact]) -> List<Size>? {
  step_count = @trail.size
  fits = state(edit @grid, edit @trail, facts, @facts.size)
    and settle(edit @grid, edit @trail, step_count)
  positions = if fits {
    none
  } else {
    trace.facts_behind(@grid, @trail).filter(at => at < @facts.size)
  }

  undo(edit @grid, edit @trail, step_count)
  positions
}

// Each function from here to `narrow` returns false as soon as a cell has no relation left.

// Narrows the cells that the facts name. The first fact is to have the position `position`.
fn state(edit grid: Grid, edit trail: List<Step>, facts: [Fact], position: Size) -> Bool {
  for at, fact in facts {
    cause = Cause.fact(u32(position + at))
    if not narrow(edit grid, edit trail, fact.first, fact.second, fact.allowed, cause) {
      return false
    }
  }

  true
}

// Spreads each step from `from` on, and the steps that those lead to, until nothing changes.
fn settle(edit grid: Grid, edit trail: List<Step>, from: Size) -> Bool {
  var next = from, found = List<Event>()
  while next < trail.size {
    step = trail[next]
    next += 1
    if grid.get(step.first, step.second) != step.after() { continue }  // A later step will do it.
    if not spread(edit grid, edit trail, step.first, step.second, edit found) { return false }
    if not spread(edit grid, edit trail, step.second, step.first, edit found) { return false }
  }

  true
}

// Narrows how `first` relates to every event, by way of `via`. `found` is scratch space.
fn spread(
  edit grid: Grid,
  edit trail: List<Step>,
  first: Event,
  via: Event,
  edit found: List<Event>,
) -> Bool {
  found.clear()
  scan.find_narrowable(grid.get(first, via), grid.rows[via], grid.rows[first], edit found)
  for second in found {
    if not infer(edit grid, edit trail, first, via, second) { return false }
  }

  true
}

fn infer_each(edit grid: Grid, edit trail: List<Step>, inferences: [Inference]) -> Bool {
  for inference in inferences {
    Inference { first, via, second } = inference
    if max(first, max(via, second)) >= grid.rows.size { return false }
    if not infer(edit grid, edit trail, first, via, second) { return false }
  }

  true
}

inline fn infer(
  edit grid: Grid,
  edit trail: List<Step>,
  first: Event,
  via: Event,
  second: Event,
) -> Bool {
  allowed = compose(grid.get(first, via), grid.get(via, second))
  narrow(edit grid, edit trail, first, second, allowed, :via(via))
}

inline fn narrow(
  edit grid: Grid,
  edit trail: List<Step>,
  first: Event,
  second: Event,
  allowed: Mask,
  cause: Cause,
) -> Bool {
  before = grid.get(first, second)
  after = before & allowed
  if after != before {
    grid.set(first, second, after)
    trail.push(Step { first, second, before, allowed, cause })
  }

  after != nothing
}

fn undo(edit grid: Grid, edit trail: List<Step>, step_count: Size) {
  for step in reverse trail[step_count..] { grid.set(step.first, step.second, step.before) }
  trail.truncate(step_count)
}
