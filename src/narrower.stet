// Narrows a grid step by step, and keeps a trail of the steps.
//
// The trail does three jobs. Its end is the queue of cells whose change has yet to be spread, it
// undoes facts that turn out to conflict, and it shows which facts a conclusion came from.
//
// The methods that return a Bool return false as soon as a cell has no relation left.
import ./grid { Event, Grid }
import ./relations { Mask, compose, nothing }
import ./scan

// Says that `first` relates to `second` in one of the allowed ways.
pub data Fact { first: Event, second: Event, allowed: Mask }

// A cell is narrowed by the fact at some position, or by how both its events relate to a third.
pub type Cause = fact(u32) | via(Event)

// A cell that held `before` lost the relations that its cause doesn't allow.
pub data Step { first: Event, second: Event, before: Mask, allowed: Mask, cause: Cause }

pub fn Step.after(self) -> Mask { @before & @allowed }

// All that's needed to take a step again: the cell, and the event that it was narrowed by way of.
pub data Inference { first: Event, via: Event, second: Event }

pub type Narrower { pub readonly grid: Grid, pub readonly trail: List<Step> = [] }

pub fn Narrower.new() -> Narrower { Narrower { grid: Grid.new() } }

pub fn Narrower.make_room(edit self, event_count: Size) { @grid.make_room(event_count) }

// Narrows the cells that the facts name. The first fact is to have the position `position`.
pub fn Narrower.state(edit self, facts: [Fact], position: Size) -> Bool {
  for at, fact in facts {
    if not @narrow(fact.first, fact.second, fact.allowed, :fact(u32(position + at))) {
      return false
    }
  }

  true
}

// Spreads each step from `from` on, and the steps that those lead to, until nothing changes.
pub fn Narrower.settle(edit self, from: Size) -> Bool {
  var next = from, found = List<Event>()
  while next < @trail.size {
    step = @trail[next]
    next += 1
    if @grid.get(step.first, step.second) != step.after() { continue }  // A later step will do it.
    if not @spread(step.first, step.second, edit found) { return false }
    if not @spread(step.second, step.first, edit found) { return false }
  }

  true
}

// Narrows how `first` relates to every event, by way of `via`. `found` is scratch space.
fn Narrower.spread(edit self, first: Event, via: Event, edit found: List<Event>) -> Bool {
  found.clear()
  scan.find_narrowable(@grid.get(first, via), @grid.rows[via], @grid.rows[first], edit found)
  for second in found {
    if not @infer(first, via, second) { return false }
  }

  true
}

// Also returns false if an inference names an event that the grid doesn't have.
pub fn Narrower.infer_each(edit self, inferences: [Inference]) -> Bool {
  for inference in inferences {
    Inference { first, via, second } = inference
    if max(first, max(via, second)) >= @grid.rows.size { return false }
    if not @infer(first, via, second) { return false }
  }

  true
}

inline fn Narrower.infer(edit self, first: Event, via: Event, second: Event) -> Bool {
  @narrow(first, second, compose(@grid.get(first, via), @grid.get(via, second)), :via(via))
}

inline fn Narrower.narrow(
  edit self,
  first: Event,
  second: Event,
  allowed: Mask,
  cause: Cause,
) -> Bool {
  step = Step { first, second, before: @grid.get(first, second), allowed, cause }
  if step.after() != step.before {
    @grid.set(first, second, step.after())
    @trail.push(step)
  }

  step.after() != nothing
}

// Takes back all but the first `step_count` steps.
pub fn Narrower.undo(edit self, step_count: Size) {
  for step in reverse @trail[step_count..] { @grid.set(step.first, step.second, step.before) }
  @trail.truncate(step_count)
}
