// Narrows a grid step by step, and keeps a trail of the steps.
//
// The trail does three jobs. Its end is the queue of cells whose change has yet to be spread, it
// undoes facts that turn out to conflict, and it shows which facts a conclusion came from.
//
// The methods that return a Bool return false as soon as a cell has no relation left.
import /src/fact { Cause, Event, Fact, Inference }
import /src/relations { Mask, compose, nothing }
import /src/timeline { Timeline }
import ./grid { Grid, after_setting }

// A cell that held `before` lost the relations that its cause doesn't allow.
pub data Step { first: Event, second: Event, before: Mask, allowed: Mask, cause: Cause }

pub fn Step.after(self) -> Mask { @before & @allowed }

// A step links its events unless it leaves their cell just the composition of two others.
// Composition is associative, so whatever follows from such a cell also follows from those two in
// turn. It's therefore enough to spread a change along links, and most events have few of those.
fn Step.is_link(self) -> Bool { @cause is :fact(_) or @after() != @allowed }

// A scan does about this many cells in the time that it takes to follow one link.
const cells_per_link = 24

pub type Narrower {
  pub readonly grid: Grid,
  pub readonly trail: List<Step> = [],
  links: List<List<Event>> = [],  // For each event, the other end of each step that links it.
  link_limit: Size = 0,           // An event with more links than this is scanned.
}

// What a cell would hold if all but the first `step_count` steps were undone.
pub spec fn Narrower.cell_at(self, step_count: Int, a: Event, b: Event) -> Mask {
  rewound(@grid.cell(a, b), @trail, step_count, a, b)
}

spec fn rewound(held: Mask, trail: [Step], step_count: Int, a: Event, b: Event) -> Mask {
  if trail.size == 0 or trail.size <= step_count { return held }
  last = trail[trail.size - 1]
  before = after_setting(held, a, b, last.first, last.second, last.before)
  rewound(before, trail[..trail.size - 1], step_count, a, b)
}

// Steps have only been added since `earlier`, and undoing them would bring it back.
pub spec fn Narrower.follows(self, earlier: Narrower) -> Bool {
  earlier.trail.is_prefix_of(@trail)
    and every step_count in 0..=earlier.trail.size, a: Event, b: Event {
      @cell_at(step_count, a, b) == earlier.cell_at(step_count, a, b)
    }
}

pub fn Narrower.new() -> Narrower { Narrower { grid: Grid.new() } }

pub fn Narrower.make_room(edit self, event_count: Size) {
  @grid.make_room(event_count)
  @links.grow_to(@grid.rows.size, [])

  // This doesn't go by the grid, which a rejected statement may have widened.
  @link_limit = event_count.round_up(32) / cells_per_link
}

// Narrows the cells that the facts name. The first fact is to have the position `position`.
pub fn Narrower.state(edit self, facts: [Fact], position: Size) -> Bool {
  claim @follows(old self)
  claim every timeline: Timeline {
    if (old @grid).admits(timeline) and timeline.satisfies(facts) {
      result and @grid.admits(timeline)
    }
  }

  for at, fact in facts {
    invariant every timeline: Timeline {
      if (old @grid).admits(timeline) and timeline.satisfies(facts) { @grid.admits(timeline) }
    }

    if not @narrow(fact.first, fact.second, fact.allowed, :fact(u32(position + at))) {
      return false
    }
  }

  true
}

// Spreads each step from `from` on, and the steps that those lead to, until nothing changes.
pub fn Narrower.settle(edit self, from: Size) -> Bool {
  claim @follows(old self)
  claim every timeline: Timeline {
    if (old @grid).admits(timeline) { result and @grid.admits(timeline) }
  }

  var next = from, found = List<Event>()
  while next < @trail.size {
    invariant every timeline: Timeline {
      if (old @grid).admits(timeline) { @grid.admits(timeline) }
    }

    step = @trail[next]
    next += 1
    is_link = step.is_link()
    is_outdated = @grid.get(step.first, step.second) != step.after()
    if is_outdated and not is_link { continue }  // The cell's later step will do as much.
    if not @spread(step.first, step.second, is_link, edit found) { return false }
    if not @spread(step.second, step.first, is_link, edit found) { return false }
  }

  true
}

// Narrows how `first` relates to other events, by way of `via`. A new link has to be tried with all
// of them. `found` is scratch space.
fn Narrower.spread(
  edit self,
  first: Event,
  via: Event,
  is_link: Bool,
  edit found: List<Event>,
) -> Bool {
  claim @follows(old self)
  claim every timeline: Timeline {
    if (old @grid).admits(timeline) { result and @grid.admits(timeline) }
  }

  found.clear()
  if is_link or @links[via].size > @link_limit {
    for second in 0..@grid.rows.size { found.push(Event(second)) }
  } else {
    found.extend(@links[via])
  }

  for second in found {
    invariant every timeline: Timeline {
      if (old @grid).admits(timeline) { @grid.admits(timeline) }
    }

    if not @infer(first, via, second) { return false }
  }

  true
}

// Also returns false if an inference names an event that the grid doesn't have.
pub fn Narrower.infer_each(edit self, inferences: [Inference]) -> Bool {
  claim @follows(old self)
  claim every timeline: Timeline {
    if (old @grid).admits(timeline) { @grid.admits(timeline) }
  }

  for inference in inferences {
    Inference { first, via, second } = inference
    if max(first, max(via, second)) >= @grid.rows.size { return false }
    if not @infer(first, via, second) { return false }
  }

  true
}

inline fn Narrower.infer(edit self, first: Event, via: Event, second: Event) -> Bool {
  claim @follows(old self)
  claim every timeline: Timeline {
    if (old @grid).admits(timeline) { result and @grid.admits(timeline) }
  }

  @narrow(first, second, compose(@grid.get(first, via), @grid.get(via, second)), :via(via))
}

inline fn Narrower.narrow(
  edit self,
  first: Event,
  second: Event,
  allowed: Mask,
  cause: Cause,
) -> Bool {
  claim @follows(old self)
  claim every timeline: Timeline {
    if (old @grid).admits(timeline) and timeline.fits(first, second, allowed) {
      result and @grid.admits(timeline)
    }
  }

  step = Step { first, second, before: @grid.get(first, second), allowed, cause }
  if step.after() != step.before {
    @grid.set(first, second, step.after())
    @trail.push(step)
    if step.is_link() {
      @links[first].push(second)
      @links[second].push(first)
    }
  }

  step.after() != nothing
}

// Takes back all but the first `step_count` steps.
pub fn Narrower.undo(edit self, step_count: Size) {
  require step_count <= @trail.size
  claim @trail == (old @trail)[..step_count]
  claim every a: Event, b: Event { @grid.cell(a, b) == (old self).cell_at(step_count, a, b) }

  for at in reverse step_count..@trail.size {
    invariant every a: Event, b: Event {
      rewound(@grid.cell(a, b), @trail[..at], step_count, a, b)
        == (old self).cell_at(step_count, a, b)
    }

    step = @trail[at]
    @grid.set(step.first, step.second, step.before)
    if step.is_link() {
      _ = @links[step.first].pop()
      _ = @links[step.second].pop()
    }
  }

  @trail.truncate(step_count)
}
