// Follows a contradiction back to the facts that it came from. It looks only at the cells on the
// way.
import ./change { Change }
import ./fact { Event, Inference, Step }
import ./relations { Mask, Relation, anything, compose, converse, nothing }

// A step's time is the number of steps that were taken before it.
pub data TimedStep { time: Size, step: Step }

// The positions of some facts, and inferences that lead from them to a contradiction.
pub data Derivation { positions: List<Size>, inferences: List<Inference> }

// The last of `changes` emptied a cell, and the first was at the time `start`. `earlier` returns
// the steps before that which narrowed a cell, in order.
pub fn behind<E>(
  changes: [Change],
  start: Size,
  earlier: fn(Event, Event) -> List<TimedStep> fails E,
) -> Derivation {
  last = changes.last() else panic("a contradiction takes at least one step")
  recent = Recent(changes, start)
  var search = Search {}, derivation = Derivation { positions: [], inferences: [] }
  emptied = search.cell_for(last.first, last.second, recent, earlier)
  search.demand(emptied, last.first, nothing, start + changes.size)
  while search.next() is some((number, at)) {
    TimedStep { time, step } = search.cells[number].steps[at]
    (first, second) = (step.first, step.second)
    edit cell = search.cells[number]
    goal = cell.seen_from(first, cell.goal)
    excluded = anything & ~step.allowed & ~goal
    is_needed = excluded & cell.held_before(time, first) != nothing

    // If this step is needed, let it answer for all that it excludes, and spare the earlier ones.
    if is_needed { cell.goal = cell.seen_from(first, goal | excluded) }
    search.demand(number, first, anything, time)
    if not is_needed { continue }
    match step.cause {
      :fact(position) => derivation.positions.push(position)
      :via(via) => {
        derivation.inferences.push(Inference { first, via, second })
        left = search.cell_for(first, via, recent, earlier)
        right = search.cell_for(via, second, recent, earlier)
        (left_goal, right_goal) = loosen(
          search.cells[left].held_before(time, first),
          search.cells[right].held_before(time, via),
          excluded,
        )

        search.demand(left, first, left_goal, time)
        search.demand(right, via, right_goal, time)
      }
    }
  }

  derivation.positions.reverse()
  derivation.inferences.reverse()
  derivation
}

// `goal` is how far the steps that have yet to be looked at must narrow how `low` relates to
// `high`.
type Cell { low: Event, high: Event, steps: List<TimedStep>, goal: Mask = anything }

// Turns a mask around if `event` is the cell's second.
fn Cell.seen_from(self, event: Event, mask: Mask) -> Mask {
  if event == @low { mask } else { converse(mask) }
}

// Returns how `event` could relate to the cell's other event, just before this time.
fn Cell.held_before(self, time: Size, event: Event) -> Mask {
  var held = if @low == @high { Relation.equals.bit() } else { anything }
  for timed in @steps {
    if timed.time < time { held &= @seen_from(timed.step.first, timed.step.allowed) }
  }

  @seen_from(event, held)
}

type Search {
  numbers: Map<(Event, Event), Size> = Map(),
  cells: List<Cell> = [],
  waiting: Heap<(Size, Size, Size)> = Heap(),  // A step's time, its cell, and its place there.
}

// Returns the number of two events' cell, and gathers its steps the first time that it's asked for.
fn Search.cell_for<E>(
  edit self,
  a: Event,
  b: Event,
  recent: Recent,
  earlier: fn(Event, Event) -> List<TimedStep> fails E,
) -> Size {
  (low, high) = (min(a, b), max(a, b))
  number = @numbers.get_or_insert((low, high), @cells.size)
  if number == @cells.size {
    @cells.push(Cell { low, high, steps: earlier(low, high) + recent.steps_of(low, high) })
  }

  number
}

// The steps before `time` have to narrow a cell, as it's seen from `event`, at least to `goal`.
fn Search.demand(edit self, number: Size, event: Event, goal: Mask, time: Size) {
  edit cell = @cells[number]
  cell.goal &= cell.seen_from(event, goal)
  at = cell.steps.find_last_where(timed => timed.time < time) else return
  @waiting.push((cell.steps[at].time, number, at), (a, b) => a > b)
}

// Returns the latest step that's waiting, which may have been demanded several times.
fn Search.next(edit self) -> (Size, Size)? {
  latest = try @waiting.pop((a, b) => a > b)
  while @waiting.peek() == latest { @waiting.pop((a, b) => a > b) }
  (latest.1, latest.2)
}

// Chains some changes together by the lower of their two events. The first was at the time `start`.
type Recent { changes: [Change], start: Size, heads: List<Int> = [], previous: List<Int> = [] }

fn Recent.new(changes: [Change], start: Size) -> Recent {
  var recent = Recent { changes, start }
  for at, change in changes {
    low = min(change.first, change.second)
    recent.heads.grow_to(low + 1, -1)
    recent.previous.push(replace(edit recent.heads[low], at))
  }

  recent
}

fn Recent.steps_of(self, low: Event, high: Event) -> List<TimedStep> {
  var steps = List<TimedStep>(), at = @heads.get(low) else -1
  while at >= 0 {
    step = @changes[at].step()
    if max(step.first, step.second) == high {
      steps.insert(0, TimedStep { time: @start + at, step })
    }

    at = @previous[at]
  }

  steps
}

// Widens two masks as far as they go while their composition still has nothing of `excluded`. This
// keeps facts out of a citation that narrowed the right cell in a way that didn't matter.
fn loosen(first: Mask, second: Mask, excluded: Mask) -> (Mask, Mask) {
  var left = first, right = second
  for relation in Relation.all {
    if compose(relation.bit(), right) & excluded == nothing { left |= relation.bit() }
  }

  for relation in Relation.all {
    if compose(left, relation.bit()) & excluded == nothing { right |= relation.bit() }
  }

  (left, right)
}
