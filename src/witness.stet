// Looks for a timeline that satisfies some facts. If there is one, narrowing can't find a
// contradiction among them, and finding it takes far less time than narrowing to the end.
import ./fact { Fact }
import ./relations { Edge, Mask, Relation, Span, anything, has, ordered, relation_between }

// A few tries find most timelines, and together cost far less than narrowing.
const most_tries = 8

// Returns true only if a timeline satisfies the facts. It tries only a few ways to choose among
// their alternatives, so it can miss one.
pub fn is_found(event_count: Size, facts: [Fact]) -> Bool {
  var schedule = Schedule.new(event_count)
  for fact in facts {
    if not schedule.require_all(fact) { return false }
  }

  var choices = facts.filter(fact => shapes[fact.allowed].has_gaps)
  for _ in 0..most_tries {
    var attempt = copy schedule
    stuck = choices.find_where(fact => not attempt.choose(fact))
      else return facts.all(fact => attempt.satisfies(fact))

    // The earlier choices left this fact none, so next time it goes first.
    choices.insert(0, choices.remove(stuck))
  }

  false
}

// What a mask says about the order of two spans' edges. Bit `4 * side + 2 * from + to` of `bounds`
// says that edge `from` of the span on that side comes no later than edge `to` of the other, and
// the same bit of `strict` that it comes earlier. A mask has gaps if the bounds allow more than it.
data Shape { bounds: u8, strict: u8, has_gaps: Bool }

const shapes = make_shapes()

fn make_shapes() -> List<Shape> {
  // For each bound, the relations that break it, and those that only just keep it.
  limits = List.filled_by(8, bit => {
    (from, to) = (Edge.all[(bit >> 1) & 1], Edge.all[bit & 1])
    if bit < 4 {
      (ordered(from, :later, to), ordered(from, :same, to))
    } else {
      (ordered(to, :earlier, from), ordered(to, :same, from))
    }
  })

  List.filled_by(anything + 1, mask => {
    var bounds: u8 = 0, strict: u8 = 0, within = anything

    // A span starts before it ends, so the tightest bounds come first, and may imply the others.
    for bit in [2, 6, 0, 3, 4, 7, 1, 5] {
      (breaking, touching) = limits[bit]
      excluded = if u16(mask) & touching == 0 { breaking | touching } else { breaking }
      if u16(mask) & breaking != 0 or within & excluded == 0 { continue }
      bounds |= u8(1) << bit
      if excluded != breaking { strict |= u8(1) << bit }
      within &= ~excluded
    }

    Shape { bounds, strict, has_gaps: within != u16(mask) }
  })
}

// Edge `to` is at least `gap` after the edge whose list this is in, which goes on at `next`.
data Bound { from: u32, to: u32, gap: u32, next: u32 }

const no_bound = u32.max_value()

// The earliest moments that keep some bounds. Event e starts at edge 2 * e and ends at the next.
type Schedule {
  moments: List<u32>,
  heads: List<u32>,  // For each edge, its latest bound.
  bounds: List<Bound>,
  delays: List<(u32, u32)> = [],  // The edges that were put off, each with the moment that it had.
}

fn Schedule.new(event_count: Size) -> Schedule {
  Schedule {
    moments: List.filled_by(2 * event_count, edge => u32(edge & 1)),
    heads: List.filled_by(2 * event_count, edge => if edge & 1 == 0 {
      u32(edge / 2)
    } else {
      no_bound
    }),
    bounds: List.filled_by(event_count, event => {
      Bound { from: u32(2 * event), to: u32(2 * event + 1), gap: 1, next: no_bound }
    }),
  }
}

fn Schedule.satisfies(self, fact: Fact) -> Bool {
  has(fact.allowed, relation_between(@span(fact.first), @span(fact.second)))
}

fn Schedule.span(self, event: Int) -> Span {
  Span { start: @moments[2 * event], end: @moments[2 * event + 1] }
}

// Holds the fact's events to one of its relations: the one that they have now, if that will do.
fn Schedule.choose(edit self, fact: Fact) -> Bool {
  present = relation_between(@span(fact.first), @span(fact.second))
  if has(fact.allowed, present) { return @require_all(Fact { ..fact, allowed: present.bit() }) }
  for relation in Relation.all {
    if not has(fact.allowed, relation) { continue }
    bound_count = @bounds.size
    if @require_all(Fact { ..fact, allowed: relation.bit() }) { return true }
    for (edge, moment) in reverse @delays { @moments[edge] = moment }
    for bound in reverse @bounds[bound_count..] { @heads[bound.from] = bound.next }
    @bounds.truncate(bound_count)
  }

  false
}

// Adds the bounds of the fact's shape, and returns false if they can't be kept.
fn Schedule.require_all(edit self, fact: Fact) -> Bool {
  shape = shapes[fact.allowed]
  @delays.clear()
  var bits = shape.bounds
  while bits != 0 {
    bit = bits.trailing_zeros()
    bits &= bits - 1
    (near, far) = if bit < 4 { (fact.first, fact.second) } else { (fact.second, fact.first) }
    (from, to) = (2 * near + u32((bit >> 1) & 1), 2 * far + u32(bit & 1))
    if not @require_gap(from, to, (shape.strict >> bit) & 1) { return false }
  }

  true
}

fn Schedule.require_gap(edit self, from: u32, to: u32, gap: u32) -> Bool {
  @bounds.push(Bound { from, to, gap, next: @heads[from] })
  @heads[from] = u32(@bounds.size - 1)
  var next = @delays.size
  @put_off(to, @moments[from] + gap)
  while next < @delays.size {
    edge = @delays[next].0
    next += 1
    if edge == from { return false }  // It would have to come after itself.
    var at = @heads[edge]
    while at != no_bound {
      bound = @bounds[at]
      @put_off(bound.to, @moments[edge] + bound.gap)
      at = bound.next
    }
  }

  true
}

inline fn Schedule.put_off(edit self, edge: u32, earliest: u32) {
  if @moments[edge] >= earliest { return }
  @delays.push((edge, @moments[edge]))
  @moments[edge] = earliest
}
