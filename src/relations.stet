// Allen's thirteen relations between two spans of time, and sets of them as bit masks.

// A stretch of time. The program never has any: they give the claims and the tests their meaning.
pub data Span { start: Int, end: Int } where start < end

pub type Edge = start | end
pub type Order = earlier | same | later

// Each column compares an edge of the first span with an edge of the second. The six relations
// below `equals` are the converses of the six above it, in the same order.
pub table Relation | start_to_start: Order | start_to_end: Order | end_to_start: Order
    | end_to_end: Order {
  before        | :earlier | :earlier | :earlier | :earlier
  meets         | :earlier | :earlier | :same    | :earlier
  overlaps      | :earlier | :earlier | :later   | :earlier
  starts        | :same    | :earlier | :later   | :earlier
  during        | :later   | :earlier | :later   | :earlier
  finishes      | :later   | :earlier | :later   | :same
  equals        | :same    | :earlier | :later   | :same
  after         | :later   | :later   | :later   | :later
  met_by        | :later   | :same    | :later   | :later
  overlapped_by | :later   | :earlier | :later   | :later
  started_by    | :same    | :earlier | :later   | :later
  contains      | :earlier | :earlier | :later   | :later
  finished_by   | :earlier | :earlier | :later   | :same
}

// Allen's definitions. They don't use the table above, so that it can be checked against them.
pub fn relation_between(a: Span, b: Span) -> Relation {
  if a.end < b.start { return :before }
  if a.end == b.start { return :meets }
  if b.end < a.start { return :after }
  if b.end == a.start { return :met_by }
  if a.start == b.start and a.end == b.end { return :equals }
  if a.start == b.start {
    return if a.end < b.end { :starts } else { :started_by }
  }

  if a.end == b.end {
    return if a.start > b.start { :finishes } else { :finished_by }
  }

  if a.start < b.start {
    return if a.end < b.end { :overlaps } else { :contains }
  }

  if a.end < b.end { :during } else { :overlapped_by }
}

pub table Relation.order(self, first: Edge, second: Edge) -> Order {
  _ | :start | :start => @start_to_start
  _ | :start | :end   => @start_to_end
  _ | :end   | :start => @end_to_start
  _ | :end   | :end   => @end_to_end
}

// A set of relations, with one bit for each.
pub type Mask = u16 where it < 1 << 13

pub const nothing: Mask = 0
pub const anything: Mask = (1 << 13) - 1

pub fn Relation.bit(self) -> Mask { u16(1) << Int(self) }

pub fn has(mask: Mask, relation: Relation) -> Bool { mask & relation.bit() != 0 }

pub fn mask_where(is_wanted: fn(Relation) -> Bool) -> Mask {
  var mask = nothing
  for relation in Relation.all {
    if is_wanted(relation) { mask |= relation.bit() }
  }

  mask
}

// Given how a may relate to b, returns how b may relate to a.
pub fn converse(mask: Mask) -> Mask {
  claim every a: Span, b: Span {
    has(result, relation_between(b, a)) == has(mask, relation_between(a, b))
  }

  ((mask & 63) << 7) | (mask & 64) | (mask >> 7)
}

// Given how a may relate to b, and b to c, returns how a may relate to c.
pub inline fn compose(first: Mask, second: Mask) -> Mask {
  (low, high) = halves(first)
  (second_low, second_high) = halves(second)
  by_halves[low][second_low]
    | by_halves[low][second_high]
    | by_halves[high][second_low]
    | by_halves[high][second_high]
}

// A table for every pair of masks would take 128 MB. So a mask is split into its low seven bits and
// its high six, which together have only 192 values.
pub const half_count = 128 + 64
pub type Half = Int where 0 <= it < half_count

pub inline fn halves(mask: Mask) -> (Half, Half) { (Int(mask & 127), 128 + Int(mask >> 7)) }

pub fn mask_of_half(half: Half) -> Mask {
  if half < 128 { u16(half) } else { u16(half - 128) << 7 }
}

const by_halves: [[Mask; half_count]; half_count] = compose_all_halves()

fn compose_all_halves() -> [[Mask; half_count]; half_count] {
  var composed = [[nothing; half_count]; half_count]
  for first in Relation.all {
    for second in Relation.all {
      possible = mask_where(third => can_form_triangle(first, second, third))
      for row in 0..half_count {
        if not has(mask_of_half(row), first) { continue }
        for column in 0..half_count {
          if has(mask_of_half(column), second) { composed[row][column] |= possible }
        }
      }
    }
  }

  composed
}

// Three spans can relate in these ways if each choice of one edge from each can be put in order.
fn can_form_triangle(a_to_b: Relation, b_to_c: Relation, a_to_c: Relation) -> Bool {
  Edge.all.all(a => Edge.all.all(b => Edge.all.all(c => {
    can_be_ordered(a_to_b.order(a, b), b_to_c.order(b, c), a_to_c.order(a, c))
  })))
}

table can_be_ordered(a_to_b: Order, b_to_c: Order, a_to_c: Order) -> Bool {
  :same    | _        | _ => a_to_c == b_to_c
  _        | :same    | _ => a_to_c == a_to_b
  :earlier | :earlier | _ => a_to_c == :earlier
  :later   | :later   | _ => a_to_c == :later
  _        | _        | _ => true
}
