// Allen's thirteen relations between two spans of time, and sets of them as bit masks.
part proofs/relations

// A stretch of time. The program never has any: they give the claims and the tests their meaning.
pub data Span { start: Int, end: Int } where start < end

pub type Edge = start | end
pub type Order = earlier | same | later

pub spec fn Span.moment(self, edge: Edge) -> Int {
  if edge == :start { @start } else { @end }
}

// Each column compares an edge of the first span with an edge of the second. The six relations
// below `equals` are the converses of the six above it, in the same order.
pub table Relation | start_to_start: Order | start_to_end: Order | end_to_start: Order
    | end_to_end: Order {
  before        | :earlier | :earlier | :earlier | :earlier
  meets         | :earlier | :earlier | :same    | :earlier
  overlaps      | :earlier | :earlier | :later   | :earlier
  starts        | :same    | :earlier | :later   | :earlier
  during        | :later   | :earlier | :later   | :earlier
  finishes      | :later   | :earlier | :later   | :same
  equals        | :same    | :earlier | :later   | :same
  after         | :later   | :later   | :later   | :later
  met_by        | :later   | :same    | :later   | :later
  overlapped_by | :later   | :earlier | :later   | :later
  started_by    | :same    | :earlier | :later   | :later
  contains      | :earlier | :earlier | :later   | :later
  finished_by   | :earlier | :earlier | :later   | :same
}

// Allen's definitions. They don't use the table above, so that it can be checked against them.
pub fn relation_between(a: Span, b: Span) -> Relation {
  if a.end < b.start { return :before }
  if a.end == b.start { return :meets }
  if b.end < a.start { return :after }
  if b.end == a.start { return :met_by }
  if a.start == b.start and a.end == b.end { return :equals }
  if a.start == b.start {
    return if a.end < b.end { :starts } else { :started_by }
  }

  if a.end == b.end {
    return if a.start > b.start { :finishes } else { :finished_by }
  }

  if a.start < b.start {
    return if a.end < b.end { :overlaps } else { :contains }
  }

  if a.end < b.end { :during } else { :overlapped_by }
}

pub table Relation.order(self, first: Edge, second: Edge) -> Order {
  _ | :start | :start => @start_to_start
  _ | :start | :end   => @start_to_end
  _ | :end   | :start => @end_to_start
  _ | :end   | :end   => @end_to_end
}

// A set of relations, with one bit for each.
pub type Mask = u16 where it < 1 << 13

pub const nothing: Mask = 0
pub const anything: Mask = (1 << 13) - 1

pub fn Relation.bit(self) -> Mask { u16(1) << Int(self) }

pub fn has(mask: Mask, relation: Relation) -> Bool { mask & relation.bit() != 0 }

// The other claims read masks through `has`, and would mean less if two relations shared a bit.
pub proof fn each_relation_has_its_own_bit(relation: Relation, other: Relation) {
  claim has(relation.bit(), other) == (relation == other)
}

pub fn mask_where(is_wanted: pure fn(Relation) -> Bool) -> Mask {
  claim every relation: Relation { has(result, relation) == is_wanted(relation) }

  var mask = nothing
  for at, relation in Relation.all {
    invariant every other: Relation { has(mask, other) == (Int(other) < at and is_wanted(other)) }

    if is_wanted(relation) { mask |= relation.bit() }
  }

  mask
}

// Returns the relations in which the first span's `edge` is in this order with the second's.
pub fn ordered(edge: Edge, order: Order, other_edge: Edge) -> Mask {
  claim every a: Span, b: Span {
    has(result, relation_between(a, b)) == match order {
      :earlier => a.moment(edge) < b.moment(other_edge)
      :same => a.moment(edge) == b.moment(other_edge)
      :later => a.moment(edge) > b.moment(other_edge)
    }
  }

  mask_where(relation => relation.order(edge, other_edge) == order)
}

// Given how a may relate to b, returns how b may relate to a.
pub fn converse(mask: Mask) -> Mask {
  claim every a: Span, b: Span {
    has(result, relation_between(b, a)) == has(mask, relation_between(a, b))
  }

  ((mask & 63) << 7) | (mask & 64) | (mask >> 7)
}

// Given how a may relate to b, and b to c, returns how a may relate to c.
pub inline fn compose(first: Mask, second: Mask) -> Mask {
  claim every a: Span, b: Span, c: Span {
    if has(first, relation_between(a, b)) and has(second, relation_between(b, c)) {
      has(result, relation_between(a, c))
    }
  } by {
    real_spans_form_triangles(a, b, c)
    masks_keep_triangles(
      first,
      second,
      relation_between(a, b),
      relation_between(b, c),
      relation_between(a, c),
    )
  }

  (low, high) = halves(first)
  (second_low, second_high) = halves(second)
  compose_halves(low, second_low)
    | compose_halves(low, second_high)
    | compose_halves(high, second_low)
    | compose_halves(high, second_high)
}

// A table for every pair of masks would take 128 MB. So a mask is split into its low seven bits and
// its high six, which together have only 192 values.
pub const half_count = 128 + 64
pub type Half = Int where 0 <= it < half_count

pub inline fn halves(mask: Mask) -> (Half, Half) { (Int(mask & 127), 128 + Int(mask >> 7)) }

pub fn mask_of_half(half: Half) -> Mask {
  if half < 128 { u16(half) } else { u16(half - 128) << 7 }
}

inline fn compose_halves(first: Half, second: Half) -> Mask {
  claim covers(result, mask_of_half(first), mask_of_half(second))

  by_halves.entries[first * half_count + second]
}

type HalfTable { entries: List<Mask> } where entries.size == half_count * half_count
  claim every at, entry in @entries {
    covers(entry, mask_of_half(at / half_count), mask_of_half(at % half_count))
  }

const by_halves = HalfTable.new()

fn HalfTable.new() -> HalfTable {
  entries = List.filled_by(half_count * half_count, at => {
    compose_members(mask_of_half(at / half_count), mask_of_half(at % half_count))
  })

  HalfTable { entries }
}

fn compose_members(first: Mask, second: Mask) -> Mask {
  claim covers(result, first, second)

  var composed = nothing
  for at, r in Relation.all {
    invariant every q: Relation, s: Relation, t: Relation {
      if Int(q) < at and has(first, q) and has(second, s) and can_form_triangle(q, s, t) {
        has(composed, t)
      }
    }

    if has(first, r) { composed |= compose_with_members(r, second) }
  }

  composed
}

fn compose_with_members(first: Relation, second: Mask) -> Mask {
  claim every s: Relation, t: Relation {
    if has(second, s) and can_form_triangle(first, s, t) { has(result, t) }
  }

  var composed = nothing
  for at, s in Relation.all {
    invariant every q: Relation, t: Relation {
      if Int(q) < at and has(second, q) and can_form_triangle(first, q, t) { has(composed, t) }
    }

    if has(second, s) { composed |= by_relations.rows[Int(first)][Int(s)] }
  }

  composed
}

// Allen's table, which has an entry for each pair of single relations.
type RelationTable { rows: List<List<Mask>> }
  where rows.size == 13 and every row in rows { row.size == 13 }
  claim every r: Relation, s: Relation, t: Relation {
    has(@rows[Int(r)][Int(s)], t) == can_form_triangle(r, s, t)
  }

const by_relations = RelationTable.new()

fn RelationTable.new() -> RelationTable {
  rows = Relation.all.map(r => Relation.all.map(s => mask_where(t => can_form_triangle(r, s, t))))
  RelationTable { rows }
}

// `composed` has every relation that can complete a triangle with one from each of the others.
spec fn covers(composed: Mask, first: Mask, second: Mask) -> Bool {
  every r: Relation, s: Relation, t: Relation {
    if has(first, r) and has(second, s) and can_form_triangle(r, s, t) { has(composed, t) }
  }
}

// Three spans can relate in these ways if each choice of one edge from each can be put in order.
fn can_form_triangle(a_to_b: Relation, b_to_c: Relation, a_to_c: Relation) -> Bool {
  Edge.all.all(a => Edge.all.all(b => Edge.all.all(c => {
    can_be_ordered(a_to_b.order(a, b), b_to_c.order(b, c), a_to_c.order(a, c))
  })))
}

table can_be_ordered(a_to_b: Order, b_to_c: Order, a_to_c: Order) -> Bool {
  :same    | _        | _ => a_to_c == b_to_c
  _        | :same    | _ => a_to_c == a_to_b
  :earlier | :earlier | _ => a_to_c == :earlier
  :later   | :later   | _ => a_to_c == :later
  _        | _        | _ => true
}
