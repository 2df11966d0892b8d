// Slow and obvious versions for the tests to compare with. They use none of the program's tables.
import random
import ./fact { Fact }
import ./relations { Mask, Relation, Span, relation_between }
import ./sentence { word_for }

// Every span whose edges are among the first few moments. n spans need 2n to take every shape.
pub fn spans_within(moments: Int) -> List<Span> {
  var spans = List<Span>()
  for start in 0..moments {
    for end in start + 1..moments { spans.push(Span { start, end }) }
  }

  spans
}

const triangles = find_triangles()

fn find_triangles() -> [[Mask; 13]; 13] {
  var found = [[Mask(0); 13]; 13]
  spans = spans_within(6)
  for a in spans {
    for b in spans {
      for c in spans {
        found[Int(relation_between(a, b))][Int(relation_between(b, c))] |= relation_between(a, c)
          .bit()
      }
    }
  }

  found
}

pub fn compose(first: Mask, second: Mask) -> Mask {
  var composed: Mask = 0
  for i in 0..13 {
    if (first >> i) & 1 == 0 { continue }
    for j in 0..13 {
      if (second >> j) & 1 == 1 { composed |= triangles[i][j] }
    }
  }

  composed
}

pub fn mask_of(members: [Relation]) -> Mask {
  var mask: Mask = 0
  for member in members { mask |= member.bit() }
  mask
}

// Narrows every triangle over and over. Returns none if a pair is left with no relation.
pub fn narrowed(event_count: Size, facts: [Fact]) -> List<List<Mask>>? {
  var cells = List.filled(event_count, List.filled(event_count, Mask(8191)))
  for a in 0..event_count { cells[a][a] = Relation.equals.bit() }
  for fact in facts {
    cells[fact.first][fact.second] &= fact.allowed
    cells[fact.second][fact.first] &= converse(fact.allowed)
  }

  loop {
    before = copy cells
    for a in 0..event_count {
      for b in 0..event_count {
        for c in 0..event_count { cells[a][c] &= compose(cells[a][b], cells[b][c]) }
      }
    }

    if cells.any(row => row.has(0)) { return none }
    if cells == before { return cells }
  }
}

fn converse(mask: Mask) -> Mask {
  var turned: Mask = 0
  for a in spans_within(4) {
    for b in spans_within(4) {
      if mask & relation_between(a, b).bit() != 0 { turned |= relation_between(b, a).bit() }
    }
  }

  turned
}

// Generated facts use a few events and a few relations each, so that they often conflict.
pub const few_events = 6
pub type FewEvents = u32 where it < few_events
pub data SmallFact { first: FewEvents, second: FewEvents, allowed: [Relation; 4] }

pub fn SmallFact.fact(self) -> Fact {
  Fact { first: @first, second: @second, allowed: mask_of(@allowed) }
}

pub fn SmallFact.text(self) -> Text { "e{@first} {@allowed.map(word_for).join(" or ")} e{@second}" }

pub fn random_timeline(edit rng: random.Rng, event_count: Size, moments: Int) -> List<Span> {
  List.filled_by(event_count, _ => {
    start = rng.below(moments)
    Span { start, end: start + 1 + rng.below(moments / 3) }
  })
}

// Returns a fact that's true of the timeline, and that allows a few false relations too.
pub fn true_fact(edit rng: random.Rng, timeline: [Span]) -> Fact {
  (first, second) = (rng.below(timeline.size), rng.below(timeline.size))
  noise = u16(rng.below(8192) & rng.below(8192) & rng.below(8192))
  allowed = relation_between(timeline[first], timeline[second]).bit() | noise
  Fact { first: u32(first), second: u32(second), allowed }
}

// Returns statements about one history, mostly of events that are near in time. A few are guesses.
pub fn random_tale(edit rng: random.Rng, event_count: Size, size: Size) -> List<Text> {
  spans = List.filled_by(event_count, at => {
    start = 3 * at + rng.below(3)
    Span { start, end: start + 1 + rng.below(if rng.below(20) == 0 { 90 } else { 12 }) }
  })

  List.filled_by(size, _ => {
    first = rng.below(event_count)
    var clauses = List.filled_by(if rng.below(8) == 0 { 2 } else { 1 }, _ => {
      reach = if rng.below(10) == 0 { event_count } else { 6 }
      second = (first + rng.below(2 * reach) - reach).floor_mod(event_count)
      random_clause(edit rng, spans[first], spans[second], "e{second}")
    })

    // Such a clause may be refused after one with `began` or `ended`.
    if clauses is [_, last] and last.cut(' ').0 is "before" | "after" | "during" {
      clauses.sort_by(clause => clause.cut(' ').0 is "began" | "ended")
    }

    "e{first} {clauses.join(" and ")}"
  })
}

fn random_clause(edit rng: random.Rng, a: Span, b: Span, name: Str) -> Text {
  guesses = List.filled_by(3, _ => word_for(Relation.all[rng.below(13)]))
  truth = word_for(relation_between(a, b))
  match rng.below(12) {
    0 => "{guesses[0]} {name}"
    1 | 2 => "{truth} or {guesses[..1 + rng.below(3)].join(" or ")} {name}"
    3..=6 => "{truth} {name}"
    else => {
      (edge, moment) = if rng.below(2) == 0 { ("began", a.start) } else { ("ended", a.end) }
      (other_edge, other) = if rng.below(2) == 0 { ("began", b.start) } else { ("ended", b.end) }
      order = if moment < other { "before" } else if moment > other { "after" } else { "when" }
      "{edge} {order} {name} {other_edge}"
    }
  }
}
