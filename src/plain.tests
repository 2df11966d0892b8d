// Slow and obvious versions for the tests to compare with. They use none of the program's tables.
import ./relations { Mask, Relation, Span, relation_between }

// Every span whose edges are among the first few moments. n spans need 2n to take every shape.
pub fn spans_within(moments: Int) -> List<Span> {
  var spans = List<Span>()
  for start in 0..moments {
    for end in start + 1..moments { spans.push(Span { start, end }) }
  }

  spans
}

const triangles = find_triangles()

fn find_triangles() -> [[Mask; 13]; 13] {
  var found = [[Mask(0); 13]; 13]
  spans = spans_within(6)
  for a in spans {
    for b in spans {
      for c in spans {
        found[Int(relation_between(a, b))][Int(relation_between(b, c))] |= relation_between(a, c).bit()
      }
    }
  }

  found
}

pub fn compose(first: Mask, second: Mask) -> Mask {
  var composed: Mask = 0
  for i in 0..13 {
    if (first >> i) & 1 == 0 { continue }
    for j in 0..13 {
      if (second >> j) & 1 == 1 { composed |= triangles[i][j] }
    }
  }

  composed
}

pub fn mask_of(members: [Relation]) -> Mask {
  var mask: Mask = 0
  for member in members { mask |= member.bit() }
  mask
}
