import ./plain { mask_of }

test "entries of Allen's published table" {
  expect compose(mask_of([:meets]), mask_of([:meets])) == mask_of([:before])
  expect compose(mask_of([:overlaps]), mask_of([:overlaps]))
    == mask_of([:before, :meets, :overlaps])
  expect compose(mask_of([:meets]), mask_of([:met_by]))
    == mask_of([:finishes, :finished_by, :equals])
  expect compose(mask_of([:during]), mask_of([:contains])) == anything
  expect compose(mask_of([:before]), mask_of([:after])) == anything
  expect compose(nothing, anything) == nothing

  // The table's 169 entries hold 409 relations in all.
  expect Relation.all.sum(a => Relation.all.sum(b => compose(a.bit(), b.bit()).count_ones())) == 409
}

test "two relations compose to just what three real spans can do" {
  for first in Relation.all {
    for second in Relation.all {
      expect compose(first.bit(), second.bit()) == plain.compose(first.bit(), second.bit())
    }
  }
}

test "masks compose as their members do" (first: Mask, second: Mask) {
  expect compose(first, second) == plain.compose(first, second)
}

test "the converse is the same pair seen from the other side" {
  for a in plain.spans_within(4) {
    for b in plain.spans_within(4) {
      expect converse(relation_between(a, b).bit()) == relation_between(b, a).bit()
    }
  }
}

// Spreading a change only along links depends on these.
test "composition is associative, and turns around with its operands" {
  masks = Relation.all.map(relation => relation.bit())
  for a in masks {
    for b in masks {
      expect converse(compose(a, b)) == compose(converse(b), converse(a))
      for c in masks {
        expect compose(compose(a, b), c) == compose(a, compose(b, c))
      }
    }
  }
}
