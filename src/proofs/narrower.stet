// Why undoing a narrower's changes puts its grid back.
part of narrower

// What a cell would hold if `changes` were undone.
spec fn Narrower.origin(self, a: Event, b: Event) -> Mask { rewound(@cell(a, b), @changes, a, b) }

spec fn rewound(held: Mask, changes: [Change], a: Event, b: Event) -> Mask {
  last = changes.last() else return held
  before = after_setting(held, a, b, last.first, last.second, last.before())
  rewound(before, changes[..changes.size - 1], a, b)
}

// What the cell for x and y, which held `held`, holds once that for a and b is set to `mask`.
spec fn after_setting(held: Mask, x: Event, y: Event, a: Event, b: Event, mask: Mask) -> Mask {
  if x == a and y == b { mask } else if x == b and y == a { converse(mask) } else { held }
}

// Every change since `earlier` has been noted, with what its cell held, and `fits` says that none
// has emptied a cell.
spec fn Narrower.follows(self, earlier: Narrower, fits: Bool) -> Bool {
  (earlier.has_emptied_a_cell() or fits != @has_emptied_a_cell())
    and @width == earlier.width
    and @stride == earlier.stride
    and if earlier.is_mirrored() {
      @is_mirrored() and every a: Event, b: Event { @origin(a, b) == earlier.origin(a, b) }
    }
}

proof fn places_differ(a: Event, b: Event, stride: Stride, width: Size) {
  claim (a * stride + b < width * stride) == (a < width) or b >= stride
  claim if a * stride + b < width * stride { a < width }
  claim every x: Event, y: Event {
    if b < stride and y < stride and x * stride + y == a * stride + b { x == a and y == b }
  }
}

proof fn setting_keeps_mirror(was: Narrower, now: Narrower, a: Event, b: Event, mask: Mask) {
  require every x: Event, y: Event {
    now.cell(x, y) == after_setting(was.cell(x, y), x, y, a, b, mask)
  }

  claim if was.is_mirrored() and mask & ~was.cell(a, b) == nothing { now.is_mirrored() }

  prove converse(converse(mask)) == mask by bits

  spec held = was.cell(a, a)
  prove if held & ~Relation.equals.bit() == nothing and mask & ~held == nothing {
    mask & ~Relation.equals.bit() == nothing and converse(mask) == mask
  } by bits
}

proof fn noted_change_is_undone(was: Narrower, now: Narrower, change: Change) {
  require now.changes == was.changes + [change]
  require every x: Event, y: Event {
    now.cell(x, y)
      == after_setting(was.cell(x, y), x, y, change.first, change.second, change.after())
  }

  claim if was.is_mirrored() and change.before() == was.cell(change.first, change.second) {
    every a: Event, b: Event { now.origin(a, b) == was.origin(a, b) }
  }
}
