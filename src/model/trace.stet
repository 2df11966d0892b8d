// Follows a contradiction back along the trail, to the facts that it came from.
import /src/relations { Mask, Relation, anything, compose, nothing }
import ./grid { Grid }
import ./narrower { Step }

// Returns the positions of the facts behind the trail's last step, which emptied a cell of `grid`.
pub fn facts_behind(take grid: Grid, trail: [Step]) -> List<Size> {
  last = trail.last() else panic("a contradiction takes at least one step")

  // As the steps are undone, `goal` has how far each cell must be narrowed by those that remain.
  var goal = Grid.new(), positions = List<Size>()
  goal.make_room(grid.rows.size)
  goal.set(last.first, last.second, nothing)
  for step in reverse trail {
    (first, second) = (step.first, step.second)
    grid.set(first, second, step.before)
    excluded = anything & ~step.allowed & ~goal.get(first, second)
    if excluded & step.before == nothing { continue }

    // This step is needed, so let it answer for all that it excludes, and spare the earlier ones.
    goal.set(first, second, goal.get(first, second) | excluded)
    match step.cause {
      :fact(at) => positions.push(at)
      :via(via) => {
        (left, right) = loosen(grid.get(first, via), grid.get(via, second), excluded)
        goal.set(first, via, goal.get(first, via) & left)
        goal.set(via, second, goal.get(via, second) & right)
      }
    }
  }

  positions.reversed()
}

// Widens two masks as far as they go while their composition still has nothing of `excluded`. This
// keeps facts out of a citation that narrowed the right cell in a way that didn't matter.
fn loosen(first: Mask, second: Mask, excluded: Mask) -> (Mask, Mask) {
  var left = first, right = second
  for relation in Relation.all {
    if compose(relation.bit(), right) & excluded == nothing { left |= relation.bit() }
  }

  for relation in Relation.all {
    if compose(left, relation.bit()) & excluded == nothing { right |= relation.bit() }
  }

  (left, right)
}
