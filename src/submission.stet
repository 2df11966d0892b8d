// Offers new statements to a world, as `add`, `import` and `check` do.
import ./effect { Effect }
import ./entry { Statement }
import ./tale { Proposal }
import ./world { World }

// What has come of some proposals, which are given by their positions.
pub data Tally {
  first_number: Int,  // The accepted proposals have the numbers from this one on.
  accepted: List<Size> = [],
  new_events: List<Text> = [],
  repeated: Size = 0,
  rejected: Size = 0,
}

pub fn Tally.effect(self) -> Effect {
  if not @accepted.is_empty() { :changed } else if @repeated > 0 { :confirmed } else { :untouched }
}

// Offers each proposal in turn. One that's rejected doesn't stop those after it.
//
// An import's citations can take much memory, so they aren't kept. Instead, `on_rejection` is given
// the tally so far, the rejected proposal's position, and the statements that are cited against it.
pub fn submit(
  edit world: World,
  proposals: [Proposal],
  on_rejection: fn(Tally, Size, [Statement]),
) -> Tally {
  var tally = Tally { first_number: world.next_number() }
  _ = world.add_each(proposals, (at, outcome) => match outcome {
    :accepted(_, names) => {
      tally.accepted.push(at)
      tally.new_events.extend(names)
    }
    :repeated(_) => tally.repeated += 1
    :rejected(cited) => {
      tally.rejected += 1
      on_rejection(tally, at, cited)
    }
  })

  tally
}
