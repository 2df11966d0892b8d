// The worlds that several modules' tests start from, and a comparison with the model's.
import ./model/world as model
import ./saved
import ./saved { Opened }
import ./store
import ./tale { Proposal }
import ./world { World }

// The second version made this in several runs. It retracted #3 by narrowing again, and #6 and #8
// by striking them out. saved.tests lists its statements.
pub const misread: [u8] = embed "earlier/misread.tales"

// The second version saved this too. Its statements conflict by today's rules for names.
pub const conflicted: [u8] = embed "earlier/conflicted.tales"

// A build of the third version saved this, before some of its statements and titles were refused.
pub const lenient: [u8] = embed "earlier/lenient.tales"

pub fn world_in(file: [u8]) -> World { saved.open(:memory(file)).into_world() }

pub fn opened_with(proposals: [Proposal]) -> Opened {
  var world = World.new()
  _ = world.add_each(proposals, (_, _) => {})
  :current(world)
}

pub fn check_saved_world(expected: model.World, names: [Text]) {
  var world = store.read("world").into_world()
  expect world.next_number() == expected.next_number
  expect world.statements().map(one => (one.number, one.story, one.text))
    == expected.statements.map(one => (one.number, one.story, one.text))
  for at, a in names {
    expect world.event(a) == expected.event(a)
    first = expected.event(a) else continue
    for b in names[..at] {
      second = expected.event(b) else continue
      expect world.ask(a, b, will_show_reasons: false).remaining == expected.between(first, second)
    }
  }
}
