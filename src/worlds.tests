// Makes worlds for the tests of revisions and replacements, and compares them with the model's.
import ./model/world as model
import ./saved { Opened }
import ./store
import ./tale { Draft }
import ./world { World }

pub fn opened_with(drafts: [Draft]) -> Opened {
  var world = World.new()
  _ = world.add_each(drafts, (_, _) => {})
  :current(world)
}

pub fn check_saved_world(expected: model.World, names: [Text]) {
  var world = store.read("world").into_world()
  expect world.next_number() == expected.next_number
  expect world.statements().map(one => (one.number, one.story, one.text))
    == expected.statements.map(one => (one.number, one.story, one.text))
  for at, a in names {
    expect world.event(a) == expected.event(a)
    first = expected.event(a) else continue
    for b in names[..at] {
      second = expected.event(b) else continue
      expect world.ask(a, b, will_show_reasons: false).remaining == expected.between(first, second)
    }
  }
}
