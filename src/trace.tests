import ./model/network { Network }
import ./narrower { Narrower }
import ./plain { SmallFact, few_events }

test "a contradiction is traced to the model's facts" (given: [SmallFact; 16]) {
  var narrower = Narrower(), network = Network(), trail = List<TimedStep>()
  narrower.make_room(few_events)
  network.make_room(few_events)
  for small in given {
    facts = [small.fact()]
    if narrower.add(facts, network.facts.size) {
      expect network.add(facts)
      for change in narrower.changes {
        trail.push(TimedStep { time: trail.size, step: change.step() })
      }

      continue
    }

    derivation = behind(narrower.changes, trail.size, (a, b) => trail.filter(timed => {
      [timed.step.first, timed.step.second].sorted() == [a, b]
    }))

    expect derivation.positions == network.conflict_with(facts)
  }
}
