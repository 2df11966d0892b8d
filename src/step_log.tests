import random

// Steps that often follow on from each other, among events that are too many for the small record.
fn random_steps(edit rng: random.Rng, events: [Event]) -> List<Step> {
  var steps = List<Step>(), first = 0, second = 1, via = events[2]
  for _ in 0..400 {
    if rng.below(4) == 0 { first = rng.below(events.size) }
    if rng.below(6) == 0 { via = events[rng.below(events.size)] }
    second = (second + 1 + rng.below(2)) % events.size
    if first == second { continue }
    allowed = if rng.below(8) == 0 { u16(rng.below(8192)) } else { common_masks.all[rng.below(8)] }

    cause: Cause = if rng.below(20) == 0 { :fact(via) } else { :via(via) }
    steps.push(Step { first: events[first], second: events[second], allowed, cause })
  }

  steps
}

fn change_for(step: Step) -> Change {
  Step { first, second, allowed, cause } = step
  match cause {
    :fact(source) => Change { first, second, source, allowed, packed: by_fact }
    :via(source) => Change { first, second, source, allowed, packed: 0 }
  }
}

test "a cell's steps read back, up to any time, whoever wrote them" (seed: u64) {
  var rng = random.new(seed), logs = List.filled(4200, List<u8>()), writer = Writer()
  var written = List<TimedStep>(), time = 0
  events: List<Event> = [0, 1, 17, 34, 66, 99, 4095, 4096, 4100]
  for steps in random_steps(edit rng, events).chunks(40) {
    if rng.below(3) == 0 { writer = Writer() }
    time += [0, 0, 60, 500, 1 << 33][rng.below(5)]
    writer.add(edit logs, steps.map(change_for), time)
    for at, step in steps { written.push(TimedStep { time: time + at, step }) }
    time += steps.size
  }

  end = if rng.below(2) == 0 { time } else { written[rng.below(written.size)].time }
  is_guided = rng.below(2) == 0
  for at, a in events {
    for b in events[at + 1..] {
      guides =
        [a, b].map(event => if is_guided { Guide.of(logs[event], logs.size) } else { Guide {} })
      log_of_a = Log { owner: a, bytes: logs[a], guide: guides[0] }
      expect steps_between(log_of_a, Log { owner: b, bytes: logs[b], guide: guides[1] }, end)
        == written.filter(timed => {
          timed.time < end and [timed.step.first, timed.step.second].sorted() == [a, b]
        })
    }
  }
}
