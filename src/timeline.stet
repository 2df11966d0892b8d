// What it means for facts to be true. Only claims use this.
import ./fact { Event, Fact }
import ./relations { Mask, Span, has, relation_between }

// One way that history could have gone, with a span for each event.
pub spec data Timeline { spans: List<Span> }

// Events past the end of the list get a span too, so that every timeline covers every event.
pub spec fn Timeline.span(self, event: Event) -> Span {
  if event < @spans.size { @spans[event] } else { Span { start: 0, end: 1 } }
}

// In this timeline, `first` relates to `second` in one of the mask's ways.
pub spec fn Timeline.fits(self, first: Event, second: Event, mask: Mask) -> Bool {
  has(mask, relation_between(@span(first), @span(second)))
}

pub spec fn Timeline.satisfies(self, facts: [Fact]) -> Bool {
  every fact in facts { @fits(fact.first, fact.second, fact.allowed) }
}

// The same history, with these events numbered from 0.
pub spec fn Timeline.of_events(self, events: [Event]) -> Timeline {
  Timeline { spans: events.map(event => @span(event)) }
}

pub spec fn is_impossible(facts: [Fact]) -> Bool {
  every timeline: Timeline { not timeline.satisfies(facts) }
}
