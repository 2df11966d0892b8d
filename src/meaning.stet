// What a statement's words say. Authors see words, and not the numbered facts that are saved beside
// them, so whatever has been concluded from the facts is checked against the words here.
import ./fact { Fact }
import ./naming
import ./relations { Mask, Span, has, relation_between }
import ./sentence
import ./timeline { Timeline, is_impossible }

// A fact whose events are given by their `naming.key_for`.
pub data Assertion { first: Text, second: Text, allowed: Mask }

pub fn Assertion.of(first_name: Str, second_name: Str, allowed: Mask) -> Assertion {
  Assertion { first: naming.key_for(first_name), second: naming.key_for(second_name), allowed }
}

// Returns none if the text isn't a statement, even one that only an earlier version would take.
pub fn assertions_in(text: Str) -> List<Assertion>? {
  parsed = sentence.parse(text, is_saved: true) catch _ { return none }
  first = naming.key_for(parsed.subject)
  parsed.clauses.map(clause => {
    Assertion { first, second: naming.key_for(clause.object), allowed: clause.allowed }
  })
}

// One way that things could have gone, with a span for each event's key.
pub spec data CourseOfEvents { spans: SpecMap<Text, Span> }

pub spec fn CourseOfEvents.span(self, key: Text) -> Span {
  @spans.get(key) else Span { start: 0, end: 1 }
}

pub spec fn CourseOfEvents.fits(self, assertion: Assertion) -> Bool {
  has(assertion.allowed, relation_between(@span(assertion.first), @span(assertion.second)))
}

// A text that isn't a statement says nothing, and so can't help to rule anything out.
pub spec fn CourseOfEvents.bears_out(self, text: Str) -> Bool {
  if assertions_in(text) is some(assertions) {
    every assertion in assertions { @fits(assertion) }
  }
}

// Returns true only if the assertions say all that the facts do, whichever events have which keys.
pub fn restate(assertions: [Assertion], facts: [Fact]) -> Bool {
  claim if result and is_impossible(facts) {
    every course: CourseOfEvents {
      any assertion in assertions { not course.fits(assertion) }
    }
  }

  if assertions.size != facts.size { return false }
  var keys = List<Str>()
  for at, fact in facts {
    keys.grow_to(max(fact.first, fact.second) + 1, "")
    (keys[fact.first], keys[fact.second]) = (assertions[at].first, assertions[at].second)
  }

  is_same = every at, fact in facts {
    keys.get(fact.first) == assertions[at].first
      and keys.get(fact.second) == assertions[at].second
      and fact.allowed == assertions[at].allowed
  }

  prove every course: CourseOfEvents {
    if is_same and every assertion in assertions { course.fits(assertion) } {
      Timeline { spans: keys.map(key => course.span(key)) }.satisfies(facts)
    }
  }

  is_same
}
