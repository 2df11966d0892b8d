// Answers how two events may relate.
part of world

pub data UnknownEvent { name: Text }

// The ways in which one event may still relate to another, and statements that exclude the rest.
pub data Answer { remaining: Mask, reasons: List<Statement> }

// It takes longer to find reasons that are few enough to be shown.
pub fn World.ask(edit self, first: Str, second: Str, will_show_reasons: Bool) -> Answer {
  // A relation is ruled out only when the reasons, as they're worded, exclude it on their own.
  claim every course: CourseOfEvents {
    if succeeds and bears_out_all(course, result.reasons) {
      course.fits(Assertion.of(first, second, result.remaining))
    }
  }

  // The reasons are statements that the world has.
  claim if succeeds and (old self).is_sound() {
    every reason in result.reasons { @has(reason) }
  }

  claim if succeeds { @keeps(old self) }
  claim never uses files except [files.read]

  a = @event(first) else fail UnknownEvent { name: first }
  b = @event(second) else fail UnknownEvent { name: second }
  remaining = @cell(a, b)
  denial = @denial(a, b, remaining)
  @load_ledger()
  offsets = if will_show_reasons {
    citing.cite_each(@shelf, @ledger, [denial])[0]
  } else {
    citing.cite_roughly(@shelf, @ledger, denial)
  }

  otherwise = Assertion.of(first, second, anything & ~remaining)
  Answer { remaining, reasons: @testify(offsets, denial.proposed, [otherwise]) }
}

// The rejection of a statement that two events relate in none of the ways that remain.
fn World.denial(self, first: Event, second: Event, remaining: Mask) -> Rejection {
  fact = Fact { first, second, allowed: anything & ~remaining }
  @rejection([fact], [Change.of(fact, @shelf.totals.fact_count, remaining)])
}
