// Finds the statements behind a contradiction, and checks that their words bear it out.
part of world

fn World.rejection(self, proposed: [Fact], changes: [Change]) -> Rejection {
  Rejection {
    proposed,
    changes,
    time: @shelf.totals.step_count,
    fact_count: @shelf.totals.fact_count,
  }
}

// Returns the offsets of the statements to cite for each.
fn World.cite(edit self, rejections: [Rejection]) -> List<List<Size>> {
  claim if succeeds { citing.refutes_each(@ledger, result, rejections) }
  claim if succeeds { @keeps(old self) }

  if rejections.is_empty() { return [] }
  @load_ledger()
  citing.cite_each(@shelf, @ledger, rejections)
}

spec fn bears_out_all(course: CourseOfEvents, statements: [Statement]) -> Bool {
  every statement in statements { course.bears_out(statement.text) }
}

// Returns the statements at these offsets, whose facts conflict with `proposed`. It panics unless
// their words conflict with `asserted` in the same way.
fn World.testify(
  self,
  offsets: [Size],
  proposed: [Fact],
  asserted: [Assertion],
) -> List<Statement> {
  proved require is_impossible(@ledger.facts_of_each(offsets) + proposed)
  claim every course: CourseOfEvents {
    if succeeds and bears_out_all(course, result) {
      any assertion in asserted { not course.fits(assertion) }
    }
  }

  claim if succeeds and @is_sound() {
    every statement in result { @has(statement) }
  }

  cited = @quote(offsets)
  var said = List<Assertion>()
  for statement in cited {
    invariant every course: CourseOfEvents {
      if bears_out_all(course, cited) {
        every assertion in said { course.fits(assertion) }
      }
    }

    said.append(assertions_in(statement.text) else panic("only statements are saved"))
  }

  if not meaning.restate(said + asserted, @ledger.facts_of_each(offsets) + proposed) {
    panic("the cited statements' words should say what their facts do")
  }

  cited
}

// Like `testify`, against a statement with these words, whose facts are `proposed`.
fn World.testify_against(self, text: Str, proposed: [Fact], offsets: [Size]) -> List<Statement> {
  proved require is_impossible(@ledger.facts_of_each(offsets) + proposed)
  claim every course: CourseOfEvents {
    if succeeds {
      not (bears_out_all(course, result) and course.bears_out(text))
    }
  }

  claim if succeeds and @is_sound() {
    every statement in result { @has(statement) }
  }

  asserted = assertions_in(text) else panic("it has been read before")
  @testify(offsets, proposed, asserted)
}
