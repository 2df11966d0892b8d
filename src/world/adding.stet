// Offers proposals to a world, and says what came of each.
part of world

pub type Outcome =
  | accepted(number: Int, new_events: List<Text>)
  | repeated(number: Int)
  | rejected(cited: List<Statement>)

// For more proposals than this, it's quicker to read the whole world than to look things up in its
// file.
const few_proposals = 4

// Rejections are cited together, but before they hold more changes than this between them.
const most_waiting_changes = 1 << 20

// Offers each proposal in turn, and tells `visit` its position and what came of it, in the same
// order. For the claims, it also returns the outcomes.
pub fn World.add_each(
  edit self,
  proposals: [Proposal],
  visit: fn(Size, Outcome),
  most_waiting: Size = most_waiting_changes,
) -> ProofOnly<List<Outcome>> {
  // No course of events bears out both a rejected proposal and the statements cited against it.
  claim before tell(at, outcome, _) {
    at < proposals.size
      and if outcome is :rejected(cited) {
        every course: CourseOfEvents {
          not (bears_out_all(course, cited) and course.bears_out(proposals[at].text))
        }
      }
  }

  // Each proposal's outcome is told once, in order.
  claim before tell(at, _, _) { at == tell.calls.size }
  claim if succeeds {
    tell.calls.size == proposals.size and result.size == proposals.size
  }

  claim if succeeds {
    every tell(at, outcome, _) returned _ { at < result.size and result[at] == outcome }
  }

  claim if succeeds { @shelf.has_file_of(old @shelf) }
  claim if succeeds and (old self).is_sound() {
    @is_sound() and @comes_of(old self, proposals, result)
  }

  if proposals.size > few_proposals {
    @load()
    var names = Set<Str>()
    for proposal in proposals {
      names.add(proposal.sentence.subject)
      for clause in proposal.sentence.clauses { names.add(clause.object) }
    }

    @narrower.plan_for(@shelf.totals.event_count + names.size)
  }

  var done = 0, told: ProofOnly<List<Outcome>> = proof_only([])
  while done < proposals.size {
    invariant tell.calls.size == done and done <= proposals.size and told.size == done
    invariant if (old self).is_sound() { @is_sound() and @comes_of(old self, proposals, told) }

    var outcomes = List<Outcome>(), waiting = List<Rejection>(), change_count = 0
    for offered, proposal in proposals[done..] {
      invariant outcomes.size == offered and @shelf.has_file_of(old @shelf)
      invariant if (old self).is_sound() {
        @is_sound() and @comes_of(old self, proposals, told + outcomes)
      }

      spec before = self
      outcome = @offer(proposal, edit waiting)
      proof if (old self).is_sound() {
        one_more_outcome(old self, before, self, proposals, told + outcomes, outcome)
      }

      prove told + outcomes + [outcome] == told + (outcomes + [outcome])
      if outcome is :rejected(_) { change_count += waiting[waiting.size - 1].changes.size }
      outcomes.push(outcome)
      if change_count > most_waiting { break }
    }

    if @index is not none and done + outcomes.size == proposals.size { @put_away() }
    citations = @cite(waiting)
    var cited_count = 0
    spec start = done
    for count, outcome in outcomes {
      invariant tell.calls.size == done and done == start + count and told.size == done
      invariant if (old self).is_sound() {
        @comes_of(old self, proposals, told + outcomes[count..])
      }

      var whole = outcome
      if outcome is :rejected(_) {
        asserted = assertions_in(proposals[done].text) else panic("it has been read before")
        whole = :rejected(@testify(citations[cited_count], waiting[cited_count].proposed, asserted))
        cited_count += 1
      }

      prove told + [whole] + outcomes[count + 1..]
        == (told + outcomes[count..]).with_item_at(done, whole)
      tell(done, whole, visit)
      told = proof_only(told + [whole])
      done += 1
    }
  }

  told
}

// The world is what became of `earlier` when the first proposals had these outcomes.
pub spec fn World.comes_of(
  self,
  earlier: World,
  proposals: [Proposal],
  outcomes: [Outcome],
) -> Bool {
  opaque
  (was, now) = (earlier.register(), @register())
  outcomes.size <= proposals.size
    // It has the earlier statements and the accepted proposals, and nothing else.
    and (every wording: Wording {
      now.has(wording)
        == (was.has(wording) or any at, outcome in outcomes {
          outcome is :accepted(number, _) and wording == wording_of(proposals[at], number)
        })
    })
    and now.next_number == was.next_number + outcomes.count(outcome => outcome is :accepted(_, _))
    and every at, outcome in outcomes {
      match outcome {
        :accepted(number, _) => was.next_number <= number < now.next_number
        :repeated(number) => now.has(wording_of(proposals[at], number))
        :rejected(cited) => every statement in cited { @has(statement) }
      }
    }
}

pub spec fn wording_of(proposal: Proposal, number: Int) -> Wording {
  Wording { number, story: proposal.story, text: proposal.text }
}

// Claims can name this call, as they can't one of `visit` itself.
fn tell(at: Size, outcome: Outcome, visit: fn(Size, Outcome)) { visit(at, outcome) }

// If the proposal is rejected, this leaves the citing to its caller, and adds what that needs to
// `waiting`.
fn World.offer(edit self, proposal: Proposal, edit waiting: List<Rejection>) -> Outcome {
  // A statement that isn't accepted changes nothing that's saved, nor how anything is looked up.
  claim if succeeds { result is :accepted(_, _) or @is_as(old self) }
  claim if succeeds { @shelf.has_file_of(old @shelf) }
  claim if succeeds and (old self).is_sound() {
    @is_sound() and @is_after(old self, proposal, result)
  }

  Reading { facts, new_keys, new_names } = @read(proposal.sentence)
  if new_keys.is_empty() and @number_of(proposal, facts[0]) is some(number) {
    return :repeated(number)
  }

  number = @next_number()
  if @add_as(number, proposal.story, proposal.text, facts, new_keys) is some(rejection) {
    waiting.push(rejection)
    return :rejected([])
  }

  :accepted(number, new_names)
}

spec fn World.is_after(self, earlier: World, proposal: Proposal, outcome: Outcome) -> Bool {
  (was, now) = (earlier.register(), @register())
  match outcome {
    :accepted(number, _) => {
      number == was.next_number
        and now.next_number == number + 1
        and now.adds(was, wording_of(proposal, number))
    }
    :repeated(number) => now == was and now.has(wording_of(proposal, number))
    :rejected(cited) => now == was and cited.is_empty()
  }
}

// Returns the number of the statement that the same story has made in the same words.
fn World.number_of(edit self, proposal: Proposal, first_fact: Fact) -> Int? {
  claim if succeeds { @keeps(old self) and @is_as(old self) }
  claim if succeeds and (old self).is_sound() and result is some(number) {
    @register().has(wording_of(proposal, number))
  }

  var candidates = List<Size>()
  if @index is some(index) {
    var hash = hash_of(proposal.story, proposal.text)
    while index.offsets.get(hash) is some(offset) {
      candidates.push(offset)
      hash +%= 1
    }
  } else {
    @load_ledger()
    for at in 0..@ledger.size() {
      if @ledger.fact(at) == first_fact { candidates.push(@ledger.offset(at)) }
    }
  }

  for statement in @quote(candidates) {
    if statement.story == proposal.story and statement.text == proposal.text {
      return statement.number
    }
  }

  none
}
