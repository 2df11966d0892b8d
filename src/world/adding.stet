// Offers proposals to a world, and says what came of each.
part of world

pub type Outcome =
  | accepted(number: Int, new_events: List<Text>)
  | repeated(number: Int)
  | rejected(cited: List<Statement>)  // None is cited if the proposal contradicts itself.

// An outcome as it's first known, before anything has been cited.
type Verdict = accepted(number: Int, new_events: List<Text>) | repeated(number: Int) | rejected

spec fn Outcome.verdict(self) -> Verdict {
  match self {
    :accepted(number, new_events) => :accepted(number, new_events)
    :repeated(number) => :repeated(number)
    :rejected(_) => :rejected
  }
}

spec fn verdicts_of(outcomes: [Outcome]) -> [Verdict] { outcomes.map(outcome => outcome.verdict()) }

// For more proposals than this, it's quicker to read the whole world than to look things up in its
// file.
const few_proposals = 4

// Rejections are cited together, but before they hold more changes than this between them.
const most_waiting_changes = 1 << 20

// Offers each proposal in turn, and tells `visit` its position and what came of it, in the same
// order. For the claims, it also returns the outcomes.
pub fn World.add_each(
  edit self,
  proposals: [Proposal],
  visit: fn(Size, Outcome),
  most_waiting: Size = most_waiting_changes,
) -> ProofOnly<List<Outcome>> {
  // No course of events bears out both a rejected proposal and the statements cited against it.
  claim before tell(at, outcome, _) {
    at < proposals.size
      and if outcome is :rejected(cited) {
        every course: CourseOfEvents {
          not (bears_out_all(course, cited) and course.bears_out(proposals[at].text))
        }
      }
  }

  // Each proposal's outcome is told once, in order.
  claim before tell(at, _, _) { at == tell.calls.size }
  claim if succeeds {
    tell.calls.size == proposals.size and result.size == proposals.size
  }

  claim if succeeds {
    every tell(at, outcome, _) returned _ { at < result.size and result[at] == outcome }
  }

  claim if succeeds { @shelf.has_file_of(old @shelf) }
  claim if succeeds and (old self).is_sound() {
    @is_sound() and @comes_of(old self, proposals, result)
  }

  if proposals.size > few_proposals { @load_for(proposals) }
  var done = 0, told: ProofOnly<List<Outcome>> = proof_only([])
  while done < proposals.size {
    invariant tell.calls.size == done and done <= proposals.size and told.size == done
    invariant if (old self).is_sound() { @is_sound() and @comes_of(old self, proposals, told) }

    spec before = self
    batch = @offer_batch(proposals[done..], most_waiting)
    spec verdicts = verdicts_of(told) + batch.verdicts
    proof if (old self).is_sound() {
      verdicts_join(old self, before, self, proposals, verdicts_of(told), batch.verdicts)
    }

    // Citing doesn't need the grid, so after the last batch its memory can go.
    if @index is not none and done + batch.verdicts.size == proposals.size { @put_away() }
    citations = @cite(batch.rejections)
    var cited_count = 0
    spec start = done
    for count, verdict in batch.verdicts {
      invariant tell.calls.size == done and done == start + count and told.size == done
      invariant verdicts_of(told) == verdicts[..done]
      invariant if (old self).is_sound() { @has_all_cited_in(told) }

      outcome: Outcome = match verdict {
        :accepted(number, new_events) => :accepted(number, new_events)
        :repeated(number) => :repeated(number)
        :rejected => {
          (offsets, rejection) = (citations[cited_count], batch.rejections[cited_count])
          cited_count += 1
          :rejected(@testify_against(proposals[done].text, rejection.proposed, offsets))
        }
      }

      tell(done, outcome, visit)
      told = proof_only(told + [outcome])
      done += 1
    }
  }

  told
}

pub fn World.add(edit self, proposal: Proposal) -> Outcome {
  claim if succeeds { @is_steady() == (old self).is_steady() }
  claim if succeeds and (old self).is_sound() {
    @is_sound() and @comes_of(old self, [proposal], [result])
  }

  var told: Outcome? = none
  _outcomes = @add_each([proposal], (_, outcome) => { told = outcome })
  outcome = told else panic("each proposal's outcome is told")
  prove _outcomes == [outcome]
  outcome
}

// Claims can name this call, as they can't one of `visit` itself.
fn tell(at: Size, outcome: Outcome, visit: fn(Size, Outcome)) { visit(at, outcome) }

// Reads all of the world, and readies its grid for as many new events as the proposals could bring.
fn World.load_for(edit self, proposals: [Proposal]) {
  claim if succeeds { @keeps(old self) }

  @load()
  var names = Set<Str>()
  for proposal in proposals {
    names.add(proposal.sentence.subject)
    for clause in proposal.sentence.clauses { names.add(clause.object) }
  }

  @narrower.plan_for(@shelf.totals.event_count + names.size)
}

// The verdicts on some proposals, and what's needed to cite against each that was rejected.
data Batch { verdicts: List<Verdict>, rejections: List<Rejection> }

// Offers the proposals in turn, and stops early if their rejections hold too many changes.
fn World.offer_batch(edit self, proposals: [Proposal], most_waiting: Size) -> Batch {
  claim if succeeds {
    result.verdicts.size <= proposals.size and @shelf.has_file_of(old @shelf)
  }

  claim if succeeds and (old self).is_sound() {
    @is_sound() and @follows_from(old self, proposals, result.verdicts)
  }

  var verdicts = List<Verdict>(), rejections = List<Rejection>(), change_count = 0
  for at, proposal in proposals {
    invariant verdicts.size == at and @shelf.has_file_of(old @shelf)
    invariant if (old self).is_sound() {
      @is_sound() and @follows_from(old self, proposals, verdicts)
    }

    spec before = self
    verdict = @offer(proposal, edit rejections)
    proof if (old self).is_sound() {
      one_more_verdict(old self, before, self, proposals, verdicts, verdict)
    }

    if verdict is :rejected { change_count += rejections[rejections.size - 1].changes.size }
    verdicts.push(verdict)
    if change_count > most_waiting { break }
  }

  Batch { verdicts, rejections }
}

// The world is what became of `earlier` when the first proposals had these outcomes.
pub spec fn World.comes_of(
  self,
  earlier: World,
  proposals: [Proposal],
  outcomes: [Outcome],
) -> Bool {
  @follows_from(earlier, proposals, verdicts_of(outcomes)) and @has_all_cited_in(outcomes)
}

spec fn World.follows_from(
  self,
  earlier: World,
  proposals: [Proposal],
  verdicts: [Verdict],
) -> Bool {
  opaque
  (was, now) = (earlier.register(), @register())
  verdicts.size <= proposals.size
    // It has the earlier statements and the accepted proposals, and nothing else.
    and (every wording: Wording {
      now.has(wording)
        == (was.has(wording) or any at, verdict in verdicts {
          verdict is :accepted(number, _) and wording == wording_of(proposals[at], number)
        })
    })
    and now.next_number == was.next_number + verdicts.count(verdict => verdict is :accepted(_, _))
    and every at, verdict in verdicts {
      match verdict {
        :accepted(number, _) => was.next_number <= number < now.next_number
        :repeated(number) => now.has(wording_of(proposals[at], number))
        :rejected => true
      }
    }
}

spec fn World.has_all_cited_in(self, outcomes: [Outcome]) -> Bool {
  every outcome in outcomes {
    if outcome is :rejected(cited) {
      every statement in cited { @has(statement) }
    }
  }
}

pub spec fn wording_of(proposal: Proposal, number: Int) -> Wording {
  Wording { number, story: proposal.story, text: proposal.text }
}

// If the proposal is rejected, this leaves the citing to its caller, and adds what that needs to
// `rejections`.
fn World.offer(edit self, proposal: Proposal, edit rejections: List<Rejection>) -> Verdict {
  // A statement that isn't accepted changes nothing that's saved, nor how anything is looked up.
  claim if succeeds { result is :accepted(_, _) or @is_as(old self) }
  claim if succeeds { @shelf.has_file_of(old @shelf) }
  claim if succeeds and (old self).is_sound() {
    @is_sound() and @is_after(old self, proposal, result)
  }

  Reading { facts, new_keys, new_names } = @read(proposal.sentence)
  if new_keys.is_empty() and @number_of(proposal, facts[0]) is some(number) {
    return :repeated(number)
  }

  number = @next_number()
  if @add_as(number, proposal.story, proposal.text, facts, new_keys) is some(rejection) {
    rejections.push(rejection)
    return :rejected
  }

  :accepted(number, new_names)
}

spec fn World.is_after(self, earlier: World, proposal: Proposal, verdict: Verdict) -> Bool {
  (was, now) = (earlier.register(), @register())
  match verdict {
    :accepted(number, _) => {
      number == was.next_number
        and now.next_number == number + 1
        and now.adds(was, wording_of(proposal, number))
    }
    :repeated(number) => now == was and now.has(wording_of(proposal, number))
    :rejected => now == was
  }
}

// Returns the number of the statement that the same story has made in the same words.
fn World.number_of(edit self, proposal: Proposal, first_fact: Fact) -> Int? {
  claim if succeeds { @keeps(old self) and @is_as(old self) }
  claim if succeeds and (old self).is_sound() and result is some(number) {
    @register().has(wording_of(proposal, number))
  }

  var candidates = List<Size>()
  if @index is some(index) {
    var hash = hash_of(proposal.story, proposal.text)
    while index.offsets.get(hash) is some(offset) {
      candidates.push(offset)
      hash +%= 1
    }
  } else {
    @load_ledger()
    for at in 0..@ledger.size() {
      if @ledger.fact(at) == first_fact { candidates.push(@ledger.offset(at)) }
    }
  }

  for statement in @quote(candidates) {
    if statement.story == proposal.story and statement.text == proposal.text {
      return statement.number
    }
  }

  none
}
