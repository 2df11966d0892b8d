// Why the outcomes of many proposals add up to what a world then has.
part of world

proof fn one_more_outcome(
  first: World,
  was: World,
  now: World,
  proposals: [Proposal],
  outcomes: [Outcome],
  outcome: Outcome,
) {
  require outcomes.size < proposals.size, was.comes_of(first, proposals, outcomes)
  require now.is_after(was, proposals[outcomes.size], outcome)
  claim now.comes_of(first, proposals, outcomes + [outcome])
}
