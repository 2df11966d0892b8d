// Why the outcomes of many drafts add up to what a world then has.
part of world

proof fn one_more_outcome(
  first: World,
  was: World,
  now: World,
  drafts: [Draft],
  outcomes: [Outcome],
  outcome: Outcome,
) {
  require outcomes.size < drafts.size, was.comes_of(first, drafts, outcomes)
  require now.is_after(was, drafts[outcomes.size], outcome)
  claim now.comes_of(first, drafts, outcomes + [outcome])
}
