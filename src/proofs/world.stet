// Why the outcomes of many drafts add up to what a world then has.
part of world

proof fn one_more_outcome(
  first: World,
  was: World,
  now: World,
  drafts: [Draft],
  outcomes: [Outcome],
  outcome: Outcome,
) {
  require outcomes.size < drafts.size, was.comes_of(first, drafts, outcomes)
  require now.is_after(was, drafts[outcomes.size], outcome)
  claim now.comes_of(first, drafts, outcomes + [outcome])

  unfold was.comes_of(first, drafts, outcomes)
  unfold now.comes_of(first, drafts, outcomes + [outcome])
  prove (outcomes + [outcome])[outcomes.size] == outcome
  prove every at, earlier in outcomes { (outcomes + [outcome])[at] == earlier }
}

proof fn with_citation(
  first: World,
  now: World,
  drafts: [Draft],
  outcomes: [Outcome],
  at: Int,
  whole: Outcome,
) {
  require 0 <= at < outcomes.size,
    outcomes[at] is :rejected(_),
    now.comes_of(first, drafts, outcomes)
  require whole is :rejected(cited) and every statement in cited { now.has(statement) }
  claim now.comes_of(first, drafts, outcomes.with_item_at(at, whole))

  unfold now.comes_of(first, drafts, outcomes)
  unfold now.comes_of(first, drafts, outcomes.with_item_at(at, whole))
  prove every other, earlier in outcomes {
    other == at or outcomes.with_item_at(at, whole)[other] == earlier
  }
}
