// Why the verdicts on many proposals add up to what a world then has.
part of world

proof fn one_more_verdict(
  first: World,
  was: World,
  now: World,
  proposals: [Proposal],
  verdicts: [Verdict],
  verdict: Verdict,
) {
  require verdicts.size < proposals.size, was.follows_from(first, proposals, verdicts)
  require now.is_after(was, proposals[verdicts.size], verdict)
  claim now.follows_from(first, proposals, verdicts + [verdict])
}

proof fn verdicts_join(
  first: World,
  was: World,
  now: World,
  proposals: [Proposal],
  earlier: [Verdict],
  later: [Verdict],
) {
  require earlier.size <= proposals.size, was.follows_from(first, proposals, earlier)
  require now.follows_from(was, proposals[earlier.size..], later)
  claim now.follows_from(first, proposals, earlier + later)
  claim every statement: Statement {
    if was.has(statement) { now.has(statement) }
  }
}
