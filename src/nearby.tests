import random
import ./model/shortening as model
import ./plain

test "the nearest facts are the model's, whatever facts come later" (seed: u64) {
  var rng = random.new(seed)
  timeline = plain.random_timeline(edit rng, 30, 30)
  facts = List.filled_by(60, _ => plain.true_fact(edit rng, timeline[..28]))
  proposed = List.filled_by(1 + rng.below(2), _ => plain.true_fact(edit rng, timeline))
  fact_count = rng.below(facts.size)
  var ledger = Ledger()
  for offset, fact in facts { ledger.push(offset, [fact]) }
  mentions = Mentions(28, ledger)
  var nearby = Nearby(mentions, fact_count, proposed)
  for event_count in [3, 8, 20, 40] {
    expect nearby.facts_among(mentions, ledger, event_count)
      == model.facts_near(facts[..fact_count], proposed, event_count)
  }
}
