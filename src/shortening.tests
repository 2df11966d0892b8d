import ./model/shortening as model
import ./plain { SmallFact, few_events }
import ./refutation

test "trimming drops just the statements that the model's does" (
  given: [(SmallFact, SmallFact?); 10],
) {
  var ledger = Ledger(), offsets = List<Size>(), facts = List<Fact>()
  for offset, (first, second) in given {
    var proposed: List<Fact> = [first.fact()]
    if second is some(another) { proposed.push(another.fact()) }
    if derive(facts + proposed) is some(derivation) {
      expect refutation.refutes(facts + proposed, derivation.inferences)
      var trimmed = copy offsets
      inferences = trim(ledger, proposed, edit trimmed) else derivation.inferences
      expect trimmed == model.trim(proposed, offsets, cited => ledger.facts_of(cited))
      expect refutation.refutes(ledger.facts_of_each(trimmed) + proposed, inferences)
    } else {
      expect plain.narrowed(few_events, facts + proposed) is not none
      ledger.push(offset, proposed)
      offsets.push(offset)
      facts.extend(proposed)
    }
  }
}
