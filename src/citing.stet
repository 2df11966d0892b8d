// Finds the statements behind a contradiction, and has them checked.
import ./conflict
import ./fact { Fact, Inference }
import ./ledger { Ledger }
import ./change { Change }
import ./nearby { Mentions }
import ./refutation
import ./shelf { Shelf }
import ./trace
import ./trace { Derivation }

// Facts that led to a contradiction, the changes by which they did, and how many steps and facts
// the world had then. It can be cited after the world has gone on.
pub data Rejection { proposed: List<Fact>, changes: List<Change>, time: Size, fact_count: Size }

fn Rejection.traced(self, shelf: Shelf) -> Derivation {
  trace.behind(@changes, @time, (a, b) => shelf.steps_between(a, b, @time))
}

// Panics unless the ledger's facts bear a rejection out.
pub fn check(shelf: Shelf, ledger: Ledger, rejection: Rejection) {
  traced = rejection.traced(shelf)
  owners = ledger.owners_of(traced.positions.filter(at => at < rejection.fact_count))
  insist(ledger, owners, rejection.proposed, traced.inferences)
}

// Returns the positions of the statements to cite for each rejection.
pub fn cite_each(shelf: Shelf, ledger: Ledger, rejections: [Rejection]) -> List<List<Size>> {
  traces = rejections.map(rejection => rejection.traced(shelf))
  mentions = Mentions(shelf.totals.event_count, ledger.facts, _ => true)
  List.filled_by(rejections.size, at => {
    rejection = rejections[at]
    citation = conflict.cite(ledger, mentions, rejection.fact_count, rejection.proposed, traces[at])
    insist(ledger, citation.owners, rejection.proposed, citation.inferences)
    citation.owners
  })
}

// Nothing proves the search, so no author is blamed until the conflict has been worked out afresh.
fn insist(ledger: Ledger, owners: [Size], proposed: [Fact], inferences: [Inference]) {
  cited = owners.flat_map(owner => copy ledger.facts_of(owner))
  if not refutation.refutes(cited + proposed, inferences) {
    panic("the cited statements should conflict on their own")
  }
}
