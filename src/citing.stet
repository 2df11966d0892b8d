// Finds the statements behind a contradiction, and has them checked.
import parallel
import ./change { Change }
import ./fact { Fact, Inference }
import ./ledger { Ledger }
import ./nearby { Mentions }
import ./refutation
import ./shelf { Shelf }
import ./shortening
import ./step_log
import ./step_log { Guide, Log }
import ./timeline { Timeline, is_impossible }
import ./trace
import ./trace { Derivation }

// Facts that led to a contradiction, the changes by which they did, and how many steps and facts
// the world had then. It can be cited after the world has gone on.
pub data Rejection { proposed: List<Fact>, changes: List<Change>, time: Size, fact_count: Size }

fn Rejection.traced(self, shelf: Shelf) -> Derivation {
  trace.behind(@changes, @time, (a, b) => shelf.steps_between(a, b, @time))
}

// Returns the offsets of statements that bear a rejection out, without looking for fewer.
pub fn cite_roughly(shelf: Shelf, ledger: Ledger, rejection: Rejection) -> List<Size> {
  claim if succeeds {
    is_impossible(ledger.facts_of_each(result) + rejection.proposed)
  }

  claim if succeeds {
    every timeline: Timeline {
      not (ledger.is_true_in(timeline) and timeline.satisfies(rejection.proposed))
    }
  }

  traced = rejection.traced(shelf)
  offsets = ledger.offsets_of(traced.positions.filter(at => at < rejection.fact_count))
  insist(ledger, offsets, rejection.proposed, traced.inferences)
  offsets
}

// Each list of statements can't be true together with what its rejection proposed, whatever else
// is.
pub spec fn refutes_each(ledger: Ledger, cited: [List<Size>], rejections: [Rejection]) -> Bool {
  cited.size == rejections.size and every at in 0..cited.size {
    is_impossible(ledger.facts_of_each(cited[at]) + rejections[at].proposed)
  }
}

// Returns the offsets of the statements to cite for each rejection.
pub fn cite_each(shelf: Shelf, ledger: Ledger, rejections: [Rejection]) -> List<List<Size>> {
  claim if succeeds { refutes_each(ledger, result, rejections) }

  traces = if rejections.size >= many_rejections and shelf.is_loaded() {
    trace_many(shelf.logs(), rejections)
  } else {
    rejections.map(rejection => rejection.traced(shelf))
  }

  // Only the search for a shorter citation needs these.
  mentions = if traces.any(traced => traced.positions.size > shortening.short_enough + 1) {
    Mentions(shelf.totals.event_count, ledger)
  } else {
    Mentions(0, Ledger())
  }

  parallel.filled_by(rejections.size, at => {
    rejection = rejections[at]
    citation =
      shortening.cite(ledger, mentions, rejection.fact_count, rejection.proposed, traces[at])
    insist(ledger, citation.offsets, rejection.proposed, citation.inferences)
    citation.offsets
  })
}

// For this many, it pays to read each log once beforehand, and to use every core.
const many_rejections = 16

fn trace_many(logs: [List<u8>], rejections: [Rejection]) -> List<Derivation> {
  guides = parallel.map(logs, log => Guide(log, logs.size))
  parallel.map(rejections, rejection => {
    trace.behind(rejection.changes, rejection.time, (a, b) => {
      if max(a, b) >= logs.size { return [] }  // Only the rejected statement names it.
      log_of_a = Log { owner: a, bytes: logs[a], guide: guides[a] }
      step_log.steps_between(
        log_of_a,
        Log { owner: b, bytes: logs[b], guide: guides[b] },
        rejection.time,
      )
    })
  })
}

// Nothing proves the search, so no author is blamed until the conflict has been worked out afresh.
fn insist(ledger: Ledger, offsets: [Size], proposed: [Fact], inferences: [Inference]) {
  claim is_impossible(ledger.facts_of_each(offsets) + proposed)

  if not refutation.refutes(ledger.facts_of_each(offsets) + proposed, inferences) {
    panic("the cited statements should conflict on their own")
  }
}
