// Why a record reads the same wherever it is, and strikes add up.
part of ledger

pub proof fn records_join(earlier: [u8], later: [u8]) {
  claim if has_whole_records(earlier) {
    records_in(earlier + later) == records_in(earlier) + records_in(later)
  }
}

pub proof fn one_more_struck(records: [Record], offsets: [Int], offset: Int) {
  claim struck_out(struck_out(records, offsets), [offset])
    == struck_out(records, offsets + [offset])
}
