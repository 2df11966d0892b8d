// Why a record reads the same wherever it is, and strikes add up.
part of ledger

proof fn record_moves(part: [u8], whole: [u8], offset: Int, start: Int) {
  require appears_at(whole, part, offset), 0 <= start, start + record_size <= part.size
  claim record_at(whole, offset + start) == record_at(part, start)

  prove every k in start..start + record_size { whole[offset + k] == part[k] }
}

pub proof fn records_join(earlier: [u8], later: [u8]) {
  claim if has_whole_records(earlier) {
    records_in(earlier + later) == records_in(earlier) + records_in(later)
  }

  if not has_whole_records(earlier) { return }
  both = earlier + later
  count = earlier.size / record_size
  unfold records_in(both)
  unfold records_in(earlier)
  unfold records_in(later)
  prove every at in 0..count { records_in(both)[at] == records_in(earlier)[at] } by {
    record_moves(earlier, both, 0, at * record_size)
  }

  prove every at in count..both.size / record_size {
    records_in(both)[at] == records_in(later)[at - count]
  } by {
    record_moves(later, both, earlier.size, (at - count) * record_size)
  }
}

pub proof fn one_more_struck(records: [Record], owners: [Int], owner: Int) {
  claim struck_out(struck_out(records, owners), [owner]) == struck_out(records, owners + [owner])
}
