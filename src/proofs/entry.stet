// Why an entry reads the same whatever is added after it.
part of entry

pub proof fn sizes_move(part: [u8], whole: [u8], offset: Int, at: Int) {
  require appears_at(whole, part, offset), at >= 0
  claim if at + sizes_at(part, at).size <= part.size {
    sizes_at(whole, offset + at) == sizes_at(part, at)
  }

  varint.numbers_move(part, whole, offset)
}

pub proof fn wording_stays(entries: [u8], longer: [u8], position: Int) {
  require entries.is_prefix_of(longer)
  decreases position
  claim if wording_at(entries, position) is some(wording) {
    wording_at(longer, position) == wording
  }

  if position >= 0 {
    sizes_move(entries, longer, 0, position)
    distance = sizes_at(entries, position).distance
    if 0 < distance <= position { wording_stays(entries, longer, position - distance) }
  }
}
