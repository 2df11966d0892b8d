// Why an entry reads the same whatever is added after it.
part of entry

pub proof fn sizes_move(part: [u8], whole: [u8], offset: Int, at: Int) {
  require appears_at(whole, part, offset), at >= 0
  claim if at + sizes_at(part, at).size <= part.size {
    sizes_at(whole, offset + at) == sizes_at(part, at)
  }

  varint.numbers_move(part, whole, offset)
}

pub proof fn wording_stays(entries: [u8], longer: [u8], offset: Int) {
  require entries.is_prefix_of(longer)
  decreases offset
  claim if wording_at(entries, offset) is some(wording) { wording_at(longer, offset) == wording }

  if offset >= 0 {
    sizes_move(entries, longer, 0, offset)
    distance = sizes_at(entries, offset).distance
    if 0 < distance <= offset { wording_stays(entries, longer, offset - distance) }
  }
}
