// The facts of a world's statements, in the order that they were accepted. A fact's position is its
// index here. Each fact has its statement's offset (see entry), and later statements have higher
// ones.
part proofs/ledger

import ./fact { Fact }
import ./relations { anything, nothing }
import ./timeline { Timeline }

// It's kept as it's saved, so that it needn't be decoded: two events, and then a word with the
// mask in its low 13 bits and the offset above them.
pub type Ledger { pub readonly bytes: List<u8> = [] }

pub const record_size = 16

pub spec data Record { offset: Int, fact: Fact }

pub spec fn records_in(bytes: [u8]) -> [Record] {
  opaque

  claim result.size == bytes.size / record_size

  range_list(0, bytes.size / record_size).map(at => record_at(bytes, at * record_size))
}

spec fn record_at(bytes: [u8], start: Int) -> Record {
  require 0 <= start, start + record_size <= bytes.size

  word = bytes.load_le64(start + 8)
  (first, second) = (bytes.load_le32(start), bytes.load_le32(start + 4))
  Record {
    offset: Int(word >> 13),
    fact: Fact { first, second, allowed: u16.wrap(word) & anything },
  }
}

pub spec fn Ledger.records(self) -> [Record] { records_in(@bytes) }

pub spec fn has_whole_records(bytes: [u8]) -> Bool { bytes.size % record_size == 0 }

pub spec fn is_in_order(records: [Record]) -> Bool {
  every later in 0..records.size, earlier in 0..later {
    records[earlier].offset <= records[later].offset
  }
}

// The statement has facts that haven't been struck out.
pub spec fn is_live(records: [Record], offset: Int) -> Bool {
  any record in records { record.offset == offset and not is_struck(record.fact) }
}

pub spec fn records_for(offset: Int, facts: [Fact]) -> [Record] {
  facts.map(fact => Record { offset, fact })
}

pub spec fn Record.struck(self) -> Record {
  Record { ..self, fact: Fact { ..@fact, allowed: nothing } }
}

pub spec fn struck_out(records: [Record], offsets: [Int]) -> [Record] {
  records.map(record => if offsets.has(record.offset) { record.struck() } else { record })
}

pub fn Ledger.new(take bytes: List<u8> = []) -> Ledger { Ledger { bytes } }

pub fn put(edit bytes: List<u8>, offset: Size, facts: [Fact]) {
  claim (old bytes).is_prefix_of(bytes) and bytes.size == old bytes.size + record_size * facts.size
  claim records_in(bytes[old bytes.size..]) == records_for(offset, facts)

  for at, fact in facts {
    invariant (old bytes).is_prefix_of(bytes) and bytes.size == old bytes.size + record_size * at
    invariant records_in(bytes[old bytes.size..]) == records_for(offset, facts[..at])

    put_one(edit bytes, offset, fact)
  }
}

inline fn put_one(edit bytes: List<u8>, offset: Size, fact: Fact) {
  claim (old bytes).is_prefix_of(bytes) and bytes.size == old bytes.size + record_size
  claim records_in(bytes[old bytes.size..]) == [Record { offset, fact }]

  bytes.put_le32(fact.first)
  bytes.put_le32(fact.second)
  bytes.put_le64(u64(fact.allowed) | (u64(offset) << 13))
}

pub fn Ledger.push(edit self, offset: Size, facts: [Fact]) {
  claim if has_whole_records(old @bytes) {
    has_whole_records(@bytes) and @records() == (old self).records() + records_for(offset, facts)
  }

  put(edit @bytes, offset, facts)
}

pub fn Ledger.size(self) -> Size { @bytes.size / record_size }

pub inline fn Ledger.fact(self, at: Size) -> Fact {
  claim at < @size() and result == @records()[at].fact

  record = @bytes.chunk(at, record_size)
  Fact {
    first: record.load_le32(0),
    second: record.load_le32(4),
    allowed: u16.wrap(record.load_le64(8)) & anything,
  }
}

pub inline fn Ledger.offset(self, at: Size) -> Size {
  claim at < @size() and result == @records()[at].offset

  Size(@bytes.load_le64(at * record_size + 8) >> 13)
}

// Returns the positions of a statement's first fact, and of the one after its last.
fn Ledger.range_of(self, offset: Size) -> (Size, Size) {
  claim result.0 <= result.1 <= @size()
  claim every at in result.0..result.1 { @records()[at].offset == offset }
  claim if is_in_order(@records()) {
    every at, record in @records() {
      (at < result.0) == (record.offset < offset) and (at < result.1) == (record.offset <= offset)
    }
  }

  var start: Size = 0, high = @size()
  while start < high {
    invariant start == 0 or @records()[start - 1].offset < offset
    invariant high == @size() or @records()[high].offset >= offset

    middle = (start + high) / 2
    if @offset(middle) < offset { start = middle + 1 } else { high = middle }
  }

  var end = start
  while end < @size() and @offset(end) == offset { end += 1 }

  (start, end)
}

pub fn Ledger.facts_of(self, offset: Size) -> List<Fact> {
  claim if is_in_order(@records()) and is_live(@records(), offset) {
    any fact in result { not is_struck(fact) }
  }

  (start, end) = @range_of(offset)
  facts = List.filled_by(end - start, at => @fact(start + at))
  facts
}

// Returns true if the statement is here, and hasn't been struck out.
pub fn Ledger.has(self, offset: Size) -> Bool {
  claim if result { is_live(@records(), offset) }
  claim if is_in_order(@records()) and is_live(@records(), offset) { result }

  (start, end) = @range_of(offset)
  any at in start..end { not is_struck(@fact(at)) }
}

// The timeline satisfies every fact that hasn't been struck out.
pub spec fn Ledger.is_true_in(self, timeline: Timeline) -> Bool {
  every at in 0..@size() {
    is_struck(@fact(at)) or timeline.fits(@fact(at).first, @fact(at).second, @fact(at).allowed)
  }
}

// Returns the facts of some statements. One that has been struck out has none.
pub fn Ledger.facts_of_each(self, offsets: [Size]) -> List<Fact> {
  claim every timeline: Timeline {
    if @is_true_in(timeline) { timeline.satisfies(result) }
  }

  var facts = List<Fact>()
  for offset in offsets {
    invariant every timeline: Timeline {
      if @is_true_in(timeline) { timeline.satisfies(facts) }
    }

    (start, end) = @range_of(offset)
    for at in start..end {
      if not is_struck(@fact(at)) { facts.push(@fact(at)) }
    }
  }

  facts
}

pub fn Ledger.offset_after(self, offset: Size) -> Size? {
  end = @range_of(offset).1
  if end < @size() { @offset(end) } else { none }
}

// Returns the offsets of the statements that the facts at these positions belong to, in order.
pub fn Ledger.offsets_of(self, positions: [Size]) -> List<Size> {
  var offsets = positions.map(at => @offset(at)).sorted()
  offsets.dedup()
  offsets
}

// Removes and returns the facts of this statement and the later ones.
pub fn Ledger.split_off(edit self, offset: Size) -> Ledger {
  claim (old self).records() == @records() + result.records() and has_whole_records(@bytes)
  claim if is_in_order((old self).records()) {
    (every record in @records() { record.offset < offset })
      and every record in result.records() { record.offset >= offset }
  }

  later = Ledger { bytes: @bytes.split_off(@range_of(offset).0 * record_size) }
  proof records_join(@bytes, later.bytes)
  later
}

// A statement that's struck out keeps its facts' places, but they allow nothing, as no others do.
pub fn is_struck(fact: Fact) -> Bool { fact.allowed == nothing }

pub fn Ledger.strike(edit self, offset: Size) {
  claim @bytes.size == old @bytes.size
  claim if is_in_order((old self).records()) {
    @records() == struck_out((old self).records(), [offset])
  }

  (start, end) = @range_of(offset)
  for at in start..end {
    invariant every other in 0..@size() {
      @records()[other]
        == if start <= other < at {
          (old self).records()[other].struck()
        } else {
          (old self).records()[other]
        }
    }

    @strike_at(at)
  }
}

inline fn Ledger.strike_at(edit self, at: Size) {
  claim @bytes.size == old @bytes.size and at < @size()
  claim every other in 0..@size() {
    @records()[other]
      == if other == at { (old self).records()[at].struck() } else { (old self).records()[other] }
  }

  @bytes.store_le64(at * record_size + 8, u64(@offset(at)) << 13)
  proof unfold records_in(@bytes)
  proof unfold records_in(old @bytes)
}

// Returns the offsets of the statements that haven't been struck out.
pub fn Ledger.live_offsets(self) -> List<Size> {
  claim every offset in result { is_live(@records(), offset) }
  claim every record in @records() { is_struck(record.fact) or result.has(record.offset) }
  claim if is_in_order(@records()) {
    every later in 0..result.size, earlier in 0..later { result[earlier] < result[later] }
  }

  var found = List<Size>()
  for at in 0..@size() {
    invariant if is_in_order(@records()) {
      (every later in 0..found.size, earlier in 0..later { found[earlier] < found[later] })
        and every offset in found { at > 0 and offset <= @records()[at - 1].offset }
    }

    if found.last() != @offset(at) and not is_struck(@fact(at)) { found.push(@offset(at)) }
  }

  found
}
