// The facts of a world's statements, in the order that they were accepted. Each has an owner, which
// is a number for its statement. Later statements have higher ones.
part proofs/ledger

import ./fact { Fact }
import ./relations { anything, nothing }
import ./timeline { Timeline }

// It's kept as it's saved, so that it needn't be decoded: two events, and then a word with the
// mask in its low 13 bits and the owner above them.
pub type Ledger { pub readonly bytes: List<u8> = [] }

pub const record_size = 16

pub spec data Record { owner: Int, fact: Fact }

pub spec fn records_in(bytes: [u8]) -> [Record] {
  opaque

  claim result.size == bytes.size / record_size

  range_list(0, bytes.size / record_size).map(at => record_at(bytes, at * record_size))
}

spec fn record_at(bytes: [u8], start: Int) -> Record {
  require 0 <= start, start + record_size <= bytes.size

  word = bytes.load_le64(start + 8)
  (first, second) = (bytes.load_le32(start), bytes.load_le32(start + 4))
  Record {
    owner: Int(word >> 13),
    fact: Fact { first, second, allowed: u16.wrap(word) & anything },
  }
}

pub spec fn Ledger.records(self) -> [Record] { records_in(@bytes) }

pub spec fn has_whole_records(bytes: [u8]) -> Bool { bytes.size % record_size == 0 }

pub spec fn is_in_order(records: [Record]) -> Bool {
  every later in 0..records.size, earlier in 0..later {
    records[earlier].owner <= records[later].owner
  }
}

// The statement has facts that haven't been struck out.
pub spec fn is_live(records: [Record], owner: Int) -> Bool {
  any record in records { record.owner == owner and not is_struck(record.fact) }
}

pub spec fn owned_by(owner: Int, facts: [Fact]) -> [Record] {
  facts.map(fact => Record { owner, fact })
}

pub spec fn Record.struck(self) -> Record {
  Record { ..self, fact: Fact { ..@fact, allowed: nothing } }
}

pub spec fn struck_out(records: [Record], owners: [Int]) -> [Record] {
  records.map(record => if owners.has(record.owner) { record.struck() } else { record })
}

pub fn Ledger.new(take bytes: List<u8> = []) -> Ledger { Ledger { bytes } }

pub fn put(edit bytes: List<u8>, owner: Size, facts: [Fact]) {
  claim (old bytes).is_prefix_of(bytes) and bytes.size == old bytes.size + record_size * facts.size
  claim records_in(bytes[old bytes.size..]) == owned_by(owner, facts)

  for at, fact in facts {
    invariant (old bytes).is_prefix_of(bytes) and bytes.size == old bytes.size + record_size * at
    invariant records_in(bytes[old bytes.size..]) == owned_by(owner, facts[..at])

    put_one(edit bytes, owner, fact)
  }
}

inline fn put_one(edit bytes: List<u8>, owner: Size, fact: Fact) {
  claim (old bytes).is_prefix_of(bytes) and bytes.size == old bytes.size + record_size
  claim records_in(bytes[old bytes.size..]) == [Record { owner, fact }]

  bytes.put_le32(fact.first)
  bytes.put_le32(fact.second)
  bytes.put_le64(u64(fact.allowed) | (u64(owner) << 13))
}

pub fn Ledger.push(edit self, owner: Size, facts: [Fact]) {
  claim if has_whole_records(old @bytes) {
    has_whole_records(@bytes) and @records() == (old self).records() + owned_by(owner, facts)
  }

  put(edit @bytes, owner, facts)
}

pub fn Ledger.size(self) -> Size { @bytes.size / record_size }

pub inline fn Ledger.fact(self, at: Size) -> Fact {
  claim at < @size() and result == @records()[at].fact

  record = @bytes.chunk(at, record_size)
  Fact {
    first: record.load_le32(0),
    second: record.load_le32(4),
    allowed: u16.wrap(record.load_le64(8)) & anything,
  }
}

pub inline fn Ledger.owner(self, at: Size) -> Size {
  claim at < @size() and result == @records()[at].owner

  Size(@bytes.load_le64(at * record_size + 8) >> 13)
}

// Returns the positions of a statement's first fact, and of the one after its last.
fn Ledger.range_of(self, owner: Size) -> (Size, Size) {
  claim result.0 <= result.1 <= @size()
  claim every at in result.0..result.1 { @records()[at].owner == owner }
  claim if is_in_order(@records()) {
    every at, record in @records() {
      (at < result.0) == (record.owner < owner) and (at < result.1) == (record.owner <= owner)
    }
  }

  var start: Size = 0, high = @size()
  while start < high {
    invariant start == 0 or @records()[start - 1].owner < owner
    invariant high == @size() or @records()[high].owner >= owner

    middle = (start + high) / 2
    if @owner(middle) < owner { start = middle + 1 } else { high = middle }
  }

  var end = start
  while end < @size() and @owner(end) == owner { end += 1 }

  (start, end)
}

pub fn Ledger.facts_of(self, owner: Size) -> List<Fact> {
  claim if is_in_order(@records()) and is_live(@records(), owner) {
    any fact in result { not is_struck(fact) }
  }

  (start, end) = @range_of(owner)
  facts = List.filled_by(end - start, at => @fact(start + at))
  facts
}

// Returns true if the statement is here, and hasn't been struck out.
pub fn Ledger.has(self, owner: Size) -> Bool {
  claim if result { is_live(@records(), owner) }
  claim if is_in_order(@records()) and is_live(@records(), owner) { result }

  (start, end) = @range_of(owner)
  any at in start..end { not is_struck(@fact(at)) }
}

// The timeline satisfies every fact that hasn't been struck out.
pub spec fn Ledger.is_true_in(self, timeline: Timeline) -> Bool {
  every at in 0..@size() {
    is_struck(@fact(at)) or timeline.fits(@fact(at).first, @fact(at).second, @fact(at).allowed)
  }
}

// Returns the facts of some statements. One that has been struck out has none.
pub fn Ledger.facts_of_each(self, owners: [Size]) -> List<Fact> {
  claim every timeline: Timeline {
    if @is_true_in(timeline) { timeline.satisfies(result) }
  }

  var facts = List<Fact>()
  for owner in owners {
    invariant every timeline: Timeline {
      if @is_true_in(timeline) { timeline.satisfies(facts) }
    }

    (start, end) = @range_of(owner)
    for at in start..end {
      if not is_struck(@fact(at)) { facts.push(@fact(at)) }
    }
  }

  facts
}

pub fn Ledger.owner_after(self, owner: Size) -> Size? {
  end = @range_of(owner).1
  if end < @size() { @owner(end) } else { none }
}

// Returns the statements that these facts belong to, in order.
pub fn Ledger.owners_of(self, positions: [Size]) -> List<Size> {
  var owners = positions.map(at => @owner(at)).sorted()
  owners.dedup()
  owners
}

// Removes and returns the facts of this statement and the later ones.
pub fn Ledger.split_off(edit self, owner: Size) -> Ledger {
  claim (old self).records() == @records() + result.records() and has_whole_records(@bytes)
  claim if is_in_order((old self).records()) {
    (every record in @records() { record.owner < owner })
      and every record in result.records() { record.owner >= owner }
  }

  later = Ledger { bytes: @bytes.split_off(@range_of(owner).0 * record_size) }
  proof records_join(@bytes, later.bytes)
  later
}

// A statement that's struck out keeps its facts' places, but they allow nothing, as no others do.
pub fn is_struck(fact: Fact) -> Bool { fact.allowed == nothing }

pub fn Ledger.strike(edit self, owner: Size) {
  claim @bytes.size == old @bytes.size
  claim if is_in_order((old self).records()) {
    @records() == struck_out((old self).records(), [owner])
  }

  (start, end) = @range_of(owner)
  for at in start..end {
    invariant every other in 0..@size() {
      @records()[other]
        == if start <= other < at {
          (old self).records()[other].struck()
        } else {
          (old self).records()[other]
        }
    }

    @strike_at(at)
  }
}

inline fn Ledger.strike_at(edit self, at: Size) {
  claim @bytes.size == old @bytes.size and at < @size()
  claim every other in 0..@size() {
    @records()[other]
      == if other == at { (old self).records()[at].struck() } else { (old self).records()[other] }
  }

  @bytes.store_le64(at * record_size + 8, u64(@owner(at)) << 13)
  proof unfold records_in(@bytes)
  proof unfold records_in(old @bytes)
}

// Returns the statements that haven't been struck out.
pub fn Ledger.statements(self) -> List<Size> {
  claim every owner in result { is_live(@records(), owner) }
  claim every record in @records() { is_struck(record.fact) or result.has(record.owner) }
  claim if is_in_order(@records()) {
    every later in 0..result.size, earlier in 0..later { result[earlier] < result[later] }
  }

  var found = List<Size>()
  for at in 0..@size() {
    invariant if is_in_order(@records()) {
      (every later in 0..found.size, earlier in 0..later { found[earlier] < found[later] })
        and every owner in found { at > 0 and owner <= @records()[at - 1].owner }
    }

    if found.last() != @owner(at) and not is_struck(@fact(at)) { found.push(@owner(at)) }
  }

  found
}
