// The facts of a world's statements, in the order that they were accepted. Each has an owner, which
// is a number for its statement. Later statements have higher ones.
import ./fact { Fact }
import ./relations { anything, nothing }
import ./timeline { Timeline }

// It's kept as it's saved, so that it needn't be decoded: two events, and then a word with the
// mask in its low 13 bits and the owner above them.
pub type Ledger { pub readonly bytes: List<u8> = [] }

const record_size = 16

pub fn Ledger.new(take bytes: List<u8> = []) -> Ledger { Ledger { bytes } }

pub fn put(edit bytes: List<u8>, owner: Size, fact: Fact) {
  bytes.put_le32(fact.first)
  bytes.put_le32(fact.second)
  bytes.put_le64(u64(fact.allowed) | (u64(owner) << 13))
}

pub fn Ledger.push(edit self, owner: Size, fact: Fact) { put(edit @bytes, owner, fact) }

pub fn Ledger.size(self) -> Size { @bytes.size / record_size }

pub inline fn Ledger.fact(self, at: Size) -> Fact {
  record = @bytes.chunk(at, record_size)
  Fact {
    first: record.load_le32(0),
    second: record.load_le32(4),
    allowed: record.load_le16(8) & anything,
  }
}

pub inline fn Ledger.owner(self, at: Size) -> Size {
  Size(@bytes.load_le64(at * record_size + 8) >> 13)
}

// Returns the position of the first fact whose owner isn't early. Early ones have to come first.
pub fn Ledger.first_not<E>(self, is_early: fn(Size) -> Bool fails E) -> Size {
  var low: Size = 0, high = @size()
  while low < high {
    middle = (low + high) / 2
    if is_early(@owner(middle)) { low = middle + 1 } else { high = middle }
  }

  low
}

// Returns the positions of a statement's first fact, and of the one after its last.
fn Ledger.range_of(self, owner: Size) -> (Size, Size) {
  start = @first_not(other => other < owner)
  var end = start
  while end < @size() and @owner(end) == owner { end += 1 }
  (start, end)
}

pub fn Ledger.facts_of(self, owner: Size) -> List<Fact> {
  (start, end) = @range_of(owner)
  List.filled_by(end - start, at => @fact(start + at))
}

// The timeline satisfies every fact that hasn't been struck out.
pub spec fn Ledger.is_true_in(self, timeline: Timeline) -> Bool {
  every at in 0..@size() {
    is_struck(@fact(at)) or timeline.fits(@fact(at).first, @fact(at).second, @fact(at).allowed)
  }
}

// Returns the facts of some statements. One that has been struck out has none.
pub fn Ledger.facts_of_each(self, owners: [Size]) -> List<Fact> {
  claim every timeline: Timeline {
    if @is_true_in(timeline) { timeline.satisfies(result) }
  }

  var facts = List<Fact>()
  for owner in owners {
    invariant every timeline: Timeline {
      if @is_true_in(timeline) { timeline.satisfies(facts) }
    }

    (start, end) = @range_of(owner)
    for at in start..end {
      if not is_struck(@fact(at)) { facts.push(@fact(at)) }
    }
  }

  facts
}

pub fn Ledger.owner_after(self, owner: Size) -> Size? {
  end = @range_of(owner).1
  if end < @size() { @owner(end) } else { none }
}

// Returns the statements that these facts belong to, in order.
pub fn Ledger.owners_of(self, positions: [Size]) -> List<Size> {
  var owners = positions.map(at => @owner(at)).sorted()
  owners.dedup()
  owners
}

// Removes and returns the facts of this statement and the later ones.
pub fn Ledger.split_off(edit self, owner: Size) -> Ledger {
  Ledger { bytes: @bytes.split_off(@range_of(owner).0 * record_size) }
}

// A statement that's struck out keeps its facts' places, but they allow nothing, as no others do.
pub fn is_struck(fact: Fact) -> Bool { fact.allowed == nothing }

pub fn Ledger.strike(edit self, owner: Size) {
  (start, end) = @range_of(owner)
  for at in start..end { @bytes.store_le64(at * record_size + 8, u64(owner) << 13) }
}

// Returns the statements that haven't been struck out.
pub fn Ledger.statements(self) -> List<Size> {
  var found = List<Size>()
  for at in 0..@size() {
    if found.last() != @owner(at) and not is_struck(@fact(at)) { found.push(@owner(at)) }
  }

  found
}
