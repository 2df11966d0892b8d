// The facts of a world's statements, in the order that they were accepted.
import ./fact { Fact }
import ./relations { nothing }

// `owners` has a number for each fact's statement. Later statements have higher ones.
pub type Ledger { pub readonly facts: List<Fact> = [], pub readonly owners: List<Size> = [] }

pub fn Ledger.new(capacity: Size = 0) -> Ledger {
  var ledger = Ledger {}
  ledger.facts.reserve(capacity)
  ledger.owners.reserve(capacity)
  ledger
}

// Removes and returns the facts of this statement and the later ones.
pub fn Ledger.split_off(edit self, owner: Size) -> Ledger {
  start = @start_of(owner)
  Ledger { facts: @facts.split_off(start), owners: @owners.split_off(start) }
}

pub fn Ledger.push(edit self, owner: Size, fact: Fact) {
  @facts.push(fact)
  @owners.push(owner)
}

// A statement that's struck out keeps its facts' places, but they allow nothing, as no others do.
pub fn is_struck(fact: Fact) -> Bool { fact.allowed == nothing }

pub fn Ledger.strike(edit self, owner: Size) {
  start = @start_of(owner)
  for edit fact in @facts[start..start + @facts_of(owner).size] { fact.allowed = nothing }
}

// Returns the statements that haven't been struck out.
pub fn Ledger.statements(self) -> List<Size> {
  var found = List<Size>()
  for at, owner in @owners {
    if found.last() != owner and not is_struck(@facts[at]) { found.push(owner) }
  }

  found
}

// Returns the position of a statement's first fact.
pub fn Ledger.start_of(self, owner: Size) -> Size {
  @owners.partition_point(other => other < owner)
}

pub fn Ledger.facts_of(self, owner: Size) -> [Fact] {
  start = @start_of(owner)
  var end = start
  while @owners.get(end) == owner { end += 1 }
  @facts[start..end]
}

// Returns the statements that these facts belong to, in order.
pub fn Ledger.owners_of(self, positions: [Size]) -> List<Size> {
  var owners = positions.map(at => @owners[at]).sorted()
  owners.dedup()
  owners
}
