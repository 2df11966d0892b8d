// Which statements a world has, going by the bytes that are saved. Only claims use this.
part proofs/register

import ./entry
import ./entry { Statement, Wording, has_title, wording_at }
import ./fact { Fact }
import ./ledger
import ./ledger { Record, is_live, is_struck, records_for, records_in, struck_out }
import ./varint

// The parts of a shelf that say so.
pub spec data Register {
  entries: [u8],
  facts: [u8],
  struck: [u8],
  fact_count: Int,
  next_number: Int,
  last_story: (Text, Size)?,
}

pub spec fn Register.records(self) -> [Record] {
  opaque

  claim result.size == records_in(@facts).size

  struck_out(records_in(@facts), varint.numbers_from(@struck, 0))
}

// A world has a statement just while some fact of that statement counts.
pub spec fn Register.has(self, wording: Wording) -> Bool {
  any record in @records() {
    not is_struck(record.fact) and wording_at(@entries, record.offset) == wording
  }
}

// Every statement has a lower number, even one that has been struck out.
pub spec fn Register.is_below(self, number: Int) -> Bool {
  every record in @records() {
    wording_at(@entries, record.offset) is some(wording) and wording.number < number
  }
}

// It's as the program leaves it: true of a new world, and kept by every change.
pub spec fn Register.is_sound(self) -> Bool {
  @facts.size == ledger.record_size * @fact_count
    and (@struck.last() else 0) < 128
    and (every offset in varint.numbers_from(@struck, 0) { offset < @entries.size })
    and (if @last_story is some((title, at)) { has_title(@entries, at, title) })
    and @is_below(@next_number)
    and ledger.is_in_order(@records())
    and every earlier in @records(), later in @records() {
      if earlier.offset < later.offset { @comes_before(earlier.offset, later.offset) }
    }
}

// The first entry ends before the second starts, and has a lower number.
pub spec fn Register.comes_before(self, earlier: Int, later: Int) -> Bool {
  wording_at(@entries, later) is some(second)
    and wording_at(@entries[..later], earlier) is some(first)
    and wording_at(@entries, earlier) == first
    and first.number < second.number
}

pub spec fn Register.has_number(self, number: Int) -> Bool {
  any record in @records() { @has_at(record.offset, number) }
}

// It has a statement with this number, whose entry is at this offset.
pub spec fn Register.has_at(self, offset: Int, number: Int) -> Bool {
  is_live(@records(), offset)
    and wording_at(@entries, offset) is some(wording)
    and wording.number == number
}

// The number of the statement that a record belongs to.
pub spec fn Register.number_of(self, at: Int) -> Int {
  record = @records().get(at) else return 0
  wording_at(@entries, record.offset)?.number else 0
}

// No two statements have the same number.
pub proof fn numbers_are_unique(register: Register, one: Wording, other: Wording) {
  require register.is_sound(), register.has(one), register.has(other)
  claim one.number != other.number or one == other
}

// It has the statements that `earlier` had, and this one.
pub spec fn Register.adds(self, earlier: Register, added: Wording) -> Bool {
  every wording: Wording { @has(wording) == (earlier.has(wording) or wording == added) }
}

// It has the statements that `earlier` had, but for those with these numbers.
pub spec fn Register.drops(self, earlier: Register, numbers: [Int]) -> Bool {
  every wording: Wording {
    @has(wording) == (earlier.has(wording) and not numbers.has(wording.number))
  }
}
