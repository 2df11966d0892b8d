// Why each change to a shelf keeps its register sound.
part of register

pub proof fn after_adding(was: Register, now: Register, added: Wording, facts: [Fact]) {
  require was.is_sound(), was.is_below(added.number)
  require was.entries.is_prefix_of(now.entries), wording_at(now.entries, was.entries.size) == added
  require was.facts.is_prefix_of(now.facts), now.facts.size == ledger.record_size * now.fact_count
  require records_in(now.facts[was.facts.size..]) == records_for(was.entries.size, facts)
  require now.struck == was.struck, now.next_number == max(was.next_number, added.number + 1)
  require now.last_story == was.last_story
    or (now.last_story is some((title, at)) and title == added.story and at == was.entries.size)
  claim now.records() == was.records() + records_for(was.entries.size, facts)
  claim now.is_sound() and now.is_below(added.number + 1)
  claim if any fact in facts { not is_struck(fact) } { now.adds(was, added) }

  end = was.entries.size
  prove now.records() == was.records() + records_for(end, facts)

  prove every offset in 0..end {
    if wording_at(was.entries, offset) is some(wording) {
      wording_at(now.entries, offset) == wording
    }
  } by {
    entry.wording_stays(was.entries, now.entries, offset)
  }

  prove every at, fact in facts {
    now.records()[was.records().size + at] == Record { offset: end, fact }
  }
}

pub proof fn after_striking(was: Register, now: Register, offset: Int) {
  require was.is_sound(), 0 <= offset < was.entries.size
  require now == Register { ..was, struck: now.struck }, (now.struck.last() else 0) < 128
  require varint.numbers_from(now.struck, 0) == varint.numbers_from(was.struck, 0) + [offset]
  claim now.is_sound() and now.records() == struck_out(was.records(), [offset])

  prove now.records() == struck_out(was.records(), [offset])
}

// Striking out the statements with some numbers leaves all of the others.
pub proof fn after_striking_all(was: Register, now: Register, offsets: [Int], numbers: [Int]) {
  require was.is_sound(),
    now.entries == was.entries,
    now.records() == struck_out(was.records(), offsets)
  require every offset in offsets {
    any number in numbers { was.has_at(offset, number) }
  }

  require every number in numbers {
    any offset in offsets { was.has_at(offset, number) }
  }

  claim now.drops(was, numbers)

  prove every record in was.records() {
    wording_at(was.entries, record.offset) is some(wording)
      and numbers.has(wording.number) == offsets.has(record.offset)
  }
}

// `later` are the records that `now` lacks, of which the first is the first of its statement's.
pub proof fn after_cutting(was: Register, now: Register, later: [Record]) {
  require was.is_sound(), later.size > 0, was.records() == records_in(now.facts) + later
  require every record in records_in(now.facts) { record.offset < later[0].offset }
  require 0 <= later[0].offset <= was.entries.size, now.entries == was.entries[..later[0].offset]
  require now.facts.size == ledger.record_size * now.fact_count, now.next_number == was.next_number
  require now.struck.is_empty(), now.last_story is none
  claim now.is_sound() and now.records() == records_in(now.facts)
  claim every record in later {
    wording_at(was.entries, record.offset) is some(wording) and now.is_below(wording.number)
  }

  claim every wording: Wording {
    was.has(wording)
      == (now.has(wording) or any record in later {
        not is_struck(record.fact) and wording_at(was.entries, record.offset) == wording
      })
  }

  (kept, cut) = (records_in(now.facts), later[0].offset)
  prove now.records() == kept
}

// Only the statement that a binary search ends at can have the number.
pub proof fn only_place_for(register: Register, number: Int, at: Int) {
  require register.is_sound(), 0 <= at <= register.records().size
  require at == 0 or register.number_of(at - 1) < number
  require at == register.records().size or register.number_of(at) >= number
  claim if register.has_number(number) {
    at < register.records().size and register.has_at(register.records()[at].offset, number)
  }
}

// The statements that a cut took off can be put back in order.
pub proof fn rest_comes_after(
  was: Register,
  cut: Register,
  later: [Record],
  offsets: [Int],
  statements: [Statement],
) {
  require was.is_sound(), was.records() == cut.records() + later, statements.size == offsets.size
  require every record in later {
    wording_at(was.entries, record.offset) is some(wording) and cut.is_below(wording.number)
  }

  require every offset in offsets { is_live(later, offset) }
  require every record in later { is_struck(record.fact) or offsets.has(record.offset) }
  require every at in 1..offsets.size { offsets[at - 1] < offsets[at] }
  require every at, offset in offsets {
    if wording_at(was.entries, offset) is some(wording) { statements[at].wording() == wording }
  }

  claim every statement in statements {
    cut.is_below(statement.number) and statement.number < was.next_number
  }

  claim every at in 1..statements.size { statements[at - 1].number < statements[at].number }
  claim every wording: Wording {
    (any record in later {
      not is_struck(record.fact) and wording_at(was.entries, record.offset) == wording
    }) == any at in 0..statements.size { statements[at].wording() == wording }
  }
}
