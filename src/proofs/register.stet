// Why each change to a shelf keeps its register sound.
part of register

pub proof fn after_adding(was: Register, now: Register, added: Wording, facts: [Fact]) {
  require was.is_sound(), was.is_below(added.number)
  require was.entries.is_prefix_of(now.entries), wording_at(now.entries, was.entries.size) == added
  require was.facts.is_prefix_of(now.facts), now.facts.size == ledger.record_size * now.fact_count
  require records_in(now.facts[was.facts.size..]) == owned_by(was.entries.size, facts)
  require now.struck == was.struck, now.next_number == max(was.next_number, added.number + 1)
  require now.last_story == was.last_story
    or (now.last_story is some((title, at)) and title == added.story and at == was.entries.size)
  claim now.records() == was.records() + owned_by(was.entries.size, facts)
  claim now.is_sound() and now.is_below(added.number + 1)
  claim if any fact in facts { not is_struck(fact) } { now.adds(was, added) }

  end = was.entries.size
  prove now.records() == was.records() + owned_by(end, facts)

  prove every position in 0..end {
    if wording_at(was.entries, position) is some(wording) {
      wording_at(now.entries, position) == wording
    }
  } by {
    entry.wording_stays(was.entries, now.entries, position)
  }

  prove every at, fact in facts {
    now.records()[was.records().size + at] == Record { owner: end, fact }
  }
}

pub proof fn after_striking(was: Register, now: Register, position: Int) {
  require was.is_sound(), 0 <= position < was.entries.size
  require now == Register { ..was, struck: now.struck }, (now.struck.last() else 0) < 128
  require varint.numbers_from(now.struck, 0) == varint.numbers_from(was.struck, 0) + [position]
  claim now.is_sound() and now.records() == struck_out(was.records(), [position])

  prove now.records() == struck_out(was.records(), [position])
}

// Striking out the statements with some numbers leaves all of the others.
pub proof fn after_striking_all(was: Register, now: Register, positions: [Int], numbers: [Int]) {
  require was.is_sound(),
    now.entries == was.entries,
    now.records() == struck_out(was.records(), positions)
  require every position in positions {
    any number in numbers { was.has_at(position, number) }
  }

  require every number in numbers {
    any position in positions { was.has_at(position, number) }
  }

  claim now.drops(was, numbers)

  prove every record in was.records() {
    wording_at(was.entries, record.owner) is some(wording)
      and numbers.has(wording.number) == positions.has(record.owner)
  }
}

// `later` are the records that `now` lacks, of which the first is the first of its statement's.
pub proof fn after_cutting(was: Register, now: Register, later: [Record]) {
  require was.is_sound(), later.size > 0, was.records() == records_in(now.facts) + later
  require every record in records_in(now.facts) { record.owner < later[0].owner }
  require 0 <= later[0].owner <= was.entries.size, now.entries == was.entries[..later[0].owner]
  require now.facts.size == ledger.record_size * now.fact_count, now.next_number == was.next_number
  require now.struck.is_empty(), now.last_story is none
  claim now.is_sound() and now.records() == records_in(now.facts)
  claim every record in later {
    wording_at(was.entries, record.owner) is some(wording) and now.is_below(wording.number)
  }

  claim every wording: Wording {
    was.has(wording)
      == (now.has(wording) or any record in later {
        not is_struck(record.fact) and wording_at(was.entries, record.owner) == wording
      })
  }

  (kept, cut) = (records_in(now.facts), later[0].owner)
  prove now.records() == kept
}

// Only the statement that a binary search ends at can have the number.
pub proof fn only_place_for(register: Register, number: Int, at: Int) {
  require register.is_sound(), 0 <= at <= register.records().size
  require at == 0 or register.number_of(at - 1) < number
  require at == register.records().size or register.number_of(at) >= number
  claim if register.has_number(number) {
    at < register.records().size and register.has_at(register.records()[at].owner, number)
  }
}

// The statements that a cut took off can be put back in order.
pub proof fn rest_comes_after(
  was: Register,
  cut: Register,
  later: [Record],
  positions: [Int],
  statements: [Statement],
) {
  require was.is_sound(), was.records() == cut.records() + later, statements.size == positions.size
  require every record in later {
    wording_at(was.entries, record.owner) is some(wording) and cut.is_below(wording.number)
  }

  require every position in positions { is_live(later, position) }
  require every record in later { is_struck(record.fact) or positions.has(record.owner) }
  require every at in 1..positions.size { positions[at - 1] < positions[at] }
  require every at, position in positions {
    if wording_at(was.entries, position) is some(wording) { statements[at].wording() == wording }
  }

  claim every statement in statements {
    cut.is_below(statement.number) and statement.number < was.next_number
  }

  claim every at in 1..statements.size { statements[at - 1].number < statements[at].number }
  claim every wording: Wording {
    (any record in later {
      not is_struck(record.fact) and wording_at(was.entries, record.owner) == wording
    }) == any at in 0..statements.size { statements[at].wording() == wording }
  }
}
