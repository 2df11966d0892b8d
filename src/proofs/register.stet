// Why each change to a shelf keeps its register sound.
part of register

pub proof fn after_adding(was: Register, now: Register, added: Wording, facts: [Fact]) {
  require was.is_sound(), was.is_below(added.number)
  require was.entries.is_prefix_of(now.entries), wording_at(now.entries, was.entries.size) == added
  require was.facts.is_prefix_of(now.facts), now.facts.size == ledger.record_size * now.fact_count
  require records_in(now.facts[was.facts.size..]) == owned_by(was.entries.size, facts)
  require now.struck == was.struck, now.next_number == max(was.next_number, added.number + 1)
  require now.last_story == was.last_story
    or (now.last_story is some((title, at)) and title == added.story and at == was.entries.size)
  claim now.records() == was.records() + owned_by(was.entries.size, facts)
  claim now.is_sound() and now.is_below(added.number + 1)
  claim if any fact in facts { not is_struck(fact) } { now.adds(was, added) }

  end = was.entries.size
  ledger.records_join(was.facts, now.facts[was.facts.size..])
  prove now.facts == was.facts + now.facts[was.facts.size..]
  prove now.records() == was.records() + owned_by(end, facts) by {
    unfold now.records()
    unfold was.records()
  }

  prove every position in 0..end {
    if wording_at(was.entries, position) is some(wording) {
      wording_at(now.entries, position) == wording
    }
  } by {
    entry.wording_stays(was.entries, now.entries, position)
  }

  prove every position in 0..=end { now.entries[..position] == was.entries[..position] }
  prove now.entries[..end] == was.entries
  prove every record in was.records() {
    now.comes_before(record.owner, end) and now.records().has(record)
  }

  prove every record in now.records() { record.owner == end or was.records().has(record) }
  prove every at, fact in facts {
    now.records()[was.records().size + at] == Record { owner: end, fact }
  }
}
