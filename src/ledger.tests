import ./plain { SmallFact }

test "a ledger agrees with a plain list of statements" (
  given: List<(SmallFact, SmallFact?, Bool)>,
  cut: u8,
) {
  var ledger = Ledger(), expected = List<(Size, List<Fact>)>()
  for at, (first, second, is_retracted) in given {
    var facts: List<Fact> = [first.fact()]
    if second is some(another) { facts.push(another.fact()) }
    offset = Size(at << 32)
    ledger.push(offset, facts)
    if is_retracted { ledger.strike(offset) } else { expected.push((offset, facts)) }
    expect ledger.has(offset) != is_retracted and not ledger.has(offset + 1)
  }

  later = ledger.split_off(Int(cut % 8) << 32)
  found = [ledger, later].flat_map(
    part => part.live_offsets().map(offset => (offset, part.facts_of(offset)))
  )
  expect found == expected
}
