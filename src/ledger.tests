import ./plain { SmallFact }

test "a ledger agrees with a plain list of statements" (
  given: List<(SmallFact, SmallFact?, Bool)>,
  cut: u8,
) {
  var ledger = Ledger(), expected = List<(Size, List<Fact>)>()
  for at, (first, second, is_retracted) in given {
    var facts: List<Fact> = [first.fact()]
    if second is some(another) { facts.push(another.fact()) }
    owner = Size(at << 32)
    ledger.push(owner, facts)
    if is_retracted { ledger.strike(owner) } else { expected.push((owner, facts)) }
    expect ledger.has(owner) != is_retracted and not ledger.has(owner + 1)
  }

  later = ledger.split_off(Int(cut % 8) << 32)
  found =
    [ledger, later].flat_map(part => part.statements().map(owner => (owner, part.facts_of(owner))))
  expect found == expected
}
