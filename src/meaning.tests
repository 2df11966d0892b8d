import ./plain { mask_of }

fn said(text: Str) -> List<Assertion> { assertions_in(text) else panic("it's a statement") }

fn facts_of(pairs: [(u32, u32)]) -> List<Fact> {
  pairs.map(((first, second)) => Fact { first, second, allowed: mask_of([:before]) })
}

test "a statement makes an assertion for each clause, whatever the case of its names" {
  expect assertions_in(`Siege meets "The Exile" and after or equals SIEGE`) == [
    Assertion { first: "siege", second: "the exile", allowed: mask_of([:meets]) },
    Assertion { first: "siege", second: "siege", allowed: mask_of([:after, :equals]) },
  ]

  expect assertions_in("siege meets") is none
}

test "words restate facts only if each number has one name, and the masks are the same" {
  facts = facts_of([(4, 1), (1, 4)])
  expect restate(said("a before b") + said("B before A"), facts)
  expect not restate(
    said("a before b") + said(each("b before c", "a before b", "b meets a")),
    facts,
  )
  expect not restate(said("a before b"), facts)
}
