import random
import system { FakeDisk }
import ./fixtures { check_saved_world, opened_with }
import ./model/world as model
import ./plain
import ./store
import ./tale { Proposal }
import ./world { UnknownStatement }

with Fs, Disk, FileInfo, FileControl = FakeDisk.new()

test "new words aren't held against those that they correct" {
  var opened = opened_with([Proposal("Salt", "a before b"), Proposal("Song", "b before c")])
  replacement = replace_statement(edit opened, 1, Correction("A after b"))
  expect replacement.outcome is :accepted(3, _) and replacement.events == EventChanges {}
  expect opened.statements() == [
    Statement { number: 2, story: "Song", text: "b before c" },
    Statement { number: 3, story: "Salt", text: "A after b" },
  ]
}

test "a statement's own words keep its number, whatever space is around them" {
  var opened = opened_with([Proposal("Salt", "a before b")])
  expect replace_statement(edit opened, 1, Correction(" a before b\n")).outcome == :repeated(1)
  expect opened.statements() == [Statement { number: 1, story: "Salt", text: "a before b" }]
}

test "a number that no statement has is refused" {
  var opened = opened_with([Proposal("Salt", "a before b"), Proposal("Song", "a before b")])
  _ = opened.retract([2])
  number = each(-1, 0, 2, 3)
  expect replace_statement(edit opened, number, Correction("a before b")) fails UnknownStatement {
    ..,
  }

  expect opened.statements().size == 1
}

// Returns the model's world after the same replacement.
fn check_replacement(before: model.World, original: model.Statement, text: Str) -> model.World {
  (after, expected) = before.replaced(original, text)
  store.change("world", may_create: false, (edit opened) => {
    replacement = replace_statement(edit opened, original.number, Correction(text))
    expect replacement.original
      == Statement { number: original.number, story: original.story, text: original.text }
    match expected {
      :accepted(number, _) => expect replacement.outcome is :accepted(given, _) and given == number
      :repeated(number) => expect replacement.outcome == :repeated(number)
      :rejected(cited) => {
        expect replacement.outcome is :rejected(found)
          and found.map(one => one.number) == cited.map(one => one.number)
        return false
      }
    }

    expect replacement.events.new == after.events_not_in(before)
    expect replacement.events.lost == before.events_not_in(after)
    true
  })

  after
}

test "a run of replacements leaves the statements, events and answers that the model does" (
  seed: u64,
) {
  set_time_limit(120s)
  var rng = random.new(seed), expected = model.World.new()
  names = List.filled_by(9, event => "e{event}")
  texts = plain.random_tale(edit rng, names.size, 20)
    .map(text => if rng.below(3) == 0 { text.upper_ascii() } else { text })
  proposals = [Proposal("Salt", "e0 began during e1")]
    + texts[..rng.below(texts.size)].map(text => Proposal(["Salt", "Song"][rng.below(2)], text))
  for proposal in proposals { _ = expected.add(proposal) }
  store.change("world", may_create: true, (edit opened) => {
    opened = opened_with(proposals)
    true
  })

  for _ in 0..6 {
    original = expected.statements[rng.below(expected.statements.size)]
    text = match rng.below(4) {
      0 => "e{rng.below(names.size)} before e{rng.below(names.size)}"  // This is often rejected.
      else => texts[rng.below(texts.size)]
    }

    expected = check_replacement(expected, original, text)
    check_saved_world(expected, names)
  }
}
