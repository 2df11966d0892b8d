import system { FakeDisk }
import ./fixtures { misread, world_in }
import ./model/world as model
import ./plain { SmallFact }
import ./replacement { replace_statement }
import ./tale { Correction, Proposal }

with Fs, Disk, FileInfo, FileControl = FakeDisk.new()

fn file_of(texts: [Text]) -> List<u8> {
  var world = World.new()
  _ = world.add_each(texts.map(text => Proposal("Tale", text)), (_, _) => {})
  world.encode().flatten()
}

fn first_version_with(next_number: Int, statements: List<SavedStatement>) -> List<u8> {
  var file = bytes.encode(SavedWorld { next_number, statements })
  file.put_le64(xxh.xxh64(file))
  file
}

// Writes a file as the first version of the program did.
fn first_version_of(world: model.World) -> List<u8> {
  first_version_with(world.next_number, List.filled_by(world.statements.size, position => {
    statement = world.statements[position]
    inferences = world.inferences(position).flat_map(step => [step.first, step.via, step.second])
    SavedStatement {
      number: statement.number,
      story: statement.story,
      text: statement.text,
      inferences,
    }
  }))
}

fn model_of(texts: [Text]) -> model.World {
  var world = model.World.new()
  for text in texts { _ = world.add(Proposal("Tale", text)) }
  world
}

test "a world reads back as it was, steps and all" (given: [SmallFact; 12]) {
  file = file_of(["e0 began during e1"] + given.map(small => small.text()))
  expect world_in(file).encode().flatten() == file
}

test "a world that the first version saved has the same answers and reasons" (
  given: [SmallFact; 12],
) {
  var expected = model_of(given.map(small => small.text()))
  var world = world_in(first_version_of(expected))
  if each(false, true) { world = world_in(world.encode().flatten()) }
  expect world.next_number() == expected.next_number
  for asked in given.first_items(4) {
    (a, b) = ("e{asked.first}", "e{(asked.second + 1) % plain.few_events}")
    first = expected.event(a) else continue
    second = expected.event(b) else continue
    expect world.ask(a, b, will_show_reasons: false).remaining == expected.between(first, second)
    expect world.ask(a, b, will_show_reasons: true).reasons
        .map(statement => (statement.number, statement.text))
      == expected.why(first, second).map(statement => (statement.number, statement.text))
  }
}

test "retracting from a world that the first version saved leaves the other statements' world" (
  given: [SmallFact; 12],
  choice: u8,
) {
  before = model_of(["e0 began during e1"] + given.map(small => small.text()))
  number = before.statements[choice % before.statements.size].number
  var opened = open(:memory(first_version_of(before)))
  expect opened.retract([number]).map(statement => statement.number) == [number]
  var world = world_in(opened.into_world().encode().flatten())

  var expected = before.without([number])
  expect world.next_number() == before.next_number
  expect world.statements().map(statement => (statement.number, statement.text))
    == expected.statements.map(statement => (statement.number, statement.text))
  for asked in given.first_items(4) {
    (a, b) = ("e{asked.first}", "e{(asked.second + 1) % plain.few_events}")
    first = expected.event(a) else continue
    second = expected.event(b) else continue
    expect world.ask(a, b, will_show_reasons: true).reasons.map(reason => reason.number)
      == expected.why(first, second).map(reason => reason.number)
  }
}

test "a file with any byte changed, cut short or added to is refused" {
  texts: List<Text> = ["a before b", "b before c"]
  file = each(file_of(texts), first_version_of(model_of(texts)), copy misread)
  for at in 0..file.size {
    var changed = copy file
    changed[at] ^= 1
    expect open(:memory(changed)) fails Damaged {}
    expect open(:memory(file[..at])) fails Damaged {}
  }

  expect open(:memory(file + [0])) fails Damaged {}
}

fn file_with(inferences: [u32]) -> List<u8> {
  first_version_with(2, [
    SavedStatement { number: 1, story: "Tale", text: "a before b and before c", inferences },
  ])
}

test "a retraction narrows again all that the first version saved, even once it's converted" {
  texts: List<Text> = ["a before b", "b before c", "a before or meets b"]
  var world = world_in(first_version_with(4, List.filled_by(3, at => {
    SavedStatement { number: at + 1, story: "Tale", text: texts[at], inferences: [] }
  })))

  if each(false, true) { world = world_in(world.encode().flatten()) }
  _ = world.retract([3])
  expect world.ask("a", "c", will_show_reasons: true).remaining == plain.mask_of([:before])
}

test "what the first version saved keeps its words, even those that would now be trimmed" {
  texts: List<Text> = ["a before b", "\u{feff}b after a"]
  var world = world_in(first_version_with(3, List.filled_by(2, at => {
    SavedStatement { number: at + 1, story: "Tale", text: texts[at], inferences: [] }
  })))

  expect world.statements().map(statement => statement.text) == texts
}

test "a saved name that would now be blank is kept, and can be asked about" {
  text = "\u{200b} before a"
  var world = world_in(first_version_with(2, [
    SavedStatement { number: 1, story: "Tale", text, inferences: [] },
  ]))

  if each(false, true) { world = world_in(world.encode().flatten()) }
  expect world.ask("\u{200b}", "a", will_show_reasons: true).reasons
    == [Statement { number: 1, story: "Tale", text }]
}

test "a made-up inference rules nothing out" {
  inferences: List<u32> = each([1, 0, 2], [1, 1000, 2], [1, 0])
  var world = world_in(file_with(inferences))
  expect world.ask("b", "c", will_show_reasons: false).remaining.count_ones() == 13
}

test "a world that the second version saved keeps its statements, and its next number" {
  var world = world_in(misread)
  expect world.addition() is none
  if each(false, true) { world = world_in(world.encode().flatten()) }
  expect world.next_number() == 9
  expect world.statements() == [
    Statement { number: 1, story: "Salt", text: "siege began during or after reign" },
    Statement { number: 2, story: "Salt", text: `"King's Fall" before exile` },
    Statement { number: 4, story: "Song", text: `exile before "Feast of Lamps"` },
    Statement { number: 5, story: "Song", text: `plague before "King’s  Fall"` },
    Statement { number: 7, story: "Song", text: "“war” before famine." },
  ]
}

// Numbers them 2, 4, 6 and so on, as if others had been retracted.
fn statements_of(given: [SmallFact]) -> List<Statement> {
  List.filled_by(given.size, at => {
    Statement { number: 2 * at + 2, story: "Tale {at / 3}", text: given[at].text() }
  })
}

fn earlier_with(statements: [Statement]) -> Opened {
  open(:memory(first_version_with(99, statements.map(statement => {
    Statement { number, story, text } = statement
    SavedStatement { number, story, text, inferences: [] }
  }))))
}

fn have_conflict(statements: [Statement], given: [SmallFact]) -> Bool {
  facts = statements.map(statement => given[statement.number / 2 - 1].fact())
  plain.narrowed(plain.few_events, facts) is none
}

test "each conflict is trimmed and stands alone, and none is left without their last statements" (
  given: [SmallFact; 12],
) {
  statements = statements_of(given)
  var opened = earlier_with(statements), lists = List<List<Statement>>()
  { _ = opened.world().next_number() } catch Conflicts(found) { lists = found.lists }
  expect opened.statements() == statements
  for list in lists {
    expect list.all(statement => statements.has(statement)) and have_conflict(list, given)
    for spared in list {
      expect not have_conflict(list.filter(other => other != spared), given)
    }
  }

  rest = statements.filter(statement => not lists.any(list => list.last() == statement))
  expect not have_conflict(rest, given)
}

test "a retraction from conflicting statements takes out just its own, if that leaves no conflict" (
  given: [SmallFact; 8],
  is_taken: [Bool; 8],
) {
  statements = statements_of(given)
  taken = statements.filter(statement => is_taken[statement.number / 2 - 1])
  rest = statements.filter(statement => not taken.has(statement))
  var opened = earlier_with(statements)
  retracted = opened.retract(taken.map(statement => statement.number)) catch Conflicts(found) {
    expect have_conflict(rest, given) and opened.statements() == statements
    expect found.lists.all(list => have_conflict(list, given))
    expect found.lists.any(list => list.all(statement => rest.has(statement)))
    return
  }

  expect retracted == taken and not have_conflict(rest, given)
  var world = world_in(opened.into_world().encode().flatten())
  expect world.statements() == rest and world.next_number() == 99
}

test "a replacement keeps a saved title that would now be trimmed or refused" {
  story = each("\u{feff}Salt", "Book] #2")
  var opened = earlier_with([Statement { number: 1, story, text: "a before b" }])
  if each(false, true) {
    opened = open(:memory(opened.into_world().encode().flatten()))
  }

  _ = replace_statement(edit opened, 1, Correction("a after b"))
  expect opened.statements() == [Statement { number: 99, story, text: "a after b" }]
}

const one_conflict: List<Statement> = [
  Statement { number: 1, story: "Salt", text: `"King's Fall" before exile` },
  Statement { number: 2, story: "Song", text: `exile before "King’s Fall"` },
]

test "a replacement whose retraction ends every conflict goes ahead" {
  var opened = earlier_with(one_conflict)
  replaced = replace_statement(edit opened, 2, Correction("exile meets return"))
  expect replaced.events.new == ["return"] and replaced.events.lost.is_empty()
  expect world_in(opened.into_world().encode().flatten()).statements()
    == [one_conflict[0], Statement { number: 99, story: "Song", text: "exile meets return" }]
}

test "a statement's own words end no conflict" {
  var opened = earlier_with(one_conflict)
  expect replace_statement(edit opened, 2, Correction(one_conflict[1].text)) fails Conflicts { .. }
  expect opened.statements() == one_conflict
}
