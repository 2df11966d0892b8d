import random
import system { FakeDisk }
import ./fixtures { check_saved_world, opened_with }
import ./model/world as model
import ./plain
import ./store

with Fs, Disk, FileInfo, FileControl = FakeDisk.new()

test "a corrected line isn't held against its old draft, even one that another story drops" {
  var opened = opened_with([Draft("Salt", "a before b"), Draft("Song", "b after a")])
  revision = revise(edit opened, ["Salt", "Song"], [Draft("Salt", "a after b")])
  expect revision.rejected.is_empty()
  expect opened.statements() == [Statement { number: 3, story: "Salt", text: "a after b" }]
}

test "an event that's dropped and mentioned again is neither new nor lost" {
  var opened = opened_with([Draft("Salt", "War before Exile"), Draft("Salt", "feast after WAR")])
  drafts = [Draft("Salt", "Siege before exile"), Draft("Salt", "reign contains siege")]
  revision = revise(edit opened, ["Salt"], drafts)
  expect revision.events.new == ["Siege", "reign"] and revision.events.lost == ["War", "feast"]
}

test "titles match exactly" {
  var opened = opened_with([Draft("Salt", "a before b")])
  expect revise(edit opened, ["Salt", "salt"], []) fails UnknownStory { title: "salt" }
  expect opened.statements().size == 1
}

const titles: List<Text> = ["Salt", "Song", "Echo"]

// Returns some of the lines, in any order, and a few of them twice.
fn some_of(edit rng: random.Rng, lines: [Draft]) -> List<Draft> {
  List.filled_by(rng.below(lines.size + 1), _ => lines[rng.below(lines.size)])
}

// Returns the model's world after the same revision.
fn check_revision(before: model.World, stories: [Str], drafts: [Draft]) -> model.World {
  model.Revision { world: after, citations } = before.revised(stories, drafts)
  store.change("world", may_create: false, (edit opened) => {
    revision = revise(edit opened, stories, drafts)
    expect revision.rejected.map(((_, cited)) => cited.map(statement => statement.number))
      == citations.map(cited => cited.map(statement => statement.number))
    expect revision.events.new == after.events_not_in(before)
    expect revision.events.lost == before.events_not_in(after)

    (was, now) = (before.statements.map(one => one.number), after.statements.map(one => one.number))
    expect revision.retracted.map(one => one.number) == was.filter(number => not now.has(number))
    expect revision.kept
      == after.statements.count(one => stories.has(one.story) and was.has(one.number))
    expect revision.accepted.map(at => copy drafts[at].text)
      == after.statements.filter(one => not was.has(one.number)).map(one => one.text)
    revision.rejected.is_empty()
  })

  if citations.is_empty() { after } else { before }
}

test "a run of revisions leaves the statements, events and answers that the model does" (
  seed: u64,
) {
  set_time_limit(120s)
  var rng = random.new(seed), expected = model.World.new()
  names = List.filled_by(9, event => "e{event}")
  texts = plain.random_tale(edit rng, names.size, 30)
    .map(text => if rng.below(3) == 0 { text.upper_ascii() } else { text })
  lines = texts.map(text => Draft(titles[rng.below(titles.size)], text))
  first_drafts = lines[..6] + some_of(edit rng, lines)
  for draft in first_drafts { _ = expected.add(draft) }
  store.change("world", may_create: true, (edit opened) => {
    opened = opened_with(first_drafts)
    true
  })

  for _ in 0..4 {
    stories = titles.map(title => title[..]).filter(title => {
      rng.below(2) == 0 and expected.statements.any(statement => statement.story == title)
    })

    drafts = some_of(edit rng, lines.filter(line => stories.has(line.story)))
    expected = check_revision(expected, stories, drafts)
    check_saved_world(expected, names)
  }
}
