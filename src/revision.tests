import random
import system { FakeDisk }
import ./fixtures { check_saved_world, opened_with }
import ./model/world as model
import ./plain
import ./store

with Fs, Disk, FileInfo, FileControl = FakeDisk.new()

test "a corrected line isn't held against its old draft, even one that another story drops" {
  var opened = opened_with([Proposal("Salt", "a before b"), Proposal("Song", "b after a")])
  revision = revise(edit opened, ["Salt", "Song"], [Proposal("Salt", "a after b")])
  expect revision.rejected.is_empty()
  expect opened.statements() == [Statement { number: 3, story: "Salt", text: "a after b" }]
}

test "an event that's dropped and mentioned again is neither new nor lost" {
  var opened =
    opened_with([Proposal("Salt", "War before Exile"), Proposal("Salt", "feast after WAR")])
  proposals = [Proposal("Salt", "Siege before exile"), Proposal("Salt", "reign contains siege")]
  revision = revise(edit opened, ["Salt"], proposals)
  expect revision.events.new == ["Siege", "reign"] and revision.events.lost == ["War", "feast"]
}

test "titles match exactly" {
  var opened = opened_with([Proposal("Salt", "a before b")])
  expect revise(edit opened, ["Salt", "salt"], []) fails UnknownStory { title: "salt" }
  expect opened.statements().size == 1
}

const titles: List<Text> = ["Salt", "Song", "Echo"]

// Returns some of the lines, in any order, and a few of them twice.
fn some_of(edit rng: random.Rng, lines: [Proposal]) -> List<Proposal> {
  List.filled_by(rng.below(lines.size + 1), _ => lines[rng.below(lines.size)])
}

// Returns the model's world after the same revision.
fn check_revision(before: model.World, stories: [Str], proposals: [Proposal]) -> model.World {
  model.Revision { world: after, citations } = before.revised(stories, proposals)
  store.change("world", may_create: false, (edit opened) => {
    revision = revise(edit opened, stories, proposals)
    expect revision.rejected.map(((_, cited)) => cited.map(statement => statement.number))
      == citations.map(cited => cited.map(statement => statement.number))
    expect revision.events.new == after.events_not_in(before)
    expect revision.events.lost == before.events_not_in(after)

    (was, now) = (before.statements.map(one => one.number), after.statements.map(one => one.number))
    expect revision.retracted.map(one => one.number) == was.filter(number => not now.has(number))
    expect revision.kept
      == after.statements.count(one => stories.has(one.story) and was.has(one.number))
    expect revision.accepted.map(at => copy proposals[at].text)
      == after.statements.filter(one => not was.has(one.number)).map(one => one.text)
    revision.rejected.is_empty()
  })

  if citations.is_empty() { after } else { before }
}

test "a run of revisions leaves the statements, events and answers that the model does" (
  seed: u64,
) {
  set_time_limit(120s)
  var rng = random.new(seed), expected = model.World.new()
  names = List.filled_by(9, event => "e{event}")
  texts = plain.random_tale(edit rng, names.size, 30)
    .map(text => if rng.below(3) == 0 { text.upper_ascii() } else { text })
  lines = texts.map(text => Proposal(titles[rng.below(titles.size)], text))
  first_proposals = lines[..6] + some_of(edit rng, lines)
  for proposal in first_proposals { _ = expected.add(proposal) }
  store.change("world", may_create: true, (edit opened) => {
    opened = opened_with(first_proposals)
    true
  })

  for _ in 0..4 {
    stories = titles.map(title => title[..]).filter(title => {
      rng.below(2) == 0 and expected.statements.any(statement => statement.story == title)
    })

    proposals = some_of(edit rng, lines.filter(line => stories.has(line.story)))
    expected = check_revision(expected, stories, proposals)
    check_saved_world(expected, names)
  }
}
