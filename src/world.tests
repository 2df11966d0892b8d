import random
import sim
import system { FakeDisk }
import tasks
import unicode
import ./fixtures { world_in }
import ./model/world as model
import ./plain { FewEvents, SmallFact, few_events, mask_of }
import ./store
import ./trace { TimedStep }

with Fs, Disk, FileInfo, FileControl = FakeDisk.new()

fn World.say(edit self, text: Str) -> Outcome { @add(Proposal("Tale", text)) }

fn World.add_all(edit self, proposals: [Proposal]) -> List<Outcome> {
  var outcomes = List<Outcome>()
  _ = @add_each(proposals, (_, outcome) => outcomes.push(outcome))
  outcomes
}

fn World.between(edit self, first: Str, second: Str) -> Mask {
  @ask(first, second, will_show_reasons: false).remaining
}

fn World.why(edit self, first: Str, second: Str) -> List<Statement> {
  answer = @ask(first, second, will_show_reasons: true)
  expect answer.remaining == @between(first, second)
  answer.reasons
}

fn Outcome.cited_numbers(self) -> List<Int>? {
  if self is :rejected(cited) { cited.map(statement => statement.number) } else { none }
}

test "a contradiction cites its own statements and no others" {
  var world = World.new()
  expect world.say("Siege began during reign and ended before exile")
    == :accepted(1, ["Siege", "reign", "exile"])
  expect world.say("plague during reign") == :accepted(2, ["plague"])
  expect world.say("exile meets return") == :accepted(3, ["return"])
  expect world.say("exile meets return") == :repeated(3)
  expect world.between("SIEGE", "return") == mask_of([:before])
  expect world.say("return before reign").cited_numbers() == [1, 3]
}

test "a statement can contradict itself" {
  var world = World.new()
  expect world.say(each("a before A", "a before b and after b")) == :rejected([])
}

test "a rejected statement leaves none of its clauses or events behind" {
  var world = World.new()
  _ = world.say("a before b")
  _ = world.say("c before b")
  expect world.say("a meets c and during ghost and after b").cited_numbers() == [1]
  expect world.event("ghost") is none and world.between("a", "c") == anything
  expect world.say("other after b") == :accepted(3, ["other"])
  expect world.between("a", "other") == mask_of([:before])
}

test "answers, reasons and citations agree with the plain version" (given: [SmallFact; 12]) {
  var world = World.new(), accepted = List<Fact>()
  for at, small in given {
    match world.add(Proposal("Tale {at}", small.text())) {
      :accepted(_, _) => accepted.push(small.fact())
      :rejected(cited) => {
        facts = cited.map(statement => accepted[statement.number - 1])
        expect plain.narrowed(few_events, facts + [small.fact()]) is none
      }
      :repeated(_) => panic("each statement has a story of its own")
    }
  }

  cells = plain.narrowed(few_events, accepted) else panic("a contradiction was missed")
  for asked in given.first_items(4) {
    (first, second) = ("e{asked.first}", "e{asked.second}")
    if world.event(first) is none or world.event(second) is none { continue }
    cell = cells[asked.first][asked.second]
    expect world.between(first, second) == cell

    reasons = world.why(first, second).map(statement => accepted[statement.number - 1])
    otherwise = Fact { ..asked.fact(), allowed: anything & ~cell }
    expect plain.narrowed(few_events, reasons + [otherwise]) is none
  }
}

test "a contradiction that's too long to trim is cited all the same" {
  var world = World.new()
  for i in 0..110 { _ = world.say("e{i} before e{i + 1}") }
  _ = world.say("aside during e50")
  expect world.say("e110 meets e0").cited_numbers() == List.filled_by(110, i => i + 1)
}

fn World.live_facts(edit self) -> List<Fact> {
  @load_ledger()
  @ledger.live_offsets().flat_map(offset => @ledger.facts_of(offset))
}

// Gives facts the positions that they'd have without those that are struck out.
fn World.steps_between(self, a: Event, b: Event) -> List<TimedStep> {
  var steps = @shelf.steps_between(a, b, @shelf.totals.step_count)
  for edit timed in steps {
    :fact(at) = timed.step.cause else continue
    timed.step.cause = :fact(
      u32(List.filled_by(at, earlier => @ledger.fact(earlier)).count(fact => not is_struck(fact)))
    )
  }

  steps
}

test "retracting a statement leaves what the others would have made" (
  given: [SmallFact; 10],
  number: FewEvents,
) {
  var world = World.new(), others = World.new()
  for small in given {
    if world.say(small.text()) is :accepted(added, _) and added != number {
      _ = others.say(small.text())
    }
  }

  next_number = world.next_number()
  if 1 <= number < next_number { _ = world.retract([Int(number)]) }
  expect world.shelf.keys() == others.shelf.keys()
  expect world.live_facts() == others.live_facts()
  for a in 0..Event(world.shelf.totals.event_count) {
    for b in 0..a {
      expect world.steps_between(a, b) == others.steps_between(a, b)
    }
  }

  expect world.next_number() == next_number
}

fn cited_by_model(outcome: model.Outcome) -> List<Int>? {
  if outcome is :rejected(cited) { cited.map(statement => statement.number) } else { none }
}

// A new run of the model starts from its inferences, as the first version of the program did.
fn reopened(expected: model.World) -> model.World {
  var world = model.World.new(expected.next_number)
  for at, statement in expected.statements {
    expect world.restore(
      statement.number,
      Proposal("Tale", statement.text),
      expected.inferences(at),
    )
  }

  world
}

// Puts a tale to the world and to the model, in runs of one statement or many, with questions and
// retractions along the way.
fn compare_with_model(seed: u64, event_count: Size, size: Size) {
  var rng = random.new(seed), expected = model.World.new(), done = 0
  proposals = plain.random_tale(edit rng, event_count, size).map(text => Proposal("Tale", text))
  while done < size {
    run = proposals[done..].first_items(if rng.below(5) == 0 { size / 6 } else { 1 + rng.below(2) })
    done += run.size
    store.change("world", may_create: true, (edit opened) => {
      for at, outcome in opened.world().add_all(run) {
        wanted = expected.add(run[at])
        expect outcome.name == wanted.name and outcome.cited_numbers() == cited_by_model(wanted)
      }

      true
    })

    expected = reopened(expected)
    if rng.below(6) == 0 and not expected.statements.is_empty() {
      numbers = List.filled_by(1 + rng.below(2), _ => {
        expected.statements[rng.below(expected.statements.size)].number
      })

      store.change(
        "world",
        may_create: false,
        (edit opened) => not opened.world().retract(numbers).is_empty(),
      )
      expected = expected.without(numbers)
    }

    var world = store.read("world").into_world()
    names = List.filled_by(2, _ => "e{rng.below(event_count)}")
    expect names.map(name => world.event(name)) == names.map(name => expected.event(name))
    first = world.event(names[0]) else continue
    second = world.event(names[1]) else continue
    expect world.between(names[0], names[1]) == expected.between(first, second)
    expect world.why(names[0], names[1]).map(statement => statement.number)
      == expected.why(first, second).map(statement => statement.number)
  }

  var world = store.read("world").into_world()
  expect world.statements().map(statement => (statement.number, statement.text))
    == expected.statements.map(statement => (statement.number, statement.text))
}

test "a statement that's added without the grid takes the steps that it would with it" (seed: u64) {
  var rng = random.new(seed), quick = World.new(), full = World.new()
  full.load()
  for text in plain.random_tale(edit rng, 40, 45) {
    expect quick.say(text) == full.say(text)
    if quick.has_narrower { quick = world_in(quick.encode().flatten()) }
  }

  end = full.shelf.totals.step_count
  for a in 0..Event(full.shelf.totals.event_count) {
    for b in 0..a {
      expect quick.shelf.steps_between(a, b, end + 1) == full.shelf.steps_between(a, b, end + 1)
    }
  }
}

// The proof that a rejection puts the grid back starts from this.
test "a grid that's read back agrees in both directions, and with the logs" (seed: u64) {
  var rng = random.new(seed)
  proposals = plain.random_tale(edit rng, 36, 60).map(text => Proposal("Tale", text))
  for run in [proposals[..50], proposals[50..54], proposals[54..]] {
    store.change(
      "world",
      may_create: true,
      (edit opened) => not opened.world().add_all(run).is_empty(),
    )
    var world = store.read("world").into_world()
    if run.size == 6 {
      _ = world.retract([world.statements()[rng.below(20)].number])
    }

    world.load_narrower()
    for a in 0..Event(world.shelf.totals.event_count) {
      for b in 0..=a {
        cell = world.cell(a, b)
        expect world.narrower.get(a, b) == cell and world.narrower.get(b, a) == converse(cell)
      }
    }
  }
}

test "small worlds answer and cite just as the model does" (seed: u64) {
  compare_with_model(seed, event_count: 20, size: 50)
}

test "an import has the same outcomes however often it stops to cite" (seed: u64) {
  var rng = random.new(seed), world = World.new(), at_once = World.new(), outcomes = List<Outcome>()
  proposals = plain.random_tale(edit rng, 20, 90).map(text => Proposal("Tale", text))
  _ = world.add_each(proposals, (_, outcome) => outcomes.push(outcome), most_waiting: each(0, 3))
  expect outcomes == at_once.add_all(proposals)
  expect world.encode() == at_once.encode()
}

test "a world that stays in memory does as one that's saved after each change" (seed: u64) {
  var rng = random.new(seed), kept = World.new(), file = World.new().encode().flatten()
  proposals = plain.random_tale(edit rng, 12, 30).map(text => Proposal("Tale", text))
  for _ in 0..8 {
    var opened = world_in(file)
    run = proposals[rng.below(proposals.size)..].first_items(sim.one_of([1, 2, 9]))
    expect kept.add_all(run) == opened.add_all(run)
    if rng.below(2) == 0 and rng.choice(kept.statements()) is some(statement) {
      kept.load()
      expect kept.retract([statement.number]) == opened.retract([statement.number])
    }

    file = opened.encode().flatten()
  }

  var (one, other) = (world_in(kept.encode().flatten()), world_in(file))
  expect one.statements() == other.statements() and one.shelf.keys() == other.shelf.keys()
  for event in 0..Event(one.shelf.totals.event_count) {
    expect one.shelf.row(event) == other.shelf.row(event)
  }
}

// What a name may begin or end with. Functions on text treat some of these specially, and the first
// three don't tell names apart.
const odd_texts: List<Text> = ["", "\u{feff}", "\u{200b}", "\u{301}", "#", "[", "]", "\\", "ß", "İ"]

// Names come in pairs that differ only by what's around them.
fn odd_names(edit rng: random.Rng) -> List<Text> {
  List.filled_by(few_events, event => {
    start = odd_texts[rng.below(odd_texts.size)]
    end = odd_texts[3 + rng.below(odd_texts.size - 3)]
    if event % 2 == 0 { "{start}n{event}{end}" } else { "n{event - 1}" }
  })
}

// Adds in runs that are long and short enough for each way of looking up a name, and retracts after
// each. Returns the outcomes and the answers, without the names. `spell` writes each mention.
fn course_of(names: [Text], given: [SmallFact], spell: fn(Str) -> Text) -> List<Text> {
  spelled = given.map(small => {
    ways = small.allowed.map(sentence.word_for).join(" or ")
    "\"{spell(names[small.first])}\" {ways} \"{spell(names[small.second])}\""
  })

  // A statement that comes again has the same words, or it wouldn't count as repeated.
  texts = given.map(small => copy spelled[given.find(small) else panic("it's there")])
  var file = World.new().encode().flatten(), course = List<Text>()
  for run in [texts[..3], texts[3..9], texts[9..]] {
    var world = world_in(file)
    for outcome in world.add_all(run.map(text => Proposal("Tale", text))) {
      course.push("{outcome.name} {outcome.cited_numbers() else []}")
    }

    if world.statements().first() is some(first) { _ = world.retract([first.number]) }
    file = world.encode().flatten()
    world = world_in(file)
    known = names.filter(name => world.event(spell(name)) is not none)
    course.push("{names.map(name => known.has(name))}")
    for name in known { course.push("{world.between(spell(known[0]), spell(name))}") }
  }

  course
}

test "what the events are called makes no difference" (given: [SmallFact; 12], seed: u64) {
  var rng = random.new(seed)
  plain_names = List.filled_by(few_events, event => "e{event}")
  expect course_of(odd_names(edit rng), given, name => copy name)
    == course_of(plain_names, given, name => copy name)
}

const unseen: List<Text> = ["", "", "", "\u{ad}", "\u{200b}", "\u{2060}", "\u{feff}"]
const spaces: List<Text> = [" ", "  ", "\t", "\u{a0}", " \u{200b} ", "\u{2009}\u{3000}"]
const apostrophes: List<Text> = ["'", "‘", "’"]

// Returns the name as it might come from another keyboard or word processor.
fn respelled(edit rng: random.Rng, name: Str) -> Text {
  var text = ""
  for c in unicode.nfd(" ".repeat(rng.below(2)) + name + " ".repeat(rng.below(2))).chars {
    text.add(unseen[rng.below(unseen.size)])
    match c {
      ' ' => text.add(spaces[rng.below(spaces.size)])
      '\'' => text.add(apostrophes[rng.below(apostrophes.size)])
      else => text.push_char(if rng.below(2) == 0 { unicode.upper_char(c) } else { c })
    }
  }

  text + unseen[rng.below(unseen.size)]
}

test "how each mention of an event is typed makes no difference" (
  given: [SmallFact; 12],
  seed: u64,
) {
  var rng = random.new(seed)
  names: List<Text> = ["king's fall", "kings fall", "king'sfall", "'fête'", "fête", "fete"]
  expect course_of(names, given, name => respelled(edit rng, name))
    == course_of(List.filled_by(few_events, event => "e{event}"), given, name => copy name)
}

// Some of these count as each other or as nothing, and some only look as if they might.
const name_pieces = " \u{a0}\u{ad}\u{200b}\u{200c}\u{200d}\u{2060}\u{feff}'‘’ʼ`-‐iIıİ\u{301}"

test "two names are one event just when the model says so" {
  pieces = name_pieces.char_list()
  names = pieces.flat_map(one => pieces.map(other => "e{one}{other}x"))
  var world = World.new(), expected = model.World.new()
  texts = names.map(name => "\"{name}\" equals \"{name}\"")
  proposals = texts.map(text => Proposal("Tale", text))
  _ = world.add_all(proposals)
  for proposal in proposals { _ = expected.add(proposal) }
  expect names.map(name => world.event(name)) == names.map(name => expected.event(name))
}

test "the answers don't depend on the order of the statements" (seed: u64) {
  var rng = random.new(seed), world = World.new(), shuffled = World.new()
  _ = world.add_all(plain.random_tale(edit rng, 40, 120).map(text => Proposal("Tale", text)))
  var texts = world.statements().map(statement => statement.text)
  rng.shuffle(edit texts)
  expect shuffled.add_all(texts.map(text => Proposal("Tale", text)))
    .all(outcome => outcome is :accepted(_, _))
  events = world.shelf.keys().map(name => shuffled.event(name) else panic("it's named"))
  for a, event in events {
    row = shuffled.shelf.row(event)
    expect world.shelf.row(Event(a)) == events.map(other => row[other])
  }
}

test "a statement whose hash another has taken is added once" {
  var world = World.new()
  _ = world.say("a before b")
  world.load()
  var index = world.index else panic("it's loaded")
  index.offsets[hash_of("Tale", "b after a")] = 0
  world.index = index
  proposal = Proposal("Tale", "b after a")
  expect world.add_all([proposal, proposal]) == [:accepted(2, []), :repeated(2)]
}

test "an import with many rejections cites just as the model does" {
  set_time_limit(120s)
  var rng = random.new(each(1, 2)), world = World.new(), expected = model.World.new()
  proposals = plain.random_tale(edit rng, 90, 600).map(text => Proposal("Tale", text))
  cited = world.add_all(proposals).map(outcome => outcome.cited_numbers())
  expect cited == proposals.map(proposal => cited_by_model(expected.add(proposal)))
  expect cited.count(numbers => numbers is not none) > 30
}

// Names enough new events to widen the grid, which once changed how later statements were narrowed.
fn wide_contradiction() -> Text {
  "x " + List.filled_by(200, i => "before y{i} and ").join("") + "before x"
}

test "an import saves the same bytes with its rejected statements as without them" (seed: u64) {
  var rng = random.new(seed), world = World.new(), spared = World.new()
  var texts = plain.random_tale(edit rng, 30, 90)
  texts.insert(rng.below(40), wide_contradiction())
  proposals = texts.map(text => Proposal(if text.size % 2 == 0 { "Tale" } else { "Song" }, text))
  var others = List<Proposal>(), outcomes = List<Outcome>()
  for at, outcome in world.add_all(proposals) {
    if outcome is :rejected(_) { continue }
    others.push(proposals[at])
    outcomes.push(outcome)
  }

  expect spared.add_all(others) == outcomes
  expect spared.encode() == world.encode()
}

test "a retraction takes the steps of a world that never saw a rejected statement" {
  var rng = random.new(each(1, 2, 3)), world = World.new(), expected = model.World.new()
  texts = plain.random_tale(edit rng, 30, 90)
  for text in texts[..9] + [wide_contradiction()] + texts[9..] + ["e0 equals e0"] {
    expect world.say(text).cited_numbers() == cited_by_model(expected.add(Proposal("Tale", text)))
  }

  last = world.next_number() - 1
  _ = world.retract([last])
  var fresh = World.new()
  for statement in expected.without([last]).statements { _ = fresh.say(statement.text) }
  fresh.load_ledger()
  for a in 0..Event(fresh.shelf.totals.event_count) {
    for b in 0..a {
      expect world.steps_between(a, b) == fresh.steps_between(a, b)
    }
  }
}

// Returns false if asking about a and b, or contradicting what's known of them, stops the program.
fn is_believed(text: Str, fact: Fact, step: Fact) -> Bool {
  way = each(0..3)
  tasks.isolated(() => {
    var world = World.new()
    world.shelf.push(1, "Tale", text, [fact], ["a", "b"], [Change.of(step, 0, anything)])
    match way {
      0 => world.between("a", "b") == step.allowed
      1 => world.why("a", "b").size == 1
      else => world.say("a after b") is :rejected(_)
    }
  }) catch _ {
    false
  }
}

const a_before_b = Fact { first: 0, second: 1, allowed: mask_of([:before]) }

test "a step that follows from a statement's words is given as an answer, and cited" {
  expect is_believed("a before b", a_before_b, step: a_before_b)
}

test "a made-up step in a world's logs is never given as an answer" {
  sim.allow_panics(1)
  fact = Fact { ..a_before_b, allowed: mask_of([:before, :after]) }
  expect not is_believed("a before or after b", fact, step: a_before_b)
}

test "facts that aren't what a statement's words say are never given as an answer" {
  sim.allow_panics(1)
  text = each("a before or after b", "b before a", "a before c", "a before")
  expect not is_believed(text, a_before_b, step: a_before_b)
}

test "larger worlds answer and cite just as the model does" {
  set_time_limit(120s)
  compare_with_model(each(1, 2, 3), event_count: 130, size: 500)
}
