// Replaces stories' statements with those of their new drafts.
import ./effect { Effect }
import ./entry { Statement, Wording }
import ./naming
import ./saved { Opened, UnknownAmidConflicts }
import ./sentence
import ./tale { Proposal }
import ./world { Conflicts, World, wording_of }

pub data UnknownStory { title: Text }

spec fn is_line_of(proposal: Proposal, wording: Wording) -> Bool {
  wording.story == proposal.story and wording.text == proposal.text
}

spec fn is_proposed(wording: Wording, proposals: [Proposal]) -> Bool {
  any proposal in proposals { is_line_of(proposal, wording) }
}

spec fn is_dropped(wording: Wording, stories: [Str], proposals: [Proposal]) -> Bool {
  (any title in stories { wording.story == title }) and not is_proposed(wording, proposals)
}

// What has to change for some stories to have just their drafts' statements.
data Plan {
  kept: Size,
  dropped: List<Int>,  // The numbers of the statements to retract.
  new: List<Size>,     // The positions of the proposals to try.
}

spec fn Plan.tries(self, proposal: Proposal, proposals: [Proposal]) -> Bool {
  any at in @new {
    at < proposals.size
      and proposals[at].story == proposal.story
      and proposals[at].text == proposal.text
  }
}

fn Plan.of(statements: [Statement], stories: [Str], proposals: [Proposal]) -> Plan {
  claim if succeeds {
    every number: Int {
      result.dropped.has(number) == any statement in statements {
        statement.number == number and is_dropped(statement.wording(), stories, proposals)
      }
    }
  }

  // Each line is there already, or is tried.
  claim if succeeds {
    (every at in result.new { at < proposals.size }) and every proposal in proposals {
      (any statement in statements { is_line_of(proposal, statement.wording()) })
        or result.tries(proposal, proposals)
    }
  }

  named = Set.of(stories)
  drafted = Set.of(proposals.map(proposal => (proposal.story, proposal.text)))
  var plan = Plan { kept: 0, dropped: [], new: [] }, found = Set<Str>(), had = Set<(Str, Str)>()
  for statement in statements {
    (story, text) = (statement.story[..], statement.text[..])
    if not named.has(story) { continue }
    found.add(story)
    if drafted.has((story, text)) {
      had.add((story, text))
      plan.kept += 1
    } else {
      plan.dropped.push(statement.number)
    }
  }

  for title in stories {
    if not found.has(title) { fail UnknownStory { title } }
  }

  for at, proposal in proposals {
    invariant every tried in plan.new { tried < at }
    invariant every done in proposals[..at] { had.has((done.story, done.text)) }
    invariant every line in had {
      (any statement in statements { statement.story == line.0 and statement.text == line.1 })
        or any tried in plan.new {
          proposals[tried].story == line.0 and proposals[tried].text == line.1
        }
    }

    if had.add((proposal.story, proposal.text)) { plan.new.push(at) }
  }

  plan
}

// Proposals are given by their positions.
pub data Revision {
  kept: Size,
  retracted: List<Statement>,
  first_number: Int,  // The accepted proposals have the numbers from this one on.
  accepted: List<Size> = [],
  rejected: List<(Size, List<Statement>)> = [],  // Each with what's cited against it.
  events: EventChanges = EventChanges {},
}

pub fn Revision.effect(self) -> Effect {
  // A revision with a rejection gives no reason to save the world.
  claim if not @rejected.is_empty() { result == :abandoned }

  if not @rejected.is_empty() { return :abandoned }
  if @retracted.is_empty() and @accepted.is_empty() { :confirmed } else { :changed }
}

// The events that a world has gained and lost.
pub data EventChanges { new: List<Text> = [], lost: List<Text> = [] }

// For more numbers than this, it's quicker to read the whole world than to find each in its file.
const few_numbers = 200

// The proposals are all the lines of these stories' drafts. If any is rejected, the world is left
// partly revised, and mustn't be saved.
pub fn revise(edit opened: Opened, stories: [Str], proposals: [Proposal]) -> Revision {
  // Just the statements that aren't dropped stay, with their numbers, stories and words.
  claim if succeeds and (old opened).is_sound() and opened.is_steady() {
    opened.is_sound() and every wording: Wording {
      if (old opened).has(wording) {
        opened.has(wording) == not is_dropped(wording, stories, proposals)
      }
    }
  }

  // Any other statement is a line of the drafts, with a number that hasn't been given before.
  claim if succeeds and (old opened).is_sound() and opened.is_steady() {
    every wording: Wording {
      if opened.has(wording) and not (old opened).has(wording) {
        is_proposed(wording, proposals) and wording.number >= (old opened).next_number()
      }
    }
  }

  // No line is left out unless a rejection is reported.
  claim if succeeds
      and (old opened).is_sound()
      and opened.is_steady()
      and result.rejected.is_empty() {
    every proposal in proposals {
      any wording: Wording { opened.has(wording) and is_line_of(proposal, wording) }
    }
  }

  plan = plan_for(edit opened, stories, proposals)
  retracted = opened.retract(plan.dropped)
  :current(world) = edit opened else panic("a retraction converts it")
  var revision = Revision { kept: plan.kept, retracted, first_number: world.next_number() }
  revision.try_lines(edit world, proposals, plan.new)
  revision.events.compare(revision.retracted, left: world.event_keys())
  revision
}

fn plan_for(edit opened: Opened, stories: [Str], proposals: [Proposal]) -> Plan {
  claim if succeeds { opened.keeps(old opened) }
  claim if succeeds and (old opened).is_sound() {
    every wording: Wording {
      if opened.has(wording) {
        result.dropped.has(wording.number) == is_dropped(wording, stories, proposals)
      }
    }
  }

  claim if succeeds {
    every at in result.new { at < proposals.size }
  }

  claim if succeeds and (old opened).is_sound() {
    every proposal in proposals {
      (any wording: Wording { opened.has(wording) and is_line_of(proposal, wording) })
        or result.tries(proposal, proposals)
    }
  }

  plan = Plan.of(opened.statements(), stories, proposals) catch UnknownStory(unknown) {
    // `import` would be refused by a world with conflicts, so the editor needs those too.
    opened.convert() catch Conflicts(conflicts) {
      fail UnknownAmidConflicts { unknown: :story(unknown.title), conflicts }
    }

    fail unknown
  }

  if plan.dropped.size > few_numbers { opened.load() }
  plan
}

// Offers the proposals at these positions, none of which the world has.
fn Revision.try_lines(edit self, edit world: World, proposals: [Proposal], new: [Size]) {
  spec was = (old world).register()
  proved require every at in new { at < proposals.size }
  claim if succeeds { world.is_steady() == (old world).is_steady() }
  claim if succeeds and (old world).is_sound() {
    world.is_sound() and every wording: Wording {
      if was.has(wording) {
        world.register().has(wording)
      } else if world.register().has(wording) {
        is_proposed(wording, proposals) and wording.number >= was.next_number
      }
    }
  }

  claim if succeeds and (old world).is_sound() and @rejected.is_empty() {
    every at in new {
      any wording: Wording {
        world.register().has(wording) and is_line_of(proposals[at], wording)
      }
    }
  }

  end = world.next_number() + new.size
  lines = new.map(at => proposals[at])
  _outcomes = world.add_each(lines, (turn, outcome) => match outcome {
    :accepted(_, names) => {
      @accepted.push(new[turn])
      @events.new.extend(names)
    }
    :rejected(cited) => @rejected.push((new[turn], cited))
    :repeated(_) => panic("only new lines are tried, once each")
  })

  if @rejected.is_empty() and world.next_number() != end {
    panic("each line that isn't rejected should take a number")
  }

  prove if (old world).is_sound() and @rejected.is_empty() {
    every turn, line in lines {
      _outcomes[turn] is :accepted(number, _) and world.register().has(wording_of(line, number))
    }
  }
}

// An event of a retracted statement isn't new, and is lost unless its key is among those `left`.
pub fn EventChanges.compare(edit self, retracted: [Statement], left: [Text]) {
  (dropped, keys) = (events_in(retracted), Set.of(left))
  @new.retain(name => not dropped.has(naming.key_for(name)))
  for key, name in dropped {
    if not keys.has(key) { @lost.push(name) }
  }
}

// Returns the events' names by their keys, spelled and ordered as they first appear.
fn events_in(statements: [Statement]) -> Map<Text, Text> {
  var names = Set<Str>(), events = Map<Text, Text>()
  for statement in statements {
    parsed = sentence.of(statement)
    names.add(parsed.subject)
    for clause in parsed.clauses { names.add(clause.object) }
  }

  for name in names { _ = events.get_or_insert(naming.key_for(name), name) }
  events
}
