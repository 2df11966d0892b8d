// Replaces stories' statements with those of their new drafts.
import ./entry { Statement }
import ./naming
import ./saved { Opened }
import ./sentence
import ./tale { Draft }
import ./world { Conflicts, World }

pub data UnknownStory { title: Text }

// What has to change for some stories to have just their drafts' statements.
data Plan {
  kept: Size,
  dropped: List<Int>,  // The numbers of the statements to retract.
  new: List<Size>,     // The positions of the drafts to try.
}

fn Plan.of(statements: [Statement], stories: [Str], drafts: [Draft]) -> Plan {
  named = Set.of(stories)
  drafted = Set.of(drafts.map(draft => (draft.story, draft.text)))
  var plan = Plan { kept: 0, dropped: [], new: [] }, found = Set<Str>(), had = Set<(Str, Str)>()
  for statement in statements {
    (story, text) = (statement.story[..], statement.text[..])
    if not named.has(story) { continue }
    found.add(story)
    if drafted.has((story, text)) {
      had.add((story, text))
      plan.kept += 1
    } else {
      plan.dropped.push(statement.number)
    }
  }

  for title in stories {
    if not found.has(title) { fail UnknownStory { title } }
  }

  for at, draft in drafts {
    if had.add((draft.story, draft.text)) { plan.new.push(at) }
  }

  plan
}

// Drafts are given by their positions.
pub data Revision {
  kept: Size,
  retracted: List<Statement>,
  first_number: Int,  // The accepted drafts have the numbers from this one on.
  accepted: List<Size> = [],
  rejected: List<(Size, List<Statement>)> = [],  // Each with what's cited against it.
  new_events: List<Text> = [],
  lost_events: List<Text> = [],
}

// For more numbers than this, it's quicker to read the whole world than to find each in its file.
const few_numbers = 200

// The drafts are all of these stories' lines. If any is rejected, the world is left partly revised,
// and mustn't be saved.
pub fn revise(edit opened: Opened, stories: [Str], drafts: [Draft]) -> Revision {
  plan = Plan.of(opened.statements(), stories, drafts) catch UnknownStory(unknown) {
    // `import` would be refused by a world with conflicts, so the editor needs those too.
    _ = opened.world() catch Conflicts(found) {
      fail Conflicts { ..found, unknown_story: unknown.title }
    }

    fail unknown
  }

  if plan.dropped.size > few_numbers and edit opened is :current(saved) { saved.load() }
  retracted = opened.retract(plan.dropped)
  dropped_events = events_in(retracted)
  edit world = opened.world()
  var revision = Revision { kept: plan.kept, retracted, first_number: world.next_number() }
  _ = world.add_each(plan.new.map(at => drafts[at]), (turn, outcome) => match outcome {
    :accepted(_, names) => {
      revision.accepted.push(plan.new[turn])
      revision.new_events.extend(names.filter(name => not dropped_events.has(naming.key_for(name))))
    }
    :rejected(cited) => revision.rejected.push((plan.new[turn], cited))
    :repeated(_) => panic("only new lines are tried, once each")
  })

  left = Set.of(world.event_keys())
  for key, name in dropped_events {
    if not left.has(key) { revision.lost_events.push(name) }
  }

  revision
}

// Returns the events' names by their keys, spelled and ordered as they first appear.
fn events_in(statements: [Statement]) -> Map<Text, Text> {
  var names = Set<Str>(), events = Map<Text, Text>()
  for statement in statements {
    parsed = sentence.parse(statement.text, is_saved: true) catch _ {
      panic("only statements are saved")
    }

    names.add(parsed.subject)
    for clause in parsed.clauses { names.add(clause.object) }
  }

  for name in names { _ = events.get_or_insert(naming.key_for(name), name) }
  events
}
