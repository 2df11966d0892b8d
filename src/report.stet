// Words what came of a command. Nothing here reads or changes a world, or decides if it's saved.
import printf
import ./entry { Statement }
import ./relations { Relation, has }
import ./replacement { Replacement }
import ./revision { EventChanges, Revision }
import ./saved { Unknown }
import ./sentence { word_for }
import ./submission { Tally }
import ./tale { Proposal }
import ./world { Answer, Conflicts }

// Narrowing can miss a contradiction, so this is the only way to say that none turned up.
const none_found = "No contradiction found, which doesn't prove that there is none."
const may_be_impossible = "What isn't ruled out may still be impossible.\n"

// Where a statement was read.
pub type Place = command_line | line(file: Str, number: Int)

fn Place.text(self) -> Text {
  if self is :line(file, number) { "{printf.replace_control_chars(file)}:{number}" } else { "new" }
}

// Each proposal has a place. The stories are those that tale files name, even with no statements.
pub data Submissions {
  stories: Set<Str> = Set(),
  proposals: List<Proposal> = [],
  places: List<Place> = [],
}

// What to print, and how many statements it says were rejected.
pub data Report { text: Text, rejected: Int = 0 }

// New events are named, so that a misspelled one is noticed.
const most_events_named = 10

// If the world won't be saved, the new statements' numbers would mean nothing, so they're cited by
// their places.
pub fn rejection(
  submissions: Submissions,
  at: Size,
  cited: [Statement],
  so_far: Tally,
  will_save: Bool,
) -> Text {
  unsaved: [Size] = if will_save { [] } else { so_far.accepted }
  contradiction(submissions.citation(at, cited, unsaved, so_far.first_number))
}

// `rejections` has the text of each `rejection`, and the totals follow it.
pub fn submission(take rejections: Text, tally: Tally, will_save: Bool) -> Report {
  // Finding no contradiction always comes with its warning.
  claim if result.rejected == 0 { result.text.ends_with("{none_found}\n") }

  Tally { first_number, accepted, new_events, repeated, rejected } = tally
  var text = rejections
  text.add(accepted.size.with_noun("statement", "statements"))
  text.add(if will_save { " added" } else { " would be added" })
  if will_save { text.add(as_numbers(first_number, accepted.size)) }
  if repeated > 0 { text.add(", {repeated} already there") }
  text.add(if rejected > 0 { ", {rejected} rejected.\n" } else { ".\n" })
  text.add(events_line("New events", new_events))
  if rejected == 0 { text.add("{none_found}\n") }
  Report { text, rejected }
}

// Returns rows for the statements that are cited against a proposal, and then for it. Those in
// `unsaved` have the numbers from `first_number` on, and are labeled by their places instead.
fn Submissions.citation(
  self,
  at: Size,
  cited: [Statement],
  unsaved: [Size],
  first_number: Int,
) -> List<(Text, Text)> {
  rows = cited.map(statement => {
    proposal = unsaved.get(statement.number - first_number)
    label = if proposal is some(cited_at) {
      @places[cited_at].text()
    } else {
      "#{statement.number}"
    }

    (label, quoted(statement.story, statement.text))
  })

  rows + [(@places[at].text(), quoted(@proposals[at].story, @proposals[at].text))]
}

pub fn revision(revised: Revision, submissions: Submissions, will_save: Bool) -> Report {
  claim if result.rejected == 0 { result.text.ends_with("{none_found}\n") }
  claim result.rejected == revised.rejected.size

  if not revised.rejected.is_empty() { return rejected_revision(revised, submissions) }
  Revision { kept, retracted, accepted, .. } = revised
  (retracting, adding, revising) = if will_save {
    ("Retracted", "Added", "revised")
  } else {
    ("Would retract", "Would add", "would be revised")
  }

  added = List.filled_by(accepted.size, turn => {
    (proposal, place) = (submissions.proposals[accepted[turn]], submissions.places[accepted[turn]])
    label = if will_save { "#{revised.first_number + turn}" } else { place.text() }
    (label, quoted(proposal.story, proposal.text))
  })

  var text = ""
  if not retracted.is_empty() { text.add("{retracting}:\n{numbered(retracted)}") }
  if not added.is_empty() { text.add("{adding}:\n{two_columns(added)}") }
  text.add(submissions.stories.size.with_noun("story", "stories"))
  text.add(" {revising}: {kept} kept, {retracted.size} retracted, {added.size} added.\n")
  text.add(events_lines(revised.events))
  text.add("{none_found}\n")
  Report { text }
}

fn rejected_revision(revised: Revision, submissions: Submissions) -> Report {
  var text = ""
  for (at, cited) in revised.rejected {
    text.add(contradiction(submissions.citation(at, cited, revised.accepted, revised.first_number)))
  }

  rejected = revised.rejected.size
  text.add("Nothing was revised: {rejected.with_noun("statement", "statements")} rejected.\n")
  Report { text, rejected }
}

pub fn replacement(replaced: Replacement, words: Str, will_save: Bool) -> Report {
  claim if result.rejected == 0 { result.text.ends_with("{none_found}\n") }
  claim if replaced.outcome is :rejected(_) { result.rejected == 1 }

  Replacement { original, outcome, events } = replaced
  (new_label, row) = (Place.command_line.text(), quoted(original.story, words))
  (heading, label) = match outcome {
    :accepted(number, _) => if will_save {
      ("Added", "#{number}")
    } else {
      ("Would add", new_label)
    }
    :repeated(number) => ("Already there", "#{number}")
    :rejected(cited) => {
      citation = contradiction(cited.map(numbered_row) + [(new_label, row)])
      return Report { text: "{citation}Nothing was replaced: 1 statement rejected.\n", rejected: 1 }
    }
  }

  retracting = if will_save { "Retracted" } else { "Would retract" }
  var text = ""
  if not replaced.repeats_original() { text.add("{retracting}:\n{numbered([original])}") }
  text.add("{heading}:\n{two_columns([(label, row)])}")
  text.add(events_lines(events))
  text.add("{none_found}\n")
  Report { text }
}

// Returns the words that follow "there's".
pub fn lack_of(unknown: Unknown) -> Text {
  match unknown {
    :statement(number) => "no statement #{number}"
    :story(title) => {
      "no statement from [{title}], so check its title, or use `import` for a new story"
    }
  }
}

table as_numbers(first: Int, count: Size) -> Text {
  _ | 0 => ""
  _ | 1 => " as #{first}"
  _ | _ => " as #{first} to #{first + count - 1}"
}

fn events_lines(events: EventChanges) -> Text {
  events_line("New events", events.new) + events_line("Events no longer mentioned", events.lost)
}

fn events_line(heading: Str, names: [Text]) -> Text {
  if names.is_empty() { "" } else { "{heading}: {some_of(names)}.\n" }
}

fn some_of(names: [Text]) -> Text {
  named = names.first_items(most_events_named).join(", ")
  if names.size > most_events_named {
    "{named} and {names.size - most_events_named} more"
  } else {
    named
  }
}

// The last row is the rejected statement's.
fn contradiction(rows: [(Text, Text)]) -> Text {
  verdict = if rows.size == 1 {
    "This can't be true"
  } else {
    "These can't all be true, so the last is rejected"
  }

  "Contradiction. {verdict}:\n{two_columns(rows)}\n"
}

// Lists the ways in which one event may still relate to another.
pub fn answer(found: Answer, first_name: Str, second_name: Str, says_why: Bool) -> Text {
  claim result.ends_with(may_be_impossible)

  Answer { remaining, reasons } = found
  rows = Relation.all
    .filter(relation => has(remaining, relation))
    .map(relation => (word_for(relation), meaning(relation, second_name)))

  var text = "How {first_name} may relate to {second_name} ({rows.size} of 13 not ruled out):\n"
  text.add(two_columns(rows))
  if says_why and not reasons.is_empty() {
    text.add("The rest are ruled out by:\n{numbered(reasons)}")
  }

  text + may_be_impossible
}

table meaning(relation: Relation, other: Str) -> Text {
  :before        | _ => "ended before {other} began"
  :meets         | _ => "ended just as {other} began"
  :overlaps      | _ => "began first, and ended partway through {other}"
  :starts        | _ => "began with {other}, and ended first"
  :during        | _ => "began and ended partway through {other}"
  :finishes      | _ => "began partway through {other}, and ended with it"
  :equals        | _ => "began and ended with {other}"
  :after         | _ => "began after {other} ended"
  :met_by        | _ => "began just as {other} ended"
  :overlapped_by | _ => "began partway through {other}, and outlasted it"
  :started_by    | _ => "began with {other}, and outlasted it"
  :contains      | _ => "began first, and outlasted {other}"
  :finished_by   | _ => "began first, and ended with {other}"
}

// Writes the world as a tale file, with each statement's number in a comment.
pub fn listing(all: [Statement]) -> Text {
  stories = all.chunks_by(statement => statement.story).map(statements => {
    lines = statements.map(statement => "{statement.text}  #{statement.number}\n")
    "[{statements[0].story}]\n{lines.join("")}"
  })

  stories.join("\n")
}

pub fn retraction(statements: [Statement]) -> Text { "Retracted:\n{numbered(statements)}" }

// Says why a world that an earlier version saved can't be used yet.
pub fn conflicts(found: Conflicts, unknown: Unknown? = none) -> Text {
  var text = "this world's statements conflict, now that names that look the same are one event\n\n"
  for list in found.lists {
    verdict = if list.size == 1 { "This can't be true" } else { "These can't all be true" }
    text.add("{verdict}:\n{numbered(list)}\n")
  }

  if unknown is some(named) { text.add("There's {lack_of(named)}.\n") }
  text + "Nothing was changed. One `retract` has to end them all, as the last of each would."
}

fn numbered(statements: [Statement]) -> Text { two_columns(statements.map(numbered_row)) }

fn numbered_row(statement: Statement) -> (Text, Text) {
  ("#{statement.number}", quoted(statement.story, statement.text))
}

fn quoted(story: Str, text: Str) -> Text { "[{story}] {text}" }

fn two_columns(rows: [(Text, Text)]) -> Text {
  width = rows.map(row => row.0.char_count()).max() else return ""
  var text = ""
  for (label, rest) in rows { text.add("  {label.pad_end(width)}  {rest}\n") }
  text
}
