// Puts statements to a world, and words what comes of it.
import ./tale { Draft }
import ./world { Statement, World }

// Narrowing can miss a contradiction, so this is the only way to say that none turned up.
const none_found = "No contradiction found, which doesn't prove that there is none."

// `place` says where a statement was read, such as "salt.tale:4".
pub data Submission { place: Text, draft: Draft }

pub data Report { text: Text, rejected: Int = 0 }

// Offers each statement in turn. One that's rejected doesn't stop those after it.
pub fn submit(edit world: World, submissions: [Submission]) -> Report {
  var text = "", places = Map<Int, Text>(), repeated = 0, rejected = 0
  for submission in submissions {
    match world.add(submission.draft) {
      :accepted(number, _) => places[number] = submission.place
      :repeated(_) => repeated += 1
      :rejected(cited) => {
        rejected += 1
        text.add(contradiction(cited, places, submission))
      }
    }
  }

  text.add("{places.size.with_noun("statement", "statements")} would be added")
  if repeated > 0 { text.add(", {repeated} already there") }
  text.add(if rejected > 0 { ", {rejected} rejected.\n" } else { ".\n{none_found}\n" })
  Report { text, rejected }
}

fn contradiction(cited: [Statement], places: Map<Int, Text>, rejected: Submission) -> Text {
  var rows = cited.map(statement => {
    label = places.get(statement.number) else "#{statement.number}"
    (copy label, "[{statement.story}] {statement.text}")
  })

  rows.push((rejected.place, "[{rejected.draft.story}] {rejected.draft.text}"))
  verdict = if cited.is_empty() {
    "This can't be true"
  } else {
    "These can't all be true, so the last is rejected"
  }

  "Contradiction. {verdict}:\n{two_columns(rows)}\n"
}

fn two_columns(rows: [(Text, Text)]) -> Text {
  width = rows.map(row => row.0.char_count()).max() else return ""
  rows.map(((label, rest)) => "  {label.pad_end(width)}  {rest}\n").join("")
}
