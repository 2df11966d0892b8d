// Corrects one statement, which is given by its number.
import ./entry { Statement }
import ./revision { EventChanges }
import ./saved { Opened }
import ./tale { Correction }
import ./world { Outcome }

pub data Replacement {
  original: Statement,
  outcome: Outcome,  // What came of the new words. The original's own repeat its number.
  events: EventChanges = EventChanges {},
}

// If the new words are rejected, the world is left without the original, and mustn't be saved.
pub fn replace_statement(edit opened: Opened, number: Int, correction: Correction) -> Replacement {
  if opened.statement(number) is some(original) and original.text == correction.text {
    _ = opened.retract([])  // This fails if the world's statements conflict.
    return Replacement { original, outcome: :repeated(number) }
  }

  retracted = opened.retract([number])
  :current(world) = edit opened else panic("a retraction converts it")
  original = retracted[0]
  var told: Outcome? = none
  _ = world.add_each([correction.in_story(original.story)], (_, outcome) => { told = outcome })
  outcome = told else panic("each draft's outcome is told")

  var events = EventChanges { new: if outcome is :accepted(_, names) { names } else { [] } }
  events.compare(retracted, left: world.event_keys())
  Replacement { original, outcome, events }
}
