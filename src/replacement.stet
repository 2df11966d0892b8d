// Corrects one statement, which is given by its number.
import ./effect { Effect }
import ./entry { Statement, Wording }
import ./revision { EventChanges }
import ./saved { Opened }
import ./tale { Correction }
import ./world { Outcome }

pub data Replacement {
  original: Statement,
  outcome: Outcome,  // What came of the new words. The original's own repeat its number.
  events: EventChanges = EventChanges {},
}

pub fn Replacement.repeats_original(self) -> Bool { @outcome == :repeated(@original.number) }

pub fn Replacement.effect(self) -> Effect {
  // Rejected words give no reason to save the world, so the original stays in its file.
  claim if @outcome is :rejected(_) { result == :abandoned }

  if @outcome is :rejected(_) { return :abandoned }
  if @repeats_original() { :confirmed } else { :changed }
}

// If the new words are rejected, the world is left without the original, and mustn't be saved.
pub fn replace_statement(edit opened: Opened, number: Int, correction: Correction) -> Replacement {
  spec was = old opened

  // The original has the number that was given, and stays only if the words are its own.
  claim if succeeds and was.is_sound() and opened.is_steady() {
    was.has(result.original.wording())
      and result.original.number == number
      and opened.has(result.original.wording()) == (result.original.text == correction.text)
  }

  // Every other statement keeps its number, story and words.
  claim if succeeds and was.is_sound() and opened.is_steady() {
    opened.is_sound() and every wording: Wording {
      if was.has(wording) and wording.number != number { opened.has(wording) }
    }
  }

  // All that can be added is the new words, in the original's story and with the next number.
  claim if succeeds and was.is_sound() and opened.is_steady() {
    every wording: Wording {
      if opened.has(wording) and not was.has(wording) {
        wording == Wording {
          number: was.next_number(),
          story: result.original.story,
          text: correction.text,
        }
      }
    }
  }

  // Unless they're reported as rejected, the story has them, under the number that's reported.
  claim if succeeds
      and was.is_sound()
      and opened.is_steady()
      and result.outcome is :accepted(given, _) | :repeated(given) {
    opened.has(Wording { number: given, story: result.original.story, text: correction.text })
  }

  // They're never held against the words that they correct.
  claim if succeeds
      and was.is_sound()
      and opened.is_steady()
      and result.outcome is :rejected(cited) {
    every statement in cited { was.has(statement.wording()) and statement.number != number }
  }

  if opened.statement(number) is some(original) and original.text == correction.text {
    opened.convert()  // Nothing is retracted, so any conflicts in the world still stand.
    return Replacement { original, outcome: :repeated(number) }
  }

  retracted = opened.retract([number])
  :current(world) = edit opened else panic("a retraction converts it")
  original = retracted[0]
  outcome = world.add(correction.in_story(original.story))
  var events = EventChanges { new: if outcome is :accepted(_, names) { names } else { [] } }
  events.compare(retracted, left: world.event_keys())
  Replacement { original, outcome, events }
}
