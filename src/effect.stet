// Decides whether a world is saved, from what a command has done to it in memory.

pub type Effect =
  | changed    // It added or retracted a statement.
  | confirmed  // It changed nothing, but found that a statement is already there.
  | untouched
  | abandoned  // It retracted statements to make way for words that were then rejected.

// `was_interrupted` says that the last run that added to the world's file didn't finish. What that
// run wrote may read back without being on the disk, so the world is saved afresh before anyone is
// told that a statement is already there.
pub table needs_saving(effect: Effect, was_interrupted: Bool) -> Bool {
  :changed   | _ => true
  :confirmed | _ => was_interrupted
  :untouched | _ => false
  :abandoned | _ => false
}

// Saving abandoned work would lose the statements that it retracted.
claim every was_interrupted: Bool { not needs_saving(:abandoned, was_interrupted) }
