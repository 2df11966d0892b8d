// What narrowing starts from, and the steps that it takes.
import ./relations { Mask }

// Events are numbered from 0.
pub type Event = u32

// Says that `first` relates to `second` in one of the allowed ways.
pub data Fact { first: Event, second: Event, allowed: Mask }

// All that's needed to take a step again: the cell, and the event that it was narrowed by way of.
pub data Inference { first: Event, via: Event, second: Event }
