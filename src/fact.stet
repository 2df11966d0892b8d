// What narrowing starts from, and the steps that it takes.
import ./relations { Mask }

// Events are numbered from 0.
pub type Event = u32

// Says that `first` relates to `second` in one of the allowed ways.
pub data Fact { first: Event, second: Event, allowed: Mask }

// All that's needed to take a step again: the cell, and the event that it was narrowed by way of.
pub data Inference { first: Event, via: Event, second: Event }

// A cell is narrowed by the fact at some position, or by how both its events relate to a third.
pub type Cause = fact(u32) | via(Event)

// How `first` relates to `second` was narrowed to the ways that the cause allows.
pub data Step { first: Event, second: Event, allowed: Mask, cause: Cause }
