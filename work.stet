// Bounds on the decoder's work, written for claims. None of this is built.
//
// They're numbers of their own, so that they don't grow with the constants of the code they check.

import ./symbols { recognize }
import ./votes { Votes }

// In each direction, that's one guard, the 8 symbols before it and the 9 after it.
const lookups_per_bar = 36

// In each direction, that's a label's 15 characters.
const votes_per_bar = 30

// What the ring has yet to look at when a parcel ends. Every other run is a bar.
pub const waiting_runs = 60
pub const waiting_bars = 30

// The search for a second label takes one step of the checks for each pair of remainders, for each
// character at each position. It never lists the table's 37^15 choices.
pub const steps_per_character = 37 * 37
pub const steps_per_position = 37 * steps_per_character
pub const steps_per_search = 15 * steps_per_position

// An outcome takes one search, and then checks the 15 leading characters.
pub const steps_per_outcome = steps_per_search + 15

// Whether the lookups and votes so far are no more than this many bars can set off.
pub spec fn is_within_bars(bars: Int) -> Bool {
  recognize.calls.size <= lookups_per_bar * bars and Votes.add.calls.size <= votes_per_bar * bars
}
