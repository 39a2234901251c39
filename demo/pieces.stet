// Pieces of a label, for the tests and the benchmarks. Each is its runs as drawn, bar first.

import stitcher { Label, draw }

// A symbol is a character or a guard.
pub const runs_per_symbol = 6

// These are positions among a label's 15 characters. The middle guard is between the first two.
const last_on_left = 6
const first_on_right = 7
pub const first_check = 13
pub const second_check = 14

// All that comes before the character at this position, guards included.
pub fn runs_before(label: Label, position: Int) -> List<u32> {
  copy draw(label)[..first_run(position)]
}

pub fn runs_at(label: Label, position: Int) -> List<u32> {
  copy draw(label)[first_run(position)..first_run(position) + runs_per_symbol]
}

pub fn runs_after(label: Label, position: Int) -> List<u32> {
  copy draw(label)[first_run(position) + runs_per_symbol..]
}

// Both halves include the middle guard.
pub fn left_half(label: Label) -> List<u32> { runs_before(label, first_on_right) }
pub fn right_half(label: Label) -> List<u32> { runs_after(label, last_on_left) }

// A label whose end guard comes straight after its first check.
pub fn without_second_check(label: Label) -> List<u32> {
  runs_before(label, second_check) + runs_after(label, second_check)
}

// Where a character's runs start. One guard comes before it on the left, and two on the right.
pub fn first_run(position: Int) -> Int {
  runs_per_symbol * (position + if position < first_on_right { 1 } else { 2 })
}
