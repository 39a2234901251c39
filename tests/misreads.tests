// Damage that changes what a label seems to say. Every sweep sees it alike, so votes don't help.

import random
import stitcher { Decoder, Label, MinVotes, draw }
import ../demo/conveyor { folded, random_label, sweep }
import ../demo/pieces { left_half, right_half, runs_before, runs_per_symbol }
import ./parcels { a, b, outcome_after }

test "a fold that changes two characters is refused" {
  runs = folded(Label.parse("PKG-8572-ZQ7X"), 49, 65)
  expect outcome_after([(runs, 50)], min_votes: each(MinVotes(2), 50)) == :bad_check
}

test "parts of two torn labels that pass the first check together are refused" {
  past_middle_guard = copy right_half(b())[runs_per_symbol..]
  expect outcome_after([(runs_before(a(), 10), 8), (past_middle_guard, 2)]) == :bad_check
}

// Three or more wrong characters pass 1 time in 1,369, so about 4 of these are expected.
test "halves of two labels are seldom joined" {
  var rng = random.new(1), decoder = Decoder.new(1), joined = 0
  for _ in 0..5000 {
    sweep(edit decoder, left_half(random_label(edit rng)), 1)
    sweep(edit decoder, right_half(random_label(edit rng)), 1)
    if decoder.end_parcel() != :bad_check { joined += 1 }
  }

  expect joined <= 10
}
