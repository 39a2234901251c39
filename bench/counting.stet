// Counts what becomes of simulated parcels, for rates.stet and matching.stet.

import random { Rng }
import stitcher { Decoder, Label, Match, Outcome }

// Prints how many parcels there were of each kind. `try_parcel` sends one past the decoder, and
// returns its kind. Each measurement starts from `fresh` and a fixed seed, so it can be repeated.
pub fn measure(
  name: Str,
  parcels: Int,
  fresh: Decoder,
  try_parcel: fn(edit Decoder, edit Rng) -> Text,
) {
  var rng = random.new(1), decoder = copy fresh, kinds = Map<Text, Int>()
  for _ in 0..parcels { kinds.increment(try_parcel(edit decoder, edit rng)) }

  counts = kinds.map((kind, count) => "{count} {kind}").join(", ")
  Console.print("{name}: of {parcels}, {counts}")
}

// A kind is in capitals if the parcel would go to the wrong address.
pub fn kind_of_outcome(outcome: Outcome, printed: Label) -> Text {
  match outcome {
    :label(label) => if label == printed { "read" } else { "MISREAD" }
    :incomplete(_) => "incomplete"
    else => "{outcome}"
  }
}

pub fn kind_of_match(answer: Match, printed: Label) -> Text {
  match answer {
    :expected(label) | :unexpected(label) => kind_of_outcome(:label(label), printed)
    :matched(label) => if label == printed { "matched" } else { "MISMATCHED" }
    else => "{answer}"
  }
}
