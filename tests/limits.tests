// An example for each open question in NOTES.md where the outcome isn't what's on the parcel. These
// record what happens today, and not what should. If one improves, rewrite its question.

import random
import stitcher { Decoder, Label, MinVotes, draw }
import ../demo/conveyor { Sticker }

fn sweep(edit decoder: Decoder, runs: [u32], times: Int) {
  for _ in 0..times {
    decoder.push_all(:dark, runs)
    decoder.end_sweep()
  }
}

// The runs of a label whose modules from `from` to `to` are hidden in a fold.
fn folded(label: Label, from: Int, to: Int) -> List<u32> {
  var is_dark = List<Bool>()
  for at, width in draw(label) { is_dark.grow_by(width, at % 2 == 0) }
  is_dark.remove_range(from, to)
  is_dark.chunks_by(shade => shade).map(run => u32(run.size))
}

test "a fold can turn one label into another, however many votes are asked for" {
  var decoder = Decoder.new(50)
  sweep(edit decoder, folded(Label.parse("PKG-8572-ZQ7X"), 49, 65), 50)
  expect "{decoder.end_parcel()}" == "PKGRQ572-ZQ7X"
}

test "two torn labels can be joined, even if they disagree at three positions" {
  var decoder = Decoder.new()
  sweep(edit decoder, draw(Label.parse("PKG-0042-ZQ7X"))[..72], 8)
  sweep(edit decoder, draw(Label.parse("1Z999AN101234"))[54..], 2)
  expect "{decoder.end_parcel()}" == "PKG-0042-Z234"
}

test "five thousand sweeps can make one label a conflict, unless more votes are asked for" {
  var rng = random.new(7)
  label = Label.parse("PKG-0042-ZQ7X")
  sweeps = Sticker { label, tilt: 15.0, pitch: 0.02 }.sweeps(edit rng)
  for (min_votes, expected) in [(MinVotes(2), "conflict"), (MinVotes(5), "PKG-0042-ZQ7X")] {
    var decoder = Decoder.new(min_votes)
    conveyor.scan(edit decoder, sweeps)
    expect "{decoder.end_parcel()}" == expected
  }
}

test "a lead of 9 to 1 is lost once the leader's count has stopped" {
  var decoder = Decoder.new()
  sweep(edit decoder, draw(Label.parse("PKG-0042-ZQ7X")), 9 * 16_384)
  sweep(edit decoder, draw(Label.parse("AKG-0042-ZQ7X"))[..12], 16_384)
  expect decoder.end_parcel() == :disputed
}
