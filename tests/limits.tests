// Examples of the limits in README.md, where the outcome isn't what's on the parcel. These record
// what happens today, and not what should. If one improves, rewrite its limit.

import random
import stitcher { Decoder, Label, MinVotes, draw }
import ../demo/conveyor { Sticker, folded, sweep }

test "a fold that changes three characters can turn one label into another" {
  var decoder = Decoder.new(50)
  sweep(edit decoder, folded(Label.parse("58BV3PD9U2QHR"), 57, 75), 50)
  expect "{decoder.end_parcel()}" == "58BBQMD9U2QHR"
}

test "five thousand sweeps can make one label a conflict, unless more votes are asked for" {
  var rng = random.new(7)
  label = Label.parse("PKG-0042-ZQ7X")
  sweeps = Sticker { label, tilt: 15.0, pitch: 0.02 }.sweeps(edit rng)
  for (min_votes, expected) in [(MinVotes(2), "conflict"), (MinVotes(5), "PKG-0042-ZQ7X")] {
    var decoder = Decoder.new(min_votes)
    conveyor.scan(edit decoder, sweeps)
    expect "{decoder.end_parcel()}" == expected
  }
}

test "a lead of 9 to 1 is lost once the leader's count has stopped" {
  var decoder = Decoder.new()
  sweep(edit decoder, draw(Label.parse("PKG-0042-ZQ7X")), 9 * 16_384)
  sweep(edit decoder, draw(Label.parse("AKG-0042-ZQ7X"))[..12], 16_384)
  expect decoder.end_parcel() == :disputed
}
