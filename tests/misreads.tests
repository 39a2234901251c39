// Damage that changes what a label seems to say. Every sweep sees it alike, so votes don't help.

import stitcher { Decoder, Label, MinVotes, draw }
import ../demo/conveyor { folded, sweep }

test "a fold that changes two characters is refused" {
  var decoder = Decoder.new(each(MinVotes(2), 50))
  sweep(edit decoder, folded(Label.parse("PKG-8572-ZQ7X"), 49, 65), 50)
  expect decoder.end_parcel() == :bad_check
}

test "parts of two torn labels that pass the first check together are refused" {
  var decoder = Decoder.new()
  sweep(edit decoder, draw(Label.parse("PKG-0042-ZQ7X"))[..72], 8)
  sweep(edit decoder, draw(Label.parse("1Z999AN101234"))[54..], 2)
  expect decoder.end_parcel() == :bad_check
}
