// Examples of the limits in README.md, where the outcome isn't what's on the parcel. These record
// what happens today, and not what should. If one improves, rewrite its limit.

import random
import stitcher { Decoder, Label, MinVotes, Outcome, draw }
import ../demo/conveyor { Sticker, folded, sweep }
import ../demo/pieces {
  left_half, right_half, runs_after, runs_at, runs_before, without_second_check,
}
import ./parcels { Part, a, b, draw_at, outcome_after, report_after }

test "a fold that changes three characters can turn one label into another" {
  outcome = outcome_after([(folded(Label.parse("58BV3PD9U2QHR"), 57, 75), 50)], min_votes: 50)
  expect "{outcome}" == "58BBQMD9U2QHR"
}

test "five thousand sweeps can make one label a conflict, unless more votes are asked for" {
  var rng = random.new(7)
  label = a()
  sweeps = Sticker { label, tilt: 15.0, pitch: 0.02 }.sweeps(edit rng)
  for (min_votes, expected) in [(MinVotes(2), "conflict"), (MinVotes(5), "PKG-0042-ZQ7X")] {
    var decoder = Decoder.new(min_votes)
    conveyor.scan(edit decoder, sweeps)
    expect "{decoder.end_parcel()}" == expected
  }
}

test "a lead of 9 to 1 is lost once the leader's count has stopped" {
  outcome =
    outcome_after([(draw(a()), 9 * 16_384), (runs_before(Label.parse("AKG-0042-ZQ7X"), 1), 16_384)])
  expect outcome == :disputed
}

test "a parcel that isn't listed and lacks three characters can be matched with a near serial" {
  (own, near) = (a(), Label.parse("PKG-0114-ZQ7X"))
  others = conveyor.serial_labels("PKG-####-ZQ7X", 10_000).filter(label => label != own)
  var decoder = Decoder.new()
  conveyor.scan_without(edit decoder, own, 5, 8)
  report = decoder.end_parcel_with_report()
  expect report.reading() == "PKG-0???-ZQ7X6D"
  expect report.match_with(others) == :too_little
  expect report.match_with([near], 3) == :matched(near)

  // A full list hides this, since some other serial, such as PKG-0011-ZQ7X, is close.
  expect report.match_with(others, 3) == :ambiguous
  expect report.match_with(others + [own], 3) == :ambiguous
}

test "a parcel that isn't listed can be matched with another if one settled character is wrong" {
  (own, near) = (a(), Label.parse("PKG-0114-ZQ7X"))
  report = report_after([(runs_before(own, 5) + runs_at(near, 5), 2), (runs_after(own, 7), 2)])
  expect report.reading() == "PKG-01??-ZQ7X6D"
  expect report.match_with([near]) == :matched(near)
  expect report.match_with([own, near]) == :ambiguous
}

test "a listed parcel can be matched with another if two settled characters are wrong" {
  report = report_after([(folded(Label.parse("1Z999AN106041"), 168, 200), 2)])
  expect report.reading() == "1Z999AN10604?DL"
  listed = conveyor.serial_labels("1Z999AN10####", 10_000)
  expect "{report.match_with(listed)}" == "matched 1Z999AN106047"
}

test "the halves of two serial numbers can be joined into the right half's label, or a third" {
  (left, right, expected) = each(
    ("1Z999AN101234", "1Z999AN105678", "1Z999AN105678"),
    ("PKG-1027-ZQ7X", "PKG-0302-ZQ7X", "PKG-1022-ZQ7X"),
  )
  outcome = outcome_after([(left_half(Label.parse(left)), 2), (right_half(Label.parse(right)), 2)])
  expect "{outcome}" == expected
}

test "a stray that's repeated on a stopped belt outvotes the label, whatever min_votes is" {
  label = a()
  var decoder = Decoder.new(each(MinVotes(2), 5, 20))
  for (repeats, expected) in [(1000, Outcome.bad_check), (1, Outcome.label(label))] {
    sweep(edit decoder, draw(label), 20)
    sweep(edit decoder, runs_before(b(), 1), repeats)
    expect decoder.end_parcel() == expected
  }
}

// A at 20 units to a module, with each bar wider by `ink`, and each space narrower by as much.
fn inked(ink: Int) -> List<u32> {
  var runs = draw_at(a(), 20)
  for at, edit width in runs {
    width = u32(Int(width) + if at % 2 == 0 { ink } else { -ink })
  }

  runs
}

test "a faded label is lost once its narrowest bars are no wider than the speck width" {
  expect outcome_after([(inked(-15), 2)], speck_width: each(u32(0), 4)) == :label(a())
  expect outcome_after([(inked(-15), 2)], speck_width: 5) == :no_barcode
}

test "spreading ink loses a label once its narrowest spaces are no wider than the speck width" {
  expect outcome_after([(inked(15), 2)], speck_width: each(u32(0), 4)) == :label(a())
  expect outcome_after([(inked(15), 2)], speck_width: 5) == :no_barcode
}

test "a speck width that's too large hides a smaller second label" {
  parts: List<Part> = [(draw_at(a(), 20), 2), (draw_at(b(), 5), 2)]
  expect outcome_after(parts, speck_width: each(u32(0), 4)) == :conflict
  expect outcome_after(parts, speck_width: 5) == :label(a())
}

test "a scratch that makes the middle guard read backward can make one label a conflict" {
  label = Label.parse("PKG-1328-ZQ7X")
  runs = draw_at(label, 4)
  expect runs[51..53] == [4, 8]
  times = each(MinVotes(2), 50)
  report = report_after([(runs[..51] + [11, 1] + runs[53..], Int(times))], min_votes: times)
  expect report.outcome == :conflict
  expect report.match_with([label]) == :conflict
}

test "if two labels start alike, the right half of one is a conflict, and its left half isn't" {
  other = Label.parse("1Z999AN105678")
  (half, expected) =
    each((right_half(other), Outcome.conflict), (left_half(other), Outcome.label(b())))
  report = report_after([(draw(b()), 100), (half, 2)])
  expect report.outcome == expected
  expect report.reading() == "1Z999AN101234DS"
  expect report.weakest_count == 100
}

test "a label with no second check can be misread if it's seen in two pieces" {
  runs = without_second_check(Label.parse("PKG-7253-JWSH"))
  expect runs.size == 103
  outcome = outcome_after([(copy runs[..78], 2), (copy runs[72..], 2)])
  expect "{outcome}" == "PKG-7253-JWWS"
}
