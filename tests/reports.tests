// Reports and matching, as a caller sees them. Runs are as drawn, and `min_votes` is 2 unless it's
// given.

import random
import stitcher { Decoder, Label, Report, draw }
import ../demo/conveyor { folded, serial_labels }
import ../demo/pieces {
  first_check, first_run, left_half, right_half, runs_after, runs_at, runs_before, runs_per_symbol,
  second_check,
}
import ./parcels { Part, a, b, draw_at, report_after, sweep_parts }

fn c() -> Label { Label.parse("PKG-0042-ZR4Z") }  // Its checks are 6D, like A's.

fn scratched(label: Label, passes: Int) -> List<Part> {
  [(runs_before(label, 3), passes), (runs_after(label, 3), passes)]
}

fn summary(report: Report) -> Text {
  "{report.outcome}, {report.reading()}, {report.weakest_count}"
}

test "a label that's read" {
  report = report_after([(draw(a()), 3), (left_half(a()), 2)])
  expect summary(report) == "PKG-0042-ZQ7X, PKG-0042-ZQ7X6D, 3"
  expect "{report.match_with([b(), a()])}" == "expected PKG-0042-ZQ7X"
  expect "{report.match_with([b()])}" == "unexpected PKG-0042-ZQ7X"
  expect "{report.match_with([])}" == "unexpected PKG-0042-ZQ7X"
}

test "a scratched label" {
  var decoder = Decoder.new()
  sweep_parts(edit decoder, scratched(a(), 2))
  report = decoder.end_parcel_with_report()

  // The report is the same before and after the decoder goes on to read B.
  for _ in 0..2 {
    expect summary(report) == "incomplete ...?..........., PKG?0042-ZQ7X6D, 2"
    expect "{report.match_with([b(), a(), a()])}" == "matched PKG-0042-ZQ7X"
    expect "{report.match_with([b()])}" == "unmatched"
    expect "{report.match_with([a()], max_unsettled: 0)}" == "too little"
    sweep_parts(edit decoder, [(draw(b()), 2)])
    expect decoder.end_parcel() == :label(b())
  }
}

test "a label that lacks three characters" {
  report = report_after([(runs_before(a(), 10), 2), (runs_after(a(), 12), 2)])
  expect summary(report) == "incomplete ..........???.., PKG-0042-Z???6D, 2"
  expect report.match_with([a()]) == :too_little
  expect report.match_with([a(), b()], 3) == :matched(a())
  expect "{report.match_with([a(), c()], 3)}" == "ambiguous"

  // This is a limit that README.md gives: the parcel isn't listed, and a near label is.
  expect report.match_with([c()], 3) == :matched(c())
}

test "a label that's disputed by part of another" {
  report = report_after([(draw(a()), 2), (runs_before(b(), 3), 2)])
  expect summary(report) == "disputed, ***-0042-ZQ7X6D, 2"
  expect report.match_with([a(), b()]) == :too_little
  expect report.match_with([a(), b()], 3) == :matched(a())
}

test "a scratched label that outvotes another" {
  report = report_after(scratched(a(), 8) + scratched(c(), 2))
  expect summary(report) == "incomplete ...?..........., PKG?0042-ZQ7X6D, 8"
  expect report.match_with([a()]) == :matched(a())
  expect report.match_with([a(), c()]) == :ambiguous
  expect report.match_with([c(), c(), a()]) == :ambiguous
  expect report.match_with([c()]) == :unmatched
}

test "a conflict" {
  report = report_after([(draw(a()), 1000), (draw(b()), 2)])
  expect summary(report) == "conflict, PKG-0042-ZQ7X6D, 1000"
  expect "{report.match_with([a()], 7)}" == "conflict"
  expect report.match_with([], 0) == :conflict
}

test "a label with a bad check" {
  zero = runs_at(Label.parse("0000000000000"), 0)
  report =
    report_after([(runs_before(a(), second_check) + zero + runs_after(a(), second_check), 2)])
  expect report.outcome == :bad_check
  expect report.reading() == "PKG-0042-ZQ7X60"
  expect report.weakest_count == 2
  expect report.match_with([a()], 7) == :unmatched
}

test "a parcel with no runs" {
  report = report_after([])
  expect summary(report) == "no barcode, ???????????????, 0"
  expect report.match_with([a()], 7) == :too_little
}

test "two positions may be unsettled by default, and seven at most" {
  expect report_after([(runs_before(a(), first_check), 2)]).match_with([a()]) == :matched(a())
  expect report_after([(runs_before(a(), 12), 2)]).match_with([a()]) == :too_little
  expect report_after([(right_half(a()), 2)]).match_with([a()], 7) == :matched(a())
  expect report_after([(left_half(a()), 2)]).match_with([a()], 7) == :too_little
  expect stitcher.MaxUnsettled.of(each(-1, 8)) is none
}

test "enough votes is by the decoder that made the report" {
  parts = scratched(a(), 12) + scratched(c(), 2)
  expect report_after(parts, 2).match_with([a(), c()]) == :ambiguous
  expect report_after(parts, 3).match_with([a(), c()]) == :matched(a())
}

test "the weakest count leaves out positions that aren't settled" {
  expect summary(report_after([(draw(a()), 1)])) == "incomplete ???????????????, ???????????????, 0"
  expect report_after(scratched(a(), 5) + [(draw(a()), 1)]).weakest_count == 6
  expect report_after([(runs_before(a(), 3), 2), (runs_before(b(), 3), 2)]).weakest_count == 0
}

test "a report takes in a sweep that wasn't ended, and the next parcel starts afresh" {
  var decoder = Decoder.new(1)
  decoder.push_all(:dark, runs_before(a(), 8))
  expect decoder.end_parcel_with_report().reading() == "PKG-0042???????"
  decoder.push_all(:dark, runs_after(a(), 7))
  expect decoder.end_parcel_with_report().reading() == "????????-ZQ7X6D"
  expect decoder.end_parcel_with_report() == report_after([], 1)
}

test "a report has the outcome that end_parcel gives, whatever came before" (seed: u32) {
  var rng = random.new(seed), reporting = Decoder.new(), plain = Decoder.new()
  for _ in 0..6 {
    var parts = List<Part>()
    for _ in 0..rng.below(5) {
      runs = draw([a(), a(), b(), c()][rng.below(4)])
      cut = 2 * rng.below(55)
      parts.push((if rng.chance(0.5) { copy runs[..cut] } else { copy runs[cut..] }, rng.below(9)))
    }

    sweep_parts(edit reporting, parts)
    sweep_parts(edit plain, parts)
    report = reporting.end_parcel_with_report()
    expect report.outcome == plain.end_parcel()
    expect report == report_after(parts)
    _ = report.match_with([a(), b(), c()], 7)
  }
}

fn list_p() -> List<Label> { serial_labels("PKG-####-ZQ7X", 10_000) }
fn list_z() -> List<Label> { serial_labels("1Z999AN10####", 10_000) }

test "a fold doesn't match a parcel with its neighbor" {
  (own, neighbor) = (Label.parse("PKG-4037-ZQ7X"), Label.parse("PKG-3317-ZQ7X"))
  report = report_after([(folded(own, 68, 88), 2)])
  expect report.reading() == "PKG-3??7-ZQ7XNP"
  expect "{report.match_with(list_p())}" == "ambiguous"
  expect report.match_with([own, neighbor]) == :ambiguous
  expect report.match_with([neighbor, own]) == :ambiguous
  expect report.match_with([own]) == :unmatched
  expect report.match_with([neighbor, neighbor]) == :matched(neighbor)
}

test "a fold doesn't match a parcel with its neighbor when the serial ends the text" {
  report = report_after([(folded(Label.parse("1Z999AN105416"), 153, 174), 2)])
  expect "{report.match_with(list_z())}" == "ambiguous"
}

test "two specks don't match a parcel with its neighbor" {
  runs = draw_at(Label.parse("1Z999AN101671"), 20)
  report = report_after([(runs[..89] + [21, 4, 35] + runs[90..101] + [17, 2, 1] + runs[102..], 2)])
  expect "{report.match_with(list_z())}" == "ambiguous"
}

test "a label that lacks one settled character stops a match, and one that lacks two doesn't" {
  report = report_after([(runs_before(a(), 5), 2), (runs_after(a(), 6), 2)])
  expect report.reading() == "PKG-0??2-ZQ7X6D"
  limit = each(2..=7)
  expect report.match_with([a(), Label.parse("PKG-0114-ZQ7X")], limit) == :ambiguous
  expect report.match_with([a(), Label.parse("PKG-0002-ZQ7X")], limit) == :matched(a())
}

test "with one position unsettled, no other label is close" {
  report = report_after([(runs_before(a(), 5), 2), (runs_after(a(), 5), 2)])
  expect report.match_with(list_p()) == :matched(a())
}

test "a close label needn't have votes where a position is disputed, and is never matched" {
  report = report_after([(draw(a()), 2), (runs_before(b(), 3), 2)])
  close = Label.parse("ASN-0042-ZQ7X")  // Its checks are 6D, like A's.
  expect report.reading() == "***-0042-ZQ7X6D"
  expect report.match_with([a(), b()], 3) == :matched(a())
  expect report.match_with([a(), close], 3) == :ambiguous
  expect report.match_with([close], 3) == :unmatched
}

test "close labels are unmatched if none fits" {
  report = report_after([(runs_before(a(), 5), 2), (runs_after(a(), 6), 2)])
  close = [Label.parse("PKG-0122-ZQ7X"), Label.parse("PKG-0452-ZQ7X")]  // With checks 6E and 1D.
  expect close.all(label => report.match_with([label, a()]) == :ambiguous)
  expect report.match_with(close) == :unmatched
}

// Some positions show nothing, and one shows the character of another listed label.
test "a listed parcel with one wrong character is never taken for another" {
  var rng = random.new(1), matched = 0
  listed = serial_labels(each("PKG-0###-ZQ7X", "1Z999AN100###"), 1000)
  for _ in 0..1000 {
    (own, other) = (listed[rng.below(1000)], listed[rng.below(1000)])
    (from, lost) = (rng.below(13), 1 + rng.below(3))
    wrong = rng.below(15)
    runs = runs_before(own, wrong) + runs_at(other, wrong) + runs_after(own, wrong)
    before = copy runs[..first_run(from)]
    after = copy runs[first_run(from + lost - 1) + runs_per_symbol..]
    answer = report_after([(before, 2), (after, 2)]).match_with(listed, 7)
    if answer is :expected(label) | :unexpected(label) | :matched(label) {
      expect "{label}" == "{own}"
      matched += 1
    }
  }

  expect matched > 500
}
