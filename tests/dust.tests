// Specks of dust, as a caller sees them. A module is 20 units.

import stitcher { Decoder, Label, Shade, draw }
import ../demo/conveyor { sweep }
import ../demo/pieces { runs_after, runs_before }
import ./parcels { Part, a, b, draw_at, outcome_after, report_after }

fn clean(label: Label) -> List<u32> { draw_at(label, 20) }
fn dusty(label: Label) -> List<u32> { dusty_piece(draw(label)) }

// Scales some runs as drawn, and puts a speck of 4 in the middle of each.
fn dusty_piece(piece: [u32]) -> List<u32> {
  piece.map(modules => modules * 20).flat_map(width => [width / 2 - 2, 4, width / 2 - 2])
}

// Two sweeps of A, with these runs in place of its 25th, which is a bar of 60.
fn a_with(runs: [u32]) -> List<Part> { [(clean(a())[..24] + runs + clean(a())[25..], 2)] }

test "a dusty label is read if the speck width covers its specks" {
  report = report_after([(dusty(a()), 2)], speck_width: 4)
  expect report.outcome == :label(a())
  expect report.reading() == "PKG-0042-ZQ7X6D"
  expect report.weakest_count == 2
  expect outcome_after([(dusty(a()), 2)], speck_width: 3) == :no_barcode

  var by_default = Decoder.new()
  sweep(edit by_default, dusty(a()), 2)
  expect by_default.end_parcel() == :no_barcode
}

test "dusty runs may be divided among calls in any way" {
  runs = dusty(a())
  var decoder = Decoder.new(speck_width: 4)
  for at, width in runs {
    decoder.push(if at % 2 == 0 { Shade.dark } else { Shade.light }, width)
  }

  decoder.end_sweep()
  for pair in runs.chunks(2) { decoder.push_all(:dark, pair) }
  decoder.end_sweep()
  sweep(edit decoder, runs, 1)
  report = decoder.end_parcel_with_report()
  expect report.outcome == :label(a())
  expect report.weakest_count == 3
}

test "a run may have several specks" {
  expect outcome_after(a_with([18, 4, 16, 2, 20]), speck_width: 4) == :label(a())
  expect "{outcome_after(a_with([18, 4, 16, 2, 20]), speck_width: 0)}"
    == "incomplete ...?..........."
  expect outcome_after(a_with([5] + List.filled(49, u32(1)) + [6]), speck_width: 4) == :label(a())
}

test "nothing is joined across a glitch or the end of a sweep" {
  expect "{outcome_after(a_with([30, 0, 30]), speck_width: 4)}" == "incomplete ...?..........."

  is_ended = each(false, true)
  var decoder = Decoder.new(speck_width: 4)
  for _ in 0..2 {
    decoder.push_all(:dark, clean(a())[..24] + if is_ended { [28, 4] } else { [u32(30)][..] })
    if is_ended { decoder.end_sweep() }
    sweep(edit decoder, [u32(30)] + clean(a())[25..], 1)
  }

  expect "{decoder.end_parcel()}" == "incomplete ...?..........."
}

test "a dusty second label is a conflict" {
  (speck_width, expected) = each((u32(4), "conflict"), (u32(0), "PKG-0042-ZQ7X"))
  parts = [(clean(a()), 2), (dusty(b()), 2)]
  expect "{outcome_after(parts, speck_width: speck_width)}" == expected
}

test "a dusty label that's also scratched is matched if the speck width covers its specks" {
  parts: List<Part> = [(dusty_piece(runs_before(a(), 3)), 2), (dusty_piece(runs_after(a(), 3)), 2)]
  report = report_after(parts, speck_width: 4)
  expect report.reading() == "PKG?0042-ZQ7X6D"
  expect "{report.match_with([b(), a()])}" == "matched PKG-0042-ZQ7X"

  unjoined = report_after(parts, speck_width: 0)
  expect unjoined.outcome == :no_barcode
  expect unjoined.match_with([b(), a()]) == :too_little
}

test "the speck width lasts from parcel to parcel" {
  var decoder = Decoder.new(speck_width: 4)
  sweep(edit decoder, dusty(a()), 2)
  expect decoder.end_parcel() == :label(a())
  sweep(edit decoder, dusty(b()), 2)
  expect decoder.end_parcel_with_report().outcome == :label(b())
  sweep(edit decoder, dusty(a()), 2)
  expect decoder.end_parcel() == :label(a())
}

test "a parcel's last run is joined though its sweep wasn't ended" {
  var decoder = Decoder.new(1, 4)
  decoder.push_all(:dark, dusty(a())[..3 * 108])
  expect decoder.end_parcel() == :label(a())
}

// Two sweeps of A's last 31 runs, with these in place of the end guard's widest bar.
fn huge(scale: u32, bar: [u32]) -> List<Part> {
  runs = draw(a())
  before = runs[78..104].map(width => width * scale)
  [(before + bar + runs[105..].map(width => width * scale), 2)]
}

test "a joined run that's too wide is a glitch" {
  far_too_wide = huge(800_000_000, [2_399_999_998, 4, 2_399_999_998])
  expect outcome_after(far_too_wide, speck_width: 4) == :no_barcode

  // The widest run is 4,294,967,295.
  half: u32 = 2_147_483_646
  widest = huge(715_827_882, [half, 3, half])
  expect "{outcome_after(widest, speck_width: 4)}" == "incomplete ???????????...."
  expect outcome_after(huge(715_827_882, [half, 4, half]), speck_width: 4) == :no_barcode

  // What's joined to it after that doesn't start a new run.
  continued = huge(715_827_882, [half, 4, half, 4, half, 3, half])
  expect outcome_after(continued, speck_width: 4) == :no_barcode
}

test "at the widest speck width, everything is a speck" {
  expect outcome_after([(clean(a()), 2)], speck_width: 0xffff_ffff) == :no_barcode
  expect outcome_after([(List.filled(1000, u32(0xffff_ffff)), 2)], speck_width: 0xffff_ffff)
    == :no_barcode
}
