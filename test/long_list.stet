// Checks that a list of 100,000 labels is matched in a few milliseconds.

import stitcher { Decoder, Label, Match, Report }
import ../demo/conveyor

// A match takes about 1 ms. The best of several tries allows for a busy machine.
const limit = 5ms

fn report_without(label: Label, from: Int, to: Int) -> Report {
  var decoder = Decoder.new()
  conveyor.scan_without(edit decoder, label, from, to)
  decoder.end_parcel_with_report()
}

fn is_quick(name: Str, report: Report, listed: [Label], expected: Match) -> Bool {
  var best = 1h
  for _ in 0..50 {
    start = Clock.monotonic()
    answer = report.match_with(listed)
    best = min(best, Clock.monotonic() - start)
    if answer != expected { panic("{name}: the answer was {answer}") }
  }

  Console.print("{name}: {best}")
  best <= limit
}

fn main() -> u8 {
  serials = conveyor.serial_labels("1Z999AN1#####", 100_000)
  label = serials[99_999]
  repeats = List.filled(100_000, label)
  scratched = report_without(label, 3, 4)

  var decoder = Decoder.new()
  conveyor.sweep(edit decoder, stitcher.draw(label), 2)
  whole = decoder.end_parcel_with_report()

  results = [
    is_quick("a label that was read", whole, serials, :expected(label)),
    is_quick("serial numbers", scratched, serials, :matched(label)),
    is_quick("repeats, which all fit", scratched, repeats, :matched(label)),
  ]

  if results.has(false) { 1 } else { 0 }
}
