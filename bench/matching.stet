// Measures the rates that README.md quotes for matching, on lists of serial numbers. It takes
// several minutes.

import random { Rng }
import stitcher { Decoder, Label, MaxUnsettled }
import ../demo/conveyor { Cover, Sticker }
import ./counting { kind_of_match, measure }

const serials = 10_000

// Of the parcels that lost one stretch, how many were matched.
data Matches { when_listed: Int, when_unlisted: Int }

fn count_matches(labels: [Label], from: Int, lost: MaxUnsettled) -> Matches {
  var decoder = Decoder.new(), listed = copy labels, when_listed = 0, when_unlisted = 0
  for serial, label in labels {
    conveyor.scan_without(edit decoder, label, from, from + lost)
    report = decoder.end_parcel_with_report()
    if report.reading().count("?") != lost { panic("{label} was seen as {report.reading()}") }
    if report.match_with(listed, lost) == :matched(label) { when_listed += 1 }

    // Repeats count as one label, so this takes the parcel's own off the list.
    listed[serial] = labels[(serial + 1) % labels.size]
    if report.match_with(listed, lost) is :matched(_) { when_unlisted += 1 }
    listed[serial] = label
  }

  Matches { when_listed, when_unlisted }
}

fn percent(count: Int, parcels: Int) -> Text {
  "{(100.0 * F64(count) / F64(parcels)).to_fixed(1)}%"
}

// The labels are dealt into lists of this size, and each parcel loses each stretch of adjacent
// positions in turn.
fn measure_stretches(labels: [Label], list_size: Size) {
  var rng = random.new(1), shuffled = copy labels
  rng.shuffle(edit shuffled)
  for lost in 1..=7 {
    stretches = List.filled_by(16 - lost, from => {
      counts = shuffled.chunks(list_size).map(listed => count_matches(listed, from, lost))
      Matches {
        when_listed: counts.sum(count => count.when_listed),
        when_unlisted: counts.sum(count => count.when_unlisted),
      }
    })

    parcels = labels.size * stretches.size
    right = percent(stretches.sum(stretch => stretch.when_listed), parcels)
    wrong = percent(stretches.sum(stretch => stretch.when_unlisted), parcels)
    Console.print(
      "  lists of {list_size}, {lost} lost: listed and matched {right}, unlisted and MATCHED {wrong}"
    )
    Console.print(
      "    unlisted and matched, by stretch: {stretches.map(stretch => stretch.when_unlisted)}"
    )
  }
}

// Counts the answers for some listed parcels, at the defaults. `scan` shows one to the decoder.
fn measure_listed(
  name: Str,
  listed: [Label],
  parcels: Int,
  scan: fn(edit Decoder, Label, edit Rng),
) {
  measure("  {name}", parcels, Decoder.new(), (edit decoder, edit rng) => {
    label = listed[rng.below(listed.size)]
    scan(edit decoder, label, edit rng)
    kind_of_match(decoder.end_parcel_with_report().match_with(listed), label)
  })
}

fn main() {
  for pattern in ["PKG-####-ZQ7X", "1Z999AN10####"] {
    Console.print(pattern)
    labels = conveyor.serial_labels(pattern, serials)
    measure_listed("a fold of up to 36 modules", labels, 1_000_000, conveyor.scan_folded)
    measure_listed("a scratch 4 modules wide", labels, 20_000, (edit decoder, label, edit rng) => {
      left = 214.0 * rng.float()
      sticker = Sticker { label, cover: Cover { left, right: left + 4.0, top: 40.0 } }
      conveyor.scan(edit decoder, sticker.sweeps(edit rng))
    })

    measure_listed("a tilt of 33 degrees", labels, 20_000, (edit decoder, label, edit rng) => {
      conveyor.scan(edit decoder, Sticker { label, tilt: 33.0 }.sweeps(edit rng))
    })

    measure_stretches(labels, serials)
    measure_stretches(labels, 100)  // A short list has fewer close labels to stop a match.
  }
}
