// Measures the rates that README.md quotes for matching, on 10,000 consecutive serial numbers. Each
// parcel loses each stretch of adjacent positions in turn. It takes about two minutes.

import stitcher { Decoder, Label, MaxUnsettled }
import ../demo/conveyor

const serials = 10_000

// Of the parcels that lost one stretch, how many were matched.
data Matches { when_listed: Int, when_unlisted: Int }

fn count_matches(labels: [Label], from: Int, lost: MaxUnsettled) -> Matches {
  var decoder = Decoder.new(), listed = copy labels, when_listed = 0, when_unlisted = 0
  for serial, label in labels {
    conveyor.scan_without(edit decoder, label, from, from + lost)
    report = decoder.end_parcel_with_report()
    if report.reading().count("?") != lost { panic("{label} was seen as {report.reading()}") }
    if report.match_with(listed, lost) == :matched(label) { when_listed += 1 }

    // Repeats count as one label, so this takes the parcel's own off the list.
    listed[serial] = labels[(serial + 1) % labels.size]
    if report.match_with(listed, lost) is :matched(_) { when_unlisted += 1 }
    listed[serial] = label
  }

  Matches { when_listed, when_unlisted }
}

fn percent(count: Int, parcels: Int) -> Text {
  "{(100.0 * F64(count) / F64(parcels)).to_fixed(1)}%"
}

fn main() {
  for pattern in ["PKG-####-ZQ7X", "1Z999AN10####"] {
    labels = conveyor.serial_labels(pattern, serials)
    for lost in 1..=7 {
      stretches = List.filled_by(16 - lost, from => count_matches(labels, from, lost))
      parcels = serials * stretches.size
      right = percent(stretches.sum(stretch => stretch.when_listed), parcels)
      wrong = percent(stretches.sum(stretch => stretch.when_unlisted), parcels)
      Console.print(
        "{pattern}, {lost} lost: listed and matched {right}, unlisted and MATCHED {wrong}"
      )
      Console.print(
        "  unlisted and matched, by stretch: {stretches.map(stretch => stretch.when_unlisted)}"
      )
    }
  }
}
