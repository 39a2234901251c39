// Measures the rates that README.md quotes, on simulated parcels. It takes a few minutes.

import random { Rng }
import stitcher { Decoder, Label, MinVotes, draw }
import ../demo/conveyor { Sticker, random_label, sweep }
import ../demo/pieces { left_half, right_half, without_second_check }
import ./counting { kind_of_outcome, measure }

// Counts the outcomes of parcels with random labels. `scan` shows one to the decoder.
fn measure_reads(
  name: Str,
  parcels: Int,
  min_votes: MinVotes,
  scan: fn(edit Decoder, Label, edit Rng),
  speck_width: u32 = 0,
) {
  fresh = Decoder.new(min_votes, speck_width)
  measure("{name}, min_votes {min_votes}", parcels, fresh, (edit decoder, edit rng) => {
    label = random_label(edit rng)
    scan(edit decoder, label, edit rng)
    kind_of_outcome(decoder.end_parcel(), label)
  })
}

// A battered label, at 20 units to a module, with a speck in every 25 modules.
fn scan_dusty(edit decoder: Decoder, label: Label, edit rng: Rng) {
  sticker = Sticker { ..conveyor.battered(label, edit rng), ticks: 20.0, dust: 1.0 / 25.0 }
  conveyor.scan(edit decoder, sticker.sweeps(edit rng))
}

// Straight labels, at 20 units to a module, whose bars are too wide by `ink` modules.
fn measure_ink(ink: F64, speck_width: u32, parcels: Int) {
  var rng = random.new(1), decoder = Decoder.new(2, speck_width), read = 0, weakest = 0
  for _ in 0..parcels {
    label = random_label(edit rng)
    conveyor.scan(edit decoder, Sticker { label, ink }.sweeps(edit rng))
    report = decoder.end_parcel_with_report()
    if report.outcome == :label(label) { read += 1 }
    weakest += report.weakest_count
  }

  mean = (F64(weakest) / F64(parcels)).to_fixed(1)
  Console.print("ink {ink}, speck width {speck_width}: of {parcels}, {read} read, weakest {mean}")
}

// Joins the left half of one serial number to the right half of another.
fn measure_halves(pattern: Str, pairs: Int) {
  labels = conveyor.serial_labels(pattern, 10_000)
  measure("halves of two {pattern}", pairs, Decoder.new(), (edit decoder, edit rng) => {
    (left, right) = (labels[rng.below(labels.size)], labels[rng.below(labels.size)])
    sweep(edit decoder, left_half(left), 2)
    sweep(edit decoder, right_half(right), 2)
    match decoder.end_parcel() {
      :label(label) if label == right => "the right half's label"
      :label(label) if label == left => "the left half's label"
      :label(_) => "NEITHER half's label"
      else => "refused"
    }
  })
}

fn main() {
  for speck_width in [u32(0), 5, 10, 15] {
    measure_reads("dust, speck width {speck_width}", 10_000, 2, scan_dusty, speck_width)
  }

  for ink in [0.0, -0.5, -0.6, -0.7, -0.9, 0.7] {
    for speck_width in [u32(0), 5] { measure_ink(ink, speck_width, 2000) }
  }

  measure_reads("a fold of up to 36 modules", 10_000_000, 2, conveyor.scan_folded)
  measure_reads("no second check, in two pieces", 100_000, 2, (edit decoder, label, edit _) => {
    runs = without_second_check(label)
    sweep(edit decoder, runs[..78], 2)
    sweep(edit decoder, runs[72..], 2)
  })

  measure_reads("halves of two labels", 1_000_000, 2, (edit decoder, label, edit rng) => {
    sweep(edit decoder, left_half(label), 2)
    sweep(edit decoder, right_half(random_label(edit rng)), 2)
  })

  for pattern in ["PKG-####-ZQ7X", "1Z999AN10####"] { measure_halves(pattern, 1_000_000) }
  for times in [2, 8] {
    name = "{times} sweeps, and 2 of half another"
    measure_reads(name, 20_000, 2, (edit decoder, label, edit rng) => {
      other = random_label(edit rng)
      sweep(edit decoder, draw(label), times)
      sweep(edit decoder, if rng.chance(0.5) { left_half(other) } else { right_half(other) }, 2)
    })
  }

  for (sweeps, parcels) in [(1000, 4000), (5000, 1000), (20_000, 300)] {
    for min_votes in [MinVotes(2), 5, 20] {
      measure_reads("{sweeps} sweeps", parcels, min_votes, (edit decoder, label, edit rng) => {
        // At this tilt, a label is under the beam while it moves about 100 modules.
        sticker = Sticker { label, tilt: 15.0, pitch: 100.0 / F64(sweeps) }
        conveyor.scan(edit decoder, sticker.sweeps(edit rng))
      })
    }
  }

  for repeats in [0, 200] {
    for min_votes in [MinVotes(2), 5, 20] {
      name = "a stop of {repeats} sweeps"
      measure_reads(name, 10_000, min_votes, (edit decoder, label, edit rng) => {
        sweeps = Sticker { label, tilt: 15.0 }.sweeps(edit rng)
        conveyor.scan(edit decoder, sweeps)
        sweep(edit decoder, sweeps[rng.below(sweeps.size)], repeats)
      })
    }
  }
}
