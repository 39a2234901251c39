// Times the decoder on 100 million runs of each of several kinds of stream.

import random
import stitcher { Decoder }
import ../demo/conveyor { Sticker }

const runs_to_time = 100_000_000

type Parcel = List<List<u32>>

// Sends the parcels past the decoder again and again.
fn time(name: Str, parcels: [Parcel], speck_width: u32 = 0) {
  var decoder = Decoder.new(2, speck_width), runs = 0, seen = 0, labels = 0
  start = Clock.monotonic()
  while runs < runs_to_time {
    for sweeps in parcels {
      conveyor.scan(edit decoder, sweeps)
      runs += sweeps.sum(sweep => sweep.size)
      seen += 1
      if decoder.end_parcel() is :label(_) { labels += 1 }
    }
  }

  nanoseconds = (Clock.monotonic() - start).float_seconds() * 1e9 / F64(runs)
  Console.print("{name}: {nanoseconds.to_fixed(1)} ns a run, read {labels} of {seen} parcels")
}

fn main() {
  var rng = random.new(1)
  labels = List.filled_by(500, _ => conveyor.random_label(edit rng))
  time("battered", labels.map(label => conveyor.battered(label, edit rng).sweeps(edit rng)))
  time("straight", labels.map(label => Sticker { label }.sweeps(edit rng)))
  time("noise", [[List.filled_by(4_000_000, _ => u32(1 + rng.below(100)))]])
  time("dusty", labels.map(label => Sticker { label, dust: 1.0 / 25.0 }.sweeps(edit rng)), 5)
}
