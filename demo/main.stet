// Sends a few unlucky parcels past a simulated scanner, and prints what's read on each. A
// scratched one is matched with the day's manifest, and a dusty one is read with a speck width.

import random
import stitcher { Decoder, Label }
import ./conveyor { Cover, Sticker }

fn main() {
  label = Label.parse("PKG-0042-ZQ7X")
  other = Label.parse("1Z999AA101234")
  parcels: List<(Text, List<Sticker>)> = [
    ("straight", [Sticker { label }]),
    ("tilted 25 degrees", [Sticker { label, tilt: 25.0 }]),
    ("tilted, creased, smudged", [Sticker { label: other, tilt: -18.0, crease: 0.15, ink: 0.5 }]),
    (
      "tilted, corner covered",
      [Sticker { label, tilt: 15.0, cover: Cover { left: 0.0, right: 50.0, top: 20.0 } }],
    ),
    ("left half torn off", [Sticker { label, cover: Cover { left: 0.0, right: 95.0, top: 40.0 } }]),
    (
      "right half torn off",
      [Sticker { label, cover: Cover { left: 110.0, right: 218.0, top: 40.0 } }],
    ),
    ("old label left on", [Sticker { label }, Sticker { label: other, tilt: 20.0 }]),
    ("no label", []),
  ]

  var decoder = Decoder.new(), rng = random.new(1)
  for (description, stickers) in parcels {
    for sticker in stickers { conveyor.scan(edit decoder, sticker.sweeps(edit rng)) }
    Console.print("{description.pad_end(26)}{decoder.end_parcel()}")
  }

  scratched = Sticker { label, tilt: 15.0, cover: Cover { left: 52.0, right: 56.0, top: 40.0 } }
  conveyor.scan(edit decoder, scratched.sweeps(edit rng))
  report = decoder.end_parcel_with_report()
  manifest = conveyor.serial_labels("PKG-####-ZQ7X", 10_000)
  Console.print("scratched                 {report.outcome}")
  Console.print("  its reading             {report.reading()}")
  Console.print("  its weakest count       {report.weakest_count}")
  Console.print("  among 10,000 labels     {report.match_with(manifest)}")

  // A module is 20 units, so a quarter of one is 5.
  dusty = Sticker { label, tilt: 15.0, dust: 1.0 / 25.0 }.sweeps(edit rng)
  var tolerant = Decoder.new(speck_width: 5)
  conveyor.scan(edit decoder, dusty)
  conveyor.scan(edit tolerant, dusty)
  Console.print("dusty                     {decoder.end_parcel()}")
  Console.print("  at a speck width of 5   {tolerant.end_parcel()}")
}
