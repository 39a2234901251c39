import random

// Counts the parcels that are read. A wrong label fails the test at once.
fn count_read(
  parcels: Int,
  sticker_for: fn(Label, edit Rng) -> Sticker,
  speck_width: u32 = 0,
) -> Int {
  var rng = random.new(7), decoder = Decoder.new(2, speck_width), count = 0
  for _ in 0..parcels {
    label = random_label(edit rng)
    scan(edit decoder, sticker_for(label, edit rng).sweeps(edit rng))
    if decoder.end_parcel() is :label(found) {
      if found != label { panic("{label} was read as {found}") }
      count += 1
    }
  }

  count
}

test "battered labels are read" {
  expect count_read(200, (label, edit rng) => battered(label, edit rng)) == 200
}

test "no single sweep reads a battered label" {
  var rng = random.new(7), decoder = Decoder.new(1)
  for _ in 0..20 {
    for runs in battered(random_label(edit rng), edit rng).sweeps(edit rng) {
      decoder.push_all(:dark, runs)
      expect decoder.end_parcel() is not :label(_)
    }
  }
}

test "a noisy scanner loses some labels, but reports no wrong one" {
  count = count_read(200, (label, edit rng) => Sticker { ..battered(label, edit rng), jitter: 0.2 })
  expect 80 < count < 200
}

fn dusty(label: Label, edit rng: Rng) -> Sticker {
  Sticker { ..battered(label, edit rng), ticks: 20.0, dust: 1.0 / 25.0 }
}

test "dusty labels are read at a speck width of a quarter of a module, and seldom without one" {
  expect count_read(100, dusty, 5) == 100
  expect count_read(100, dusty) < 25
}

test "two battered labels on a parcel are a conflict" {
  var rng = random.new(7), decoder = Decoder.new()
  for _ in 0..100 {
    for _ in 0..2 {
      scan(edit decoder, battered(random_label(edit rng), edit rng).sweeps(edit rng))
    }

    expect decoder.end_parcel() == :conflict
  }
}

// Each sweep that leaves the label is a chance of a stray vote. If there are many, they add up to a
// second label.
test "a slow parcel's thousand sweeps seldom make a false conflict" {
  expect count_read(12, (label, edit rng) => Sticker { ..battered(label, edit rng), pitch: 0.1 })
    == 12
}

// Forty sweeps over a barcode in the style of Code 128, whose symbols are six runs of 1 to 4
// modules that add up to 11. Unlike clutter, it looks the same to every sweep.
fn Sticker.other_barcode(self, edit rng: Rng) -> List<List<u32>> {
  var edges: List<F64> = [0.0], x = 0.0
  while edges.size < 14 * 6 {
    widths = List.filled_by(6, _ => 1 + rng.below(4))
    if widths.sum() != 11 { continue }
    for width in widths {
      x += F64(width)
      edges.push(x)
    }
  }

  edges.push(x + 2.0)
  List.filled_by(40, _ => @measure(edges, 0.0, edit rng))
}

test "labels are read though each parcel has another barcode too" {
  var rng = random.new(7), decoder = Decoder.new(), lost = 0
  for _ in 0..400 {
    sticker = Sticker { label: random_label(edit rng), tilt: 15.0 }
    scan(edit decoder, sticker.sweeps(edit rng))
    scan(edit decoder, sticker.other_barcode(edit rng))
    if decoder.end_parcel() != :label(sticker.label) { lost += 1 }
  }

  expect lost == 0
}
