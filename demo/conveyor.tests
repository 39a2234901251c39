import random

// Counts the parcels that are read. A wrong label fails the test at once.
fn count_read(parcels: Int, sticker_for: fn(Label, edit Rng) -> Sticker) -> Int {
  var rng = random.new(7), decoder = Decoder.new(), count = 0
  for _ in 0..parcels {
    label = random_label(edit rng)
    scan(edit decoder, sticker_for(label, edit rng).sweeps(edit rng))
    if decoder.end_parcel() is :label(found) {
      if found != label { panic("{label} was read as {found}") }
      count += 1
    }
  }

  count
}

test "battered labels are read" {
  expect count_read(200, (label, edit rng) => battered(label, edit rng)) == 200
}

test "no single sweep reads a battered label" {
  var rng = random.new(7), decoder = Decoder.new(1)
  for _ in 0..20 {
    for runs in battered(random_label(edit rng), edit rng).sweeps(edit rng) {
      decoder.push_all(:dark, runs)
      expect decoder.end_parcel() is not :label(_)
    }
  }
}

test "a noisy scanner loses some labels, but reports no wrong one" {
  count = count_read(200, (label, edit rng) => Sticker { ..battered(label, edit rng), jitter: 0.2 })
  expect 100 < count < 200
}

test "two battered labels on a parcel are a conflict" {
  var rng = random.new(7), decoder = Decoder.new()
  for _ in 0..100 {
    for _ in 0..2 {
      scan(edit decoder, battered(random_label(edit rng), edit rng).sweeps(edit rng))
    }

    expect decoder.end_parcel() == :conflict
  }
}

// Each sweep that leaves the label is a chance of a stray vote. If there are many, they add up to a
// second label.
test "a slow parcel's thousand sweeps don't make a false conflict" {
  expect count_read(12, (label, edit rng) => Sticker { ..battered(label, edit rng), pitch: 0.1 })
    == 12
}
