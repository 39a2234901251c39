import random
import ./demo/conveyor { Sticker, random_label, sweep }
import ./tests/parcels { a, b }
import ./tests/plain { Event }

// The runs of some of a label's 18 symbols. Numbers 0, 8 and 17 are the guards.
fn symbol_runs(label: Label, from: Int = 0, to: Int = 18) -> List<u32> {
  copy draw(label)[6 * from..6 * to]
}

expect Decoder.new().end_parcel() == :no_barcode

test "one whole sweep is one vote, which by default isn't enough" {
  var decoder = Decoder.new()
  sweep(edit decoder, symbol_runs(a()), 1)
  expect "{decoder.end_parcel()}" == "incomplete ???????????????"
  sweep(edit decoder, symbol_runs(a()), 2)
  expect decoder.end_parcel() == :label(a())
}

test "pieces from the start, middle and end are joined" {
  var decoder = Decoder.new()
  sweep(edit decoder, symbol_runs(a(), 0, 5), 2)
  sweep(edit decoder, symbol_runs(a(), 5, 12), 2)
  sweep(edit decoder, symbol_runs(a(), 12, 18), 2)
  expect decoder.end_parcel() == :label(a())
}

test "pieces aren't joined across a gap" {
  var decoder = Decoder.new()
  sweep(edit decoder, symbol_runs(a(), 0, 8), 2)
  expect "{decoder.end_parcel()}" == "incomplete .......????????"
  sweep(edit decoder, symbol_runs(a(), 8, 18), 2)
  expect "{decoder.end_parcel()}" == "incomplete ???????........"
}

test "a gap in the middle of a sweep splits it" {
  runs = draw(a())
  var decoder = Decoder.new(1)
  decoder.push_all(:dark, runs[..60])
  expect "{decoder.end_parcel()}" == "incomplete ........???????"
  decoder.push_all(:dark, runs[60..])
  expect "{decoder.end_parcel()}" == "incomplete ????????......."
}

test "two labels are a conflict, and the next parcel isn't" {
  var decoder = Decoder.new()
  sweep(edit decoder, symbol_runs(a()), 50)
  sweep(edit decoder, symbol_runs(b(), 0, 8), 2)
  sweep(edit decoder, symbol_runs(b(), 9, 18), 2)
  expect decoder.end_parcel() == :conflict
  sweep(edit decoder, symbol_runs(b()), 2)
  expect decoder.end_parcel() == :label(b())
}

test "one sweep may cross two labels" {
  other = each(a(), b())
  var decoder = Decoder.new(1)
  decoder.push_all(:dark, draw(a()) + [20] + draw(other).reversed())
  expect decoder.end_parcel() == if other == a() { :label(a()) } else { :conflict }
}

test "a Code 128 beside a label doesn't dispute it" {
  // This is Code 128 for 1080, with one edge out of place by a twentieth of a module.
  var other = "2112322213121112421122142331112".bytes.map(digit => u32(digit - '0') * 20)
  other[15] += 1
  other[16] -= 1

  var decoder = Decoder.new()
  for _ in 0..2 {
    sweep(edit decoder, symbol_runs(a()), 1)
    decoder.push_all(:dark, other)
    decoder.end_sweep()
  }

  expect decoder.end_parcel() == :label(a())
}

type Scale = u32 where 1 <= it <= 0xffff_ffff / 6

test "any label is read at any scale, in either direction" (
  seed: u32,
  scale: Scale,
  is_backward: Bool,
) {
  var rng = random.new(seed), decoder = Decoder.new(1)
  label = random_label(edit rng)
  runs = draw(label).map(width => width * scale)
  decoder.push_all(:dark, if is_backward { runs.reversed() } else { runs })
  expect decoder.end_parcel() == :label(label)
}

fn tally_after(widths: [u32], speck_width: u32 = 0) -> Votes {
  var decoder = Decoder.new(speck_width: speck_width)
  decoder.push_all(:dark, widths)
  decoder.ring.flush(edit decoder.tally)
  decoder.tally
}

test "a damaged sweep gives the same votes backward, and at another scale" (seed: u32) {
  var rng = random.new(seed)
  var runs = draw(random_label(edit rng)).map(width => width * 8 + u32(rng.below(3)))
  for _ in 0..rng.below(5) {
    at = rng.below(runs.size - 14)
    runs.remove_range(at, at + 2 * rng.below(7))
    runs[at] = u32(rng.below(50))
  }

  scale = u32(1 + rng.below(1_000_000))
  expected = tally_after(runs).counts
  expect tally_after(runs.reversed()).counts == expected
  expect tally_after(runs.map(width => width * scale)).counts == expected
}

type Step = run(Shade, u32) | label_runs(u8) | end_sweep

test "whatever came before a gap, the next parcel starts afresh" (steps: List<Step>) {
  var decoder = Decoder.new(1)
  for step in steps {
    match step {
      :run(shade, width) => decoder.push(shade, width)
      :label_runs(count) => decoder.push_all(:dark, draw(b()).first_items(count))
      :end_sweep => decoder.end_sweep()
    }
  }

  _ = decoder.end_parcel()
  sweep(edit decoder, symbol_runs(a(), 1, 8), 1)
  expect decoder.end_parcel() == :no_barcode
}

test "it doesn't matter how the runs are split among calls" {
  runs = draw(a())
  for split in 0..=runs.size {
    var decoder = Decoder.new(1)
    for at, width in runs[..split] {
      decoder.push(if at % 2 == 0 { :dark } else { :light }, width)
    }

    decoder.push_all(if split % 2 == 0 { :dark } else { :light }, runs[split..])
    expect decoder.end_parcel() == :label(a())
  }
}

fn alternating(widths: [u32]) -> List<Event> {
  List.filled_by(widths.size, at => Event.run(if at % 2 == 0 { :dark } else { :light }, widths[at]))
}

// Makes the decoder's own calls, and returns its table. It gives `push_all` up to `batch` runs at a
// time, or uses `push` if that's 0.
fn decoder_counts(events: [Event], batch: Int, speck_width: u32 = 0) -> plain.Counts {
  var decoder = Decoder.new(2, speck_width), first_shade = Shade.dark, waiting = List<u32>()
  for at, event in events {
    match event {
      :end_sweep => decoder.end_sweep()
      :run(shade, width) if batch == 0 => decoder.push(shade, width)
      :run(shade, width) => {
        if waiting.is_empty() { first_shade = shade }
        waiting.push(width)
        alternates = events.get(at + 1) is some(:run(next, _)) and next != shade
        if waiting.size == batch or not alternates {
          decoder.push_all(first_shade, waiting)
          decoder.push_all(first_shade, [])
          waiting.clear()
        }
      }
    }
  }

  decoder.ring.flush(edit decoder.tally)
  decoder.tally.counts
}

test "a label isn't read across the end of a sweep, a width of 0 or a repeated shade" {
  runs = alternating(draw(a()))
  batch = each(0, 200)
  for at in 1..runs.size - 2 {
    var breaks: List<List<Event>> = [[:end_sweep], [runs[at - 1]]]
    for shade in Shade.all { breaks.push([:run(shade, 0)]) }
    for shade in Shade.all { breaks.push([:run(shade, 0), :run(opposite(shade), 0)]) }

    // Each comes between two runs, and then in place of one, which a decoder mustn't make up.
    for interruption in breaks {
      for lost in 0..2 {
        events = runs[..at] + interruption + runs[at + lost..]
        expect decoder_counts(events, batch) == plain.counts(events)
      }
    }
  }
}

fn opposite(shade: Shade) -> Shade {
  if shade == :dark { :light } else { :dark }
}

test "two sweeps that would join into a whole label don't" {
  runs = draw(a())
  cut = each(20, 21)  // The first sweep ends on a space, or on a bar, of the third character.
  var decoder = Decoder.new(1)
  decoder.push_all(:dark, runs[..cut])
  decoder.end_sweep()
  decoder.push_all(if cut % 2 == 0 { :dark } else { :light }, runs[cut..])
  expect "{decoder.end_parcel()}" == "incomplete ..?............"
}

test "the decoder votes as the plain reader does on battered labels" {
  var rng = random.new(3)
  jitter = each(0.05, 0.15, 0.25)
  for _ in 0..4 {
    sticker = conveyor.battered(random_label(edit rng), edit rng)
    sweeps = Sticker { ..sticker, jitter }.sweeps(edit rng)
    events = sweeps.flat_map(runs => alternating(runs) + [Event.end_sweep])
    expect decoder_counts(events, 1000) == plain.counts(events)
  }
}

// Forty symbols in any order, whose scale wanders, with a stray mark now and then.
fn jumble(edit rng: random.Rng) -> List<Event> {
  var runs = List<u32>(), scale: u32 = 10
  for _ in 0..40 {
    if rng.chance(0.1) { scale = u32(8 + rng.below(6)) }
    if rng.chance(0.05) { runs.extend([u32(rng.below(30)), u32(rng.below(30))]) }
    code = if rng.chance(0.2) { 37 + rng.below(3) } else { rng.below(37) }
    for width in plain.patterns[code] { runs.push(width * scale + u32(rng.below(4))) }
  }

  alternating(runs + [scale])
}

test "the decoder votes as the plain reader does on symbols in any order" (seed: u32) {
  var rng = random.new(seed)
  events = jumble(edit rng)
  expect decoder_counts(events, 0) == plain.counts(events)
}

test "the decoder votes as the plain reader does on broken sweeps" (seed: u32, batch: u8) {
  var rng = random.new(seed), events = List<Event>()
  for _ in 0..3 {
    var runs = jumble(edit rng)
    if rng.chance(0.5) { runs.reverse() }
    events.extend(runs[rng.below(8)..runs.size - rng.below(8)])  // Either end may be light.
    if rng.chance(0.8) { events.push(:end_sweep) }
  }

  for _ in 0..rng.below(20) {
    at = rng.below(events.size)
    shade = Shade.all[rng.below(2)]
    match rng.below(4) {
      0 => events.insert(at, :end_sweep)
      1 => events.insert(at, :run(shade, 0))
      2 => events.insert(at, :run(shade, u32(rng.below(30))))
      else => { _ = events.remove(at) }
    }
  }

  expected = plain.counts(events)
  expect decoder_counts(events, 0) == expected
  expect decoder_counts(events, Int(batch)) == expected
}

// A label at 20 units to a module, with specks of up to 8 anywhere: at its ends, at its bars' edges
// and next to each other. They're wide enough that votes depend on which run gets them.
fn speckled(edit rng: random.Rng) -> List<u32> {
  var runs = draw(random_label(edit rng)).map(width => width * 20)
  for _ in 0..rng.below(30) {
    at = rng.below(runs.size)
    speck = u32(1 + rng.below(8))
    if runs[at] < speck + 2 { continue }
    before = u32(1 + rng.below(runs[at] - speck - 1))
    runs = runs[..at] + [before, speck, runs[at] - before - speck] + runs[at + 1..]
  }

  runs
}

test "a speckled sweep gives the same votes backward, and at another scale" (seed: u32) {
  var rng = random.new(seed)
  runs = speckled(edit rng)
  scale = u32(1 + rng.below(1_000_000))
  expected = tally_after(runs, 8).counts
  expect tally_after(runs.reversed(), 8).counts == expected
  expect tally_after(runs.map(width => width * scale), 8 * scale).counts == expected
}

test "the decoder votes as the plain reader does on speckled sweeps" (seed: u32, batch: u8) {
  var rng = random.new(seed), events = List<Event>()
  for _ in 0..3 {
    runs = alternating(speckled(edit rng))
    events.extend(runs[rng.below(8)..runs.size - rng.below(8)])
    if rng.chance(0.8) { events.push(:end_sweep) }
  }

  for _ in 0..rng.below(6) {
    events.insert(rng.below(events.size), :run(Shade.all[rng.below(2)], u32(rng.below(12))))
  }

  expected = plain.counts(events, 8)
  expect decoder_counts(events, 0, 8) == expected
  expect decoder_counts(events, Int(batch), 8) == expected
}

test "specks that leave wide parts don't change a parcel's report" (seed: u32) {
  var rng = random.new(seed), dusty = Decoder.new(2, 4), clean = Decoder.new()
  sticker = conveyor.battered(random_label(edit rng), edit rng)
  for scanned in sticker.sweeps(edit rng) {
    runs = scanned.map(width => width * 5)  // So no run is a speck to begin with.
    sweep(edit clean, runs, 1)
    sweep(edit dusty, runs.flat_map(width => split_by_specks(width, edit rng)), 1)
  }

  expect dusty.end_parcel_with_report() == clean.end_parcel_with_report()
}

// Parts of at least 5, with specks of at most 4 between them.
fn split_by_specks(width: u32, edit rng: random.Rng) -> List<u32> {
  var parts = List<u32>(), left = width
  while left >= 14 and rng.chance(0.5) {
    (part, speck) = (u32(5 + rng.below(left - 13)), u32(1 + rng.below(4)))
    parts.extend([part, speck])
    left -= part + speck
  }

  parts + [left]
}
