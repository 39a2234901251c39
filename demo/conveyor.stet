// A simulated scanner, for the demo, the tests and the benchmark. Lengths are in modules, with x
// along the label and y up its bars.

import random { Rng }
import stitcher { Decoder, Label }
import ./pieces { runs_after, runs_before }

const length = 218.0
const height = 40.0

// A blank sticker that hides the label from `left` to `right`, below `top`.
pub data Cover { left: F64, right: F64, top: F64 }

pub data Sticker {
  label: Label,
  tilt: F64 = 0.0,    // In degrees. Past 11, no sweep crosses every bar.
  crease: F64 = 0.0,  // How much the label seems to stretch beyond a slanting crease.
  cover: Cover? = none,
  ink: F64 = 0.0,      // How much wider each bar is than it should be.
  jitter: F64 = 0.05,  // The standard deviation of each edge's position.
  ticks: F64 = 20.0,   // The scanner's units of width in one module.
  pitch: F64 = 2.0,    // How far the label moves between sweeps.
  dust: F64 = 0.0,     // How many specks there are in a module, on average.
}

// The sweeps of a beam that goes back and forth as the label passes. Each starts with a dark run.
pub fn Sticker.sweeps(self, edit rng: Rng) -> List<List<u32>> {
  slope = @tilt.to_radians().tan()
  var sweeps = List<List<u32>>(), offset = min(0.0, -slope * length) + rng.float() * @pitch
  while offset < height + max(0.0, -slope * length) {
    var runs = @measure(@edges(offset, slope, edit rng), offset, edit rng)
    if sweeps.size % 2 == 1 { runs.reverse() }
    sweeps.push(runs)
    offset += @pitch
  }

  sweeps
}

pub fn scan(edit decoder: Decoder, sweeps: [List<u32>]) {
  for runs in sweeps {
    decoder.push_all(:dark, runs)
    decoder.end_sweep()
  }
}

// Sweeps over the same runs several times, with no noise.
pub fn sweep(edit decoder: Decoder, runs: [u32], times: Int) {
  for _ in 0..times {
    decoder.push_all(:dark, runs)
    decoder.end_sweep()
  }
}

// The runs of a label whose modules from `from` to `to` are hidden in a fold.
pub fn folded(label: Label, from: Int, to: Int) -> List<u32> {
  var is_dark = List<Bool>()
  for at, width in stitcher.draw(label) { is_dark.grow_by(width, at % 2 == 0) }
  is_dark.remove_range(from, to)
  is_dark.chunks_by(shade => shade).map(run => u32(run.size))
}

// Sweeps twice over a label that has up to 36 modules hidden in a fold, anywhere along it.
pub fn scan_folded(edit decoder: Decoder, label: Label, edit rng: Rng) {
  hidden = 1 + rng.below(36)
  from = rng.below(218 - hidden)
  sweep(edit decoder, folded(label, from, from + hidden), 2)
}

// Where each dark mark starts and ends, on the line y = offset + slope * x.
fn Sticker.edges(self, offset: F64, slope: F64, edit rng: Rng) -> List<F64> {
  var enters = 0.0, leaves = length
  if slope != 0.0 {
    (bottom, top) = (-offset / slope, (height - offset) / slope)
    (enters, leaves) = (max(0.0, min(bottom, top)), min(length, max(bottom, top)))
  }

  var edges = clutter(enters - 90.0, enters - 1.0, edit rng), x = 0.0
  for at, width in stitcher.draw(@label) {
    (left, right) = (max(enters, x - @ink / 2.0), min(leaves, x + F64(width) + @ink / 2.0))
    is_covered =
      @cover is some(cover) and cover.left <= x < cover.right and offset + slope * x < cover.top
    if at % 2 == 0 and left < right and not is_covered { edges.extend([left, right]) }
    x += F64(width)
  }

  edges + clutter(leaves + 1.0, leaves + 90.0, edit rng)
}

// Other print on the parcel. Its marks are as wide as bars, and come right up to the label.
fn clutter(from: F64, to: F64, edit rng: Rng) -> List<F64> {
  var edges = List<F64>(), x = from + 3.0 * rng.float()
  while x + 4.0 < to {
    right = x + 0.5 + 3.5 * rng.float()
    edges.extend([x, right])
    x = right + 0.5 + 3.0 * rng.float()
  }

  edges
}

fn Sticker.measure(self, edges: [F64], offset: F64, edit rng: Rng) -> List<u32> {
  crease_at = 40.0 + offset
  var times = List<Int>()
  for x in edges {
    seen_at = x + @crease * max(0.0, x - crease_at) + @jitter * rng.normal()
    times.push((seen_at * @ticks).round().to_int() else panic("a sticker's numbers are finite"))
  }

  times.sort()  // Jitter can swap two edges that are close together.
  if @dust > 0.0 { @add_specks(edit times, edit rng) }
  List.filled_by(times.size - 1, at => u32(times[at + 1] - times[at]))
}

// Each speck swaps the shades over up to a fifth of a module, anywhere between the first edge and
// the last.
fn Sticker.add_specks(self, edit times: List<Int>, edit rng: Rng) {
  widest = (@ticks / 5.0).to_int() else panic("a sticker's numbers are finite")
  for time in times[0] + 1..times[times.size - 1] - widest {
    if not rng.chance(@dust / @ticks) { continue }
    for edge in [time, time + 1 + rng.below(widest)] {
      // Two edges in the same place cancel out.
      if times.find(edge) is some(at) { _ = times.remove(at) } else { times.push(edge) }
    }
  }

  times.sort()
}

pub fn random_label(edit rng: Rng) -> Label {
  alphabet = "0123456789ABCDEFGHIJKLMNOPQRSTUVWXYZ-"
  text = List.filled_by(13, _ => "{Char(alphabet[rng.below(alphabet.size)])}").join("")
  Label.parse(text) catch _ { panic("the text is from the alphabet") }
}

// Labels with consecutive serial numbers from 0, which take the place of the pattern's `#`s.
pub fn serial_labels(pattern: Str, count: Size) -> List<Label> {
  digits = pattern.count("#")
  List.filled_by(count, serial => {
    Label.parse(pattern.replace("#".repeat(digits), serial.zero_pad(digits)))
  })
}

// Sweeps twice over all but the characters at positions `from..to`, as if a scratch had taken
// those.
pub fn scan_without(edit decoder: Decoder, label: Label, from: Int, to: Int) {
  sweep(edit decoder, runs_before(label, from), 2)
  sweep(edit decoder, runs_after(label, to - 1), 2)
}

// A label that's tilted too far for any one sweep, and is also creased, badly inked and partly
// covered.
pub fn battered(label: Label, edit rng: Rng) -> Sticker {
  left = rng.float() * (length - 20.0)
  Sticker {
    label,
    tilt: (12.0 + 6.0 * rng.float()) * if rng.chance(0.5) { 1.0 } else { -1.0 },
    crease: 0.2 * rng.float() - 0.1,
    cover: Cover { left, right: left + 20.0, top: 8.0 },
    ink: 0.8 * rng.float() - 0.4,
    ticks: 10.0 + 90.0 * rng.float(),
  }
}
