// Compares the ring with a plain reader, which holds a whole sweep, measures every symbol against
// every pattern, and only then looks for guards. The two share nothing but the patterns.

import random
import ../demo/conveyor { Sticker }
import ../fragments { Ring }
import ../symbols
import ../votes { Votes }

// Codes 0 to 36 are the characters, and 37, 38 and 39 are the start, middle and end guards.
const patterns: List<[u32; 6]> = symbols.all_symbols().map(symbol => symbol.pattern())

data Seen { code: Int, size: Int, is_close: Bool }

fn see(runs: [u32]) -> Seen? {
  if runs.has(0) { return none }
  size = runs.sum(width => Int(width))
  for code, pattern in patterns {
    var fits = true, is_close = true
    for at in 0..4 {
      // This is in units of 1 / size of a module.
      error = 12 * (Int(runs[at]) + runs[at + 1]) - size * (Int(pattern[at]) + pattern[at + 1])
      fits = -size <= 2 * error < size
      if not fits { break }
      if 3 * error.abs() > size { is_close = false }
    }

    if fits { return Seen { code, size, is_close } }
  }

  none
}

// The unbroken rows of symbols that start at `first_bar`, or a multiple of six runs later.
fn rows(runs: [u32], first_bar: Int) -> List<List<Seen>> {
  var found: List<List<Seen>> = [[]]
  for bar in first_bar..runs.size - 5 by 6 {
    seen = see(runs[bar..bar + 6]) else {
      found.push([])
      continue
    }

    if found[found.size - 1].last() is some(last) {
      if 4 * seen.size > 5 * last.size or 4 * last.size > 5 * seen.size { found.push([]) }
    }

    found[found.size - 1].push(seen)
  }

  found
}

// The position of the first of `count` characters, given the guards on each side of them.
fn first_position(before: Int?, count: Int, after: Int?) -> Int? {
  match (before, after) {
    (some(37), some(38)) if count == 7 => 0
    (some(38), some(39)) if count == 7 => 7
    (some(37), none) if count <= 7 => 0
    (some(38), none) if count <= 7 => 7
    (none, some(38)) if count <= 7 => 7 - count
    (none, some(39)) if count <= 7 => 14 - count
    else => none
  }
}

fn vote(row: [Seen], edit counts: [[u16; 37]; 14]) {
  var from = 0
  for to in 0..=row.size {
    if to < row.size and row[to].code < 37 { continue }
    before = row.get(from - 1)?.code
    after = row.get(to)?.code
    if first_position(before, to - from, after) is some(first) {
      for at in from..to {
        is_tip = (at == from and before is none) or (at == to - 1 and after is none)
        if row[at].is_close or not is_tip { counts[first + at - from][row[at].code] += 1 }
      }
    }

    from = to + 1
  }
}

// Each sweep starts and ends with a dark run.
fn plain_counts(sweeps: [List<u32>]) -> [[u16; 37]; 14] {
  var counts = [[u16(0); 37]; 14]
  for sweep in sweeps {
    for runs in [sweep, sweep.reversed()] {
      for first_bar in [0, 2, 4] {
        for row in rows(runs, first_bar) { vote(row, edit counts) }
      }
    }
  }

  counts
}

fn ring_counts(sweeps: [List<u32>]) -> [[u16; 37]; 14] {
  var ring = Ring.new(), votes = Votes.new(1)
  for sweep in sweeps {
    for at, width in sweep {
      ring.push(if at % 2 == 0 { :dark } else { :light }, width, edit votes)
    }

    ring.cut(edit votes)
  }

  ring.flush(edit votes)
  votes.counts
}

test "the ring votes as the plain reader does on battered labels" {
  var rng = random.new(3)
  jitter = each(0.05, 0.15, 0.25)
  for _ in 0..4 {
    sticker = conveyor.battered(conveyor.random_label(edit rng), edit rng)
    sweeps = Sticker { ..sticker, jitter }.sweeps(edit rng)
    expect ring_counts(sweeps) == plain_counts(sweeps)
  }
}

test "the ring votes as the plain reader does on symbols in any order" (seed: u32) {
  var rng = random.new(seed), runs = List<u32>(), scale: u32 = 10
  for _ in 0..40 {
    if rng.chance(0.1) { scale = u32(8 + rng.below(6)) }
    if rng.chance(0.05) { runs.extend([u32(rng.below(30)), u32(rng.below(30))]) }
    code = if rng.chance(0.2) { 37 + rng.below(3) } else { rng.below(37) }
    for width in patterns[code] { runs.push(width * scale + u32(rng.below(4))) }
  }

  runs.push(scale)
  expect ring_counts([runs]) == plain_counts([runs])
}
