// A plain reader, which stitcher.tests compares the decoder with. It holds a whole sweep, measures
// every symbol against every pattern, and only then looks for guards. The two share nothing but the
// patterns.

import ../fragments { Shade }
import ../symbols

// What a scanner reports during one parcel.
pub type Event = run(Shade, u32) | end_sweep

pub type Counts = [[u16; 37]; 15]

// Codes 0 to 36 are the characters, and 37, 38 and 39 are the start, middle and end guards.
pub const patterns: List<[u32; 6]> = symbols.all_symbols().map(symbol => symbol.pattern())

data Seen { code: Int, size: Int, is_close: Bool }

fn see(runs: [u32]) -> Seen? {
  size = runs.sum(width => Int(width))
  for code, pattern in patterns {
    var fits = true, is_close = true
    for at in 0..4 {
      // This is in units of 1 / size of a module.
      error = 12 * (Int(runs[at]) + runs[at + 1]) - size * (Int(pattern[at]) + pattern[at + 1])
      fits = -size <= 2 * error < size
      if not fits { break }
      if 3 * error.abs() > size { is_close = false }
    }

    if fits { return Seen { code, size, is_close } }
  }

  none
}

// The unbroken rows of symbols that start at `first_bar`, or a multiple of six runs later.
fn rows(runs: [u32], first_bar: Int) -> List<List<Seen>> {
  var found: List<List<Seen>> = [[]]
  for bar in first_bar..runs.size - 5 by 6 {
    seen = see(runs[bar..bar + 6]) else {
      found.push([])
      continue
    }

    if found[found.size - 1].last() is some(last) {
      if 4 * seen.size > 5 * last.size or 4 * last.size > 5 * seen.size { found.push([]) }
    }

    found[found.size - 1].push(seen)
  }

  found
}

// The position of the first of `count` characters, given the guards on each side of them.
fn first_position(before: Int?, count: Int, after: Int?) -> Int? {
  match (before, after) {
    (some(37), some(38)) if count == 7 => 0
    (some(38), some(39)) if count == 8 => 7
    (some(37), none) if count <= 7 => 0
    (some(38), none) if count <= 8 => 7
    (none, some(38)) if count <= 7 => 7 - count
    (none, some(39)) if count <= 8 => 15 - count
    else => none
  }
}

fn vote(row: [Seen], edit counts: Counts) {
  var from = 0
  for to in 0..=row.size {
    if to < row.size and row[to].code < 37 { continue }
    before = row.get(from - 1)?.code
    after = row.get(to)?.code
    if first_position(before, to - from, after) is some(first) {
      guard = if before is none { row[to] } else { row[from - 1] }
      is_anchored = guard.is_close or to - from >= 3
      for at in from..to {
        is_tip = (at == from and before is none) or (at == to - 1 and after is none)
        if is_anchored and (row[at].is_close or not is_tip) {
          counts[first + at - from][row[at].code] += 1
        }
      }
    }

    from = to + 1
  }
}

// Splits the runs wherever a sweep ends, a width is 0 or a shade is repeated.
fn stretches(events: [Event]) -> List<List<(Shade, u32)>> {
  var found: List<List<(Shade, u32)>> = [[]]
  for event in events {
    match event {
      :end_sweep | :run(_, 0) => found.push([])
      :run(shade, width) => {
        if found[found.size - 1].last() is some(last) and last.0 == shade { found.push([]) }
        found[found.size - 1].push((shade, width))
      }
    }
  }

  found
}

// Joins a stretch's runs across its specks. One that comes out too wide is replaced by a glitch.
fn without_specks(stretch: [(Shade, u32)], speck_width: u32) -> List<Event> {
  wide = List.filled_by(stretch.size, at => at).filter(at => stretch[at].1 > speck_width)
  wide.chunks_by(at => stretch[at].0).map(parts => {
    (first, last) = (parts[0], parts[parts.size - 1])
    shade = stretch[first].0
    var width = stretch[first..last + 1].sum(run => Int(run.1))

    // It also gets the specks of the other shade that lie just outside it.
    for (edge, step) in [(first, -1), (last, 1)] {
      var at = edge + step
      while stretch.get(at) is some(run) and run.1 <= speck_width {
        if run.0 != shade { width += run.1 }
        at += step
      }
    }

    Event.run(shade, if width > 4_294_967_295 { 0 } else { u32(width) })
  })
}

// The unbroken stretches of runs, as joined.
pub fn joined(events: [Event], speck_width: u32) -> List<List<(Shade, u32)>> {
  stretches(events).flat_map(stretch => stretches(without_specks(stretch, speck_width)))
}

pub fn counts(events: [Event], speck_width: u32 = 0) -> Counts {
  var table = [[u16(0); 37]; 15]
  for stretch in joined(events, speck_width) {
    for runs in [stretch, stretch.reversed()] {
      for first, (shade, _) in runs.first_items(6) {
        if shade == :light { continue }
        for row in rows(runs.map(run => run.1), first) { vote(row, edit table) }
      }
    }
  }

  table
}
