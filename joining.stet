// What a parcel's runs are once they're joined across specks, written for claims. None of this is
// built. Runs are laid out as in decoding.stet, so a run's index gives its shade, and 0 is a break.

part proofs/joining

import ./decoding { times_read }
import ./labels { Character }
import ./votes { Position }

pub spec fn is_speck(width: u32, speck_width: u32) -> Bool { 1 <= width <= speck_width }

// How far the joining has got. Its widths are exact, however large they are.
pub spec data Progress {
  // All but the newest of the joined runs and breaks. The first stands for the gap before them.
  closed: List<Int>,

  // Whether the newest is a run, and not a break.
  is_open: Bool,

  // Its width, which is 0 for a break, plus the specks of the other shade that have come since.
  width: Int,

  // The specks of its own shade that have come since.
  carried: Int,

  // Whether an odd number of specks have come since, so that its own shade is next.
  is_odd: Bool,
}

pub spec fn start() -> Progress {
  Progress { closed: [], is_open: false, width: 0, carried: 0, is_odd: false }
}

pub spec fn Progress.all(self) -> [Int] {
  @closed + [if @is_open { @width } else { 0 }]
}

pub spec fn Progress.after(self, run: u32, speck_width: u32) -> Progress {
  if is_speck(run, speck_width) {
    if @is_odd {
      return Progress { ..self, carried: @carried + run, is_odd: false }
    }

    return Progress { ..self, width: @width + run, is_odd: true }
  }

  if run != 0 and @is_odd and @is_open {
    return Progress { ..self, width: @width + @carried + run, carried: 0, is_odd: false }
  }

  Progress {
    closed: if @is_odd { @all() + [0] } else { @all() },
    is_open: run != 0,
    width: if run == 0 { 0 } else if @is_odd { @width + run } else { @carried + run },
    carried: 0,
    is_odd: false,
  }
}

pub spec fn progress(runs: [u32], speck_width: u32) -> Progress {
  claim result.width >= 0 and result.carried >= 0
  claim not result.is_open or result.closed.size > 0
  claim ((result.closed.size + runs.size) % 2 == 1) == result.is_odd

  last = runs.last() else return start()
  progress(runs[..runs.size - 1], speck_width).after(last, speck_width)
}

// A run that's too wide is a glitch.
pub spec fn or_glitch(width: Int) -> u32 {
  if 0 <= width <= 4_294_967_295 { u32(width) } else { 0 }
}

pub spec fn joined(runs: [u32], speck_width: u32) -> [u32] {
  progress(runs, speck_width).all()[1..].map(width => or_glitch(width))
}

// Whether these parts are the whole run, or the run with specks in it that leave wide parts.
pub spec fn is_split(parts: [u32], run: u32, speck_width: u32) -> Bool {
  parts.size % 2 == 1
    and parts.sum() == run
    and (parts.size == 1 or every at, part in parts {
      if at % 2 == 0 { part > speck_width } else { is_speck(part, speck_width) }
    })
}
