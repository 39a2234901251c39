// What a parcel's runs say, written for claims. None of this is built.
//
// `runs` is all that came since the last gap, joined as joining.stet says, with the dark runs at
// even indexes. It has a 0 wherever the stream broke. A `sweep` is 1 if the label runs the same
// way, or -1 if it's backward.

part proofs/decoding

import ./labels { Character }
import ./symbols { Guard, Symbol, Widths, is_scaled, recognize, size_of }
import ./votes { Position }

// A step through the runs, or along a label.
pub type Direction = Int where it == 1 or it == -1

pub spec fn run_at(runs: [u32], at: Int) -> u32 {
  if 0 <= at < runs.size { runs[at] } else { 0 }
}

// The six runs that start at a bar.
pub spec fn widths_at(runs: [u32], bar: Int, sweep: Direction) -> Widths {
  opaque

  [
    run_at(runs, bar),
    run_at(runs, bar + sweep),
    run_at(runs, bar + 2 * sweep),
    run_at(runs, bar + 3 * sweep),
    run_at(runs, bar + 4 * sweep),
    run_at(runs, bar + 5 * sweep),
  ]
}

pub spec fn symbol_in(widths: Widths) -> Symbol? {
  opaque

  claim every symbol: Symbol { (result == symbol) == symbol.matches(widths) }

  recognize(widths)
}

// The first bar of the symbol that's `distance` symbols further along the label.
pub spec fn along(bar: Int, distance: Int, sweep: Direction) -> Int {
  if sweep > 0 { bar + 6 * distance } else { bar - 6 * distance }
}

// What may be a guard, and then the nine symbols on one side of it, nearest first.
pub spec fn row_at(runs: [u32], bar: Int, sweep: Direction, side: Direction) -> [Widths] {
  opaque

  claim result.size == 10
  claim every k in 0..10 {
    result[k] == widths_at(runs, along(bar, if side > 0 { k } else { -k }, sweep), sweep)
  }

  range_list(0, 10)
    .map(k => widths_at(runs, along(bar, if side > 0 { k } else { -k }, sweep), sweep))
}

// The row's symbol number k, unless it or the one before it is over a quarter wider than the other.
pub spec fn next_in(row: [Widths], k: Int) -> Symbol? {
  if not 0 < k < row.size { return none }
  (near, far) = (size_of(row[k - 1]), size_of(row[k]))
  if 4 * near <= 5 * far and 4 * far <= 5 * near { symbol_in(row[k]) } else { none }
}

// How many characters follow the guard without a break, counting no further than `limit`.
pub spec fn reach(row: [Widths], limit: Int) -> Int {
  claim 0 <= result <= max(0, limit)
  claim every k in 1..=result { next_in(row, k) is some(:character(_)) }
  claim result >= limit or next_in(row, result + 1) is not some(:character(_))

  if limit <= 0 { return 0 }
  before = reach(row, limit - 1)
  if next_in(row, before + 1) is some(:character(_)) { before + 1 } else { before }
}

// How many characters are drawn on this side of a guard.
pub spec fn half_size(guard: Guard, side: Direction) -> Int {
  if guard == :start or (guard == :middle and side < 0) { 7 } else { 8 }
}

// How many of those characters are trusted.
pub spec fn trusted(row: [Widths], guard: Guard, side: Direction) -> Int {
  opaque

  count = reach(row, 9)
  if count > half_size(guard, side) { return 0 }
  if count < 3 and not Symbol.guard(guard).is_near(row[0]) { return 0 }

  // A row that ends at another guard has to be a whole half, and belongs to the first of the two.
  if next_in(row, count + 1) is some(:guard(other)) {
    is_whole = count == half_size(guard, side) and Int(other) == Int(guard) + 1
    return if side > 0 and is_whole { count } else { 0 }
  }

  if next_in(row, count) is some(tip) and not tip.is_near(row[count]) { count - 1 } else { count }
}

// The guard that has this position on this side of it.
pub spec fn guard_of(position: Position, side: Direction) -> Guard {
  if (position < 7) != (side > 0) { :middle } else if position < 7 { :start } else { :end }
}

// How many symbols that guard is from the position.
pub spec fn distance_to(position: Position, side: Direction) -> Int {
  (from, to) = if position < 7 { (0, 7) } else { (7, 15) }
  if side > 0 { position - from + 1 } else { to - position }
}

pub spec fn votes_for(
  row: [Widths],
  side: Direction,
  position: Position,
  character: Character,
) -> Bool {
  guard = guard_of(position, side)
  distance = distance_to(position, side)
  row.size == 10
    and symbol_in(row[0]) == Symbol.guard(guard)
    and distance <= trusted(row, guard, side)
    and symbol_in(row[distance]) == Symbol.character(character)
}

pub spec fn one_if(condition: Bool) -> Int {
  if condition { 1 } else { 0 }
}

// The votes that the rows of the bars before `end` cast for a character, on one sweep and side.
pub spec fn row_votes(
  runs: [u32],
  end: Int,
  sweep: Direction,
  side: Direction,
  position: Position,
  character: Character,
) -> Int {
  claim result >= 0

  if end <= 0 { return 0 }
  bar = end - 1
  row_votes(runs, bar, sweep, side, position, character)
    + one_if(bar % 2 == 0 and votes_for(row_at(runs, bar, sweep, side), side, position, character))
}

// The same, for both sweeps and both sides.
pub spec fn votes_before(runs: [u32], end: Int, position: Position, character: Character) -> Int {
  row_votes(runs, end, 1, 1, position, character)
    + row_votes(runs, end, 1, -1, position, character)
    + row_votes(runs, end, -1, 1, position, character)
    + row_votes(runs, end, -1, -1, position, character)
}

// Whether the six runs at this bar are in the row of a guard on this side, as this character.
spec fn is_in_row(
  runs: [u32],
  bar: Int,
  sweep: Direction,
  side: Direction,
  position: Position,
  character: Character,
) -> Bool {
  votes_for(
    row_at(runs, guard_bar(bar, sweep, side, position), sweep, side),
    side,
    position,
    character,
  )
}

spec fn guard_bar(bar: Int, sweep: Direction, side: Direction, position: Position) -> Int {
  distance = distance_to(position, side)
  along(bar, if side > 0 { -distance } else { distance }, sweep)
}

pub spec fn is_read(
  runs: [u32],
  bar: Int,
  sweep: Direction,
  position: Position,
  character: Character,
) -> Bool {
  is_in_row(runs, bar, sweep, 1, position, character)
    or is_in_row(runs, bar, sweep, -1, position, character)
}

// How many times the beam crossed a character, and it could be read. This counts places in the
// runs, so one that's in reach of two guards still counts once.
pub spec fn times_read(runs: [u32], position: Position, character: Character) -> Int {
  range_list(0, runs.size).sum(bar => {
    one_if(bar % 2 == 0 and is_read(runs, bar, 1, position, character))
      + one_if(bar % 2 == 0 and is_read(runs, bar, -1, position, character))
  })
}

// The least that a vote has to stand for, with none of the rules above: six runs that match the
// character, and a guard as far from them as it's drawn, with no break from one to the other.
pub spec fn shows(
  runs: [u32],
  bar: Int,
  sweep: Direction,
  position: Position,
  character: Character,
) -> Bool {
  Symbol.character(character).matches(widths_at(runs, bar, sweep)) and any guard: Guard {
    // The guards are symbols 0, 8 and 17 of a label.
    distance = [0, 8, 17][Int(guard)] - if position < 7 { position + 1 } else { position + 2 }
    guard != (if position < 7 { Guard.end } else { Guard.start })
      and Symbol.guard(guard).matches(widths_at(runs, along(bar, distance, sweep), sweep))
      and every step in 6 * min(0, distance)..6 * max(0, distance) + 6 {
        run_at(runs, if sweep > 0 { bar + step } else { bar - step }) != 0
      }
  }
}

pub spec fn times_shown(runs: [u32], position: Position, character: Character) -> Int {
  range_list(0, runs.size).sum(bar => {
    one_if(bar % 2 == 0 and shows(runs, bar, 1, position, character))
      + one_if(bar % 2 == 0 and shows(runs, bar, -1, position, character))
  })
}
