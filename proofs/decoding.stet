// Why counting votes a guard at a time, as the runs arrive, counts each crossing once.

part of decoding

// A bar's rows only go 59 runs past it, so nothing later changes their votes.
pub proof fn later_runs_are_ignored(a: [u32], b: [u32], end: Int, p: Position, c: Character) {
  require every at in 0..end + 59 { run_at(a, at) == run_at(b, at) }

  claim votes_before(a, end, p, c) == votes_before(b, end, p, c)

  if end > 0 {
    later_runs_are_ignored(a, b, end - 1, p, c)
    same_row(a, b, end - 1, 1, 1)
    same_row(a, b, end - 1, 1, -1)
    same_row(a, b, end - 1, -1, 1)
    same_row(a, b, end - 1, -1, -1)
  }
}

proof fn same_row(a: [u32], b: [u32], bar: Int, sweep: Direction, side: Direction) {
  require every at in 0..bar + 60 { run_at(a, at) == run_at(b, at) }

  claim row_at(a, bar, sweep, side) == row_at(b, bar, sweep, side)
}

// No guard starts at a run that wasn't seen.
pub proof fn needs_a_bar(runs: [u32], bar: Int, sweep: Direction, side: Direction) {
  claim run_at(runs, bar) != 0 or symbol_in(row_at(runs, bar, sweep, side)[0]) is none
}

// Counting by guards, as the ring does, comes to the same as counting by characters.
pub proof fn each_crossing_votes_once(runs: [u32], p: Position, c: Character) {
  claim votes_before(runs, runs.size, p, c) == times_read(runs, p, c)

  counted_up_to(runs, runs.size, p, c)

  // The same holds for each sweep and side.
  none_are_left(runs, 1, 1, p, c)
  none_are_left(runs, 1, -1, p, c)
  none_are_left(runs, -1, 1, p, c)
  none_are_left(runs, -1, -1, p, c)
}

// The votes for the characters that start before `end`.
spec fn votes_up_to(
  runs: [u32],
  end: Int,
  sweep: Direction,
  side: Direction,
  p: Position,
  c: Character,
) -> Int {
  row_votes(runs, guard_bar(end, sweep, side, p), sweep, side, p, c)
}

proof fn counted_up_to(runs: [u32], end: Int, p: Position, c: Character) {
  require end >= 0

  claim range_list(0, end).sum(bar => {
    one_if(bar % 2 == 0 and is_read(runs, bar, 1, p, c))
      + one_if(bar % 2 == 0 and is_read(runs, bar, -1, p, c))
  })
    == votes_up_to(runs, end, 1, 1, p, c)
      + votes_up_to(runs, end, 1, -1, p, c)
      + votes_up_to(runs, end, -1, 1, p, c)
      + votes_up_to(runs, end, -1, -1, p, c)

  if end == 0 {
    // No character starts before the first run, on any sweep or side.
    none_at_first(runs, 1, 1, p, c)
    none_at_first(runs, 1, -1, p, c)
    none_at_first(runs, -1, 1, p, c)
    none_at_first(runs, -1, -1, p, c)
  } else {
    counted_up_to(runs, end - 1, p, c)
    one_more_bar(runs, end - 1, 1, p, c)
    one_more_bar(runs, end - 1, -1, p, c)
  }
}

proof fn one_more_bar(runs: [u32], bar: Int, sweep: Direction, p: Position, c: Character) {
  claim votes_up_to(runs, bar + 1, sweep, 1, p, c) + votes_up_to(runs, bar + 1, sweep, -1, p, c)
    == votes_up_to(runs, bar, sweep, 1, p, c)
      + votes_up_to(runs, bar, sweep, -1, p, c)
      + one_if(bar % 2 == 0 and is_read(runs, bar, sweep, p, c))

  one_row_only(runs, bar, sweep, 1, p, c, -1, p, c)

  // Each side adds its own vote, and at most one of them has one.
  one_more_row(runs, bar, sweep, 1, p, c)
  one_more_row(runs, bar, sweep, -1, p, c)
}

proof fn one_more_row(
  runs: [u32],
  bar: Int,
  sweep: Direction,
  side: Direction,
  p: Position,
  c: Character,
) {
  claim votes_up_to(runs, bar + 1, sweep, side, p, c)
    == votes_up_to(runs, bar, sweep, side, p, c)
      + one_if(bar % 2 == 0 and is_in_row(runs, bar, sweep, side, p, c))

  needs_a_bar(runs, guard_bar(bar, sweep, side, p), sweep, side)
}

// A row only votes if its guard and the character are both among the runs.
proof fn no_votes_between(
  runs: [u32],
  from: Int,
  to: Int,
  sweep: Direction,
  side: Direction,
  p: Position,
  c: Character,
) {
  require from <= to
  require to <= max(0, guard_bar(0, sweep, side, p))
    or from >= min(runs.size, guard_bar(runs.size, sweep, side, p))

  decreases to - from
  claim row_votes(runs, to, sweep, side, p, c) == row_votes(runs, from, sweep, side, p, c)

  if from < to {
    no_votes_between(runs, from, to - 1, sweep, side, p, c)
    needs_a_bar(runs, to - 1, sweep, side)
    is_unbroken(runs, to - 1 - guard_bar(0, sweep, side, p), sweep)
  }
}

proof fn none_at_first(runs: [u32], sweep: Direction, side: Direction, p: Position, c: Character) {
  claim votes_up_to(runs, 0, sweep, side, p, c) == 0

  // A guard is at most 54 runs before the character that it anchors.
  no_votes_between(runs, -54, guard_bar(0, sweep, side, p), sweep, side, p, c)
}

proof fn none_are_left(runs: [u32], sweep: Direction, side: Direction, p: Position, c: Character) {
  claim votes_up_to(runs, runs.size, sweep, side, p, c)
    == row_votes(runs, runs.size, sweep, side, p, c)

  end = guard_bar(runs.size, sweep, side, p)
  no_votes_between(runs, min(end, runs.size), max(end, runs.size), sweep, side, p, c)
}

proof fn is_unbroken(runs: [u32], bar: Int, sweep: Direction) {
  claim if symbol_in(widths_at(runs, bar, sweep)) is not none {
    every step in 0..6 {
      run_at(runs, if sweep > 0 { bar + step } else { bar - step }) != 0
    }
  }
}

// No six runs are in two rows that both vote for them.
proof fn one_row_only(
  runs: [u32],
  bar: Int,
  sweep: Direction,
  side: Direction,
  p: Position,
  c: Character,
  other_side: Direction,
  q: Position,
  d: Character,
) {
  claim if is_in_row(runs, bar, sweep, side, p, c)
      and is_in_row(runs, bar, sweep, other_side, q, d) {
    side == other_side and p == q and c == d
  }

  if is_in_row(runs, bar, sweep, side, p, c) and is_in_row(runs, bar, sweep, other_side, q, d) {
    if side == other_side {
      if distance_to(p, side) <= distance_to(q, side) {
        nearest_guard(runs, bar, sweep, side, p, c, q, d)
      } else {
        nearest_guard(runs, bar, sweep, side, q, d, p, c)
      }
    } else {
      if side > 0 {
        first_guard_wins(runs, bar, sweep, p, c, q, d)
      } else {
        first_guard_wins(runs, bar, sweep, q, d, p, c)
      }
    }
  }
}

proof fn nearest_guard(
  runs: [u32],
  bar: Int,
  sweep: Direction,
  side: Direction,
  p: Position,
  c: Character,
  q: Position,
  d: Character,
) {
  require is_in_row(runs, bar, sweep, side, p, c), is_in_row(runs, bar, sweep, side, q, d)
  require distance_to(p, side) <= distance_to(q, side)

  claim p == q and c == d

  far = row_at(runs, guard_bar(bar, sweep, side, q), sweep, side)
  gap = distance_to(q, side) - distance_to(p, side)
  prove gap == 0 or next_in(far, gap) is some(:character(_))
}

// If a character is in reach of a guard on each side, the later guard's row ends at the earlier
// one.
proof fn first_guard_wins(
  runs: [u32],
  bar: Int,
  sweep: Direction,
  p: Position,
  c: Character,
  q: Position,
  d: Character,
) {
  require is_in_row(runs, bar, sweep, 1, p, c)

  claim not is_in_row(runs, bar, sweep, -1, q, d)

  if is_in_row(runs, bar, sweep, -1, q, d) {
    ahead = row_at(runs, guard_bar(bar, sweep, 1, p), sweep, 1)
    back = row_at(runs, guard_bar(bar, sweep, -1, q), sweep, -1)
    gap = distance_to(p, 1) + distance_to(q, -1)
    count = reach(back, 9)
    prove distance_to(q, -1) <= count <= 8
    prove distance_to(p, 1) <= reach(ahead, 9)

    prove count < gap by {
      prove gap > 9 or next_in(back, gap) is not some(:character(_))
    }

    prove back[count] == ahead[gap - count] and back[count + 1] == ahead[gap - count - 1]

    // So only the earlier guard can have ended the later one's row.
    prove next_in(back, count + 1) is some(:guard(_))
  }
}

// The same six runs never vote for two positions, or for two characters.
pub proof fn a_crossing_is_read_one_way(
  runs: [u32],
  bar: Int,
  sweep: Direction,
  p: Position,
  c: Character,
  q: Position,
  d: Character,
) {
  claim if is_read(runs, bar, sweep, p, c) and is_read(runs, bar, sweep, q, d) { p == q and c == d }

  one_row_only(runs, bar, sweep, 1, p, c, 1, q, d)
  one_row_only(runs, bar, sweep, 1, p, c, -1, q, d)
  one_row_only(runs, bar, sweep, -1, p, c, 1, q, d)
  one_row_only(runs, bar, sweep, -1, p, c, -1, q, d)
}

pub proof fn what_is_read_was_shown(runs: [u32], p: Position, c: Character) {
  claim times_read(runs, p, c) <= times_shown(runs, p, c)

  prove every bar in 0..runs.size {
    (not is_read(runs, bar, 1, p, c) or shows(runs, bar, 1, p, c))
      and (not is_read(runs, bar, -1, p, c) or shows(runs, bar, -1, p, c))
  } by {
    row_shows(runs, bar, 1, 1, p, c)
    row_shows(runs, bar, 1, -1, p, c)
    row_shows(runs, bar, -1, 1, p, c)
    row_shows(runs, bar, -1, -1, p, c)
  }
}

proof fn row_shows(
  runs: [u32],
  bar: Int,
  sweep: Direction,
  side: Direction,
  p: Position,
  c: Character,
) {
  claim if is_in_row(runs, bar, sweep, side, p, c) { shows(runs, bar, sweep, p, c) }

  if is_in_row(runs, bar, sweep, side, p, c) {
    row = row_at(runs, guard_bar(bar, sweep, side, p), sweep, side)
    far = distance_to(p, side)
    distance = if side > 0 { -far } else { far }
    prove every step in 6 * min(0, distance)..6 * max(0, distance) + 6 {
      run_at(runs, if sweep > 0 { bar + step } else { bar - step }) != 0
    } by {
      symbol = step.floor_div(6)
      k = far - symbol.abs()

      // Each run on the way is in a symbol of the row, and no symbol has a break.
      prove row[k] == widths_at(runs, along(bar, symbol, sweep), sweep)
      prove k == 0 or next_in(row, k) is some(:character(_))
      is_unbroken(runs, along(bar, symbol, sweep), sweep)
    }
  }
}

// Runs are read the same way backward. If the last one is light, a break goes in front of it when
// they're turned round, so that the dark ones stay at even indexes.
pub proof fn direction_is_ignored(runs: [u32], p: Position, c: Character) {
  spec padded = if runs.size % 2 == 1 { runs } else { runs + [0] }

  claim times_read(padded.reversed(), p, c) == times_read(runs, p, c)

  mirrored(padded, p, c)
  breaks_add_nothing(runs, padded, p, c)
}

// Breaks after the last run change nothing.
pub proof fn breaks_add_nothing(runs: [u32], padded: [u32], p: Position, c: Character) {
  require padded.size >= runs.size, every at, width in padded { width == run_at(runs, at) }

  claim times_read(padded, p, c) == times_read(runs, p, c)

  each_crossing_votes_once(runs, p, c)
  each_crossing_votes_once(padded, p, c)
  later_runs_are_ignored(runs, padded, padded.size, p, c)
  no_votes_between(runs, runs.size, padded.size, 1, 1, p, c)
  no_votes_between(runs, runs.size, padded.size, 1, -1, p, c)
  no_votes_between(runs, runs.size, padded.size, -1, 1, p, c)
  no_votes_between(runs, runs.size, padded.size, -1, -1, p, c)
}

proof fn mirrored(runs: [u32], p: Position, c: Character) {
  require runs.size % 2 == 1

  claim times_read(runs.reversed(), p, c) == times_read(runs, p, c)

  each_crossing_votes_once(runs, p, c)
  each_crossing_votes_once(runs.reversed(), p, c)
  mirrored_votes(runs, runs.size, 1, 1, p, c)
  mirrored_votes(runs, runs.size, 1, -1, p, c)
  mirrored_votes(runs, runs.size, -1, 1, p, c)
  mirrored_votes(runs, runs.size, -1, -1, p, c)
}

proof fn mirrored_votes(
  runs: [u32],
  end: Int,
  sweep: Direction,
  side: Direction,
  p: Position,
  c: Character,
) {
  require runs.size % 2 == 1, 0 <= end <= runs.size

  claim row_votes(runs.reversed(), end, -sweep, side, p, c)
    == row_votes(runs, runs.size, sweep, side, p, c)
      - row_votes(runs, runs.size - end, sweep, side, p, c)

  if end > 0 {
    mirrored_votes(runs, end - 1, sweep, side, p, c)
    mirrored_row(runs, end - 1, sweep, side)
  }
}

proof fn mirrored_row(runs: [u32], bar: Int, sweep: Direction, side: Direction) {
  claim row_at(runs.reversed(), bar, -sweep, side) == row_at(runs, runs.size - 1 - bar, sweep, side)
}

// Runs are read the same way in any unit.
pub proof fn scale_is_ignored(runs: [u32], scaled: [u32], scale: Int, p: Position, c: Character) {
  require scale >= 1,
    scaled.size == runs.size,
    every at, width in runs { scaled[at] == scale * width }

  claim times_read(scaled, p, c) == times_read(runs, p, c)

  // Both counts can be made a guard at a time.
  each_crossing_votes_once(scaled, p, c)
  each_crossing_votes_once(runs, p, c)
  scaled_votes(runs, scaled, scale, runs.size, 1, 1, p, c)
  scaled_votes(runs, scaled, scale, runs.size, 1, -1, p, c)
  scaled_votes(runs, scaled, scale, runs.size, -1, 1, p, c)
  scaled_votes(runs, scaled, scale, runs.size, -1, -1, p, c)
}

proof fn scaled_votes(
  runs: [u32],
  scaled: [u32],
  scale: Int,
  end: Int,
  sweep: Direction,
  side: Direction,
  p: Position,
  c: Character,
) {
  require scale >= 1,
    scaled.size == runs.size,
    every at, width in runs { scaled[at] == scale * width }

  claim row_votes(scaled, end, sweep, side, p, c) == row_votes(runs, end, sweep, side, p, c)

  if end > 0 {
    scaled_votes(runs, scaled, scale, end - 1, sweep, side, p, c)

    scaled_row(
      row_at(runs, end - 1, sweep, side),
      row_at(scaled, end - 1, sweep, side),
      scale,
      side,
      p,
      c,
    )
  }
}

proof fn scaled_row(
  a: [Widths],
  b: [Widths],
  scale: Int,
  side: Direction,
  p: Position,
  c: Character,
) {
  require scale >= 1, a.size == 10, b.size == 10, every k in 0..10 { is_scaled(a[k], b[k], scale) }

  claim votes_for(a, side, p, c) == votes_for(b, side, p, c)

  prove every k in 0..10 { symbol_in(a[k]) == symbol_in(b[k]) } by {
    if symbol_in(a[k]) is some(symbol) { symbols.scale_is_ignored(symbol, a[k], b[k], scale) }
    if symbol_in(b[k]) is some(symbol) { symbols.scale_is_ignored(symbol, a[k], b[k], scale) }
  }

  prove every k in 0..11 { next_in(a, k) == next_in(b, k) } by {
    if 0 < k < 10 {
      prove size_of(b[k]) == scale * size_of(a[k])
        and size_of(b[k - 1]) == scale * size_of(a[k - 1])
    }
  }

  count = reach(a, 9)
  prove reach(b, 9) == count
  if next_in(a, count) is some(tip) { symbols.scale_is_ignored(tip, a[count], b[count], scale) }
  symbols.scale_is_ignored(Symbol.guard(guard_of(p, side)), a[0], b[0], scale)
}
