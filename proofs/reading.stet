part of reading

// A bar's rows only go 53 runs past it, so nothing later changes their votes.
pub proof fn later_runs_are_ignored(a: [u32], b: [u32], end: Int, p: Position, c: Character) {
  require every at in 0..end + 53 { run_at(a, at) == run_at(b, at) }

  claim votes_before(a, end, p, c) == votes_before(b, end, p, c)

  if end > 0 {
    later_runs_are_ignored(a, b, end - 1, p, c)
    same_row(a, b, end - 1, 1, 1)
    same_row(a, b, end - 1, 1, -1)
    same_row(a, b, end - 1, -1, 1)
    same_row(a, b, end - 1, -1, -1)
  }
}

proof fn same_row(a: [u32], b: [u32], bar: Int, sweep: Direction, side: Direction) {
  require every at in 0..bar + 54 { run_at(a, at) == run_at(b, at) }

  claim row_at(a, bar, sweep, side) == row_at(b, bar, sweep, side)

  prove every at in bar - 48..=bar + 48 { widths_at(a, at, sweep) == widths_at(b, at, sweep) } by {
    unfold widths_at(a, at, sweep)
    unfold widths_at(b, at, sweep)
  }
}

// No guard starts at a run that wasn't seen.
pub proof fn needs_a_bar(runs: [u32], bar: Int, sweep: Direction, side: Direction) {
  claim run_at(runs, bar) != 0 or symbol_in(row_at(runs, bar, sweep, side)[0]) is none

  unfold widths_at(runs, bar, sweep)
}
