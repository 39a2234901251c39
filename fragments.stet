// Finds fragments in the stream of runs. A fragment is a guard, and the unbroken row of characters
// on one side of it.
//
// Runs go into a ring, and each bar is looked at a fixed number of runs later, when all that could
// belong to its fragments has arrived. So a sweep in one direction is read just as one in the other
// is, and characters are only measured where a guard says that they should be.

import ./decoding {
  Direction, next_in, one_if, reach, row_at, run_at, symbol_in, trusted, votes_before, votes_for,
  widths_at,
}
import ./labels { Character }
import ./symbols {
  Guard, Symbol, Widths, left_size, recognize, recognize_guard, right_size, runs_per_symbol, total,
}
import ./votes { Position, Votes }
import ./work

pub type Shade = light | dark

// The runs that a bar waits for: its own symbol, the longer half of a label, and the guard after
// that.
const delay = (right_size + 2) * runs_per_symbol

// Other print often has this many characters in a row by chance, and seldom more.
const short_row = 2

// Stands in for a run that wasn't seen. No symbol contains one, so no fragment crosses one.
pub const unseen: u32 = 0

// Dark runs are in the even slots. A slot's number is a u8, and is meant to wrap around.
// `runs` is all that has been stored, which only proofs keep. The slots hold the last 256.
pub type Ring { widths: [u32; 256], next: u8, pub readonly runs: ProofOnly<List<u32>> }
  claim every at in @runs.size - 256..@runs.size { @widths[at.floor_mod(256)] == run_at(@runs, at) }

pub fn Ring.new() -> Ring {
  Ring { widths: [unseen; 256], next: 0, runs: proof_only([]) }
}

// This isn't the type's claim, since `store` looks at a bar before it moves on, which is faster.
pub spec fn Ring.is_in_step(self) -> Bool { @next == @runs.size % 256 }

// The index in `runs` of the one that has just waited long enough.
spec fn Ring.due(self) -> Int { @runs.size - 1 - delay }

// Whether `votes` has those of every bar that has waited long enough, and no others.
pub spec fn Ring.has_cast(self, votes: Votes) -> Bool {
  every p: Position {
    every c: Character {
      votes.counts[p][c] == min(65_535, votes_before(@runs, @runs.size - delay, p, c))
    }
  }
}

// The runs, and a break if that's needed for the next one to have this shade.
pub spec fn ready_for(runs: [u32], shade: Shade) -> [u32] {
  if (shade == :dark) == (runs.size % 2 == 0) { runs } else { runs + [0] }
}

// The runs, and then some more whose shades alternate from `first`.
pub spec fn followed_by(runs: [u32], first: Shade, widths: [u32]) -> [u32] {
  if widths.is_empty() { runs } else { ready_for(runs, first) + widths }
}

pub inline fn Ring.push(edit self, shade: Shade, width: u32, edit votes: Votes) {
  proved require @is_in_step()

  claim @is_in_step()
  claim @runs == ready_for(old @runs, shade) + [width]
  claim if (old self).has_cast(old votes) { @has_cast(votes) }

  // If a shade comes twice, then a run was lost between them.
  if (shade == :dark) != (@next % 2 == 0) { @store(unseen, edit votes) }
  @store(width, edit votes)
}

pub fn Ring.push_all(edit self, first: Shade, widths: [u32], edit votes: Votes) {
  proved require @is_in_step()

  claim @is_in_step()
  claim @runs == followed_by(old @runs, first, widths)
  claim if (old self).has_cast(old votes) { @has_cast(votes) }

  claim work.is_within_bars(widths.size)
  claim Ring.store.calls.size <= widths.size + 1

  var is_dark = first == :dark
  for done, width in widths {
    invariant @is_in_step() and @runs == followed_by(old @runs, first, widths[..done])
    invariant is_dark == ((first == :dark) == (done % 2 == 0))
    invariant work.is_within_bars(done)
    invariant Ring.store.calls.size == @runs.size - (old @runs).size

    @push(if is_dark { :dark } else { :light }, width, edit votes)
    is_dark = not is_dark
  }
}

// Keeps the runs that follow from joining those that came before.
pub fn Ring.cut(edit self, edit votes: Votes) {
  proved require @is_in_step()

  claim @is_in_step()
  claim @runs == old @runs + [0]
  claim if (old self).has_cast(old votes) { @has_cast(votes) }

  @store(unseen, edit votes)
}

pub fn Ring.newest_shade(self) -> Shade {
  if @next % 2 == 1 { :dark } else { :light }
}

// Changes the newest run's width. No bar that has been looked at has a row that reaches so far.
pub inline fn Ring.set_newest(edit self, width: u32) {
  proved require @is_in_step() and @runs.size > 0

  claim @is_in_step()
  claim @runs == (old @runs)[..(old @runs).size - 1] + [width]
  claim every p: Position {
    every c: Character {
      votes_before(@runs, @runs.size - delay, p, c)
        == votes_before(old @runs, @runs.size - delay, p, c)
    }
  } by {
    decoding.later_runs_are_ignored(@runs, old @runs, @runs.size - delay, p, c)
  }

  @widths[@next -% 1] = width
  @runs = proof_only(@runs[..@runs.size - 1] + [width])
}

// Looks at the bars that are still waiting.
pub fn Ring.flush(edit self, edit votes: Votes) {
  spec runs = old @runs

  proved require @is_in_step()

  claim if (old self).has_cast(old votes) {
    every p: Position {
      every c: Character {
        votes.counts[p][c] == min(65_535, votes_before(runs, runs.size, p, c))
      }
    }
  } by {
    prove every p: Position {
      every c: Character {
        votes_before(@runs, runs.size, p, c) == votes_before(runs, runs.size, p, c)
      }
    } by {
      decoding.later_runs_are_ignored(@runs, runs, runs.size, p, c)
    }
  }

  claim work.is_within_bars(work.waiting_bars)
  claim Ring.store.calls.size <= delay

  for done in 0..delay {
    spec bars = (done + 1 - runs.size % 2) / 2

    invariant work.is_within_bars(bars)
    invariant @is_in_step() and @runs.size == runs.size + done
    invariant if (old self).has_cast(old votes) { @has_cast(votes) }

    @store(unseen, edit votes)
  }
}

// Fills the next slot, so the run has the other shade from the one before it.
pub inline fn Ring.store(edit self, width: u32, edit votes: Votes) {
  proved require @is_in_step()

  claim @is_in_step()
  claim @runs == old @runs + [width]
  claim if (old self).has_cast(old votes) { @has_cast(votes) }

  // Only a bar sets off any work.
  claim work.is_within_bars(one_if((old @runs).size % 2 == 0))

  @widths[@next] = width
  @runs = proof_only(@runs + [width])
  prove every p: Position {
    every c: Character {
      votes_before(@runs, @due(), p, c) == votes_before(old @runs, @due(), p, c)
    }
  } by {
    decoding.later_runs_are_ignored(@runs, old @runs, @due(), p, c)
  }

  proof {
    decoding.needs_a_bar(@runs, @due(), 1, 1)
    decoding.needs_a_bar(@runs, @due(), 1, -1)
    decoding.needs_a_bar(@runs, @due(), -1, 1)
    decoding.needs_a_bar(@runs, @due(), -1, -1)
  }

  if @next % 2 == 0 {
    bar = @next -% delay
    @look_for_guard(bar, 1, edit votes)
    @look_for_guard(bar, -1, edit votes)
  }

  @next = @next +% 1
}

// The six runs that start at a bar. `sweep` is -1 if the beam crossed the label from its end.
inline fn Ring.symbol_at(self, bar: u8, sweep: Direction) -> Widths {
  claim every index in @runs.size - 250..@runs.size - 5 {
    if index.floor_mod(256) == bar { result == widths_at(@runs, index, sweep) }
  }

  var widths: Widths = [unseen; runs_per_symbol]
  for at in 0..runs_per_symbol { widths[at] = @widths[u8.wrap(Int(bar) + at * sweep)] }
  widths
}

inline fn Ring.look_for_guard(self, bar: u8, sweep: Direction, edit votes: Votes) {
  proved require bar == @due().floor_mod(256)

  claim every p: Position {
    every c: Character {
      after = one_if(votes_for(row_at(@runs, @due(), sweep, 1), 1, p, c))
      before = one_if(votes_for(row_at(@runs, @due(), sweep, -1), -1, p, c))
      votes.counts[p][c] == min(65_535, (old votes).counts[p][c] + after + before)
    }
  }

  guard = recognize_guard(@symbol_at(bar, sweep)) else return
  if guard != :end { @read_fragment(guard, bar, sweep, 1, edit votes) }
  if guard != :start { @read_fragment(guard, bar, sweep, -1, edit votes) }
}

// Votes for the characters after a guard if `side` is 1, or before it if `side` is -1.
//
// A fold or a tear can take out whole characters, and shift the rest. That shows as a guard that
// comes too soon, too late or out of order, and then nothing in the fragment is trusted.
fn Ring.read_fragment(
  self,
  guard: Guard,
  bar: u8,
  sweep: Direction,
  side: Direction,
  edit votes: Votes,
) {
  spec row = row_at(@runs, @due(), sweep, side)

  proved require bar == @due().floor_mod(256)
  proved require symbol_in(row[0]) == Symbol.guard(guard)
  proved require guard != if side > 0 { Guard.end } else { Guard.start }

  claim recognize.calls.size <= decoding.half_size(guard, side) + 1
  claim Votes.add.calls.size <= decoding.half_size(guard, side)
  claim every p: Position {
    every c: Character {
      votes.counts[p][c]
        == min(65_535, (old votes).counts[p][c] + one_if(votes_for(row, side, p, c)))
    }
  }

  is_left = guard == if side > 0 { Guard.start } else { Guard.middle }
  half_size = if is_left { left_size } else { right_size }
  var characters: [Character; right_size] = [0; right_size], count = 0, is_closed = false
  var last_total = total(@symbol_at(bar, sweep))
  for distance in 1..=half_size + 1 {
    invariant count == distance - 1 and not is_closed and last_total == symbols.size_of(row[count])
    invariant every k in 0..count { next_in(row, k + 1) == Symbol.character(characters[k]) }
    invariant reach(row, 9) >= count

    widths = @symbol_at(neighbor(bar, distance * side, sweep), sweep)
    prove widths == row[distance]
    prove recognize(widths) == symbol_in(widths)
    if not is_similar_size(total(widths), last_total) { break }
    last_total = total(widths)
    match recognize(widths) else { break } {
      :character(character) => {
        if count == half_size { return }
        characters[count] = character
        count += 1
      }
      :guard(other) => {
        // Characters between two guards are left to the first, so that they only vote once.
        if side < 0 or count < half_size or Int(other) != Int(guard) + 1 { return }
        is_closed = true
        break
      }
    }
  }

  prove count == reach(row, 9)

  // Parts of other barcodes are just over half a module from a guard, and the least noise tips them
  // in. So a guard with few characters to vouch for it has to fit better.
  if count <= short_row and not Symbol.guard(guard).fits_closely(@symbol_at(bar, sweep)) { return }

  // Where the beam leaves a label, part of a character and the print beside it can pass for another
  // character. So the last one, which has no symbol after it to vouch for it, has to fit better.
  if count > 0 and not is_closed {
    tip = @symbol_at(neighbor(bar, count * side, sweep), sweep)
    prove tip == row[count]
    if not Symbol.character(characters[count - 1]).fits_closely(tip) { count -= 1 }
  }

  prove count == trusted(row, guard, side)
  guard_position = match guard {
    :start => 0
    :middle => left_size
    :end => left_size + right_size
  }

  for at in 0..count {
    invariant every p: Position {
      every c: Character {
        votes.counts[p][c] == min(
          65_535,
          (old votes).counts[p][c]
            + one_if(votes_for(row, side, p, c) and decoding.distance_to(p, side) <= at),
        )
      }
    }

    votes.add(if side > 0 { guard_position + at } else { guard_position - 1 - at }, characters[at])
  }
}

// The first bar of the symbol that's `distance` symbols further along the label.
fn neighbor(bar: u8, distance: Int, sweep: Direction) -> u8 {
  u8.wrap(Int(bar) + distance * runs_per_symbol * sweep)
}

// The scale drifts across a bent or slanted label, but a jump of over a quarter from one symbol to
// the next means that the beam has left it.
fn is_similar_size(a: Int, b: Int) -> Bool { 4 * max(a, b) <= 5 * min(a, b) }
