// Finds fragments in the stream of runs. A fragment is a guard, and the unbroken row of characters
// on one side of it.
//
// Runs go into a ring, and each bar is looked at a fixed number of runs later, when all that could
// belong to its fragments has arrived. So a sweep in one direction is read just as one in the other
// is, and characters are only measured where a guard says that they should be.

import ./labels { Character }
import ./symbols {
  Guard, Symbol, Widths, half_size, recognize, recognize_guard, runs_per_symbol, total,
}
import ./votes { Votes }

pub type Shade = light | dark

// The runs that a bar waits for: its own symbol, half a label, and the guard after that.
const delay = (half_size + 2) * runs_per_symbol

// Stands in for a run that wasn't seen. No symbol contains one, so no fragment crosses one.
const unseen: u32 = 0

// Dark runs are in the even slots. A slot's number is a u8, and is meant to wrap around.
pub type Ring { widths: [u32; 256], next: u8 }

pub fn Ring.new() -> Ring { Ring { widths: [unseen; 256], next: 0 } }

// A step through the ring, or along a label.
type Direction = Int where it == 1 or it == -1

pub inline fn Ring.push(edit self, shade: Shade, width: u32, edit votes: Votes) {
  // If a shade comes twice, then a run was lost between them.
  if (shade == :dark) != (@next % 2 == 0) { @store(unseen, edit votes) }
  @store(width, edit votes)
}

// Keeps the runs that follow from joining those that came before.
pub fn Ring.cut(edit self, edit votes: Votes) { @store(unseen, edit votes) }

// Looks at the bars that are still waiting.
pub fn Ring.flush(edit self, edit votes: Votes) {
  for _ in 0..delay { @store(unseen, edit votes) }
}

inline fn Ring.store(edit self, width: u32, edit votes: Votes) {
  @widths[@next] = width
  if @next % 2 == 0 {
    bar = @next -% delay
    @look_for_guard(bar, 1, edit votes)
    @look_for_guard(bar, -1, edit votes)
  }

  @next = @next +% 1
}

// The six runs that start at a bar. `sweep` is -1 if the beam crossed the label from its end.
inline fn Ring.symbol_at(self, bar: u8, sweep: Direction) -> Widths {
  var widths: Widths = [unseen; runs_per_symbol]
  for at in 0..runs_per_symbol { widths[at] = @widths[u8.wrap(Int(bar) + at * sweep)] }
  widths
}

inline fn Ring.look_for_guard(self, bar: u8, sweep: Direction, edit votes: Votes) {
  guard = recognize_guard(@symbol_at(bar, sweep)) else return
  if guard != :end { @read_fragment(guard, bar, sweep, 1, edit votes) }
  if guard != :start { @read_fragment(guard, bar, sweep, -1, edit votes) }
}

// Votes for the characters after a guard if `side` is 1, or before it if `side` is -1.
//
// A fold or a tear can take out whole characters, and shift the rest. That shows as a guard that
// comes too soon, too late or out of order, and then nothing in the fragment is trusted.
fn Ring.read_fragment(
  self,
  guard: Guard,
  bar: u8,
  sweep: Direction,
  side: Direction,
  edit votes: Votes,
) {
  claim recognize.calls.size <= half_size + 1

  var characters: [Character; half_size] = [0; half_size], count = 0, is_closed = false
  var last_total = total(@symbol_at(bar, sweep))
  for distance in 1..=half_size + 1 {
    widths = @symbol_at(neighbor(bar, distance * side, sweep), sweep)
    if not is_similar_size(total(widths), last_total) { break }
    last_total = total(widths)
    match recognize(widths) else { break } {
      :character(character) => {
        if count == half_size { return }
        characters[count] = character
        count += 1
      }
      :guard(other) => {
        // Characters between two guards are left to the first, so that they only vote once.
        if side < 0 or count < half_size or Int(other) != Int(guard) + 1 { return }
        is_closed = true
        break
      }
    }
  }

  // Where the beam leaves a label, part of a character and the print beside it can pass for another
  // character. So the last one, which has no symbol after it to vouch for it, has to fit better.
  if count > 0 and not is_closed {
    tip = @symbol_at(neighbor(bar, count * side, sweep), sweep)
    if not Symbol.character(characters[count - 1]).fits_closely(tip) { count -= 1 }
  }

  guard_position = Int(guard) * half_size
  for at in 0..count {
    votes.add(if side > 0 { guard_position + at } else { guard_position - 1 - at }, characters[at])
  }
}

// The first bar of the symbol that's `distance` symbols further along the label.
fn neighbor(bar: u8, distance: Int, sweep: Direction) -> u8 {
  u8.wrap(Int(bar) + distance * runs_per_symbol * sweep)
}

// The scale drifts across a bent or slanted label, but a jump of over a quarter from one symbol to
// the next means that the beam has left it.
fn is_similar_size(a: Int, b: Int) -> Bool { 4 * max(a, b) <= 5 * min(a, b) }
