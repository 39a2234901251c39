// How a label is drawn, and how one symbol is recognized from the widths of its runs.
//
// A symbol is a character or a guard. It's three bars and three spaces, bar first, in 12 modules.
// A label is: start guard, 7 characters, middle guard, 8 characters, end guard, closing bar.

part proofs/symbols

import ./labels { Character, Label, alphabet_size, label_size }

pub const runs_per_symbol = 6
pub const left_size = 7
pub const right_size = label_size - left_size
pub const runs_per_label = (label_size + 3) * runs_per_symbol + 1
const modules_per_symbol = 12

pub type Guard = start | middle | end
pub type Symbol = character(Character) | guard(Guard)

// The widths of a symbol's runs, in the order they're printed.
pub type Widths = [u32; runs_per_symbol]

// The patterns came from a search for two properties, which the tests check in full: moving one
// edge by a module never gives another symbol, and no six runs of a label look like a guard unless
// they're that guard, read the right way round.
const character_patterns: [Widths; alphabet_size] = [
  [1, 1, 1, 3, 3, 3],  // 0
  [1, 1, 2, 3, 2, 3],  // 1
  [1, 1, 3, 1, 3, 3],  // 2
  [1, 1, 3, 3, 1, 3],  // 3
  [1, 1, 3, 3, 3, 1],  // 4
  [1, 2, 3, 1, 3, 2],  // 5
  [1, 2, 3, 3, 1, 2],  // 6
  [1, 3, 1, 1, 3, 3],  // 7
  [1, 3, 1, 3, 3, 1],  // 8
  [1, 3, 2, 1, 2, 3],  // 9
  [1, 3, 2, 3, 2, 1],  // A
  [1, 3, 3, 1, 1, 3],  // B
  [1, 3, 3, 1, 3, 1],  // C
  [1, 3, 3, 3, 1, 1],  // D
  [2, 1, 1, 2, 3, 3],  // E
  [2, 1, 2, 2, 2, 3],  // F
  [2, 1, 2, 3, 3, 1],  // G
  [2, 1, 3, 2, 1, 3],  // H
  [2, 2, 1, 2, 3, 2],  // I
  [2, 2, 3, 2, 1, 2],  // J
  [2, 3, 1, 2, 3, 1],  // K
  [2, 3, 2, 1, 1, 3],  // L
  [2, 3, 2, 2, 2, 1],  // M
  [2, 3, 3, 2, 1, 1],  // N
  [3, 1, 1, 1, 3, 3],  // O
  [3, 1, 1, 3, 1, 3],  // P
  [3, 1, 1, 3, 3, 1],  // Q
  [3, 1, 2, 1, 2, 3],  // R
  [3, 1, 2, 3, 2, 1],  // S
  [3, 1, 3, 1, 1, 3],  // T
  [3, 1, 3, 3, 1, 1],  // U
  [3, 2, 1, 3, 1, 2],  // V
  [3, 3, 1, 1, 1, 3],  // W
  [3, 3, 1, 1, 3, 1],  // X
  [3, 3, 1, 3, 1, 1],  // Y
  [3, 3, 2, 1, 2, 1],  // Z
  [3, 3, 3, 1, 1, 1],  // -
]

pub fn Symbol.pattern(self) -> Widths {
  match self {
    :character(character) => character_patterns[character]
    :guard(:start) => [1, 3, 5, 1, 1, 1]
    :guard(:middle) => [1, 2, 5, 1, 2, 1]
    :guard(:end) => [2, 1, 6, 1, 1, 1]
  }
}

pub fn all_symbols() -> List<Symbol> {
  List.filled_by(alphabet_size, index => Symbol.character(Character(index)))
    + Guard.all.map(guard => Symbol.guard(guard))
}

// The widths in modules of a label's bars and spaces, from its first bar to its last.
pub fn draw(label: Label) -> List<u32> {
  var widths = copy Symbol.guard(:start).pattern()[..]
  for position, character in label.characters {
    if position == left_size { widths.extend(Symbol.guard(:middle).pattern()) }
    widths.extend(Symbol.character(character).pattern())
  }

  widths.extend(Symbol.guard(:end).pattern())
  widths.push(2)  // Without a closing bar, the end guard's last space would have no width.
  widths
}

pub inline fn total(widths: Widths) -> Int {
  Int(widths[0]) + widths[1] + widths[2] + widths[3] + widths[4] + widths[5]
}

pub spec fn size_of(widths: Widths) -> Int {
  Int(widths[0]) + widths[1] + widths[2] + widths[3] + widths[4] + widths[5]
}

// How much wider a pair of neighboring runs is than the symbol's, where a module is
// size_of(widths).
spec fn Symbol.error(self, widths: Widths, at: Int) -> Int {
  require 0 <= at < 4

  12 * (widths[at] + widths[at + 1]) - (@pattern()[at] + @pattern()[at + 1]) * size_of(widths)
}

// Whether all six runs were seen, and their first four pairs round to the symbol's.
pub spec fn Symbol.matches(self, widths: Widths) -> Bool {
  opaque

  not widths.has(0)
    and every at in 0..4 { -size_of(widths) <= 2 * @error(widths, at) < size_of(widths) }
}

// Whether those pairs are within a third of a module of the symbol's.
pub spec fn Symbol.is_near(self, widths: Widths) -> Bool {
  opaque

  every at in 0..4 {
    -size_of(widths) <= 3 * @error(widths, at) <= size_of(widths)
  }
}

// Returns the symbol that has these proportions, if there is one. A width of 0 stands for a run
// that wasn't seen, so it's part of no symbol.
pub fn recognize(widths: Widths) -> Symbol? {
  claim every symbol: Symbol { (result == symbol) == symbol.matches(widths) } by {
    found_by_signature(symbol, widths)
  }

  symbol_by_signature[try signature(widths)]
}

// The same for guards alone. It's asked about every bar, so it starts with a cheap test that almost
// all of them fail: a guard's second pair is at least 7 modules, and a character's is at most 6.
pub inline fn recognize_guard(widths: Widths) -> Guard? {
  claim every guard: Guard { (result == guard) == Symbol.guard(guard).matches(widths) }

  if 2 * modules_per_symbol * (Int(widths[1]) + widths[2]) < 13 * total(widths) { return none }
  if recognize(widths) is some(:guard(guard)) { guard } else { none }
}

// Whether each measured pair is within a third of a module of the symbol's. `recognize` allows
// half of one.
pub fn Symbol.fits_closely(self, widths: Widths) -> Bool {
  claim result == @is_near(widths)

  pattern = @pattern()
  whole = total(widths)
  for at in 0..4 {
    // The pairs so far fit.
    invariant every done in 0..at { -whole <= 3 * @error(widths, done) <= whole }

    measured = modules_per_symbol * (Int(widths[at]) + widths[at + 1])
    if 3 * (measured - (Int(pattern[at]) + pattern[at + 1]) * whole).abs() > whole { return false }
  }

  true
}

const min_pair = 2
const max_pair = 9
const signature_count = 8 * 8 * 8 * 8

type Signature = Int where 0 <= it < signature_count

// Measures the first four pairs of neighboring runs to the nearest module, and packs the answers.
// Ink that spreads widens a bar as much as it narrows the next space, so a pair isn't affected.
inline fn signature(widths: Widths) -> Signature? {
  if widths.has(0) { return none }

  whole = total(widths)
  a = try pair_modules(Int(widths[0]) + widths[1], whole)
  b = try pair_modules(Int(widths[1]) + widths[2], whole)
  c = try pair_modules(Int(widths[2]) + widths[3], whole)
  d = try pair_modules(Int(widths[3]) + widths[4], whole)
  ((a * 8 + b) * 8 + c) * 8 + d
}

// How many modules a pair has beyond min_pair, or none if no symbol has a pair of that size.
inline fn pair_modules(pair: Int, whole: Int) -> Int? {
  claim if whole > 0 and pair >= 0 {
    every extra in 0..8 {
      (result == extra) == rounds_to(pair, whole, extra + min_pair)
    }
  }

  modules = (2 * modules_per_symbol * pair + whole) / (2 * whole)
  if min_pair <= modules <= max_pair { modules - min_pair } else { none }
}

// The build tests this, so that proofs needn't go through the table.
type SymbolIndex = [Symbol?; signature_count]
  where every code in 0..signature_count {
    if it[code] is some(symbol) { symbol.code() == code } else { true }
  }

const symbol_by_signature: SymbolIndex = index_symbols()

fn index_symbols() -> [Symbol?; signature_count] {
  var symbols: [Symbol?; signature_count] = [none; signature_count]
  for symbol in all_symbols() {
    symbols[signature(symbol.pattern()) else panic("a pattern's pairs are in range")] = symbol
  }

  symbols
}
