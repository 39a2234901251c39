// Why looking up a signature finds just the symbol that the widths match.

part of symbols

// The signature of a symbol's own pattern.
fn Symbol.code(self) -> Int { ((@pair(0) * 8 + @pair(1)) * 8 + @pair(2)) * 8 + @pair(3) }

fn Symbol.pair(self, at: Int) -> Int { Int(@pattern()[at]) + @pattern()[at + 1] - min_pair }

spec fn Symbol.is_listed(self) -> Bool {
  0 <= @pair(0) < 8
    and 0 <= @pair(1) < 8
    and 0 <= @pair(2) < 8
    and 0 <= @pair(3) < 8
    and symbol_by_signature[@code()] == self
}

proof fn table_is_right(symbol: Symbol) {
  claim symbol.is_listed()
  claim every code: Signature { symbol_by_signature[code] != symbol or symbol.code() == code }
}

proof fn found_by_signature(symbol: Symbol, widths: Widths) {
  claim symbol.matches(widths)
    == (signature(widths) is some(code) and symbol_by_signature[code] == symbol)

  table_is_right(symbol)
  whole = size_of(widths)
  prove every at in 0..4 {
    rounds_to(widths[at] + widths[at + 1], whole, symbol.pair(at) + min_pair)
      == (-whole <= 2 * symbol.error(widths, at) < whole)
  }
}

spec fn rounds_to(pair: Int, whole: Int, modules: Int) -> Bool {
  -whole <= 2 * (12 * pair - modules * whole) < whole
}

pub spec fn is_scaled(widths: Widths, scaled: Widths, scale: Int) -> Bool {
  every at in 0..runs_per_symbol { scaled[at] == scale * widths[at] }
}

pub proof fn scaling_keeps_order(a: Int, b: Int, scale: Int) {
  require scale >= 1

  claim (scale * a <= scale * b) == (a <= b)
}

pub proof fn scale_is_ignored(symbol: Symbol, widths: Widths, scaled: Widths, scale: Int) {
  require scale >= 1, is_scaled(widths, scaled, scale)

  claim symbol.matches(scaled) == symbol.matches(widths)
  claim symbol.is_near(scaled) == symbol.is_near(widths)

  whole = size_of(widths)
  prove size_of(scaled) == scale * whole
  prove scaled.has(0) == widths.has(0)
  prove every at in 0..4 {
    (-size_of(scaled) <= 2 * symbol.error(scaled, at) < size_of(scaled))
        == (-whole <= 2 * symbol.error(widths, at) < whole)
      and (-size_of(scaled) <= 3 * symbol.error(scaled, at) <= size_of(scaled))
        == (-whole <= 3 * symbol.error(widths, at) <= whole)
  } by {
    error = symbol.error(widths, at)
    prove symbol.error(scaled, at) == scale * error
  }
}
