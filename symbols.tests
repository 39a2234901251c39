fn scaled(widths: [u32], scale: u32) -> Widths {
  var result: Widths = [0; 6]
  for at in 0..6 { result[at] = widths[at] * scale }
  result
}

test "every symbol is 12 modules, and is recognized at any scale" {
  for symbol in all_symbols() {
    expect total(symbol.pattern()) == 12
    for scale in [u32(1), 2, 7, 1000, 0xffff_ffff / 6] {
      expect recognize(scaled(symbol.pattern(), scale)) == symbol
    }
  }
}

test "ink may spread or shrink by almost a module" {
  for symbol in all_symbols() {
    for spread in [-99, -50, 50, 99] {
      var widths = scaled(symbol.pattern(), 100)
      for at, edit width in widths {
        width = u32(Int(width) + if at % 2 == 0 { spread } else { -spread })
      }

      expect recognize(widths) == symbol
    }
  }
}

test "all seven edges may be off by a seventh of a module at once" {
  for symbol in all_symbols() {
    for signs in 0..1 << 7 {
      errors = List.filled_by(7, edge => if ((signs >> edge) & 1) == 1 { 1 } else { -1 })
      var widths = scaled(symbol.pattern(), 7)
      for at, edit width in widths { width = u32(Int(width) + errors[at + 1] - errors[at]) }
      expect recognize(widths) == symbol
    }
  }
}

test "one edge that's off by up to a module never gives another symbol" {
  for symbol in all_symbols() {
    for edge in 0..=6 {
      for error in -10..=10 {
        var widths = scaled(symbol.pattern(), 10)
        if edge > 0 { widths[edge - 1] = u32(Int(widths[edge - 1]) + error) }
        if edge < 6 { widths[edge] = u32(Int(widths[edge]) - error) }
        expect (recognize(widths) else symbol) == symbol
      }
    }
  }
}

test "no guard is seen across two symbols, or in a symbol read backward" {
  for first in all_symbols() {
    for second in all_symbols() {
      if first is :guard(_) and second is :guard(_) { continue }  // No label has these.

      runs = first.pattern()[..] + second.pattern()[..]
      for bar in [2, 4] {
        expect recognize(scaled(runs[bar..], 1)) is not some(:guard(_))
      }

      for bar in [6, 8, 10] {
        expect recognize(scaled(runs[..=bar].reversed(), 1)) is not some(:guard(_))
      }
    }
  }
}

test "the quick search for guards finds just what the full one does" {
  for code in 0..8.pow(6) {
    var widths: Widths = [0; 6]
    for at, edit width in widths {
      width = u32([1, 2, 3, 4, 5, 9, 11, 13][(code >> (3 * at)) & 7])
    }

    expected: Guard? = if recognize(widths) is some(:guard(guard)) { guard } else { none }
    expect recognize_guard(widths) == expected
  }
}

expect recognize([0; 6]) is none
expect recognize([2, 0, 2, 2, 4, 2]) is none  // Its pairs are those of the character 0.
expect recognize([0xffff_ffff; 6]) is none

test "a label is drawn as its guards and characters, and a closing bar" {
  widths = draw(Label.parse("G123498654321"))
  expect widths.size == runs_per_label
  expect widths.chunks(6).map(symbol => symbol.map(width => "{width}").join("")).join(" ")
    == "135111 212331 112323 113133 113313 113331 132123 131331 "
      + "125121 123312 123132 113331 113313 113133 112323 213213 313311 216111 2"
}

// The code, its claims and the plain reader all share the patterns and the alphabet. If two entries
// changed places they'd still agree, and labels that are already printed would be misread.
fn printed(text: Str) -> Text {
  symbols = draw(Label.parse(text)).chunks(6).map(runs => runs.map(width => "{width}").join(""))
  (symbols[1..8] + symbols[9..17]).join(" ")
}

test "every character keeps its pattern, and its value in the checks" {
  expect printed("0123456789ABC")
    == "111333 112323 113133 113313 113331 123132 123312 "
      + "131133 131331 132123 132321 133113 133131 333111 331311"
  expect printed("DEFGHIJKLMNOP")
    == "133311 211233 212223 212331 213213 221232 223212 "
      + "231231 232113 232221 233211 311133 311313 123132 131133"
  expect printed("OPQRSTUVWXYZ-")
    == "311133 311313 311331 312123 312321 313113 313311 "
      + "321312 331113 331131 331311 332121 333111 313311 311133"
}
