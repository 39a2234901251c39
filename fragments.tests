import ./symbols { draw }
import ./tests/parcels { a }

// Symbols 0, 8 and 17 are the guards.
fn pieces(symbols: [Int]) -> List<u32> {
  drawn = draw(a())
  symbols.flat_map(symbol => copy drawn[6 * symbol..6 * symbol + 6])
}

fn votes_of(widths: [u32], starts_dark: Bool) -> Votes {
  var ring = Ring.new(), votes = Votes.new(1)
  for at, width in widths {
    ring.push(if (at % 2 == 0) == starts_dark { :dark } else { :light }, width, edit votes)
  }

  ring.flush(edit votes)
  votes
}

// What a ring has stored, if it hasn't yet wrapped around. This is for specks.tests.
pub fn stored(ring: Ring) -> List<u32> { copy ring.widths[..ring.next] }

// For each position, the number of votes for the right character, or x if there's a wrong vote.
fn summary(votes: Votes) -> Text {
  var text = ""
  for position, counts in votes.counts {
    right = counts[a().characters[position]]
    text.add(if counts.sum(count => Int(count)) == right { "{right}" } else { "x" })
  }

  text
}

// Sweeps both ways, which has to give the same votes.
fn read(widths: [u32], starts_dark: Bool = true) -> Text {
  votes = votes_of(widths, starts_dark)
  ends_dark = (widths.size % 2 == 1) == starts_dark
  if votes_of(widths.reversed(), ends_dark).counts != votes.counts { return "depends on direction" }
  summary(votes)
}

expect read(draw(a())) == "111111111111111"
expect read(pieces([0, 1, 2, 3])) == "111000000000000"
expect read(pieces([6, 7, 8, 9, 10, 11])) == "000001111100000"
expect read(pieces([15, 16, 17])) == "000000000000011"
expect read(pieces([1, 2, 3, 4, 5, 6, 7])) == "000000000000000"

test "any part of a label votes once for each whole character, if it has that half's guard" {
  drawn = draw(a())
  for from in 0..drawn.size {
    for to in from..=drawn.size {
      whole = List.filled_by(18, symbol => from <= 6 * symbol and 6 * symbol + 6 <= to)
      expected = List.filled_by(15, position => {
        half = if position < 7 { 0 } else { 1 }
        is_anchored = whole[8] or whole[17 * half]
        if whole[position + half + 1] and is_anchored { "1" } else { "0" }
      })

      expect read(drawn[from..to], from % 2 == 0) == expected.join("")
    }
  }
}

test "a half that has lost or gained a character doesn't vote" {
  expect read(pieces([0, 1, 2, 4, 5, 6, 7, 8, 9])) == "000000010000000"
  expect read(pieces([0, 1, 2, 2, 3, 4, 5, 6, 7, 8, 9])) == "000000010000000"
}

test "a guard that's too soon or too late is judged by the half that it's in" {
  expect read(pieces([7, 8, 9, 10, 11, 12, 13, 14, 15, 17])) == "000000100000000"
  expect read(pieces([7, 8, 9, 9, 10, 11, 12, 13, 14, 15, 16, 17])) == "000000100000000"

  // Eight characters beside a guard are a whole right half, and too many for a left one.
  expect read(pieces([8, 9, 10, 11, 12, 13, 14, 15, 16])) == "000000011111111"
  expect read(pieces([9, 10, 11, 12, 13, 14, 15, 16, 17])) == "000000011111111"
  expect read(pieces([0, 1, 2, 3, 4, 5, 6, 7, 7])) == "000000000000000"
  expect read(pieces([1, 1, 2, 3, 4, 5, 6, 7, 8])) == "000000000000000"
  expect read(pieces([8, 9, 10, 11, 12, 13, 14, 15, 16, 16])) == "000000000000000"
  expect read(pieces([9, 9, 10, 11, 12, 13, 14, 15, 16, 17])) == "000000000000000"
}

test "a label that's folded over its middle guard doesn't vote" {
  expect read(pieces([0, 1, 2, 3, 13, 14, 15, 16, 17])) == "000000000000000"
  expect read(pieces([0, 1, 2, 3, 12, 13, 14, 15, 16, 17])) == "000000000000000"
}

test "characters outside the start and end guards are ignored" {
  expect read(pieces([5, 0, 1])) == "100000000000000"
  expect read(pieces([16, 17, 5])) == "000000000000001"
}

test "a speck costs only the character that it's on" {
  drawn = draw(a()).map(width => width * 9)
  third = drawn[19] / 3
  expect read(drawn[..19] + [third, third, third] + drawn[20..]) == "110111111111111"
}

test "the scale may change by a quarter from one symbol to the next, and no more" {
  near = pieces([0, 1]).map(width => width * 100)
  expect read(near + pieces([2]).map(width => width * 125)) == "110000000000000"
  expect read(near + pieces([2]).map(width => width * 126)) == "100000000000000"
  expect read(near + pieces([2]).map(width => width * 80)) == "110000000000000"
  expect read(near + pieces([2]).map(width => width * 79)) == "100000000000000"
}

test "a fragment doesn't cross a cut or a lost run" {
  var ring = Ring.new(), votes = Votes.new(1)
  is_cut = each(true, false)
  for at, width in pieces([0, 1, 2, 3]) {
    if at == 12 {
      if is_cut { ring.cut(edit votes) } else { ring.push(:light, 1, edit votes) }
    }

    ring.push(if at % 2 == 0 { :dark } else { :light }, width, edit votes)
  }

  ring.flush(edit votes)
  expect summary(votes) == "100000000000000"
}

test "a label is read wherever it falls in the ring" {
  for blank in 0..300 {
    expect read(List.filled(blank, u32(1)) + draw(a()), blank % 2 == 0) == "111111111111111"
  }
}

test "a fragment's last character has to fit more closely than the others" {
  var drawn = draw(a()).map(width => width * 10)
  drawn[12] += 4  // This moves an edge in the second character by 0.4 modules.
  drawn[13] -= 4
  expect read(drawn[..18]) == "100000000000000"
  expect read(drawn[..24]) == "111000000000000"
  expect read(drawn[12..54]) == "001111100000000"
  expect read(drawn[..54]) == "111111100000000"
}

test "a guard has to fit more closely if it has fewer than three characters" {
  var drawn = draw(a()).map(width => width * 10)
  drawn[48] += 4  // This moves an edge in the middle guard by 0.4 modules.
  drawn[49] -= 4
  expect read(drawn[36..66]) == "000000000000000"
  expect read(drawn[30..66]) == "000011100000000"
  expect read(drawn[36..72]) == "000000011100000"
  expect read(drawn) == "111111111111111"

  drawn[66] += 4  // A third character that fits too loosely to vote still counts as one.
  drawn[67] -= 4
  expect read(drawn[48..72]) == "000000011000000"
}

// Code 128, EAN and UPC are made of such runs, and often have a character or two by chance.
test "no six runs of 1 to 4 modules anchor a character or two, even with their edges a little off" {
  characters = pieces([1, 2])
  for code in 0..4.pow(6) {
    modules = List.filled_by(6, at => 1 + ((code >> (2 * at)) & 3))
    for signs in 0..1 << 7 {
      // Each edge is off by a twentieth of a module, one way or the other.
      var widths: Widths = [0; 6]
      for at, edit width in widths {
        width = u32(40 * modules[at] + 4 * (((signs >> (at + 1)) & 1) - ((signs >> at) & 1)))
      }

      if recognize_guard(widths) is none { continue }
      for size in [6, 12] {
        row = characters[..size].map(width => width * u32(total(widths) / 12))
        expect read(widths[..] + row) == "000000000000000"
        expect read(row + widths[..]) == "000000000000000"
      }
    }
  }
}
