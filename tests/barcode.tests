// The barcode and its rules, as a caller sees them. Runs are as drawn, and `min_votes` is 2.

import stitcher { Label, draw }
import ./parcels { a, b, outcome_after }

fn pattern(character: Str) -> List<u32> { copy draw(Label.parse(character.repeat(13)))[6..12] }

test "the two checks are drawn after the text" {
  (text, checks) = each(("PKG-0042-ZQ7X", "6D"), ("0000000000000", "1-"), ("-------------", "TL"))
  expect draw(Label.parse(text))[90..102] == pattern(checks[..1]) + pattern(checks[1..])
}

test "a label is 109 runs in 218 modules" {
  runs = draw(a())
  expect runs.size == 109
  expect runs.sum() == 218
  expect runs[90..] == [1, 2, 3, 3, 1, 2, 1, 3, 3, 3, 1, 1, 2, 1, 6, 1, 1, 1, 2]
}

test "the second check needs votes, and is never filled in" {
  expect "{outcome_after([(copy draw(a())[..96], 2)])}" == "incomplete ..............?"
}

test "either check refuses a label by itself" {
  runs = draw(a())
  expect outcome_after([(runs[..96] + pattern("0") + runs[102..], 2)]) == :bad_check

  // With its checks swapped, it still adds up to a multiple of 37.
  expect outcome_after([(runs[..90] + pattern("D") + pattern("6") + runs[102..], 2)]) == :bad_check
}

test "a label with no second check has its end guard too soon" {
  runs = draw(a())
  expect "{outcome_after([(runs[..96] + runs[102..], 2)])}" == "incomplete .......????????"
}

test "a second label is a conflict, however seldom it was seen" {
  expect outcome_after([(draw(a()), 1000), (draw(b()), 2)]) == :conflict
}

test "a second label isn't a conflict unless it passes both checks" {
  runs = draw(Label.parse("PKG-0042-ZQ7Y"))
  expect outcome_after([(draw(a()), 8), (runs, 2)]) == :conflict

  // The rival passes the first check, but its only choice for the second is A's, which fails.
  expect outcome_after([(draw(a()), 8), (copy runs[..96], 2)]) == :label(a())
}

test "a partly seen second label has to be outvoted by four to one" {
  part = copy draw(b())[..24]
  expect outcome_after([(draw(a()), 2), (part, 2)]) == :disputed
  expect outcome_after([(draw(a()), 8), (part, 2)]) == :label(a())
}
