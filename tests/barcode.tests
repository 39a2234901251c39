// The barcode and its rules, as a caller sees them. Runs are as drawn, and `min_votes` is 2.

import stitcher { Decoder, Label, draw }
import ../demo/pieces {
  first_check, runs_after, runs_at, runs_before, second_check, without_second_check,
}
import ./parcels { a, b, draw_at, outcome_after, report_after }

fn pattern(character: Str) -> List<u32> { runs_at(Label.parse(character.repeat(13)), 0) }

test "the two checks are drawn after the text" {
  (text, checks) = each(("PKG-0042-ZQ7X", "6D"), ("0000000000000", "1-"), ("-------------", "TL"))
  label = Label.parse(text)
  expect runs_at(label, first_check) == pattern(checks[..1])
  expect runs_at(label, second_check) == pattern(checks[1..])
}

test "a label is 109 runs in 218 modules" {
  runs = draw(a())
  expect runs.size == 109
  expect runs.sum() == 218
  expect runs[90..] == [1, 2, 3, 3, 1, 2, 1, 3, 3, 3, 1, 1, 2, 1, 6, 1, 1, 1, 2]
}

test "the second check needs votes, and is never filled in" {
  expect "{outcome_after([(runs_before(a(), second_check), 2)])}" == "incomplete ..............?"
}

// A, with these in place of its checks, which are 6 and D.
fn a_with_checks(first: Str, second: Str) -> List<u32> {
  runs_before(a(), first_check) + pattern(first) + pattern(second) + runs_after(a(), second_check)
}

test "either check refuses a label by itself" {
  expect outcome_after([(a_with_checks("6", "0"), 2)]) == :bad_check

  // With its checks swapped, it still adds up to a multiple of 37.
  expect outcome_after([(a_with_checks("D", "6"), 2)]) == :bad_check
}

test "a label with no second check has its end guard too soon" {
  expect "{outcome_after([(without_second_check(a()), 2)])}" == "incomplete .......????????"
}

test "a second label is a conflict, however seldom it was seen" {
  expect outcome_after([(draw(a()), 1000), (draw(b()), 2)]) == :conflict
}

test "a second label isn't a conflict unless it passes both checks" {
  other = Label.parse("PKG-0042-ZQ7Y")
  expect outcome_after([(draw(a()), 8), (draw(other), 2)]) == :conflict

  // The other passes the first check, but its only choice for the second is A's, which fails.
  expect outcome_after([(draw(a()), 8), (runs_before(other, second_check), 2)]) == :label(a())
}

test "a partly seen second label has to be outvoted by four to one" {
  part = runs_before(b(), 3)
  expect outcome_after([(draw(a()), 2), (part, 2)]) == :disputed
  expect outcome_after([(draw(a()), 8), (part, 2)]) == :label(a())
}

test "two copies of a label in one sweep add up, whatever their directions and scales" {
  report = report_after([(draw(a()) + [20] + draw_at(a(), 3).reversed(), 1)])
  expect report.outcome == :label(a())
  expect report.weakest_count == 2
}

test "a label with its shades swapped is no barcode" {
  var decoder = Decoder.new()
  for _ in 0..2 {
    decoder.push_all(:light, draw(a()))
    decoder.end_sweep()
  }

  report = decoder.end_parcel_with_report()
  expect report.outcome == :no_barcode
  expect report.weakest_count == 0
}
