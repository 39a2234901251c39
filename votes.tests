import random
import ./tests/parcels { a, b }

fn Votes.add_times(edit self, times: Int, position: Position, character: Character) {
  for _ in 0..times { @add(position, character) }
}

fn Votes.see(edit self, label: Label, times: Int, from: Int = 0, to: Int = label_size) {
  for position in from..to { @add_times(times, position, label.characters[position]) }
}

expect Votes.new(2).outcome() == :no_barcode

test "every position needs enough votes" {
  min_votes = each(MinVotes(1), 2, 5)
  short = each(0..label_size)
  var votes = Votes.new(min_votes)
  votes.see(a(), Int(min_votes) - 1)
  votes.see(a(), 1, to: short)
  votes.see(a(), 1, from: short + 1)
  expect "{votes.outcome()}" == "incomplete {".".repeat(short)}?{".".repeat(14 - short)}"
  votes.see(a(), 1, short, short + 1)
  expect votes.outcome() == :label(a())
}

test "votes that disagree don't add up" {
  var votes = Votes.new(2)
  votes.see(a(), 1)
  votes.see(b(), 1)
  expect votes.outcome() is :incomplete(_)
}

test "halves of two labels fail the check" {
  var votes = Votes.new(2)
  votes.see(a(), 2, to: 7)
  votes.see(b(), 2, from: 7)
  expect votes.outcome() == :bad_check
}

test "a repeated misread has to be outvoted by four to one" {
  var votes = Votes.new(2)
  votes.see(a(), 7)
  votes.add(3, 0)
  expect votes.outcome() == :label(a())
  votes.add(3, 0)
  expect votes.outcome() == :disputed
  votes.see(a(), 1)
  expect votes.outcome() == :label(a())
}

test "a second label is a conflict, however badly it's outvoted" {
  var votes = Votes.new(2)
  votes.see(a(), each(2, 9, 70_000))
  votes.see(each(b(), Label.parse("PKG-0042-ZQ7Y")), 2)
  expect votes.outcome() == :conflict
}

test "a count doesn't wrap around" {
  var votes = Votes.new(2)
  votes.see(a(), 65_536)
  expect votes.outcome() == :label(a())
}

test "a table with votes for everything is a conflict" {
  var votes = Votes.new(1)
  for position in 0..label_size {
    for character in 0..alphabet_size { votes.add(position, Character(character)) }
  }

  expect votes.outcome() == :conflict
}

// The plain version lists every choice, and checks each one from the right.
fn plain_outcome(votes: Votes) -> Text {
  if votes.counts.all(counts => counts.all(count => count == 0)) { return "no barcode" }
  marks = votes.counts.map(counts => if counts.any(n => n >= votes.min_votes) { "." } else { "?" })
  if marks.has("?") { return "incomplete {marks.join("")}" }

  var choices: List<List<Int>> = [[]], best = List<Int>(), is_disputed = false
  for counts in votes.counts {
    enough = List.filled_by(37, i => i).filter(i => counts[i] >= votes.min_votes)
    ranked = enough.sorted_by(i => -Int(counts[i]))
    if ranked.size > 1 and Int(counts[ranked[0]]) < 4 * Int(counts[ranked[1]]) {
      is_disputed = true
    }

    best.push(ranked[0])
    var longer = List<List<Int>>()
    for choice in choices {
      for character in enough { longer.push(choice + [character]) }
    }

    choices = longer
  }

  if choices.count(plain_check) >= 2 { return "conflict" }
  if is_disputed { return "disputed" }
  if not plain_check(best) { return "bad check character" }
  best[..13].map(i => "{Char("0123456789ABCDEFGHIJKLMNOPQRSTUVWXYZ-"[i])}").join("")
}

fn plain_check(choice: List<Int>) -> Bool {
  var sum = 0
  for power, character in choice[..14].reversed() { sum += character << power }
  sum % 37 == 1 and choice.sum() % 37 == 0
}

test "the outcome is the plain version's" {
  var rng = random.new(1), kinds = Set<Text>()
  for _ in 0..1500 {
    var votes = Votes.new(MinVotes(1 + rng.below(3)))
    votes.see(a(), rng.below(14), from: rng.below(8) / 7)
    for _ in 0..rng.below(8) {
      most = if rng.chance(0.25) { 60 } else { 3 }
      votes.add_times(1 + rng.below(most), rng.below(15), Character(rng.below(37)))
    }

    // Chance seldom makes a second label, so this adds one that may lack its last character.
    if rng.chance(0.1) {
      votes.see(Label.parse("PKG-0042-ZQ7Y"), 2, to: 14 + rng.below(2))
    }

    expected = plain_outcome(votes)
    expect "{votes.outcome()}" == expected
    kinds.add(expected.first_bytes(3))
  }

  expect kinds.has_all(Set.of(["PKG", "no ", "inc", "con", "dis", "bad"]))
}
