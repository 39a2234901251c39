import random { Rng }
import ./votes { MinVotes }

const alphabet = "0123456789ABCDEFGHIJKLMNOPQRSTUVWXYZ-"

// The plain versions follow README.md's words, and work on the counts and on text.
fn plain_enough(table: Votes, position: Int) -> List<Int> {
  List.filled_by(37, i => i).filter(i => table.counts[position][i] >= table.min_votes)
}

fn plain_settled(table: Votes, position: Int) -> Int? {
  counts = table.counts[position]
  enough = plain_enough(table, position)
  enough.first_where(i => enough.all(rival => rival == i or counts[i] >= 4 * Int(counts[rival])))
}

fn plain_reading(table: Votes) -> Text {
  List
    .filled_by(15, position => match plain_settled(table, position) {
      some(i) => "{Char(alphabet[i])}"
      none => if plain_enough(table, position).is_empty() { "?" } else { "*" }
    })
    .join("")
}

fn plain_weakest_count(table: Votes) -> u16 {
  positions = List.filled_by(15, position => position)
  positions.filter_map(p => plain_settled(table, p).map(i => table.counts[p][i])).min() else 0
}

fn plain_match(table: Votes, listed: [Label], limit: Int) -> Text {
  outcome = table.outcome()
  if outcome is :label(label) {
    return if listed.any(each => "{each}" == "{label}") {
      "expected {label}"
    } else {
      "unexpected {label}"
    }
  }

  if outcome is :conflict { return "conflict" }
  positions = List.filled_by(15, position => position)
  if positions.count(p => plain_settled(table, p) is none) > limit { return "too little" }

  fitting = listed.filter(label => positions.all(p => {
    enough = plain_enough(table, p)
    enough.is_empty() or enough.has(Int(label.characters[p]))
  }))

  if Set.of(fitting.map(label => "{label}")).size >= 2 { return "ambiguous" }
  label = fitting.first() else return "unmatched"
  if plain_lacked(table, label) > 0 { return "unmatched" }
  close = listed.filter(other => plain_lacked(table, other) <= 1)
  if close.any(other => "{other}" != "{label}") { "ambiguous" } else { "matched {label}" }
}

// How many of the settled characters a label lacks.
fn plain_lacked(table: Votes, label: Label) -> Int {
  positions = List.filled_by(15, position => position)
  positions.count(p => plain_settled(table, p) is some(i) and i != label.characters[p])
}

// These differ from one another only in their last five positions, so several often fit at once.
fn near_labels() -> List<Label> {
  ["Q7X", "R4Z", "Q7Y", "Q8X", "Q7-", "Q70"].map(end => Label.parse("PKG-0042-Z{end}"))
}

// Up to three of the labels, each with a stretch missing, and some stray votes.
fn random_table(labels: [Label], edit rng: Rng) -> Votes {
  var table = Votes.new(MinVotes(1 + rng.below(3)))
  for _ in 0..rng.below(4) {
    label = labels[rng.below(labels.size)]
    times = [1, 2, 3, 7, 8, 12][rng.below(6)]
    from = rng.below(20)
    to = from + rng.below(9)
    for position, character in label.characters {
      if from <= position < to { continue }
      for _ in 0..times + rng.below(2) { table.add(position, character) }
    }
  }

  for _ in 0..rng.below(3) {
    (position, character) = (rng.below(15), Character(rng.below(37)))
    for _ in 0..rng.below(10) { table.add(position, character) }
  }

  table
}

test "reports and matches are the plain version's" {
  var rng = random.new(1), kinds = Set<Text>()
  labels = near_labels()
  for _ in 0..2000 {
    table = random_table(labels, edit rng)
    report = report_on(table)
    expect report.outcome == table.outcome()
    expect report.reading() == plain_reading(table)
    expect report.weakest_count == plain_weakest_count(table)

    listed = List.filled_by(rng.below(8), _ => labels[rng.below(labels.size)])
    limit = rng.below(8)
    expected = plain_match(table, listed, limit)
    expect "{report.match_with(listed, limit)}" == expected
    kinds.add(expected.first_bytes(3))
  }

  expect kinds == Set.of(["exp", "une", "con", "too", "amb", "mat", "unm"])
}

test "a count that has stopped is the weakest count as it stands" {
  var table = Votes.new(65_535)
  for _ in 0..70_000 { table.add(14, 36) }
  report = report_on(table)
  expect report.reading() == "??????????????-"
  expect report.weakest_count == 65_535
}
