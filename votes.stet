// The table of votes for one parcel, and what it adds up to.
//
// A choice is one character for each position. Unlike a label, it needn't pass the checks.

part proofs/votes

import ./labels {
  Character, Characters, Label, Remainders, alphabet_size, label_size, next_remainders,
  passes_checks, passing_remainders, remainders_after,
}
import ./work

// A rival that has enough votes is only put down to misreads if it's outvoted by this many to one.
const clear_lead = 4

pub type MinVotes = u16 where it >= 1
pub type Position = Int where 0 <= it < label_size

// The votes at one position, for each character.
type Counts = [u16; alphabet_size]

// What became of a parcel. If several reasons apply, it's the first of them.
pub type Outcome =
  | label(Label)
  | no_barcode  // No character was read beside a guard.
  | incomplete(missing: [Bool; label_size])  // These positions lack enough agreeing votes.
  | conflict  // Two different labels each have enough votes everywhere, and pass both checks.
  | disputed  // At some position, two characters have enough votes and neither leads by 4 to 1.
  | bad_check  // Every position is settled, but a check character is wrong.

pub Outcome is Shown {
  fn text(self) -> Text {
    match self {
      :label(label) => "{label}"
      :no_barcode => "no barcode"
      :incomplete(missing) => {
        "incomplete {missing.map(is_missing => if is_missing { "?" } else { "." }).join("")}"
      }
      :conflict => "conflict"
      :disputed => "disputed"
      :bad_check => "bad check character"
    }
  }
}

pub type Votes { pub readonly min_votes: MinVotes, pub readonly counts: [Counts; label_size] }

pub fn Votes.new(min_votes: MinVotes) -> Votes {
  claim result.min_votes == min_votes
  claim every counts in result.counts {
    every count in counts { count == 0 }
  }

  Votes { min_votes, counts: [[0; alphabet_size]; label_size] }
}

// A count stops at its largest value, since a parcel may stand under the scanner for ever.
pub fn Votes.add(edit self, position: Position, character: Character) {
  claim @min_votes == old @min_votes
  claim every p: Position {
    every c: Character {
      @counts[p][c]
        == min(65_535, (old @counts)[p][c] + if p == position and c == character { 1 } else { 0 })
    }
  }

  @counts[position][character] = @counts[position][character].saturating_add(1)
}

// Whether every one of these characters has enough votes at its position.
pub spec fn Votes.supports(self, choice: Characters) -> Bool {
  every p in 0..label_size { @counts[p][choice[p]] >= @min_votes }
}

pub spec fn Votes.is_complete(self, choice: Characters) -> Bool {
  @supports(choice) and passes_checks(choice)
}

pub spec fn Votes.has_conflict(self) -> Bool {
  any a: Characters {
    any b: Characters { a != b and @is_complete(a) and @is_complete(b) }
  }
}

// Whether no other character has enough votes anywhere.
pub spec fn Votes.is_unopposed(self, choice: Characters) -> Bool {
  every p in 0..label_size {
    every c: Character { c == choice[p] or @counts[p][c] < @min_votes }
  }
}

pub spec fn Votes.is_empty(self) -> Bool {
  every p in 0..label_size {
    every c: Character { @counts[p][c] == 0 }
  }
}

pub spec fn Votes.has_enough_at(self, position: Position) -> Bool {
  any c: Character { @counts[position][c] >= @min_votes }
}

pub spec fn Votes.has_enough_everywhere(self) -> Bool {
  every p in 0..label_size { @has_enough_at(p) }
}

// Whether a character has enough votes, and leads by 4 to 1 every rival that has enough too.
pub spec fn Votes.is_settled_on(self, position: Position, character: Character) -> Bool {
  counts = @counts[position]
  counts[character] >= @min_votes and every rival: Character {
    rival == character or counts[rival] < @min_votes or counts[character] >= 4 * counts[rival]
  }
}

pub spec fn Votes.is_settled(self, position: Position) -> Bool {
  any c: Character { @is_settled_on(position, c) }
}

pub spec fn Votes.settles_everywhere_on(self, choice: Characters) -> Bool {
  every p in 0..label_size { @is_settled_on(p, choice[p]) }
}

pub spec fn Votes.unsettled_count(self) -> Int {
  range_list(0, label_size).count(p => not @is_settled(p))
}

// Whether a label's own character has enough votes at every position where any character has.
pub spec fn Votes.fits(self, label: Label) -> Bool {
  every p in 0..label_size {
    not @has_enough_at(p) or @counts[p][label.characters[p]] >= @min_votes
  }
}

// Whether every settled character is this label's.
pub spec fn Votes.settles_only_on(self, label: Label) -> Bool {
  every p in 0..label_size {
    every c: Character {
      if @is_settled_on(p, c) { c == label.characters[p] }
    }
  }
}

// How many of the settled characters this label lacks.
pub spec fn Votes.lacked_count(self, label: Label) -> Int {
  range_list(0, label_size)
    .count(p => @is_settled(p) and not @is_settled_on(p, label.characters[p]))
}

// Whether a label has all the settled characters, or all but one.
pub spec fn Votes.is_close(self, label: Label) -> Bool { @lacked_count(label) <= 1 }

pub fn Votes.outcome(self) -> Outcome {
  claim if result is :label(label) { @is_complete(label.characters) }
  claim (result is :conflict) == @has_conflict()

  // A parcel is never sent to another address than the one on its complete label.
  claim every choice: Characters {
    if @is_complete(choice) and result is :label(label) { label.characters == choice }
  }

  // A good label is never turned away without evidence against it.
  claim every choice: Characters {
    if @is_complete(choice) and @is_unopposed(choice) { result is :label(_) }
  }

  claim (result is :no_barcode) == @is_empty()
  claim (result is :incomplete(_)) == (not @is_empty() and not @has_enough_everywhere())
  claim if result is :incomplete(missing) {
    every p in 0..label_size { missing[p] == not @has_enough_at(p) }
  }

  // Short of a conflict, the 4 to 1 rule picks the characters, and the checks only judge them.
  claim if @has_enough_everywhere() and result is not :conflict {
    (result is :disputed) == any p in 0..label_size { not @is_settled(p) }
  }

  claim every choice: Characters {
    if @settles_everywhere_on(choice) and result is not :conflict {
      if passes_checks(choice) {
        result is :label(label) and label.characters == choice
      } else {
        result is :bad_check
      }
    }
  }

  claim if result is :label(label) { @settles_everywhere_on(label.characters) }
  claim next_remainders.calls.size <= work.steps_per_outcome

  var leaders: Characters = [0; label_size], missing = [false; label_size]
  var has_votes = false, has_rival = false, has_dispute = false
  for position, counts in @counts {
    invariant every p in 0..position { missing[p] == (@counts[p][leaders[p]] < @min_votes) }
    invariant every p in 0..position {
      every c: Character { @counts[p][c] <= @counts[p][leaders[p]] }
    }

    invariant has_votes == any p in 0..position { @counts[p][leaders[p]] > 0 }
    invariant has_rival == any p in 0..position {
      any c: Character { c != leaders[p] and @counts[p][c] >= @min_votes }
    }

    invariant has_dispute
      == any p in 0..position { not missing[p] and not @is_settled_on(p, leaders[p]) }

    (leader, rival_votes) = rank(counts)
    leaders[position] = leader
    missing[position] = counts[leader] < @min_votes
    if counts[leader] > 0 { has_votes = true }
    if rival_votes >= @min_votes { has_rival = true }
    if @is_disputed(counts[leader], rival_votes) { has_dispute = true }
  }

  if not has_votes { return :no_barcode }
  if missing.has(true) { return :incomplete(missing) }
  if has_rival and @has_two_labels() { return :conflict }
  if has_dispute { return :disputed }

  // The checks never pick among rivals, since each extra guess is a chance to pass them by luck.
  label = Label.checked(leaders) else return :bad_check
  :label(label)
}

// Returns the character that a position is settled on, if there is one.
pub fn Votes.settled_character(self, position: Position) -> Character? {
  claim every c: Character { (result == c) == @is_settled_on(position, c) }

  (leader, rival_votes) = rank(@counts[position])
  count = @counts[position][leader]
  if count >= @min_votes and not @is_disputed(count, rival_votes) { leader } else { none }
}

// The 4 to 1 rule: whether a position's strongest rival keeps its leader from being settled.
fn Votes.is_disputed(self, leader_votes: u16, rival_votes: u16) -> Bool {
  rival_votes >= @min_votes and leader_votes < clear_lead * Int(rival_votes)
}

// Returns the character with the most votes, and the most votes that any other has.
fn rank(counts: Counts) -> (Character, u16) {
  claim every c: Character { c == result.0 or counts[c] <= result.1 }
  claim result.1 <= counts[result.0]
  claim result.1 == 0 or any c: Character { c != result.0 and counts[c] == result.1 }

  var leader: Character = 0, rival_votes: u16 = 0
  for character in 1..alphabet_size {
    rival_votes = max(rival_votes, min(counts[character], counts[leader]))
    if counts[character] > counts[leader] { leader = Character(character) }
  }

  (leader, rival_votes)
}

// For each pair of remainders, how many choices of the positions so far lead to it: 0, 1, or 2 for
// more.
type Choices { counts: [[u8; alphabet_size]; alphabet_size] = [[0; alphabet_size]; alphabet_size] }

fn Choices.at(self, remainders: Remainders) -> u8 { @counts[remainders.first][remainders.second] }

// There may be 37^15 ways to choose among the characters that have enough votes. But choices that
// reach the same remainders pass or fail together from then on, so they're counted together.
fn Votes.has_two_labels(self) -> Bool {
  claim result == @has_conflict()
  claim next_remainders.calls.size <= work.steps_per_search

  var choices = Choices {}
  choices.counts[0][0] = 1
  prove @leads_to([0; label_size], 0, Remainders { first: 0, second: 0 })
  for position, counts in @counts {
    invariant every a: Characters {
      every b: Characters { @are_counted(a, b, choices, position) }
    }

    // No choice is made up.
    invariant every r: Remainders { @are_real(choices.at(r), r, position) }
    invariant next_remainders.calls.size <= position * work.steps_per_position

    longer = extended(choices, position, counts, @min_votes)
    prove every a: Characters {
      every b: Characters { @are_counted(a, b, longer, position + 1) }
    } by {
      stay_counted(self, a, b, choices, longer, position)
    }

    prove every r: Remainders { @are_real(longer.at(r), r, position + 1) } by {
      stay_real(self, choices, longer, r, position)
    }

    choices = longer
  }

  choices.at(passing_remainders) >= 2
}

// Goes on by one position, which has these counts.
fn extended(choices: Choices, at: Position, counts: Counts, min_votes: MinVotes) -> Choices {
  claim carries(choices, result, at, counts, min_votes, alphabet_size)
  claim every r: Remainders {
    is_earned(result.at(r), r, choices, at, counts, min_votes, alphabet_size)
  }

  claim next_remainders.calls.size <= work.steps_per_position

  var longer = Choices {}
  for character in 0..alphabet_size {
    // The characters so far have all been counted, and nothing else has.
    invariant carries(choices, longer, at, counts, min_votes, character)
    invariant every r: Remainders {
      is_earned(longer.at(r), r, choices, at, counts, min_votes, character)
    }

    invariant next_remainders.calls.size <= character * work.steps_per_character

    if counts[character] >= min_votes {
      add_choices(edit longer, choices, at, Character(character))
    }
  }

  longer
}

fn add_choices(edit longer: Choices, choices: Choices, at: Position, character: Character) {
  claim every r: Remainders { longer.at(r) >= min(2, (old longer).at(r)) }
  claim every r: Remainders {
    longer.at(next_remainders(r, at, character))
      >= min(2, (old longer).at(next_remainders(r, at, character)) + choices.at(r))
  }

  claim every r: Remainders {
    longer.at(r) <= (old longer).at(r) + choices.at(previous_remainders(r, at, character))
  }

  claim next_remainders.calls.size <= work.steps_per_character

  for first, row in choices.counts {
    // Each pair of remainders leads to a different one, so a count is added to at most once.
    invariant has_added(old longer, longer, choices, at, character, first, 0)
    invariant next_remainders.calls.size <= first * 37

    for second, count in row {
      invariant has_added(old longer, longer, choices, at, character, first, second)

      if count == 0 { continue }
      next = next_remainders(Remainders { first, second }, at, character)
      longer.counts[next.first][next.second] = u8(min(2, Int(longer.at(next)) + count))
    }
  }
}
