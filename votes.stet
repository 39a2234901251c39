// The table of votes for one parcel, and what it adds up to.

import ./labels {
  Character, Characters, Label, Remainder, alphabet_size, label_size, next_remainder, passes_check,
  passing_remainder,
}

// A rival that has enough votes is only put down to misreads if it's outvoted by this many to one.
const clear_lead = 4

pub type MinVotes = u16 where it >= 1
pub type Position = Int where 0 <= it < label_size

// The votes at one position, for each character.
type Counts = [u16; alphabet_size]

// What became of a parcel. If several reasons apply, it's the first of them.
pub type Outcome =
  | label(Label)
  | no_barcode  // No character was read beside a guard.
  | incomplete(missing: [Bool; label_size])  // These positions lack enough agreeing votes.
  | conflict  // Two different labels each have enough votes everywhere, and pass the check.
  | disputed  // At some position, two characters have enough votes and neither leads by 4 to 1.
  | bad_check  // Every position is settled, but the check character is wrong.

pub Outcome is Shown {
  fn text(self) -> Text {
    match self {
      :label(label) => "{label}"
      :no_barcode => "no barcode"
      :incomplete(missing) => {
        "incomplete {missing.map(is_missing => if is_missing { "?" } else { "." }).join("")}"
      }
      :conflict => "conflict"
      :disputed => "disputed"
      :bad_check => "bad check character"
    }
  }
}

pub type Votes { pub readonly min_votes: MinVotes, pub readonly counts: [Counts; label_size] }

pub fn Votes.new(min_votes: MinVotes) -> Votes {
  Votes { min_votes, counts: [[0; alphabet_size]; label_size] }
}

// A count stops at its largest value, since a parcel may stand under the scanner for ever.
pub fn Votes.add(edit self, position: Position, character: Character) {
  @counts[position][character] = @counts[position][character].saturating_add(1)
}

pub fn Votes.outcome(self) -> Outcome {
  var leaders: Characters = [0; label_size], missing = [false; label_size]
  var has_votes = false, has_rival = false, is_disputed = false
  for position, counts in @counts {
    (leader, rival_votes) = rank(counts)
    leaders[position] = leader
    missing[position] = counts[leader] < @min_votes
    if counts[leader] > 0 { has_votes = true }
    if rival_votes >= @min_votes {
      has_rival = true
      if counts[leader] < clear_lead * Int(rival_votes) { is_disputed = true }
    }
  }

  if not has_votes { return :no_barcode }
  if missing.has(true) { return :incomplete(missing) }
  if has_rival and @has_two_labels() { return :conflict }
  if is_disputed { return :disputed }

  // The check never picks among rivals, since each extra guess is a chance to pass it by luck.
  label = Label.checked(leaders) else return :bad_check
  :label(label)
}

// Returns the character with the most votes, and the most votes that any other has.
fn rank(counts: Counts) -> (Character, u16) {
  var leader: Character = 0, rival_votes: u16 = 0
  for character in 1..alphabet_size {
    rival_votes = max(rival_votes, min(counts[character], counts[leader]))
    if counts[character] > counts[leader] { leader = Character(character) }
  }

  (leader, rival_votes)
}

// For each remainder, how many readings of the positions so far lead to it: 0, 1, or 2 for more.
type Readings = [u8; alphabet_size]

// There may be 37^14 ways to choose among the characters that have enough votes. But readings that
// reach the same remainder pass or fail together from then on, so they're counted together.
fn Votes.has_two_labels(self) -> Bool {
  var readings: Readings = [0; alphabet_size]
  readings[0] = 1
  for counts in @counts { readings = extended(readings, counts, @min_votes) }
  readings[passing_remainder] >= 2
}

fn extended(readings: Readings, counts: Counts, min_votes: MinVotes) -> Readings {
  var longer: Readings = [0; alphabet_size]
  for character in 0..alphabet_size {
    if counts[character] < min_votes { continue }
    for remainder in 0..alphabet_size {
      next = next_remainder(remainder, Character(character))
      longer[next] = u8(min(2, Int(longer[next]) + readings[remainder]))
    }
  }

  longer
}
