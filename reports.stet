// What was seen on one parcel, and which of the labels that the caller expects it could be.

import ./labels { Character, Label, label_size, letter }
import ./votes { Outcome, Position, Votes }

pub type MaxUnsettled = Int where 0 <= it <= 7

// How a report compares with a list of labels. If several answers apply, it's the first of them.
pub type Match =
  | expected(Label)  // This label was read, and is on the list.
  | unexpected(Label)  // This label was read, and isn't on the list.
  | conflict  // The outcome is a conflict.
  | too_little  // More positions are unsettled than the caller allows.
  | ambiguous  // Two different listed labels fit, however much more often one was seen.
  | matched(Label)  // This is the only listed label that fits, and it has every settled character.
  | unmatched

pub Match is Shown {
  fn text(self) -> Text {
    match self {
      :expected(label) => "expected {label}"
      :unexpected(label) => "unexpected {label}"
      :conflict => "conflict"
      :too_little => "too little"
      :ambiguous => "ambiguous"
      :matched(label) => "matched {label}"
      :unmatched => "unmatched"
    }
  }
}

// It owns no other memory and borrows none, so it can be kept while later parcels pass.
pub type Report {
  pub readonly outcome: Outcome,

  // The fewest votes that any settled character has, or 0 if none is settled.
  pub readonly weakest_count: u16,

  shown: [Ascii; label_size],
  settled: [Character?; label_size],

  // At each position, a bit for each character that has enough votes.
  candidates: [u64; label_size],
}

pub Report is Equal

internal fn report_on(table: Votes) -> Report {
  var shown: [Ascii; label_size] = ['?'; label_size], weakest_count: u16 = 0
  var settled: [Character?; label_size] = [none; label_size], candidates = [u64(0); label_size]
  for position, counts in table.counts {
    candidates[position] = candidates_at(table, position)
    settled[position] = table.winner_at(position)
    if settled[position] is some(winner) {
      shown[position] = letter(winner)
      if weakest_count == 0 or counts[winner] < weakest_count { weakest_count = counts[winner] }
    } else if candidates[position] != 0 {
      shown[position] = '*'
    }
  }

  Report { outcome: table.outcome(), weakest_count, shown, settled, candidates }
}

fn candidates_at(table: Votes, position: Position) -> u64 {
  var bits: u64 = 0
  for character, count in table.counts[position] {
    if count >= table.min_votes { bits |= u64(1) << character }
  }

  bits
}

fn has_bit(bits: u64, character: Character) -> Bool { ((bits >> character) & 1) == 1 }

// All 15 positions, with both checks. Each shows its settled character, or `?` if none has enough
// votes, or `*` if it's disputed.
pub fn Report.reading(self) -> Str { @shown[..].as_str() }

// Looks for the parcel among these labels, which may be in any order and have repeats. With more
// than two positions unsettled, a parcel that isn't listed can be matched with a label that is.
pub fn Report.match_with(self, listed: [Label], max_unsettled: MaxUnsettled = 2) -> Match {
  if @outcome is :label(label) {
    return if listed.has(label) { :expected(label) } else { :unexpected(label) }
  }

  if @outcome is :conflict { return :conflict }
  if @settled.count(character => character is none) > max_unsettled { return :too_little }

  // A label that was outvoted can't be matched, but it still makes another that fits ambiguous.
  var found: Label? = none
  for label in listed {
    if not @fits(label) { continue }
    if found is some(other) and other != label { return :ambiguous }
    found = label
  }

  if found is some(label) and @agrees_with(label) { :matched(label) } else { :unmatched }
}

// Whether the label's own character has enough votes wherever any character has.
fn Report.fits(self, label: Label) -> Bool {
  for position, bits in @candidates {
    if bits != 0 and not has_bit(bits, label.characters[position]) { return false }
  }

  true
}

// Whether the label has every settled character.
fn Report.agrees_with(self, label: Label) -> Bool {
  for position, settled in @settled {
    if settled is some(character) and character != label.characters[position] { return false }
  }

  true
}
