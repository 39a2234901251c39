// What was seen on one parcel, and which of the labels that the caller expects it could be.

part proofs/reports

import ./labels { Character, Label, label_size, letter }
import ./votes { Outcome, Position, Votes }

pub type MaxUnsettled = Int where 0 <= it <= 7

// How a report compares with a list of labels. If several answers apply, it's the first of them.
pub type Match =
  | expected(Label)  // This label was read, and is on the list.
  | unexpected(Label)  // This label was read, and isn't on the list.
  | conflict  // The outcome is a conflict.
  | too_little  // More positions are unsettled than the caller allows.
  | ambiguous  // Two different listed labels fit, or one would be matched but another is close.
  | matched(Label)  // This is the only listed label that fits, and it has every settled character.
  | unmatched

pub Match is Shown {
  fn text(self) -> Text {
    match self {
      :expected(label) => "expected {label}"
      :unexpected(label) => "unexpected {label}"
      :conflict => "conflict"
      :too_little => "too little"
      :ambiguous => "ambiguous"
      :matched(label) => "matched {label}"
      :unmatched => "unmatched"
    }
  }
}

// It owns no other memory and borrows none, so it can be kept while later parcels pass.
pub type Report {
  pub readonly outcome: Outcome,

  // The fewest votes that any settled character has, or 0 if none is settled.
  pub readonly weakest_count: u16,

  // Each position is kept in three forms, which together are far smaller than the table of votes.
  // The first is its mark in the reading, so that `reading` can lend its text without allocating.
  shown: [Ascii; label_size],

  // Its settled character, which a match compares with a label's. `shown` has only the letter.
  settled: [Character?; label_size],

  // A bit for each character that has enough votes there, since an outvoted label still fits.
  candidates: [u64; label_size],
}

pub Report is Equal

// Whether this is the report on these votes.
internal spec fn Report.describes(self, table: Votes) -> Bool {
  (every p: Position {
    are_candidates(@candidates[p], table, p)
      and is_settled_character(@settled[p], table, p)
      and is_shown_as(@shown[p], table, p)
  })
    and is_weakest(@weakest_count, table)
    and if @outcome is :label(label) { table.settles_everywhere_on(label.characters) }
}

spec fn are_candidates(bits: u64, table: Votes, p: Position) -> Bool {
  (bits != 0) == table.has_enough_at(p)
    and every c: Character { has_bit(bits, c) == (table.counts[p][c] >= table.min_votes) }
}

spec fn is_settled_character(settled: Character?, table: Votes, p: Position) -> Bool {
  every c: Character { (settled == c) == table.is_settled_on(p, c) }
}

spec fn is_shown_as(mark: Ascii, table: Votes, p: Position) -> Bool {
  if table.is_settled(p) {
    any c: Character { table.is_settled_on(p, c) and mark == letter(c) }
  } else {
    mark == if table.has_enough_at(p) { '*' } else { '?' }
  }
}

// Whether this is the fewest votes that a settled character has, or 0 if there's none.
spec fn is_weakest(count: u16, table: Votes) -> Bool {
  (every p: Position {
    every c: Character {
      if table.is_settled_on(p, c) { 0 < count <= table.counts[p][c] }
    }
  })
    and (count == 0 or any p: Position {
      any c: Character { table.is_settled_on(p, c) and count == table.counts[p][c] }
    })
}

internal fn report_on(table: Votes) -> Report {
  claim result.describes(table)
  claim result.outcome == table.outcome()

  var shown: [Ascii; label_size] = ['?'; label_size], weakest_count: u16 = 0
  var settled: [Character?; label_size] = [none; label_size], candidates = [u64(0); label_size]
  for position, counts in table.counts {
    candidates[position] = candidates_at(table, position)
    settled[position] = table.settled_character(position)
    if settled[position] is some(character) {
      shown[position] = letter(character)
      if weakest_count == 0 or counts[character] < weakest_count {
        weakest_count = counts[character]
      }
    } else if candidates[position] != 0 {
      shown[position] = '*'
    }
  }

  Report { outcome: table.outcome(), weakest_count, shown, settled, candidates }
}

fn candidates_at(table: Votes, position: Position) -> u64 {
  claim are_candidates(result, table, position)

  var bits: u64 = 0
  for character, count in table.counts[position] {
    if count >= table.min_votes { bits |= u64(1) << character }
  }

  bits
}

fn has_bit(bits: u64, character: Character) -> Bool { ((bits >> character) & 1) == 1 }

// All 15 positions, with both checks. Each shows its settled character, or `?` if none has enough
// votes, or `*` if it's disputed.
pub fn Report.reading(self) -> Str {
  claim never panics
  claim never allocates
  claim result.size == 15 and every p: Position { result[p] == @shown[p] }

  @shown[..].as_str()
}

// Looks for the parcel among these labels, which may be in any order and have repeats. It can be
// matched with another's label if two of its settled characters are wrong. If it isn't listed, one
// is enough, and so is having more than two positions unsettled. proofs/reports.stet claims that
// no lesser fault can do that.
pub fn Report.match_with(self, listed: [Label], max_unsettled: MaxUnsettled = 2) -> Match {
  claim never panics
  claim never allocates
  claim terminates
  claim Report.fits.calls.size <= listed.size
  claim Report.lacked_count.calls.size <= listed.size + 1

  claim if @outcome is :label(label) {
    result == if listed.has(label) { Match.expected(label) } else { Match.unexpected(label) }
  }

  claim if @outcome is :conflict { result is :conflict }
  claim every table: Votes {
    if @describes(table) and @outcome is not :label(_) and @outcome is not :conflict {
      follows_votes(result, table, listed, max_unsettled)
    }
  }

  if @outcome is :label(label) {
    return if listed.has(label) { :expected(label) } else { :unexpected(label) }
  }

  if @outcome is :conflict { return :conflict }
  if @unsettled_count() > max_unsettled { return :too_little }

  // A label that was outvoted can't be matched, but it still makes another that fits ambiguous.
  var found: Label? = none
  for done, label in listed {
    invariant if found is some(only) { listed[..done].has(only) and @fits(only) }
    invariant every at in 0..done {
      if @fits(listed[at]) { found == listed[at] }
    }

    if not @fits(label) { continue }
    if found is some(other) and other != label { return :ambiguous }
    found = label
  }

  label = found else return :unmatched
  if @lacked_count(label) > 0 { return :unmatched }

  // Two unsettled positions use up both checks. So if another label is close, a single misread
  // could have turned it into this one.
  if listed.any(other => other != label and @is_close(other)) { return :ambiguous }
  :matched(label)
}

// Whether this is the answer for a parcel that's neither read nor a conflict.
spec fn follows_votes(answer: Match, table: Votes, listed: [Label], max_unsettled: Int) -> Bool {
  if table.unsettled_count() > max_unsettled { return answer is :too_little }
  if is_ambiguous(table, listed) { return answer is :ambiguous }

  match answer {
    :matched(label) => listed.has(label) and agrees_with(table, label)
    :unmatched => every label in listed { not agrees_with(table, label) }
    else => false
  }
}

// Whether a label fits and has every settled character, so that it's matched if it's listed alone.
spec fn agrees_with(table: Votes, label: Label) -> Bool {
  table.fits(label) and table.settles_only_on(label)
}

// Whether two different listed labels fit, or one would be matched but the other is close.
spec fn is_ambiguous(table: Votes, listed: [Label]) -> Bool {
  any label in listed {
    any other in listed {
      both_fit = table.fits(label) and table.fits(other)
      other != label and (both_fit or (agrees_with(table, label) and table.is_close(other)))
    }
  }
}

fn Report.unsettled_count(self) -> Int {
  claim every table: Votes {
    if @describes(table) { result == table.unsettled_count() }
  } by {
    prove if @describes(table) {
      every p in 0..label_size { (@settled[p] is none) == not table.is_settled(p) }
    }
  }

  @settled.count(character => character is none)
}

// Whether the label's own character has enough votes wherever any character has.
fn Report.fits(self, label: Label) -> Bool {
  claim every table: Votes {
    if @describes(table) { result == table.fits(label) }
  }

  for position, bits in @candidates {
    if bits != 0 and not has_bit(bits, label.characters[position]) { return false }
  }

  true
}

// Whether the label has all the settled characters, or all but one.
fn Report.is_close(self, label: Label) -> Bool { @lacked_count(label) <= 1 }

// How many of the settled characters the label lacks.
fn Report.lacked_count(self, label: Label) -> Int {
  claim every table: Votes {
    if @describes(table) {
      result == table.lacked_count(label) and (result == 0) == table.settles_only_on(label)
    }
  }

  var lacked = 0
  for position, settled in @settled {
    invariant every table: Votes {
      if @describes(table) {
        lacked == range_list(0, position)
          .count(p => table.is_settled(p) and not table.is_settled_on(p, label.characters[p]))
      }
    }

    if settled is some(character) and character != label.characters[position] { lacked += 1 }
  }

  lacked
}
