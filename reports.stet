// What was seen on one parcel.

import ./labels { label_size, letter }
import ./votes { Outcome, Votes }

// It owns no other memory and borrows none, so it can be kept while later parcels pass.
pub type Report {
  pub readonly outcome: Outcome,

  // The fewest votes that any settled character has, or 0 if none is settled.
  pub readonly weakest_count: u16,

  shown: [Ascii; label_size],
}

pub Report is Equal

internal fn report_on(table: Votes) -> Report {
  var shown: [Ascii; label_size] = ['?'; label_size], weakest_count: u16 = 0
  for position, counts in table.counts {
    if table.winner_at(position) is some(winner) {
      shown[position] = letter(winner)
      if weakest_count == 0 or counts[winner] < weakest_count { weakest_count = counts[winner] }
    } else if counts.any(count => count >= table.min_votes) {
      shown[position] = '*'
    }
  }

  Report { outcome: table.outcome(), weakest_count, shown }
}

// All 15 positions, with both checks. Each shows its settled character, or `?` if none has enough
// votes, or `*` if it's disputed.
pub fn Report.reading(self) -> Str { @shown[..].as_str() }
