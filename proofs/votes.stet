// Why `has_two_labels` is right: its counts miss no reading, and make none up.

part of votes

// Whether `readings` counts the first `size` characters of a, and those of b too if they're
// different but have the same remainder. It says nothing unless both have enough votes.
spec fn Votes.are_counted(
  self,
  a: Characters,
  b: Characters,
  readings: Readings,
  size: Int,
) -> Bool {
  remainder = weighted_sum(a, size) % 37
  are_two = remainder == weighted_sum(b, size) % 37
    and any p in 0..label_size { p < size and a[p] != b[p] }
  not (@supports(a) and @supports(b)) or readings[remainder] >= if are_two { 2 } else { 1 }
}

// Whether `longer` counts each of `readings` followed by each of the first `done` characters of the
// alphabet that has enough votes.
spec fn carries(
  readings: Readings,
  longer: Readings,
  counts: Counts,
  min_votes: MinVotes,
  done: Int,
) -> Bool {
  every c: Character {
    every r: Remainder {
      if c < done and counts[c] >= min_votes {
        longer[next_remainder(r, c)] >= min(2, readings[r]) and every d: Character {
          every s: Remainder {
            if d < c and counts[d] >= min_votes and next_remainder(s, d) == next_remainder(r, c) {
              longer[next_remainder(r, c)] >= min(2, readings[r] + readings[s])
            }
          }
        }
      }
    }
  }
}

proof fn stay_counted(
  votes: Votes,
  a: Characters,
  b: Characters,
  readings: Readings,
  longer: Readings,
  at: Position,
) {
  require votes.are_counted(a, b, readings, at), votes.are_counted(b, a, readings, at)
  require carries(readings, longer, votes.counts[at], votes.min_votes, alphabet_size)

  claim votes.are_counted(a, b, longer, at + 1)

  r = weighted_sum(a, at) % 37
  s = weighted_sum(b, at) % 37
  prove weighted_sum(a, at + 1) % 37 == next_remainder(r, a[at])
  prove weighted_sum(b, at + 1) % 37 == next_remainder(s, b[at])
  prove if a[at] == b[at] and next_remainder(r, a[at]) == next_remainder(s, b[at]) { r == s }
}

// The remainder that `character` turns into this one. Multiplying by 19 halves it, modulo 37.
spec fn previous_remainder(remainder: Remainder, character: Character) -> Remainder {
  claim next_remainder(result, character) == remainder

  (19 * (remainder - character)).floor_mod(37)
}

// Whether the first `size` characters of a reading have enough votes, and lead to this remainder.
spec fn Votes.leads_to(self, reading: Characters, size: Int, remainder: Remainder) -> Bool {
  weighted_sum(reading, size) % 37 == remainder
    and every p in 0..label_size { p >= size or @counts[p][reading[p]] >= @min_votes }
}

spec fn differ_before(a: Characters, b: Characters, size: Int) -> Bool {
  any p in 0..label_size { p < size and a[p] != b[p] }
}

// Whether at least `count` readings of `size` characters really lead to this remainder.
spec fn Votes.are_real(self, count: u8, remainder: Remainder, size: Int) -> Bool {
  (count < 1 or any a: Characters { @leads_to(a, size, remainder) })
    and (count < 2 or any a: Characters {
      any b: Characters {
        differ_before(a, b, size)
          and @leads_to(a, size, remainder)
          and @leads_to(b, size, remainder)
      }
    })
}

// Whether `count` is no more than the ways to reach this remainder from `readings`, by one of the
// first `done` characters of the alphabet.
spec fn is_earned(
  count: u8,
  remainder: Remainder,
  readings: Readings,
  counts: Counts,
  min_votes: MinVotes,
  done: Int,
) -> Bool {
  count == 0 or any c: Character {
    ways = readings[previous_remainder(remainder, c)]
    c < done
      and counts[c] >= min_votes
      and ways >= 1
      and (count < 2 or ways >= 2 or any d: Character {
        d < c and counts[d] >= min_votes and readings[previous_remainder(remainder, d)] >= 1
      })
  }
}

spec fn with_character(reading: Characters, at: Position, character: Character) -> Characters {
  claim every p in 0..label_size {
    result[p] == if p == at { character } else { reading[p] }
  }

  var changed = reading
  changed[at] = character
  changed
}

proof fn stay_real(votes: Votes, readings: Readings, longer: Readings, r: Remainder, at: Position) {
  require every s: Remainder { votes.are_real(readings[s], s, at) }
  require is_earned(longer[r], r, readings, votes.counts[at], votes.min_votes, alphabet_size)

  claim votes.are_real(longer[r], r, at + 1)

  prove every c: Character {
    every a: Characters {
      if votes.counts[at][c] >= votes.min_votes
          and votes.leads_to(a, at, previous_remainder(r, c)) {
        votes.leads_to(with_character(a, at, c), at + 1, r)
      }
    }
  }
}
