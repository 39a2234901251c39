// Why `has_two_labels` is right: its counts miss no reading, and make none up.

part of votes

// Whether `readings` counts the first `size` characters of a, and those of b too if they're
// different but have the same remainders. It says nothing unless both have enough votes.
spec fn Votes.are_counted(
  self,
  a: Characters,
  b: Characters,
  readings: Readings,
  size: Int,
) -> Bool {
  remainders = remainders_after(a, size)
  are_two = remainders == remainders_after(b, size)
    and any p in 0..label_size { p < size and a[p] != b[p] }
  not (@supports(a) and @supports(b)) or readings.at(remainders) >= if are_two { 2 } else { 1 }
}

// Whether `longer` counts each of `readings` followed by each of the first `done` characters of the
// alphabet that has enough votes.
spec fn carries(
  readings: Readings,
  longer: Readings,
  at: Position,
  counts: Counts,
  min_votes: MinVotes,
  done: Int,
) -> Bool {
  every c: Character {
    every r: Remainders {
      if c < done and counts[c] >= min_votes {
        longer.at(next_remainders(r, at, c)) >= min(2, readings.at(r)) and every d: Character {
          every s: Remainders {
            if d < c
                and counts[d] >= min_votes
                and next_remainders(s, at, d) == next_remainders(r, at, c) {
              longer.at(next_remainders(r, at, c)) >= min(2, readings.at(r) + readings.at(s))
            }
          }
        }
      }
    }
  }
}

proof fn stay_counted(
  votes: Votes,
  a: Characters,
  b: Characters,
  readings: Readings,
  longer: Readings,
  at: Position,
) {
  require votes.are_counted(a, b, readings, at), votes.are_counted(b, a, readings, at)
  require carries(readings, longer, at, votes.counts[at], votes.min_votes, alphabet_size)

  claim votes.are_counted(a, b, longer, at + 1)

  r = remainders_after(a, at)
  s = remainders_after(b, at)
  prove remainders_after(a, at + 1) == next_remainders(r, at, a[at])
  prove remainders_after(b, at + 1) == next_remainders(s, at, b[at])
  prove if a[at] == b[at] and next_remainders(r, at, a[at]) == next_remainders(s, at, b[at]) {
    r == s
  }
}

// The remainders that `character` turns into these. Multiplying by 19 halves one, modulo 37.
spec fn previous_remainders(next: Remainders, at: Position, character: Character) -> Remainders {
  claim next_remainders(result, at, character) == next

  Remainders {
    first: if at < 14 { (19 * (next.first - character)).floor_mod(37) } else { next.first },
    second: (next.second - character).floor_mod(37),
  }
}

// Whether `longer` is `before` and those of `readings` that come before `first` and `second`, each
// followed by this character.
spec fn has_added(
  before: Readings,
  longer: Readings,
  readings: Readings,
  at: Position,
  character: Character,
  first: Int,
  second: Int,
) -> Bool {
  every r: Remainders {
    from = previous_remainders(r, at, character)
    is_done = from.first < first or (from.first == first and from.second < second)
    longer.at(r)
      == if is_done and readings.at(from) > 0 {
        min(2, before.at(r) + readings.at(from))
      } else {
        before.at(r)
      }
  }
}

// Whether the first `size` characters of a reading have enough votes, and lead to these remainders.
spec fn Votes.leads_to(self, reading: Characters, size: Int, remainders: Remainders) -> Bool {
  remainders_after(reading, size) == remainders
    and every p in 0..label_size { p >= size or @counts[p][reading[p]] >= @min_votes }
}

spec fn differ_before(a: Characters, b: Characters, size: Int) -> Bool {
  any p in 0..label_size { p < size and a[p] != b[p] }
}

// Whether at least `count` readings of `size` characters really lead to these remainders.
spec fn Votes.are_real(self, count: u8, remainders: Remainders, size: Int) -> Bool {
  (count < 1 or any a: Characters { @leads_to(a, size, remainders) })
    and (count < 2 or any a: Characters {
      any b: Characters {
        differ_before(a, b, size)
          and @leads_to(a, size, remainders)
          and @leads_to(b, size, remainders)
      }
    })
}

// Whether `count` is no more than the ways to reach these remainders from `readings`, by one of the
// first `done` characters of the alphabet.
spec fn is_earned(
  count: u8,
  remainders: Remainders,
  readings: Readings,
  at: Position,
  counts: Counts,
  min_votes: MinVotes,
  done: Int,
) -> Bool {
  count == 0 or any c: Character {
    ways = readings.at(previous_remainders(remainders, at, c))
    c < done
      and counts[c] >= min_votes
      and ways >= 1
      and (count < 2 or ways >= 2 or any d: Character {
        d < c
          and counts[d] >= min_votes
          and readings.at(previous_remainders(remainders, at, d)) >= 1
      })
  }
}

spec fn with_character(reading: Characters, at: Position, character: Character) -> Characters {
  claim every p in 0..label_size {
    result[p] == if p == at { character } else { reading[p] }
  }

  var changed = reading
  changed[at] = character
  changed
}

proof fn stay_real(
  votes: Votes,
  readings: Readings,
  longer: Readings,
  r: Remainders,
  at: Position,
) {
  require every s: Remainders { votes.are_real(readings.at(s), s, at) }
  require is_earned(longer.at(r), r, readings, at, votes.counts[at], votes.min_votes, alphabet_size)

  claim votes.are_real(longer.at(r), r, at + 1)

  prove every c: Character {
    every a: Characters {
      if votes.counts[at][c] >= votes.min_votes
          and votes.leads_to(a, at, previous_remainders(r, at, c)) {
        votes.leads_to(with_character(a, at, c), at + 1, r)
      }
    }
  }
}
