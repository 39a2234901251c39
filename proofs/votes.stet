// Why `has_two_labels` is right: its counts miss no choice, and make none up.

part of votes

// Whether `choices` counts the first `size` characters of a, and those of b too if they're
// different but have the same remainders. It says nothing unless both have enough votes.
spec fn Votes.are_counted(self, a: Characters, b: Characters, choices: Choices, size: Int) -> Bool {
  remainders = remainders_after(a, size)
  are_two = remainders == remainders_after(b, size)
    and any p in 0..label_size { p < size and a[p] != b[p] }
  not (@supports(a) and @supports(b)) or choices.at(remainders) >= if are_two { 2 } else { 1 }
}

// Whether `longer` counts each of `choices` followed by each of the first `done` characters of the
// alphabet that has enough votes.
spec fn carries(
  choices: Choices,
  longer: Choices,
  at: Position,
  counts: Counts,
  min_votes: MinVotes,
  done: Int,
) -> Bool {
  every c: Character {
    every r: Remainders {
      if c < done and counts[c] >= min_votes {
        longer.at(next_remainders(r, at, c)) >= min(2, choices.at(r)) and every d: Character {
          every s: Remainders {
            if d < c
                and counts[d] >= min_votes
                and next_remainders(s, at, d) == next_remainders(r, at, c) {
              longer.at(next_remainders(r, at, c)) >= min(2, choices.at(r) + choices.at(s))
            }
          }
        }
      }
    }
  }
}

proof fn stay_counted(
  votes: Votes,
  a: Characters,
  b: Characters,
  choices: Choices,
  longer: Choices,
  at: Position,
) {
  require votes.are_counted(a, b, choices, at), votes.are_counted(b, a, choices, at)
  require carries(choices, longer, at, votes.counts[at], votes.min_votes, alphabet_size)

  claim votes.are_counted(a, b, longer, at + 1)

  r = remainders_after(a, at)
  s = remainders_after(b, at)
  prove remainders_after(a, at + 1) == next_remainders(r, at, a[at])
  prove remainders_after(b, at + 1) == next_remainders(s, at, b[at])
  prove if a[at] == b[at] and next_remainders(r, at, a[at]) == next_remainders(s, at, b[at]) {
    r == s
  }
}

// The remainders that `character` turns into these. Multiplying by 19 halves one, modulo 37.
spec fn previous_remainders(next: Remainders, at: Position, character: Character) -> Remainders {
  claim next_remainders(result, at, character) == next

  Remainders {
    first: if at < 14 { (19 * (next.first - character)).floor_mod(37) } else { next.first },
    second: (next.second - character).floor_mod(37),
  }
}

// Whether `longer` is `before` and those of `choices` that come before `first` and `second`, each
// followed by this character.
spec fn has_added(
  before: Choices,
  longer: Choices,
  choices: Choices,
  at: Position,
  character: Character,
  first: Int,
  second: Int,
) -> Bool {
  every r: Remainders {
    from = previous_remainders(r, at, character)
    is_done = from.first < first or (from.first == first and from.second < second)
    longer.at(r)
      == if is_done and choices.at(from) > 0 {
        min(2, before.at(r) + choices.at(from))
      } else {
        before.at(r)
      }
  }
}

// Whether the first `size` characters of a choice have enough votes, and lead to these remainders.
spec fn Votes.leads_to(self, choice: Characters, size: Int, remainders: Remainders) -> Bool {
  remainders_after(choice, size) == remainders
    and every p in 0..label_size { p >= size or @counts[p][choice[p]] >= @min_votes }
}

spec fn differ_before(a: Characters, b: Characters, size: Int) -> Bool {
  any p in 0..label_size { p < size and a[p] != b[p] }
}

// Whether at least `count` choices of `size` characters really lead to these remainders.
spec fn Votes.are_real(self, count: u8, remainders: Remainders, size: Int) -> Bool {
  (count < 1 or any a: Characters { @leads_to(a, size, remainders) })
    and (count < 2 or any a: Characters {
      any b: Characters {
        differ_before(a, b, size)
          and @leads_to(a, size, remainders)
          and @leads_to(b, size, remainders)
      }
    })
}

// Whether `count` is no more than the ways to reach these remainders from `choices`, by one of the
// first `done` characters of the alphabet.
spec fn is_earned(
  count: u8,
  remainders: Remainders,
  choices: Choices,
  at: Position,
  counts: Counts,
  min_votes: MinVotes,
  done: Int,
) -> Bool {
  count == 0 or any c: Character {
    ways = choices.at(previous_remainders(remainders, at, c))
    c < done
      and counts[c] >= min_votes
      and ways >= 1
      and (count < 2 or ways >= 2 or any d: Character {
        d < c and counts[d] >= min_votes and choices.at(previous_remainders(remainders, at, d)) >= 1
      })
  }
}

spec fn with_character(choice: Characters, at: Position, character: Character) -> Characters {
  claim every p in 0..label_size {
    result[p] == if p == at { character } else { choice[p] }
  }

  var changed = choice
  changed[at] = character
  changed
}

proof fn stay_real(votes: Votes, choices: Choices, longer: Choices, r: Remainders, at: Position) {
  require every s: Remainders { votes.are_real(choices.at(s), s, at) }
  require is_earned(longer.at(r), r, choices, at, votes.counts[at], votes.min_votes, alphabet_size)

  claim votes.are_real(longer.at(r), r, at + 1)

  prove every c: Character {
    every a: Characters {
      if votes.counts[at][c] >= votes.min_votes
          and votes.leads_to(a, at, previous_remainders(r, at, c)) {
        votes.leads_to(with_character(a, at, c), at + 1, r)
      }
    }
  }
}
