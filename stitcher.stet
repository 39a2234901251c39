// Reads a barcode from the light and dark runs of a laser's sweeps, even if no sweep crosses all of
// it. README.md describes the barcode.

pub module

import ./decoding { one_if, times_read, times_shown }
import ./fragments { Ring, followed_by, ready_for }
import ./joining { joined }
import ./labels { Character, Characters }
import ./reports
import ./specks { Joiner }
import ./symbols
import ./votes { Position, Votes }
import ./work

pub type Label = labels.Label
pub type InvalidText = labels.InvalidText
pub type Shade = fragments.Shade
pub type MinVotes = votes.MinVotes
pub type Outcome = votes.Outcome
pub type Report = reports.Report
pub type MaxUnsettled = reports.MaxUnsettled
pub type Match = reports.Match

// Reads one scanner's stream, a parcel at a time. It's about 2 KB, and owns no other memory.
pub type Decoder { joiner: Joiner, ring: Ring, tally: Votes }
  claim @joiner.has_filled(@ring) and @ring.has_cast(@tally)
  // So it makes no difference how the runs were divided among calls.
  claim @ring.runs == joined(@joiner.given, @joiner.speck_width)
  claim every pub method { @tally.min_votes == old @tally.min_votes }
  claim every pub method { @joiner.speck_width == old @joiner.speck_width }

// `min_votes` is how many times each character has to be read.
//
// A run from 1 up to `speck_width` is a speck, and counts as part of the run that it interrupts.
// Keep that below the narrowest bar or space as scanned, on the smallest label, and after fading or
// spreading ink. A quarter of a module suits good print.
pub fn Decoder.new(min_votes: MinVotes = 2, speck_width: u32 = 0) -> Decoder {
  claim result.tally.min_votes == min_votes and result.joiner.speck_width == speck_width
  claim result.joiner.given.is_empty() and result.ring.runs.is_empty()

  Decoder { joiner: Joiner.new(speck_width), ring: Ring.new(), tally: Votes.new(min_votes) }
}

// Takes the next run, with its width in any unit. Shades should alternate. A repeated shade or a
// width of 0 is taken as a glitch, and nothing is joined or read across it.
pub fn Decoder.push(edit self, shade: Shade, width: u32) {
  claim never panics
  claim never allocates
  claim terminates
  claim @joiner.given == ready_for(old @joiner.given, shade) + [width]

  claim work.is_within_bars(1 + @joiner.extra_steps())
  claim Ring.store.calls.size <= 2 + @joiner.extra_steps()

  @joiner.push(shade, width, edit @ring, edit @tally)
}

// Takes several runs, whose shades alternate from `first`. They needn't be a whole sweep.
pub fn Decoder.push_all(edit self, first: Shade, widths: [u32]) {
  claim never panics
  claim never allocates
  claim terminates
  claim @joiner.given == followed_by(old @joiner.given, first, widths)

  claim work.is_within_bars(widths.size + @joiner.extra_steps())
  claim Ring.store.calls.size <= widths.size + 1 + @joiner.extra_steps()

  @joiner.push_all(first, widths, edit @ring, edit @tally)
}

// Says that the beam has finished a sweep, so that the next one's runs aren't taken to continue it.
pub fn Decoder.end_sweep(edit self) {
  claim never panics
  claim never allocates
  claim terminates
  claim @joiner.given == old @joiner.given + [0]

  claim work.is_within_bars(1)
  claim Ring.store.calls.size <= 1 + @joiner.extra_steps()

  @joiner.cut(edit @ring, edit @tally)
}

// Signals the gap after a parcel. Returns what was read on it, and forgets all that was seen.
pub fn Decoder.end_parcel(edit self) -> Outcome {
  claim never panics
  claim never allocates
  claim terminates
  claim is_within_one_ending()
  claim @is_as_new(old self)

  claim Votes.outcome returned result
  claim before Votes.outcome(table) { (old self).is_tallied_in(table) }

  // No character of a label is made up, moved, counted twice or pieced together across a break.
  claim if result is :label(label) {
    every p: Position {
      times_shown(old @ring.runs, p, label.characters[p]) >= old @tally.min_votes
    }
  }

  claim (result is :conflict) == any a: Characters {
    any b: Characters { a != b and (old self).has_read(a) and (old self).has_read(b) }
  }

  // A label isn't turned away unless another character was read often enough to be a rival.
  claim every characters: Characters {
    if (old self).has_read(characters) and not (old self).has_read_rival(characters) {
      result is :label(label) and label.characters == characters
    }
  }

  // One or two misread characters never give a wrong label, however often they're read.
  claim every printed: Characters {
    if labels.passes_checks(printed) and (old self).misread_at_most_two(printed) {
      result is not :conflict and if result is :label(label) { label.characters == printed }
    }
  }

  prove every p: Position {
    every c: Character {
      times_read(@ring.runs, p, c) <= times_shown(@ring.runs, p, c)
    }
  } by {
    decoding.what_is_read_was_shown(@ring.runs, p, c)
  }

  prove every printed: Characters {
    every read: Characters {
      if labels.passes_checks(printed) and @misread_at_most_two(printed) and @has_read(read) {
        read == printed
      }
    }
  } by {
    two_misreads_leave_one_label(self, printed, read)
  }

  @finish_parcel(table => table.outcome())
}

// Signals the gap as `end_parcel` does, and returns what was seen along with the outcome.
pub fn Decoder.end_parcel_with_report(edit self) -> Report {
  claim never panics
  claim never allocates
  claim terminates
  claim is_within_one_ending()
  claim @is_as_new(old self)

  // It's made from the same table as `end_parcel`'s outcome, so only this parcel's runs count.
  claim reports.report_on returned result
  claim before reports.report_on(table) { (old self).is_tallied_in(table) }

  @finish_parcel(table => reports.report_on(table))
}

// Passes all of the parcel's votes to `sum_up`, and then forgets the parcel. Returning the table
// instead would copy it, which makes `end_parcel` slower.
inline fn Decoder.finish_parcel<T: Plain>(edit self, sum_up: fn(Votes) -> T) -> T {
  spec runs = @ring.runs
  prove every p: Position {
    every c: Character {
      decoding.votes_before(runs, runs.size, p, c) == times_read(runs, p, c)
    }
  } by {
    decoding.each_crossing_votes_once(runs, p, c)
  }

  @ring.flush(edit @tally)
  summary = sum_up(@tally)
  self = Decoder.new(@tally.min_votes, @joiner.speck_width)
  summary
}

// Whether the table has one vote for each time that a character was read since the last gap.
spec fn Decoder.is_tallied_in(self, table: Votes) -> Bool {
  table.min_votes == @tally.min_votes and every p: Position {
    every c: Character {
      table.counts[p][c] == min(65_535, times_read(@ring.runs, p, c))
    }
  }
}

// Whether nothing but the settings was carried across the gap.
spec fn Decoder.is_as_new(self, before: Decoder) -> Bool {
  identical(self, Decoder.new(before.tally.min_votes, before.joiner.speck_width))
}

// Whether the work was no more than it takes to look at the waiting bars and find one outcome.
spec fn is_within_one_ending() -> Bool {
  work.is_within_bars(work.waiting_bars)
    and Ring.store.calls.size <= work.waiting_runs
    and labels.next_remainders.calls.size <= work.steps_per_outcome
}

// Whether these characters pass both checks, and each was read often enough since the last gap.
spec fn Decoder.has_read(self, characters: Characters) -> Bool {
  labels.passes_checks(characters)
    and every p: Position { times_read(@ring.runs, p, characters[p]) >= @tally.min_votes }
}

spec fn Decoder.has_read_rival(self, characters: Characters) -> Bool {
  any p: Position {
    any c: Character {
      c != characters[p] and times_read(@ring.runs, p, c) >= @tally.min_votes
    }
  }
}

// Whether all but two positions have no character but the printed one that was read often enough.
spec fn Decoder.misread_at_most_two(self, printed: Characters) -> Bool {
  any first: Position {
    any second: Position {
      every p: Position {
        every c: Character {
          p == first
            or p == second
            or c == printed[p]
            or times_read(@ring.runs, p, c) < @tally.min_votes
        }
      }
    }
  }
}

// Two labels differ in three positions, and a wrong character has enough votes in only two.
proof fn two_misreads_leave_one_label(decoder: Decoder, printed: Characters, read: Characters) {
  require labels.passes_checks(printed), decoder.misread_at_most_two(printed)
  require decoder.has_read(read)

  claim read == printed

  prove any first: Position {
    any second: Position {
      every p: Position { p == first or p == second or read[p] == printed[p] }
    }
  }

  labels.labels_are_far_apart(printed, read)
}

// The widths in modules of a label's bars and spaces, from its first bar to its last.
pub fn draw(label: Label) -> List<u32> { symbols.draw(label) }
