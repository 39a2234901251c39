// Joins the runs that specks of dust have split, on their way into the ring.
//
// No run is held back. It goes into the ring at once, and is widened there as more of it arrives.
// So the ring always holds what it should if the sweep were to end now.
//
// Specks between two runs of one shade all go into the joined run. Anywhere else, a speck goes to
// the neighbor of the other shade, if there is one. That's the same in either direction.
//
// With a speck width of 0 there's nothing to join. Runs then go straight to the ring, which is much
// faster, and the joiner doesn't follow their widths.

import ./decoding { one_if }
import ./fragments { Ring, Shade, followed_by, ready_for, unseen }
import ./joining { joined, progress }
import ./votes { Votes }
import ./work

const too_wide = 1 << 32

// A total of widths. It stops at too_wide, since any run that gets so far is just a glitch.
type Total = Int where 0 <= it <= too_wide

pub type Joiner {
  pub readonly speck_width: u32,

  // Whether the next run has the shade of the ring's newest slot, as it does after one speck.
  is_same_shade_due: Bool = false,

  // Whether the ring's newest slot holds a run that can still grow, and not a break.
  is_open: Bool = false,

  // The width of that run, plus the specks of the other shade that have come since. If the slot is
  // a break, it's just those specks, which wait for the next run.
  width: Total = 0,

  // The specks of that slot's own shade that have come since. They wait for the next run.
  carried: Total = 0,

  // All the runs as they were given, laid out like the ring's. Only proofs keep them.
  pub readonly given: ProofOnly<List<u32>> = proof_only([]),
}

pub fn Joiner.new(speck_width: u32) -> Joiner { Joiner { speck_width } }

// Whether the ring holds the given runs as joined, and the joiner is ready for more.
pub spec fn Joiner.has_filled(self, ring: Ring) -> Bool {
  // At a speck width of 0 no run is a speck, so the runs as given are the runs as joined.
  claim if result { ring.runs == joined(@given, @speck_width) } by {
    joining.only_specks_are_joined(@given, 0)
  }

  if not ring.is_in_step() { return false }
  if @speck_width == 0 { return ring.runs == @given and not @is_same_shade_due }

  so_far = progress(@given, @speck_width)
  ring.runs == joined(@given, @speck_width)
    and @is_same_shade_due == so_far.is_odd
    and @is_open == so_far.is_open
    and @width == min(so_far.width, too_wide)
    and @carried == min(so_far.carried, too_wide)
}

// A speck takes no slot in the ring, so a break just after one may have to fill an extra slot.
pub spec fn Joiner.extra_steps(self) -> Int { one_if(@speck_width > 0) }

// This is 1 if a speck has left the ring a slot behind, which it makes up if a break comes next.
pub spec fn Joiner.lag(self) -> Int { one_if(@is_same_shade_due) }

pub inline fn Joiner.push(edit self, shade: Shade, width: u32, edit ring: Ring, edit votes: Votes) {
  proved require @has_filled(ring)

  claim @has_filled(ring) and @speck_width == old @speck_width
  claim if (old ring).has_cast(old votes) { ring.has_cast(votes) }
  claim @given == ready_for(old @given, shade) + [width]

  if @speck_width == 0 {
    @given = proof_only(ready_for(@given, shade) + [width])
    ring.push(shade, width, edit votes)
  } else {
    @push_all(shade, [width], edit ring, edit votes)
  }
}

pub fn Joiner.push_all(edit self, first: Shade, widths: [u32], edit ring: Ring, edit votes: Votes) {
  proved require @has_filled(ring)

  claim @has_filled(ring) and @speck_width == old @speck_width
  claim if (old ring).has_cast(old votes) { ring.has_cast(votes) }
  claim @given == followed_by(old @given, first, widths)

  claim work.is_within_bars(widths.size + @extra_steps())
  claim Ring.store.calls.size <= widths.size + 1 + (old self).lag()

  if @speck_width == 0 {
    @given = proof_only(followed_by(@given, first, widths))
    ring.push_all(first, widths, edit votes)
  } else if not widths.is_empty() {
    // If a shade comes twice, then a run was lost between them.
    if first != @due_shade(ring) { @cut(edit ring, edit votes) }
    for done, width in widths {
      // The ring is up to date after every run, so a call may stop anywhere.
      invariant @has_filled(ring) and @speck_width == old @speck_width
      invariant work.is_within_bars(done + 1)
      invariant Ring.store.calls.size + @lag() <= done + 1 + (old self).lag()

      @add(width, edit ring, edit votes)
    }
  }
}

// Keeps the runs that follow from joining those that came before.
pub inline fn Joiner.cut(edit self, edit ring: Ring, edit votes: Votes) {
  proved require @has_filled(ring)

  claim @has_filled(ring) and @speck_width == old @speck_width
  claim if (old ring).has_cast(old votes) { ring.has_cast(votes) }
  claim @given == old @given + [0]

  @given = proof_only(@given + [0])
  @add_break(edit ring, edit votes)
}

// Takes a run of the shade that's due.
inline fn Joiner.add(edit self, width: u32, edit ring: Ring, edit votes: Votes) {
  proved require @has_filled(ring) and @speck_width > 0

  claim @has_filled(ring) and @speck_width == old @speck_width
  claim if (old ring).has_cast(old votes) { ring.has_cast(votes) }
  claim @given == old @given + [width]

  claim work.is_within_bars(1)
  claim Ring.store.calls.size + @lag() <= 1 + (old self).lag()

  @given = proof_only(@given + [width])
  if width == unseen {
    @add_break(edit ring, edit votes)
  } else if width <= @speck_width {
    @add_speck(width, edit ring)
  } else if @is_same_shade_due and @is_open {
    @continue_run(width, edit ring)
  } else {
    @start_run(width, edit ring, edit votes)
  }
}

// Any specks that were waiting for a run are dropped.
inline fn Joiner.add_break(edit self, edit ring: Ring, edit votes: Votes) {
  proved require ring.is_in_step()

  @start_slot(0, edit ring, edit votes)
}

inline fn Joiner.add_speck(edit self, speck: u32, edit ring: Ring) {
  proved require ring.is_in_step() and if @is_open { ring.runs.size > 0 }

  if @is_same_shade_due {
    @carried = plus(@carried, speck)
  } else {
    @width = plus(@width, speck)
    if @is_open { ring.set_newest(as_run(@width)) }
  }

  @is_same_shade_due = not @is_same_shade_due
}

// Only specks have come since the newest run, and this is more of it.
inline fn Joiner.continue_run(edit self, width: u32, edit ring: Ring) {
  proved require ring.is_in_step() and ring.runs.size > 0

  @follow_newest(plus(@width, plus(@carried, width)))
  ring.set_newest(as_run(@width))
}

// A new run takes the waiting specks that aren't of its own shade.
inline fn Joiner.start_run(edit self, width: u32, edit ring: Ring, edit votes: Votes) {
  proved require ring.is_in_step()

  specks = if @is_same_shade_due { @width } else { @carried }
  @start_slot(plus(specks, width), edit ring, edit votes)
}

inline fn Joiner.start_slot(edit self, width: Total, edit ring: Ring, edit votes: Votes) {
  proved require ring.is_in_step()

  // The ring's shades alternate, so it needs a break between two slots of one shade.
  if @is_same_shade_due { ring.cut(edit votes) }
  @follow_newest(width)
  ring.store(as_run(width), edit votes)
}

// Notes that the ring's newest slot has this width, or 0 for a break, with no speck since.
inline fn Joiner.follow_newest(edit self, width: Total) {
  @is_same_shade_due = false
  @is_open = width > 0
  @width = width
  @carried = 0
}

fn Joiner.due_shade(self, ring: Ring) -> Shade {
  if (ring.newest_shade() == :dark) == @is_same_shade_due { :dark } else { :light }
}

fn plus(a: Total, b: Total) -> Total { min(a + b, too_wide) }

// A run that's too wide is a glitch.
fn as_run(width: Total) -> u32 { u32.of(width) else unseen }
