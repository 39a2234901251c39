// Joins the runs that specks of dust have split, on their way into the ring.
//
// No run is held back. It goes into the ring at once, and is widened there as more of it arrives.
// So the ring always holds what it should if the sweep were to end now.
//
// Specks between two runs of one shade all go into the joined run. Anywhere else, a speck goes to
// the neighbor of the other shade, if there is one. That's the same in either direction.

import ./decoding { one_if }
import ./fragments { Ring, Shade, followed_by, ready_for, unseen }
import ./joining { joined, progress }
import ./votes { Votes }
import ./work

const too_wide = 1 << 32

// A total of widths. It stops at too_wide, since any run that gets so far is just a glitch.
type Total = Int where 0 <= it <= too_wide

pub type Joiner {
  pub readonly speck_width: u32,
  is_dark_next: Bool = true,

  // Whether the ring's newest slot holds a run that can still grow, and not a break.
  is_open: Bool = false,

  // That slot's width, with the specks of the other shade that have come since.
  width: Total = 0,

  // The specks of that slot's own shade that have come since. They wait for the next run.
  carried: Total = 0,

  // All the runs as they were given, laid out like the ring's. Only proofs keep them.
  pub readonly given: ProofOnly<List<u32>> = proof_only([]),
}

pub fn Joiner.new(speck_width: u32) -> Joiner { Joiner { speck_width } }

// Whether the ring holds the given runs as joined, and the joiner is ready for more.
pub spec fn Joiner.has_filled(self, ring: Ring) -> Bool {
  so_far = progress(@given, @speck_width)
  is_ready = @is_dark_next == (@given.size % 2 == 0)
    and @is_open == so_far.is_open
    and @width == min(so_far.width, too_wide)
    and @carried == min(so_far.carried, too_wide)

  ring.is_in_step()
    and ring.runs == joined(@given, @speck_width)
    and (@speck_width == 0 or is_ready)
}

// A speck takes no slot in the ring, so a break just after one may have to fill an extra slot.
pub spec fn Joiner.extra_steps(self) -> Int { one_if(@speck_width > 0) }

// This is 1 if a speck has left the ring a slot behind, which it makes up if a break comes next.
pub spec fn Joiner.lag(self) -> Int {
  one_if(@speck_width > 0 and progress(@given, @speck_width).is_odd)
}

// With a speck width of 0, runs go straight to the ring, which is much faster.
pub inline fn Joiner.push(edit self, shade: Shade, width: u32, edit ring: Ring, edit votes: Votes) {
  proved require @has_filled(ring)

  claim @has_filled(ring) and @speck_width == old @speck_width
  claim if (old ring).has_cast(old votes) { ring.has_cast(votes) }
  claim @given == ready_for(old @given, shade) + [width]

  if @speck_width == 0 {
    proof joining.only_specks_are_joined(@given, 0)
    @given = proof_only(ready_for(@given, shade) + [width])
    proof joining.only_specks_are_joined(@given, 0)
    ring.push(shade, width, edit votes)
  } else {
    @push_all(shade, [width], edit ring, edit votes)
  }
}

pub fn Joiner.push_all(edit self, first: Shade, widths: [u32], edit ring: Ring, edit votes: Votes) {
  proved require @has_filled(ring)

  claim @has_filled(ring) and @speck_width == old @speck_width
  claim if (old ring).has_cast(old votes) { ring.has_cast(votes) }
  claim @given == followed_by(old @given, first, widths)

  claim work.is_within_bars(widths.size + @extra_steps())
  claim Ring.store.calls.size <= widths.size + 1 + (old self).lag()

  if @speck_width == 0 {
    proof joining.only_specks_are_joined(@given, 0)
    @given = proof_only(followed_by(@given, first, widths))
    proof joining.only_specks_are_joined(@given, 0)
    ring.push_all(first, widths, edit votes)
  } else if not widths.is_empty() {
    // If a shade comes twice, then a run was lost between them.
    if (first == :dark) != @is_dark_next { @cut(edit ring, edit votes) }
    for done, width in widths {
      invariant @has_filled(ring) and @speck_width == old @speck_width
      invariant work.is_within_bars(done + 1)
      invariant Ring.store.calls.size + @lag() <= done + 1 + (old self).lag()

      @add(width, edit ring, edit votes)
    }
  }
}

// Keeps the runs that follow from joining those that came before.
pub fn Joiner.cut(edit self, edit ring: Ring, edit votes: Votes) {
  proved require @has_filled(ring)

  claim @has_filled(ring) and @speck_width == old @speck_width
  claim if (old ring).has_cast(old votes) { ring.has_cast(votes) }
  claim @given == old @given + [0]

  if @speck_width == 0 {
    proof joining.only_specks_are_joined(@given, 0)
    @given = proof_only(@given + [0])
    proof joining.only_specks_are_joined(@given, 0)
    ring.cut(edit votes)
  } else {
    @add(unseen, edit ring, edit votes)
  }
}

// Takes a run of the shade that's due.
inline fn Joiner.add(edit self, width: u32, edit ring: Ring, edit votes: Votes) {
  proved require @has_filled(ring) and @speck_width > 0

  claim @has_filled(ring) and @speck_width == old @speck_width
  claim if (old ring).has_cast(old votes) { ring.has_cast(votes) }
  claim @given == old @given + [width]

  claim work.is_within_bars(1)
  claim Ring.store.calls.size + @lag() <= 1 + (old self).lag()

  shade = if @is_dark_next { Shade.dark } else { Shade.light }
  is_same_shade = shade == ring.newest_shade()
  @is_dark_next = not @is_dark_next
  @given = proof_only(@given + [width])

  if 0 < width <= @speck_width {
    if is_same_shade {
      @carried = plus(@carried, width)
    } else {
      @width = plus(@width, width)
      if @is_open { ring.set_newest(as_run(@width)) }
    }

    return
  }

  if width == unseen {
    @width = 0
    ring.push(shade, unseen, edit votes)
  } else if is_same_shade and @is_open {
    @width = plus(@width, plus(@carried, width))
    ring.set_newest(as_run(@width))
  } else {
    @width = plus(if is_same_shade { @width } else { @carried }, width)
    ring.push(shade, as_run(@width), edit votes)
  }

  @is_open = width != unseen
  @carried = 0
}

fn plus(a: Total, b: Total) -> Total { min(a + b, too_wide) }

// A run that's too wide is a glitch.
fn as_run(width: Total) -> u32 { u32.of(width) else unseen }
