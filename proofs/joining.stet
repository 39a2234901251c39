// What follows from the rule for joining.

part of joining

// Runs with no specks are left just as they are. At a speck width of 0, that's all runs.
pub proof fn only_specks_are_joined(runs: [u32], speck_width: u32) {
  require every run in runs { not is_speck(run, speck_width) }

  claim joined(runs, speck_width) == runs
  claim not progress(runs, speck_width).is_odd and progress(runs, speck_width).carried == 0

  if runs.size > 0 { only_specks_are_joined(runs[..runs.size - 1], speck_width) }
}

// Joining leaves no speck behind, and makes up no width.
pub proof fn widths_are_real(runs: [u32], speck_width: u32) {
  spec so_far = progress(runs, speck_width)

  claim every run in joined(runs, speck_width) { not is_speck(run, speck_width) }
  claim joined(runs, speck_width).sum() <= runs.sum()

  exact_widths_are_real(runs, speck_width)
  glitches_add_nothing(so_far.all()[1..])
}

proof fn exact_widths_are_real(runs: [u32], speck_width: u32) {
  spec so_far = progress(runs, speck_width)

  claim every width in so_far.all() { width == 0 or width > speck_width }
  claim so_far.closed.sum() + so_far.width + so_far.carried <= runs.sum()

  if runs.size > 0 { exact_widths_are_real(runs[..runs.size - 1], speck_width) }
}

proof fn glitches_add_nothing(widths: [Int]) {
  require every width in widths { width >= 0 }

  claim widths.map(width => or_glitch(width)).sum() <= widths.sum()
}

// What comes after a break is joined just as if nothing had come before it.
pub proof fn nothing_crosses_a_break(before: [u32], after: [u32], speck_width: u32) {
  claim joined(before + [0] + after, speck_width)
    == joined(before + [0], speck_width) + joined(after, speck_width)

  starts_afresh(before, after, speck_width)
}

proof fn starts_afresh(before: [u32], after: [u32], speck_width: u32) {
  spec alone = progress(after, speck_width)

  claim progress(before + [0] + after, speck_width)
    == Progress { ..alone, closed: progress(before + [0], speck_width).closed + alone.closed }

  if after.size > 0 {
    starts_afresh(before, after[..after.size - 1], speck_width)
    one_more(before + [0] + after[..after.size - 1], after[after.size - 1], speck_width)
  }
}

proof fn one_more(runs: [u32], run: u32, speck_width: u32) {
  claim progress(runs + [run], speck_width) == progress(runs, speck_width).after(run, speck_width)
}

// If specks only split runs into wide parts, the ring holds what it would have without them. So
// the parcel gets the same votes and the same report.
pub proof fn dust_is_ignored(clean: [u32], dusty: [List<u32>], speck_width: u32) {
  require dusty.size == clean.size, every at, run in clean { is_split(dusty[at], run, speck_width) }

  claim joined(dusty.flat_map(parts => parts), speck_width) == joined(clean, speck_width)
  claim progress(dusty.flat_map(parts => parts), speck_width) == progress(clean, speck_width)

  if clean.size > 0 {
    last = clean.size - 1
    before = dusty[..last].flat_map(parts => parts)
    dust_is_ignored(clean[..last], dusty[..last], speck_width)
    parts_are_joined(before, dusty[last], clean[last], speck_width)
  }
}

proof fn parts_are_joined(before: [u32], parts: [u32], run: u32, speck_width: u32) {
  require is_split(parts, run, speck_width)

  claim progress(before + parts, speck_width)
    == progress(before, speck_width).after(run, speck_width)

  if parts.size > 1 {
    (first, speck, part) = (parts[..parts.size - 2], parts[parts.size - 2], parts[parts.size - 1])
    parts_are_joined(before, first, run - speck - part, speck_width)
  }
}

// Runs with specks are read the same way backward. They're padded as in decoding.stet's lemma.
pub proof fn direction_is_ignored(runs: [u32], speck_width: u32, p: Position, c: Character) {
  spec padded = if runs.size % 2 == 1 { runs } else { runs + [0] }

  claim times_read(joined(padded.reversed(), speck_width), p, c)
    == times_read(joined(runs, speck_width), p, c)

  ahead = joined(padded, speck_width)
  mirrored(padded, speck_width)
  decoding.direction_is_ignored(ahead, p, c)
  decoding.breaks_add_nothing(joined(runs, speck_width), ahead, p, c)
}

spec fn to_odd_size(runs: [u32]) -> [u32] {
  if runs.size % 2 == 1 { runs } else { runs + [0] }
}

proof fn mirrored(runs: [u32], speck_width: u32) {
  require runs.size % 2 == 1

  claim to_odd_size(joined(runs.reversed(), speck_width))
    == to_odd_size(joined(runs, speck_width)).reversed()

  ahead = progress(runs, speck_width)
  back = progress(runs.reversed(), speck_width)
  meets_anywhere(runs, runs.size, speck_width)
  prove meeting(ahead, start()) == meeting(start(), back)

  // A meeting looks the same from either side, which is why the direction doesn't matter.
  prove meeting(start(), back) == meeting(back, start()).reversed()
  meets_the_end(runs, speck_width)
  meets_the_end(runs.reversed(), speck_width)
}

proof fn meets_the_end(runs: [u32], speck_width: u32) {
  require runs.size % 2 == 1

  spec all = meeting(progress(runs, speck_width), start())
  spec inner = to_odd_size(joined(runs, speck_width))

  claim all.size == inner.size + 2
  claim every at in 0..inner.size { inner[at] == or_glitch(all[at + 1]) }
}

// The joined runs, if they're joined from both ends at once, and the two meet here.
spec fn meeting(left: Progress, right: Progress) -> [Int] {
  left.closed + middle(left, right) + right.closed.reversed()
}

spec fn middle(left: Progress, right: Progress) -> [Int] {
  if left.is_odd == right.is_odd {
    return [
      if left.is_open { left.width + right.carried } else { 0 },
      if right.is_open { right.width + left.carried } else { 0 },
    ]
  }

  // The two have the same shade.
  both = left.width + right.width
  if left.is_open and right.is_open { return [both + left.carried + right.carried] }
  [if left.is_open { both } else { 0 }, 0, if right.is_open { both } else { 0 }]
}

// It makes no difference where they meet.
proof fn meets_anywhere(runs: [u32], at: Int, speck_width: u32) {
  require 0 <= at <= runs.size

  claim meeting(progress(runs[..at], speck_width), progress(runs[at..].reversed(), speck_width))
    == meeting(start(), progress(runs.reversed(), speck_width))

  if at > 0 {
    (left, run, right) = (runs[..at - 1], runs[at - 1], runs[at..].reversed())
    meets_anywhere(runs, at - 1, speck_width)
    either_takes_it(progress(left, speck_width), run, progress(right, speck_width), speck_width)
  }
}

proof fn either_takes_it(left: Progress, run: u32, right: Progress, speck_width: u32) {
  claim meeting(left.after(run, speck_width), right) == meeting(left, right.after(run, speck_width))
}

// They're read the same way in any unit, so long as no joined run becomes too wide.
pub proof fn scale_is_ignored(
  runs: [u32],
  speck_width: u32,
  scaled: [u32],
  scaled_speck_width: u32,
  scale: Int,
  p: Position,
  c: Character,
) {
  require scale >= 1, scaled_speck_width == scale * speck_width
  require scaled.size == runs.size, every at, width in runs { scaled[at] == scale * width }
  require every width in progress(scaled, scaled_speck_width).all() { width <= 4_294_967_295 }

  claim times_read(joined(scaled, scaled_speck_width), p, c)
    == times_read(joined(runs, speck_width), p, c)

  scaled_progress(runs, speck_width, scaled, scaled_speck_width, scale)
  decoding.scale_is_ignored(
    joined(runs, speck_width),
    joined(scaled, scaled_speck_width),
    scale,
    p,
    c,
  )
}

proof fn scaled_progress(
  runs: [u32],
  speck_width: u32,
  scaled: [u32],
  scaled_speck_width: u32,
  scale: Int,
) {
  require scale >= 1, scaled_speck_width == scale * speck_width
  require scaled.size == runs.size, every at, width in runs { scaled[at] == scale * width }

  spec a = progress(runs, speck_width)
  spec b = progress(scaled, scaled_speck_width)

  claim b.is_open == a.is_open and b.is_odd == a.is_odd
  claim b.width == scale * a.width and b.carried == scale * a.carried
  claim b.closed.size == a.closed.size
    and every at, width in a.closed { b.closed[at] == scale * width }

  if runs.size > 0 {
    last = runs.size - 1
    scaled_progress(runs[..last], speck_width, scaled[..last], scaled_speck_width, scale)
    prove is_speck(scaled[last], scaled_speck_width) == is_speck(runs[last], speck_width)
  }
}
