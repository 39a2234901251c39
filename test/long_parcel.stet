// Checks that a run takes no longer when many have come before it, in the same call or the same
// parcel. The claims count lookups and votes, and would miss a new loop that did neither.

import stitcher { Decoder, Label }

// The least time that a parcel of these sweeps took for each run, of several tries.
fn time_for_each_run(
  label: Label,
  runs: [u32],
  sweeps: Int,
  tries: Int,
  speck_width: u32 = 0,
) -> F64 {
  var decoder = Decoder.new(2, speck_width), best = F64.infinity()
  for _ in 0..tries {
    start = Clock.monotonic()
    for _ in 0..sweeps {
      decoder.push_all(:dark, runs)
      decoder.end_sweep()
    }

    outcome = decoder.end_parcel()
    best = min(best, (Clock.monotonic() - start).float_seconds())
    if outcome != :label(label) { panic("{label} was read as {outcome}") }
  }

  best / F64(runs.size * sweeps)
}

fn main() -> u8 {
  label = Label.parse("PKG-0042-ZQ7X")
  sweep = stitcher.draw(label) + [20]

  // Work that grew with the stream would be thousands of times as slow, so this allows for noise.
  limit = 20.0 * time_for_each_run(label, sweep, 20, 50)
  for crossings in [1000, 70_000] {  // The second is more than a count can hold.
    var one_call = List<u32>()
    for _ in 0..crossings { one_call.extend(sweep) }
    if time_for_each_run(label, one_call, 1, 5) > limit {
      Log.line("{crossings} crossings in one call take over 20 times as long for each run")
      return 1
    }

    if time_for_each_run(label, sweep, crossings, 5) > limit {
      Log.line("{crossings} sweeps take over 20 times as long for each run")
      return 1
    }
  }

  // Nor does a speck, when a million have come before it in the same bar. That one is 3 modules.
  wide = sweep.map(modules => modules * 1_000_000)
  dusty = wide[..24] + [1_000_000] + List.filled(1_000_001, u32(1)) + [999_999] + wide[25..]
  if time_for_each_run(label, dusty, 2, 5, speck_width: 4) > limit {
    Log.line("a million specks in one bar take over 20 times as long for each run")
    return 1
  }

  0
}
