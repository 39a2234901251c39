import ./fragments
import ./tests/plain { Event }

// What the ring holds after these events. A 0 is a break, and dark runs are at even indexes.
fn ring_after(events: [Event], speck_width: u32) -> List<u32> {
  var joiner = Joiner.new(speck_width), ring = Ring.new(), votes = Votes.new(1)
  for event in events {
    match event {
      :run(shade, width) => joiner.push(shade, width, edit ring, edit votes)
      :end_sweep => joiner.cut(edit ring, edit votes)
    }
  }

  fragments.stored(ring)
}

fn shade_at(at: Int) -> Shade {
  if at % 2 == 0 { :dark } else { :light }
}

// The runs start with a bar, and the speck width is 4.
fn join(widths: [u32]) -> List<u32> {
  ring_after(List.filled_by(widths.size, at => Event.run(shade_at(at), widths[at])), 4)
}

expect join([28, 3, 29]) == [60]
expect join([20, 28, 3, 29, 20]) == [20, 60, 20]
expect join([28, 5, 29]) == [28, 5, 29]
expect join([28, 1, 2, 3, 29]) == [63]

test "at an edge, light specks are part of the bar, and dark ones are part of the space" {
  expect join([30, 3, 2, 25]) == [33, 27]
  expect join([30, 1, 2, 3, 4, 25]) == [34, 31]
}

test "beside a break, a run gets the specks of the other shade, and the rest are dropped" {
  expect join([2, 3, 30, 3, 2]) == [36]
  expect join([30, 3, 0, 3, 30]) == [33, 0, 0, 0, 33]
  expect join([30, 0, 1, 2, 3, 0, 30]) == [30, 0, 0, 0, 30]
}

test "a speck's shade isn't repeated without a glitch" {
  expect ring_after([:run(:dark, 28), :run(:light, 1), :run(:light, 2), :run(:dark, 29)], 4)
    == [29, 0, 0, 0, 31]
  expect ring_after([:run(:dark, 28), :run(:dark, 2), :run(:light, 20)], 4) == [28, 0, 0, 22]
}

// The unbroken stretches of a ring's runs.
fn stretches(runs: [u32]) -> List<List<(Shade, u32)>> {
  List
    .filled_by(runs.size, at => (shade_at(at), runs[at]))
    .split_where(run => run.1 == 0)
    .filter(stretch => not stretch.is_empty())
    .map(stretch => copy stretch)
}

test "every short stream is joined as the plain reader joins it" {
  // In the second, two runs and a speck are just too wide, and in the third, so are two specks.
  (speck_width, speck, wide) =
    each((u32(9), u32(1), u32(10)), (9, 1, 0x7fff_fffd), (0xf000_0000, 0x8000_0000, 0xf000_0001))
  for code in 0..5.pow(6) {
    var events = List<Event>(), next = 0
    for at in 0..6 {
      kind = code / 5.pow(at) % 5
      if kind == 3 {
        events.push(:end_sweep)
      } else if kind < 3 {
        events.push(:run(shade_at(next), [0, speck + u32(at), wide + u32(at)][kind]))
      }

      if kind != 3 { next += 1 }  // The last kind loses a run, so that a shade is repeated.
    }

    expect stretches(ring_after(events, speck_width))
      == plain.joined(events, speck_width).filter(stretch => not stretch.is_empty())
  }
}
