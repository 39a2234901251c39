// The labels that the tests share, and how they send a parcel past a decoder.

import stitcher { Decoder, Label, MinVotes, Outcome, Report, draw }
import ../demo/conveyor { sweep }

pub fn a() -> Label { Label.parse("PKG-0042-ZQ7X") }
pub fn b() -> Label { Label.parse("1Z999AN101234") }

// A label's runs, at this many units to a module.
pub fn draw_at(label: Label, units: u32) -> List<u32> {
  draw(label).map(modules => modules * units)
}

// Some runs, and how many times they're swept.
pub type Part = (List<u32>, Int)

pub fn sweep_parts(edit decoder: Decoder, parts: [Part]) {
  for (runs, times) in parts { sweep(edit decoder, runs, times) }
}

// The outcome of a parcel with these parts, on a new decoder.
pub fn outcome_after(parts: List<Part>, min_votes: MinVotes = 2, speck_width: u32 = 0) -> Outcome {
  decoder_after(parts, min_votes, speck_width).end_parcel()
}

pub fn report_after(parts: List<Part>, min_votes: MinVotes = 2, speck_width: u32 = 0) -> Report {
  decoder_after(parts, min_votes, speck_width).end_parcel_with_report()
}

fn decoder_after(parts: [Part], min_votes: MinVotes, speck_width: u32) -> Decoder {
  var decoder = Decoder.new(min_votes, speck_width)
  sweep_parts(edit decoder, parts)
  decoder
}
