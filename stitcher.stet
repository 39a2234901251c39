// Reads a barcode from the light and dark runs of a laser's sweeps, even if no sweep crosses all of
// it. README.md describes the barcode.

pub module

import ./labels
import ./symbols

pub type Label = labels.Label
pub type InvalidText = labels.InvalidText

// The widths in modules of a label's bars and spaces, from its first bar to its last.
pub fn draw(label: Label) -> List<u32> { symbols.draw(label) }
