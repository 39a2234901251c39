// Reads a barcode from the light and dark runs of a laser's sweeps, even if no sweep crosses all of
// it. README.md describes the barcode.

pub module

import ./labels

pub type Label = labels.Label
pub type InvalidText = labels.InvalidText
