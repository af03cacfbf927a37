// Sorts items under a comparison that may find two of them incomparable, such as boxes that fit
// inside one another or sets that contain one another.

pub module

import ./comparison

pub type Comparison = comparison.Comparison
