// Moves amounts that were recorded over one set of spans onto different boundaries.

pub module

import ./spans
import ./weighting as weightings

pub type Span = spans.Span
pub type Stretch = weightings.Stretch
pub type Weighting = weightings.Weighting
pub type WeightingError = weightings.WeightingError
