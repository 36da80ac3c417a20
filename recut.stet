// Moves amounts that were recorded over one set of spans onto different boundaries.

pub module

import ./spans

pub type Span = spans.Span
