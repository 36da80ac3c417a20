// Estimates for the gaps that items leave, such as the days that haven't been billed yet.

part of recut

pub data Accruals {
  recorded: Totals,        // Exactly what `totals` gives. It holds no estimates.
  periods: List<Accrual>,  // One for each of the recorded periods.
}

pub data Accrual {
  span: Span,
  gaps: List<Span>,              // These are cut to the period, and in order.
  pieces: List<EstimatedPiece>,  // One for each gap that has estimated positions, in order.
  estimate: Int?,                // The sum of the pieces, or none if there are none.
  full_total: Int?,              // This is none unless each position is covered or estimated.
}

pub data EstimatedPiece { span: Span, amount: Int, basis: Basis }

// Says which length is below 1.
pub type TooShort = look_back | reach

TooShort is Shown {
  fn text(self) -> Text {
    match self {
      :look_back => "the look-back is below 1"
      :reach => "the reach is below 1"
    }
  }
}

// Says which number doesn't fit in an Int.
pub type EstimateTooLarge =
  | basis_total(Int)       // That of the gap that starts at this position.
  | running_estimate(Int)  // At this position, where a piece ends.
  | estimate(Int)          // That of the period at this index.
  | full_total(Int)        // Likewise.

EstimateTooLarge is Shown {
  fn text(self) -> Text {
    match self {
      :basis_total(start) => "the basis total of the gap from {start} doesn't fit in an Int"
      :running_estimate(end) => "the running estimate at position {end} doesn't fit in an Int"
      :estimate(index) => "the estimate of period {index} doesn't fit in an Int"
      :full_total(index) => "the full total of period {index} doesn't fit in an Int"
    }
  }
}

// Gives what `totals` does, and beside it estimates the first `reach` positions of each gap, from
// the `look_back` positions before that gap. The gap before the earliest item isn't estimated.
pub fn accruals(
  items: [Item<Int>],
  boundaries: [Int],
  look_back: Int,
  reach: Int,
  weighting: Weighting = Weighting.even(),
) -> Accruals fails CutError | TooShort | MissingWeight | TooLarge | EstimateTooLarge {
  check_cuts(items, boundaries)
  if look_back < 1 { fail TooShort.look_back }
  if reach < 1 { fail TooShort.reach }

  runs = merged(items.map(item => item.span)).runs
  reached = spans_to_estimate(runs, span_of_periods(boundaries), reach)
  looked_at = reached.map(span => basis_span(span.start, runs[0].start, look_back))
  check_weights(weighting, span_to_weigh_with(looked_at, items, boundaries))

  recorded = totals(items, boundaries, weighting)
  bases = measure_bases(looked_at, items, runs, weighting)
  pieces = recorded.periods.map(period => estimate_pieces(period.span, reached, bases, weighting))

  var periods = List<Accrual>()
  for at, period in recorded.periods { periods.push(accrue(at, period, pieces[at], runs)) }

  Accruals { recorded, periods }
}

// Returns a span for each gap that has estimated positions in the periods. It runs from the gap's
// own start, which may come before the periods, to the last of those positions.
fn spans_to_estimate(runs: [Span], periods: Span, reach: Int) -> List<Span> {
  earliest = runs.first() else return []
  gaps_in(runs, Span(earliest.start, periods.end))
    .map(gap => if gap.length() > reach { Span(gap.start, gap.start + reach) } else { gap })
    .filter(span => not span.intersection(periods).is_empty())
}

fn basis_span(gap_start: Int, earliest: Int, look_back: Int) -> Span {
  all = Span(earliest, gap_start)
  if all.length() > look_back { Span(gap_start - look_back, gap_start) } else { all }
}

// Returns the positions that `accruals` needs weights for. They make one span, since each basis
// touches its gap, and each of those gaps is needed all the way into the periods. No later basis
// needs an earlier position than the first one does.
fn span_to_weigh_with(bases: [Span], items: [Item<Int>], boundaries: [Int]) -> Span {
  for_totals = span_to_weigh(items, boundaries)
  first = bases.first() else return for_totals
  for_basis = span_to_weigh(items, [first.start, first.end])
  Span(min(for_totals.start, for_basis.start), for_totals.end)
}

// As in `share`, it's the running amount that's rounded, so that days add up to months.
fn estimate_pieces(
  period: Span,
  reached: [Span],
  bases: [Basis],
  weighting: Weighting,
) -> List<EstimatedPiece> fails EstimateTooLarge {
  var pieces = List<EstimatedPiece>()
  for at in reached.partition_point(span => span.end <= period.start)..reached.size {
    if reached[at].start >= period.end { break }
    (span, basis) = (reached[at].intersection(period), bases[at])
    last = basis.running_estimate(span.end, weighting) else fail :running_estimate(span.end)
    first = basis.running_estimate(span.start, weighting)
      else panic("a running estimate only moves away from 0")
    pieces.push(EstimatedPiece { span, amount: last - first, basis })
  }

  pieces
}

// Returns the estimate from the start of the basis's gap up to the position, or none if it doesn't
// fit in an Int.
fn Basis.running_estimate(self, position: Int, weighting: Weighting) -> Int? {
  passed = Span(@span.end, position)
  (part, whole) = if @covered_weight == 0 {
    (passed.length(), @covered_length)
  } else {
    (weighting.weight_of(passed), @covered_weight)
  }

  Int.of(try i128(@total).mul_div(part, whole, :half_up))
}

fn accrue(at: Int, period: Period<Int>, take pieces: List<EstimatedPiece>, runs: [Span]) -> Accrual
    fails EstimateTooLarge {
  gaps = gaps_in(runs, period.span)
  sum = Int.of(pieces.sum(piece => i128(piece.amount))) else fail :estimate(at)
  estimate: Int? = if pieces.is_empty() { none } else { sum }

  var full_total: Int? = none
  if pieces.map(piece => piece.span) == gaps {
    full_total = (period.value else 0).checked_add(sum) else fail :full_total(at)
  }

  Accrual { span: period.span, gaps, pieces, estimate, full_total }
}
