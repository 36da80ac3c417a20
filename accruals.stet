// Estimates for the gaps that items leave, such as the days that haven't been billed yet. The
// claims are written in terms of the definitions in terms.stet.

part of recut

pub data Accruals {
  recorded: Totals,        // Exactly what `totals` gives with no step. It holds no estimates.
  periods: List<Accrual>,  // One for each of the recorded periods.
}

pub data Accrual {
  span: Span,
  gaps: List<Span>,              // These are cut to the period, and in order.
  pieces: List<EstimatedPiece>,  // One for each gap that has estimated positions, in order.
  estimate: Int?,                // The sum of the pieces, or none if there are none.
  full_total: Int?,              // This is none unless each position is covered or estimated.
}

pub data EstimatedPiece { span: Span, amount: Int, basis: Basis }

// Says which length is below 1.
pub type TooShort = look_back | reach

TooShort is Shown {
  fn text(self) -> Text {
    match self {
      :look_back => "the look-back is below 1"
      :reach => "the reach is below 1"
    }
  }
}

// Says which number doesn't fit in an Int.
pub type EstimateTooLarge =
  | basis_total(Int)       // That of the gap that starts at this position.
  | running_estimate(Int)  // At this position, where a piece ends.
  | estimate(Int)          // That of the period at this index.
  | full_total(Int)        // Likewise.

EstimateTooLarge is Shown {
  fn text(self) -> Text {
    match self {
      :basis_total(start) => "the basis total of the gap from {start} doesn't fit in an Int"
      :running_estimate(end) => "the running estimate at position {end} doesn't fit in an Int"
      :estimate(index) => "the estimate of period {index} doesn't fit in an Int"
      :full_total(index) => "the full total of period {index} doesn't fit in an Int"
    }
  }
}

// Gives what `totals` does, and beside it estimates the first `reach` positions of each gap, from
// the `look_back` positions before that gap. The gap before the earliest item isn't estimated, nor
// is one whose basis has neither weight nor total.
pub fn accruals(
  items: [Item<Int>],
  boundaries: [Int],
  look_back: Int,
  reach: Int,
  weighting: Weighting = Weighting.even(),
) -> Accruals fails CutError | TooShort | MissingWeight | TooLarge | EstimateTooLarge {
  spec terms = Terms { items, look_back, reach, weighting }
  spec is_valid = can_cut(items, boundaries) and look_back >= 1 and reach >= 1
  claim never panics
  claim succeeds
    == (is_valid
      and terms.has_weights(boundaries)
      and totals_fit(items, boundaries, weighting)
      and terms.estimates_fit(boundaries))
  claim if fails CutError(error) { is_at_fault(error, items, boundaries) }
  claim if fails TooShort(error) {
    can_cut(items, boundaries) and match error {
      :look_back => look_back < 1
      :reach => look_back >= 1 and reach < 1
    }
  }

  claim if fails MissingWeight(error) {
    is_valid and terms.is_first_missing(error.position, boundaries)
  }

  claim if fails TooLarge(error) {
    is_valid and terms.has_weights(boundaries) and is_too_large(error, items, boundaries, weighting)
  }

  claim if fails EstimateTooLarge(error) {
    is_valid
      and terms.has_weights(boundaries)
      and totals_fit(items, boundaries, weighting)
      and terms.is_too_large(error, boundaries)
  }

  // Estimates never mix with records.
  claim if succeeds {
    identical(result.recorded, totals(items, boundaries, weighting))
  }

  // A proof can't tell that a second call of `totals` returns, so this restates what it gives.
  claim if succeeds { are_totals_of(result.recorded, items, boundaries, weighting) }
  claim if succeeds {
    result.periods.size == boundaries.size - 1 and every at, period in result.periods {
      is_accrual_of(period, Span(boundaries[at], boundaries[at + 1]), terms)
    }
  }

  check_cuts(items, boundaries)
  if look_back < 1 { fail TooShort.look_back }
  if reach < 1 { fail TooShort.reach }

  // The order of these stages is the order in which failures are reported.
  request = Request { items, boundaries, look_back, reach, weighting }
  gaps = request.find_gaps()
  request.check_weights(gaps)
  recorded = spread_with_no_step(items, boundaries, weighting)
  bases = request.measure(gaps)
  pieces = request.estimate(gaps.reached, bases)
  periods = request.sum_up(recorded, pieces, gaps.covered.runs)
  Accruals { recorded, periods }
}

// The arguments of one call of `accruals`. Each of its stages is a method.
data Request {
  items: [Item<Int>],
  boundaries: [Int],
  look_back: Int,
  reach: Int,
  weighting: read Weighting,
}

// Returns each period's accrual, from what's recorded in it and its estimated pieces.
fn Request.sum_up(
  self,
  recorded: Totals,
  pieces: [List<EstimatedPiece>],
  runs: [Span],
) -> List<Accrual> fails EstimateTooLarge {
  proved require @is_valid(), are_runs_of(runs, @items), @has_pieces(pieces)
  proved require are_totals_of(recorded, @items, @boundaries, @weighting)
  spec terms = @terms()
  claim if succeeds { terms.estimates_fit(@boundaries) }
  claim if fails EstimateTooLarge(error) { terms.is_too_large(error, @boundaries) }
  claim if succeeds {
    result.size == @boundaries.size - 1 and every at, period in result {
      is_accrual_of(period, Span(@boundaries[at], @boundaries[at + 1]), terms)
    }
  }

  var periods = List<Accrual>()
  for at, period in recorded.periods {
    invariant periods.size == at
      and every done, each in periods { is_accrual_of(each, recorded.periods[done].span, terms) }

    proof pieces_sum_up(pieces[at], runs, period.span, terms)
    periods.push(accrue(at, period, pieces[at], runs))
  }

  proof accrued_numbers_fit(periods, @boundaries, terms)
  periods
}

fn accrue(at: Int, period: Period<Int>, take pieces: List<EstimatedPiece>, runs: [Span]) -> Accrual
    fails EstimateTooLarge {
  proved require are_apart(runs), are_apart(spans_of(pieces))
  spec amount = (old pieces).sum(piece => piece.amount)
  spec fills_gaps = are_gaps_of(spans_of(old pieces), runs, period.span)
  claim if succeeds {
    result.span == period.span
      and are_gaps_of(result.gaps, runs, period.span)
      and result.pieces == old pieces
      and (result.estimate is none) == ((old pieces).size == 0)
      and (result.estimate else 0) == amount
      and (result.full_total is not none) == fills_gaps
      and if result.full_total is some(total) { total == (period.value else 0) + amount }
  }

  claim if fails EstimateTooLarge(error) {
    (error == :estimate(at) and not fits(amount))
      or (error == :full_total(at) and fills_gaps and not fits((period.value else 0) + amount))
  }

  gaps = gaps_in(runs, period.span)
  proof same_positions_make_same_runs(spans_of(pieces), gaps)
  sum = Int.of(pieces.sum(piece => i128(piece.amount))) else fail :estimate(at)
  estimate: Int? = if pieces.is_empty() { none } else { sum }

  var full_total: Int? = none
  if pieces.map(piece => piece.span) == gaps {
    full_total = (period.value else 0).checked_add(sum) else fail :full_total(at)
  }

  Accrual { span: period.span, gaps, pieces, estimate, full_total }
}
