// Estimates for the gaps that items leave, such as the days that haven't been billed yet. The
// claims are written in terms of the definitions in terms.stet.

part of recut

pub data Accruals {
  recorded: Totals,        // Exactly what `totals` gives with no step. It holds no estimates.
  periods: List<Accrual>,  // One for each of the recorded periods.
}

pub data Accrual {
  span: Span,
  gaps: List<Span>,              // These are cut to the period, and in order.
  pieces: List<EstimatedPiece>,  // One for each gap that has estimated positions, in order.
  estimate: Int?,                // The sum of the pieces, or none if there are none.
  full_total: Int?,              // This is none unless each position is covered or estimated.
}

pub data EstimatedPiece { span: Span, amount: Int, basis: Basis }

// Says which length is below 1.
pub type TooShort = look_back | reach

TooShort is Shown {
  fn text(self) -> Text {
    match self {
      :look_back => "the look-back is below 1"
      :reach => "the reach is below 1"
    }
  }
}

// Says which number doesn't fit in an Int.
pub type EstimateTooLarge =
  | basis_total(Int)       // That of the gap that starts at this position.
  | running_estimate(Int)  // At this position, where a piece ends.
  | estimate(Int)          // That of the period at this index.
  | full_total(Int)        // Likewise.

EstimateTooLarge is Shown {
  fn text(self) -> Text {
    match self {
      :basis_total(start) => "the basis total of the gap from {start} doesn't fit in an Int"
      :running_estimate(end) => "the running estimate at position {end} doesn't fit in an Int"
      :estimate(index) => "the estimate of period {index} doesn't fit in an Int"
      :full_total(index) => "the full total of period {index} doesn't fit in an Int"
    }
  }
}

// Gives what `totals` does, and beside it estimates the first `reach` positions of each gap, from
// the `look_back` positions before that gap. The gap before the earliest item isn't estimated, nor
// is one whose basis has neither weight nor total.
pub fn accruals(
  items: [Item<Int>],
  boundaries: [Int],
  look_back: Int,
  reach: Int,
  weighting: Weighting = Weighting.even(),
) -> Accruals fails CutError | TooShort | MissingWeight | TooLarge | EstimateTooLarge {
  spec terms = Terms { items, look_back, reach, weighting }
  spec is_valid = can_cut(items, boundaries) and look_back >= 1 and reach >= 1
  claim never panics
  claim succeeds
    == (is_valid
      and terms.has_weights(boundaries)
      and totals_fit(items, boundaries, weighting)
      and terms.estimates_fit(boundaries))
  claim if fails CutError(error) { is_at_fault(error, items, boundaries) }
  claim if fails TooShort(error) {
    can_cut(items, boundaries) and match error {
      :look_back => look_back < 1
      :reach => look_back >= 1 and reach < 1
    }
  }

  claim if fails MissingWeight(error) {
    is_valid and terms.is_first_missing(error.position, boundaries)
  }

  claim if fails TooLarge(error) {
    is_valid and terms.has_weights(boundaries) and is_too_large(error, items, boundaries, weighting)
  }

  claim if fails EstimateTooLarge(error) {
    is_valid
      and terms.has_weights(boundaries)
      and totals_fit(items, boundaries, weighting)
      and terms.is_too_large(error, boundaries)
  }

  // Estimates never mix with records.
  claim if succeeds {
    identical(result.recorded, totals(items, boundaries, weighting))
  }

  // A proof can't tell that a second call of `totals` returns, so this restates what it gives.
  claim if succeeds { are_totals_of(result.recorded, items, boundaries, weighting) }
  claim if succeeds {
    result.periods.size == boundaries.size - 1 and every at, period in result.periods {
      is_accrual_of(period, Span(boundaries[at], boundaries[at + 1]), terms)
    }
  }

  check_cuts(items, boundaries)
  if look_back < 1 { fail TooShort.look_back }
  if reach < 1 { fail TooShort.reach }

  covered = merged(items.map(item => item.span))
  runs = covered.runs
  in_periods = span_of_periods(boundaries)
  reached = spans_in_reach(runs, in_periods, reach)
  proof reached_matches_terms(reached, runs, in_periods, terms)
  basis_spans = reached.map(span => basis_span(span.start, runs[0].start, look_back))
  proof basis_spans_match_terms(basis_spans, reached, in_periods, terms)
  proof first_basis_needs_most(basis_spans, reached, boundaries, terms)
  check_weights(weighting, span_to_weigh_for_accruals(basis_spans, items, boundaries))
  prove terms.has_weights(boundaries)

  recorded = totals_in_units(items, boundaries, weighting)
  bases = measure_bases(basis_spans, items, covered, weighting)
  proof bases_are_covered(bases, basis_spans, reached, in_periods, terms)

  // Every running estimate is checked before any period's sums are.
  var pieces = List<List<EstimatedPiece>>()
  for at, period in recorded.periods {
    invariant pieces.size == at
      and every done, own in pieces { are_pieces_of(own, recorded.periods[done].span, terms) }

    own = estimate_pieces(period.span, reached, bases, weighting)
    proof cut_gives_pieces(own, period.span, reached, bases, in_periods, terms)
    pieces.push(own)
  }

  var periods = List<Accrual>()
  for at, period in recorded.periods {
    invariant periods.size == at
      and every done, each in periods { is_accrual_of(each, recorded.periods[done].span, terms) }

    proof pieces_sum_up(pieces[at], runs, period.span, terms)
    periods.push(accrue(at, period, pieces[at], runs))
  }

  proof accrued_numbers_fit(periods, boundaries, terms)
  Accruals { recorded, periods }
}

// Returns a span for each gap that has positions within reach in the periods. It runs from the
// gap's own start, which may come before the periods, to the last of those positions.
fn spans_in_reach(runs: [Span], periods: Span, reach: Int) -> List<Span> {
  proved require are_apart(runs), reach >= 1
  claim are_apart(result)
  claim every span in result { is_reached_part_of_gap(span, runs, periods, reach) }
  claim reaches_all(result, runs, periods, reach)

  earliest = runs.first() else return []
  gaps = gaps_in(runs, Span(earliest.start, periods.end))
  prove every gap in gaps {
    covers(gaps, gap.start)
      and covers(gaps, gap.end - 1)
      and earliest.start < gap.start
      and not covers(gaps, gap.start - 1)
      and covers(runs, gap.start - 1)
  }

  reached =
    gaps.map(gap => if gap.length() > reach { Span(gap.start, gap.start + reach) } else { gap })
  prove are_apart(reached)
  prove reaches_all(reached, runs, periods, reach)
  reached.filter(span => not span.intersection(periods).is_empty())
}

// Returns the positions that `accruals` needs weights for. They make one span, since each basis
// touches its gap, and each of those gaps is needed all the way into the periods. No later basis
// needs an earlier position than the first one does.
fn span_to_weigh_for_accruals(basis_spans: [Span], items: [Item<Int>], boundaries: [Int]) -> Span {
  proved require boundaries.size > 0, is_rising(boundaries)
  proved require if basis_spans.first() is some(first) {
    first.start < first.end < boundaries[boundaries.size - 1]
      and boundaries.size > 1
      and not is_covered(first.end, items)
  }

  claim every position: Int {
    result.has(position)
      == (needs_weight(position, items, boundaries)
        or (basis_spans.size > 0 and is_needed_for(position, basis_spans[0], items, boundaries)))
  }

  for_totals = span_to_weigh_for_totals(items, boundaries)
  first = basis_spans.first() else return for_totals
  for_basis = span_to_weigh_for_totals(items, [first.start, first.end])
  prove for_totals.has(boundaries[0]) and for_totals.has(boundaries[boundaries.size - 1] - 1)
  prove for_basis.has(first.end - 1) and not for_basis.has(first.end)
  Span(min(for_totals.start, for_basis.start), for_totals.end)
}

// As in `share`, it's the running amount that's rounded, so that days add up to months.
fn estimate_pieces(
  period: Span,
  reached: [Span],
  bases: [Basis],
  weighting: Weighting,
) -> List<EstimatedPiece> fails EstimateTooLarge {
  proved require period.start < period.end, are_apart(reached), are_bases_for(bases, reached)
  claim if succeeds {
    is_cut_from(result, reached.size, period, reached, bases, weighting)
  }

  claim if fails EstimateTooLarge(error) {
    error is :running_estimate(end) and any at, span in reached {
      overlaps(span, period)
        and not bases[at].exact().is_blank()
        and end == min(span.end, period.end)
        and not fits(bases[at].exact().estimate_up_to(end, weighting))
    }
  }

  var pieces = List<EstimatedPiece>()
  from = reached.partition_point(span => span.end <= period.start)
  for at in from..reached.size {
    invariant is_cut_from(pieces, at, period, reached, bases, weighting)

    if reached[at].start >= period.end { break }
    (span, basis) = (reached[at].intersection(period), bases[at])

    // Such a basis says nothing about what its gap costs, so 0 would be a guess.
    if basis.covered_weight == 0 and basis.total == 0 { continue }
    proof estimate_moves_away(basis.exact(), span.start, span.end, weighting)
    last = basis.running_estimate(span.end, weighting) else fail :running_estimate(span.end)
    first = basis.running_estimate(span.start, weighting)
      else panic("a running estimate only moves away from 0")
    piece = EstimatedPiece { span, amount: last - first, basis }

    // Without this the proof takes a long search, which each importer would have to repeat.
    proof next_piece_is_cut(pieces, piece, at, period, reached, bases, weighting)
    pieces.push(piece)
  }

  pieces
}

// Unlike a portion, this can be more than the value. It's none if it doesn't fit in an Int.
fn scaled(value: Int, part: i128, whole: i128) -> Int? {
  proved require part >= 0, whole > 0
  claim (result is not none) == fits(rounded(value, part, whole))
  claim if result is some(amount) { amount == rounded(value, part, whole) }

  (times, rest) = (part / whole, part % whole)
  proof rounding_skips_wholes(value, times, rest, whole)
  multiple = try i128(value).checked_mul(times)
  Int.of(try multiple.checked_add(portion(value, rest, whole)))
}

fn accrue(at: Int, period: Period<Int>, take pieces: List<EstimatedPiece>, runs: [Span]) -> Accrual
    fails EstimateTooLarge {
  proved require are_apart(runs), are_apart(spans_of(pieces))
  spec amount = (old pieces).sum(piece => piece.amount)
  spec fills_gaps = are_gaps_of(spans_of(old pieces), runs, period.span)
  claim if succeeds {
    result.span == period.span
      and are_gaps_of(result.gaps, runs, period.span)
      and result.pieces == old pieces
      and (result.estimate is none) == ((old pieces).size == 0)
      and (result.estimate else 0) == amount
      and (result.full_total is not none) == fills_gaps
      and if result.full_total is some(total) { total == (period.value else 0) + amount }
  }

  claim if fails EstimateTooLarge(error) {
    (error == :estimate(at) and not fits(amount))
      or (error == :full_total(at) and fills_gaps and not fits((period.value else 0) + amount))
  }

  gaps = gaps_in(runs, period.span)
  proof same_positions_make_same_runs(spans_of(pieces), gaps)
  sum = Int.of(pieces.sum(piece => i128(piece.amount))) else fail :estimate(at)
  estimate: Int? = if pieces.is_empty() { none } else { sum }

  var full_total: Int? = none
  if pieces.map(piece => piece.span) == gaps {
    full_total = (period.value else 0).checked_add(sum) else fail :full_total(at)
  }

  Accrual { span: period.span, gaps, pieces, estimate, full_total }
}
