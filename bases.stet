// A gap's basis: where it lies, what it holds, and the running estimate that follows from it.

part of recut

// The positions just before a gap, with the coverage that `totals` would give them as a period. The
// total is that of its pieces, leaving out those that weigh 0 unless they all do.
pub data Basis {
  span: Span,
  total: Int,
  covered_length: i128,
  covered_weight: i128,
  overlapped_length: i128,  // How many of its positions lie in two or more items.
}

// Returns the `look_back` positions before the gap, but none before the earliest item's start.
fn basis_span(gap_start: Int, earliest: Int, look_back: Int) -> Span {
  proved require look_back >= 1
  claim result.start == max(gap_start - look_back, earliest) and result.end == gap_start

  history = Span(earliest, gap_start)
  if history.length() > look_back { Span(gap_start - look_back, gap_start) } else { history }
}

// Returns the basis of each of the gaps.
fn Request.measure(self, gaps: Gaps) -> List<Basis> fails EstimateTooLarge {
  proved require @is_valid(), @has_gaps(gaps)
  spec terms = @terms()
  claim if succeeds {
    are_bases_for(result, gaps.reached) and are_measured(result, gaps.reached, terms)
  }

  claim if fails EstimateTooLarge(error) { terms.is_too_large(error, @boundaries) }

  proof basis_spans_match_terms(gaps.basis_spans, gaps.reached, @periods(), terms)
  bases = measure_bases(gaps.basis_spans, @items, gaps.covered, @weighting)
  proof bases_are_covered(bases, gaps.basis_spans, gaps.reached, @periods(), terms)
  bases
}

// Returns a Basis for each span, in the same order, or fails at the first whose total doesn't fit
// in an Int. `covered` is the items' spans, merged.
fn measure_bases(
  basis_spans: [Span],
  items: [Item<Int>],
  covered: Merged,
  weighting: Weighting,
) -> List<Basis> fails EstimateTooLarge {
  proved require are_runs_of(covered.runs, items), are_repeats_of(covered.repeats, items)
  proved require move_forward(basis_spans)
  claim if succeeds {
    result.size == basis_spans.size and every at, span in basis_spans {
      result[at].exact() == exact_basis(span.start, span.end, items, weighting)
    }
  }

  claim if fails EstimateTooLarge(error) {
    error is :basis_total(end) and any span in basis_spans {
      span.end == end and not fits(exact_basis(span.start, span.end, items, weighting).total)
    }
  }

  // A piece that weighs 0 has a share only if its whole item weighs 0.
  weightless = items.filter(item => weighting.weight_of(item.span) == 0)
  prove weightless == weightless_among(items, weighting)
  weightless_totals = sum_each_span(weightless, basis_spans, weighting)
  recorded_totals = sum_each_span(items, basis_spans, weighting)
  weights = weigh_each_span(basis_spans, covered.runs, weighting)

  // Where each position weighs 1, a weight is a length, so the same running sum gives both.
  even = Weighting.even()
  lengths = weigh_each_span(basis_spans, covered.runs, even)
  overlapped = weigh_each_span(basis_spans, covered.repeats, even)

  var bases = List<Basis>()
  for at, span in basis_spans {
    invariant bases.size == at and every done, basis in bases {
      basis.exact() == exact_basis(basis_spans[done].start, basis_spans[done].end, items, weighting)
    }

    proof runs_cover_as_items_do(covered.runs, items, span.start, span.end, weighting, even)
    proof repeats_are_overlapped(covered.repeats, items, span.start, span.end, even)
    proof weightless_items_are_left_out(items, span, weighting)
    left_out = if weights[at] == 0 { 0 } else { weightless_totals[at] }
    total = Int.of(recorded_totals[at] - left_out) else fail :basis_total(span.end)
    bases.push(Basis {
      span,
      total,
      covered_length: lengths[at],
      covered_weight: weights[at],
      overlapped_length: overlapped[at],
    })
  }

  bases
}

// Returns the estimate from the start of the basis's gap up to the position, or none if it doesn't
// fit in an Int.
fn Basis.running_estimate(self, position: Int, weighting: Weighting) -> Int? {
  proved require @span.end <= position, @covered_length > 0, @covered_weight >= 0
  spec exact = @exact().estimate_up_to(position, weighting)
  claim (result is not none) == fits(exact)
  claim if result is some(amount) { amount == exact }

  passed = Span(@span.end, position)
  proof weight_is_by_position(weighting, passed.start, passed.end)
  proof weights_add_up(weighting, passed.start, passed.start, passed.end)
  (part, whole) = if @covered_weight == 0 {
    (passed.length(), @covered_length)
  } else {
    (weighting.weight_of(passed), @covered_weight)
  }

  scaled(@total, part, whole)
}

// The claims are written in terms of these definitions.

// A Basis whose numbers have no limits.
pub spec data ExactBasis {
  start: Int,
  end: Int,
  total: Int,
  covered_length: Int,
  covered_weight: Int,
  overlapped_length: Int,
}

pub spec fn Basis.exact(self) -> ExactBasis {
  ExactBasis {
    start: @span.start,
    end: @span.end,
    total: @total,
    covered_length: @covered_length,
    covered_weight: @covered_weight,
    overlapped_length: @overlapped_length,
  }
}

pub spec fn ExactBasis.is_blank(self) -> Bool { @covered_weight == 0 and @total == 0 }

// The running estimate at a position of the basis's gap.
pub spec fn ExactBasis.estimate_up_to(self, position: Int, weighting: Weighting) -> Int {
  if @covered_weight == 0 { return rounded(@total, position - @end, @covered_length) }
  rounded(
    @total,
    range_list(@end, position).sum(each => weighting.weight_at(each)),
    @covered_weight,
  )
}

pub spec fn exact_basis(
  start: Int,
  end: Int,
  items: [Item<Int>],
  weighting: Weighting,
) -> ExactBasis {
  positions = range_list(start, end)
  covered_weight = positions.sum(position => if is_covered(position, items) {
    weighting.weight_at(position)
  } else {
    0
  })

  ExactBasis {
    start,
    end,
    total: if covered_weight == 0 {
      total_before(items, end, weighting) - total_before(items, start, weighting)
    } else {
      items.sum(item => weighted_share(item, start, end, weighting))
    },
    covered_length: positions.count(position => is_covered(position, items)),
    covered_weight,
    overlapped_length: positions.count(position => is_overlapped(position, items)),
  }
}

// The share of the item's piece from start to end, or 0 if that piece weighs 0.
spec fn weighted_share(item: Item<Int>, start: Int, end: Int, weighting: Weighting) -> Int {
  (from, to) = (max(item.span.start, start), min(item.span.end, end))
  if from >= to or weighting.exact_weight(Span(from, to)) == 0 { return 0 }
  exact_share(item, Span(from, to), weighting)
}
