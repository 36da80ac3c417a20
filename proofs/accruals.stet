// Lemmas about estimates.

part of recut

spec fn Request.terms(self) -> Terms {
  Terms { items: @items, look_back: @look_back, reach: @reach, weighting: @weighting }
}

spec fn Request.is_valid(self) -> Bool {
  can_cut(@items, @boundaries) and @look_back >= 1 and @reach >= 1
}

// The span that the periods make together.
spec fn Request.periods(self) -> Span {
  last = @boundaries.last() else return Span(0, 0)
  Span(@boundaries[0], last)
}

// What `find_gaps` hands on to the later stages.
spec fn Request.has_gaps(self, gaps: Gaps) -> Bool {
  are_runs_of(gaps.covered.runs, @items)
    and are_repeats_of(gaps.covered.repeats, @items)
    and are_reached(gaps.reached, @periods(), @terms())
    and are_basis_spans_of(gaps.basis_spans, gaps.reached, @terms())
}

// What `estimate` hands on to `sum_up`.
spec fn Request.has_pieces(self, pieces: [List<EstimatedPiece>]) -> Bool {
  pieces.size == @boundaries.size - 1 and every at, own in pieces {
    are_pieces_of(own, Span(@boundaries[at], @boundaries[at + 1]), @terms())
  }
}

// Whether the span starts where a gap does, stays within it and its reach, and ends in the periods.
spec fn is_reached_part_of_gap(span: Span, runs: [Span], periods: Span, reach: Int) -> Bool {
  overlaps(span, periods)
    and span.end <= min(periods.end, span.start + reach)
    and covers(runs, span.start - 1)
    and every position in span.start..span.end { not covers(runs, position) }
}

// Whether the spans hold each position of the periods that's in a gap, and within reach of a run.
spec fn reaches_all(spans: [Span], runs: [Span], periods: Span, reach: Int) -> Bool {
  every position in periods.start..periods.end {
    every covered: Int {
      if covers(runs, covered) and covered < position <= covered + reach {
        covers(runs, position) or covers(spans, position)
      }
    }
  }
}

// Whether the basis, or the part of its gap that's before the periods, needs the position's weight.
spec fn is_needed_for(position: Int, basis: Span, items: [Item<Int>], boundaries: [Int]) -> Bool {
  needs_weight(position, items, [basis.start, basis.end])
    or (boundaries.size > 0 and basis.end <= position < boundaries[0])
}

spec fn are_bases_for(bases: [Basis], reached: [Span]) -> Bool {
  bases.size == reached.size and every at, basis in bases {
    basis.span.end == reached[at].start and basis.covered_length > 0 and basis.covered_weight >= 0
  }
}

spec fn is_part_of(
  piece: EstimatedPiece,
  period: Span,
  span: Span,
  basis: Basis,
  weighting: Weighting,
) -> Bool {
  overlaps(span, period)
    and piece.span.start == max(span.start, period.start)
    and piece.span.end == min(span.end, period.end)
    and piece.basis == basis
    and not basis.exact().is_blank()
    and has_right_amount(piece, weighting)
}

// Whether the pieces are the parts of the first so many reached spans that are in the period, but
// for those whose bases are blank.
spec fn is_cut_from(
  pieces: [EstimatedPiece],
  count: Int,
  period: Span,
  reached: [Span],
  bases: [Basis],
  weighting: Weighting,
) -> Bool {
  0 <= count <= reached.size
    and bases.size == reached.size
    and are_apart(spans_of(pieces))
    and (every at in 0..count {
      if overlaps(reached[at], period) and not bases[at].exact().is_blank() {
        any piece in pieces { is_part_of(piece, period, reached[at], bases[at], weighting) }
      }
    })
    and every piece in pieces {
      any at in 0..count { is_part_of(piece, period, reached[at], bases[at], weighting) }
    }
}

proof fn next_piece_is_cut(
  pieces: [EstimatedPiece],
  next: EstimatedPiece,
  at: Int,
  period: Span,
  reached: [Span],
  bases: [Basis],
  weighting: Weighting,
) {
  require is_cut_from(pieces, at, period, reached, bases, weighting)
  require are_apart(reached),
    at < reached.size,
    is_part_of(next, period, reached[at], bases[at], weighting)

  claim is_cut_from(pieces + [next], at + 1, period, reached, bases, weighting)

  prove spans_of(pieces + [next]) == spans_of(pieces) + [next.span]
}

// Whether the spans hold the periods' positions that are within reach, each from the start of its
// gap.
spec fn are_reached(reached: [Span], periods: Span, terms: Terms) -> Bool {
  opaque
  are_apart(reached)
    and (every position in periods.start..periods.end {
      covers(reached, position) == terms.is_reached(position)
    })
    and every span in reached {
      overlaps(span, periods)
        and is_covered(span.start - 1, terms.items)
        and every position in span.start..span.end {
          terms.is_reached(position) and latest_end(position, terms.items) == span.start
        }
    }
}

proof fn reached_matches_terms(reached: [Span], runs: [Span], periods: Span, terms: Terms) {
  require are_runs_of(runs, terms.items), are_apart(reached)
  require every span in reached { is_reached_part_of_gap(span, runs, periods, terms.reach) }
  require reaches_all(reached, runs, periods, terms.reach)

  claim are_reached(reached, periods, terms)
  claim reached.size == 0 or (runs.size > 0 and runs[0].start == first_covered(terms.items))

  prove every item in terms.items {
    covers(runs, item.span.start) and covers(runs, item.span.end - 1)
  }

  if runs.size > 0 { prove is_covered(runs[0].start, terms.items) }
}

spec fn are_basis_spans_of(basis_spans: [Span], reached: [Span], terms: Terms) -> Bool {
  basis_spans.size == reached.size and every at, span in basis_spans {
    span.start == max(reached[at].start - terms.look_back, first_covered(terms.items))
      and span.end == reached[at].start
  }
}

proof fn basis_spans_match_terms(
  basis_spans: [Span],
  reached: [Span],
  periods: Span,
  terms: Terms,
) {
  require terms.look_back >= 1
  require are_reached(reached, periods, terms), are_basis_spans_of(basis_spans, reached, terms)

  claim move_forward(basis_spans)
  claim if basis_spans.first() is some(first) {
    periods.start < periods.end
      and first.end < periods.end
      and not is_covered(first.end, terms.items)
  }

  // A basis total that's too large belongs to a position that's within reach.
  claim every span in basis_spans {
    position = max(span.end, periods.start)
    periods.has(position)
      and terms.is_reached(position)
      and terms.basis_at(position)
        == exact_basis(span.start, span.end, terms.items, terms.weighting)
  }
}

proof fn first_basis_needs_most(
  basis_spans: [Span],
  reached: [Span],
  boundaries: [Int],
  terms: Terms,
) {
  require boundaries.size > 0, terms.look_back >= 1, can_be_passed(terms.items, boundaries)

  spec periods = Span(boundaries[0], boundaries[boundaries.size - 1])

  require are_reached(reached, periods, terms), are_basis_spans_of(basis_spans, reached, terms)

  claim every position: Int {
    terms.needs_weight(position, boundaries)
      == (needs_weight(position, terms.items, boundaries)
        or (basis_spans.size > 0
          and is_needed_for(position, basis_spans[0], terms.items, boundaries)))
  }
}

// Whether each basis is that of all the positions of its reached span.
spec fn are_measured(bases: [Basis], reached: [Span], terms: Terms) -> Bool {
  bases.size == reached.size and every at, span in reached {
    every position in span.start..span.end { bases[at].exact() == terms.basis_at(position) }
  }
}

proof fn bases_are_covered(
  bases: [Basis],
  basis_spans: [Span],
  reached: [Span],
  periods: Span,
  terms: Terms,
) {
  require terms.look_back >= 1, bases.size == basis_spans.size
  require none_is_empty(terms.items)
  require are_reached(reached, periods, terms), are_basis_spans_of(basis_spans, reached, terms)
  require every at, span in basis_spans {
    bases[at].exact() == exact_basis(span.start, span.end, terms.items, terms.weighting)
  }

  claim are_bases_for(bases, reached) and are_measured(bases, reached, terms)

  prove every at in 0..bases.size {
    bases[at].covered_length > 0 and bases[at].covered_weight >= 0
  } by {
    basis_is_covered(reached[at].start, terms)
  }
}

// The basis of a position within reach ends with a covered position, so nothing is divided by 0.
proof fn basis_is_covered(position: Int, terms: Terms) {
  require terms.is_reached(position), terms.look_back >= 1
  require none_is_empty(terms.items)

  spec basis = terms.basis_at(position)
  claim Int.min_value() <= basis.start < basis.end <= position
  claim basis.covered_length > 0 and basis.covered_weight >= 0

  prove every each in basis.start..basis.end { terms.weighting.weight_at(each) >= 0 } by {
    weights_add_up(terms.weighting, each, each, each + 1)
  }
}

proof fn cut_gives_pieces(
  pieces: [EstimatedPiece],
  period: Span,
  reached: [Span],
  bases: [Basis],
  periods: Span,
  terms: Terms,
) {
  require periods.start <= period.start, period.end <= periods.end
  require are_reached(reached, periods, terms), are_measured(bases, reached, terms)
  require is_cut_from(pieces, reached.size, period, reached, bases, terms.weighting)

  claim are_pieces_of(pieces, period, terms)
}

proof fn pieces_sum_up(pieces: [EstimatedPiece], runs: [Span], span: Span, terms: Terms) {
  require span.start <= span.end, are_pieces_of(pieces, span, terms), are_runs_of(runs, terms.items)

  claim are_apart(spans_of(pieces))
  claim pieces.sum(piece => piece.amount) == terms.estimate_in(span)
  claim are_gaps_of(spans_of(pieces), runs, span) == terms.accounts_for(span)

  pieces_make_the_estimate(pieces, span, terms)
}

proof fn pieces_make_the_estimate(pieces: [EstimatedPiece], span: Span, terms: Terms) {
  require span.start <= span.end, are_pieces_of(pieces, span, terms)
  decreases pieces.size

  claim pieces.sum(piece => piece.amount) == terms.estimate_in(span)

  if pieces.last() is some(last) {
    earlier = pieces[..pieces.size - 1]
    prove spans_of(pieces)[pieces.size - 1] == last.span
    prove covers(spans_of(pieces), last.span.start) and covers(spans_of(pieces), last.span.end - 1)

    pieces_make_the_estimate(earlier, Span(span.start, last.span.start), terms)
    differences_add_up(last.basis.exact(), last.span.start, last.span.end, terms)
    estimates_add_up(span.start, last.span.end, span.end, terms)
  } else {
    estimates_add_up(span.start, span.start, span.end, terms)
  }
}

proof fn estimates_add_up(start: Int, middle: Int, end: Int, terms: Terms) {
  require Int.min_value() <= start <= middle <= end <= Int.max_value()
  decreases end - middle

  claim terms.estimate_in(Span(start, end))
    == terms.estimate_in(Span(start, middle)) + terms.estimate_in(Span(middle, end))
  claim if every position in middle..end { not terms.is_estimated(position) } {
    terms.estimate_in(Span(middle, end)) == 0
  }

  if middle < end { estimates_add_up(start, middle, end - 1, terms) }
}

proof fn differences_add_up(basis: ExactBasis, start: Int, end: Int, terms: Terms) {
  require Int.min_value() <= start <= end <= Int.max_value()
  require every position in start..end {
    terms.is_estimated(position) and terms.basis_at(position) == basis
  }

  decreases end - start

  claim terms.estimate_in(Span(start, end))
    == basis.estimate_up_to(end, terms.weighting) - basis.estimate_up_to(start, terms.weighting)

  if start < end { differences_add_up(basis, start, end - 1, terms) }
}

proof fn accrued_numbers_fit(periods: [Accrual], boundaries: [Int], terms: Terms) {
  require can_be_passed(terms.items, boundaries),
    can_cut(terms.items, boundaries),
    terms.look_back >= 1
  require periods.size == boundaries.size - 1
  require every at, period in periods {
    is_accrual_of(period, Span(boundaries[at], boundaries[at + 1]), terms)
  }

  claim terms.estimates_fit(boundaries)

  prove every position: Int {
    if is_in_periods(position, boundaries) and terms.is_estimated(position) {
      basis = terms.basis_at(position)
      fits(basis.total) and fits(basis.estimate_up_to(position + 1, terms.weighting))
    }
  } by {
    spec at = period_at(position, boundaries)
    position_fits(position, periods[at].pieces, periods[at].span, terms)
  }
}

// The index of the period that the position is in.
spec fn period_at(position: Int, boundaries: [Int]) -> Int {
  claim if is_in_periods(position, boundaries) {
    0 <= result < boundaries.size - 1 and boundaries[result] <= position < boundaries[result + 1]
  }

  if boundaries.size <= 2 or boundaries[boundaries.size - 2] <= position {
    return boundaries.size - 2
  }

  period_at(position, boundaries[..boundaries.size - 1])
}

proof fn position_fits(position: Int, pieces: [EstimatedPiece], span: Span, terms: Terms) {
  require span.start <= position < span.end,
    terms.is_estimated(position),
    are_pieces_of(pieces, span, terms)
  require terms.look_back >= 1, none_is_empty(terms.items)

  spec basis = terms.basis_at(position)
  claim fits(basis.total) and fits(basis.estimate_up_to(position + 1, terms.weighting))

  prove covers(spans_of(pieces), position)
  basis_is_covered(position, terms)
  if pieces.first_where(piece => piece.span.start <= position < piece.span.end) is some(piece) {
    estimate_moves_away(basis, position + 1, piece.span.end, terms.weighting)
  }
}

proof fn piece_is_harmless(at: Int, pieces: [EstimatedPiece], span: Span, terms: Terms) {
  require 0 <= at < pieces.size, are_pieces_of(pieces, span, terms)
  require terms.look_back >= 1, none_is_empty(terms.items)

  claim is_harmless(pieces[at], terms.items, terms.reach)

  piece = pieces[at]
  prove spans_of(pieces)[at] == piece.span

  prove terms.is_estimated(piece.span.end - 1)
    and piece.basis.exact() == terms.basis_at(piece.span.end - 1)
  basis_is_covered(piece.span.start, terms)
  estimate_moves_away(piece.basis.exact(), piece.span.start, piece.span.end, terms.weighting)
}

proof fn neighbors_are_estimated(
  periods: [Accrual],
  boundaries: [Int],
  from: Int,
  to: Int,
  terms: Terms,
) {
  require 0 <= from <= to <= periods.size, periods.size == boundaries.size - 1
  require can_be_passed(terms.items, boundaries), is_rising(boundaries)
  require every at, period in periods {
    is_accrual_of(period, Span(boundaries[at], boundaries[at + 1]), terms)
  }

  claim periods[from..to].sum(period => period.estimate else 0)
    == terms.estimate_in(Span(boundaries[from], boundaries[to]))
  claim (every at in from..to { periods[at].estimate is none })
    == every position in boundaries[from]..boundaries[to] { not terms.is_estimated(position) }

  if from < to {
    neighbors_are_estimated(periods, boundaries, from, to - 1, terms)
    estimates_add_up(boundaries[from], boundaries[to - 1], boundaries[to], terms)
    no_estimate_means_none_is_due(periods[to - 1], Span(boundaries[to - 1], boundaries[to]), terms)
  }
}

proof fn no_estimate_means_none_is_due(period: Accrual, span: Span, terms: Terms) {
  require is_accrual_of(period, span, terms)

  claim (period.estimate is none)
    == every position in span.start..span.end { not terms.is_estimated(position) }
}
