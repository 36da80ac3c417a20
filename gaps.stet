// The first stages of `accruals`: finding the gaps to estimate, and checking that they have the
// weights that they need.

part of recut

// The two lists have an entry for each gap that has positions within reach in the periods.
data Gaps {
  covered: Merged,      // The items' spans, which the gaps lie between.
  reached: List<Span>,  // From the gap's start to the last of those positions.
  basis_spans: List<Span>,
}

fn Request.find_gaps(self) -> Gaps {
  proved require @is_valid()
  claim @has_gaps(result)

  covered = merged(@items.map(item => item.span))
  periods = span_of_periods(@boundaries)
  reached = spans_in_reach(covered.runs, periods, @reach)
  proof reached_matches_terms(reached, covered.runs, periods, @terms())
  basis_spans = reached.map(span => basis_span(span.start, covered.runs[0].start, @look_back))
  Gaps { covered, reached, basis_spans }
}

// Returns a span for each gap that has positions within reach in the periods. It runs from the
// gap's own start, which may come before the periods, to the last of those positions.
fn spans_in_reach(runs: [Span], periods: Span, reach: Int) -> List<Span> {
  proved require are_apart(runs), reach >= 1
  claim are_apart(result)
  claim every span in result { is_reached_part_of_gap(span, runs, periods, reach) }
  claim reaches_all(result, runs, periods, reach)

  earliest = runs.first() else return []
  gaps = gaps_in(runs, Span(earliest.start, periods.end))
  prove every gap in gaps {
    covers(gaps, gap.start)
      and covers(gaps, gap.end - 1)
      and earliest.start < gap.start
      and not covers(gaps, gap.start - 1)
      and covers(runs, gap.start - 1)
  }

  reached =
    gaps.map(gap => if gap.length() > reach { Span(gap.start, gap.start + reach) } else { gap })
  prove are_apart(reached)
  prove reaches_all(reached, runs, periods, reach)
  reached.filter(span => not span.intersection(periods).is_empty())
}

fn Request.check_weights(self, gaps: Gaps) fails MissingWeight {
  proved require @is_valid(), @has_gaps(gaps)
  spec terms = @terms()
  claim if succeeds {
    terms.has_weights(@boundaries) and weighs_totals(@weighting, @items, @boundaries)
  }

  claim if fails MissingWeight(error) { terms.is_first_missing(error.position, @boundaries) }

  // The first basis ends where a gap starts, before the last boundary.
  proof basis_spans_match_terms(gaps.basis_spans, gaps.reached, @periods(), terms)
  proof first_basis_needs_most(gaps.basis_spans, gaps.reached, @boundaries, terms)
  check_weights(@weighting, span_to_weigh_for_accruals(gaps.basis_spans, @items, @boundaries))
}

// Returns the positions that `accruals` needs weights for. They make one span, since each basis
// touches its gap, and each of those gaps is needed all the way into the periods. No later basis
// needs an earlier position than the first one does.
fn span_to_weigh_for_accruals(basis_spans: [Span], items: [Item<Int>], boundaries: [Int]) -> Span {
  proved require boundaries.size > 0, is_rising(boundaries)
  proved require if basis_spans.first() is some(first) {
    first.start < first.end < boundaries[boundaries.size - 1]
      and boundaries.size > 1
      and not is_covered(first.end, items)
  }

  claim every position: Int {
    result.has(position)
      == (needs_weight(position, items, boundaries)
        or (basis_spans.size > 0 and is_needed_for(position, basis_spans[0], items, boundaries)))
  }

  for_totals = span_to_weigh_for_totals(items, boundaries)
  first = basis_spans.first() else return for_totals
  for_basis = span_to_weigh_for_totals(items, [first.start, first.end])
  prove for_totals.has(boundaries[0]) and for_totals.has(boundaries[boundaries.size - 1] - 1)
  prove for_basis.has(first.end - 1) and not for_basis.has(first.end)
  Span(min(for_totals.start, for_basis.start), for_totals.end)
}
