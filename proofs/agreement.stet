// Lemmas about two calls of `accruals` that agree on all that a period depends on.

part of recut

spec fn agree_at(position: Int, a: Terms, b: Terms) -> Bool {
  basis = a.basis_at(position)
  is_covered(position, a.items) == is_covered(position, b.items)
    and a.is_reached(position) == b.is_reached(position)
    and if a.is_reached(position) {
      basis == b.basis_at(position)
        and basis.estimate_up_to(position, a.weighting)
          == basis.estimate_up_to(position, b.weighting)
        and basis.estimate_up_to(position + 1, a.weighting)
          == basis.estimate_up_to(position + 1, b.weighting)
    }
}

proof fn estimates_agree(span: Span, a: Terms, b: Terms) {
  require every position in span.start..span.end { agree_at(position, a, b) }

  claim a.estimate_in(span) == b.estimate_in(span) and a.accounts_for(span) == b.accounts_for(span)

  prove every position in span.start..span.end {
    a.estimate_at(position) == b.estimate_at(position)
  }
}

// The rules for an accrual leave no choice.
proof fn accruals_agree(first: Accrual, second: Accrual, span: Span, a: Terms, b: Terms) {
  require is_accrual_of(first, span, a), is_accrual_of(second, span, b)
  require total_in(a.items, span, a.weighting) == total_in(b.items, span, b.weighting)
  require every position in span.start..span.end { agree_at(position, a, b) }

  claim identical(first, second)

  same_positions_make_same_runs(first.gaps, second.gaps)
  estimated_pieces_agree(first.pieces, second.pieces, span, a, b)
}

proof fn estimated_pieces_agree(
  first: [EstimatedPiece],
  second: [EstimatedPiece],
  span: Span,
  a: Terms,
  b: Terms,
) {
  require are_pieces_of(first, span, a), are_pieces_of(second, span, b)
  require every position in span.start..span.end { agree_at(position, a, b) }

  claim first == second

  same_positions_make_same_runs(spans_of(first), spans_of(second))
  prove spans_of(first) == spans_of(second)
  prove every at in 0..first.size { first[at] == second[at] } by {
    spec own = spans_of(first)[at]
    prove covers(spans_of(first), own.start) and covers(spans_of(first), own.end - 1)
  }
}

proof fn records_ignore_later_item(
  first: Period<Int>,
  second: Period<Int>,
  items: [Item<Int>],
  more: [Item<Int>],
  weighting: Weighting,
) {
  require first.span.start < first.span.end, adds_one_from(first.span.end, items, more)
  require is_period_of(first, items, first.span, weighting),
    has_right_total(first, items, weighting)
  require is_period_of(second, more, first.span, weighting),
    has_right_total(second, more, weighting)

  claim identical(first, second)

  same_items_overlap(items, more, items.size, first.span)
}

proof fn same_items_overlap(items: [Item<Int>], more: [Item<Int>], count: Int, span: Span) {
  require 0 <= count <= items.size <= more.size, more[..items.size] == items

  claim overlapping(more, count, span) == overlapping(items, count, span)

  if count > 0 { same_items_overlap(items, more, count - 1, span) }
}

proof fn position_ignores_later_item(position: Int, end: Int, terms: Terms, more: [Item<Int>]) {
  require position < end, adds_one_from(end, terms.items, more), terms.look_back >= 1
  require none_is_empty(more)

  claim agree_at(position, terms, Terms { ..terms, items: more })

  prove every each in Int.min_value()..end {
    is_covered(each, more) == is_covered(each, terms.items)
  }

  if terms.is_reached(position) {
    basis_is_covered(position, terms)
    spec basis = terms.basis_at(position)
    prove total_before(more, basis.start, terms.weighting)
      == total_before(terms.items, basis.start, terms.weighting)
    prove total_before(more, basis.end, terms.weighting)
      == total_before(terms.items, basis.end, terms.weighting)
    prove every each in basis.start..basis.end {
      is_overlapped(each, more) == is_overlapped(each, terms.items)
    }

    prove more.sum(item => weighted_share(item, basis.start, basis.end, terms.weighting))
      == terms.items.sum(item => weighted_share(item, basis.start, basis.end, terms.weighting))
    prove exact_basis(basis.start, basis.end, more, terms.weighting) == basis
  }
}

proof fn position_ignores_elsewhere(
  position: Int,
  boundaries: [Int],
  terms: Terms,
  filled: Weighting,
) {
  require can_be_passed(terms.items, boundaries),
    can_cut(terms.items, boundaries),
    terms.look_back >= 1
  require is_in_periods(position, boundaries),
    terms.has_weights(boundaries),
    keeps_weights(filled, terms.weighting)

  claim agree_at(position, terms, Terms { ..terms, weighting: filled })

  if terms.is_reached(position) {
    spec basis = terms.basis_at(position)
    spec ends = [basis.start, basis.end]
    prove every each: Int {
      if terms.rests_on(position, each) { terms.needs_weight(each, boundaries) }
    }

    running_totals_agree(terms.items, ends, terms.weighting, filled)
    prove every each in basis.start..position + 1 {
      terms.rests_on(position, each) and filled.weight_at(each) == terms.weighting.weight_at(each)
    }

    prove every item in terms.items {
      weighted_share(item, basis.start, basis.end, filled)
        == weighted_share(item, basis.start, basis.end, terms.weighting)
    } by {
      weights_agree(
        max(item.span.start, basis.start),
        min(item.span.end, basis.end),
        terms.weighting,
        filled,
      )
    }

    prove exact_basis(basis.start, basis.end, terms.items, filled) == basis
  }
}

proof fn needs_ignore_weighting(boundaries: [Int], terms: Terms, filled: Weighting) {
  require can_be_passed(terms.items, boundaries), can_cut(terms.items, boundaries)
  require terms.has_weights(boundaries), keeps_weights(filled, terms.weighting)

  spec other = Terms { ..terms, weighting: filled }
  claim other.has_weights(boundaries) and weighs_totals(terms.weighting, terms.items, boundaries)
}

proof fn records_agree(
  first: Totals,
  second: Totals,
  items: [Item<Int>],
  boundaries: [Int],
  bare: Weighting,
  filled: Weighting,
) {
  require can_be_passed(items, boundaries),
    keeps_weights(filled, bare),
    weighs_totals(bare, items, boundaries)
  require can_cut(items, boundaries)
  require are_totals_of(first, items, boundaries, bare),
    are_totals_of(second, items, boundaries, filled)

  claim identical(first, second)

  running_totals_agree(items, boundaries, bare, filled)
  prove every at in 0..first.periods.size { identical(first.periods[at], second.periods[at]) } by {
    period_totals_agree(first.periods[at], second.periods[at], items, bare, filled, 1)
  }
}

proof fn accruals_agree_elsewhere(
  items: [Item<Int>],
  boundaries: [Int],
  look_back: Int,
  reach: Int,
  bare: Weighting,
  filled: Weighting,
) {
  require can_be_passed(items, boundaries),
    fits(look_back),
    fits(reach),
    keeps_weights(filled, bare)

  claim if accruals(items, boundaries, look_back, reach, bare) returns answer {
    identical(accruals(items, boundaries, look_back, reach, filled), answer)
  }

  if accruals(items, boundaries, look_back, reach, bare) returns answer {
    spec a = Terms { items, look_back, reach, weighting: bare }
    spec b = Terms { ..a, weighting: filled }
    needs_ignore_weighting(boundaries, a, filled)
    running_totals_agree(items, boundaries, bare, filled)
    prove every position: Int {
      if is_in_periods(position, boundaries) { agree_at(position, a, b) }
    } by {
      position_ignores_elsewhere(position, boundaries, a, filled)
    }

    prove every at in 0..boundaries.size - 1 {
      span = Span(boundaries[at], boundaries[at + 1])
      a.estimate_in(span) == b.estimate_in(span) and a.accounts_for(span) == b.accounts_for(span)
    } by {
      estimates_agree(Span(boundaries[at], boundaries[at + 1]), a, b)
    }

    prove b.estimates_fit(boundaries)
    if accruals(items, boundaries, look_back, reach, filled) returns other {
      records_agree(answer.recorded, other.recorded, items, boundaries, bare, filled)
      prove every at in 0..answer.periods.size {
        identical(answer.periods[at], other.periods[at])
      } by {
        accruals_agree(
          answer.periods[at],
          other.periods[at],
          Span(boundaries[at], boundaries[at + 1]),
          a,
          b,
        )
      }
    }
  }
}
