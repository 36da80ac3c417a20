// Lemmas that two periods, or parts of them, agree if all that they depend on does. The laws about
// `elsewhere` and about a later item rest on these.

part of recut

spec fn agree_on(span: Span, a: Weighting, b: Weighting) -> Bool {
  every position in span.start..span.end { a.weight_at(position) == b.weight_at(position) }
}

proof fn weights_agree(start: Int, end: Int, a: Weighting, b: Weighting) {
  require fits(start), fits(end), agree_on(Span(start, end), a, b)
  decreases end - start

  claim a.exact_weight(Span(start, end)) == b.exact_weight(Span(start, end))

  if start < end { weights_agree(start, end - 1, a, b) }
}

// Two periods of the same span have the same coverage and pieces, apart from their values.
proof fn cuts_agree<Value: Owned>(
  first: Period<Value>,
  second: Period<Value>,
  items: [Item<Value>],
  a: Weighting,
  b: Weighting,
) {
  require is_period_of(first, items, first.span, a), is_period_of(second, items, first.span, b)
  require agree_on(first.span, a, b)

  claim first.coverage == second.coverage and first.pieces.size == second.pieces.size
  claim every at, piece in first.pieces {
    other = second.pieces[at]
    piece.item == other.item and piece.span == other.span and piece.weight == other.weight
  }

  prove every piece in first.pieces {
    a.exact_weight(piece.span) == b.exact_weight(piece.span)
  } by {
    weights_agree(piece.span.start, piece.span.end, a, b)
  }

  spec parts = first.pieces.map(piece => piece.span)
  prove parts == second.pieces.map(piece => piece.span)
  weights_agree(first.span.start, first.span.end, a, b)
}

// An item's weights only matter at a position that's strictly inside it.
proof fn amounts_agree(item: Item<Int>, position: Int, a: Weighting, b: Weighting) {
  require if item.span.start < position < item.span.end { agree_on(item.span, a, b) }

  claim rounded_before(item, position, a) == rounded_before(item, position, b)

  if item.span.start < position < item.span.end {
    weights_agree(item.span.start, item.span.end, a, b)
    weights_agree(item.span.start, position, a, b)
  }
}

proof fn period_totals_agree(
  first: Period<Int>,
  second: Period<Int>,
  items: [Item<Int>],
  a: Weighting,
  b: Weighting,
  step: Int,
) {
  require is_period_of(first, items, first.span, a), is_period_of(second, items, first.span, b)
  require has_stepped_total(first, items, a, step), has_stepped_total(second, items, b, step)
  require agree_on(first.span, a, b)
  require every item in items {
    rounded_before(item, first.span.start, a) == rounded_before(item, first.span.start, b)
      and rounded_before(item, first.span.end, a) == rounded_before(item, first.span.end, b)
  }

  claim identical(first, second)

  cuts_agree(first, second, items, a, b)
}

// The rules for choosing a label leave no choice.
proof fn winners_agree<Label: Owned + Key>(
  first: Label,
  second: Label,
  pieces: [Piece<Label>],
  period: Span,
  a: Weighting,
  b: Weighting,
) {
  require agree_on(period, a, b)
  require covers_most(first, pieces, period, a), wins_ties(first, pieces, period, a)
  require covers_most(second, pieces, period, b), wins_ties(second, pieces, period, b)

  claim first == second

  prove weight_with(first, pieces, period, a) == weight_with(first, pieces, period, b)
  prove weight_with(second, pieces, period, a) == weight_with(second, pieces, period, b)
}

spec fn agree_at(position: Int, a: Terms, b: Terms) -> Bool {
  basis = a.basis_at(position)
  is_covered(position, a.items) == is_covered(position, b.items)
    and a.is_reached(position) == b.is_reached(position)
    and if a.is_reached(position) {
      basis == b.basis_at(position)
        and basis.estimate_up_to(position, a.weighting)
          == basis.estimate_up_to(position, b.weighting)
        and basis.estimate_up_to(position + 1, a.weighting)
          == basis.estimate_up_to(position + 1, b.weighting)
    }
}

proof fn estimates_agree(span: Span, a: Terms, b: Terms) {
  require every position in span.start..span.end { agree_at(position, a, b) }

  claim a.estimate_in(span) == b.estimate_in(span) and a.accounts_for(span) == b.accounts_for(span)

  prove every position in span.start..span.end {
    a.estimate_at(position) == b.estimate_at(position)
  }
}

// The rules for an accrual leave no choice.
proof fn period_accruals_agree(first: Accrual, second: Accrual, span: Span, a: Terms, b: Terms) {
  require is_accrual_of(first, span, a), is_accrual_of(second, span, b)
  require total_in(a.items, span, a.weighting) == total_in(b.items, span, b.weighting)
  require every position in span.start..span.end { agree_at(position, a, b) }

  claim identical(first, second)

  same_positions_make_same_runs(first.gaps, second.gaps)
  estimated_pieces_agree(first.pieces, second.pieces, span, a, b)
}

proof fn estimated_pieces_agree(
  first: [EstimatedPiece],
  second: [EstimatedPiece],
  span: Span,
  a: Terms,
  b: Terms,
) {
  require are_pieces_of(first, span, a), are_pieces_of(second, span, b)
  require every position in span.start..span.end { agree_at(position, a, b) }

  claim first == second

  same_positions_make_same_runs(spans_of(first), spans_of(second))
  prove spans_of(first) == spans_of(second)
  prove every at in 0..first.size { first[at] == second[at] } by {
    spec own = spans_of(first)[at]
    prove covers(spans_of(first), own.start) and covers(spans_of(first), own.end - 1)
  }
}
