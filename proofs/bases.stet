// Lemmas about bases.

part of recut

spec fn are_runs_of(runs: [Span], items: [Item<Int>]) -> Bool {
  are_apart(runs)
    and none_is_empty(items)
    and every position: Int { covers(runs, position) == is_covered(position, items) }
}

spec fn are_repeats_of(repeats: [Span], items: [Item<Int>]) -> Bool {
  are_apart(repeats)
    and every position: Int { covers(repeats, position) == is_overlapped(position, items) }
}

proof fn runs_cover_as_items_do(
  runs: [Span],
  items: [Item<Int>],
  start: Int,
  end: Int,
  weighting: Weighting,
  even: Weighting,
) {
  require are_runs_of(runs, items), Int.min_value() <= start <= end <= Int.max_value()
  require every span: Span { even.exact_weight(span) == max(span.end - span.start, 0) }
  decreases end - start

  spec basis = exact_basis(start, end, items, weighting)
  claim basis.covered_length == weight_covered(runs, Span(start, end), even)
  claim basis.covered_weight == weight_covered(runs, Span(start, end), weighting)

  if start < end {
    runs_cover_as_items_do(runs, items, start, end - 1, weighting, even)
    prove even.exact_weight(Span(end - 1, end)) == 1
  }
}

proof fn repeats_are_overlapped(
  repeats: [Span],
  items: [Item<Int>],
  start: Int,
  end: Int,
  even: Weighting,
) {
  require are_repeats_of(repeats, items), Int.min_value() <= start <= end <= Int.max_value()
  require every span: Span { even.exact_weight(span) == max(span.end - span.start, 0) }
  decreases end - start

  claim range_list(start, end).count(position => is_overlapped(position, items))
    == weight_covered(repeats, Span(start, end), even)

  if start < end { repeats_are_overlapped(repeats, items, start, end - 1, even) }
}

// A piece that weighs 0 has a share only if its whole item weighs 0.
proof fn weightless_piece_has_no_share(item: Item<Int>, span: Span, weighting: Weighting) {
  require item.span.start < item.span.end, span.start < span.end

  claim weighted_share(item, span.start, span.end, weighting)
    == if weighting.exact_weight(item.span) == 0 { 0 } else { exact_share(item, span, weighting) }

  if overlaps(item.span, span) {
    spec piece = Span(max(item.span.start, span.start), min(item.span.end, span.end))
    weights_add_up(weighting, item.span.start, piece.start, piece.end)
    weights_add_up(weighting, item.span.start, piece.end, item.span.end)
    shares_are_fair(item, piece, weighting)
    prove exact_share(item, piece, weighting) == exact_share(item, span, weighting)
  }
}

spec fn weightless_among(items: [Item<Int>], weighting: Weighting) -> [Item<Int>] {
  items.filter(item => weighting.exact_weight(item.span) == 0)
}

proof fn weightless_items_are_left_out(items: [Item<Int>], span: Span, weighting: Weighting) {
  require span.start < span.end, none_is_empty(items)

  claim items.sum(item => weighted_share(item, span.start, span.end, weighting))
    == total_in(items, span, weighting)
      - total_in(weightless_among(items, weighting), span, weighting)

  if items.last() is some(last) {
    weightless_items_are_left_out(items[..items.size - 1], span, weighting)
    weightless_piece_has_no_share(last, span, weighting)
  }
}

// The items that don't overlap a period add nothing to its pieces that have weight.
proof fn weighted_pieces_add_up(
  pieces: [Piece<Int>],
  items: [Item<Int>],
  count: Int,
  span: Span,
  weighting: Weighting,
) {
  require 0 <= count <= items.size, pieces.size == overlapping(items, count, span).size
  require every at, piece in pieces {
    piece.item == overlapping(items, count, span)[at]
      and is_piece_of(piece, items, span, weighting)
      and piece.value == exact_share(items[piece.item], piece.span, weighting)
  }

  claim pieces.sum(piece => if piece.weight == 0 { 0 } else { piece.value })
    == items[..count].sum(item => weighted_share(item, span.start, span.end, weighting))

  if count > 0 {
    earlier = if overlaps(items[count - 1].span, span) { pieces[..pieces.size - 1] } else { pieces }
    weighted_pieces_add_up(earlier, items, count - 1, span, weighting)
  }
}

// A sum of weights is 0 exactly when each of them is.
proof fn weight_is_0_everywhere(parts: [Span], start: Int, end: Int, weighting: Weighting) {
  require Int.min_value() <= start <= end <= Int.max_value()
  decreases end - start

  spec covered = weight_covered(parts, Span(start, end), weighting)
  spec whole = weighting.exact_weight(Span(start, end))
  claim covered >= 0
    and (covered == 0) == every position in start..end {
      if covers(parts, position) { weighting.weight_at(position) == 0 }
    }

  claim whole >= 0
    and (whole == 0) == every position in start..end { weighting.weight_at(position) == 0 }

  if start < end {
    weight_is_0_everywhere(parts, start, end - 1, weighting)
    weights_add_up(weighting, start, end - 1, end)
  }
}

proof fn pieces_weigh_0_together(period: Period<Int>, items: [Item<Int>], weighting: Weighting) {
  require period.span.start < period.span.end, is_period_of(period, items, period.span, weighting)

  claim (period.coverage.covered_weight == 0) == every piece in period.pieces { piece.weight == 0 }

  spec parts = period.pieces.map(piece => piece.span)
  weight_is_0_everywhere(parts, period.span.start, period.span.end, weighting)
  prove every at, piece in period.pieces {
    parts[at] == piece.span
      and (piece.weight == 0)
        == every position in piece.span.start..piece.span.end { weighting.weight_at(position) == 0 }
  } by {
    if piece.span.start <= piece.span.end {
      weight_is_0_everywhere(parts, piece.span.start, piece.span.end, weighting)
    }
  }
}

// The running estimate starts at 0, and only moves the way that its basis's total does.
proof fn estimate_moves_away(basis: ExactBasis, start: Int, end: Int, weighting: Weighting) {
  require Int.min_value() <= basis.end <= start <= end <= Int.max_value()
  require basis.covered_length > 0, basis.covered_weight >= 0

  spec first = basis.estimate_up_to(start, weighting)
  spec last = basis.estimate_up_to(end, weighting)
  claim if basis.total >= 0 { 0 <= first <= last }
  claim if basis.total <= 0 { last <= first <= 0 }

  if basis.covered_weight > 0 {
    weights_add_up(weighting, basis.end, start, end)
    weight_is_by_position(weighting, basis.end, end)
  }
}
