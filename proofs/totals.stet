// Lemmas about totals.

part of recut

// An item that doesn't overlap a period has no share in it, so the pieces hold its whole total.
proof fn pieces_add_up(
  pieces: [Piece<Int>],
  items: [Item<Int>],
  count: Int,
  span: Span,
  weighting: Weighting,
) {
  require 0 <= count <= items.size, span.start < span.end
  require every item in items { item.span.start < item.span.end }
  require pieces.size == overlapping(items, count, span).size
  require every at, piece in pieces {
    piece.item == overlapping(items, count, span)[at]
      and piece.value == exact_share(items[piece.item], span, weighting)
  }

  claim pieces.sum(piece => piece.value) == total_in(items[..count], span, weighting)

  if count > 0 {
    earlier = if overlaps(items[count - 1].span, span) { pieces[..pieces.size - 1] } else { pieces }
    pieces_add_up(earlier, items, count - 1, span, weighting)
  }
}

proof fn only_one_is_nearest(value: Int, part: Int, whole: Int, nearest: Int) {
  require part >= 0, whole > 0
  require if value >= 0 { -whole < 2 * (nearest * whole - value * part) <= whole }
  require if value < 0 { -whole <= 2 * (nearest * whole - value * part) < whole }
  claim nearest == rounded(value, part, whole)
}

proof fn neighbors_add_up(
  periods: [Period<Int>],
  items: [Item<Int>],
  boundaries: [Int],
  weighting: Weighting,
  from: Int,
  to: Int,
) {
  require 0 <= from <= to <= periods.size, periods.size == boundaries.size - 1
  require every at, period in periods {
    (period.value else 0) == total_in(items, Span(boundaries[at], boundaries[at + 1]), weighting)
  }

  claim periods[from..to].sum(period => period.value else 0)
    == total_in(items, Span(boundaries[from], boundaries[to]), weighting)

  if from < to {
    neighbors_add_up(periods, items, boundaries, weighting, from, to - 1)
  }
}

proof fn rounding_is_close(value: Int, part: Int, whole: Int) {
  require 0 <= part <= whole, whole > 0

  spec nearest = rounded(value, part, whole)
  claim if value >= 0 { -whole < 2 * (nearest * whole - value * part) <= whole }
  claim if value < 0 { -whole <= 2 * (nearest * whole - value * part) < whole }
  claim if part == 0 { nearest == 0 }
  claim if part == whole { nearest == value }
  claim min(value, 0) <= nearest <= max(value, 0)
}
