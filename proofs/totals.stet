// Lemmas about totals.

part of recut

// An item that doesn't overlap a period has no share in it, so the pieces hold its whole total.
proof fn pieces_add_up(
  pieces: [Piece<Int>],
  items: [Item<Int>],
  count: Int,
  span: Span,
  weighting: Weighting,
) {
  require 0 <= count <= items.size, span.start < span.end
  require none_is_empty(items)
  require pieces.size == overlapping(items, count, span).size
  require every at, piece in pieces {
    piece.item == overlapping(items, count, span)[at]
      and piece.value == exact_share(items[piece.item], span, weighting)
  }

  claim pieces.sum(piece => piece.value) == total_in(items[..count], span, weighting)

  if count > 0 {
    earlier = if overlaps(items[count - 1].span, span) { pieces[..pieces.size - 1] } else { pieces }
    pieces_add_up(earlier, items, count - 1, span, weighting)
  }
}

proof fn neighbors_add_up(
  periods: [Period<Int>],
  items: [Item<Int>],
  boundaries: [Int],
  weighting: Weighting,
  step: Int,
  from: Int,
  to: Int,
) {
  require 0 <= from <= to <= periods.size, periods.size == boundaries.size - 1
  require can_be_passed(items, boundaries)
  require every at, period in periods {
    (period.value else 0)
      == stepped_in(items, Span(boundaries[at], boundaries[at + 1]), weighting, step)
  }

  claim periods[from..to].sum(period => period.value else 0)
    == stepped_in(items, Span(boundaries[from], boundaries[to]), weighting, step)

  if from < to {
    neighbors_add_up(periods, items, boundaries, weighting, step, from, to - 1)
  }
}

// An item has one piece in a period that it overlaps, and no share in any other.
proof fn item_has_its_share(
  pieces: [Piece<Int>],
  items: [Item<Int>],
  count: Int,
  span: Span,
  weighting: Weighting,
  index: Int,
) {
  require 0 <= count <= items.size, 0 <= index < items.size, span.start < span.end
  require items[index].span.start < items[index].span.end
  require pieces.size == overlapping(items, count, span).size
  require every at, piece in pieces {
    piece.item == overlapping(items, count, span)[at]
      and (piece.item != index or piece.value == exact_share(items[index], span, weighting))
  }

  claim amount_from(index, pieces)
    == if index < count { exact_share(items[index], span, weighting) } else { 0 }

  if count > 0 {
    earlier = if overlaps(items[count - 1].span, span) { pieces[..pieces.size - 1] } else { pieces }
    item_has_its_share(earlier, items, count - 1, span, weighting, index)
  }
}

proof fn neighbors_add_up_for_item(
  periods: [Period<Int>],
  items: [Item<Int>],
  boundaries: [Int],
  weighting: Weighting,
  from: Int,
  to: Int,
  index: Int,
) {
  require 0 <= from <= to <= periods.size, 0 <= index < items.size
  require can_be_passed(items, boundaries)
  require can_cut(items, boundaries), is_cut_of(periods, items, boundaries, weighting)
  require every period in periods { has_right_pieces(period, items, weighting) }

  claim periods[from..to].sum(period => amount_from(index, period.pieces))
    == exact_share(items[index], Span(boundaries[from], boundaries[to]), weighting)

  if from < to {
    neighbors_add_up_for_item(periods, items, boundaries, weighting, from, to - 1, index)
    last = periods[to - 1]
    item_has_its_share(last.pieces, items, items.size, last.span, weighting, index)
  }
}
