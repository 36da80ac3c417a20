// Lemmas about two weightings that agree wherever a call needs them.

part of recut

// Whether `filled` has each weight that `bare` has.
spec fn keeps_weights(filled: Weighting, bare: Weighting) -> Bool {
  every position in Int.min_value()..Int.max_value() {
    if bare.has_weight(position) {
      filled.has_weight(position) and filled.weight_at(position) == bare.weight_at(position)
    }
  }
}

spec fn agree_on(span: Span, a: Weighting, b: Weighting) -> Bool {
  every position in span.start..span.end { a.weight_at(position) == b.weight_at(position) }
}

proof fn weights_agree(start: Int, end: Int, a: Weighting, b: Weighting) {
  require fits(start), fits(end), agree_on(Span(start, end), a, b)
  decreases end - start

  claim a.exact_weight(Span(start, end)) == b.exact_weight(Span(start, end))

  if start < end { weights_agree(start, end - 1, a, b) }
}

// Two periods of the same span have the same coverage and pieces, apart from their values.
proof fn cuts_agree<Value: Owned>(
  first: Period<Value>,
  second: Period<Value>,
  items: [Item<Value>],
  a: Weighting,
  b: Weighting,
) {
  require is_period_of(first, items, first.span, a), is_period_of(second, items, first.span, b)
  require agree_on(first.span, a, b)

  claim first.coverage == second.coverage and first.pieces.size == second.pieces.size
  claim every at, piece in first.pieces {
    other = second.pieces[at]
    piece.item == other.item and piece.span == other.span and piece.weight == other.weight
  }

  prove every piece in first.pieces {
    a.exact_weight(piece.span) == b.exact_weight(piece.span)
  } by {
    weights_agree(piece.span.start, piece.span.end, a, b)
  }

  spec parts = first.pieces.map(piece => piece.span)
  prove parts == second.pieces.map(piece => piece.span)
  weights_agree(first.span.start, first.span.end, a, b)
}

// An item's weights only matter at a position that's strictly inside it.
proof fn amounts_agree(item: Item<Int>, position: Int, a: Weighting, b: Weighting) {
  require if item.span.start < position < item.span.end { agree_on(item.span, a, b) }

  claim rounded_before(item, position, a) == rounded_before(item, position, b)

  if item.span.start < position < item.span.end {
    weights_agree(item.span.start, item.span.end, a, b)
    weights_agree(item.span.start, position, a, b)
  }
}

proof fn running_totals_agree(
  items: [Item<Int>],
  boundaries: [Int],
  bare: Weighting,
  filled: Weighting,
) {
  require keeps_weights(filled, bare), weighs_totals(bare, items, boundaries)

  claim every boundary in boundaries {
    every item in items {
      rounded_before(item, boundary, bare) == rounded_before(item, boundary, filled)
    }
  }

  claim every boundary in boundaries {
    total_before(items, boundary, bare) == total_before(items, boundary, filled)
  }

  prove every boundary in boundaries {
    every item in items {
      rounded_before(item, boundary, bare) == rounded_before(item, boundary, filled)
    }
  } by {
    amounts_agree(item, boundary, bare, filled)
  }
}

proof fn period_totals_agree(
  first: Period<Int>,
  second: Period<Int>,
  items: [Item<Int>],
  a: Weighting,
  b: Weighting,
  step: Int,
) {
  require is_period_of(first, items, first.span, a), is_period_of(second, items, first.span, b)
  require has_stepped_total(first, items, a, step), has_stepped_total(second, items, b, step)
  require agree_on(first.span, a, b)
  require every item in items {
    rounded_before(item, first.span.start, a) == rounded_before(item, first.span.start, b)
      and rounded_before(item, first.span.end, a) == rounded_before(item, first.span.end, b)
  }

  claim identical(first, second)

  cuts_agree(first, second, items, a, b)
}

// The rules for choosing a label leave no choice.
proof fn winners_agree<Label: Owned + Key>(
  first: Label,
  second: Label,
  pieces: [Piece<Label>],
  period: Span,
  a: Weighting,
  b: Weighting,
) {
  require agree_on(period, a, b)
  require covers_most(first, pieces, period, a), wins_ties(first, pieces, period, a)
  require covers_most(second, pieces, period, b), wins_ties(second, pieces, period, b)

  claim first == second

  prove weight_with(first, pieces, period, a) == weight_with(first, pieces, period, b)
  prove weight_with(second, pieces, period, a) == weight_with(second, pieces, period, b)
}

proof fn totals_agree(
  items: [Item<Int>],
  boundaries: [Int],
  bare: Weighting,
  filled: Weighting,
  step: Int,
) {
  require can_be_passed(items, boundaries), keeps_weights(filled, bare), fits(step)

  claim if totals(items, boundaries, bare, step) returns answer {
    identical(totals(items, boundaries, filled, step), answer)
  }

  if totals(items, boundaries, bare, step) returns answer {
    running_totals_agree(items, boundaries, bare, filled)
    prove totals_fit(items, boundaries, filled) and steps_fit(items, boundaries, filled, step)
    if totals(items, boundaries, filled, step) returns other {
      prove every at in 0..answer.periods.size {
        identical(answer.periods[at], other.periods[at])
      } by {
        period_totals_agree(answer.periods[at], other.periods[at], items, bare, filled, step)
      }
    }
  }
}

proof fn averages_agree(items: [Item<F64>], boundaries: [Int], bare: Weighting, filled: Weighting) {
  require can_be_passed(items, boundaries), keeps_weights(filled, bare)

  claim if averages(items, boundaries, bare) returns _ {
    not (averages(items, boundaries, filled) fails)
  }

  claim if averages(items, boundaries, bare) returns answer
      and averages(items, boundaries, filled) returns other {
    identical(other, answer)
  }

  if averages(items, boundaries, bare) returns answer {
    prove weighs_periods(filled, boundaries)
    if averages(items, boundaries, filled) returns other {
      prove every at in 0..answer.size { identical(answer[at], other[at]) } by {
        cuts_agree(answer[at], other[at], items, bare, filled)
      }
    }
  }
}

proof fn labels_agree(items: [Item<Text>], boundaries: [Int], bare: Weighting, filled: Weighting) {
  require can_be_passed(items, boundaries), keeps_weights(filled, bare)

  claim if labels(items, boundaries, bare) returns answer {
    identical(labels(items, boundaries, filled), answer)
  }

  if labels(items, boundaries, bare) returns answer {
    if labels(items, boundaries, filled) returns other {
      prove every at in 0..answer.size { identical(answer[at], other[at]) } by {
        cuts_agree(answer[at], other[at], items, bare, filled)
        prove identical(answer[at].pieces, other[at].pieces)
        if answer[at].value is some(first) and other[at].value is some(second) {
          winners_agree(first, second, answer[at].pieces, answer[at].span, bare, filled)
        }
      }
    }
  }
}
