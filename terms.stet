// The definitions that the claims of `accruals` are written in. They go a position at a time,
// unlike the code that they check.

part of recut

// All that an estimate depends on. The boundaries aren't among it.
pub spec data Terms { items: [Item<Int>], look_back: Int, reach: Int, weighting: Weighting }

// Whether the position is in a gap, and within reach of an item's end.
pub spec fn Terms.is_reached(self, position: Int) -> Bool {
  not is_covered(position, @items)
    and any item in @items { item.span.end <= position < item.span.end + @reach }
}

pub spec fn Terms.is_estimated(self, position: Int) -> Bool {
  @is_reached(position) and not @basis_at(position).is_blank()
}

// Whether each position of the span is covered or estimated.
pub spec fn Terms.accounts_for(self, span: Span) -> Bool {
  every position in span.start..span.end { is_covered(position, @items) or @is_estimated(position) }
}

// The basis of the gap that the position is in.
pub spec fn Terms.basis_at(self, position: Int) -> ExactBasis {
  end = latest_end(position, @items)
  exact_basis(max(end - @look_back, first_covered(@items)), end, @items, @weighting)
}

pub spec fn Terms.estimate_at(self, position: Int) -> Int {
  if not @is_estimated(position) { return 0 }
  basis = @basis_at(position)
  basis.estimate_up_to(position + 1, @weighting) - basis.estimate_up_to(position, @weighting)
}

pub spec fn Terms.estimate_in(self, span: Span) -> Int {
  range_list(span.start, span.end).sum(position => @estimate_at(position))
}

pub spec fn Terms.full_total_in(self, span: Span) -> Int {
  total_in(@items, span, @weighting) + @estimate_in(span)
}

pub spec fn first_covered(items: [Item<Int>]) -> Int {
  claim every item in items { result <= item.span.start }
  claim items.size == 0 or any item in items { result == item.span.start }

  last = items.last() else return Int.max_value()
  min(first_covered(items[..items.size - 1]), last.span.start)
}

// The latest end of an item that's over by the position. In a gap, that's where the gap starts.
pub spec fn latest_end(position: Int, items: [Item<Int>]) -> Int {
  claim every item in items { item.span.end <= result or item.span.end > position }
  claim result == Int.min_value()
    or any item in items { result == item.span.end and result <= position }

  last = items.last() else return Int.min_value()
  earlier = latest_end(position, items[..items.size - 1])
  if last.span.end <= position { max(earlier, last.span.end) } else { earlier }
}

pub spec fn has_right_amount(piece: EstimatedPiece, weighting: Weighting) -> Bool {
  last = piece.basis.exact().estimate_up_to(piece.span.end, weighting)
  fits(last)
    and piece.amount == last - piece.basis.exact().estimate_up_to(piece.span.start, weighting)
}

pub spec fn spans_of(pieces: [EstimatedPiece]) -> [Span] { pieces.map(piece => piece.span) }

// Whether the pieces are the longest runs of the span's estimated positions, in order, each with
// its gap's basis and the right amount.
pub spec fn are_pieces_of(pieces: [EstimatedPiece], span: Span, terms: Terms) -> Bool {
  opaque
  are_apart(spans_of(pieces))
    and (every position: Int {
      covers(spans_of(pieces), position) == (span.has(position) and terms.is_estimated(position))
    })
    and every piece in pieces {
      has_right_amount(piece, terms.weighting)
        and every position in piece.span.start..piece.span.end {
          piece.basis.exact() == terms.basis_at(position)
        }
    }
}

pub spec fn is_accrual_of(accrual: Accrual, span: Span, terms: Terms) -> Bool {
  opaque
  accrual.span == span
    and are_apart(accrual.gaps)
    and (every position: Int {
      covers(accrual.gaps, position)
        == (span.has(position) and not is_covered(position, terms.items))
    })
    and are_pieces_of(accrual.pieces, span, terms)
    and (accrual.estimate is none) == (accrual.pieces.size == 0)
    and (accrual.estimate else 0) == accrual.pieces.sum(piece => piece.amount)
    and (accrual.estimate else 0) == terms.estimate_in(span)
    and (accrual.full_total is not none) == terms.accounts_for(span)
    and if accrual.full_total is some(total) { total == terms.full_total_in(span) }
}

// Whether `totals` needs the position's weight, or the estimate of a position in the periods does.
// That includes one that isn't made because its basis is blank.
pub spec fn Terms.needs_weight(self, position: Int, boundaries: [Int]) -> Bool {
  opaque
  needs_weight(position, @items, boundaries) or any estimated: Int {
    is_in_periods(estimated, boundaries)
      and @is_reached(estimated)
      and @rests_on(estimated, position)
  }
}

// Whether the estimate of one position needs the weight of another.
pub spec fn Terms.rests_on(self, estimated: Int, position: Int) -> Bool {
  basis = @basis_at(estimated)
  basis.end <= position <= estimated or needs_weight(position, @items, [basis.start, basis.end])
}

pub spec fn Terms.has_weights(self, boundaries: [Int]) -> Bool {
  every position: Int {
    if @needs_weight(position, boundaries) { @weighting.has_weight(position) }
  }
}

// Whether this is the lowest position that needs a weight and has none.
pub spec fn Terms.is_first_missing(self, position: Int, boundaries: [Int]) -> Bool {
  @needs_weight(position, boundaries)
    and not @weighting.has_weight(position)
    and every earlier: Int {
      if earlier < position and @needs_weight(earlier, boundaries) {
        @weighting.has_weight(earlier)
      }
    }
}

// A running estimate only moves away from 0, so it fits at a piece's end exactly if it does all
// along the piece.
pub spec fn Terms.estimates_fit(self, boundaries: [Int]) -> Bool {
  (every position: Int {
    if is_in_periods(position, boundaries) and @is_estimated(position) {
      basis = @basis_at(position)
      fits(basis.total) and fits(basis.estimate_up_to(position + 1, @weighting))
    }
  })
    and every at in 0..boundaries.size - 1 {
      span = Span(boundaries[at], boundaries[at + 1])
      fits(@estimate_in(span)) and if @accounts_for(span) { fits(@full_total_in(span)) }
    }
}

// Whether the number that the error names is needed, and really doesn't fit.
pub spec fn Terms.is_too_large(self, error: EstimateTooLarge, boundaries: [Int]) -> Bool {
  match error {
    :basis_total(start) => any position: Int {
      is_in_periods(position, boundaries)
        and @is_estimated(position)
        and @basis_at(position).end == start
        and not fits(@basis_at(position).total)
    }
    :running_estimate(end) => is_in_periods(end - 1, boundaries)
      and @is_estimated(end - 1)
      and not fits(@basis_at(end - 1).estimate_up_to(end, @weighting))
    :estimate(at) => 0 <= at < boundaries.size - 1
      and not fits(@estimate_in(Span(boundaries[at], boundaries[at + 1])))
    :full_total(at) => 0 <= at < boundaries.size - 1
      and @accounts_for(Span(boundaries[at], boundaries[at + 1]))
      and not fits(@full_total_in(Span(boundaries[at], boundaries[at + 1])))
  }
}
