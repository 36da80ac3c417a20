// Compares `accruals` with a slow model, which follows README.md and NOTES.md a position at a time.
// Its numbers are i128s. It calls `totals`, but must share none of the code that makes estimates.

import ./helpers { Account, Position, is_billed, is_in, most, positions, stretch }
import ./recut {
  Accrual, Accruals, Basis, EstimateTooLarge, EstimatedPiece, Item, MissingWeight, Period, Span,
  Weighting, accruals, totals,
}

data ModelPiece { span: Span, basis: Span }

fn Account.model_reached(self, period: Span) -> List<ModelPiece> {
  items = @items()
  var pieces = List<ModelPiece>()
  for position in positions(period) {
    billed = positions(Span(-12, position + 1)).filter(at => is_billed(at, items))
    gap_start = (billed.last() else continue) + 1
    if not is_in(position, Span(gap_start, gap_start + @reach)) { continue }
    if edit pieces.last() is some(piece) and piece.basis.end == gap_start {
      piece.span.end += 1
    } else {
      basis = Span(max(gap_start - @look_back, billed[0]), gap_start)
      pieces.push(ModelPiece { span: Span(position, position + 1), basis })
    }
  }

  pieces
}

fn Account.model_pieces(self, items: [Item<Int>], period: Span) -> List<ModelPiece> {
  @model_reached(period).filter(piece => {
    covered = positions(piece.basis).filter(at => is_billed(at, items))
    @scene.weigh(covered) != 0 or @model_total(items, piece.basis) != 0
  })
}

// Each item is passed by itself, so that the sum can be too large for an Int.
fn Account.model_total(self, items: [Item<Int>], span: Span) -> i128 {
  weighting = @scene.weighting()
  pieces =
    items.flat_map(bill => totals([bill], [span.start, span.end], weighting).periods[0].pieces)
  all_weigh_0 = pieces.all(piece => piece.weight == 0)
  pieces.filter(piece => piece.weight > 0 or all_weigh_0).sum(piece => i128(piece.value))
}

fn Account.model_running(self, items: [Item<Int>], basis: Span, position: Int) -> i128 {
  covered = positions(basis).filter(at => is_billed(at, items))
  passed = positions(Span(basis.end, position))
  (part, whole) = if @scene.weigh(covered) == 0 {
    (passed.size, covered.size)
  } else {
    (@scene.weigh(passed), @scene.weigh(covered))
  }

  exact = @model_total(items, basis) * part
  exact / whole + if 2 * (exact % whole).abs() >= whole { exact.sign() } else { 0 }
}

// Fails with the first number that's too large, in the order that NOTES.md gives.
fn Account.model(self, items: [Item<Int>]) -> Accruals {
  recorded = totals(items, @scene.boundaries(), @scene.weighting())
  all = recorded.periods.flat_map(period => @model_pieces(items, period.span))
  if all.first_where(piece => Int.of(@model_total(items, piece.basis)) is none) is some(piece) {
    fail EstimateTooLarge.basis_total(piece.basis.end)
  }

  for piece in all {
    if Int.of(@model_running(items, piece.basis, piece.span.end)) is none {
      fail EstimateTooLarge.running_estimate(piece.span.end)
    }
  }

  periods =
    List.filled_by(recorded.periods.size, at => @model_period(items, at, recorded.periods[at]))
  Accruals { recorded, periods }
}

fn Account.model_period(self, items: [Item<Int>], index: Int, period: Period<Int>) -> Accrual {
  pieces = @model_pieces(items, period.span).map(piece => {
    covered = positions(piece.basis).filter(at => is_billed(at, items))
    basis = Basis {
      span: piece.basis,
      total: Int(@model_total(items, piece.basis)),
      covered_length: covered.size,
      covered_weight: @scene.weigh(covered),
      overlapped_length: covered.count(at => items.count(bill => is_in(at, bill.span)) >= 2),
    }

    amount = @model_running(items, piece.basis, piece.span.end)
      - @model_running(items, piece.basis, piece.span.start)
    EstimatedPiece { span: piece.span, amount: Int(amount), basis }
  })

  unbilled = positions(period.span).filter(at => not is_billed(at, items))
  starts = unbilled.filter(at => not unbilled.has(at - 1))
  lasts = unbilled.filter(at => not unbilled.has(at + 1))
  gaps = List.filled_by(starts.size, at => Span(starts[at], lasts[at] + 1))

  sum = pieces.sum(piece => i128(piece.amount))
  var accrual = Accrual { span: period.span, gaps, pieces, estimate: none, full_total: none }
  if not pieces.is_empty() {
    accrual.estimate = Int.of(sum) else fail EstimateTooLarge.estimate(index)
  }

  if unbilled.all(at => pieces.any(piece => is_in(at, piece.span))) {
    accrual.full_total =
      Int.of(sum + (period.value else 0)) else fail EstimateTooLarge.full_total(index)
  }

  accrual
}

test "a call gives what the model does, or names the same number as too large" (drawn: Account) {
  account = each(drawn, drawn.often_closed())
  (items, cuts) = (account.items(scale: each(1, most / 128)), account.scene.boundaries())
  expected = account.model(items) catch wanted {
    _ = account.accrue(items, cuts) catch error {
      expect "{error}" == "{wanted}"
      return
    }

    panic("the call should have failed, since {wanted}")
  }

  expect account.accrue(items, cuts) == expected
}

// The positions that `totals` needs weights for.
fn weighed_by_totals(items: [Item<Int>], cuts: [Int]) -> List<Int> {
  cut_bills = items.filter(bill => cuts.any(cut => bill.span.start < cut < bill.span.end))
  positions(Span(cuts[0], cuts[cuts.size - 1])) + cut_bills.flat_map(bill => positions(bill.span))
}

test "accruals names the lowest weight that's missing, or else `elsewhere` changes nothing" (
  account: Account,
  holes: List<Position>,
) {
  // Boundaries that come late leave room for gaps and bases before the periods.
  (items, shift) = (account.items(), each(0, 9, 18))
  cuts = account.scene.boundaries().map(cut => cut + shift)
  var needed = weighed_by_totals(items, cuts)
  for at in 1..cuts.size {
    for piece in account.model_reached(Span(cuts[at - 1], cuts[at])) {
      needed += positions(Span(piece.basis.end, piece.span.end))
      needed += weighed_by_totals(items, [piece.basis.start, piece.basis.end])
    }
  }

  stretches = positions(Span(-12, 30)).map(at => stretch(at, at + 1, account.scene.weigh([at])))
  just_needed = stretches.filter(each => needed.has(each.span.start))
  (look_back, reach) = (account.look_back, account.reach)
  expect accruals(items, cuts, look_back, reach, Weighting(just_needed))
    == accruals(items, cuts, look_back, reach, Weighting(just_needed, elsewhere: 7))

  if needed.filter(at => holes.any(hole => hole == at)).min() is some(lowest) {
    with_holes = stretches.filter(each => not holes.any(hole => hole == each.span.start))
    expect accruals(items, cuts, look_back, reach, Weighting(with_holes)) fails MissingWeight(error)
      and error.position == lowest
  }
}
