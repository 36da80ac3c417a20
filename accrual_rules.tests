// The rules that `accruals` must always keep, tried on generated accounts.

import ./helpers { Account, Length, Position, is_billed, is_in, item, positions }
import ./recut { Accruals, EstimatedPiece, Item, Span, totals }

test "estimates never mix with records" (account: Account) {
  (items, cuts) = (account.items(), account.scene.boundaries())
  accrued = account.accrue(items, cuts)
  expect accrued.recorded == totals(items, cuts, account.scene.weighting())
  for piece in accrued.periods.flat_map(period => period.pieces) {
    expect not positions(piece.span).any(position => is_billed(position, items))
  }
}

test "no estimate rests on a basis with neither weight nor total" (drawn: Account) {
  account = drawn.often_closed()
  for period in account.accrue(account.items(), account.scene.boundaries()).periods {
    expect period.pieces.all(piece => piece.basis.covered_weight > 0 or piece.basis.total != 0)
  }
}

test "what's billed for days of weight 0 changes no estimate whose basis has weight" (
  account: Account,
  other_value: i8,
) {
  (items, cuts) = (account.items(), account.scene.boundaries())
  repriced = items.map(bill => {
    if account.scene.weigh(positions(bill.span)) > 0 { return bill }
    Item { ..bill, value: Int(other_value) }
  })

  expect weighted_pieces(account.accrue(repriced, cuts))
    == weighted_pieces(account.accrue(items, cuts))
}

fn weighted_pieces(accrued: Accruals) -> List<EstimatedPiece> {
  accrued.periods.flat_map(period => period.pieces).filter(piece => piece.basis.covered_weight > 0)
}

test "estimated days add up to any coarser periods" (account: Account) {
  days = account.accrue(account.items(), positions(Span(-12, 13))).periods
  for period in account.accrue(account.items(), account.scene.boundaries()).periods {
    own = days.filter(day => is_in(day.span.start, period.span))
    (estimated, full) = (own.filter_map(day => day.estimate), own.filter_map(day => day.full_total))
    expect period.estimate == if estimated.is_empty() { none } else { some(estimated.sum()) }
    expect period.full_total == if full.size < own.size { none } else { some(full.sum()) }
  }
}

test "an item changes nothing in the periods that end by its start" (
  account: Account,
  start: Position,
  length: Length,
  value: i8,
) {
  (items, cuts) = (account.items(), account.scene.boundaries())
  without = account.accrue(items, cuts)
  added = account.accrue(items + [item(start, start + length, Int(value))], cuts)
  for at, period in without.periods {
    if period.span.end > start { break }
    expect added.periods[at] == period
      and added.recorded.periods[at] == without.recorded.periods[at]
  }
}
