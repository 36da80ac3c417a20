import ./helpers {
  Length, Position, Scene, SmallWeight, is_in, item, least, most, positions, stretch,
}

// Each period's recorded value, estimate and full total.
fn figures(accrued: Accruals) -> List<(Int?, Int?, Int?)> {
  List.filled_by(accrued.periods.size, at => {
    period = accrued.periods[at]
    (accrued.recorded.periods[at].value, period.estimate, period.full_total)
  })
}

fn estimates(accrued: Accruals) -> List<Int?> { accrued.periods.map(period => period.estimate) }

// Each piece's span and amount, and its basis's span, total and covered weight.
fn working(period: Accrual) -> List<(Span, Int, Span, Int, i128)> {
  period.pieces.map(piece => {
    (piece.span, piece.amount, piece.basis.span, piece.basis.total, piece.basis.covered_weight)
  })
}

test "the rest of a month is estimated from the last bill, as far as the reach" {
  (bills, cuts) = ([item(-15, 15, 9000)], [0, 30, 60, 90])
  accrued = accruals(bills, cuts, look_back: 30, reach: 45)
  expect accrued.recorded.before == 4500 and accrued.recorded.after == 0
  expect figures(accrued) == [(4500, 4500, 9000), (none, 9000, 9000), (none, none, none)]
  expect accrued.periods[0].gaps == [Span(15, 30)] and accrued.periods[2].gaps == [Span(60, 90)]
  expect working(accrued.periods[0]) == [(Span(15, 30), 4500, Span(-15, 15), 9000, 30)]

  second = accruals(bills, cuts, look_back: 30, reach: 20).periods[1]
  expect second.gaps == [Span(30, 60)] and second.full_total is none
  expect working(second) == [(Span(30, 35), 1500, Span(-15, 15), 9000, 30)]
}

test "each gap has its own basis, in which earlier gaps count for nothing" {
  (bills, cuts) = ([item(30, 40, 1000), item(10, 20, 3000)], [0, 25, 50])
  accrued = accruals(bills, cuts, look_back: 90, reach: 90)
  expect figures(accrued) == [(3000, 1500, none), (1000, 3500, 4500)]
  expect accrued.periods[0].gaps == [Span(0, 10), Span(20, 25)]
  expect working(accrued.periods[0]) == [(Span(20, 25), 1500, Span(10, 20), 3000, 10)]
  expect working(accrued.periods[1])
    == [(Span(25, 30), 1500, Span(10, 20), 3000, 10), (Span(40, 50), 2000, Span(10, 40), 4000, 20)]

  second = accruals(bills, cuts, look_back: 25, reach: 90).periods[1]
  expect working(second)[1] == (Span(40, 50), 1667, Span(15, 40), 2500, 15)
  expect second.full_total == 4167
}

test "it's the running estimate that's rounded, with halves going away from 0" {
  expect estimates(accruals([item(0, 3, 100)], [3, 4, 5, 6], 9, 9)) == [33, 34, 33]
  expect estimates(accruals([item(0, 3, 100)], [4, 6], 9, 9)) == [67]
  expect estimates(accruals([item(0, 2, -1)], [2, 3, 4, 5], 9, 9)) == [-1, 0, -1]
}

test "an estimate goes by weight, or by length if its basis weighs nothing" {
  (in_bill, in_gap, estimate, full_total) =
    each((10, 15, 15300, 23700), (10, 0, 0, 8400), (0, 15, 10200, 18600))
  weighting = Weighting([stretch(-17, 14, in_bill), stretch(14, 31, in_gap)])
  accrued = accruals([item(-17, 14, 18600)], [0, 31], 31, 31, weighting)
  expect figures(accrued) == [(8400, estimate, full_total)]
  expect accrued.periods[0].pieces[0].basis.covered_weight == in_bill * 31
}

test "a basis's total leaves out the pieces that weigh 0, unless they all do" {
  (bills, cuts) = ([item(0, 29, 2900), item(29, 30, 100)], [30, 60])
  one_open_day = Weighting([stretch(0, 29, 0)], elsewhere: 1)
  accrued = accruals(bills, cuts, 30, 30, one_open_day)
  expect working(accrued.periods[0]) == [(Span(30, 60), 3000, Span(0, 30), 100, 1)]
  expect accrued.periods[0].pieces[0].basis.covered_length == 30
  expect accrued.periods[0].full_total == 3000 and accrued.recorded.before == 3000

  closed = accruals(bills, cuts, 30, 30, Weighting([stretch(0, 30, 0)], elsewhere: 1)).periods[0]
  expect closed.pieces[0].basis.total == 3000 and closed.full_total == 3000

  // All of a single bill falls on its one day that has weight.
  expect accruals([item(0, 30, 3000)], cuts, 30, 30, one_open_day).periods[0].full_total == 90000
}

test "a piece that weighs 0 is left out where the basis cuts it and others overlap it" {
  bills = [item(0, 20, 2000), item(15, 25, 500), item(20, 30, 300)]
  accrued = accruals(bills, [30, 40, 60], 20, 30, Weighting([stretch(0, 20, 0)], elsewhere: 1))
  expect working(accrued.periods[0]) == [(Span(30, 40), 800, Span(10, 30), 800, 10)]
  expect accrued.periods[0].pieces[0].basis.covered_length == 20
  expect accrued.periods[0].pieces[0].basis.overlapped_length == 10
  expect estimates(accrued) == [800, 1600]
}

test "it's the total that the basis shows that must fit in an Int" {
  (cuts, weighting) = ([0, 1, 2, 3, 4], Weighting([stretch(0, 1, 0)], elsewhere: 1))
  expect estimates(accruals([item(0, 1, most), item(1, 3, 10)], cuts, 3, 1, weighting))[3] == 5

  bills = [item(0, 1, -most), item(1, 2, most), item(2, 3, most)]
  expect accruals(bills, cuts, 3, 1, weighting) fails EstimateTooLarge.basis_total(3)
}

test "a gap isn't estimated from a basis with neither weight nor total" {
  (bills, weighting) = ([item(0, 30, 2300)], Weighting([stretch(23, 30, 0)], elsewhere: 1))
  expect accruals(bills, [30, 60], 7, 30, weighting).periods == [
    Accrual {
      span: Span(30, 60),
      gaps: [Span(30, 60)],
      pieces: [],
      estimate: none,
      full_total: none,
    },
  ]

  partly_billed = accruals(bills, [0, 45], 7, 30, weighting)
  expect figures(partly_billed) == [(2300, none, none)]
  expect partly_billed.periods[0].gaps == [Span(30, 45)]

  // The gaps on either side of such a one are still estimated.
  between = accruals([item(-10, -5, 50), item(35, 40, 100)] + bills, [-10, 45], 7, 30, weighting)
  expect between.periods[0].pieces.map(piece => piece.span) == [Span(-5, 0), Span(40, 45)]
  expect figures(between) == [(2450, 150, none)]
}

test "a basis with either weight or a total still gives an estimate" {
  weighting = Weighting([stretch(23, 30, 0)], elsewhere: 1)
  expect figures(accruals([item(0, 30, 2300)], [30, 60], 8, 30, weighting)) == [(none, 3000, 3000)]
  expect figures(accruals([item(23, 30, 70)], [30, 60], 7, 30, weighting)) == [(none, 300, 300)]
  expect figures(accruals([item(0, 30, 0)], [30, 60], 7, 30)) == [(none, 0, 0)]
}

test "a refund over days of weight 0 stops an estimate only if it cancels the whole bill" {
  (bill, closed) = (item(0, 30, 3000), Weighting([stretch(0, 30, 0)], elsewhere: 1))
  canceled = accruals([bill, item(0, 30, -3000)], [30, 60], 30, 30, closed)
  expect figures(canceled) == [(none, none, none)] and canceled.periods[0].gaps == [Span(30, 60)]

  reduced = accruals([bill, item(0, 30, -2400)], [30, 60], 30, 30, closed)
  expect figures(reduced) == [(none, 600, 600)]
  expect working(reduced.periods[0]) == [(Span(30, 60), 600, Span(0, 30), 600, 0)]
  expect reduced.periods[0].pieces[0].basis.overlapped_length == 30
}

test "a basis whose only day with weight was free gives an estimate of 0" {
  bills = [item(0, 29, 2900), item(29, 30, 0)]
  accrued = accruals(bills, [30, 60], 30, 30, Weighting([stretch(0, 29, 0)], elsewhere: 1))
  expect working(accrued.periods[0]) == [(Span(30, 60), 0, Span(0, 30), 0, 1)]
  expect figures(accrued) == [(none, 0, 0)] and accrued.recorded.before == 2900
}

test "a gap that its basis says nothing about still needs its weights" {
  weighting = Weighting([stretch(0, 23, 1), stretch(23, 30, 0), stretch(40, 60, 1)])
  expect accruals([item(0, 30, 2300)], [40, 60], 7, 30, weighting) fails MissingWeight {
    position: 30,
  }
}

test "a bill that's entered twice counts twice, and its basis shows it" {
  twice = accruals([item(0, 30, 3000), item(0, 30, 3000)], [30, 60], 30, 30)
  once = accruals([item(0, 30, 6000)], [30, 60], 30, 30)
  expect estimates(twice) == [6000] and estimates(once) == [6000]
  expect twice.periods[0].pieces[0].basis.overlapped_length == 30
  expect once.periods[0].pieces[0].basis.overlapped_length == 0

  // Only the basis's own positions count, and each of them once.
  bills = [item(0, 30, 3000), item(15, 25, 600), item(15, 25, 600)]
  period = accruals(bills, [30, 60], 10, 30).periods[0]
  expect working(period) == [(Span(30, 60), 4800, Span(20, 30), 1600, 10)]
  expect period.pieces[0].basis.overlapped_length == 5 and period.estimate == 4800
}

test "a canceled bill looks like a free month, unless it and its credit note are left out" {
  (bills, cuts) = ([item(0, 30, 3000)], [30, 60, 90])
  canceled = accruals(bills + [item(30, 60, 3000), item(30, 60, -3000)], cuts, 30, 60).periods
  expect canceled.map(period => period.full_total) == [0, 0]
  expect canceled[1].pieces[0].basis.overlapped_length == 30
  expect accruals(bills, cuts, 30, 60).periods.map(period => period.full_total) == [3000, 3000]
}

test "a basis that's barely covered or very short is multiplied up, as README.md warns" {
  expect estimates(accruals([item(0, 30, 3000), item(59, 60, 500)], [60, 90], 30, 30)) == [15000]
  expect estimates(accruals([item(0, 30, 3000), item(59, 60, 500)], [60, 90], 60, 30)) == [3387]

  (value, look_back, estimate) = each((14, 1, 0), (16, 1, 30), (14, 30, 14), (16, 30, 16))
  expect estimates(accruals([item(0, 30, value)], [30, 60], look_back, 30)) == [estimate]
}

test "weights are needed for a piece's gap and basis, and for a bill that the basis cuts" {
  bills = [item(-40, -20, 600), item(-20, -10, 400)]
  weighting = Weighting([stretch(-20, 10, 1)])
  accrued = accruals(bills, [0, 10], 10, 20, weighting)
  expect estimates(accrued) == [400] and accrued.recorded.before == 1000
  expect accruals(bills, [0, 10], 11, 20, weighting) fails MissingWeight { position: -40 }
  expect estimates(accruals(bills, [0, 10], 11, 10, weighting)) == [none]

  with_hole = Weighting([stretch(-20, -5, 1), stretch(0, 10, 1)])
  expect accruals(bills, [0, 10], 10, 20, with_hole) fails MissingWeight { position: -5 }
}

test "a refund counts toward a basis, and a later bill changes no earlier period" {
  (bills, cuts) = ([item(0, 30, 9000), item(10, 30, -3000)], [0, 30, 60])
  accrued = accruals(bills, cuts, 30, 60)
  expect figures(accrued) == [(6000, none, 6000), (none, 6000, 6000)]
  expect accrued.periods[0].gaps.is_empty()
  expect accruals(bills + [item(60, 90, 7777)], cuts, 30, 60)
    == Accruals { ..accrued, recorded: Totals { ..accrued.recorded, after: 7777 } }

  billed = accruals(bills + [item(30, 50, 7777)], cuts, 30, 60)
  expect figures(billed)[1] == (7777, 3092, 10869)
  expect working(billed.periods[1]) == [(Span(50, 60), 3092, Span(20, 50), 9277, 30)]
}

test "a later bill that's put first in the list only renumbers a period's pieces" {
  accrued = accruals([item(0, 30, 3000)], [0, 45], 30, 30)
  expect figures(accrued) == [(3000, 1500, 4500)]
  expect accrued.recorded.periods[0].pieces.map(piece => piece.item) == [0]

  var expected = copy accrued
  expected.recorded.periods[0].pieces[0].item = 1
  expected.recorded.after = 500
  expect accruals([item(45, 60, 500), item(0, 30, 3000)], [0, 45], 30, 30) == expected
}

test "a refund that outweighs the bills in a basis gives an estimate below 0" {
  bills = [item(0, 10, 1000), item(20, 30, -4000)]
  accrued = accruals(bills, [0, 25, 40], 30, 30, Weighting([stretch(32, 40, 2)], elsewhere: 1))
  expect figures(accrued) == [(-1000, 1000, 0), (-2000, -2700, -4700)]
  expect working(accrued.periods[1]) == [(Span(30, 40), -2700, Span(0, 30), -3000, 20)]
}

test "the largest Int can be estimated, but no more" {
  bills = [item(0, 1, most)]
  expect figures(accruals(bills, [0, 1, 2], 5, 5)) == [(most, none, most), (none, most, most)]
  expect accruals(bills, [0, 2], 5, 5) fails EstimateTooLarge.full_total(0)
  expect accruals(bills, [2, 3], 5, 5) fails EstimateTooLarge.running_estimate(3)
  expect accruals(bills, [0, 2], 0, 0) fails TooShort.look_back
}

test "the lengths and the boundaries can be as large as an Int" {
  period = accruals([item(-5, 5, 10)], [most - 1, most], most, most).periods[0]
  expect working(period) == [(Span(most - 1, most), 1, Span(-5, 5), 10, 10)]
  expect period.estimate == 1

  nothing = accruals([], [least, most], most, most)
  expect figures(nothing) == [(none, none, none)]
  expect nothing.periods[0].gaps == [Span(least, most)]
}

test "one boundary makes no periods, so it needs no weights for a gap that it's in" {
  expect accruals([item(0, 10, 100)], [15], 9, 9, Weighting([]))
    == Accruals { recorded: Totals { periods: [], before: 100, after: 0 }, periods: [] }
}

test "the longest gaps, the heaviest weights and the smallest Int are exact" {
  heavy = Weighting([], elsewhere: most)
  accrued = accruals([item(least, -1, least)], [-1, most], most, most, heavy)
  expect working(accrued.periods[0])
    == [(Span(-1, most - 1), least, Span(least, -1), least, i128(most) * most)]

  // This running estimate doesn't even fit in an i128.
  uneven = Weighting([stretch(0, 1, 1)], elsewhere: most)
  expect accruals(
    [item(0, 1, each(most, least))],
    [1, most],
    1,
    most,
    uneven,
  ) fails EstimateTooLarge(error) and error == :running_estimate(most)
}

test "faults are reported in order" {
  (bills, nothing) = ([item(0, 1, most), item(0, 1, 1)], Weighting([]))
  expect accruals(bills, [], 0, 0, nothing) fails CutError.no_boundaries
  expect accruals(bills, [2, 0], 0, 0, nothing) fails CutError.boundary_out_of_order(1)
  expect accruals([item(7, 7, 1)], [0, 2], 0, 0, nothing) fails CutError.empty_item(0)
  expect accruals(bills, [0, 2], each(0, least), 0, nothing) fails TooShort.look_back
  expect accruals(bills, [0, 2], 1, each(0, least), nothing) fails TooShort.reach
  expect accruals(bills, [1, 2], 1, 1, Weighting([stretch(1, 2, 1)])) fails MissingWeight {
    position: 0,
  }

  expect accruals(bills, [1, 2], 1, 1) fails TooLarge.before
}

test "each number that's too large is named, and no other is refused" {
  bills = [item(0, 1, most), item(1, 2, most)]
  expect accruals(bills, [0, 1, 2, 3], 2, 1) fails EstimateTooLarge.basis_total(2)
  expect estimates(accruals(bills, [0, 1, 2], 2, 1)) == [none, none]
  expect accruals(
    [item(0, 1, most), item(2, 3, most)],
    [1, 4],
    1,
    1,
  ) fails EstimateTooLarge.estimate(0)

  // A full total that's unknown can't be too large.
  expect figures(accruals([item(0, 1, most)], [0, 3], 1, 1)) == [(most, most, none)]
}

test "the errors say which input or number is at fault" {
  expect "{TooShort.look_back}" == "the look-back is below 1"
  expect "{TooShort.reach}" == "the reach is below 1"
  expect "{EstimateTooLarge.basis_total(2)}"
    == "the basis total of the gap from 2 doesn't fit in an Int"
  expect "{EstimateTooLarge.running_estimate(3)}"
    == "the running estimate at position 3 doesn't fit in an Int"
  expect "{EstimateTooLarge.estimate(1)}" == "the estimate of period 1 doesn't fit in an Int"
  expect "{EstimateTooLarge.full_total(1)}" == "the full total of period 1 doesn't fit in an Int"
}

// A scene's items are shortened, so that they leave several gaps.
data Account { scene: Scene<i8>, longest: Length, look_back: Length, reach: Length }

fn Account.items(self, scale: Int = 1) -> List<Item<Int>> {
  @scene.recorded.map(((start, length, value)) => {
    item(start, start + 1 + length % @longest, value * scale)
  })
}

// Gives about half of the positions a weight of 0, so that whole pieces and bases often weigh 0.
fn Account.often_closed(self) -> Account {
  weights = positions(Span(-12, 24)).map(at => SmallWeight(@scene.weigh([at]) * (at & 2) / 2))
  Account { ..self, scene: Scene { ..@scene, weights } }
}

fn Account.accrue(self, items: [Item<Int>], boundaries: [Int]) -> Accruals {
  accruals(items, boundaries, @look_back, @reach, @scene.weighting())
}

fn is_billed(position: Int, items: [Item<Int>]) -> Bool {
  items.any(bill => is_in(position, bill.span))
}

test "estimates never mix with records" (account: Account) {
  (items, cuts) = (account.items(), account.scene.boundaries())
  accrued = account.accrue(items, cuts)
  expect accrued.recorded == totals(items, cuts, account.scene.weighting())
  for piece in accrued.periods.flat_map(period => period.pieces) {
    expect not positions(piece.span).any(position => is_billed(position, items))
  }
}

test "no estimate rests on a basis with neither weight nor total" (drawn: Account) {
  account = drawn.often_closed()
  for period in account.accrue(account.items(), account.scene.boundaries()).periods {
    expect period.pieces.all(piece => piece.basis.covered_weight > 0 or piece.basis.total != 0)
  }
}

test "what's billed for days of weight 0 changes no estimate whose basis has weight" (
  account: Account,
  other_value: i8,
) {
  (items, cuts) = (account.items(), account.scene.boundaries())
  repriced = items.map(bill => {
    if account.scene.weigh(positions(bill.span)) > 0 { return bill }
    Item { ..bill, value: Int(other_value) }
  })

  expect weighted_pieces(account.accrue(repriced, cuts))
    == weighted_pieces(account.accrue(items, cuts))
}

fn weighted_pieces(accrued: Accruals) -> List<EstimatedPiece> {
  accrued.periods.flat_map(period => period.pieces).filter(piece => piece.basis.covered_weight > 0)
}

test "estimated days add up to any coarser periods" (account: Account) {
  days = account.accrue(account.items(), positions(Span(-12, 13))).periods
  for period in account.accrue(account.items(), account.scene.boundaries()).periods {
    own = days.filter(day => is_in(day.span.start, period.span))
    (estimated, full) = (own.filter_map(day => day.estimate), own.filter_map(day => day.full_total))
    expect period.estimate == if estimated.is_empty() { none } else { some(estimated.sum()) }
    expect period.full_total == if full.size < own.size { none } else { some(full.sum()) }
  }
}

test "an item changes nothing in the periods that end by its start" (
  account: Account,
  start: Position,
  length: Length,
  value: i8,
) {
  (items, cuts) = (account.items(), account.scene.boundaries())
  without = account.accrue(items, cuts)
  added = account.accrue(items + [item(start, start + length, Int(value))], cuts)
  for at, period in without.periods {
    if period.span.end > start { break }
    expect added.periods[at] == period
      and added.recorded.periods[at] == without.recorded.periods[at]
  }
}

// The model goes a position at a time, from the ticket's words. Its numbers are i128s.
data ModelPiece { span: Span, basis: Span }

fn Account.model_reached(self, period: Span) -> List<ModelPiece> {
  items = @items()
  var pieces = List<ModelPiece>()
  for position in positions(period) {
    billed = positions(Span(-12, position + 1)).filter(at => is_billed(at, items))
    gap_start = (billed.last() else continue) + 1
    if not is_in(position, Span(gap_start, gap_start + @reach)) { continue }
    if edit pieces.last() is some(piece) and piece.basis.end == gap_start {
      piece.span.end += 1
    } else {
      basis = Span(max(gap_start - @look_back, billed[0]), gap_start)
      pieces.push(ModelPiece { span: Span(position, position + 1), basis })
    }
  }

  pieces
}

fn Account.model_pieces(self, items: [Item<Int>], period: Span) -> List<ModelPiece> {
  @model_reached(period).filter(piece => {
    covered = positions(piece.basis).filter(at => is_billed(at, items))
    @scene.weigh(covered) != 0 or @model_total(items, piece.basis) != 0
  })
}

// Each item is passed by itself, so that the sum can be too large for an Int.
fn Account.model_total(self, items: [Item<Int>], span: Span) -> i128 {
  weighting = @scene.weighting()
  pieces =
    items.flat_map(bill => totals([bill], [span.start, span.end], weighting).periods[0].pieces)
  all_weigh_0 = pieces.all(piece => piece.weight == 0)
  pieces.filter(piece => piece.weight > 0 or all_weigh_0).sum(piece => i128(piece.value))
}

fn Account.model_running(self, items: [Item<Int>], basis: Span, position: Int) -> i128 {
  covered = positions(basis).filter(at => is_billed(at, items))
  passed = positions(Span(basis.end, position))
  (part, whole) = if @scene.weigh(covered) == 0 {
    (passed.size, covered.size)
  } else {
    (@scene.weigh(passed), @scene.weigh(covered))
  }

  exact = @model_total(items, basis) * part
  exact / whole + if 2 * (exact % whole).abs() >= whole { exact.sign() } else { 0 }
}

// Fails with the first number that's too large, in the order that NOTES.md gives.
fn Account.model(self, items: [Item<Int>]) -> Accruals {
  recorded = totals(items, @scene.boundaries(), @scene.weighting())
  all = recorded.periods.flat_map(period => @model_pieces(items, period.span))
  if all.first_where(piece => Int.of(@model_total(items, piece.basis)) is none) is some(piece) {
    fail EstimateTooLarge.basis_total(piece.basis.end)
  }

  for piece in all {
    if Int.of(@model_running(items, piece.basis, piece.span.end)) is none {
      fail EstimateTooLarge.running_estimate(piece.span.end)
    }
  }

  periods =
    List.filled_by(recorded.periods.size, at => @model_period(items, at, recorded.periods[at]))
  Accruals { recorded, periods }
}

fn Account.model_period(self, items: [Item<Int>], index: Int, period: Period<Int>) -> Accrual {
  pieces = @model_pieces(items, period.span).map(piece => {
    covered = positions(piece.basis).filter(at => is_billed(at, items))
    basis = Basis {
      span: piece.basis,
      total: Int(@model_total(items, piece.basis)),
      covered_length: covered.size,
      covered_weight: @scene.weigh(covered),
      overlapped_length: covered.count(at => items.count(bill => is_in(at, bill.span)) >= 2),
    }

    amount = @model_running(items, piece.basis, piece.span.end)
      - @model_running(items, piece.basis, piece.span.start)
    EstimatedPiece { span: piece.span, amount: Int(amount), basis }
  })

  unbilled = positions(period.span).filter(at => not is_billed(at, items))
  starts = unbilled.filter(at => not unbilled.has(at - 1))
  lasts = unbilled.filter(at => not unbilled.has(at + 1))
  gaps = List.filled_by(starts.size, at => Span(starts[at], lasts[at] + 1))

  sum = pieces.sum(piece => i128(piece.amount))
  var accrual = Accrual { span: period.span, gaps, pieces, estimate: none, full_total: none }
  if not pieces.is_empty() {
    accrual.estimate = Int.of(sum) else fail EstimateTooLarge.estimate(index)
  }

  if unbilled.all(at => pieces.any(piece => is_in(at, piece.span))) {
    accrual.full_total =
      Int.of(sum + (period.value else 0)) else fail EstimateTooLarge.full_total(index)
  }

  accrual
}

test "a call gives what the model does, or names the same number as too large" (drawn: Account) {
  account = each(drawn, drawn.often_closed())
  (items, cuts) = (account.items(scale: each(1, most / 128)), account.scene.boundaries())
  expected = account.model(items) catch wanted {
    _ = account.accrue(items, cuts) catch error {
      expect "{error}" == "{wanted}"
      return
    }

    panic("the call should have failed, since {wanted}")
  }

  expect account.accrue(items, cuts) == expected
}

// The positions that `totals` needs weights for.
fn weighed_by_totals(items: [Item<Int>], cuts: [Int]) -> List<Int> {
  cut_bills = items.filter(bill => cuts.any(cut => bill.span.start < cut < bill.span.end))
  positions(Span(cuts[0], cuts[cuts.size - 1])) + cut_bills.flat_map(bill => positions(bill.span))
}

test "accruals names the lowest weight that's missing, or else `elsewhere` changes nothing" (
  account: Account,
  holes: List<Position>,
) {
  // Boundaries that come late leave room for gaps and bases before the periods.
  (items, shift) = (account.items(), each(0, 9, 18))
  cuts = account.scene.boundaries().map(cut => cut + shift)
  var needed = weighed_by_totals(items, cuts)
  for at in 1..cuts.size {
    for piece in account.model_reached(Span(cuts[at - 1], cuts[at])) {
      needed += positions(Span(piece.basis.end, piece.span.end))
      needed += weighed_by_totals(items, [piece.basis.start, piece.basis.end])
    }
  }

  stretches = positions(Span(-12, 30)).map(at => stretch(at, at + 1, account.scene.weigh([at])))
  just_needed = stretches.filter(each => needed.has(each.span.start))
  (look_back, reach) = (account.look_back, account.reach)
  expect accruals(items, cuts, look_back, reach, Weighting(just_needed))
    == accruals(items, cuts, look_back, reach, Weighting(just_needed, elsewhere: 7))

  if needed.filter(at => holes.any(hole => hole == at)).min() is some(lowest) {
    with_holes = stretches.filter(each => not holes.any(hole => hole == each.span.start))
    expect accruals(items, cuts, look_back, reach, Weighting(with_holes)) fails MissingWeight(error)
      and error.position == lowest
  }
}
