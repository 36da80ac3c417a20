// Examples of `accruals`. Its generated tests are in accrual_rules.tests and accrual_model.tests.

import ./helpers { item, least, most, stretch }

// Each period's recorded value, estimate and full total.
fn figures(accrued: Accruals) -> List<(Int?, Int?, Int?)> {
  List.filled_by(accrued.periods.size, at => {
    period = accrued.periods[at]
    (accrued.recorded.periods[at].value, period.estimate, period.full_total)
  })
}

fn estimates(accrued: Accruals) -> List<Int?> { accrued.periods.map(period => period.estimate) }

// Each piece's span and amount, and its basis's span, total and covered weight.
fn working(period: Accrual) -> List<(Span, Int, Span, Int, i128)> {
  period.pieces.map(piece => {
    (piece.span, piece.amount, piece.basis.span, piece.basis.total, piece.basis.covered_weight)
  })
}

test "the rest of a month is estimated from the last bill, as far as the reach" {
  (bills, cuts) = ([item(-15, 15, 9000)], [0, 30, 60, 90])
  accrued = accruals(bills, cuts, look_back: 30, reach: 45)
  expect accrued.recorded.before == 4500 and accrued.recorded.after == 0
  expect figures(accrued) == [(4500, 4500, 9000), (none, 9000, 9000), (none, none, none)]
  expect accrued.periods[0].gaps == [Span(15, 30)] and accrued.periods[2].gaps == [Span(60, 90)]
  expect working(accrued.periods[0]) == [(Span(15, 30), 4500, Span(-15, 15), 9000, 30)]

  second = accruals(bills, cuts, look_back: 30, reach: 20).periods[1]
  expect second.gaps == [Span(30, 60)] and second.full_total is none
  expect working(second) == [(Span(30, 35), 1500, Span(-15, 15), 9000, 30)]
}

test "each gap has its own basis, in which earlier gaps count for nothing" {
  (bills, cuts) = ([item(30, 40, 1000), item(10, 20, 3000)], [0, 25, 50])
  accrued = accruals(bills, cuts, look_back: 90, reach: 90)
  expect figures(accrued) == [(3000, 1500, none), (1000, 3500, 4500)]
  expect accrued.periods[0].gaps == [Span(0, 10), Span(20, 25)]
  expect working(accrued.periods[0]) == [(Span(20, 25), 1500, Span(10, 20), 3000, 10)]
  expect working(accrued.periods[1])
    == [(Span(25, 30), 1500, Span(10, 20), 3000, 10), (Span(40, 50), 2000, Span(10, 40), 4000, 20)]

  second = accruals(bills, cuts, look_back: 25, reach: 90).periods[1]
  expect working(second)[1] == (Span(40, 50), 1667, Span(15, 40), 2500, 15)
  expect second.full_total == 4167
}

test "it's the running estimate that's rounded, with halves going away from 0" {
  expect estimates(accruals([item(0, 3, 100)], [3, 4, 5, 6], 9, 9)) == [33, 34, 33]
  expect estimates(accruals([item(0, 3, 100)], [4, 6], 9, 9)) == [67]
  expect estimates(accruals([item(0, 2, -1)], [2, 3, 4, 5], 9, 9)) == [-1, 0, -1]
}

test "an estimate goes by weight, or by length if its basis weighs nothing" {
  (in_bill, in_gap, estimate, full_total) =
    each((10, 15, 15300, 23700), (10, 0, 0, 8400), (0, 15, 10200, 18600))
  weighting = Weighting([stretch(-17, 14, in_bill), stretch(14, 31, in_gap)])
  accrued = accruals([item(-17, 14, 18600)], [0, 31], 31, 31, weighting)
  expect figures(accrued) == [(8400, estimate, full_total)]
  expect accrued.periods[0].pieces[0].basis.covered_weight == in_bill * 31
}

test "a basis's total leaves out the pieces that weigh 0, unless they all do" {
  (bills, cuts) = ([item(0, 29, 2900), item(29, 30, 100)], [30, 60])
  one_open_day = Weighting([stretch(0, 29, 0)], elsewhere: 1)
  accrued = accruals(bills, cuts, 30, 30, one_open_day)
  expect working(accrued.periods[0]) == [(Span(30, 60), 3000, Span(0, 30), 100, 1)]
  expect accrued.periods[0].pieces[0].basis.covered_length == 30
  expect accrued.periods[0].full_total == 3000 and accrued.recorded.before == 3000

  closed = accruals(bills, cuts, 30, 30, Weighting([stretch(0, 30, 0)], elsewhere: 1)).periods[0]
  expect closed.pieces[0].basis.total == 3000 and closed.full_total == 3000

  // All of a single bill falls on its one day that has weight.
  expect accruals([item(0, 30, 3000)], cuts, 30, 30, one_open_day).periods[0].full_total == 90000
}

test "a piece that weighs 0 is left out where the basis cuts it and others overlap it" {
  bills = [item(0, 20, 2000), item(15, 25, 500), item(20, 30, 300)]
  accrued = accruals(bills, [30, 40, 60], 20, 30, Weighting([stretch(0, 20, 0)], elsewhere: 1))
  expect working(accrued.periods[0]) == [(Span(30, 40), 800, Span(10, 30), 800, 10)]
  expect accrued.periods[0].pieces[0].basis.covered_length == 20
  expect accrued.periods[0].pieces[0].basis.overlapped_length == 10
  expect estimates(accrued) == [800, 1600]
}

test "it's the total that the basis shows that must fit in an Int" {
  (cuts, weighting) = ([0, 1, 2, 3, 4], Weighting([stretch(0, 1, 0)], elsewhere: 1))
  expect estimates(accruals([item(0, 1, most), item(1, 3, 10)], cuts, 3, 1, weighting))[3] == 5

  bills = [item(0, 1, -most), item(1, 2, most), item(2, 3, most)]
  expect accruals(bills, cuts, 3, 1, weighting) fails EstimateTooLarge.basis_total(3)
}

test "a gap isn't estimated from a basis with neither weight nor total" {
  (bills, weighting) = ([item(0, 30, 2300)], Weighting([stretch(23, 30, 0)], elsewhere: 1))
  expect accruals(bills, [30, 60], 7, 30, weighting).periods == [
    Accrual {
      span: Span(30, 60),
      gaps: [Span(30, 60)],
      pieces: [],
      estimate: none,
      full_total: none,
    },
  ]

  partly_billed = accruals(bills, [0, 45], 7, 30, weighting)
  expect figures(partly_billed) == [(2300, none, none)]
  expect partly_billed.periods[0].gaps == [Span(30, 45)]

  // The gaps on either side of such a one are still estimated.
  between = accruals([item(-10, -5, 50), item(35, 40, 100)] + bills, [-10, 45], 7, 30, weighting)
  expect between.periods[0].pieces.map(piece => piece.span) == [Span(-5, 0), Span(40, 45)]
  expect figures(between) == [(2450, 150, none)]
}

test "a basis with either weight or a total still gives an estimate" {
  weighting = Weighting([stretch(23, 30, 0)], elsewhere: 1)
  expect figures(accruals([item(0, 30, 2300)], [30, 60], 8, 30, weighting)) == [(none, 3000, 3000)]
  expect figures(accruals([item(23, 30, 70)], [30, 60], 7, 30, weighting)) == [(none, 300, 300)]
  expect figures(accruals([item(0, 30, 0)], [30, 60], 7, 30)) == [(none, 0, 0)]
}

test "a refund over days of weight 0 stops an estimate only if it cancels the whole bill" {
  (bill, closed) = (item(0, 30, 3000), Weighting([stretch(0, 30, 0)], elsewhere: 1))
  canceled = accruals([bill, item(0, 30, -3000)], [30, 60], 30, 30, closed)
  expect figures(canceled) == [(none, none, none)] and canceled.periods[0].gaps == [Span(30, 60)]

  reduced = accruals([bill, item(0, 30, -2400)], [30, 60], 30, 30, closed)
  expect figures(reduced) == [(none, 600, 600)]
  expect working(reduced.periods[0]) == [(Span(30, 60), 600, Span(0, 30), 600, 0)]
  expect reduced.periods[0].pieces[0].basis.overlapped_length == 30
}

test "a basis whose only day with weight was free gives an estimate of 0" {
  bills = [item(0, 29, 2900), item(29, 30, 0)]
  accrued = accruals(bills, [30, 60], 30, 30, Weighting([stretch(0, 29, 0)], elsewhere: 1))
  expect working(accrued.periods[0]) == [(Span(30, 60), 0, Span(0, 30), 0, 1)]
  expect figures(accrued) == [(none, 0, 0)] and accrued.recorded.before == 2900
}

test "a gap that its basis says nothing about still needs its weights" {
  weighting = Weighting([stretch(0, 23, 1), stretch(23, 30, 0), stretch(40, 60, 1)])
  expect accruals([item(0, 30, 2300)], [40, 60], 7, 30, weighting) fails MissingWeight {
    position: 30,
  }
}

test "a bill that's entered twice counts twice, and its basis shows it" {
  twice = accruals([item(0, 30, 3000), item(0, 30, 3000)], [30, 60], 30, 30)
  once = accruals([item(0, 30, 6000)], [30, 60], 30, 30)
  expect estimates(twice) == [6000] and estimates(once) == [6000]
  expect twice.periods[0].pieces[0].basis.overlapped_length == 30
  expect once.periods[0].pieces[0].basis.overlapped_length == 0

  // Only the basis's own positions count, and each of them once.
  bills = [item(0, 30, 3000), item(15, 25, 600), item(15, 25, 600)]
  period = accruals(bills, [30, 60], 10, 30).periods[0]
  expect working(period) == [(Span(30, 60), 4800, Span(20, 30), 1600, 10)]
  expect period.pieces[0].basis.overlapped_length == 5 and period.estimate == 4800
}

test "a canceled bill looks like a free month, unless it and its credit note are left out" {
  (bills, cuts) = ([item(0, 30, 3000)], [30, 60, 90])
  canceled = accruals(bills + [item(30, 60, 3000), item(30, 60, -3000)], cuts, 30, 60).periods
  expect canceled.map(period => period.full_total) == [0, 0]
  expect canceled[1].pieces[0].basis.overlapped_length == 30
  expect accruals(bills, cuts, 30, 60).periods.map(period => period.full_total) == [3000, 3000]
}

test "a basis that's barely covered or very short is multiplied up, as README.md warns" {
  expect estimates(accruals([item(0, 30, 3000), item(59, 60, 500)], [60, 90], 30, 30)) == [15000]
  expect estimates(accruals([item(0, 30, 3000), item(59, 60, 500)], [60, 90], 60, 30)) == [3387]

  (value, look_back, estimate) = each((14, 1, 0), (16, 1, 30), (14, 30, 14), (16, 30, 16))
  expect estimates(accruals([item(0, 30, value)], [30, 60], look_back, 30)) == [estimate]
}

test "weights are needed for a piece's gap and basis, and for a bill that the basis cuts" {
  bills = [item(-40, -20, 600), item(-20, -10, 400)]
  weighting = Weighting([stretch(-20, 10, 1)])
  accrued = accruals(bills, [0, 10], 10, 20, weighting)
  expect estimates(accrued) == [400] and accrued.recorded.before == 1000
  expect accruals(bills, [0, 10], 11, 20, weighting) fails MissingWeight { position: -40 }
  expect estimates(accruals(bills, [0, 10], 11, 10, weighting)) == [none]

  with_hole = Weighting([stretch(-20, -5, 1), stretch(0, 10, 1)])
  expect accruals(bills, [0, 10], 10, 20, with_hole) fails MissingWeight { position: -5 }
}

test "a refund counts toward a basis, and a later bill changes no earlier period" {
  (bills, cuts) = ([item(0, 30, 9000), item(10, 30, -3000)], [0, 30, 60])
  accrued = accruals(bills, cuts, 30, 60)
  expect figures(accrued) == [(6000, none, 6000), (none, 6000, 6000)]
  expect accrued.periods[0].gaps.is_empty()
  expect accruals(bills + [item(60, 90, 7777)], cuts, 30, 60)
    == Accruals { ..accrued, recorded: Totals { ..accrued.recorded, after: 7777 } }

  billed = accruals(bills + [item(30, 50, 7777)], cuts, 30, 60)
  expect figures(billed)[1] == (7777, 3092, 10869)
  expect working(billed.periods[1]) == [(Span(50, 60), 3092, Span(20, 50), 9277, 30)]
}

test "a later bill that's put first in the list only renumbers a period's pieces" {
  accrued = accruals([item(0, 30, 3000)], [0, 45], 30, 30)
  expect figures(accrued) == [(3000, 1500, 4500)]
  expect accrued.recorded.periods[0].pieces.map(piece => piece.item) == [0]

  var expected = copy accrued
  expected.recorded.periods[0].pieces[0].item = 1
  expected.recorded.after = 500
  expect accruals([item(45, 60, 500), item(0, 30, 3000)], [0, 45], 30, 30) == expected
}

test "a refund that outweighs the bills in a basis gives an estimate below 0" {
  bills = [item(0, 10, 1000), item(20, 30, -4000)]
  accrued = accruals(bills, [0, 25, 40], 30, 30, Weighting([stretch(32, 40, 2)], elsewhere: 1))
  expect figures(accrued) == [(-1000, 1000, 0), (-2000, -2700, -4700)]
  expect working(accrued.periods[1]) == [(Span(30, 40), -2700, Span(0, 30), -3000, 20)]
}

test "the largest Int can be estimated, but no more" {
  bills = [item(0, 1, most)]
  expect figures(accruals(bills, [0, 1, 2], 5, 5)) == [(most, none, most), (none, most, most)]
  expect accruals(bills, [0, 2], 5, 5) fails EstimateTooLarge.full_total(0)
  expect accruals(bills, [2, 3], 5, 5) fails EstimateTooLarge.running_estimate(3)
  expect accruals(bills, [0, 2], 0, 0) fails TooShort.look_back
}

test "the lengths and the boundaries can be as large as an Int" {
  period = accruals([item(-5, 5, 10)], [most - 1, most], most, most).periods[0]
  expect working(period) == [(Span(most - 1, most), 1, Span(-5, 5), 10, 10)]
  expect period.estimate == 1

  nothing = accruals([], [least, most], most, most)
  expect figures(nothing) == [(none, none, none)]
  expect nothing.periods[0].gaps == [Span(least, most)]
}

test "one boundary makes no periods, so it needs no weights for a gap that it's in" {
  expect accruals([item(0, 10, 100)], [15], 9, 9, Weighting([]))
    == Accruals { recorded: Totals { periods: [], before: 100, after: 0 }, periods: [] }
}

test "the longest gaps, the heaviest weights and the smallest Int are exact" {
  heavy = Weighting([], elsewhere: most)
  accrued = accruals([item(least, -1, least)], [-1, most], most, most, heavy)
  expect working(accrued.periods[0])
    == [(Span(-1, most - 1), least, Span(least, -1), least, i128(most) * most)]

  // This running estimate doesn't even fit in an i128.
  uneven = Weighting([stretch(0, 1, 1)], elsewhere: most)
  expect accruals(
    [item(0, 1, each(most, least))],
    [1, most],
    1,
    most,
    uneven,
  ) fails EstimateTooLarge(error) and error == :running_estimate(most)
}

test "faults are reported in order" {
  (bills, nothing) = ([item(0, 1, most), item(0, 1, 1)], Weighting([]))
  expect accruals(bills, [], 0, 0, nothing) fails CutError.no_boundaries
  expect accruals(bills, [2, 0], 0, 0, nothing) fails CutError.boundary_out_of_order(1)
  expect accruals([item(7, 7, 1)], [0, 2], 0, 0, nothing) fails CutError.empty_item(0)
  expect accruals(bills, [0, 2], each(0, least), 0, nothing) fails TooShort.look_back
  expect accruals(bills, [0, 2], 1, each(0, least), nothing) fails TooShort.reach
  expect accruals(bills, [1, 2], 1, 1, Weighting([stretch(1, 2, 1)])) fails MissingWeight {
    position: 0,
  }

  expect accruals(bills, [1, 2], 1, 1) fails TooLarge.before
}

test "each number that's too large is named, and no other is refused" {
  bills = [item(0, 1, most), item(1, 2, most)]
  expect accruals(bills, [0, 1, 2, 3], 2, 1) fails EstimateTooLarge.basis_total(2)
  expect estimates(accruals(bills, [0, 1, 2], 2, 1)) == [none, none]
  expect accruals(
    [item(0, 1, most), item(2, 3, most)],
    [1, 4],
    1,
    1,
  ) fails EstimateTooLarge.estimate(0)

  // A full total that's unknown can't be too large.
  expect figures(accruals([item(0, 1, most)], [0, 3], 1, 1)) == [(most, most, none)]
}

test "the errors say which input or number is at fault" {
  expect "{TooShort.look_back}" == "the look-back is below 1"
  expect "{TooShort.reach}" == "the reach is below 1"
  expect "{EstimateTooLarge.basis_total(2)}"
    == "the basis total of the gap from 2 doesn't fit in an Int"
  expect "{EstimateTooLarge.running_estimate(3)}"
    == "the running estimate at position 3 doesn't fit in an Int"
  expect "{EstimateTooLarge.estimate(1)}" == "the estimate of period 1 doesn't fit in an Int"
  expect "{EstimateTooLarge.full_total(1)}" == "the full total of period 1 doesn't fit in an Int"
}
