// Has claims that rest on the package's, so its release has to prove those again. It relies on each
// public function, and on the laws about fine and coarse periods, `elsewhere`, overlaps,
// steps, estimates and bases.
import recut { Item, Period, Span, Stretch, Weighting }
import time

type Tariff = day | night | fixed(Int)

fn costs(bills: [Item<Int>], cuts: [Int], weighting: Weighting) -> recut.Totals {
  claim never panics
  claim if succeeds {
    result.before + result.periods.sum(period => period.value else 0) + result.after
      == bills.sum(bill => bill.value)
  }

  recut.totals(bills, cuts, weighting)
}

fn temperatures(readings: [Item<F64>], cuts: [Int]) -> List<Period<F64>> {
  claim if succeeds {
    every period in result {
      if period.value is some(mean) { recut.lies_among(mean, period.pieces) }
    }
  }

  recut.averages(readings, cuts)
}

fn tariffs(plans: [Item<Tariff>], cuts: [Int], weighting: Weighting) -> List<Period<Tariff>> {
  claim never panics
  claim if succeeds {
    every period in result {
      if period.value is some(tariff) {
        recut.covers_most(tariff, period.pieces, period.span, weighting)
          and recut.wins_ties(tariff, period.pieces, period.span, weighting)
      }
    }
  }

  recut.labels(plans, cuts, weighting)
}

fn heating(cold: Span) -> Weighting {
  claim never panics
  claim succeeds == (cold.start < cold.end)

  Weighting([Stretch { span: cold, weight: 3 }], elsewhere: 1)
}

fn month_of(date: time.Date) -> List<Int> {
  claim result.size == 2 and result[0] < result[1]

  recut.months(date.year_month(), date.year_month())
}

fn day(date: time.Date) -> Span {
  claim result.end == result.start + 1

  recut.days(date, date)
}

fn in_halves(
  bills: [Item<Int>],
  weighting: Weighting,
  coarse: [Int],
  fine: [Int],
) -> (recut.Totals, recut.Totals) {
  require bills.size > 0, coarse.size == 2, fine.size == 3
  require coarse[0] == fine[0], coarse[1] == fine[2]
  claim if succeeds {
    (large, small) = result
    (large.periods[0].value else 0) == small.periods[0..2].sum(period => period.value else 0)
      and recut.amount_from(0, large.periods[0].pieces)
        == small.periods[0..2].sum(period => recut.amount_from(0, period.pieces))
      and (large.periods[0].value is none)
        == every period in small.periods[0..2] { period.value is none }
  }

  proof {
    // This shows that an importer can use the law, though the claim could do without it.
    recut.fine_adds_up_to_coarse(bills, weighting, coarse, fine, 0, 0, 2)
    recut.fine_pieces_add_up_to_coarse(bills, weighting, coarse, fine, 0, 0, 2, 0)
    recut.coarse_is_unknown_when_fine_are(bills, [], [], weighting, coarse, fine, 0, 0, 2)
  }

  (recut.totals(bills, coarse, weighting), recut.totals(bills, fine, weighting))
}

fn dollars_in_halves(
  bills: [Item<Int>],
  weighting: Weighting,
  coarse: [Int],
  fine: [Int],
) -> (recut.Totals, recut.Totals) {
  require coarse.size == 2, fine.size == 3, coarse[0] == fine[0], coarse[1] == fine[2]
  claim never panics
  claim if succeeds {
    (large, small) = result
    (large.periods[0].value else 0) == small.periods[0..2].sum(period => period.value else 0)
      and (large.periods[0].value else 0) % 100 == 0
  }

  proof {
    recut.fine_steps_add_up_to_coarse(bills, weighting, 100, coarse, fine, 0, 0, 2)

    // This shows that an importer can use the law, though the claim could do without it.
    recut.step_only_rounds(bills, coarse, weighting, 100)
  }

  (
    recut.totals(bills, coarse, weighting, step: 100),
    recut.totals(bills, fine, weighting, step: 100),
  )
}

fn with_and_without_elsewhere(
  bills: [Item<Int>],
  cuts: [Int],
  stretches: [Stretch],
) -> (recut.Totals, recut.Totals) {
  claim if succeeds { identical(result.0, result.1) }

  (bare, filled) = (Weighting(stretches), Weighting(stretches, elsewhere: 5))
  proof recut.elsewhere_changes_no_answer(bills, [], [], cuts, stretches, 5, bare, filled)
  (recut.totals(bills, cuts, bare), recut.totals(bills, cuts, filled))
}

fn days_billed_twice(bills: [Item<Int>], month: Span, weighting: Weighting) -> i128 {
  claim if succeeds {
    result == range_list(month.start, month.end).count(position => {
      bills.count(bill => bill.span.start <= position < bill.span.end) >= 2
    })
  }

  period = recut.totals(bills, [month.start, month.end], weighting).periods[0]
  proof recut.overlap_counts_shared_positions(period, bills, weighting)
  period.coverage.overlapped_length
}

fn accrued_in_halves(
  bills: [Item<Int>],
  weighting: Weighting,
  coarse: [Int],
  fine: [Int],
) -> (recut.Accruals, recut.Accruals) {
  require coarse.size == 2, fine.size == 3, coarse[0] == fine[0], coarse[1] == fine[2]
  claim never panics
  claim if succeeds {
    (large, small) = result
    (large.periods[0].estimate else 0) == small.periods[0..2].sum(period => period.estimate else 0)
      and every piece in large.periods[0].pieces { recut.is_harmless(piece, bills, 45) }
  }

  proof {
    recut.fine_estimates_add_up_to_coarse(bills, 30, 45, weighting, coarse, fine, 0, 0, 2)
    recut.estimates_stay_in_gaps(bills, coarse, 30, 45, weighting)
  }

  (recut.accruals(bills, coarse, 30, 45, weighting), recut.accruals(bills, fine, 30, 45, weighting))
}

// The month's pieces show what total it would have as a basis.
fn month_as_basis(bills: [Item<Int>], month: Span, weighting: Weighting) -> Period<Int> {
  claim if succeeds and result.pieces.any(piece => piece.weight > 0) {
    recut.exact_basis(month.start, month.end, bills, weighting).total
      == result.pieces.sum(piece => if piece.weight == 0 { 0 } else { piece.value })
  }

  period = recut.totals(bills, [month.start, month.end], weighting).periods[0]
  proof recut.basis_matches_period(period, bills, weighting)
  period
}

// The month's accrual with and without the last bill, which comes after the month.
fn before_and_after_last_bill(
  bills: [Item<Int>],
  cuts: [Int],
  weighting: Weighting,
) -> (recut.Accrual, recut.Accrual) {
  require bills.size > 0, cuts.size == 2, bills[bills.size - 1].span.start >= cuts[1]
  claim if succeeds { identical(result.0, result.1) }

  earlier = bills[..bills.size - 1]
  proof recut.later_item_changes_nothing(earlier, bills, cuts, 30, 45, weighting, 0)
  (
    recut.accruals(earlier, cuts, 30, 45, weighting).periods[0],
    recut.accruals(bills, cuts, 30, 45, weighting).periods[0],
  )
}

fn accrued_with_and_without_elsewhere(
  bills: [Item<Int>],
  cuts: [Int],
  stretches: [Stretch],
) -> (recut.Accruals, recut.Accruals) {
  claim if succeeds { identical(result.0, result.1) }

  (bare, filled) = (Weighting(stretches), Weighting(stretches, elsewhere: 5))
  proof recut.elsewhere_changes_no_accrual(bills, cuts, 30, 45, stretches, 5, bare, filled)
  (recut.accruals(bills, cuts, 30, 45, bare), recut.accruals(bills, cuts, 30, 45, filled))
}

fn main() {
  date = time.Date { year: 2027, month: 1, day: 15 }
  (span, cuts) = (day(date), month_of(date))
  weighting = heating(span)
  _ = costs([Item { span, value: 100 }], cuts, weighting)
  _ = in_halves([Item { span, value: 100 }], weighting, [0, 30], [0, 15, 30])
  _ = dollars_in_halves([Item { span, value: 100 }], weighting, [0, 30], [0, 15, 30])
  _ = with_and_without_elsewhere([], [0, 30], [Stretch { span: Span(0, 30), weight: 2 }])
  _ = days_billed_twice([Item { span, value: 100 }], span, weighting)
  _ = month_as_basis([Item { span, value: 100 }], span, weighting)
  _ = accrued_in_halves([Item { span: Span(0, 9), value: 100 }], weighting, [0, 30], [0, 15, 30])
  _ = before_and_after_last_bill([Item { span, value: 100 }], [0, 30], weighting)
  _ = accrued_with_and_without_elsewhere([], [0, 30], [Stretch { span: Span(0, 30), weight: 2 }])
  _ = temperatures([Item { span, value: 2.5 }], cuts)
  _ = tariffs([Item { span, value: Tariff.day }], cuts, weighting)
}
