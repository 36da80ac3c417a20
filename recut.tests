// The rules that totals, averages and labels share.

import ./helpers {
  Position, Scene, amounts, as_readings, is_in, item, least, most, positions, stretch,
}

fn expect_missing(position: Int, boundaries: [Int], weighting: Weighting) {
  missing = MissingWeight { position }
  expect totals([], boundaries, weighting) fails MissingWeight(error) and error == missing
  expect averages([], boundaries, weighting) fails MissingWeight(error) and error == missing
  expect labels<Text>([], boundaries, weighting) fails MissingWeight(error) and error == missing
}

test "a bill that starts before the weighting does is refused, until it's given weights" {
  (bills, january) = ([item(-17, 14, 18600)], stretch(0, 31, 100))
  expect totals(bills, [0, 31], Weighting([january])) fails MissingWeight { position: -17 }
  expect "{MissingWeight { position: -17 }}" == "position -17 has no weight"
  expect amounts(totals(bills, [0, 31], Weighting([january], elsewhere: 1))) == (223, [18377], 0)
  expect amounts(totals(bills, [0, 31], Weighting([january, stretch(-17, 0, 100)])))
    == (10200, [8400], 0)
}

test "an average and a label need weights only in the periods" {
  january = Weighting([stretch(0, 31, 100)])
  mean = averages([item(-17, 14, 2.5)], [0, 31], january)[0]
  label = labels<Text>([item(-17, 14, "Standard")], [0, 31], january)[0]
  expect mean.value == 2.5 and label.value == "Standard"
  for coverage in [mean.coverage, label.coverage] {
    expect (coverage.covered_length, coverage.length) == (14, 31)
    expect (coverage.covered_weight, coverage.weight) == (1400, 3100)
  }
}

test "bills that lie wholly outside the periods need no weights" {
  bills = [item(-40, 0, 500), item(0, 30, 900), item(30, 60, 700)]
  expect amounts(totals(bills, [0, 10, 30], Weighting([stretch(0, 30, 2)])))
    == (500, [300, 600], 700)
}

test "a period needs weights even if nothing covers it, and 0 is a weight" {
  apart = [stretch(0, 10, 1), stretch(11, 25, 1)]
  expect_missing(10, [0, 30], Weighting(apart))
  joined = Weighting(apart + [stretch(10, 11, 0)])
  expect_missing(25, [0, 30], joined)

  expect totals([], [0, 25], joined).periods.map(each => (each.value, each.coverage.weight))
    == [(none, 24)]
  expect averages([], [0, 25], joined).map(each => (each.value, each.coverage.weight))
    == [(none, 24)]
  expect labels<Text>([], [0, 25], joined).map(each => (each.value, each.coverage.weight))
    == [(none, 24)]
}

test "one boundary needs weights just for the bills that it cuts" {
  (bill, short) = (item(-5, 5, 100), Weighting([stretch(-5, 3, 1)]))
  expect totals([bill], [0], short) fails MissingWeight { position: 3 }
  expect totals([bill, item(7, 7, 1)], [0], short) fails CutError.empty_item(1)
  expect amounts(totals([bill], [5], short)) == (100, [], 0)
  expect averages([item(-5, 5, 1.0)], [0], short).is_empty()
  expect labels([bill], [0], short).is_empty()
}

test "a missing weight is reported after bad input, and ahead of a total that's too large" {
  nothing = Weighting([])
  expect totals([], [0, 9, 5], nothing) fails CutError.boundary_out_of_order(2)
  expect averages([], [0, 9, 5], nothing) fails CutError.boundary_out_of_order(2)
  expect labels([item(7, 7, 1)], [0, 9], nothing) fails CutError.empty_item(0)
  expect averages([item(0, 1, F64.infinity())], [0, 9], nothing) fails NotFinite { item: 0 }

  bills = [item(0, 1, Int.max_value()), item(0, 1, 1)]
  expect totals(bills, [0, 1, 2], Weighting([stretch(0, 1, 1)])) fails MissingWeight { position: 1 }
  expect totals(bills, [0, 1, 2], Weighting([stretch(0, 2, 1)])) fails TooLarge.period(0)
}

test "a weight can be missing at either end of Int" {
  expect_missing(least, [least, most], Weighting([stretch(least + 1, most, 1)]))
  expect_missing(most - 1, [least, most], Weighting([stretch(least, most - 1, 1)]))
  expect amounts(totals([item(least, most, 8)], [0], Weighting([stretch(least, most, 1)])))
    == (4, [], 4)
}

// Half of the runs leave at most one position without a weight, so that calls often succeed.
test "a call names the lowest weight that's missing, or else `elsewhere` changes nothing" (
  scene: Scene<i8>,
  holes: List<Position>,
  shift: u8,
) {
  left_out = holes.first_items(each(1, 99)).map(hole => hole + shift % 13)
  stretches = positions(Span(-12, 24))
    .filter(at => not left_out.has(at))
    .map(at => stretch(at, at + 1, scene.weigh([at])))
  (bare, filled) =
    (Weighting(stretches), Weighting(stretches, elsewhere: each(0, 7, Int.max_value())))

  cuts = scene.boundaries()
  bills = scene.bills()
  readings = as_readings(bills)
  in_periods =
    left_out.filter(at => any i in 1..cuts.size { is_in(at, Span(cuts[i - 1], cuts[i])) })
  cut_bills = bills.filter(bill => cuts.any(cut => bill.span.start < cut < bill.span.end))
  in_cut_bills = left_out.filter(at => cut_bills.any(bill => is_in(at, bill.span)))

  if (in_periods + in_cut_bills).min() is some(lowest) {
    expect totals(bills, cuts, bare) fails MissingWeight(error) and error.position == lowest
    expect totals(bills, cuts, bare, step: 10) fails MissingWeight(error)
      and error.position == lowest
  } else {
    expect totals(bills, cuts, bare) == totals(bills, cuts, filled)
    expect totals(bills, cuts, bare, step: 10) == totals(bills, cuts, filled, step: 10)
  }

  if in_periods.min() is some(lowest) {
    expect averages(readings, cuts, bare) fails MissingWeight(error) and error.position == lowest
    expect labels(bills, cuts, bare) fails MissingWeight(error) and error.position == lowest
  } else {
    expect averages(readings, cuts, bare) == averages(readings, cuts, filled)
    expect labels(bills, cuts, bare) == labels(bills, cuts, filled)
  }
}

test "a bill that's entered twice counts twice, and shows as an overlap" {
  periods = totals([item(0, 30, 9000), item(0, 30, 9000)], [0, 30, 60]).periods
  expect periods.map(period => (period.value, period.coverage.overlapped_length))
    == [(some(18000), 30), (none, 0)]
  expect periods[0].coverage.is_complete()
}

test "an overlap is the same in all three calls, whatever the values and weights" {
  spans = [Span(-5, 10), Span(5, 20), Span(8, 12), Span(20, 25)]
  spacing = each(0, 1)  // With 0, all the items have the same value.
  items = List.filled_by(4, at => Item { span: spans[at], value: at * spacing })
  weighting = if each(false, true) { Weighting([], elsewhere: 0) } else { Weighting.even() }
  for coverages in coverages_by_call(items, [0, 30], weighting) {
    expect coverages.map(each => (each.covered_length, each.overlapped_length)) == [(25, 7)]
  }

  for coverages in coverages_by_call(items, [0, 9, 30], weighting) {
    expect coverages.map(each => each.overlapped_length) == [4, 3]
  }
}

fn coverages_by_call(
  items: [Item<Int>],
  boundaries: [Int],
  weighting: Weighting,
) -> List<List<Coverage>> {
  readings = as_readings(items)
  [
    totals(items, boundaries, weighting).periods.map(period => period.coverage),
    averages(readings, boundaries, weighting).map(period => period.coverage),
    labels(items, boundaries, weighting).map(period => period.coverage),
  ]
}

test "an overlap can be longer than the largest Int" {
  period = totals([item(least, most, 1), item(least, most, 1)], [least, most]).periods[0]
  expect period.value == 2 and period.coverage.overlapped_length == 18446744073709551615
}
