import ./helpers { Scene, amounts, is_in, item, least, most, positions, stretch }

fn traced(spread: Totals) -> List<(Int?, List<Int>)> {
  spread.periods.map(period => (period.value, period.pieces.map(piece => piece.value)))
}

test "a step of 1 is the same as none" {
  (bills, cuts) = ([item(0, 3, 100)], [0, 1, 2, 3])
  expect amounts(totals(bills, cuts, step: 1)) == (0, [33, 34, 33], 0)
  expect totals(bills, cuts, step: 1) == totals(bills, cuts)
}

test "a step needn't divide a bill or its refund, and `after` has what's left" {
  (bill, refund, cuts) = (item(0, 4, 10), item(0, 4, -10), [0, 1, 2, 3, 4])
  expect amounts(totals([bill], cuts)) == (0, [3, 2, 3, 2], 0)
  expect amounts(totals([bill], cuts, step: 3)) == (0, [3, 3, 3, 0], 1)
  expect amounts(totals([refund], cuts, step: 3)) == (0, [-3, -3, -3, 0], -1)
}

test "a total that's already a multiple of the step stays as it is" {
  (bills, cuts) = ([item(-15, 15, 9000), item(15, 45, 6000)], [0, 30, 60, 90])
  weighting = Weighting([stretch(30, 35, 4)], elsewhere: 1)
  expect amounts(totals(bills, cuts, step: 100)) == (4500, [7500, 3000, none], 0)
  expect amounts(totals(bills, cuts, weighting, step: 500)) == (4500, [6500, 4000, none], 0)
}

test "pieces and coverage are still to the cent" {
  overlapped = totals([item(0, 30, 1234), item(10, 20, 766)], [0, 30], step: 100)
  coverage = overlapped.periods[0].coverage
  expect traced(overlapped) == [(2000, [1234, 766])]
  expect (coverage.covered_length, coverage.overlapped_length) == (30, 10)

  expect traced(totals([item(0, 30, 1210), item(30, 60, 790)], [0, 30, 60], step: 100))
    == [(1200, [1210]), (800, [790])]
}

test "with a step, a period that comes to nothing is 0, and a gap is unknown" {
  expect traced(totals([item(0, 30, 4567), item(0, 30, -4567)], [0, 30, 60], step: 100))
    == [(0, [4567, -4567]), (none, [])]
  expect traced(totals([item(0, 1, 40), item(2, 3, 40)], [0, 1, 2, 3], step: 100))
    == [(0, [40]), (none, []), (100, [40])]
}

test "a step below 1 is reported after bad input, and ahead of a missing weight" {
  (bills, short) = ([item(0, 30, 900)], Weighting([stretch(0, 20, 1)]))
  expect totals(bills, [0, 30], short, step: 100) fails MissingWeight { position: 20 }

  step = each(0, -100, least)
  expect totals(bills, [0, 30], short, step) fails StepTooSmall(error) and error.step == step
  expect totals(bills, [30, 0], short, step) fails CutError.boundary_out_of_order(1)
  expect totals([item(7, 7, 1)], [0, 30], short, step) fails CutError.empty_item(0)
  expect "{StepTooSmall { step: -100 }}" == "the step of -100 is below 1"
}

test "the running total needn't fit in an Int" {
  bills = [item(0, 1, most), item(1, 2, most)]
  expect amounts(totals(bills, [0, 1, 2], step: most)) == (0, [most, most], 0)
  expect totals(bills, [0, 2], step: most) fails TooLarge.period(0)
}

test "a number that's too large once it's rounded is refused" {
  expect totals([item(0, 1, most)], [-1, 0, 1], step: 10) fails TooLarge.period(1)
  expect totals([item(0, 1, least)], [0, 1], step: 10) fails TooLarge.period(0)
  expect totals([item(0, 1, most)], [1, 2], step: 10) fails TooLarge.before
  expect totals([item(0, 1, 4), item(1, 2, most)], [0, 1], step: 10) fails TooLarge.after
  expect totals([item(0, 1, most), item(1, 2, least)], [1, 2], step: 1000) fails TooLarge.period(0)
}

test "a total that's too large with no step is still refused, and is the one named" {
  too_much = [item(1, 2, most), item(1, 2, 1)]
  expect totals(too_much, [1, 2], step: 100) fails TooLarge.period(0)
  expect totals(too_much + [item(0, 1, most)], [0, 1, 2], step: 10) fails TooLarge.period(1)
}

test "no cent is lost to a step, and a period is the same in any report" {
  bills = [item(0, 4, 160)]
  expect amounts(totals(bills, [0, 1, 2, 3, 4], step: 100)) == (0, [0, 100, 0, 100], -40)
  expect amounts(totals(bills, [1, 2, 3], step: 100)) == (0, [100, 0], 60)
  expect amounts(totals(bills, [2, 4], step: 100)) == (100, [100], -40)
  expect amounts(totals(bills, [2], step: 100)) == (100, [], 60)
}

test "half a step goes up, so a multiple stays as it is across 0" {
  expect amounts(totals([item(0, 1, 150)], [0, 1], step: 100)) == (0, [200], -50)
  expect amounts(totals([item(0, 1, -150)], [0, 1], step: 100)) == (0, [-100], -50)
  expect amounts(totals([item(0, 1, -50), item(1, 2, 100)], [0, 1, 2], step: 100))
    == (0, [0, 100], -50)
}

type SmallStep = Int where 1 <= it <= 120

test "a step moves each total less than a step, loses nothing, and changes nothing else" (
  scene: Scene<i8>,
  step: SmallStep,
) {
  bills = scene.bills()
  exact = totals(bills, scene.boundaries(), scene.weighting())
  expect_harmless(totals(bills, scene.boundaries(), scene.weighting(), step), exact, step)
}

test "with a step, single positions add up to any coarser periods" (
  scene: Scene<i8>,
  step: SmallStep,
) {
  bills = scene.bills()
  days = totals(bills, positions(Span(-12, 13)), scene.weighting(), step).periods
  for period in totals(bills, scene.boundaries(), scene.weighting(), step).periods {
    known = days.filter(day => is_in(day.span.start, period.span)).filter_map(day => day.value)
    expect period.value == if known.is_empty() { none } else { some(known.sum()) }
  }
}

// The model works out each running total by a call of its own, and rounds it by comparing
// distances.
test "a step gives what a model does" (scene: Scene<i8>, step: SmallStep) {
  (bills, cuts, weighting) = (scene.bills(), scene.boundaries(), scene.weighting())
  marks = cuts.map(cut => {
    running = totals(bills, [cut], weighting).before
    multiples = positions(Span(-1, 2)).map(offset => (running / step + offset) * step)
    multiples.min_by(multiple => ((multiple - running).abs(), -multiple)) else panic("there are 3")
  })

  spread = totals(bills, cuts, weighting, step)
  expect spread.before == marks[0]
  for at, period in spread.periods { expect (period.value else 0) == marks[at + 1] - marks[at] }
  expect spread.after == bills.sum(bill => bill.value) - marks[marks.size - 1]
}

test "at the ends of Int, a step is harmless, or is refused only within a step of them" {
  values = [least, least + 1, least / 2, -1, 1, most / 2, most / 2 + 1, most]
  bills = List.filled_by(3, at => item(at, at + 1, values[each(0..8)]))
  step = each(1, 2, 10, most / 2 + 1, most)
  exact = totals(bills, [1, 2])
  spread = totals(bills, [1, 2], step: step) catch TooLarge(error) {
    named = match error {
      :before => exact.before
      :period(at) => exact.periods[at].value else panic("the period is covered")
      :after => exact.after
    }

    expect named > most - step + 1 or named < least + step - 1
    return
  }

  expect_harmless(spread, exact, step)
}

fn expect_harmless(spread: Totals, exact: Totals, step: Int) {
  expect sum_of(spread) == sum_of(exact)
  expect (i128(spread.before) - exact.before).abs() < step
  expect (i128(spread.after) - exact.after).abs() < step
  expect spread.periods.size == exact.periods.size
  for at, period in spread.periods {
    other = exact.periods[at]
    expect Period { ..period, value: other.value } == other
    expect (period.value is none) == (other.value is none)
    if (period.value, other.value) is (some(total), some(units)) {
      expect total % step == 0 and (i128(total) - units).abs() < step
      expect total.sign() * units.sign() >= 0
    }
  }
}

fn sum_of(spread: Totals) -> i128 {
  spread.periods.sum(period => i128(period.value else 0)) + spread.before + spread.after
}
