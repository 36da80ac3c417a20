import ./helpers { Position, Scene, is_in, item, least, most, positions, stretch }

fn values(spread: Totals) -> List<Int?> { spread.periods.map(period => period.value) }

test "a total is spread by length, and what's outside is reported" {
  spread = totals([item(0, 10, 100), item(10, 30, 50)], [2, 12, 20])
  expect values(spread) == [85, 20]
  expect spread.before == 20 and spread.after == 25
  expect spread.periods[0].pieces.map(piece => (piece.item, piece.value)) == [(0, 80), (1, 5)]
}

expect values(totals([item(0, 3, 100)], [0, 1, 2, 3])) == [33, 34, 33]
expect values(totals([item(0, 2, 1)], [0, 1, 2])) == [1, 0]
expect values(totals([item(0, 2, -1)], [0, 1, 2])) == [-1, 0]

test "a gap is unknown, and a recorded 0 is 0" {
  expect values(totals([item(20, 30, 0), item(0, 10, 5)], [0, 10, 20, 30])) == [5, none, 0]
  expect values(totals([], [0, 10])) == [none]
}

test "one boundary splits everything into before and after" {
  expect totals([item(0, 10, 100)], [3]) == Totals { periods: [], before: 30, after: 70 }
}

test "a heavier stretch takes more, and one that weighs 0 takes nothing" {
  weighting = Weighting([stretch(0, 10, 3), stretch(20, 30, 0)], elsewhere: 1)
  expect values(totals([item(0, 30, 100)], [0, 10, 20, 30], weighting)) == [75, 25, 0]
}

test "an item that weighs nothing at all is spread by length" {
  expect values(totals([item(0, 4, 100)], [0, 1, 4], Weighting([], elsewhere: 0))) == [25, 75]
}

test "the largest values, spans and weights are exact" {
  heavy = Weighting([], elsewhere: most)
  expect values(totals([item(-most, most, least)], [least, 0, most], heavy))
    == [least / 2, least / 2]
  expect values(totals([item(least, most, most)], [least, most], heavy)) == [most]
}

test "a total is refused only if it ends up too large" {
  items = [item(0, 1, most), item(0, 1, 1)]
  expect totals(items, [-1, 0, 1]) fails TooLarge.period(1)
  expect totals(items, [1, 2]) fails TooLarge.before
  expect totals(items, [-1, 0]) fails TooLarge.after
  expect values(totals(items + [item(0, 1, -1)], [0, 1])) == [most]
  expect "{TooLarge.period(1)}" == "the total of period 1 doesn't fit in an Int"
  expect "{TooLarge.before}" == "the total before the first boundary doesn't fit in an Int"
  expect "{TooLarge.after}" == "the total after the last boundary doesn't fit in an Int"
}

test "of several totals that are too large, a period is named first, and then `before`" {
  bills = List.filled_by(6, at => item(at / 2, at / 2 + 1, most))
  expect totals(bills, [1, 2]) fails TooLarge.period(0)
  expect totals(bills, [1]) fails TooLarge.before
  expect totals(bills, [0]) fails TooLarge.after
}

test "nothing is lost, and each piece is within a unit of its exact share" (scene: Scene<i32>) {
  items = scene.bills()
  spread = totals(items, scene.boundaries(), scene.weighting())
  expect spread.before + spread.periods.sum(period => period.value else 0) + spread.after
    == items.sum(each => each.value)

  for period in spread.periods {
    is_covered = items.any(each => positions(period.span).any(at => is_in(at, each.span)))
    expect period.value == if is_covered { some(period.pieces.sum(p => p.value)) } else { none }
    for piece in period.pieces {
      source = items[piece.item]
      (inside, all) = (positions(piece.span), positions(source.span))
      (part, whole) = if scene.weigh(all) == 0 {
        (inside.size, all.size)
      } else {
        (scene.weigh(inside), scene.weigh(all))
      }

      expect (piece.value * whole - source.value * part).abs() < whole
      expect piece.value.sign() * source.value.sign() >= 0
    }
  }
}

test "single positions add up to any coarser periods" (scene: Scene<i32>) {
  items = scene.bills()
  days = totals(items, positions(Span(-12, 13)), scene.weighting()).periods
  for period in totals(items, scene.boundaries(), scene.weighting()).periods {
    known = days.filter(day => is_in(day.span.start, period.span)).filter_map(day => day.value)
    expect period.value == if known.is_empty() { none } else { some(known.sum()) }
  }
}

test "an item's single positions add up to each of its pieces" (scene: Scene<i32>) {
  items = scene.bills()
  days = totals(items, positions(Span(-12, 13)), scene.weighting()).periods
  fine = days.flat_map(day => day.pieces)
  for period in totals(items, scene.boundaries(), scene.weighting()).periods {
    for piece in period.pieces {
      own = fine.filter(each => each.item == piece.item and is_in(each.span.start, period.span))
      expect piece.value == own.sum(each => each.value)
      expect piece.weight == own.sum(each => each.weight)
    }
  }
}

test "a refund cancels its bill in every period" (scene: Scene<i32>) {
  items = scene.bills().flat_map(bill => [bill, Item { ..bill, value: -bill.value }].list())
  spread = totals(items, scene.boundaries(), scene.weighting())
  expect spread.before == 0 and spread.after == 0
  expect spread.periods.all(period => period.value is none or period.value == 0)
}
