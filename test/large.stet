// Runs a million items through each call, in the shapes that would show work that grows too fast.
import recut { Item, Period, Span, Stretch, Weighting }

const count = 1_000_000

fn check(holds: Bool, what: Str) {
  if not holds { panic("wrong answer for {what}") }
}

// Returns what the call does, and prints how long it took.
fn timed<Result: Owned, E>(what: Str, call: fn() -> Result fails E) -> Result fails E {
  started = Clock.monotonic()
  answer = call()
  Console.print("{what}: {Clock.monotonic() - started}")
  answer
}

// Each item has the given length and starts 10 after another, but they're listed out of order.
fn scattered(size: Size, length: Int) -> List<Item<Int>> {
  List.filled_by(size, index => {
    start = index * 7919 % size * 10
    Item { span: Span(start, start + length), value: index }
  })
}

// A steady value can't show a wrong mean, which would be clamped to it. These values are whole, so
// their sums are exact here.
fn has_mean(period: Period<F64>, items: [Item<Int>]) -> Bool {
  mean = period.value else return false
  sum = period.pieces.sum(piece => piece.weight * items[piece.item].value)
  expected = F64(sum) / F64(period.pieces.sum(piece => piece.weight))
  (mean - expected).abs() <= 2.0 * F64.epsilon() * expected
}

fn overlap_in<Value: Owned>(periods: [Period<Value>]) -> i128 {
  periods.sum(period => period.coverage.overlapped_length)
}

fn run(shape: Str, items: [Item<Int>], boundaries: [Int], weighting: Weighting, overlap: Int) {
  spread = timed("{shape}, totals", () => recut.totals(items, boundaries, weighting))
  inside = spread.periods.sum(period => period.value else panic("every period is covered"))
  check(spread.before + inside + spread.after == items.sum(item => item.value), shape)
  check(overlap_in(spread.periods) == overlap, shape)

  steady = items.map(item => Item { span: item.span, value: 0.1 })
  check(recut.averages(steady, boundaries, weighting).all(period => period.value == 0.1), shape)

  varied = items.map(item => Item { span: item.span, value: F64(item.value) })
  means = timed("{shape}, averages", () => recut.averages(varied, boundaries, weighting))
  check(means.all(period => has_mean(period, items)) and overlap_in(means) == overlap, shape)

  chosen = timed("{shape}, labels", () => recut.labels(items, boundaries, weighting))
  check(chosen.all(period => period.pieces.any(piece => period.value == piece.value)), shape)
  check(overlap_in(chosen) == overlap, shape)
}

// Each bill lasts 6 and is followed by a gap of 4. It costs 7 for each unit of its weight, so a gap
// should too, whatever part of the bills its basis holds.
fn run_accruals(boundaries: [Int], look_back: Int, weighting: Weighting) {
  shape =
    "many gaps in {(boundaries.size - 1).with_noun("period", "periods")}, look-back {look_back}"
  bills = scattered(count, 6).map(bill => {
    Item { span: bill.span, value: 7 * Int(weighting.weight_of(bill.span)) }
  })

  accrued = timed(shape, () => {
    recut.accruals(bills, boundaries, look_back, reach: Int.max_value(), weighting)
  })

  check(accrued.periods.sum(period => period.pieces.size) == count, shape)
  for period in accrued.periods {
    check(period.full_total == Int(7 * weighting.weight_of(period.span)), shape)
  }
}

// Each gap of 4 follows a bill of 500 for 2 positions of weight 0, and then one of 14 for 4
// positions that's entered twice. So it should get 28.
fn run_closed_and_repeated() {
  shape = "many closed and repeated bills"
  closed = scattered(count / 3, 2).map(bill => Item { span: bill.span, value: 500 })
  open = closed.map(bill => Item { span: Span(bill.span.end, bill.span.end + 4), value: 14 })
  weighting = Weighting(closed.map(bill => Stretch { span: bill.span, weight: 0 }), elsewhere: 1)

  accrued = timed(shape, () => {
    recut.accruals(closed + open + open, [0, closed.size * 10], count * 2 + 5, 4, weighting)
  })

  check(accrued.periods[0].pieces.size == closed.size, shape)
  for piece in accrued.periods[0].pieces {
    check(piece.amount == 28 and piece.basis.overlapped_length == piece.basis.covered_weight, shape)
  }
}

// No basis has any weight or total, so no gap is estimated.
fn run_blank_bases(boundaries: [Int]) {
  shape = "many bases with neither weight nor total"
  bills = scattered(count, 6).map(bill => Item { span: bill.span, value: 0 })

  accrued = timed(shape, () => {
    recut.accruals(bills, boundaries, Int.max_value(), 4, Weighting([], elsewhere: 0))
  })

  check(accrued.periods.all(period => period.gaps.size == 1 and period.estimate is none), shape)
}

fn run_steps(items: [Item<Int>], boundaries: [Int], weighting: Weighting) {
  shape = "many periods in steps of 100"
  spread = timed(shape, () => recut.totals(items, boundaries, weighting, step: 100))
  var sum = spread.before + spread.after
  for period in spread.periods {
    total = period.value else panic("every period is covered")
    check(total % 100 == 0 and (total - period.pieces.sum(piece => piece.value)).abs() < 100, shape)
    sum += total
  }

  check(sum == items.sum(item => item.value), shape)
}

// Returns the position whose weight `totals` says is missing, or none if it succeeds.
fn missing_position(items: [Item<Int>], boundaries: [Int], weighting: Weighting) -> Int? {
  _ = recut.totals(items, boundaries, weighting) catch recut.MissingWeight(error) {
    return error.position
  }

  none
}

fn main() {
  stretches =
    List.filled_by(count, at => { Stretch { span: Span(at * 10, at * 10 + 4), weight: at % 5 } })

  weighting = Weighting(stretches, elsewhere: 1)

  fine = List.filled_by(count, at => at * 10 + 5)
  run("many items in many periods", scattered(count, 10), fine, weighting, overlap: 0)
  run_steps(scattered(count, 10), fine, weighting)
  run("one item in many periods", scattered(1, count * 10), fine, weighting, overlap: 0)
  run(
    "many overlapping items in one period",
    scattered(count, count),
    [5, count * 9],
    weighting,
    overlap: count * 9 - 10,
  )

  tens = List.filled_by(count + 1, at => at * 10)
  for look_back in [3, count * 5 + 3, Int.max_value()] { run_accruals(tens, look_back, weighting) }
  run_accruals([0, count * 10], count * 5 + 3, weighting)
  run_closed_and_repeated()
  run_blank_bases(tens)

  // These stretches touch, and reach exactly as far as the items do.
  no_elsewhere =
    Weighting(scattered(count, 10).map(item => Stretch { span: item.span, weight: item.value % 5 }))
  copies = List.filled_by(count, index => Item { span: Span(0, count * 10), value: index })
  run("many items over the same span", copies, [5, count * 9], no_elsewhere, overlap: count * 9 - 5)

  too_long = copies + [Item { span: Span(0, count * 10 + 1), value: 1 }]
  check(missing_position(too_long, [5, count * 9], no_elsewhere) == count * 10, "a missing weight")
}
