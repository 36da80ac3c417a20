import ./helpers { Scene, is_in, item, positions, stretch }

fn means(
  items: [Item<F64>],
  boundaries: [Int],
  weighting: Weighting = Weighting.even(),
) -> List<F64?> {
  averages(items, boundaries, weighting).map(period => period.value)
}

test "values count by length, and a gap doesn't count" {
  items = [item(0, 3, 10.0), item(3, 14, 20.0)]
  expect means(items, [0, 10, 20, 30]) == [17.0, 20.0, none]
}

test "items that overlap both count" {
  expect means([item(0, 10, 10.0), item(5, 10, 40.0)], [0, 10]) == [20.0]
}

test "a heavier stretch counts more" {
  items = [item(0, 5, 10.0), item(5, 10, 20.0)]
  expect means(items, [0, 10], Weighting([stretch(0, 5, 3)])) == [12.5]
  expect means(items, [0, 10], Weighting([stretch(0, 5, 0)])) == [20.0]
}

test "pieces that all weigh nothing count by length" {
  items = [item(0, 3, 10.0), item(3, 10, 20.0)]
  expect means(items, [0, 20], Weighting([stretch(0, 10, 0)])) == [17.0]
}

test "a steady value comes back unchanged, even beside one that weighs nothing" {
  value = each(0.1, -19.99, 5e-324, F64.max_value(), -F64.max_value())
  length = each(1..30)
  items = [item(0, length, value), item(length, 31, value), item(31, 32, each(-1e9, 1e9))]
  expect means(items, [0, 32], Weighting([stretch(31, 32, 0)])) == [value]
}

test "huge values and weights neither overflow nor drown small ones" {
  all = [Int.min_value(), Int.max_value()]
  huge = F64.max_value()
  heavy = Weighting([], elsewhere: Int.max_value())
  expect means([item(all[0], all[1], huge), item(all[0], all[1], 0.0)], all, heavy) == [huge / 2.0]
  expect means([item(0, 1, huge), item(1, 3, 1.0), item(3, 4, -huge)], [0, 4]) == [0.5]
}

test "a value that isn't finite is refused" {
  bad = each(F64.infinity(), -F64.infinity(), 0.0 / 0.0)
  expect averages([item(0, 1, 1.0), item(1, 2, bad)], [0, 2]) fails NotFinite { item: 1 }
  expect "{NotFinite { item: 1 }}" == "item 1 isn't a finite number"
}

// With small whole values, the model's one division is the nearest float to the true mean.
test "averages agree with a count of positions" (scene: Scene<i16>) {
  whole = scene.items()
  items = whole.map(each => Item { span: each.span, value: F64(each.value) })
  for period in averages(items, scene.boundaries(), scene.weighting()) {
    readings = positions(period.span).flat_map(at => {
      whole.filter(each => is_in(at, each.span)).map(each => (scene.weigh([at]), Int(each.value)))
    })

    weight = readings.sum(reading => reading.0)
    expect period.value
      == if readings.is_empty() {
        none
      } else if weight == 0 {
        some(F64(readings.sum(reading => reading.1)) / F64(readings.size))
      } else {
        some(F64(readings.sum(reading => reading.0 * reading.1)) / F64(weight))
      }
  }
}

test "an average lies among its values, whatever their order" (scene: Scene<F64>) {
  items = scene.items()
  if items.any(each => not each.value.is_finite()) {
    expect averages(items, scene.boundaries()) fails NotFinite { .. }
    return
  }

  periods = averages(items, scene.boundaries(), scene.weighting())
  for period in periods {
    mean = period.value else continue
    expect period.pieces.any(piece => piece.value <= mean)
    expect period.pieces.any(piece => piece.value >= mean)
  }

  expect means(items.reversed(), scene.boundaries(), scene.weighting())
    == periods.map(period => period.value)
}
