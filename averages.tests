import big { Integer }
import random { Rng }
import ./helpers { Scene, as_readings, is_in, item, positions, stretch }

fn means(
  items: [Item<F64>],
  boundaries: [Int],
  weighting: Weighting = Weighting.even(),
) -> List<F64?> {
  averages(items, boundaries, weighting).map(period => period.value)
}

test "values count by length, and a gap doesn't count" {
  items = [item(0, 3, 10.0), item(3, 14, 20.0)]
  expect means(items, [0, 10, 20, 30]) == [17.0, 20.0, none]
}

test "items that overlap both count" {
  expect means([item(0, 10, 10.0), item(5, 10, 40.0)], [0, 10]) == [20.0]
}

test "a heavier stretch counts more" {
  items = [item(0, 5, 10.0), item(5, 10, 20.0)]
  expect means(items, [0, 10], Weighting([stretch(0, 5, 3)], elsewhere: 1)) == [12.5]
  expect means(items, [0, 10], Weighting([stretch(0, 5, 0)], elsewhere: 1)) == [20.0]
}

test "pieces that all weigh nothing count by length" {
  items = [item(0, 3, 10.0), item(3, 10, 20.0)]
  expect means(items, [0, 20], Weighting([stretch(0, 10, 0)], elsewhere: 1)) == [17.0]
}

test "a steady value comes back unchanged, even beside one that weighs nothing" {
  value = each(0.1, -19.99, 5e-324, F64.max_value(), -F64.max_value())
  length = each(1..30)
  items = [item(0, length, value), item(length, 31, value), item(31, 32, each(-1e9, 1e9))]
  expect means(items, [0, 32], Weighting([stretch(31, 32, 0)], elsewhere: 1)) == [value]
}

test "huge values and weights neither overflow nor drown small ones" {
  all = [Int.min_value(), Int.max_value()]
  largest = F64.max_value()
  heavy = Weighting([], elsewhere: Int.max_value())
  expect means([item(all[0], all[1], largest), item(all[0], all[1], 0.0)], all, heavy)
    == [largest / 2.0]
  expect means([item(0, 1, largest), item(1, 3, 1.0), item(3, 4, -largest)], [0, 4]) == [0.5]
}

test "a value that isn't finite is refused" {
  bad = each(F64.infinity(), -F64.infinity(), 0.0 / 0.0)
  expect averages([item(0, 1, 1.0), item(1, 2, bad)], [0, 2]) fails NotFinite { item: 1 }
  expect "{NotFinite { item: 1 }}" == "item 1 isn't a finite number"
}

test "the first value that isn't finite is reported, then bad boundaries, then an empty item" {
  empty = item(7, 7, 1.0)
  not_finite = [empty, item(0, 1, F64.infinity()), item(1, 2, 0.0 / 0.0)]
  expect averages(not_finite, []) fails NotFinite { item: 1 }

  finite = [empty, item(0, 1, 2.0), item(1, 2, 3.0)]
  expect averages(finite, []) fails CutError.no_boundaries
  expect averages(finite, [0, 2]) fails CutError.empty_item(0)
}

// With small whole values, the model's one division is the nearest float to the true mean.
test "averages agree with a count of positions" (scene: Scene<i16>) {
  whole = scene.bills()
  for period in averages(as_readings(whole), scene.boundaries(), scene.weighting()) {
    readings = positions(period.span).flat_map(at => {
      whole.filter(each => is_in(at, each.span)).map(each => (scene.weigh([at]), each.value))
    })

    weight = readings.sum(reading => reading.0)
    expect period.value
      == if readings.is_empty() {
        none
      } else if weight == 0 {
        some(F64(readings.sum(reading => reading.1)) / F64(readings.size))
      } else {
        some(F64(readings.sum(reading => reading.0 * reading.1)) / F64(weight))
      }
  }
}

test "an average lies among its values, whatever their order" (scene: Scene<F64>) {
  items = scene.items()
  if items.any(each => not each.value.is_finite()) {
    expect averages(items, scene.boundaries()) fails NotFinite { .. }
    return
  }

  periods = averages(items, scene.boundaries(), scene.weighting())
  for period in periods {
    mean = period.value else continue
    expect period.pieces.any(piece => piece.value <= mean)
    expect period.pieces.any(piece => piece.value >= mean)
  }

  expect means(items.reversed(), scene.boundaries(), scene.weighting())
    == periods.map(period => period.value)
}

// Every finite float is a whole number of these units, which are each 2^-1074.
fn in_smallest_units(value: F64) -> Integer {
  (fraction, exponent) = value.frexp()
  digits = Integer.from_float(fraction.ldexp(53)) else panic("the value is finite")
  digits.shl(exponent + 1074).shr(53)
}

// Works out the mean with no rounding at all, and then returns the nearest float.
fn true_mean(pieces: [Piece<F64>]) -> F64 {
  by_length = pieces.all(piece => piece.weight == 0)
  var sum = Integer.from_int(0), total = Integer.from_int(0)
  for piece in pieces {
    weight = Integer.from_i128(if by_length { piece.span.length() } else { piece.weight })
    sum = sum.add(in_smallest_units(piece.value).mul(weight))
    total = total.add(weight)
  }

  sum.divide_to_float(total.shl(1074)) else panic("a mean is no larger than its values")
}

// The sum, the total weight and their quotient are each rounded once, so a mean may be three floats
// away from the nearest one.
fn expect_true_means(items: [Item<F64>], boundaries: [Int], weighting: Weighting) {
  for period in averages(items, boundaries, weighting) {
    mean = period.value else continue
    var low = true_mean(period.pieces), high = low
    for _ in 0..3 {
      (low, high) = (low.nextafter(-F64.infinity()), high.nextafter(F64.infinity()))
    }

    expect low <= mean
    expect mean <= high

    // This is from before the clamp, which could hide a mean that's far out.
    unclamped = weighted_mean(period.pieces)
    expect low <= unclamped
    expect unclamped <= high
  }
}

// Returns a number from 0 up, whose count of bits is as likely to be small as large.
fn of_any_size(edit rng: Rng, most_bits: Int) -> Int {
  Int(rng.next() >> 1 >> (63 - rng.between(0, most_bits)))
}

// Returns a finite float with any sign and digits, and an exponent near this one of the 2047.
fn float_near(edit rng: Rng, exponent: Int, spread: Int) -> F64 {
  drawn = rng.between(exponent - spread, exponent + spread).clamp(0, 2046)
  F64.from_bits((rng.next() & 0x800f_ffff_ffff_ffff) | (u64(drawn) << 52))
}

// Values of like size all show in their mean, where one that's far larger would hide the rest. So
// most rounds draw them close together: near the smallest float, the largest, or `huge`. Some add
// an item that nearly cancels another.
test "an average is its true mean, for values, spans and weights of any size" (seed: u64) {
  var rng = random.new(seed)
  for _ in 0..30 {
    exponent = [0, 2046, 1023 + 500, rng.below(2047)][rng.below(4)]
    spread = [0, 3, 60, 2046][rng.below(4)]
    reach = of_any_size(edit rng, 61) + 1
    var items = List<Item<F64>>()
    for _ in 0..rng.between(1, 4) {
      start = rng.between(-reach, reach)
      end = start + rng.between(1, reach)
      value = float_near(edit rng, exponent, spread)
      items.push(item(start, end, value))
      if rng.chance(0.3) { items.push(item(start, end + 1, -value)) }
    }

    heavy = stretch(0, rng.between(1, reach), of_any_size(edit rng, 63))
    weighting = Weighting([heavy], elsewhere: of_any_size(edit rng, 63))
    expect_true_means(items, [-2 * reach, rng.between(-reach, reach), 2 * reach], weighting)
  }
}

test "values that nearly cancel leave their true mean, though no float holds their weights" {
  long = 1 << 60
  items = [item(0, long + 1, 3e20), item(0, long, -3e20)]
  expect means(items, [0, long + 1]) == [3e20 / 2.0.powi(61)]
}

test "tiny values all count, even beside huge ones that cancel" {
  tiny = List.filled_by(1000, at => item(at, at + 1, if at % 2 == 0 { 1e-322 } else { 3e-322 }))
  expect_true_means(tiny, [0, 1000], Weighting.even())
  opposite = [item(0, 2, F64.max_value()), item(0, 2, -F64.max_value())]
  expect_true_means(tiny + opposite, [0, 1000], Weighting.even())
}

test "tiny values with long spans keep their last digits" {
  items = [
    item(0, 2715846600760268, -7.83591067167159e-309),
    item(0, 2715846600760283, 7.83591067167159e-309),
    item(0, 5790813413189079, -1.941744520378401e-308),
    item(0, 9606465662171644, -1.363283560582442e-308),
  ]

  expect_true_means(items, [0, Int.max_value()], Weighting.even())
}

// The huge values add up to more digits than a float has, and a smaller one cancels all but the
// last.
test "no digit is lost between the sums of huge values and of the rest" {
  last_digit = huge * F64.epsilon()
  items = [
    item(0, 1 << 60, huge),
    item(0, 1, huge + last_digit),
    item(0, (1 << 61) + 2, -huge / 2.0),
  ]

  expect means(items, [0, 1 << 62]) == [last_digit / F64(3 << 60)]
}

test "huge values are canceled exactly by their halves over twice the length" (seed: u64) {
  var rng = random.new(seed)
  var items = [item(0, 1, 1.0)].list()
  for _ in 0..4 {
    (length, value) = (of_any_size(edit rng, 61) + 1, float_near(edit rng, 1023 + 500, 0))
    items += [item(0, length, value), item(0, 2 * length, -value / 2.0)]
  }

  weighting = Weighting([], elsewhere: of_any_size(edit rng, 63))
  expect_true_means(items, [0, Int.max_value()], weighting)
}
