// Averages, such as a temperature or a price, which hold at every position of their spans.

part of recut

// The item at this index is infinite or NaN, which would spoil every period that it touches.
pub data NotFinite { item: Int }

NotFinite is Shown {
  fn text(self) -> Text { "item {@item} isn't a finite number" }
}

// Gives each period the mean of the values in it, with each counted by its piece's weight. A gap
// doesn't count.
pub fn averages(
  items: [Item<F64>],
  boundaries: [Int],
  weighting: Weighting = Weighting.even(),
) -> List<Period<F64>> fails CutError | MissingWeight | NotFinite {
  claim never panics except [mean_is_nan]
  claim succeeds
    == (can_cut(items, boundaries)
      and weighs_periods(weighting, boundaries)
      and items.all(item => item.value.is_finite()))
  claim if fails CutError(error) { is_at_fault(error, items, boundaries) }
  claim if fails MissingWeight(error) {
    can_cut(items, boundaries) and is_first_missing(error.position, boundaries, weighting)
  }

  claim if fails NotFinite(error) {
    0 <= error.item < items.size and not items[error.item].value.is_finite()
  }

  claim if succeeds {
    is_cut_of(result, items, boundaries, weighting) and keeps_values(result, items)
  }

  claim if succeeds {
    every period in result {
      if period.value is some(mean) { lies_among(mean, period.pieces) }
    }
  }

  claim if succeeds {
    every period in result {
      if period.value is some(mean) and weighted_mean(period.pieces) returns unclamped {
        stands_for(mean, unclamped, period.pieces)
      }
    }
  }

  // An average depends on its pieces alone.
  claim if succeeds {
    every period in result { is_average_of(period.value, period.pieces) }
  }

  if items.find_where(item => not item.value.is_finite()) is some(index) {
    fail NotFinite { item: index }
  }

  found = slots(items, boundaries)
  check_weights(weighting, span_of_periods(boundaries))
  found.map(slot => period_with_average(slot, items, weighting))
}

fn period_with_average(slot: Slot, items: [Item<F64>], weighting: Weighting) -> Period<F64> {
  proved require slot.items == overlapping(items, items.size, slot.span)
  proved require slot.span.start < slot.span.end
  proved require every item in items { item.value.is_finite() }
  claim is_period_of(result, items, slot.span, weighting)
  claim every piece in result.pieces { identical(piece.value, items[piece.item].value) }
  claim if result.value is some(mean) { lies_among(mean, result.pieces) }
  claim if result.value is some(mean) and weighted_mean(result.pieces) returns unclamped {
    stands_for(mean, unclamped, result.pieces)
  }

  claim is_average_of(result.value, result.pieces)

  pieces = slot.pieces(items, weighting)
  prove every piece in pieces { piece.weight >= 0 } by {
    weights_add_up(weighting, piece.span.start, piece.span.start, piece.span.end)
  }

  slot.period(average(pieces), pieces, weighting)
}

fn average(pieces: [Piece<F64>]) -> F64? {
  proved require every piece in pieces { piece.value.is_finite() and piece.weight >= 0 }
  claim (result is none) == pieces.is_empty()
  claim if result is some(mean) { lies_among(mean, pieces) }
  claim if result is some(mean) and weighted_mean(pieces) returns unclamped {
    stands_for(mean, unclamped, pieces)
  }

  if pieces.is_empty() { return none }

  mean = weighted_mean(pieces)
  if mean.is_nan() { mean_is_nan() }

  // Rounding can take the mean just past the values that count, even if they're all the same.
  is_weightless = pieces.all(piece => piece.weight == 0)
  var lowest = F64.infinity(), highest = -F64.infinity()
  for at, piece in pieces {
    invariant lowest == F64.infinity()
      or any each in pieces { counts(each, pieces) and each.value == lowest }
    invariant highest == -F64.infinity()
      or any each in pieces { counts(each, pieces) and each.value == highest }
    invariant every each in pieces[..at] {
      if counts(each, pieces) { lowest <= each.value <= highest }
    }

    if is_weightless or piece.weight > 0 {
      (lowest, highest) = (min(lowest, piece.value), max(highest, piece.value))
    }
  }

  mean.clamp(lowest, highest)
}

// No proof rules this out, since the exact sums in `math` have no claims.
fn mean_is_nan() -> never { panic("the mean of finite values is a number") }

// The weights add up to less than 2^177, so values below `huge` can't overflow a sum. Others are
// multiplied by `shrink`, which loses nothing. Small values mustn't be, since `math` drops the
// digits of a product that are below the smallest float.
const huge = F64(1.0).ldexp(500)
const shrink = F64(1.0).ldexp(-300)

// Returns the mean to within three floats, which may take it past the values or to infinity. Exact
// sums make the order of the pieces irrelevant.
fn weighted_mean(pieces: [Piece<F64>]) -> F64 {
  is_weightless = pieces.all(piece => piece.weight == 0)
  var total = math.ExactSum.new(), sum = math.ExactSum.new(), shrunk = math.ExactSum.new()
  for piece in pieces {
    // Rounding a weight would spoil a mean whose values nearly cancel, so it's entered in parts.
    for part in short_parts(if is_weightless { piece.span.length() } else { piece.weight }) {
      if part == 0 { continue }
      total.add(F64(part))
      if piece.value.abs() < huge {
        sum.add_product(piece.value, F64(part))
      } else {
        shrunk.add_product(piece.value * shrink, F64(part))
      }
    }
  }

  // If the shrunken sum is still huge, the other is too small to show beside it. If not, it has
  // about 350 binary digits at most, and they're moved to the other, 53 at a time.
  for _ in 0..7 {
    digits = shrunk.value()
    if digits == 0.0 { break }
    if digits.abs() >= huge { return digits / total.value() / shrink }
    shrunk.add(-digits)
    sum.add(digits / shrink)
  }

  sum.value() / total.value()
}

// Each part has at most 53 binary digits in a row, and then zeros, so a float holds it exactly.
fn short_parts(weight: i128) -> [i128; 3] {
  claim result[0] + result[1] + result[2] == weight

  low = weight % (1 << 53)
  middle = (weight - low) % (1 << 106)
  [low, middle, weight - low - middle]
}

// The claims are written in terms of these definitions.

// Whether the value is, to the bit, what `average` works out from these pieces.
spec fn is_average_of(value: F64?, pieces: [Piece<F64>]) -> Bool {
  pieces.size <= Size.max_items()
    and (every piece in pieces { piece.value.is_finite() and piece.weight >= 0 })
    and average(pieces) returns _
    and identical(value, average(pieces))
}

// A piece that weighs 0 counts for nothing beside any other.
spec fn counts(piece: Piece<F64>, pieces: [Piece<F64>]) -> Bool {
  piece.weight > 0 or every other in pieces { other.weight == 0 }
}

// Whether the number is between two values that count, or equal to one. It can't be if it's NaN.
pub spec fn lies_among(number: F64, pieces: [Piece<F64>]) -> Bool {
  (any piece in pieces { counts(piece, pieces) and piece.value <= number })
    and any piece in pieces { counts(piece, pieces) and number <= piece.value }
}

// Whether the mean is the unclamped one, or if that's outside the values that count, the nearest of
// them. `estimate` has nothing to do with accruals, but importers may pass it by that label.
pub spec fn stands_for(mean: F64, estimate: F64, pieces: [Piece<F64>]) -> Bool {
  unclamped = estimate
  mean == unclamped
    or (every piece in pieces {
      if counts(piece, pieces) { unclamped < mean <= piece.value }
    })
    or every piece in pieces {
      if counts(piece, pieces) { piece.value <= mean < unclamped }
    }
}
