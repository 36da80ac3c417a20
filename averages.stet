// Averages, such as a temperature or a price, which hold at every position of their spans.

part of recut

// The item at this index is infinite or NaN, which would spoil every period that it touches.
pub data NotFinite { item: Int }

NotFinite is Shown {
  fn text(self) -> Text { "item {@item} isn't a finite number" }
}

// Gives each period the mean of the values in it, with each counted by its piece's weight. A gap
// doesn't count.
pub fn averages(
  items: [Item<F64>],
  boundaries: [Int],
  weighting: Weighting = Weighting.even(),
) -> List<Period<F64>> fails CutError | NotFinite {
  claim succeeds == (can_cut(items, boundaries) and items.all(item => item.value.is_finite()))
  claim if fails CutError(error) { is_at_fault(error, items, boundaries) }
  claim if fails NotFinite(error) {
    0 <= error.item < items.size and not items[error.item].value.is_finite()
  }

  claim if succeeds {
    is_cut_of(result, items, boundaries, weighting) and keeps_values(result, items)
  }

  if items.find_where(item => not item.value.is_finite()) is some(index) {
    fail NotFinite { item: index }
  }

  slots(items, boundaries).map(slot => {
    pieces = slot.pieces(items, weighting)
    slot.period(average(pieces), pieces, weighting)
  })
}

fn average(pieces: [Piece<F64>]) -> F64? {
  if pieces.is_empty() { return none }

  // Rounding a weight would spoil a mean whose values nearly cancel. So a piece whose weight has
  // too many digits for a float is entered in parts that add up to it.
  is_weightless = pieces.all(piece => piece.weight == 0)
  var values = List<F64>(), weights = List<F64>()
  for piece in pieces {
    for part in short_parts(if is_weightless { piece.span.length() } else { piece.weight }) {
      if part == 0 { continue }
      values.push(piece.value)
      weights.push(F64(part))
    }
  }

  weighted_mean(values, weights)
}

// Each part has at most 53 binary digits in a row, and then zeros, so a float holds it exactly.
fn short_parts(weight: i128) -> [i128; 3] {
  claim result[0] + result[1] + result[2] == weight

  low = weight % (1 << 53)
  middle = (weight - low) % (1 << 106)
  [low, middle, weight - low - middle]
}

fn weighted_mean(values: [F64], weights: [F64]) -> F64 {
  require values.size == weights.size, values.size > 0

  // The weights are scaled to add up to less than 1, so that the sum can't overflow. The scale is a
  // power of two, which loses nothing. Exact sums make the order of the items irrelevant.
  total = math.exact_sum(weights)
  (scaled_total, _) = total.frexp()
  scale = scaled_total / total
  mean = math.exact_dot(values, weights.map(weight => weight * scale)) / scaled_total

  // Rounding can take the mean just past the values that count, even if they're all the same.
  var lowest = F64.infinity(), highest = -F64.infinity()
  for index, value in values {
    if weights[index] > 0.0 {
      (lowest, highest) = (min(lowest, value), max(highest, value))
    }
  }

  mean.clamp(lowest, highest)
}
