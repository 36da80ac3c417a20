// Measures the spans that estimates are based on. Those can overlap, and each can hold every item,
// so they're measured together, as differences of running sums.

part of recut

// The positions just before a gap, with what `totals` would give them as a period.
pub data Basis { span: Span, total: Int, covered_length: i128, covered_weight: i128 }

// `runs` holds the positions that the items cover. The spans' starts are in order, as are their
// ends.
fn measure_bases(
  spans: [Span],
  items: [Item<Int>],
  runs: [Span],
  weighting: Weighting,
) -> List<Basis> fails EstimateTooLarge {
  before_starts = totals_before(items, spans.map(span => span.start), weighting)
  before_ends = totals_before(items, spans.map(span => span.end), weighting)
  lengths = covered_weights(spans, runs, Weighting.even())
  weights = covered_weights(spans, runs, weighting)

  var bases = List<Basis>()
  for at, span in spans {
    total = Int.of(before_ends[at] - before_starts[at]) else fail :basis_total(span.end)
    bases.push(Basis { span, total, covered_length: lengths[at], covered_weight: weights[at] })
  }

  bases
}

// Returns how much of the items' values falls before each position. The positions are in order.
fn totals_before(items: [Item<Int>], positions: [Int], weighting: Weighting) -> List<i128> {
  // What falls between each position and the one before it.
  var steps = List.filled(positions.size, i128(0))
  for item in items { add_to_steps(edit steps, item, positions, weighting) }

  var sums = List<i128>(), sum: i128 = 0
  for step in steps {
    sum += step
    sums.push(sum)
  }

  sums
}

// Visits just the positions inside the item, and the first one after it.
fn add_to_steps(edit steps: List<i128>, item: Item<Int>, positions: [Int], weighting: Weighting) {
  var added = 0
  for at in positions.partition_point(position => position <= item.span.start)..positions.size {
    amount = amount_before(item, positions[at], weighting)
    steps[at] += i128(amount) - added
    added = amount
    if positions[at] >= item.span.end { break }
  }
}

// Returns the weight that the runs cover in each span.
fn covered_weights(spans: [Span], runs: [Span], weighting: Weighting) -> List<i128> {
  // The weight of the first 0 runs, the first 1, and so on.
  var sums: List<i128> = [0]
  for at, run in runs { sums.push(sums[at] + weighting.weight_of(run)) }

  spans.map(span => {
    covered_before(span.end, runs, sums, weighting)
      - covered_before(span.start, runs, sums, weighting)
  })
}

fn covered_before(position: Int, runs: [Span], sums: [i128], weighting: Weighting) -> i128 {
  at = runs.partition_point(run => run.end <= position)
  run = runs.get(at) else return sums[at]
  sums[at] + weighting.weight_of(Span(run.start, position))
}
