// Measures the spans that estimates are based on. Those can overlap, and each can hold every item,
// so they're measured together, as differences of running sums.

part of recut

// The positions just before a gap, with the coverage that `totals` would give them as a period. The
// total is that of its pieces, leaving out those that weigh 0 unless they all do.
pub data Basis {
  span: Span,
  total: Int,
  covered_length: i128,
  covered_weight: i128,
  overlapped_length: i128,  // How many of its positions lie in two or more items.
}

// `covered` holds the positions that the items cover. The spans' starts are in order, as are their
// ends.
fn measure_bases(
  spans: [Span],
  items: [Item<Int>],
  covered: Merged,
  weighting: Weighting,
) -> List<Basis> fails EstimateTooLarge {
  proved require are_runs_of(covered.runs, items), are_repeats_of(covered.repeats, items)
  proved require move_forward(spans)
  claim if succeeds {
    result.size == spans.size and every at, span in spans {
      result[at].exact() == exact_basis(span.start, span.end, items, weighting)
    }
  }

  claim if fails EstimateTooLarge(error) {
    error is :basis_total(end) and any span in spans {
      span.end == end and not fits(exact_basis(span.start, span.end, items, weighting).total)
    }
  }

  // A piece that weighs 0 has a share only if its whole item weighs 0.
  weightless = items.filter(item => weighting.weight_of(item.span) == 0)
  prove weightless == weightless_among(items, weighting)
  weightless_totals = totals_in(weightless, spans, weighting)
  recorded_totals = totals_in(items, spans, weighting)
  even = Weighting.even()
  lengths = covered_weights(spans, covered.runs, even)
  weights = covered_weights(spans, covered.runs, weighting)
  overlapped = covered_weights(spans, covered.repeats, even)

  var bases = List<Basis>()
  for at, span in spans {
    invariant bases.size == at and every done, basis in bases {
      basis.exact() == exact_basis(spans[done].start, spans[done].end, items, weighting)
    }

    proof runs_cover_as_items_do(covered.runs, items, span.start, span.end, weighting, even)
    proof repeats_are_overlapped(covered.repeats, items, span.start, span.end, even)
    proof weightless_items_are_left_out(items, span, weighting)
    left_out = if weights[at] == 0 { 0 } else { weightless_totals[at] }
    total = Int.of(recorded_totals[at] - left_out) else fail :basis_total(span.end)
    bases.push(Basis {
      span,
      total,
      covered_length: lengths[at],
      covered_weight: weights[at],
      overlapped_length: overlapped[at],
    })
  }

  bases
}

// Returns how much of the items' values falls in each span.
fn totals_in(items: [Item<Int>], spans: [Span], weighting: Weighting) -> List<i128> {
  proved require move_forward(spans), every item in items { item.span.start < item.span.end }
  claim result.size == spans.size
  claim every at, sum in result {
    sum == total_in(items, spans[at], weighting) and is_sum_of(sum, 2 * items.size)
  }

  before_starts = totals_before(items, spans.map(span => span.start), weighting)
  before_ends = totals_before(items, spans.map(span => span.end), weighting)
  List.filled_by(spans.size, at => before_ends[at] - before_starts[at])
}

// Returns how much of the items' values falls before each position. The positions are in order.
fn totals_before(items: [Item<Int>], positions: [Int], weighting: Weighting) -> List<i128> {
  proved require never_falls(positions), every item in items { item.span.start < item.span.end }
  claim result.size == positions.size
  claim every at, sum in result {
    sum == total_before(items, positions[at], weighting) and is_sum_of(sum, items.size)
  }

  // What falls between each position and the one before it.
  var steps = List.filled(positions.size, i128(0))
  for index, item in items {
    invariant steps.size == positions.size and every at, step in steps {
      step == step_at(at, items[..index], positions, weighting) and is_sum_of(step, 2 * index)
    }

    add_to_steps(edit steps, item, positions, weighting)
  }

  var sums = List<i128>(), sum: i128 = 0
  for at, step in steps {
    invariant sum == if at == 0 { 0 } else { total_before(items, positions[at - 1], weighting) }

    proof running_total_is_bounded(items, positions[at], weighting)
    sum += step
    sums.push(sum)
  }

  sums
}

// Visits just the positions inside the item, and the first one after it.
fn add_to_steps(edit steps: List<i128>, item: Item<Int>, positions: [Int], weighting: Weighting) {
  proved require steps.size == positions.size, never_falls(positions)
  proved require item.span.start < item.span.end
  proved require every step in steps { is_sum_of(step, 2 * Size.max_items()) }
  claim steps.size == positions.size
  claim every at, step in steps {
    step == (old steps)[at] + item_step_at(at, item, positions, weighting)
      and is_sum_of(step - (old steps)[at], 2)
  }

  var added = 0
  first = positions.partition_point(position => position <= item.span.start)
  for at in first..positions.size {
    invariant added == if at == 0 { 0 } else { rounded_before(item, positions[at - 1], weighting) }
    invariant every done in 0..at {
      steps[done] == (old steps)[done] + item_step_at(done, item, positions, weighting)
        and is_sum_of(steps[done] - (old steps)[done], 2)
    }

    amount = amount_before(item, positions[at], weighting)
    steps[at] += i128(amount) - added
    added = amount
    if positions[at] >= item.span.end { break }
  }
}

// Returns the weight that the runs cover in each span.
fn covered_weights(spans: [Span], runs: [Span], weighting: Weighting) -> List<i128> {
  proved require are_apart(runs), every span in spans { span.start <= span.end }
  claim result.size == spans.size
  claim every at, span in spans { result[at] == weight_covered(runs, span, weighting) }

  // The weight of the first 0 runs, the first 1, and so on.
  var sums: List<i128> = [0]
  for at, run in runs {
    invariant sums.size == at + 1
      and every count, sum in sums { sum == weight_of_first(count, runs, weighting) }

    proof run_adds_its_weight(runs, at, run.end, weighting)
    sums.push(sums[at] + weighting.weight_of(run))
  }

  spans.map(span => {
    covered_before(span.end, runs, sums, weighting)
      - covered_before(span.start, runs, sums, weighting)
  })
}

fn covered_before(position: Int, runs: [Span], sums: [i128], weighting: Weighting) -> i128 {
  proved require are_apart(runs), sums.size == runs.size + 1
  proved require every count, sum in sums { sum == weight_of_first(count, runs, weighting) }
  claim result == weight_covered(runs, Span(Int.min_value(), position), weighting) and result >= 0

  at = runs.partition_point(run => run.end <= position)
  proof run_adds_its_weight(runs, at, position, weighting)
  run = runs.get(at) else return sums[at]
  sums[at] + weighting.weight_of(Span(run.start, position))
}

// The claims are written in terms of these definitions.

// A Basis whose numbers have no limits.
pub spec data ExactBasis {
  start: Int,
  end: Int,
  total: Int,
  covered_length: Int,
  covered_weight: Int,
  overlapped_length: Int,
}

pub spec fn Basis.exact(self) -> ExactBasis {
  ExactBasis {
    start: @span.start,
    end: @span.end,
    total: @total,
    covered_length: @covered_length,
    covered_weight: @covered_weight,
    overlapped_length: @overlapped_length,
  }
}

pub spec fn exact_basis(
  start: Int,
  end: Int,
  items: [Item<Int>],
  weighting: Weighting,
) -> ExactBasis {
  positions = range_list(start, end)
  covered_weight = positions.sum(position => if is_covered(position, items) {
    weighting.weight_at(position)
  } else {
    0
  })

  ExactBasis {
    start,
    end,
    total: if covered_weight == 0 {
      total_before(items, end, weighting) - total_before(items, start, weighting)
    } else {
      items.sum(item => weighted_share(item, start, end, weighting))
    },
    covered_length: positions.count(position => is_covered(position, items)),
    covered_weight,
    overlapped_length: positions.count(position => is_overlapped(position, items)),
  }
}

// The share of the item's piece from start to end, or 0 if that piece weighs 0.
spec fn weighted_share(item: Item<Int>, start: Int, end: Int, weighting: Weighting) -> Int {
  (from, to) = (max(item.span.start, start), min(item.span.end, end))
  if from >= to or weighting.exact_weight(Span(from, to)) == 0 { return 0 }
  exact_share(item, Span(from, to), weighting)
}

pub spec fn is_covered(position: Int, items: [Item<Int>]) -> Bool {
  any item in items { item.span.start <= position < item.span.end }
}

pub spec fn is_overlapped(position: Int, items: [Item<Int>]) -> Bool {
  items.count(item => item.span.start <= position < item.span.end) >= 2
}
