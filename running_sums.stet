// Measures many spans at once. They can overlap, and each can hold every item, so going through
// them one at a time would be too slow. Each gets the difference of a running sum at its two ends.

part of recut

// Returns how much of the items' values falls in each span.
fn sum_each_span(items: [Item<Int>], spans: [Span], weighting: Weighting) -> List<i128> {
  proved require move_forward(spans), none_is_empty(items)
  claim result.size == spans.size
  claim every at, sum in result {
    sum == total_in(items, spans[at], weighting) and is_sum_of(sum, 2 * items.size)
  }

  before_starts = sum_up_to_each(items, spans.map(span => span.start), weighting)
  before_ends = sum_up_to_each(items, spans.map(span => span.end), weighting)
  List.filled_by(spans.size, at => before_ends[at] - before_starts[at])
}

// Returns how much of the items' values falls before each position. The positions are in order.
fn sum_up_to_each(items: [Item<Int>], positions: [Int], weighting: Weighting) -> List<i128> {
  proved require never_falls(positions), none_is_empty(items)
  claim result.size == positions.size
  claim every at, sum in result {
    sum == total_before(items, positions[at], weighting) and is_sum_of(sum, items.size)
  }

  // What falls between each position and the one before it.
  var increments = List.filled(positions.size, i128(0))
  for index, item in items {
    invariant increments.size == positions.size and every at, increment in increments {
      increment == increment_at(at, items[..index], positions, weighting)
        and is_sum_of(increment, 2 * index)
    }

    add_to_increments(edit increments, item, positions, weighting)
  }

  var sums = List<i128>(), sum: i128 = 0
  for at, increment in increments {
    invariant sum == if at == 0 { 0 } else { total_before(items, positions[at - 1], weighting) }

    proof running_total_is_bounded(items, positions[at], weighting)
    sum += increment
    sums.push(sum)
  }

  sums
}

// Visits just the positions inside the item, and the first one after it.
fn add_to_increments(
  edit increments: List<i128>,
  item: Item<Int>,
  positions: [Int],
  weighting: Weighting,
) {
  proved require increments.size == positions.size, never_falls(positions)
  proved require item.span.start < item.span.end
  proved require every increment in increments { is_sum_of(increment, 2 * Size.max_items()) }
  claim increments.size == positions.size
  claim every at, increment in increments {
    increment == (old increments)[at] + item_increment_at(at, item, positions, weighting)
      and is_sum_of(increment - (old increments)[at], 2)
  }

  var added = 0
  first = positions.partition_point(position => position <= item.span.start)
  for at in first..positions.size {
    invariant added == if at == 0 { 0 } else { rounded_before(item, positions[at - 1], weighting) }
    invariant every done in 0..at {
      increments[done]
          == (old increments)[done] + item_increment_at(done, item, positions, weighting)
        and is_sum_of(increments[done] - (old increments)[done], 2)
    }

    amount = amount_before(item, positions[at], weighting)
    increments[at] += i128(amount) - added
    added = amount
    if positions[at] >= item.span.end { break }
  }
}

// Returns the weight that the runs cover in each span.
fn weigh_each_span(spans: [Span], runs: [Span], weighting: Weighting) -> List<i128> {
  proved require are_apart(runs), every span in spans { span.start <= span.end }
  claim result.size == spans.size
  claim every at, span in spans { result[at] == weight_covered(runs, span, weighting) }

  // The weight of the first 0 runs, the first 1, and so on.
  var sums: List<i128> = [0]
  for at, run in runs {
    invariant sums.size == at + 1
      and every count, sum in sums { sum == weight_of_first(count, runs, weighting) }

    proof run_adds_its_weight(runs, at, run.end, weighting)
    sums.push(sums[at] + weighting.weight_of(run))
  }

  spans.map(span => {
    covered_before(span.end, runs, sums, weighting)
      - covered_before(span.start, runs, sums, weighting)
  })
}

fn covered_before(position: Int, runs: [Span], sums: [i128], weighting: Weighting) -> i128 {
  proved require are_apart(runs), sums.size == runs.size + 1
  proved require every count, sum in sums { sum == weight_of_first(count, runs, weighting) }
  claim result == weight_covered(runs, Span(Int.min_value(), position), weighting) and result >= 0

  at = runs.partition_point(run => run.end <= position)
  proof run_adds_its_weight(runs, at, position, weighting)
  run = runs.get(at) else return sums[at]
  sums[at] + weighting.weight_of(Span(run.start, position))
}
