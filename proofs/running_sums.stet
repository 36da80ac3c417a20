// Lemmas about running sums.

part of recut

spec fn never_falls(positions: [Int]) -> Bool {
  every i in 0..positions.size {
    every j in 0..i { positions[j] <= positions[i] }
  }
}

// Whether so many Ints could add up to this.
spec fn is_sum_of(sum: Int, count: Int) -> Bool {
  count * Int.min_value() <= sum <= count * -Int.min_value()
}

spec fn item_increment_at(at: Int, item: Item<Int>, positions: [Int], weighting: Weighting) -> Int {
  if at < 0 or at >= positions.size { return 0 }
  rounded_before(item, positions[at], weighting)
    - if at == 0 { 0 } else { rounded_before(item, positions[at - 1], weighting) }
}

spec fn increment_at(at: Int, items: [Item<Int>], positions: [Int], weighting: Weighting) -> Int {
  if at < 0 or at >= positions.size { return 0 }
  total_before(items, positions[at], weighting)
    - if at == 0 { 0 } else { total_before(items, positions[at - 1], weighting) }
}

proof fn running_total_is_bounded(items: [Item<Int>], position: Int, weighting: Weighting) {
  claim is_sum_of(total_before(items, position, weighting), items.size)

  if items.last() is some(last) {
    running_total_is_bounded(items[..items.size - 1], position, weighting)
    if last.span.start < position < last.span.end {
      shares_are_fair(last, Span(last.span.start, position), weighting)
    }
  }
}

// The weight that the first so many runs cover.
spec fn weight_of_first(count: Int, runs: [Span], weighting: Weighting) -> Int {
  run = runs.get(count - 1) else return 0
  weight_covered(runs, Span(Int.min_value(), run.end), weighting)
}

// Between the ends of two runs, only the later one adds any weight.
proof fn run_adds_its_weight(runs: [Span], at: Int, position: Int, weighting: Weighting) {
  require are_apart(runs), 0 <= at <= runs.size, fits(position)
  require at == 0 or runs[at - 1].end <= position, at == runs.size or position <= runs[at].end

  spec weight = weight_covered(runs, Span(Int.min_value(), position), weighting)
  claim weight
    == weight_of_first(at, runs, weighting)
      + if at < runs.size { weighting.exact_weight(Span(runs[at].start, position)) } else { 0 }
  claim 0 <= weight <= i128.max_value()

  spec gap_start = if at == 0 { Int.min_value() } else { runs[at - 1].end }
  spec gap_end = if at < runs.size { min(runs[at].start, position) } else { position }
  weight_covered_adds_up(runs, Int.min_value(), gap_start, gap_end, weighting)
  weight_covered_adds_up(runs, Int.min_value(), gap_end, position, weighting)
  weight_covered_adds_up(runs, Int.min_value(), Int.min_value(), position, weighting)
  prove weighting.weight_of(Span(Int.min_value(), position)) <= i128.max_value()
}

proof fn weight_covered_adds_up(
  runs: [Span],
  start: Int,
  middle: Int,
  end: Int,
  weighting: Weighting,
) {
  require Int.min_value() <= start <= middle <= end <= Int.max_value()
  decreases end - middle

  spec added = weight_covered(runs, Span(middle, end), weighting)
  spec whole = weighting.exact_weight(Span(middle, end))
  claim weight_covered(runs, Span(start, end), weighting)
    == weight_covered(runs, Span(start, middle), weighting) + added
  claim 0 <= added <= whole
  claim if every position in middle..end { covers(runs, position) } { added == whole }
  claim if every position in middle..end { not covers(runs, position) } { added == 0 }

  if middle < end {
    weight_covered_adds_up(runs, start, middle, end - 1, weighting)
    weights_add_up(weighting, middle, end - 1, end)
  }
}
