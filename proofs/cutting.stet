// Lemmas about coverage.

part of cutting

proof fn runs_count_once(runs: [Span], start: Int, end: Int, weighting: Weighting) {
  require are_apart(runs), start <= end
  require every run in runs { start <= run.start and run.end <= end }
  decreases end - start

  claim runs.sum(run => run.end - run.start)
    == range_list(start, end).count(position => covers(runs, position))
  claim runs.sum(run => weighting.exact_weight(run))
    == range_list(start, end)
      .sum(position => if covers(runs, position) { weighting.weight_at(position) } else { 0 })

  if runs.size > 0 {
    last = runs[runs.size - 1]
    earlier = runs[..runs.size - 1]
    runs_count_once(earlier, start, last.start, weighting)
    weight_is_by_position(weighting, last.start, last.end)
    prove every position in start..last.start {
      covers(runs, position) == covers(earlier, position)
    }

    prove every position in last.start..last.end { covers(runs, position) }
    prove every position in last.end..end { not covers(runs, position) }
    prove range_list(start, end)
      == range_list(start, last.start)
        + range_list(last.start, last.end)
        + range_list(last.end, end)
  }
}

// Neighboring periods are all unknown exactly when no item overlaps the span that they make.
pub proof fn neighbors_are_unknown<Value: Owned>(
  periods: [Period<Value>],
  items: [Item<Value>],
  boundaries: [Int],
  weighting: Weighting,
  from: Int,
  to: Int,
) {
  require 0 <= from <= to <= periods.size
  require is_rising(boundaries), is_cut_of(periods, items, boundaries, weighting)

  claim (every at in from..to { periods[at].value is none }) == every item in items {
    not overlaps(item.span, Span(boundaries[from], boundaries[to]))
  }

  if from < to {
    neighbors_are_unknown(periods, items, boundaries, weighting, from, to - 1)
  }
}

pub proof fn full_count_leaves_no_gap(parts: [Span], start: Int, end: Int) {
  require start <= end
  decreases end - start

  claim (range_list(start, end).count(position => covers(parts, position)) == end - start)
    == every position in start..end { covers(parts, position) }

  if start < end { full_count_leaves_no_gap(parts, start, end - 1) }
}
