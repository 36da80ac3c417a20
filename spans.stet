// Spans of whole-number positions, such as days, seconds or meters.

part proofs/spans

// The positions from start up to, but not including, end.
pub data Span { start: Int, end: Int }

pub fn Span.new(start: Int, end: Int) -> Span {
  claim result.start == start and result.end == end

  Span { start, end }
}

// This is an i128 because a span can be longer than the largest Int.
pub fn Span.length(self) -> i128 { i128(@end) - @start }

pub fn Span.is_empty(self) -> Bool { @end <= @start }

pub fn Span.has(self, position: Int) -> Bool { @start <= position < @end }

// Returns the positions that are in both spans. The result is empty if there are none.
pub fn Span.intersection(self, other: Span) -> Span {
  claim every position: Int {
    result.has(position) == (@has(position) and other.has(position))
  }

  Span(max(@start, other.start), min(@end, other.end))
}

// `runs` holds the positions that are in any span, and `repeats` those that are in two or more.
// Each is a list of spans that are in order and don't touch.
pub data Merged { runs: List<Span>, repeats: List<Span> }

pub fn merged(spans: [Span]) -> Merged {
  claim are_apart(result.runs) and are_apart(result.repeats)
  claim every position: Int { covers(result.runs, position) == covers(spans, position) }
  claim every position: Int {
    covers(result.repeats, position) == (depth(spans, position) >= 2)
  }

  in_order = spans.sorted_by(span => span.start)
  var runs = List<Span>(), repeats = List<Span>()
  for at, span in in_order {
    // No run or repeat starts after the last span that was added.
    invariant runs.size == 0 or (at > 0 and runs[runs.size - 1].start <= in_order[at - 1].start)
    invariant repeats.size == 0
      or (at > 0 and repeats[repeats.size - 1].start <= in_order[at - 1].start)
    invariant every position: Int { covers(runs, position) == covers(in_order[..at], position) }
    invariant every position: Int {
      covers(repeats, position) == (depth(in_order[..at], position) >= 2)
    }

    // Only the last run can reach into this span.
    if runs.last() is some(run) { add_to_runs(edit repeats, span.intersection(run)) }
    add_to_runs(edit runs, span)
  }

  Merged { runs, repeats }
}

fn add_to_runs(edit runs: List<Span>, span: Span) {
  proved require are_apart(runs), runs.size == 0 or runs[runs.size - 1].start <= span.start
  claim are_apart(runs) and (runs.size == 0 or runs[runs.size - 1].start <= span.start)
  claim every position: Int {
    covers(runs, position) == (covers(old runs, position) or span.start <= position < span.end)
  }

  if span.is_empty() { return }
  if edit runs.last() is some(run) and span.start <= run.end {
    run.end = max(run.end, span.end)
  } else {
    runs.push(span)
  }
}

// Returns the lowest position from `start` on that's in none of the runs.
pub fn first_outside(runs: [Span], start: Int) -> Int {
  proved require are_apart(runs)
  claim result >= start and not covers(runs, result)
  claim every position in start..result { covers(runs, position) }

  at = runs.partition_point(run => run.end <= start)
  if runs.get(at) is some(run) and run.has(start) { run.end } else { start }
}

// Returns the positions of the span that are in none of the runs, in order.
pub fn gaps_in(runs: [Span], span: Span) -> List<Span> {
  proved require are_apart(runs)
  claim are_apart(result)
  claim every position: Int {
    covers(result, position) == (span.has(position) and not covers(runs, position))
  }

  var gaps = List<Span>(), start = span.start
  first = runs.partition_point(run => run.end <= span.start)
  for at in first..runs.size {
    invariant start == if at == first { span.start } else { runs[at - 1].end }
    invariant start >= span.start and are_apart(gaps) and every gap in gaps { gap.end < start }
    invariant every position: Int {
      covers(gaps, position)
        == (span.has(position) and position < start and not covers(runs, position))
    }

    run = runs[at]
    if run.start >= span.end { break }
    if start < run.start { gaps.push(Span(start, run.start)) }
    start = run.end
  }

  if start < span.end { gaps.push(Span(start, span.end)) }
  gaps
}

pub spec fn covers(spans: [Span], position: Int) -> Bool {
  any span in spans { span.start <= position < span.end }
}

// How many of the spans the position is in.
pub spec fn depth(spans: [Span], position: Int) -> Int {
  spans.count(span => span.start <= position < span.end)
}

pub spec fn overlaps(a: Span, b: Span) -> Bool { max(a.start, b.start) < min(a.end, b.end) }

// The runs are in order, none is empty, and no two touch.
pub spec fn are_apart(runs: [Span]) -> Bool {
  every i, run in runs {
    run.start < run.end and every j in 0..i { runs[j].end < run.start }
  }
}

pub spec fn are_gaps_of(gaps: [Span], runs: [Span], span: Span) -> Bool {
  are_apart(gaps) and every position: Int {
    covers(gaps, position) == (span.has(position) and not covers(runs, position))
  }
}

// No span is empty, and neither their starts nor their ends ever fall.
pub spec fn move_forward(spans: [Span]) -> Bool {
  every i, span in spans {
    span.start < span.end
      and every j in 0..i { spans[j].start <= span.start and spans[j].end <= span.end }
  }
}
