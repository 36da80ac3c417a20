// Lemmas about coverage.

part of cutting

proof fn runs_count_once(runs: [Span], start: Int, end: Int, weighting: Weighting) {
  require are_apart(runs), Int.min_value() <= start <= end <= Int.max_value()
  require every run in runs { start <= run.start and run.end <= end }

  claim runs.sum(run => run.end - run.start)
    == range_list(start, end).count(position => covers(runs, position))
  claim runs.sum(run => weighting.exact_weight(run))
    == range_list(start, end)
      .sum(position => if covers(runs, position) { weighting.weight_at(position) } else { 0 })

  if runs.last() is some(last) {
    earlier = runs[..runs.size - 1]
    runs_count_once(earlier, start, end, weighting)
    run_adds_itself(runs, earlier, last, start, end, weighting)
  }
}

// Up to any end, a run that the earlier ones don't overlap adds its own length and weight.
proof fn run_adds_itself(
  runs: [Span],
  earlier: [Span],
  run: Span,
  start: Int,
  end: Int,
  weighting: Weighting,
) {
  require Int.min_value() <= start <= end <= Int.max_value(), start <= run.start < run.end
  require runs == earlier + [run], every each in earlier { each.end <= run.start }
  decreases end - start

  spec added = Span(run.start, min(run.end, end))
  claim range_list(start, end).count(position => covers(runs, position))
    == range_list(start, end).count(position => covers(earlier, position))
      + max(added.end - added.start, 0)
  claim weight_covered(runs, Span(start, end), weighting)
    == weight_covered(earlier, Span(start, end), weighting) + weighting.exact_weight(added)

  if start < end {
    run_adds_itself(runs, earlier, run, start, end - 1, weighting)
    prove covers(runs, end - 1) == (covers(earlier, end - 1) or run.has(end - 1))
    prove not (covers(earlier, end - 1) and run.has(end - 1))
  }
}

// Neighboring periods are all unknown exactly when no item overlaps the span that they make.
pub proof fn neighbors_are_unknown<Value: Owned>(
  periods: [Period<Value>],
  items: [Item<Value>],
  boundaries: [Int],
  weighting: Weighting,
  from: Int,
  to: Int,
) {
  require 0 <= from <= to <= periods.size
  require is_rising(boundaries), is_cut_of(periods, items, boundaries, weighting)

  claim (every at in from..to { periods[at].value is none }) == every item in items {
    not overlaps(item.span, Span(boundaries[from], boundaries[to]))
  }

  if from < to {
    neighbors_are_unknown(periods, items, boundaries, weighting, from, to - 1)
  }
}

// A position of a period is in as many of its pieces as it is items.
pub proof fn pieces_are_as_deep<Value: Owned>(
  pieces: [Piece<Value>],
  items: [Item<Value>],
  count: Int,
  span: Span,
  weighting: Weighting,
  position: Int,
) {
  require 0 <= count <= items.size, span.start <= position < span.end
  require pieces.size == overlapping(items, count, span).size
  require every at, piece in pieces {
    piece.item == overlapping(items, count, span)[at] and is_piece_of(piece, items, span, weighting)
  }

  claim depth(pieces.map(piece => piece.span), position) == count_over(position, items[..count])

  if count > 0 {
    earlier = if overlaps(items[count - 1].span, span) { pieces[..pieces.size - 1] } else { pieces }
    pieces_are_as_deep(earlier, items, count - 1, span, weighting, position)
  }
}
