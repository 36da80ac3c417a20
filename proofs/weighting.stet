// Lemmas about weights. Those that make a Span require its ends to fit in an Int, which an
// importer's release doesn't infer.

part of weighting

// A span weighs what its positions do.
pub proof fn weight_is_by_position(weighting: Weighting, start: Int, end: Int) {
  require Int.min_value() <= start <= end <= Int.max_value()
  decreases end - start

  claim weighting.exact_weight(Span(start, end))
    == range_list(start, end).sum(position => weighting.weight_at(position))

  if start < end { weight_is_by_position(weighting, start, end - 1) }
}

// No span weighs less than 0, and cutting one in two doesn't change its weight.
pub proof fn weights_add_up(weighting: Weighting, start: Int, middle: Int, end: Int) {
  require Int.min_value() <= start <= middle <= end <= Int.max_value()

  claim weighting.exact_weight(Span(start, middle)) >= 0
  claim weighting.exact_weight(Span(middle, end)) >= 0
  claim weighting.exact_weight(Span(start, middle)) + weighting.exact_weight(Span(middle, end))
    == weighting.exact_weight(Span(start, end))

  running_weight_rises(weighting.segments, start, middle)
  running_weight_rises(weighting.segments, middle, end)
}

proof fn found_by_segment(segments: [Segment], at: Int, position: Int) {
  require 0 <= at < segments.size, segments[at].start <= position
  require every later in at + 1..segments.size { segments[later].start > position }

  claim running_weight(segments, position) == extended(segments[at], position)

  if at < segments.size - 1 {
    found_by_segment(segments[..segments.size - 1], at, position)
  }
}

proof fn running_weight_rises(segments: [Segment], low: Int, high: Int) {
  require are_chained(segments), low <= high

  claim running_weight(segments, low) <= running_weight(segments, high)

  last = segments[segments.size - 1]
  earlier = segments[..segments.size - 1]
  if segments.size == 1 or last.start <= low {
    // Both positions are in the last segment.
    mul_monotonic(low - last.start, high - last.start, last.weight)
  } else if high < last.start {
    running_weight_rises(earlier, low, high)
  } else {
    // It rises up to the start of the last segment, and that segment carries on from there.
    running_weight_rises(earlier, low, last.start)
  }
}
