// Cuts items at the boundaries. Totals, averages and labels all start from here.

part proofs/cutting

import ./spans { Merged, Span, are_apart, covers, depth, merged, overlaps }
import ./weighting { Weighting }

// A value that was recorded over a span.
pub data Item<Value: Owned> { span: Span, value: Value }

// The part of one item that falls in one period.
pub data Piece<Value: Owned> {
  item: Int,  // The item's index in the caller's list.
  span: Span,
  weight: i128,
  value: Value,  // For a total, the piece's share of it. Otherwise, the item's own value.
}

// How much of a period has at least one item over it, by plain length and by weight.
pub data Coverage {
  covered_length: i128,
  length: i128,
  covered_weight: i128,
  weight: i128,
  overlapped_length: i128,  // How many of the period's positions lie in two or more items.
}

pub fn Coverage.is_complete(self) -> Bool { @covered_length == @length }

pub data Period<Value: Owned> {
  span: Span,
  value: Value?,               // This is none, for unknown, if nothing covers the period.
  pieces: List<Piece<Value>>,  // These are in the order of their items.
  coverage: Coverage,
}

// The numbers are indexes into the caller's lists.
pub type CutError = no_boundaries | boundary_out_of_order(Int) | empty_item(Int)

CutError is Shown {
  fn text(self) -> Text {
    match self {
      :no_boundaries => "there are no boundaries"
      :boundary_out_of_order(index) => "boundary {index} isn't after the one before it"
      :empty_item(index) => "item {index} doesn't end after it starts"
    }
  }
}

// The lowest position that a call needs a weight for, and that the weighting leaves out.
pub data MissingWeight { position: Int }

MissingWeight is Shown {
  fn text(self) -> Text { "position {@position} has no weight" }
}

// A period that has no value yet, with the indexes of the items that overlap it.
internal data Slot { span: Span, items: List<Int> }

internal fn check_cuts<Value: Owned>(items: [Item<Value>], boundaries: [Int]) fails CutError {
  claim succeeds == can_cut(items, boundaries)
  claim if fails CutError(error) { is_at_fault(error, items, boundaries) }

  if boundaries.is_empty() { fail :no_boundaries }
  for index in 1..boundaries.size {
    // Comparing neighbors is enough, since those before them already rise.
    invariant is_rising(boundaries[..index])

    if boundaries[index] <= boundaries[index - 1] { fail :boundary_out_of_order(index) }
  }

  // An empty item would belong to no period, so its total would be lost.
  if items.find_where(item => item.span.is_empty()) is some(index) { fail :empty_item(index) }
}

// Returns a slot for each two neighboring boundaries.
internal fn slots<Value: Owned>(items: [Item<Value>], boundaries: [Int]) -> List<Slot>
    fails CutError {
  claim succeeds == can_cut(items, boundaries)
  claim if fails CutError(error) { is_at_fault(error, items, boundaries) }
  claim if succeeds { result.size == boundaries.size - 1 }
  claim if succeeds {
    every at, slot in result {
      slot.span == Span(boundaries[at], boundaries[at + 1])
        and slot.items == overlapping(items, items.size, slot.span)
    }
  }

  check_cuts(items, boundaries)

  // An importer's release can't always learn this from `check_cuts`, which is generic.
  count = Size.of(boundaries.size - 1) else panic("there's at least one boundary")
  var found = List.filled_by(count, at => {
    Slot { span: Span(boundaries[at], boundaries[at + 1]), items: [] }
  })

  for index, item in items {
    // Each slot lists those of the items so far that overlap it.
    invariant every at, slot in found {
      slot.span == Span(boundaries[at], boundaries[at + 1])
        and slot.items == overlapping(items, index, slot.span)
    }

    add_to_slots(edit found, boundaries, index, item.span)
  }

  found
}

// Adds an item's index to just the slots that its span overlaps.
fn add_to_slots(edit found: List<Slot>, boundaries: [Int], index: Int, span: Span) {
  require found.size == boundaries.size - 1
  proved require is_rising(boundaries), span.start < span.end
  claim found.size == old found.size
  claim every at, slot in found {
    slot.span == (old found)[at].span
      and slot.items
        == if overlaps(span, Span(boundaries[at], boundaries[at + 1])) {
          (old found)[at].items + [index]
        } else {
          (old found)[at].items
        }
  }

  first = boundaries[1..].partition_point(end => end <= span.start)
  for at in first..found.size {
    if boundaries[at] >= span.end { break }
    found[at].items.push(index)
  }
}

// Returns the span that the periods make together. It's empty if there's just one boundary.
internal fn span_of_periods(boundaries: [Int]) -> Span {
  proved require boundaries.size > 0

  Span(boundaries[0], boundaries[boundaries.size - 1])
}

internal fn check_weights(weighting: Weighting, needed: Span) fails MissingWeight {
  if weighting.first_missing(needed) is some(position) { fail MissingWeight { position } }
}

// Returns the part of each item that's in the slot, with the item's whole value.
internal fn Slot.pieces<Value: Owned + Copy>(
  self,
  items: [Item<Value>],
  weighting: Weighting,
) -> List<Piece<Value>> {
  proved require every index in @items { 0 <= index < items.size }
  claim result.size == @items.size
  claim every at, piece in result {
    piece.item == @items[at]
      and is_piece_of(piece, items, @span, weighting)
      and identical(piece.value, items[piece.item].value)
  }

  @items.map(index => {
    // With a plain index, each importer's release would have to prove this again for its own type.
    item = items.get(index) else panic("a slot lists only items that exist")
    span = item.span.intersection(@span)
    Piece { item: index, span, weight: weighting.weight_of(span), value: item.value }
  })
}

internal fn Slot.period<Value: Owned>(
  self,
  take value: Value?,
  take pieces: List<Piece<Value>>,
  weighting: Weighting,
) -> Period<Value> {
  claim result.span == @span
    and identical(result.value, old value)
    and identical(result.pieces, old pieces)
  claim if every piece in old pieces {
    @span.start <= piece.span.start and piece.span.end <= @span.end
  } and @span.start < @span.end {
    is_coverage_of(result.coverage, (old pieces).map(piece => piece.span), @span, weighting)
  }

  coverage = measure_coverage(pieces.map(piece => piece.span), @span, weighting)
  Period { span: @span, value, pieces, coverage }
}

internal fn measure_coverage(parts: [Span], period: Span, weighting: Weighting) -> Coverage {
  spec are_inside = period.start < period.end
    and every part in parts { period.start <= part.start and part.end <= period.end }
  claim if are_inside { is_coverage_of(result, parts, period, weighting) }

  Merged { runs, repeats } = merged(parts)
  prove if are_inside {
    every run in runs { period.start <= run.start and run.end <= period.end }
  } by {
    prove every run in runs { covers(runs, run.start) and covers(runs, run.end - 1) }
  }

  prove if are_inside {
    runs.sum(run => run.end - run.start)
        == range_list(period.start, period.end).count(position => covers(runs, position))
      and runs.sum(run => weighting.exact_weight(run))
        == range_list(period.start, period.end)
          .sum(position => if covers(runs, position) { weighting.weight_at(position) } else { 0 })
  } by {
    runs_count_once(runs, period.start, period.end, weighting)
  }

  prove if are_inside {
    every run in repeats { period.start <= run.start and run.end <= period.end }
  } by {
    prove every run in repeats { covers(repeats, run.start) and covers(repeats, run.end - 1) }
    prove every run in repeats { covers(parts, run.start) and covers(parts, run.end - 1) }
  }

  prove if are_inside {
    repeats.sum(run => run.end - run.start)
      == range_list(period.start, period.end).count(position => depth(parts, position) >= 2)
  } by {
    runs_count_once(repeats, period.start, period.end, weighting)
  }

  Coverage {
    covered_length: runs.sum(run => run.length()),
    length: period.length(),
    covered_weight: weighting.weight_of_runs(runs),
    weight: weighting.weight_of(period),
    overlapped_length: repeats.sum(run => run.length()),
  }
}

// The claims are written in terms of these definitions.

pub spec fn can_cut<Value: Owned>(items: [Item<Value>], boundaries: [Int]) -> Bool {
  boundaries.size > 0 and is_rising(boundaries) and none_is_empty(items)
}

pub spec fn none_is_empty<Value: Owned>(items: [Item<Value>]) -> Bool {
  every item in items { item.span.start < item.span.end }
}

pub spec fn is_covered<Value: Owned>(position: Int, items: [Item<Value>]) -> Bool {
  any item in items { item.span.start <= position < item.span.end }
}

pub spec fn is_overlapped<Value: Owned>(position: Int, items: [Item<Value>]) -> Bool {
  count_over(position, items) >= 2
}

// How many of the items the position is in.
pub spec fn count_over<Value: Owned>(position: Int, items: [Item<Value>]) -> Int {
  items.count(item => item.span.start <= position < item.span.end)
}

// Whether what the error says of the input is true.
pub spec fn is_at_fault<Value: Owned>(
  error: CutError,
  items: [Item<Value>],
  boundaries: [Int],
) -> Bool {
  match error {
    :no_boundaries => boundaries.size == 0
    :boundary_out_of_order(i) => 0 < i < boundaries.size and boundaries[i] <= boundaries[i - 1]
    :empty_item(i) => 0 <= i < items.size and items[i].span.end <= items[i].span.start
  }
}

// Whether the position is in one of the periods that rising boundaries make.
pub spec fn is_in_periods(position: Int, boundaries: [Int]) -> Bool {
  boundaries.size > 0 and boundaries[0] <= position < boundaries[boundaries.size - 1]
}

pub spec fn weighs_periods(weighting: Weighting, boundaries: [Int]) -> Bool {
  every position: Int {
    if is_in_periods(position, boundaries) { weighting.has_weight(position) }
  }
}

// Whether this is the lowest position of any period that has no weight.
pub spec fn is_first_missing(position: Int, boundaries: [Int], weighting: Weighting) -> Bool {
  is_in_periods(position, boundaries)
    and not weighting.has_weight(position)
    and every earlier in boundaries[0]..position { weighting.has_weight(earlier) }
}

pub spec fn is_rising(boundaries: [Int]) -> Bool {
  every i in 0..boundaries.size {
    every j in 0..i { boundaries[j] < boundaries[i] }
  }
}

// The indexes of those of the first `count` items that overlap the span.
pub spec fn overlapping<Value: Owned>(items: [Item<Value>], count: Int, span: Span) -> [Int] {
  claim every index in result {
    0 <= index < min(count, items.size) and overlaps(items[index].span, span)
  }

  claim (result.size == 0)
    == every index in 0..min(count, items.size) { not overlaps(items[index].span, span) }

  if count <= 0 { return [] }
  earlier = overlapping(items, count - 1, span)
  if count <= items.size and overlaps(items[count - 1].span, span) {
    earlier + [count - 1]
  } else {
    earlier
  }
}

// Whether the piece has the span and weight of all of its item that's in the period.
pub spec fn is_piece_of<Value: Owned>(
  piece: Piece<Value>,
  items: [Item<Value>],
  period: Span,
  weighting: Weighting,
) -> Bool {
  0 <= piece.item < items.size
    and piece.span.start == max(items[piece.item].span.start, period.start)
    and piece.span.end == min(items[piece.item].span.end, period.end)
    and piece.weight == weighting.exact_weight(piece.span)
}

// Whether there's a period for each two neighboring boundaries, with one piece for each item that
// overlaps it and no others, and a value exactly if it has a piece.
pub spec fn is_cut_of<Value: Owned>(
  periods: [Period<Value>],
  items: [Item<Value>],
  boundaries: [Int],
  weighting: Weighting,
) -> Bool {
  periods.size == boundaries.size - 1 and every at, period in periods {
    is_period_of(period, items, Span(boundaries[at], boundaries[at + 1]), weighting)
  }
}

pub spec fn is_period_of<Value: Owned>(
  period: Period<Value>,
  items: [Item<Value>],
  span: Span,
  weighting: Weighting,
) -> Bool {
  period.span == span
    and period.pieces.map(piece => piece.item) == overlapping(items, items.size, span)
    and (every piece in period.pieces { is_piece_of(piece, items, span, weighting) })
    and is_coverage_of(period.coverage, period.pieces.map(piece => piece.span), span, weighting)
    and (period.value is none) == every item in items { not overlaps(item.span, span) }
}

// Whether each piece has its item's own value.
pub spec fn keeps_values<Value: Owned>(periods: [Period<Value>], items: [Item<Value>]) -> Bool {
  every period in periods {
    every piece in period.pieces {
      0 <= piece.item < items.size and identical(piece.value, items[piece.item].value)
    }
  }
}

// Whether the coverage counts each position that any part covers, once, and likewise each that two
// or more do.
pub spec fn is_coverage_of(
  coverage: Coverage,
  parts: [Span],
  period: Span,
  weighting: Weighting,
) -> Bool {
  opaque
  positions = range_list(period.start, period.end)
  coverage.length == period.end - period.start
    and coverage.weight == weighting.exact_weight(period)
    and coverage.covered_length == positions.count(position => covers(parts, position))
    and coverage.covered_weight == weight_covered(parts, period, weighting)
    and coverage.overlapped_length == positions.count(position => depth(parts, position) >= 2)
}

pub spec fn weight_covered(parts: [Span], period: Span, weighting: Weighting) -> Int {
  range_list(period.start, period.end)
    .sum(position => if covers(parts, position) { weighting.weight_at(position) } else { 0 })
}
