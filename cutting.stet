// Cuts items at the boundaries. Totals, averages and labels all start from here.

import ./spans { Span, merged }
import ./weighting { Weighting }

// A value that was recorded over a span.
pub data Item<Value: Owned> { span: Span, value: Value }

// The part of one item that falls in one period.
pub data Piece<Value: Owned> {
  item: Size,  // The item's index in the caller's list.
  span: Span,
  weight: i128,
  value: Value,  // For a total, the piece's share of it. Otherwise, the item's own value.
}

// How much of a period has at least one item over it, by plain length and by weight.
pub data Coverage { covered_length: i128, length: i128, covered_weight: i128, weight: i128 }

pub fn Coverage.is_complete(self) -> Bool { @covered_length == @length }

pub data Period<Value: Owned> {
  span: Span,
  value: Value?,               // This is none, for unknown, if nothing covers the period.
  pieces: List<Piece<Value>>,  // These are in the order of their items.
  coverage: Coverage,
}

// The numbers are indexes into the caller's lists.
pub type CutError = no_boundaries | boundary_out_of_order(Int) | empty_item(Int)

CutError is Shown {
  fn text(self) -> Text {
    match self {
      :no_boundaries => "there are no boundaries"
      :boundary_out_of_order(index) => "boundary {index} isn't after the one before it"
      :empty_item(index) => "item {index} doesn't end after it starts"
    }
  }
}

// A period that has no value yet, with the indexes of the items that overlap it.
internal data Slot { span: Span, items: List<Size> }

// Returns a slot for each two neighboring boundaries.
internal fn slots<Value: Owned>(items: [Item<Value>], boundaries: [Int]) -> List<Slot>
    fails CutError {
  if boundaries.is_empty() { fail :no_boundaries }
  for index in 1..boundaries.size {
    if boundaries[index] <= boundaries[index - 1] { fail :boundary_out_of_order(index) }
  }

  // An empty item would belong to no period, so its total would be lost.
  if items.find_where(item => item.span.is_empty()) is some(index) { fail :empty_item(index) }

  var found = List.filled_by(boundaries.size - 1, at => {
    Slot { span: Span(boundaries[at], boundaries[at + 1]), items: [] }
  })

  for index, item in items {
    first = boundaries[1..].partition_point(end => end <= item.span.start)
    for at in first..found.size {
      if boundaries[at] >= item.span.end { break }
      found[at].items.push(index)
    }
  }

  found
}

// Returns the part of each item that's in the slot, with the item's whole value.
internal fn Slot.pieces<Value: Owned + Copy>(
  self,
  items: [Item<Value>],
  weighting: Weighting,
) -> List<Piece<Value>> {
  @items.map(index => {
    span = items[index].span.intersection(@span)
    Piece { item: index, span, weight: weighting.weight_of(span), value: items[index].value }
  })
}

internal fn Slot.period<Value: Owned>(
  self,
  take value: Value?,
  take pieces: List<Piece<Value>>,
  weighting: Weighting,
) -> Period<Value> {
  runs = merged(pieces.map(piece => piece.span))
  coverage = Coverage {
    covered_length: runs.sum(run => run.length()),
    length: @span.length(),
    covered_weight: runs.sum(run => weighting.weight_of(run)),
    weight: weighting.weight_of(@span),
  }

  Period { span: @span, value, pieces, coverage }
}
