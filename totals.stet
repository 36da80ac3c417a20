// Totals, such as a bill, which are spread over their spans.

part of recut

pub data Totals {
  periods: List<Period<Int>>,
  before: Int,  // What falls before the first boundary.
  after: Int,   // What falls from the last boundary on.
}

// Says which total doesn't fit in an Int.
pub type TooLarge = period(Int) | before | after

TooLarge is Shown {
  fn text(self) -> Text {
    match self {
      :period(index) => "the total of period {index} doesn't fit in an Int"
      :before => "the total before the first boundary doesn't fit in an Int"
      :after => "the total after the last boundary doesn't fit in an Int"
    }
  }
}

// Spreads each item's value over its span by weight, and adds up what falls in each period.
pub fn totals(
  items: [Item<Int>],
  boundaries: [Int],
  weighting: Weighting = Weighting.even(),
) -> Totals fails CutError | TooLarge {
  var periods = List<Period<Int>>()
  for at, slot in slots(items, boundaries) {
    pieces = slot.pieces(items, weighting).map(piece => {
      Piece { ..piece, value: share(items[piece.item], piece.span, weighting) }
    })

    total = Int.of(pieces.sum(piece => i128(piece.value))) else fail TooLarge.period(at)
    periods.push(slot.period(if pieces.is_empty() { none } else { total }, pieces, weighting))
  }

  before = outside_total(items, Span(Int.min_value(), boundaries[0]), weighting)
  after = outside_total(items, Span(boundaries[boundaries.size - 1], Int.max_value()), weighting)
  Totals {
    periods,
    before: Int.of(before) else fail TooLarge.before,
    after: Int.of(after) else fail TooLarge.after,
  }
}

fn outside_total(items: [Item<Int>], span: Span, weighting: Weighting) -> i128 {
  items.sum(item => i128(share(item, span, weighting)))
}

// Returns how much of the item's value falls in the span.
//
// It's the running amount that's rounded, and never a share. That depends on no boundary but its
// own, so shares add up exactly however the item is cut. Handing out leftover units by largest
// remainder would conserve the total too, but days would no longer add up to months.
fn share(item: Item<Int>, span: Span, weighting: Weighting) -> Int {
  amount_before(item, span.end, weighting) - amount_before(item, span.start, weighting)
}

fn amount_before(item: Item<Int>, position: Int, weighting: Weighting) -> Int {
  if position <= item.span.start { return 0 }
  if position >= item.span.end { return item.value }

  passed = Span(item.span.start, position)
  weight = weighting.weight_of(item.span)
  if weight == 0 {
    portion(item.value, passed.length(), item.span.length())
  } else {
    portion(item.value, weighting.weight_of(passed), weight)
  }
}

// Halves round away from 0, so that a refund cancels its bill in every period.
fn portion(value: Int, part: i128, whole: i128) -> Int {
  require 0 <= part <= whole, whole > 0

  Int(i128(value).mul_div(part, whole, :half_up) else panic("a portion is no more than the value"))
}
