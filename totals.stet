// Totals, such as a bill, which are spread over their spans.

part of recut

pub data Totals {
  periods: List<Period<Int>>,
  before: Int,  // What falls before the first boundary.
  after: Int,   // What falls from the last boundary on.
}

// Says which total doesn't fit in an Int.
pub type TooLarge = period(Int) | before | after

TooLarge is Shown {
  fn text(self) -> Text {
    match self {
      :period(index) => "the total of period {index} doesn't fit in an Int"
      :before => "the total before the first boundary doesn't fit in an Int"
      :after => "the total after the last boundary doesn't fit in an Int"
    }
  }
}

pub data StepTooSmall { step: Int }

StepTooSmall is Shown {
  fn text(self) -> Text { "the step of {@step} is below 1" }
}

// Spreads each item's value over its span by weight, and adds up what falls in each period. Each
// period's total is a multiple of the step, but its pieces aren't rounded to that.
pub fn totals(
  items: [Item<Int>],
  boundaries: [Int],
  weighting: Weighting = Weighting.even(),
  step: Int = 1,
) -> Totals fails CutError | StepTooSmall | MissingWeight | TooLarge {
  spec is_valid = can_cut(items, boundaries) and step >= 1
  claim never panics
  claim succeeds
    == (is_valid
      and weighs_totals(weighting, items, boundaries)
      and totals_fit(items, boundaries, weighting)
      and steps_fit(items, boundaries, weighting, step))
  claim if fails CutError(error) { is_at_fault(error, items, boundaries) }
  claim if fails StepTooSmall(error) {
    can_cut(items, boundaries) and step < 1 and error.step == step
  }

  claim if fails MissingWeight(error) {
    is_valid and is_first_missing_for_totals(error.position, items, boundaries, weighting)
  }

  claim if fails TooLarge(error) {
    is_valid
      and weighs_totals(weighting, items, boundaries)
      and if step > 1 and totals_fit(items, boundaries, weighting) {
        is_too_large_in_steps(error, items, boundaries, weighting, step)
      } else {
        is_too_large(error, items, boundaries, weighting)
      }
  }

  claim if succeeds {
    are_stepped_totals_of(result, items, boundaries, weighting, step)
  }

  check_cuts(items, boundaries)
  if step < 1 { fail StepTooSmall { step } }
  exact = spread_with_no_step(items, boundaries, weighting)
  proof running_totals_are_exact(exact, items, boundaries, weighting)
  in_steps(exact, step)
}

fn spread_with_no_step(items: [Item<Int>], boundaries: [Int], weighting: Weighting) -> Totals
    fails CutError | MissingWeight | TooLarge {
  claim never panics
  claim succeeds
    == (can_cut(items, boundaries)
      and weighs_totals(weighting, items, boundaries)
      and totals_fit(items, boundaries, weighting))
  claim if fails CutError(error) { is_at_fault(error, items, boundaries) }
  claim if fails MissingWeight(error) {
    can_cut(items, boundaries)
      and is_first_missing_for_totals(error.position, items, boundaries, weighting)
  }

  claim if fails TooLarge(error) {
    weighs_totals(weighting, items, boundaries)
      and is_too_large(error, items, boundaries, weighting)
  }

  claim if succeeds { are_totals_of(result, items, boundaries, weighting) }

  found = slots(items, boundaries)
  check_weights(weighting, span_to_weigh_for_totals(items, boundaries))

  var periods = List<Period<Int>>()
  for at, slot in found {
    invariant periods.size == at
    invariant every done, period in periods {
      is_period_of(period, items, Span(boundaries[done], boundaries[done + 1]), weighting)
        and has_right_total(period, items, weighting)
    }

    invariant periods.sum(period => period.value else 0)
      == total_before(items, boundaries[at], weighting)
        - total_before(items, boundaries[0], weighting)

    periods.push(period_with_total(slot, items, weighting) else fail TooLarge.period(at))
  }

  before = items.sum(item => i128(amount_before(item, boundaries[0], weighting)))
  last = boundaries[boundaries.size - 1]
  after = items.sum(item => i128(item.value) - amount_before(item, last, weighting))
  prove before == total_before(items, boundaries[0], weighting)
  prove after == items.sum(item => item.value) - total_before(items, last, weighting)
  Totals {
    periods,
    before: Int.of(before) else fail TooLarge.before,
    after: Int.of(after) else fail TooLarge.after,
  }
}

// Returns the positions of the periods, and of each item that has a boundary strictly inside it.
// They make one span, since such an item can only stick out across the first or the last boundary.
fn span_to_weigh_for_totals(items: [Item<Int>], boundaries: [Int]) -> Span {
  proved require boundaries.size > 0, is_rising(boundaries)
  claim every position: Int {
    result.has(position) == needs_weight(position, items, boundaries)
  }

  periods = span_of_periods(boundaries)
  var needed = periods
  for item in items {
    if item.span.start < periods.start < item.span.end {
      needed.start = min(needed.start, item.span.start)
    }

    if item.span.start < periods.end < item.span.end { needed.end = max(needed.end, item.span.end) }
  }

  needed
}

// Returns none if the total doesn't fit in an Int.
fn period_with_total(slot: Slot, items: [Item<Int>], weighting: Weighting) -> Period<Int>? {
  proved require slot.items == overlapping(items, items.size, slot.span)
  proved require slot.span.start < slot.span.end
  proved require none_is_empty(items)
  claim (result is not none) == fits(total_in(items, slot.span, weighting))
  claim if result is some(period) { is_period_of(period, items, slot.span, weighting) }
  claim if result is some(period) { has_right_total(period, items, weighting) }

  pieces = slot.pieces(items, weighting).map(piece => {
    Piece { ..piece, value: share(items[piece.item], piece.span, weighting) }
  })

  proof pieces_add_up(pieces, items, items.size, slot.span, weighting)
  total = try Int.of(pieces.sum(piece => i128(piece.value)))
  slot.period(if pieces.is_empty() { none } else { total }, pieces, weighting)
}

// Returns how much of the item's value falls in the span.
//
// It's the running amount that's rounded, and never a share. That depends on no boundary but its
// own, so shares add up exactly however the item is cut. Handing out leftover units by largest
// remainder would conserve the total too, but days would no longer add up to months.
fn share(item: Item<Int>, span: Span, weighting: Weighting) -> Int {
  proved require item.span.start <= span.start < span.end <= item.span.end
  claim result == exact_share(item, span, weighting)

  proof shares_are_fair(item, span, weighting)
  amount_before(item, span.end, weighting) - amount_before(item, span.start, weighting)
}

fn amount_before(item: Item<Int>, position: Int, weighting: Weighting) -> Int {
  claim result == rounded_before(item, position, weighting)

  if position <= item.span.start { return 0 }
  if position >= item.span.end { return item.value }

  proof weights_add_up(weighting, item.span.start, position, item.span.end)
  passed = Span(item.span.start, position)
  weight = weighting.weight_of(item.span)
  if weight == 0 {
    portion(item.value, passed.length(), item.span.length())
  } else {
    portion(item.value, weighting.weight_of(passed), weight)
  }
}

// The claims are written in terms of these definitions.

// How much a span of an item counts for.
spec fn measure(item: Item<Int>, span: Span, weighting: Weighting) -> Int {
  if weighting.exact_weight(item.span) == 0 {
    span.end - span.start
  } else {
    weighting.exact_weight(span)
  }
}

spec fn rounded_before(item: Item<Int>, position: Int, weighting: Weighting) -> Int {
  if position <= item.span.start { return 0 }
  if position >= item.span.end { return item.value }
  passed = measure(item, Span(item.span.start, position), weighting)
  rounded(item.value, passed, measure(item, item.span, weighting))
}

spec fn exact_share(item: Item<Int>, span: Span, weighting: Weighting) -> Int {
  rounded_before(item, span.end, weighting) - rounded_before(item, span.start, weighting)
}

pub spec fn total_before(items: [Item<Int>], position: Int, weighting: Weighting) -> Int {
  items.sum(item => rounded_before(item, position, weighting))
}

pub spec fn total_in(items: [Item<Int>], span: Span, weighting: Weighting) -> Int {
  total_before(items, span.end, weighting) - total_before(items, span.start, weighting)
}

pub spec fn stepped_before(
  items: [Item<Int>],
  position: Int,
  weighting: Weighting,
  step: Int,
) -> Int {
  stepped(total_before(items, position, weighting), step)
}

pub spec fn stepped_in(items: [Item<Int>], span: Span, weighting: Weighting, step: Int) -> Int {
  stepped_before(items, span.end, weighting, step)
    - stepped_before(items, span.start, weighting, step)
}

// Whether this is what `totals` should give.
pub spec fn are_stepped_totals_of(
  spread: Totals,
  items: [Item<Int>],
  boundaries: [Int],
  weighting: Weighting,
  step: Int,
) -> Bool {
  is_cut_of(spread.periods, items, boundaries, weighting)
    and (every period in spread.periods { has_stepped_total(period, items, weighting, step) })
    and spread.before == stepped_before(items, boundaries[0], weighting, step)
    // Nothing is lost or made up, whatever the step.
    and spread.before + spread.periods.sum(period => period.value else 0) + spread.after
      == items.sum(item => item.value)
}

pub spec fn has_stepped_total(
  period: Period<Int>,
  items: [Item<Int>],
  weighting: Weighting,
  step: Int,
) -> Bool {
  (period.value else 0) == stepped_in(items, period.span, weighting, step)
    and has_right_pieces(period, items, weighting)
}

// Whether each piece is its item's share, and together they're all that falls in the period.
pub spec fn has_right_pieces(
  period: Period<Int>,
  items: [Item<Int>],
  weighting: Weighting,
) -> Bool {
  period.pieces.sum(piece => piece.value) == total_in(items, period.span, weighting)
    and every piece in period.pieces {
      0 <= piece.item < items.size
        and piece.value == exact_share(items[piece.item], piece.span, weighting)
    }
}

// Whether the position is in a period, or in an item that has a boundary strictly inside it.
pub spec fn needs_weight(position: Int, items: [Item<Int>], boundaries: [Int]) -> Bool {
  is_in_periods(position, boundaries) or any item in items {
    item.span.start <= position < item.span.end
      and any boundary in boundaries { item.span.start < boundary < item.span.end }
  }
}

pub spec fn weighs_totals(weighting: Weighting, items: [Item<Int>], boundaries: [Int]) -> Bool {
  every position: Int {
    if needs_weight(position, items, boundaries) { weighting.has_weight(position) }
  }
}

// Whether this is the lowest position that needs a weight and has none.
pub spec fn is_first_missing_for_totals(
  position: Int,
  items: [Item<Int>],
  boundaries: [Int],
  weighting: Weighting,
) -> Bool {
  needs_weight(position, items, boundaries)
    and not weighting.has_weight(position)
    and every earlier: Int {
      if earlier < position and needs_weight(earlier, items, boundaries) {
        weighting.has_weight(earlier)
      }
    }
}

// Whether `before`, `after` and each period's total fit in an Int, once they're rounded.
pub spec fn steps_fit(
  items: [Item<Int>],
  boundaries: [Int],
  weighting: Weighting,
  step: Int,
) -> Bool {
  last = boundaries.last() else return false
  fits(stepped_before(items, boundaries[0], weighting, step))
    and fits(items.sum(item => item.value) - stepped_before(items, last, weighting, step))
    and every at in 0..boundaries.size - 1 {
      fits(stepped_in(items, Span(boundaries[at], boundaries[at + 1]), weighting, step))
    }
}

// Whether the total that the error names really doesn't fit, once it's rounded.
pub spec fn is_too_large_in_steps(
  error: TooLarge,
  items: [Item<Int>],
  boundaries: [Int],
  weighting: Weighting,
  step: Int,
) -> Bool {
  last = boundaries.last() else return false
  match error {
    :period(at) => 0 <= at < boundaries.size - 1
      and not fits(stepped_in(items, Span(boundaries[at], boundaries[at + 1]), weighting, step))
    :before => not fits(stepped_before(items, boundaries[0], weighting, step))
    :after => not fits(items.sum(item => item.value) - stepped_before(items, last, weighting, step))
  }
}

// A step of 1 is the same as none, so these are just names for that case of the rules above.

pub spec fn are_totals_of(
  spread: Totals,
  items: [Item<Int>],
  boundaries: [Int],
  weighting: Weighting,
) -> Bool {
  are_stepped_totals_of(spread, items, boundaries, weighting, 1)
}

pub spec fn has_right_total(period: Period<Int>, items: [Item<Int>], weighting: Weighting) -> Bool {
  has_stepped_total(period, items, weighting, 1)
}

pub spec fn totals_fit(items: [Item<Int>], boundaries: [Int], weighting: Weighting) -> Bool {
  steps_fit(items, boundaries, weighting, 1)
}

pub spec fn is_too_large(
  error: TooLarge,
  items: [Item<Int>],
  boundaries: [Int],
  weighting: Weighting,
) -> Bool {
  is_too_large_in_steps(error, items, boundaries, weighting, 1)
}
