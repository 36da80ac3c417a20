// Lemmas about steps.

part of recut

proof fn running_totals_are_exact(
  spread: Totals,
  items: [Item<Int>],
  boundaries: [Int],
  weighting: Weighting,
) {
  require boundaries.size > 0, can_be_passed(items, boundaries)
  require are_totals_of(spread, items, boundaries, weighting)

  claim every at in 0..boundaries.size {
    spread.running_total(at) == total_before(items, boundaries[at], weighting)
  } by {
    neighbors_add_up(spread.periods, items, boundaries, weighting, 1, 0, at)
  }
}

proof fn only_totals_can_differ(
  first: Period<Int>,
  second: Period<Int>,
  items: [Item<Int>],
  weighting: Weighting,
) {
  require is_period_of(first, items, first.span, weighting),
    has_right_pieces(first, items, weighting)
  require is_period_of(second, items, first.span, weighting),
    has_right_pieces(second, items, weighting)

  claim differs_only_in_total(first, second)
}
