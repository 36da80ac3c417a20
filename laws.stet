// Rules that follow from the claims of the four calls. Nothing here is compiled. The groups are:
// 1. Fine periods add up to coarse ones.
// 2. Rounding is fair.
// 3. Coverage follows from the items.
// 4. Estimates rest on what was recorded before them.
// 5. No answer rests on a weight that wasn't given.

part of recut

// 1. Fine periods add up to coarse ones.

// If the coarse period at `at` has the same ends as the fine periods in from..to, then their totals
// add up to its total, with any step that both calls share, and it's unknown exactly when they all
// are. The two sets of boundaries needn't have anything else in common.
pub proof fn fine_steps_add_up_to_coarse(
  items: [Item<Int>],
  weighting: Weighting,
  step: Int,
  coarse: [Int],
  fine: [Int],
  at: Int,
  from: Int,
  to: Int,
) {
  require 0 <= at < coarse.size - 1, 0 <= from <= to < fine.size
  require coarse[at] == fine[from], coarse[at + 1] == fine[to]
  require can_be_passed(items, coarse), can_be_passed(items, fine), fits(step)

  claim if totals(items, coarse, weighting, step) returns large
      and totals(items, fine, weighting, step) returns small {
    (large.periods[at].value else 0) == small.periods[from..to].sum(period => period.value else 0)
      and (large.periods[at].value is none)
        == every period in small.periods[from..to] { period.value is none }
  }

  if totals(items, fine, weighting, step) returns small {
    neighbors_add_up(small.periods, items, fine, weighting, step, from, to)
    neighbors_are_unknown(small.periods, items, fine, weighting, from, to)
  }
}

// The sum from `fine_steps_add_up_to_coarse`, for calls with no step. Use that law if you pass a
// step, or need to know which periods are unknown.
pub proof fn fine_adds_up_to_coarse(
  items: [Item<Int>],
  weighting: Weighting,
  coarse: [Int],
  fine: [Int],
  at: Int,
  from: Int,
  to: Int,
) {
  require 0 <= at < coarse.size - 1, 0 <= from <= to < fine.size
  require coarse[at] == fine[from], coarse[at + 1] == fine[to]
  require can_be_passed(items, coarse), can_be_passed(items, fine)

  claim if totals(items, coarse, weighting) returns large
      and totals(items, fine, weighting) returns small {
    (large.periods[at].value else 0) == small.periods[from..to].sum(period => period.value else 0)
  }

  fine_steps_add_up_to_coarse(items, weighting, 1, coarse, fine, at, from, to)
}

// The same holds for each item by itself: its fine pieces add up to its coarse piece.
pub proof fn fine_pieces_add_up_to_coarse(
  items: [Item<Int>],
  weighting: Weighting,
  coarse: [Int],
  fine: [Int],
  at: Int,
  from: Int,
  to: Int,
  index: Int,
) {
  require 0 <= at < coarse.size - 1, 0 <= from <= to < fine.size, 0 <= index < items.size
  require coarse[at] == fine[from], coarse[at + 1] == fine[to]
  require can_be_passed(items, coarse), can_be_passed(items, fine)

  claim if totals(items, coarse, weighting) returns large
      and totals(items, fine, weighting) returns small {
    amount_from(index, large.periods[at].pieces)
      == small.periods[from..to].sum(period => amount_from(index, period.pieces))
  }

  if totals(items, coarse, weighting) returns large {
    neighbors_add_up_for_item(large.periods, items, coarse, weighting, at, at + 1, index)
  }

  if totals(items, fine, weighting) returns small {
    neighbors_add_up_for_item(small.periods, items, fine, weighting, from, to, index)
  }
}

// If the coarse period at `at` has the same ends as the fine periods in from..to, then their
// estimates add up to its estimate, and it has none exactly when they all have none.
pub proof fn fine_estimates_add_up_to_coarse(
  items: [Item<Int>],
  look_back: Int,
  reach: Int,
  weighting: Weighting,
  coarse: [Int],
  fine: [Int],
  at: Int,
  from: Int,
  to: Int,
) {
  require 0 <= at < coarse.size - 1, 0 <= from <= to < fine.size
  require coarse[at] == fine[from], coarse[at + 1] == fine[to]
  require can_be_passed(items, coarse), can_be_passed(items, fine), fits(look_back), fits(reach)

  claim if accruals(items, coarse, look_back, reach, weighting) returns large
      and accruals(items, fine, look_back, reach, weighting) returns small {
    (large.periods[at].estimate else 0)
        == small.periods[from..to].sum(period => period.estimate else 0)
      and (large.periods[at].estimate is none)
        == every period in small.periods[from..to] { period.estimate is none }
  }

  spec terms = Terms { items, look_back, reach, weighting }
  if accruals(items, coarse, look_back, reach, weighting) returns large {
    neighbors_are_estimated(large.periods, coarse, at, at + 1, terms)
  }

  if accruals(items, fine, look_back, reach, weighting) returns small {
    neighbors_are_estimated(small.periods, fine, from, to, terms)
  }
}

// A coarse period is unknown exactly when all of its fine ones are, for each kind of value.
pub proof fn coarse_is_unknown_when_fine_are(
  amounts: [Item<Int>],
  readings: [Item<F64>],
  names: [Item<Text>],
  weighting: Weighting,
  coarse: [Int],
  fine: [Int],
  at: Int,
  from: Int,
  to: Int,
) {
  require 0 <= at < coarse.size - 1, 0 <= from <= to < fine.size
  require coarse[at] == fine[from], coarse[at + 1] == fine[to]
  require can_be_passed(amounts, coarse), can_be_passed(amounts, fine)
  require can_be_passed(readings, fine), can_be_passed(names, fine)

  claim if totals(amounts, coarse, weighting) returns large
      and totals(amounts, fine, weighting) returns small {
    (large.periods[at].value is none)
      == every period in small.periods[from..to] { period.value is none }
  }

  claim if averages(readings, coarse, weighting) returns large
      and averages(readings, fine, weighting) returns small {
    (large[at].value is none) == every period in small[from..to] { period.value is none }
  }

  claim if labels(names, coarse, weighting) returns large
      and labels(names, fine, weighting) returns small {
    (large[at].value is none) == every period in small[from..to] { period.value is none }
  }

  if totals(amounts, fine, weighting) returns small {
    neighbors_are_unknown(small.periods, amounts, fine, weighting, from, to)
  }

  if averages(readings, fine, weighting) returns small {
    neighbors_are_unknown(small, readings, fine, weighting, from, to)
  }

  if labels(names, fine, weighting) returns small {
    neighbors_are_unknown(small, names, fine, weighting, from, to)
  }
}

// 2. Rounding is fair.

// The share of any part of an item is less than one unit from its exact proportion. It never has
// the opposite sign to the item's value, and is never more than all of it.
pub proof fn shares_are_fair(item: Item<Int>, span: Span, weighting: Weighting) {
  require item.span.start <= span.start < span.end <= item.span.end

  spec amount = exact_share(item, span, weighting)
  spec part = measure(item, span, weighting)
  spec whole = measure(item, item.span, weighting)
  claim -whole < amount * whole - item.value * part < whole
  claim min(item.value, 0) <= amount <= max(item.value, 0)

  weights_add_up(weighting, item.span.start, span.start, span.end)
  weights_add_up(weighting, item.span.start, span.end, item.span.end)
  spec earlier = measure(item, Span(item.span.start, span.start), weighting)
  rounding_is_close(item.value, earlier, whole)
  rounding_is_close(item.value, earlier + part, whole)
  prove amount == rounded(item.value, earlier + part, whole) - rounded(item.value, earlier, whole)
}

// A refund gets exactly the opposite of its bill's share, wherever it's cut.
pub proof fn refund_cancels_bill(
  bill: Item<Int>,
  refund: Item<Int>,
  span: Span,
  weighting: Weighting,
) {
  require refund.span == bill.span, refund.value == -bill.value

  claim exact_share(bill, span, weighting) + exact_share(refund, span, weighting) == 0
}

// A step makes each known total a multiple of it, and moves every total by less than a step. It
// changes nothing else, and lets no call succeed that would fail without it.
pub proof fn step_only_rounds(
  items: [Item<Int>],
  boundaries: [Int],
  weighting: Weighting,
  step: Int,
) {
  require can_be_passed(items, boundaries), fits(step)

  claim if totals(items, boundaries, weighting, step) returns spread {
    totals(items, boundaries, weighting) returns exact and is_rounding_of(spread, exact, step)
  }

  if totals(items, boundaries, weighting, step) returns spread
      and totals(items, boundaries, weighting) returns exact {
    prove every at, period in spread.periods {
      differs_only_in_total(period, exact.periods[at])
        and is_rounded_total(period.value else 0, exact.periods[at].value else 0, step)
    } by {
      only_totals_can_differ(period, exact.periods[at], items, weighting)
      stepped_difference_is_close(
        total_before(items, boundaries[at], weighting),
        total_before(items, boundaries[at + 1], weighting),
        step,
      )
    }
  }
}

// 3. Coverage follows from the items.

// A period is complete exactly when each of its positions is in some item. The three calls all
// claim `is_period_of` for each period that they return.
pub proof fn complete_means_no_gap<Value: Owned>(
  period: Period<Value>,
  items: [Item<Value>],
  weighting: Weighting,
) {
  require period.span.start < period.span.end, is_period_of(period, items, period.span, weighting)

  claim period.coverage.is_complete()
    == every position in period.span.start..period.span.end { cutting.is_covered(position, items) }

  spec parts = period.pieces.map(piece => piece.span)
  full_count_leaves_no_gap(parts, period.span.start, period.span.end)
  spec indexes = overlapping(items, items.size, period.span)
  prove every index, item in items {
    if overlaps(item.span, period.span) { indexes.has(index) }
  }

  prove every at, index in indexes {
    period.pieces[at].item == index and parts[at] == items[index].span.intersection(period.span)
  }

  prove every position in period.span.start..period.span.end {
    covers(parts, position) == cutting.is_covered(position, items)
  }
}

// A period's overlapped length is the number of its positions that lie in two or more items.
pub proof fn overlap_counts_shared_positions<Value: Owned>(
  period: Period<Value>,
  items: [Item<Value>],
  weighting: Weighting,
) {
  require is_period_of(period, items, period.span, weighting)

  claim period.coverage.overlapped_length == range_list(period.span.start, period.span.end)
    .count(position => cutting.is_overlapped(position, items))

  spec parts = period.pieces.map(piece => piece.span)
  prove every position in period.span.start..period.span.end {
    depth(parts, position) == count_over(position, items)
  } by {
    pieces_are_as_deep(period.pieces, items, items.size, period.span, weighting, position)
  }
}

// 4. Estimates rest on what was recorded before them.

// No estimated position is covered, and each is within reach of an item that ended before it. An
// estimate's basis has some weight or some total, and it never has the opposite sign to that total.
pub proof fn estimates_stay_in_gaps(
  items: [Item<Int>],
  boundaries: [Int],
  look_back: Int,
  reach: Int,
  weighting: Weighting,
) {
  require can_be_passed(items, boundaries), fits(look_back), fits(reach)

  claim if accruals(items, boundaries, look_back, reach, weighting) returns accrued {
    every period in accrued.periods {
      every piece in period.pieces { is_harmless(piece, items, reach) }
    }
  }

  if accruals(items, boundaries, look_back, reach, weighting) returns accrued {
    spec terms = Terms { items, look_back, reach, weighting }
    prove every period in accrued.periods {
      every at, piece in period.pieces { is_harmless(piece, items, reach) }
    } by {
      piece_is_harmless(at, period.pieces, period.span, terms)
    }
  }
}

// A basis has the coverage that `totals` gives a period with the same span. Its total is that of
// the period's pieces, leaving out those that weigh 0 unless they all do.
pub proof fn basis_matches_period(period: Period<Int>, items: [Item<Int>], weighting: Weighting) {
  require period.span.start < period.span.end, is_period_of(period, items, period.span, weighting)
  require has_right_total(period, items, weighting)

  spec basis = exact_basis(period.span.start, period.span.end, items, weighting)
  claim basis.total
    == if every piece in period.pieces { piece.weight == 0 } {
      period.value else 0
    } else {
      period.pieces.sum(piece => if piece.weight == 0 { 0 } else { piece.value })
    }

  claim basis.covered_length == period.coverage.covered_length
  claim basis.covered_weight == period.coverage.covered_weight
  claim basis.overlapped_length == period.coverage.overlapped_length

  spec parts = period.pieces.map(piece => piece.span)
  prove every position in period.span.start..period.span.end {
    covers(parts, position) == is_covered(position, items)
  } by {
    pieces_are_as_deep(period.pieces, items, items.size, period.span, weighting, position)
  }

  prove basis.covered_weight == weight_covered(parts, period.span, weighting)
  prove period.coverage.covered_weight == weight_covered(parts, period.span, weighting)
  overlap_counts_shared_positions(period, items, weighting)
  pieces_weigh_0_together(period, items, weighting)
  weighted_pieces_add_up(period.pieces, items, items.size, period.span, weighting)
  prove if basis.covered_weight != 0 {
    basis.total
      == items.sum(item => weighted_share(item, period.span.start, period.span.end, weighting))
  }
}

// Adding an item that starts at or after a period's end changes nothing in that period, whether
// recorded or estimated.
pub proof fn later_item_changes_nothing(
  items: [Item<Int>],
  more: [Item<Int>],
  boundaries: [Int],
  look_back: Int,
  reach: Int,
  weighting: Weighting,
  at: Int,
) {
  require 0 <= at < boundaries.size - 1, adds_one_from(boundaries[at + 1], items, more)
  require can_be_passed(more, boundaries), fits(look_back), fits(reach)

  claim if accruals(items, boundaries, look_back, reach, weighting) returns first
      and accruals(more, boundaries, look_back, reach, weighting) returns second {
    identical(first.recorded.periods[at], second.recorded.periods[at])
      and identical(first.periods[at], second.periods[at])
  }

  if accruals(items, boundaries, look_back, reach, weighting) returns first
      and accruals(more, boundaries, look_back, reach, weighting) returns second {
    spec span = Span(boundaries[at], boundaries[at + 1])
    spec terms = Terms { items, look_back, reach, weighting }
    spec other = Terms { ..terms, items: more }
    records_ignore_later_item(
      first.recorded.periods[at],
      second.recorded.periods[at],
      items,
      more,
      weighting,
    )
    prove every position in span.start..span.end { agree_at(position, terms, other) } by {
      position_ignores_later_item(position, span.end, terms, more)
    }

    period_accruals_agree(first.periods[at], second.periods[at], span, terms, other)
  }
}

// 5. No answer rests on a weight that wasn't given.

// With any step, if `totals` succeeds with a weighting that has no `elsewhere`, it succeeds with
// any `elsewhere`, and gives the very same result.
pub proof fn elsewhere_changes_no_stepped_total(
  items: [Item<Int>],
  boundaries: [Int],
  step: Int,
  stretches: [Stretch],
  elsewhere: Int,
  bare: Weighting,
  filled: Weighting,
) {
  require can_be_passed(items, boundaries), fits(step)
  require stretches.size <= Size.max_items(), fits(elsewhere)
  require Weighting(stretches) returns without and identical(without, bare)
  require Weighting(stretches, elsewhere) returns given and identical(given, filled)

  claim if totals(items, boundaries, bare, step) returns answer {
    identical(totals(items, boundaries, filled, step), answer)
  }

  totals_ignore_elsewhere(items, boundaries, bare, filled, step)
}

// The same holds for `averages` and `labels`, so use this law for those. What it says of `totals`
// is just `elsewhere_changes_no_stepped_total` with a step of 1.
pub proof fn elsewhere_changes_no_answer(
  amounts: [Item<Int>],
  readings: [Item<F64>],
  names: [Item<Text>],
  boundaries: [Int],
  stretches: [Stretch],
  elsewhere: Int,
  bare: Weighting,
  filled: Weighting,
) {
  require can_be_passed(amounts, boundaries),
    can_be_passed(readings, boundaries),
    can_be_passed(names, boundaries)
  require stretches.size <= Size.max_items(), fits(elsewhere)
  require Weighting(stretches) returns without and identical(without, bare)
  require Weighting(stretches, elsewhere) returns given and identical(given, filled)

  claim if totals(amounts, boundaries, bare) returns answer {
    identical(totals(amounts, boundaries, filled), answer)
  }

  // This takes two claims, since no proof rules out the panic for a mean that's NaN.
  claim if averages(readings, boundaries, bare) returns _ {
    not (averages(readings, boundaries, filled) fails)
  }

  claim if averages(readings, boundaries, bare) returns answer
      and averages(readings, boundaries, filled) returns other {
    identical(other, answer)
  }

  claim if labels(names, boundaries, bare) returns answer {
    identical(labels(names, boundaries, filled), answer)
  }

  // A call reads only weights that `bare` has, and `filled` has the same ones.
  prove keeps_weights(filled, bare)

  elsewhere_changes_no_stepped_total(amounts, boundaries, 1, stretches, elsewhere, bare, filled)
  averages_ignore_elsewhere(readings, boundaries, bare, filled)
  labels_ignore_elsewhere(names, boundaries, bare, filled)
}

// As with the other calls, if `accruals` succeeds with a weighting that has no `elsewhere`, it
// succeeds with any `elsewhere`, and gives the very same result.
pub proof fn elsewhere_changes_no_accrual(
  items: [Item<Int>],
  boundaries: [Int],
  look_back: Int,
  reach: Int,
  stretches: [Stretch],
  elsewhere: Int,
  bare: Weighting,
  filled: Weighting,
) {
  require can_be_passed(items, boundaries), fits(look_back), fits(reach)
  require stretches.size <= Size.max_items(), fits(elsewhere)
  require Weighting(stretches) returns without and identical(without, bare)
  require Weighting(stretches, elsewhere) returns given and identical(given, filled)

  claim if accruals(items, boundaries, look_back, reach, bare) returns answer {
    identical(accruals(items, boundaries, look_back, reach, filled), answer)
  }

  // The call reads only weights that `bare` has, and `filled` has the same ones.
  prove keeps_weights(filled, bare)

  accruals_ignore_elsewhere(items, boundaries, look_back, reach, bare, filled)
}

// The claims are written in terms of these definitions.

// What the item at this index has among the pieces, which is 0 if none of them is from it.
pub spec fn amount_from(index: Int, pieces: [Piece<Int>]) -> Int {
  pieces.sum(piece => if piece.item == index { piece.value } else { 0 })
}

pub spec fn is_rounding_of(spread: Totals, exact: Totals, step: Int) -> Bool {
  -step < spread.before - exact.before < step
    and -step < spread.after - exact.after < step
    and spread.periods.size == exact.periods.size
    and every at, period in spread.periods {
      differs_only_in_total(period, exact.periods[at])
        and is_rounded_total(period.value else 0, exact.periods[at].value else 0, step)
    }
}

pub spec fn is_harmless(piece: EstimatedPiece, items: [Item<Int>], reach: Int) -> Bool {
  (every item in items { not overlaps(item.span, piece.span) })
    and (any item in items {
      item.span.end <= piece.span.start and piece.span.end <= item.span.end + reach
    })
    and (piece.basis.covered_weight > 0 or piece.basis.total != 0)
    and (piece.amount <= 0 or piece.basis.total > 0)
    and (piece.amount >= 0 or piece.basis.total < 0)
}

// Whether `more` is the items, followed by one that starts at or after the position.
pub spec fn adds_one_from(position: Int, items: [Item<Int>], more: [Item<Int>]) -> Bool {
  more.size == items.size + 1
    and more[..items.size] == items
    and more[items.size].span.start >= position
}
