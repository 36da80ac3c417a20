// Rules about totals that follow from the claims of `totals`. Nothing here is compiled.

part of recut

// If the coarse period at `at` has the same ends as the fine periods in from..to, then their totals
// add up to its total. The two sets of boundaries needn't have anything else in common.
pub proof fn fine_adds_up_to_coarse(
  items: [Item<Int>],
  weighting: Weighting,
  coarse: [Int],
  fine: [Int],
  at: Int,
  from: Int,
  to: Int,
) {
  require 0 <= at < coarse.size - 1, 0 <= from <= to < fine.size
  require coarse[at] == fine[from], coarse[at + 1] == fine[to]

  claim if totals(items, coarse, weighting) returns large
      and totals(items, fine, weighting) returns small {
    (large.periods[at].value else 0) == small.periods[from..to].sum(period => period.value else 0)
  }

  if totals(items, fine, weighting) returns small {
    neighbors_add_up(small.periods, items, fine, weighting, from, to)
  }
}

// The share of any part of an item is less than one unit from its exact proportion. It never has
// the opposite sign to the item's value, and is never more than all of it.
pub proof fn shares_are_fair(item: Item<Int>, span: Span, weighting: Weighting) {
  require item.span.start <= span.start < span.end <= item.span.end

  spec amount = exact_share(item, span, weighting)
  spec part = measure(item, span, weighting)
  spec whole = measure(item, item.span, weighting)
  claim -whole < amount * whole - item.value * part < whole
  claim min(item.value, 0) <= amount <= max(item.value, 0)

  weights_add_up(weighting, item.span.start, span.start, span.end)
  weights_add_up(weighting, item.span.start, span.end, item.span.end)
  spec earlier = measure(item, Span(item.span.start, span.start), weighting)
  rounding_is_close(item.value, earlier, whole)
  rounding_is_close(item.value, earlier + part, whole)
  prove amount == rounded(item.value, earlier + part, whole) - rounded(item.value, earlier, whole)
}
