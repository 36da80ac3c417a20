// Lemmas for the law that an item which starts after a period changes nothing in it.

part of recut

proof fn records_ignore_later_item(
  first: Period<Int>,
  second: Period<Int>,
  items: [Item<Int>],
  more: [Item<Int>],
  weighting: Weighting,
) {
  require first.span.start < first.span.end, adds_one_from(first.span.end, items, more)
  require is_period_of(first, items, first.span, weighting),
    has_right_total(first, items, weighting)
  require is_period_of(second, more, first.span, weighting),
    has_right_total(second, more, weighting)

  claim identical(first, second)

  same_items_overlap(items, more, items.size, first.span)
}

proof fn same_items_overlap(items: [Item<Int>], more: [Item<Int>], count: Int, span: Span) {
  require 0 <= count <= items.size <= more.size, more[..items.size] == items

  claim overlapping(more, count, span) == overlapping(items, count, span)

  if count > 0 { same_items_overlap(items, more, count - 1, span) }
}

proof fn position_ignores_later_item(position: Int, end: Int, terms: Terms, more: [Item<Int>]) {
  require position < end, adds_one_from(end, terms.items, more), terms.look_back >= 1
  require none_is_empty(more)

  claim agree_at(position, terms, Terms { ..terms, items: more })

  prove every each in Int.min_value()..end {
    is_covered(each, more) == is_covered(each, terms.items)
  }

  if terms.is_reached(position) {
    basis_is_covered(position, terms)
    spec basis = terms.basis_at(position)
    prove total_before(more, basis.start, terms.weighting)
      == total_before(terms.items, basis.start, terms.weighting)
    prove total_before(more, basis.end, terms.weighting)
      == total_before(terms.items, basis.end, terms.weighting)
    prove every each in basis.start..basis.end {
      is_overlapped(each, more) == is_overlapped(each, terms.items)
    }

    prove more.sum(item => weighted_share(item, basis.start, basis.end, terms.weighting))
      == terms.items.sum(item => weighted_share(item, basis.start, basis.end, terms.weighting))
    prove exact_basis(basis.start, basis.end, more, terms.weighting) == basis
  }
}
