import ./helpers { Scene, is_in, item, positions, stretch }

fn cut(items: [Item<Int>], boundaries: [Int], weighting: Weighting) -> List<Period<Int>> {
  slots(items, boundaries).map(slot => slot.period(none, slot.pieces(items, weighting), weighting))
}

test "an item is cut at each boundary that it crosses" {
  periods = cut([item(5, 25, 7)], [0, 10, 20, 30], Weighting([stretch(8, 12, 2)], elsewhere: 1))
  expect periods.map(period => period.span) == [Span(0, 10), Span(10, 20), Span(20, 30)]
  expect periods[0].pieces == [Piece { item: 0, span: Span(5, 10), weight: 7, value: 7 }]
  expect periods[1].pieces == [Piece { item: 0, span: Span(10, 20), weight: 12, value: 7 }]
  expect periods[2].pieces == [Piece { item: 0, span: Span(20, 25), weight: 5, value: 7 }]
  expect periods.map(period => period.coverage.is_complete()) == [false, true, false]
}

test "an item that only touches a period has no piece in it" {
  periods = cut([item(0, 10, 1), item(20, 30, 2)], [10, 20], Weighting.even())
  expect periods[0].pieces.is_empty() and periods[0].coverage.covered_length == 0
}

test "a stretch that two items share is covered once" {
  periods =
    cut([item(2, 6, 1), item(0, 4, 2)], [0, 10], Weighting([stretch(5, 7, 3)], elsewhere: 1))
  expect periods[0].coverage == Coverage {
    covered_length: 6,
    length: 10,
    covered_weight: 8,
    weight: 14,
    overlapped_length: 2,
  }
}

test "one boundary makes no periods" {
  expect cut([item(0, 10, 1)], [5], Weighting.even()).is_empty()
}

test "bad boundaries and items are refused by their index" {
  items = [item(0, 10, 1)]
  expect slots(items, []) fails :no_boundaries
  expect slots(items, [0, 5, 5]) fails :boundary_out_of_order(2)
  expect slots(items, [5, 0, 9]) fails :boundary_out_of_order(1)
  expect slots([item(0, 10, 1), item(50, 50, 1)], [0, 5]) fails :empty_item(1)
  expect slots([item(4, 2, 1)], [0, 5]) fails :empty_item(0)
}

test "each refusal says what's wrong" {
  expect "{CutError.no_boundaries}" == "there are no boundaries"
  expect "{CutError.boundary_out_of_order(2)}" == "boundary 2 isn't after the one before it"
  expect "{CutError.empty_item(1)}" == "item 1 doesn't end after it starts"
}

test "pieces and coverage agree with a count of positions" (scene: Scene<Int>) {
  items = scene.items()
  boundaries = scene.boundaries()
  periods = cut(items, boundaries, scene.weighting())
  expect periods.size == boundaries.size - 1
  for at, period in periods {
    expect period.span == Span(boundaries[at], boundaries[at + 1])
    all = positions(period.span)
    var pieces = List<Piece<Int>>()
    for index, each in items {
      inside = all.filter(position => is_in(position, each.span))
      if inside.is_empty() { continue }
      span = Span(inside[0], inside[0] + inside.size)
      pieces.push(Piece { item: index, span, weight: scene.weigh(inside), value: each.value })
    }

    expect period.pieces == pieces
    covered = all.filter(position => items.any(each => is_in(position, each.span)))
    expect period.coverage == Coverage {
      covered_length: covered.size,
      length: all.size,
      covered_weight: scene.weigh(covered),
      weight: scene.weigh(all),
      overlapped_length: all.count(
        position => items.count(each => is_in(position, each.span)) >= 2
      ),
    }
  }
}
