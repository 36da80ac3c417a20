import ./helpers { positions, stretch }

expect Weighting.even().weight_of(Span(-3, 10)) == 13
expect Weighting.even().weight_of(Span(10, 3)) == 0

test "stretches may touch and come in any order" {
  weighting = Weighting([stretch(10, 12, 0), stretch(5, 10, 3)], elsewhere: 1)
  expect weighting.weight_of(Span(0, 15)) == 5 + 15 + 0 + 3
  expect weighting.weight_of(Span(9, 11)) == 3
}

test "a stretch can count less than the rest" {
  expect Weighting([stretch(5, 7, 1)], elsewhere: 2).weight_of(Span(0, 7)) == 12
}

test "without `elsewhere`, only the stretches have weights" {
  weighting = Weighting([stretch(10, 12, 0), stretch(5, 10, 3), stretch(13, 14, 2)])
  expect weighting.weight_of(Span(0, 20)) == 15 + 0 + 2
  expect weighting.first_missing(Span(0, 20)) == 0
  expect weighting.first_missing(Span(5, 20)) == 12
  expect weighting.first_missing(Span(5, 12)) is none
  expect weighting.first_missing(Span(20, 20)) is none
}

test "with `elsewhere`, even of 0, every position has a weight" {
  everything = Span(Int.min_value(), Int.max_value())
  expect Weighting([stretch(5, 10, 3)], elsewhere: each(0, 1)).first_missing(everything) is none
  expect Weighting.even().first_missing(everything) is none
  expect Weighting([]).first_missing(everything) == Int.min_value()
}

test "the heaviest weighting of the longest span is exact" {
  everything = Span(Int.min_value(), Int.max_value())
  weighting = Weighting([Stretch { span: everything, weight: Int.max_value() }])
  expect weighting.weight_of(everything) == everything.length() * Int.max_value()
}

test "a bad stretch is refused by its index" {
  expect Weighting([stretch(0, 5, 1), stretch(7, 7, 1)]) fails :empty_stretch(1)
  expect Weighting([stretch(9, 7, 1)]) fails :empty_stretch(0)
  expect Weighting([stretch(7, 9, -1), stretch(0, 5, 1)]) fails :negative_weight(0)
  expect Weighting([], elsewhere: -1) fails :negative_weight_elsewhere
  expect Weighting([
    stretch(8, 9, 1),
    stretch(0, 2, 1),
    stretch(4, 9, 1),
  ]) fails :overlapping_stretches(2, 0)
}

test "each refusal says what's wrong" {
  expect "{WeightingError.empty_stretch(1)}" == "stretch 1 doesn't end after it starts"
  expect "{WeightingError.negative_weight(0)}" == "stretch 0 has a negative weight"
  expect "{WeightingError.overlapping_stretches(2, 0)}" == "stretches 2 and 0 overlap"
  expect "{WeightingError.negative_weight_elsewhere}"
    == "the weight outside the stretches is negative"
}

type Drawn = List<(u8, u8, u8)> where it.size <= 5

test "a span weighs what its positions do" (drawn: Drawn, elsewhere: u8, start: u8, end: u8) {
  stretches =
    drawn.map(((at, length, weight)) => { stretch(at % 40, at % 40 + length % 6 + 1, weight) })

  if any position in 0..50 { stretches.count(each => each.span.has(position)) > 1 } {
    expect Weighting(stretches, elsewhere) fails :overlapping_stretches(_, _)
    return
  }

  span = Span(start % 50, end % 50)
  var expected = 0
  for position in span.start..span.end {
    expected += stretches.first_where(each => each.span.has(position))?.weight else Int(elsewhere)
  }

  expect Weighting(stretches, elsewhere).weight_of(span) == expected

  weights = positions(span).map(at => stretches.first_where(each => each.span.has(at))?.weight)
  expect Weighting(stretches).weight_of(span) == weights.sum(weight => weight else 0)
  expect Weighting(stretches).first_missing(span)
    == weights.find_where(weight => weight is none).map(offset => span.start + offset)
}
