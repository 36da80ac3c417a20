expect Span(3, 10).length() == 7
expect Span(Int.min_value(), Int.max_value()).length() == 0xffff_ffff_ffff_ffff
expect Span(3, 10).has(3) and not Span(3, 10).has(10)
expect Span(3, 10).intersection(Span(8, 20)) == Span(8, 10)
expect Span(3, 10).intersection(Span(10, 20)).is_empty()

test "spans that overlap, touch or nest are merged, in any order" {
  spans = [Span(20, 25), Span(0, 10), Span(2, 4), Span(10, 12), Span(22, 30)]
  expect merged(spans).runs == [Span(0, 12), Span(20, 30)]
}

test "merging keeps the same positions, and leaves a gap between runs" (drawn: List<(u8, u8)>) {
  spans = drawn.map(((start, length)) => Span(start % 40, start % 40 + length % 9))
  runs = merged(spans).runs
  for position in -1..50 {
    expect runs.any(run => run.has(position)) == spans.any(span => span.has(position))
  }

  for i in 1..runs.size { expect runs[i - 1].end < runs[i].start }
}

test "a position is repeated once, however many spans share it, and touching isn't sharing" {
  spans = [Span(20, 25), Span(0, 20), Span(2, 6), Span(3, 4), Span(6, 8), Span(15, 16), Span(9, 9)]
  expect merged(spans).repeats == [Span(2, 8), Span(15, 16)]
}

test "gaps are cut to the span, and a run that only touches it doesn't count" {
  runs = [Span(0, 10), Span(20, 30), Span(40, 50)]
  expect gaps_in(runs, Span(-5, 35)) == [Span(-5, 0), Span(10, 20), Span(30, 35)]
  expect gaps_in(runs, Span(10, 20)) == [Span(10, 20)]
  expect gaps_in(runs, Span(22, 30)).is_empty() and gaps_in(runs, Span(15, 15)).is_empty()
}

test "gaps hold just the positions that no run does, and don't touch" (
  drawn: List<(u8, u8)>,
  from: u8,
  to: u8,
) {
  spans = drawn.map(((start, length)) => Span(start % 40, start % 40 + length % 5))
  period = Span(from % 50, to % 50)
  gaps = gaps_in(merged(spans).runs, period)
  for position in -1..51 {
    expect gaps.any(gap => gap.has(position))
      == (period.has(position) and not spans.any(span => span.has(position)))
  }

  expect gaps.all(gap => not gap.is_empty())
  for i in 1..gaps.size { expect gaps[i - 1].end < gaps[i].start }
}
