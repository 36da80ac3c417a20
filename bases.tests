import ./helpers { Position, Scene, item, most }

fn measured(spans: [Span], items: [Item<Int>], weighting: Weighting) -> List<Basis> {
  measure_bases(spans, items, merged(items.map(each => each.span)), weighting)
}

test "a basis has the coverage that it would as a period, and the total of the pieces that count" (
  scene: Scene<i32>,
  ends: List<Position>,
  look_back: u8,
) {
  items = scene.bills()

  // As with real bases, several may start at the same position.
  spans = ends.sorted().map(end => Span(max(end - 1 - look_back % 20, -13), end))
  expected = spans.map(span => {
    period = totals(items, [span.start, span.end], scene.weighting()).periods[0]
    Coverage { covered_length, covered_weight, overlapped_length, .. } = period.coverage
    weighty = period.pieces.filter(piece => piece.weight > 0)
    total = if weighty.is_empty() { period.value else 0 } else { weighty.sum(piece => piece.value) }
    Basis { span, total, covered_length, covered_weight, overlapped_length }
  })

  expect measured(spans, items, scene.weighting()) == expected
}

test "a basis is refused only if its own total is too large" {
  items = [item(0, 1, most), item(2, 3, most), item(4, 5, most), item(6, 7, -most)]
  bases = measured([Span(2, 7), Span(4, 7)], items, Weighting.even())
  expect bases.map(basis => basis.total) == [most, 0]
  expect measured([Span(0, 1), Span(0, 3)], items, Weighting.even()) fails :basis_total(3)
}
