import ./helpers { Scene, is_in, item, least, most, positions, stretch }

type Tariff = day | night | flat

fn chosen(
  items: [Item<Tariff>],
  boundaries: [Int],
  weighting: Weighting = Weighting.even(),
) -> List<Tariff?> {
  labels(items, boundaries, weighting).map(period => period.value)
}

test "the label that covers most wins, even against a longer gap" {
  items = [item(0, 4, Tariff.day), item(4, 11, Tariff.night)]
  expect chosen(items, [0, 10, 20, 30]) == [:night, :night, none]
}

test "a label's pieces add up" {
  items = [item(0, 3, Tariff.day), item(3, 7, Tariff.night), item(7, 10, Tariff.day)]
  expect chosen(items, [0, 10]) == [:day]
}

test "recording a label twice doesn't make it cover more" {
  items = [item(0, 4, Tariff.day), item(0, 4, Tariff.day), item(4, 10, Tariff.night)]
  expect chosen(items, [0, 10]) == [:night]
}

test "weight counts before length" {
  items = [item(0, 4, Tariff.day), item(4, 10, Tariff.night)]
  expect chosen(items, [0, 10], Weighting([stretch(0, 4, 2)], elsewhere: 1)) == [:day]
  expect chosen(items, [0, 10], Weighting([], elsewhere: 0)) == [:night]
}

test "labels that cover the same weight are told apart by length" {
  items = [item(0, 2, Tariff.day), item(2, 8, Tariff.night)]
  weighting = Weighting([stretch(0, 2, 3)], elsewhere: 1)
  expect labels(items, [0, 8], weighting)[0].pieces.map(piece => piece.weight) == [6, 6]
  expect chosen(items, [0, 8], weighting) == [:night]
  expect chosen(items, [0, 7], weighting) == [:day]
}

test "a tie goes to the label that starts first, and then to the first item" {
  expect chosen([item(5, 10, Tariff.day), item(0, 5, Tariff.night)], [0, 10]) == [:night]
  expect chosen([item(0, 10, Tariff.day), item(-5, 10, Tariff.night)], [0, 10]) == [:day]
}

test "labels can be text, and spans can have no real end" {
  items: List<Item<Text>> = [item(least, 5, "Ann"), item(5, most, "Bo")]
  periods = labels(items, [least, 0, 20, most])
  expect periods.map(period => period.value else "unknown") == ["Ann", "Bo", "Bo"]
}

test "labels agree with a count of positions" (scene: Scene<Tariff>) {
  items = scene.items()
  for period in labels(items, scene.boundaries(), scene.weighting()) {
    var expected: Tariff? = none, best = (-1, 0, 0)
    for each in items {
      if not positions(period.span).any(at => is_in(at, each.span)) { continue }
      covered = positions(period.span).filter(at => {
        items.any(other => other.value == each.value and is_in(at, other.span))
      })

      score = (scene.weigh(covered), covered.size, -covered[0])
      if score > best { (expected, best) = (some(each.value), score) }
    }

    expect period.value == expected
  }
}
