// Lemmas for the laws that `elsewhere` changes no answer. They compare a call that has just the
// weights in `bare` with one that has those in `filled`.

part of recut

// Whether `filled` has each weight that `bare` has.
spec fn keeps_weights(filled: Weighting, bare: Weighting) -> Bool {
  every position in Int.min_value()..Int.max_value() {
    if bare.has_weight(position) {
      filled.has_weight(position) and filled.weight_at(position) == bare.weight_at(position)
    }
  }
}

proof fn running_totals_ignore_elsewhere(
  items: [Item<Int>],
  boundaries: [Int],
  bare: Weighting,
  filled: Weighting,
) {
  require keeps_weights(filled, bare), weighs_totals(bare, items, boundaries)

  claim every boundary in boundaries {
    every item in items {
      rounded_before(item, boundary, bare) == rounded_before(item, boundary, filled)
    }
  }

  claim every boundary in boundaries {
    total_before(items, boundary, bare) == total_before(items, boundary, filled)
  }

  prove every boundary in boundaries {
    every item in items {
      rounded_before(item, boundary, bare) == rounded_before(item, boundary, filled)
    }
  } by {
    amounts_agree(item, boundary, bare, filled)
  }
}

// This serves for the result of `totals`, and for the recorded part of `accruals`.
proof fn records_ignore_elsewhere(
  first: Totals,
  second: Totals,
  items: [Item<Int>],
  boundaries: [Int],
  bare: Weighting,
  filled: Weighting,
  step: Int,
) {
  require can_be_passed(items, boundaries),
    keeps_weights(filled, bare),
    weighs_totals(bare, items, boundaries)
  require can_cut(items, boundaries)
  require are_stepped_totals_of(first, items, boundaries, bare, step),
    are_stepped_totals_of(second, items, boundaries, filled, step)

  claim identical(first, second)

  running_totals_ignore_elsewhere(items, boundaries, bare, filled)
  prove every at in 0..first.periods.size { identical(first.periods[at], second.periods[at]) } by {
    period_totals_agree(first.periods[at], second.periods[at], items, bare, filled, step)
  }
}

proof fn totals_ignore_elsewhere(
  items: [Item<Int>],
  boundaries: [Int],
  bare: Weighting,
  filled: Weighting,
  step: Int,
) {
  require can_be_passed(items, boundaries), keeps_weights(filled, bare), fits(step)

  claim if totals(items, boundaries, bare, step) returns answer {
    identical(totals(items, boundaries, filled, step), answer)
  }

  if totals(items, boundaries, bare, step) returns answer {
    running_totals_ignore_elsewhere(items, boundaries, bare, filled)
    prove totals_fit(items, boundaries, filled) and steps_fit(items, boundaries, filled, step)
    if totals(items, boundaries, filled, step) returns other {
      records_ignore_elsewhere(answer, other, items, boundaries, bare, filled, step)
    }
  }
}

proof fn averages_ignore_elsewhere(
  items: [Item<F64>],
  boundaries: [Int],
  bare: Weighting,
  filled: Weighting,
) {
  require can_be_passed(items, boundaries), keeps_weights(filled, bare)

  claim if averages(items, boundaries, bare) returns _ {
    not (averages(items, boundaries, filled) fails)
  }

  claim if averages(items, boundaries, bare) returns answer
      and averages(items, boundaries, filled) returns other {
    identical(other, answer)
  }

  if averages(items, boundaries, bare) returns answer {
    prove weighs_periods(filled, boundaries)
    if averages(items, boundaries, filled) returns other {
      prove every at in 0..answer.size { identical(answer[at], other[at]) } by {
        cuts_agree(answer[at], other[at], items, bare, filled)
      }
    }
  }
}

proof fn labels_ignore_elsewhere(
  items: [Item<Text>],
  boundaries: [Int],
  bare: Weighting,
  filled: Weighting,
) {
  require can_be_passed(items, boundaries), keeps_weights(filled, bare)

  claim if labels(items, boundaries, bare) returns answer {
    identical(labels(items, boundaries, filled), answer)
  }

  if labels(items, boundaries, bare) returns answer {
    if labels(items, boundaries, filled) returns other {
      prove every at in 0..answer.size { identical(answer[at], other[at]) } by {
        cuts_agree(answer[at], other[at], items, bare, filled)
        prove identical(answer[at].pieces, other[at].pieces)
        if answer[at].value is some(first) and other[at].value is some(second) {
          winners_agree(first, second, answer[at].pieces, answer[at].span, bare, filled)
        }
      }
    }
  }
}

proof fn position_ignores_elsewhere(
  position: Int,
  boundaries: [Int],
  terms: Terms,
  filled: Weighting,
) {
  require can_be_passed(terms.items, boundaries),
    can_cut(terms.items, boundaries),
    terms.look_back >= 1
  require is_in_periods(position, boundaries),
    terms.has_weights(boundaries),
    keeps_weights(filled, terms.weighting)

  claim agree_at(position, terms, Terms { ..terms, weighting: filled })

  if terms.is_reached(position) {
    spec basis = terms.basis_at(position)
    spec ends = [basis.start, basis.end]
    prove every each: Int {
      if terms.rests_on(position, each) { terms.needs_weight(each, boundaries) }
    }

    running_totals_ignore_elsewhere(terms.items, ends, terms.weighting, filled)
    prove every each in basis.start..position + 1 {
      terms.rests_on(position, each) and filled.weight_at(each) == terms.weighting.weight_at(each)
    }

    prove every item in terms.items {
      weighted_share(item, basis.start, basis.end, filled)
        == weighted_share(item, basis.start, basis.end, terms.weighting)
    } by {
      weights_agree(
        max(item.span.start, basis.start),
        min(item.span.end, basis.end),
        terms.weighting,
        filled,
      )
    }

    // So both weightings give the gap the same basis.
    prove exact_basis(basis.start, basis.end, terms.items, filled) == basis
  }
}

proof fn needs_ignore_elsewhere(boundaries: [Int], terms: Terms, filled: Weighting) {
  require can_be_passed(terms.items, boundaries), can_cut(terms.items, boundaries)
  require terms.has_weights(boundaries), keeps_weights(filled, terms.weighting)

  spec other = Terms { ..terms, weighting: filled }
  claim other.has_weights(boundaries) and weighs_totals(terms.weighting, terms.items, boundaries)
}

proof fn accruals_ignore_elsewhere(
  items: [Item<Int>],
  boundaries: [Int],
  look_back: Int,
  reach: Int,
  bare: Weighting,
  filled: Weighting,
) {
  require can_be_passed(items, boundaries),
    fits(look_back),
    fits(reach),
    keeps_weights(filled, bare)

  claim if accruals(items, boundaries, look_back, reach, bare) returns answer {
    identical(accruals(items, boundaries, look_back, reach, filled), answer)
  }

  if accruals(items, boundaries, look_back, reach, bare) returns answer {
    spec a = Terms { items, look_back, reach, weighting: bare }
    spec b = Terms { ..a, weighting: filled }
    needs_ignore_elsewhere(boundaries, a, filled)
    running_totals_ignore_elsewhere(items, boundaries, bare, filled)
    prove every position: Int {
      if is_in_periods(position, boundaries) { agree_at(position, a, b) }
    } by {
      position_ignores_elsewhere(position, boundaries, a, filled)
    }

    prove every at in 0..boundaries.size - 1 {
      span = Span(boundaries[at], boundaries[at + 1])
      a.estimate_in(span) == b.estimate_in(span) and a.accounts_for(span) == b.accounts_for(span)
    } by {
      estimates_agree(Span(boundaries[at], boundaries[at + 1]), a, b)
    }

    prove b.estimates_fit(boundaries)
    if accruals(items, boundaries, look_back, reach, filled) returns other {
      records_ignore_elsewhere(answer.recorded, other.recorded, items, boundaries, bare, filled, 1)
      prove every at in 0..answer.periods.size {
        identical(answer.periods[at], other.periods[at])
      } by {
        period_accruals_agree(
          answer.periods[at],
          other.periods[at],
          Span(boundaries[at], boundaries[at + 1]),
          a,
          b,
        )
      }
    }
  }
}
