// Labels, such as a tariff or an owner, which can't be divided or blended.

part of recut

// Gives each period the label that covers the most weight in it. A tie goes to the label that
// covers more length, then to the one that starts first in the period, and then to the one whose
// item comes first. A gap never wins, however long it is.
pub fn labels<Label: Owned + Copy + Key>(
  items: [Item<Label>],
  boundaries: [Int],
  weighting: Weighting = Weighting.even(),
) -> List<Period<Label>> fails CutError | MissingWeight {
  claim never panics
  claim succeeds == (can_cut(items, boundaries) and weighs_periods(weighting, boundaries))
  claim if fails CutError(error) { is_at_fault(error, items, boundaries) }
  claim if fails MissingWeight(error) {
    can_cut(items, boundaries) and is_first_missing(error.position, boundaries, weighting)
  }

  claim if succeeds {
    is_cut_of(result, items, boundaries, weighting) and keeps_values(result, items)
  }

  claim if succeeds {
    every period in result {
      if period.value is some(label) { covers_most(label, period.pieces, period.span, weighting) }
    }
  }

  claim if succeeds {
    every period in result {
      if period.value is some(label) { wins_ties(label, period.pieces, period.span, weighting) }
    }
  }

  found = slots(items, boundaries)
  check_weights(weighting, span_of_periods(boundaries))
  found.map(slot => {
    pieces = slot.pieces(items, weighting)
    slot.period(leading_label(pieces, slot.span, weighting), pieces, weighting)
  })
}

// What one label covers in one period.
data Candidate<Label: Owned> { label: Label, coverage: Coverage, start: Int }

fn leading_label<Label: Owned + Copy + Key>(
  pieces: [Piece<Label>],
  period: Span,
  weighting: Weighting,
) -> Label? {
  proved require period.start < period.end
  proved require every piece in pieces {
    period.start <= piece.span.start and piece.span.end <= period.end
  }

  claim (result is none) == pieces.is_empty()
  claim if result is some(label) { covers_most(label, pieces, period, weighting) }
  claim if result is some(label) { wins_ties(label, pieces, period, weighting) }

  var candidates = List<Candidate<Label>>()
  groups = spans_by_label(pieces)
  for label, parts in groups {
    invariant every each in candidates {
      groups.has(each.label)
        and each.coverage.covered_weight == weight_with(each.label, pieces, period, weighting)
    }

    invariant every each in candidates {
      each.coverage.covered_length == length_with(each.label, pieces, period)
        and each.start == earliest_start(spans_with(each.label, pieces))
    }

    invariant every at, each in candidates { each.label == groups.keys()[at] }

    start = parts.min_by(part => part.start)?.start else panic("a label has at least one piece")
    coverage = measure_coverage(parts, period, weighting)

    candidates.push(Candidate { label, coverage, start })
  }

  prove every piece in pieces { groups.has(piece.value) }
  prove every piece in pieces {
    any each in candidates { each.label == piece.value }
  }

  winner(candidates)?.label
}

fn winner<Label: Owned + Copy>(candidates: [Candidate<Label>]) -> Candidate<Label>? {
  claim (result is none) == candidates.is_empty()
  claim if result is some(best) {
    any each in candidates { identical(each, best) }
  }

  claim if result is some(best) {
    every each in candidates { each.coverage.covered_weight <= best.coverage.covered_weight }
  }

  claim if result is some(best) {
    any place, chosen in candidates {
      identical(chosen, best) and every at, each in candidates {
        (each.coverage.covered_weight, each.coverage.covered_length, -each.start, -at)
          <= (best.coverage.covered_weight, best.coverage.covered_length, -best.start, -place)
      }
    }
  }

  candidates.max_by(
    each => (each.coverage.covered_weight, each.coverage.covered_length, -i128(each.start))
  )
}

// The labels are in the order of their first pieces.
fn spans_by_label<Label: Owned + Copy + Key>(pieces: [Piece<Label>]) -> Map<Label, List<Span>> {
  claim every label: Label {
    result.has(label) == pieces.any(piece => piece.value == label)
  }

  claim every label, parts in result { parts.size > 0 and parts == spans_with(label, pieces) }
  claim are_in_order(result.keys(), pieces)

  var groups = Map<Label, List<Span>>()
  for at, piece in pieces {
    invariant every label: Label {
      groups.has(label) == pieces[..at].any(each => each.value == label)
    }

    invariant every label, parts in groups {
      parts.size > 0 and parts == spans_with(label, pieces[..at])
    }

    invariant are_in_order(groups.keys(), pieces)
    invariant every label in groups.keys() { first_with(label, pieces) < at }

    groups.get_or_insert(piece.value, []).push(piece.span)
  }

  groups
}

// The claims are written in terms of these definitions.

// Whether one of the pieces has this label, and no other label covers more weight.
pub spec fn covers_most<Label: Owned + Key>(
  label: Label,
  pieces: [Piece<Label>],
  period: Span,
  weighting: Weighting,
) -> Bool {
  pieces.any(piece => piece.value == label) and every rival in pieces {
    weight_with(rival.value, pieces, period, weighting)
      <= weight_with(label, pieces, period, weighting)
  }
}

// Whether the label wins against each one that covers as much weight: by covering more length, or
// else by starting first, or else by having the earlier item.
pub spec fn wins_ties<Label: Owned + Key>(
  label: Label,
  pieces: [Piece<Label>],
  period: Span,
  weighting: Weighting,
) -> Bool {
  every rival in pieces {
    if weight_with(rival.value, pieces, period, weighting)
        == weight_with(label, pieces, period, weighting) {
      tie_rank(label, pieces, period) <= tie_rank(rival.value, pieces, period)
    }
  }
}

spec fn tie_rank<Label: Owned + Key>(
  label: Label,
  pieces: [Piece<Label>],
  period: Span,
) -> (Int, Int, Int) {
  (
    -length_with(label, pieces, period),
    earliest_start(spans_with(label, pieces)),
    first_with(label, pieces),
  )
}

spec fn length_with<Label: Owned + Key>(label: Label, pieces: [Piece<Label>], period: Span) -> Int {
  range_list(period.start, period.end)
    .count(position => covers(spans_with(label, pieces), position))
}

spec fn earliest_start(parts: [Span]) -> Int {
  claim every part in parts { result <= part.start }
  claim parts.size == 0 or any part in parts { result == part.start }

  last = parts.last() else return 0
  if parts.size == 1 {
    last.start
  } else {
    min(earliest_start(parts[..parts.size - 1]), last.start)
  }
}

spec fn first_with<Label: Owned + Key>(label: Label, pieces: [Piece<Label>]) -> Int {
  pieces.find_where(piece => piece.value == label) else pieces.size
}

spec fn are_in_order<Label: Owned + Key>(names: [Label], pieces: [Piece<Label>]) -> Bool {
  every i in 0..names.size {
    every j in 0..i { first_with(names[j], pieces) < first_with(names[i], pieces) }
  }
}

spec fn weight_with<Label: Owned + Key>(
  label: Label,
  pieces: [Piece<Label>],
  period: Span,
  weighting: Weighting,
) -> Int {
  weight_covered(spans_with(label, pieces), period, weighting)
}

spec fn spans_with<Label: Owned + Key>(label: Label, pieces: [Piece<Label>]) -> [Span] {
  pieces.filter(piece => piece.value == label).map(piece => piece.span)
}
