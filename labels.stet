// Labels, such as a tariff or an owner, which can't be divided or blended.

part of recut

// Gives each period the label that covers the most weight in it. A tie goes to the label that
// covers more length, then to the one that starts first in the period, and then to the one whose
// item comes first. A gap never wins, however long it is.
pub fn labels<Label: Owned + Copy + Key>(
  items: [Item<Label>],
  boundaries: [Int],
  weighting: Weighting = Weighting.even(),
) -> List<Period<Label>> fails CutError {
  claim succeeds == can_cut(items, boundaries)
  claim if fails CutError(error) { is_at_fault(error, items, boundaries) }
  claim if succeeds {
    is_cut_of(result, items, boundaries, weighting) and keeps_values(result, items)
  }

  claim if succeeds {
    every period in result {
      if period.value is some(label) { covers_most(label, period.pieces, period.span, weighting) }
    }
  }

  slots(items, boundaries).map(slot => {
    pieces = slot.pieces(items, weighting)
    slot.period(leading_label(pieces, slot.span, weighting), pieces, weighting)
  })
}

// What one label covers in one period.
data Candidate<Label: Owned> { label: Label, coverage: Coverage, start: Int }

fn leading_label<Label: Owned + Copy + Key>(
  pieces: [Piece<Label>],
  period: Span,
  weighting: Weighting,
) -> Label? {
  proved require period.start < period.end
  proved require every piece in pieces {
    period.start <= piece.span.start and piece.span.end <= period.end
  }

  claim (result is none) == pieces.is_empty()
  claim if result is some(label) { covers_most(label, pieces, period, weighting) }

  var candidates = List<Candidate<Label>>()
  groups = spans_by_label(pieces)
  for label, parts in groups {
    invariant every each in candidates {
      groups.has(each.label)
        and each.coverage.covered_weight == weight_with(each.label, pieces, period, weighting)
    }

    start = parts.min_by(part => part.start)?.start else panic("a label has at least one piece")
    coverage = measure_coverage(parts, period, weighting)

    candidates.push(Candidate { label, coverage, start })
  }

  prove every piece in pieces { groups.has(piece.value) }
  prove every piece in pieces {
    any each in candidates { each.label == piece.value }
  }

  winner(candidates)?.label
}

fn winner<Label: Owned + Copy>(candidates: [Candidate<Label>]) -> Candidate<Label>? {
  claim (result is none) == candidates.is_empty()
  claim if result is some(best) {
    any each in candidates { identical(each, best) }
  }

  claim if result is some(best) {
    every each in candidates { each.coverage.covered_weight <= best.coverage.covered_weight }
  }

  candidates.max_by(
    each => (each.coverage.covered_weight, each.coverage.covered_length, -i128(each.start))
  )
}

// The labels are in the order of their first pieces.
fn spans_by_label<Label: Owned + Copy + Key>(pieces: [Piece<Label>]) -> Map<Label, List<Span>> {
  claim every label: Label {
    result.has(label) == pieces.any(piece => piece.value == label)
  }

  claim every label, parts in result { parts.size > 0 and parts == spans_with(label, pieces) }

  var groups = Map<Label, List<Span>>()
  for at, piece in pieces {
    invariant every label: Label {
      groups.has(label) == pieces[..at].any(each => each.value == label)
    }

    invariant every label, parts in groups {
      parts.size > 0 and parts == spans_with(label, pieces[..at])
    }

    groups.get_or_insert(piece.value, []).push(piece.span)
  }

  groups
}

// The claims are written in terms of these definitions.

// Whether one of the pieces has this label, and no other label covers more weight.
pub spec fn covers_most<Label: Owned + Key>(
  label: Label,
  pieces: [Piece<Label>],
  period: Span,
  weighting: Weighting,
) -> Bool {
  pieces.any(piece => piece.value == label) and every rival in pieces {
    weight_with(rival.value, pieces, period, weighting)
      <= weight_with(label, pieces, period, weighting)
  }
}

spec fn weight_with<Label: Owned + Key>(
  label: Label,
  pieces: [Piece<Label>],
  period: Span,
  weighting: Weighting,
) -> Int {
  weight_covered(spans_with(label, pieces), period, weighting)
}

spec fn spans_with<Label: Owned + Key>(label: Label, pieces: [Piece<Label>]) -> [Span] {
  pieces.filter(piece => piece.value == label).map(piece => piece.span)
}
