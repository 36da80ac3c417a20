// Labels, such as a tariff or an owner, which can't be divided or blended.

part of recut

// Gives each period the label that covers the most weight in it. A tie goes to the label that
// covers more length, then to the one that starts first in the period, and then to the one whose
// item comes first. A gap never wins, however long it is.
pub fn labels<Label: Owned + Copy + Key>(
  items: [Item<Label>],
  boundaries: [Int],
  weighting: Weighting = Weighting.even(),
) -> List<Period<Label>> fails CutError {
  claim succeeds == can_cut(items, boundaries)
  claim if succeeds { is_cut_of(result, items, boundaries, weighting) }

  slots(items, boundaries).map(slot => {
    pieces = slot.pieces(items, weighting)
    slot.period(winner(candidates(pieces, weighting)), pieces, weighting)
  })
}

// What one label covers in one period.
data Candidate<Label: Owned> { label: Label, weight: i128, length: i128, start: Int }

fn candidates<Label: Owned + Copy + Key>(
  pieces: [Piece<Label>],
  weighting: Weighting,
) -> List<Candidate<Label>> {
  var spans_by_label = Map<Label, List<Span>>()
  for piece in pieces {
    spans_by_label.get_or_insert(piece.value, []).push(piece.span)
  }

  spans_by_label.map((label, label_spans) => {
    runs = merged(label_spans)
    Candidate {
      label,
      weight: runs.sum(run => weighting.weight_of(run)),
      length: runs.sum(run => run.length()),
      start: runs[0].start,
    }
  })
}

fn winner<Label: Owned + Copy>(running: [Candidate<Label>]) -> Label? {
  running.max_by(each => (each.weight, each.length, -i128(each.start)))?.label
}
