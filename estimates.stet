// The stage of `accruals` that cuts the gaps at the boundaries, and gives each piece its amount.

part of recut

// Returns the estimated pieces of each period.
fn Request.estimate(self, reached: [Span], bases: [Basis]) -> List<List<EstimatedPiece>>
    fails EstimateTooLarge {
  spec terms = @terms()
  proved require @is_valid(), are_reached(reached, @periods(), terms)
  proved require are_bases_for(bases, reached), are_measured(bases, reached, terms)
  claim if succeeds { @has_pieces(result) }
  claim if fails EstimateTooLarge(error) { terms.is_too_large(error, @boundaries) }

  var pieces = List<List<EstimatedPiece>>()
  for at in 0..@boundaries.size - 1 {
    invariant pieces.size == at and every done, own in pieces {
      are_pieces_of(own, Span(@boundaries[done], @boundaries[done + 1]), terms)
    }

    period = Span(@boundaries[at], @boundaries[at + 1])
    own = estimate_pieces(period, reached, bases, @weighting)
    proof cut_gives_pieces(own, period, reached, bases, @periods(), terms)
    pieces.push(own)
  }

  pieces
}

// As in `share`, it's the running amount that's rounded, so that days add up to months.
fn estimate_pieces(
  period: Span,
  reached: [Span],
  bases: [Basis],
  weighting: Weighting,
) -> List<EstimatedPiece> fails EstimateTooLarge {
  proved require period.start < period.end, are_apart(reached), are_bases_for(bases, reached)
  claim if succeeds {
    is_cut_from(result, reached.size, period, reached, bases, weighting)
  }

  claim if fails EstimateTooLarge(error) {
    error is :running_estimate(end) and any at, span in reached {
      overlaps(span, period)
        and not bases[at].exact().is_blank()
        and end == min(span.end, period.end)
        and not fits(bases[at].exact().estimate_up_to(end, weighting))
    }
  }

  var pieces = List<EstimatedPiece>()
  from = reached.partition_point(span => span.end <= period.start)
  for at in from..reached.size {
    invariant is_cut_from(pieces, at, period, reached, bases, weighting)

    if reached[at].start >= period.end { break }
    (span, basis) = (reached[at].intersection(period), bases[at])

    // Such a basis says nothing about what its gap costs, so 0 would be a guess.
    if basis.covered_weight == 0 and basis.total == 0 { continue }
    proof estimate_moves_away(basis.exact(), span.start, span.end, weighting)
    last = basis.running_estimate(span.end, weighting) else fail :running_estimate(span.end)
    first = basis.running_estimate(span.start, weighting)
      else panic("a running estimate only moves away from 0")
    piece = EstimatedPiece { span, amount: last - first, basis }

    // Without this the proof takes a long search, which each importer would have to repeat.
    proof next_piece_is_cut(pieces, piece, at, period, reached, bases, weighting)
    pieces.push(piece)
  }

  pieces
}
