// Moves amounts that were recorded over one set of spans onto different boundaries.

pub module

must only panic explicitly

part totals, steps, rounding, averages, labels, calendar, laws
part accruals, gaps, bases, running_sums, estimates, terms
part proofs/accruals
part proofs/agreement
part proofs/bases
part proofs/calendar
part proofs/elsewhere
part proofs/later_item
part proofs/rounding
part proofs/running_sums
part proofs/steps
part proofs/totals

import math
import time
import ./cutting {
  Slot, can_cut, check_cuts, check_weights, count_over, is_at_fault, is_cut_of, is_first_missing,
  is_in_periods, is_period_of, is_piece_of, is_rising, keeps_values, measure_coverage,
  neighbors_are_unknown, none_is_empty, overlapping, pieces_are_as_deep, slots, span_of_periods,
  weighs_periods, weight_covered,
}
import ./spans {
  Merged, are_apart, are_gaps_of, covers, depth, full_count_leaves_no_gap, gaps_in, merged,
  move_forward, overlaps, same_positions_make_same_runs,
}
import ./weighting as weightings { weight_is_by_position, weights_add_up }

pub type Span = spans.Span
pub type Item<Value: Owned> = cutting.Item<Value>
pub type Period<Value: Owned> = cutting.Period<Value>
pub type Piece<Value: Owned> = cutting.Piece<Value>
pub type Coverage = cutting.Coverage
pub type CutError = cutting.CutError
pub type MissingWeight = cutting.MissingWeight

pub type Stretch = weightings.Stretch
pub type Weighting = weightings.Weighting
pub type WeightingError = weightings.WeightingError

// The claims of several parts are written in terms of these definitions.

// Importers know this and `is_overlapped` for Int values. If they were generic here, a claim such
// as `is_covered(0, [])` would have to name a type.
pub spec fn is_covered(position: Int, items: [Item<Int>]) -> Bool {
  cutting.is_covered(position, items)
}

pub spec fn is_overlapped(position: Int, items: [Item<Int>]) -> Bool {
  cutting.is_overlapped(position, items)
}

spec fn fits(total: Int) -> Bool { Int.min_value() <= total <= Int.max_value() }

// True of any lists that a program can hold. A lemma's have no limits, and an importer's release
// doesn't infer these as our own does.
pub spec fn can_be_passed<Value: Owned>(items: [Item<Value>], boundaries: [Int]) -> Bool {
  items.size <= Size.max_items()
    and boundaries.size <= Size.max_items()
    and every boundary in boundaries { fits(boundary) }
}
