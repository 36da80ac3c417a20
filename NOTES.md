# Notes

## Rules that must always hold
1. Not a cent is lost or made up: the periods' totals and what falls outside them add up to the
   items' totals, with any step.
2. My days add up to my months, whatever the other boundaries are. That goes for each item's pieces,
   for totals with any step that both calls share, and for estimates.
3. A period that nothing covers is unknown, and never 0. A period that anything covers has a value.
   For `accruals`, this is about the recorded value.
4. Each piece is its fair share of a bill, to within one unit, and a bill never becomes a refund.
5. A step only rounds. Each known period's total is a multiple of it, is less than one step from the
   total with no step, and never has the opposite sign. No piece and no coverage changes.
6. A period lists exactly the pieces that fall in it, and its coverage counts no position twice. Its
   overlapped length, like a basis's, is exactly the number of its positions that lie in two or more
   items.
7. An average is weighted by length, and never lies outside the values that went into it. It's
   within three floats of the nearest one to the true mean, whatever the size of its values and
   weights.
8. A period's label is the one that covers most of it.
9. No answer rests on a weight that I didn't give: if a call succeeds with a weighting that has no
   `elsewhere`, it gives the very same result with any `elsewhere`.
10. Estimates never mix with records: the recorded part of `accruals` is exactly what `totals`
    gives with no step, and no covered position is estimated.
11. Every estimate follows from the basis that's shown with it. None rests on a basis with neither
    weight nor total, or on a piece that weighs 0 beside one that weighs more.
12. Where both calls of `accruals` succeed, adding an item that starts at or after a period's end
    changes nothing in that period. But a piece names its item by index, so an item that's added
    anywhere but at the end of the list renumbers those after it.
13. A program that imports the package can be released, whatever its type of label claims, and its
    own claims can rest on the package's. The exception is one that says `must not panic`.

## Other rules

These are the ones that neither SPEC.md nor README.md gives.

### Decided by the owner
- A stretch of weight 0 counts for nothing beside any other. Where all that's being compared weighs
  0, plain length decides, so a bill for a closed weekend isn't lost.
- A label that two items give a position covers it once.
- The overlapped length changes no value, estimate or completeness.
- A steady -0.0 averages to 0.0.
- Only `totals` takes a step, and a step of 1 is the same as none. A call with a step needs the same
  weights, and fails wherever it would with no step. It also fails as too large if a number that it
  would give doesn't fit in an Int.
- A running estimate is rounded to the nearest unit, with halves going away from 0.
- `accruals` needs the weights that `totals` does. For each estimated piece, it also needs those
  from its gap's start to its own end, and those that `totals` would need for its basis as a period.
  A gap whose basis has neither weight nor total needs them just as if it were estimated.
- A look-back below 1 is reported ahead of a reach below 1.
- The only numbers that `accruals` refuses as too large are a recorded total, a piece's basis total,
  the running estimate at a piece's end, and a period's estimate or full total.

### Chosen here
- An item's running amount is rounded to the nearest unit at each boundary, with halves going away
  from 0, and a piece gets the difference. So 100 over three days is 33, 34 and 33.
- A covered period whose share is nothing has a total of 0.
- A tie between labels goes to the one that covers more plain length, then to the one that starts
  first in the period, and then to the one whose item comes first. A gap never wins.
- An item with no length is refused even outside the periods. A one-off charge takes a span of one
  position.
- One boundary makes no periods, and splits the totals into `before` and `after`.
- Averages and labels report nothing about what falls outside the periods.
- Bad boundaries are reported ahead of an empty item.
- If several numbers are too large, `totals` names the earliest period, then `before`, and then
  `after`. One that's too large with no step comes ahead of any that's only so once it's rounded.
- If several numbers are too large, `accruals` names a recorded total first, then the earliest basis
  total, then the earliest running estimate, and then the earliest period's estimate or full total.
