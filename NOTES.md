# Notes

## Open questions
None. The owner's answers to the earlier ones are under "Decided by the owner" below.

## Rules that must always hold
1. Not a cent is lost or made up: the periods' totals and what falls outside them add up to the
   items' totals, with any step.
2. My days add up to my months: cutting finely and adding gives the same totals as cutting coarsely,
   for each item as well as for each period, with any step that both calls share.
3. A period that nothing covers is unknown, and never 0. A period that anything covers has a value.
   For `accruals`, this is about the recorded value.
4. Each period gets its fair share of a bill, to within one unit, and a bill never becomes a refund.
   With a step, it's the piece that's within one unit, and no total changes to the opposite sign.
5. A period lists exactly the pieces that fall in it, and its coverage counts no stretch twice.
6. An average is weighted by length, and never lies outside the values that went into it. It's
   within three floats of the nearest one to the true mean, whatever the size of its values and
   weights.
7. A period's label is the one that covers most of it.
8. A program that imports the package can be released, whatever its type of label claims, and its
   own claims can rest on the package's. The exception is one that says `must not panic`.
9. No answer rests on a weight that I didn't give: if a call succeeds with a weighting that has no
   `elsewhere`, it gives the very same result with any `elsewhere`.
10. A period's or a basis's overlapped length is exactly the number of its positions that lie in two
    or more items.
11. Estimates never mix with records: the recorded part of `accruals` is exactly what `totals`
    gives with no step, and no covered position is estimated.
12. My estimated days add up to my estimated months, whatever the other boundaries are.
13. Where both calls of `accruals` succeed, adding an item that starts at or after a period's end
    changes nothing in that period.
14. With a step, each known period's total is a multiple of it, and less than one step from the
    total with no step.
15. A step changes no piece and no coverage.
16. Every estimate follows from the basis that's shown with it. None rests on a basis with neither
    weight nor total, or on a piece that weighs 0 beside one that weighs more.

## Other rules

### Decided by the owner
- A weighting without `elsewhere` has weights for its stretches alone, and `weight_of` counts just
  those. A weight of 0 is a weight.
- Every call needs a weight for each position of each period, covered or not. `totals` also needs
  one for each position of any item that has a boundary strictly inside it. If one is missing, the
  call fails and names the lowest such position.
- Bad boundaries and empty items are reported ahead of a missing weight, and a total that's too
  large after it.
- Items may overlap. Their totals add up, each counts in an average, and a label that two items give
  a stretch covers it once. The overlapped length shows it, and changes no value, estimate or
  completeness.
- Totals are whole numbers, counted in their smallest unit, because floats can't add up the same way
  when cut finely and coarsely.
- Each item is rounded by itself, so that its share never depends on other items. A period's total
  may be off its exact proportion by up to one unit for each of its pieces.
- A stretch of weight 0 counts for nothing beside any other. Where all that's being compared weighs
  0, plain length decides, so a bill for a closed weekend isn't lost.
- The weighting applies to all three kinds of value.
- A partly covered total isn't scaled up.
- Only `totals` takes a step, and a step of 1 is the same as none. `before` and `after` needn't be
  multiples of it, but each is less than one step from what it is with no step.
- A step below 1 is reported after bad boundaries and empty items, and ahead of a missing weight.
  Otherwise a call with a step needs the same weights, and fails wherever it would with no step. It
  also fails as too large if a number that it would give doesn't fit in an Int.
- The limit on `must not panic` in rule 8 is accepted.
- A steady -0.0 averages to 0.0.
- A gap is a longest run of positions that no item covers, wherever the boundaries fall. Its first
  positions, as many as the reach, are estimated, unless it comes before the earliest item, or its
  basis's covered weight and total are both 0. It's listed as a gap either way.
- A gap's basis is the positions just before it, as many as the look-back, but none before the
  earliest item's start. It has the coverage that `totals` would give it as a period. Its total is
  that of its recorded pieces, leaving out those that weigh 0 unless they all do.
- The running estimate at a position is the basis's total, times the weight from the gap's start up
  to there, divided by the basis's covered weight. It's rounded to the nearest unit, with halves
  going away from 0, and a piece gets the difference between its ends. If the covered weight is 0,
  plain length takes the place of weight in both the basis and the gap.
- A period's full total is unknown unless each of its positions is covered or estimated.
- `accruals` needs the weights that `totals` does. For each estimated piece, it also needs those
  from its gap's start to its end, and those that `totals` would need for its basis as a period. A
  gap whose basis has neither weight nor total needs them just as if it were estimated.
- `accruals` reports bad boundaries and empty items, then a look-back below 1, then a reach below 1,
  then the lowest missing weight, and then a number that doesn't fit in an Int. That can only be a
  recorded total, a piece's basis total, the running estimate at a piece's end, or a period's
  estimate or full total.

### Chosen here
- An average's value that isn't finite is reported ahead of every other fault, including a missing
  weight.
- An item's running amount is rounded to the nearest unit at each boundary, with halves going away
  from 0, and a piece gets the difference. So 100 over three days is 33, 34 and 33, and a refund
  cancels its bill in every period.
- With a step, the running total of all the items is rounded to the nearest multiple at each
  boundary, and a period gets the difference. Rounding each period by itself would break rules 1
  and 2. So `before` is a multiple too, `after` has what's left over, and an earlier item can change
  which way a later period rounds.
- Half a step goes up, even below 0, so 150 is 200 and -150 is -100. If it went away from 0, a
  period that took the running total from -50 to 50 would get 200, which breaks rule 14.
- If several numbers are too large, `totals` names the one that it would with no step, then the
  earliest rounded period, then `before`, and then `after`.
- A covered period whose share is nothing has a total of 0, and isn't unknown.
- A tie between labels goes to the one that covers more plain length, then to the one that starts
  first in the period, and then to the one whose item comes first. A gap never wins.
- An item with no length is refused, even outside the periods. Record a one-off charge over a span
  of one position.
- One boundary makes no periods, and splits the totals into `before` and `after`.
- Averages and labels report nothing about what falls outside the periods.
- If several numbers are too large, `accruals` names a recorded total first, then the earliest basis
  total, then the earliest running estimate, and then the earliest period's estimate or full total.
- A recorded piece names its item by index. So in rule 13, an item that's added anywhere but at the
  end of the list still renumbers the items after it.
