# Notes

## Open questions
SPEC.md is a short brief. These are the places where it's silent, and what the package does there.

- **Are there totals that aren't whole numbers?** No. A total is counted in its smallest unit, such
  as cents or watt-hours, because floats can't add up the same way when cut finely and coarsely.
- **May items overlap?** Yes. Their totals add up, and each counts in an average. Coverage counts a
  shared stretch once, and so does a label that two items give it. A bill that's entered twice is
  therefore counted twice, and its period's coverage looks the same as if it weren't. The
  alternative is to refuse overlaps, or to report them in the coverage.
- **May rounding add up over many items?** Yes. A thousand items of 1 over the same week all fall on
  its middle day, and the other days get 0. Rounding the items' running sum would keep each period
  within a unit, but then an item's share would depend on the other items.
- **Must a weighting reach as far as the items do?** No. What it leaves out weighs `elsewhere`. So
  if January's days weigh 100 and December is left at 1, January gets 99% of a bill that has 17 days
  in December and 14 in January. The alternative is to have no default for `elsewhere`.
- **What does a weight of 0 mean?** That the stretch counts for nothing beside any other. Where all
  that's being compared weighs 0, plain length decides, so a bill for a closed weekend isn't lost.
- **Does the weighting apply to averages and labels too?** Yes, to all three kinds of value.
- **Is the total of a partly covered period scaled up?** No. It holds what was recorded, and its
  coverage says how much of the period that is.

## Rules that must always hold
1. Not a cent is lost or made up: the periods' totals and what falls outside them add up to the
   items' totals.
2. My days add up to my months: cutting finely and adding gives the same totals as cutting coarsely,
   for each item as well as for each period.
3. A period that nothing covers is unknown, and never 0. A period that anything covers has a value.
4. Each period gets its fair share of a bill, to within one unit, and a bill never becomes a refund.
5. A period lists exactly the pieces that fall in it, and its coverage counts no stretch twice.
6. An average is weighted by length, and never lies outside the values that went into it. It's
   within three floats of the nearest one to the true mean, whatever the size of its values and
   weights.
7. A period's label is the one that covers most of it.
8. A program that imports the package can be released, whatever its type of label, and its own
   claims can rest on the package's. The exception is one that says `must not panic`.

## Other rules
- An item's running amount is rounded to the nearest unit at each boundary, with halves going away
  from 0, and a piece gets the difference. So 100 over three days is 33, 34 and 33, and a refund
  cancels its bill in every period.
- Each item is rounded by itself, so a period's total may be off its exact proportion by up to one
  unit for each of its pieces.
- A covered period whose share is nothing has a total of 0, and isn't unknown.
- A tie between labels goes to the one that covers more plain length, then to the one that starts
  first in the period, and then to the one whose item comes first. A gap never wins.
- An item with no length is refused, even outside the periods. Record a one-off charge over a span
  of one position.
- One boundary makes no periods, and splits the totals into `before` and `after`.
- Averages and labels report nothing about what falls outside the periods.
