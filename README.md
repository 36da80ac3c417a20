# recut

This package moves amounts that were recorded over one set of spans onto different boundaries, as
when bills run from mid-month to mid-month and the report wants calendar months. It spreads totals
without losing a cent, weights averages, and chooses the label that covers most. It can also
estimate what hasn't been billed yet.

## Getting started

In your project, run `stet add PATH/TO/THIS/FOLDER local/recut`. Put this program in src/main.stet,
and run it with `stet run`. It cuts two bills into three periods of 30 days.

```stet
import local/recut { Item, Span }

fn main() {
  // Two bills, in cents. A span includes its start and leaves out its end.
  bills = [Item { span: Span(-15, 15), value: 9000 }, Item { span: Span(15, 45), value: 6000 }]

  spread = recut.totals(bills, [0, 30, 60, 90])
  Console.print("before: {spread.before}, after: {spread.after}")
  for period in spread.periods {
    covered = "{period.coverage.covered_length} of {period.coverage.length} days"
    match period.value {
      some(cents) => Console.print("from day {period.span.start}: {cents}, {covered}")
      none => Console.print("from day {period.span.start}: unknown")
    }
  }
}
```
```text
before: 4500, after: 0
from day 0: 7500, 30 of 30 days
from day 30: 3000, 15 of 30 days
from day 60: unknown
```

Half of the first bill falls before the periods. The second period is only half covered, and its
total isn't scaled up. Nothing covers the third, so it's unknown, and not 0.
[demo/main.stet](demo/main.stet) makes a fuller report, with real dates and dollars.

## The calls

A position is any Int, such as a day, a second or a meter. Boundaries must rise, and each two
neighbors make a period. Items may come in any order, overlap, and leave gaps.

- `totals` gives each period the sum of the items' shares in it, and says what falls `before` and
  `after` the periods. Its values are Ints, so pass a Decimal's `.units`.
- `averages` gives each period the weighted mean of its F64 values. Gaps don't count.
- `labels` gives each period the label that covers the most weight. A label is anything that can be
  a Map's key.
- `accruals` gives what `totals` does, and [estimates the gaps](#estimating-what-hasnt-been-billed).
- `days(first, last)` makes a span from two `time.Date`s, and `months(first, last)` makes boundaries
  from two `time.YearMonth`s. Both include the first and the last.

The first three take the items and the boundaries, and each period that they return has four fields.

- Its `span` has its start and end.
- Its `value` is none, for unknown, if no item overlaps it.
- Its `pieces` come one from each item that overlaps it, in the items' order. A piece has its
  `item`'s index, and its own `span`, `weight` and `value`.
- Its `coverage` gives `covered_length` out of `length`, `covered_weight` out of `weight`, and the
  `overlapped_length` that lies in two or more items, all as i128s. It also has `is_complete()`.

An item that's entered twice counts twice in a total, an average or an estimate. To spot that, look
at the overlapped length.

## Weights

Every position weighs 1, unless you pass a weighting to say that some count more. Weights are whole
numbers from 0 up, so for "half as much", give a stretch 1 and `elsewhere` 2. With `Stretch` and
`Weighting` imported, this makes days 30 to 34 count four times as much as the rest:

    weighting = Weighting([Stretch { span: Span(30, 35), weight: 4 }], elsewhere: 1)
    spread = recut.totals(bills, [0, 30, 60, 90], weighting)

A weight is never guessed. If you leave out `elsewhere`, only the stretches have weights, and
`weight_of(span)` counts just those. Every call needs a weight for each position of each period,
covered or not, and `totals` also needs them for all of any item that has a boundary strictly inside
it. So a bill that lies wholly outside the periods needs none.

## Rounding and steps

Each item is rounded by itself, and like items round alike. So **count in units that are small
beside your values**: a thousand items of 1 over the same week all fall on its middle day.

To report in whole dollars from bills in cents, call `totals` with `step: 100`. Each period's total
is then a multiple of 100, still in cents. At each boundary, all that falls before it is rounded to
the nearest multiple, and a period gets the difference between its two ends. So three periods of
1040 have running totals of 1000, 2100 and 3100, and get 1000, 1100 and 1000.

- A period's total isn't always the nearest multiple. In return, days still add up to months.
- `before` is the rounded running total at the first boundary, and `after` has the rest, which is 20
  here. So `after` can hold a few cents, or a few below 0, where no bill comes after the periods.
- Half a step goes up, even below 0. So a bill of 150 alone gives 200, and its refund alone -100.
- An earlier bill can change which way a later period rounds. For two reports to agree, give both
  the same items, weighting and step.

## Estimating what hasn't been billed

When a month's last bill hasn't come, `accruals` estimates the rest, and shows its working. It takes
an optional weighting after the reach.

```stet
import local/recut { Item, Span }

fn main() {
  bills = [Item { span: Span(-15, 15), value: 9000 }]

  // Up to 45 days of each gap are estimated, from the 30 days before it.
  accrued = recut.accruals(bills, [0, 30, 60, 90], look_back: 30, reach: 45)
  for at, period in accrued.periods {
    recorded = shown(accrued.recorded.periods[at].value)
    full_total = shown(period.full_total)
    Console.print("from day {period.span.start}: {recorded} recorded, {full_total} in all")
    for piece in period.pieces {
      basis = "{piece.basis.total} over a weight of {piece.basis.covered_weight}"
      Console.print("  {piece.amount} estimated for {piece.span.length()} days, from {basis}")
    }
  }
}

fn shown(cents: Int?) -> Text { cents.map(known => "{known}") else "unknown" }
```
```text
from day 0: 4500 recorded, 9000 in all
  4500 estimated for 15 days, from 9000 over a weight of 30
from day 30: unknown recorded, 9000 in all
  9000 estimated for 30 days, from 9000 over a weight of 30
from day 60: unknown recorded, unknown in all
```

A gap is a longest run of positions that no item covers, wherever the boundaries fall. Only its
first `reach` positions are estimated, and the gap before the earliest item never is. Its basis is
the `look_back` positions just before it, but none before the earliest item's start. The basis's
total is that of its recorded pieces, leaving out those that weigh 0 unless they all do.

The running estimate at a position is the basis's total, times the weight from the gap's start up to
there, divided by the basis's covered weight. That's rounded, and a piece gets the difference
between its two ends. If the basis's covered weight is 0, plain length takes the place of weight. If
its total is 0 too, the gap isn't estimated at all.

The result keeps what's `recorded` apart from its `periods` of estimates. Each of those has its
`span`, and four more fields.

- Its `gaps` are cut to the period and in order, whether they're estimated or not.
- Its `pieces` come one from each gap that's estimated in it, in order, with a `span`, an
  `amount` and a `basis`. A basis has a `span` and a `total`, and the `covered_weight`,
  `covered_length` and `overlapped_length` that `totals` would give it as a period.
- Its `estimate` is the sum of the pieces, or none if there are none.
- Its `full_total` is what's recorded plus what's estimated. It's none, for unknown, unless each
  position is covered or estimated.

An estimate is only as good as its basis.

- **Make one call for each account, and leave out one-off charges.** Every item counts toward a
  basis, so a connection fee would be accrued again, and another account's bill would hide this
  one's gap.
- **Leave out both a canceled bill and its credit note.** Together they look like a free month, so
  what follows them would be estimated as 0.
- **A basis that's barely covered is multiplied up.** If it holds just one day, billed at 500, the
  next 30 days get 15000. Compare its `covered_length` with its span's length, and use a look-back
  that reaches a whole bill.
- **So is one that weighs little.** If just one day of a bill of 3000 has any weight, the next 30
  days of that weight get 90000. So give a standing charge some weight on every day.
- **A very short look-back multiplies the rounding of its basis.** With a look-back of 1, a bill of
  14 for 30 days gives 0 for the next 30, and one of 16 gives 30. Look back over a whole bill, or
  count in smaller units.

## Failures and speed

A call that fails says which input or number is at fault. If there are several faults, it reports
the first in this list. [NOTES.md](NOTES.md) has the finer rules, as it does for ties and halves.

1. `NotFinite` means that a value to be averaged is infinite or NaN.
2. `CutError` means that the boundaries are missing or don't rise, or an item is empty or backward.
3. `StepTooSmall` means that the step is below 1, and `TooShort` that the look-back or reach is.
4. `MissingWeight` gives the lowest `position` that needs a weight and has none.
5. `TooLarge` names a total that doesn't fit in an Int.
6. `EstimateTooLarge` names a basis's total, an estimate or a full total that doesn't fit.

`Weighting(…)` fails with `WeightingError` if a stretch is empty or backward, a weight is negative,
or two stretches overlap.

Time and memory grow with the number of items, periods and pieces, and time by a logarithm more. A
million items in a million periods take about two seconds a call, and about four for `accruals`,
however long the look-back is. But where items overlap, each basis also costs time for every item
that it cuts.

## What's proved

For totals:
- The periods' totals, `before` and `after` add up to exactly the items' totals, with any step.
- Fine periods add up to any coarse period with the same ends, for the same items, weighting and
  step. So do each item's pieces.
- A piece is less than one unit from its exact proportion, and lies between 0 and its item's value.
  A full refund over the same span gets exactly the opposite pieces. With no step, a period's total
  is the sum of its pieces, so it may be off by up to a unit for each.
- A step rounds as described above, and moves each total, `before` and `after` by less than one
  step. No period changes to the opposite sign, and no piece or coverage changes at all.

For averages and labels:
- An average lies between the lowest and the highest value in its period, so a steady value comes
  back unchanged. Pieces that weigh 0 are left out of that, unless they all do.
- A period's label is that of an item in it, and no other label covers more weight there. A tie is
  broken as NOTES.md says.

For all three, a period has just the pieces described above, and is unknown exactly when it has
none. So a coarse period is unknown exactly when all of its fine ones are. A period's coverage
counts each covered or overlapped position once, and is complete exactly when it has no gap.

For accruals:
- The recorded part is exactly what `totals` gives with no step.
- Each period's gaps, pieces, bases, estimate and full total are as described above, so no covered
  position is estimated. A piece never has the opposite sign to its basis's total.
- Fine periods' estimates add up to that of any coarse period with the same ends, and it has none
  exactly when they all have none.
- Where both calls succeed, adding an item to the end of the list changes nothing, recorded or
  estimated, in a period that ends by that item's start.

For weights, dates and failures:
- A weighting gives each position its stretch's weight, or else `elsewhere`. If a call succeeds with
  no `elsewhere`, it gives the very same result with any.
- `days` holds just the dates from its first through its last, and `months` makes one period of each
  month, from its first day through its last.
- A call fails exactly for the reasons above, and what its error names is at fault. Failures 2 to 6
  come in that order.
- No integer sum or index goes out of range, and nothing panics but the check for NaN below.

### Where the proofs stop

- Every call of `averages` checks that no mean is NaN, and panics if one is. The proved rules about
  averages are for calls that pass that check.
- The rules for `labels` are proved for the types of label in [importers/](importers), which include
  Int and Text. Two are proved only for Text: when a coarse period is unknown, and that `elsewhere`
  changes no result.
- Coverage is proved to match a period's pieces for all three kinds of value. The rules that put
  completeness and overlapped length in terms of the items are proved only for Int values.
- The proofs rely on what the standard library claims, including how it numbers days. The rules
  about making a weighting, and about `elsewhere`, also rely on a fact about its sorting that
  nothing proves. No proof covers running out of memory.

Your own claims can rest on the calls' claims and on [laws.stet](laws.stet), as those in
[importers/claims.stet](importers/claims.stet) do. A module that says `must not panic` can't be
released if it calls `totals`, `averages`, `labels`, `accruals`, `Weighting(…)` or `weight_of`, so
write `must only panic explicitly` there.

## What's only tested

- An average is the weighted mean, to within three floats of the nearest one, and doesn't depend on
  the order of the items. Generated tests compare it with exact arithmetic, at every size.
- If several numbers are too large, an error names the one that NOTES.md says, and the position that
  it gives for a running estimate is a piece's end.
- `NotFinite` comes ahead of the other failures, and each error has the right wording.
- Each position weighs 1 if you leave out the weighting.
- A program can be released whatever its type of label claims.

Generated tests also compare each of the four calls with a slow model.

## Changing the package

Start from [recut.stet](recut.stet), which lists the package's files. Most have their code first,
then the definitions that their claims use. Lemmas are in proofs/. A definition or a model may look
like a copy of the code that it checks. Keep them apart, so that one slip can't change both.

After a change, run `stet prove --thorough` and `stet test --thorough --scripts`, which also runs
the programs above, and a million items through each call. Then run `sh slow/importers.sh`, which
takes a few minutes to release the demo and every program in importers/ as a user would.
