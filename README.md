# recut

Moves amounts that were recorded over one set of spans onto different boundaries, as when bills run
from mid-month to mid-month and the report wants calendar months. Totals are spread, averages are
weighted, and the label that covers most is chosen. Each new period comes with its value, its pieces
and its coverage. What hasn't been billed yet can be estimated, and is kept apart.

Add it to your project with `stet add PATH/TO/THIS/FOLDER local/recut`, and then:

```stet
import local/recut { Item, Span, Stretch, Weighting }

fn main() {
  // Two bills, in cents. A span includes its start and leaves out its end.
  bills = [Item { span: Span(-15, 15), value: 9000 }, Item { span: Span(15, 45), value: 6000 }]

  // Days 30 to 34 count four times as much as the rest. The whole weighting is optional.
  weighting = Weighting([Stretch { span: Span(30, 35), weight: 4 }], elsewhere: 1)

  spread = recut.totals(bills, [0, 30, 60, 90], weighting)
  Console.print("before: {spread.before}, after: {spread.after}")
  for period in spread.periods {
    covered = "{period.coverage.covered_length} of {period.coverage.length} days"
    match period.value {
      some(cents) => Console.print("from day {period.span.start}: {cents}, {covered}")
      none => Console.print("from day {period.span.start}: unknown")
    }
  }
}
```
```text
before: 4500, after: 0
from day 0: 6500, 30 of 30 days
from day 30: 4000, 15 of 30 days
from day 60: unknown
```

[demo/main.stet](demo/main.stet) does the same with real dates, dollars, temperatures and tariffs,
and ends with accruals.

## Calls

A position is any Int: a day, a second or a meter. Boundaries must rise, and each two neighbors make
a period. Items may come in any order, overlap, and leave gaps. Totals and averages count every
item, so one that's entered twice counts twice. To spot that, look at a period's
`coverage.overlapped_length`, or for an estimate, its `basis.overlapped_length`.

| Call | What it gives |
|-|-|
| `totals(items, boundaries, weighting, step)` | `periods` with the sum of each item's share, and what falls `before` and `after` them. Values are Ints, so pass a Decimal's `.units`. The step is optional. See [Steps](#steps). |
| `averages(items, boundaries, weighting)` | Periods with the weighted mean of their F64 values. Gaps don't count. |
| `labels(items, boundaries, weighting)` | Periods with the label that covers the most weight. A label is anything that can be a Map's key. |
| `accruals(items, boundaries, look_back, reach, weighting)` | What `totals` gives with no step, as `recorded`, and `periods` with an estimate for each one's gaps. See [Accruals](#accruals). |
| `Weighting(stretches, elsewhere)` | A whole-number weight of 0 or more for each stretch, and `elsewhere` for all other positions. If you leave out `elsewhere`, those have no weight, and `weight_of(span)` counts just the stretches. For "half as much", give the stretch 1 and `elsewhere` 2. Without a weighting, every position weighs 1. |
| `days(first, last)` | The span of two `time.Date`s, with both included. |
| `months(first, last)` | The boundaries of the `time.YearMonth`s from first through last. |

| A period's field | What it holds |
|-|-|
| `span` | Its start and end. |
| `value` | none, for unknown, if no item overlaps it. A partly covered total isn't scaled up. |
| `pieces` | One for each item that overlaps it, in the items' order, with the `item`'s index, and the piece's `span`, `weight` and `value`. |
| `coverage` | `covered_length` of `length`, `covered_weight` of `weight`, and `is_complete()`. `overlapped_length` is how many of its positions lie in two or more items. These numbers are i128s. |

A call fails, saying which input is at fault, for an empty or backward span, boundaries that are
missing or don't rise, a negative weight, stretches that overlap, an average that isn't finite, a
step below 1, a missing weight, or a total that doesn't fit in an Int. [NOTES.md](NOTES.md) has the
rules for rounding, ties and weights of 0.

A weight is never guessed. Every call needs one for each position of each period, covered or not,
and `totals` also needs one for each position of any item that has a boundary strictly inside it. So
bills that lie wholly outside the periods need none. If one is missing, the call fails with
`MissingWeight`, whose `position` is the lowest such position.

Each item is rounded by itself, and like items round alike. So count in units that are small beside
your values: a thousand items of 1 over the same week all fall on its middle day.

Time and memory grow with the number of items, periods and pieces, and time by a logarithm more. A
million items in a million periods take about two seconds a call, with a million stretches. A
million that all overlap in one period take about as long.

## Steps

To report in whole dollars from bills in cents, give `totals` a step of 100. Each period's total is
then a multiple of it, still in cents. Its pieces and coverage are the same as with no step.

```stet
import local/recut { Item, Span }

fn main() {
  bills = [Item { span: Span(0, 90), value: 3120 }]

  spread = recut.totals(bills, [0, 30, 60, 90], step: 100)
  for period in spread.periods {
    total = period.value else continue
    Console.print("from day {period.span.start}: {total}, for a piece of {period.pieces[0].value}")
  }

  Console.print("before: {spread.before}, after: {spread.after}")
}
```
```text
from day 0: 1000, for a piece of 1040
from day 30: 1100, for a piece of 1040
from day 60: 1000, for a piece of 1040
before: 0, after: 20
```

It's the running total of all the items that's rounded. At each boundary, all that falls before it
is rounded to the nearest multiple of the step, and a period gets the difference between its two
ends. Here 1040, 2080 and 3120 become 1000, 2100 and 3100. Half a step goes up, even below 0, so 150
becomes 200 and -150 becomes -100.

- A period's total is less than one step from its total with no step, but isn't always the nearest
  multiple. In return, days still add up to months, and no cent is lost.
- `before` is the rounded running total at the first boundary, and `after` has the rest. So `after`
  can hold a few cents, or a few below 0, where no bill comes after the periods.
- An earlier bill can change which way a later period rounds. For two reports to agree, give both
  the same items, weighting and step.

A step below 1 fails with `StepTooSmall`, after bad boundaries and empty items, and ahead of a
missing weight. Otherwise the call needs the same weights as with no step, and fails wherever that
would. It also fails with `TooLarge` if a number that it would give doesn't fit in an Int.

## Accruals

When a month's last bill hasn't come, `accruals` estimates the rest, and shows its working.

```stet
import local/recut { Item, Span }

fn main() {
  bills = [Item { span: Span(-15, 15), value: 9000 }]

  // Up to 45 days of each gap are estimated, from the 30 days before it.
  accrued = recut.accruals(bills, [0, 30, 60, 90], look_back: 30, reach: 45)
  for at, period in accrued.periods {
    recorded = shown(accrued.recorded.periods[at].value)
    full_total = shown(period.full_total)
    Console.print("from day {period.span.start}: {recorded} recorded, {full_total} in all")
    for piece in period.pieces {
      basis = "{piece.basis.total} over a weight of {piece.basis.covered_weight}"
      Console.print("  {piece.amount} estimated for {piece.span.length()} days, from {basis}")
    }
  }
}

fn shown(cents: Int?) -> Text { cents.map(known => "{known}") else "unknown" }
```
```text
from day 0: 4500 recorded, 9000 in all
  4500 estimated for 15 days, from 9000 over a weight of 30
from day 30: unknown recorded, 9000 in all
  9000 estimated for 30 days, from 9000 over a weight of 30
from day 60: unknown recorded, unknown in all
```

**Make one call for each account, and leave out one-off charges.** Every item counts toward a basis,
so a connection fee would be accrued again, and another account's bill would hide this one's gap.

**Leave out both a canceled bill and its credit note.** Together they look like a free month, so
what follows them would be estimated as 0.

A gap is a longest run of positions that no item covers, wherever the boundaries fall. Only its
first `reach` positions are estimated, and the gap before the earliest item never is. Its basis is
the `look_back` positions just before it, but none before the earliest item's start. The basis's
total is that of its recorded pieces, leaving out those that weigh 0 unless they all do.

The running estimate at a position is the basis's total, times the weight from the gap's start up to
there, divided by the basis's covered weight. That's rounded, and a piece gets the difference
between its two ends. If the basis's covered weight is 0, plain length takes the place of weight. If
its total is 0 too, the gap isn't estimated at all, though it's still listed as a gap.

| An accrual's field | What it holds |
|-|-|
| `span` | Its period's start and end. |
| `gaps` | The gaps, cut to the period, in order. |
| `pieces` | One for each gap that has estimated positions in the period, in order, with its `span`, `amount` and `basis`. A basis has a `span` and a `total`, and the `covered_weight`, `covered_length` and `overlapped_length` that `totals` would give it as a period. |
| `estimate` | The sum of the pieces, or none if there are none. |
| `full_total` | What's recorded plus what's estimated. It's none, for unknown, unless each position is covered or estimated. |

An estimate is only as good as its basis:
- A basis that's barely covered is multiplied up. If it holds just one day, billed at 500, the next
  30 days get 15000. Compare its `covered_length` with its span's length, and use a look-back that
  reaches a whole bill.
- So is one that weighs little. If just one day of a bill of 3000 has any weight, the next 30 days
  of that weight get 90000. So give a standing charge some weight on every day.
- A very short look-back multiplies the rounding of its basis. With a look-back of 1, a bill of 14
  for 30 days gives 0 for the next 30, and one of 16 gives 30. Look back over a whole bill, or count
  in smaller units.

The call's failures are reported in this order:
1. `CutError`, for bad boundaries and empty items.
2. `TooShort`, for a `look_back` below 1, and then a `reach` below 1.
3. `MissingWeight`. Besides the weights that `totals` needs, each piece needs those from its gap's
   start to its own end, and those that `totals` would need for its basis as a period. A gap whose
   basis has neither weight nor total needs them just as if it were estimated.
4. `TooLarge`, for a recorded total that doesn't fit in an Int, and then `EstimateTooLarge`, for a
   piece's `basis_total`, the `running_estimate` at its end, or a period's `estimate` or
   `full_total`.

A million items, each followed by a gap, take about four seconds, however long the look-back is.
Where items overlap, each basis also takes a step for every item that it cuts.

## What's proved

Totals:
- The periods' totals, `before` and `after` add up to exactly the items' totals, with any step.
- Fine periods add up to the total of any coarse period with the same ends, for the same items,
  weighting and step. Each item's fine pieces add up to its coarse piece too.
- A piece's share is less than one unit from its exact proportion, and lies between 0 and its item's
  value. With no step, or a step of 1, a period's total is the sum of its pieces, so it may be off
  by up to a unit for each.
- A full refund over the same span gets exactly the opposite of each of its bill's pieces. That's
  not so of totals with a step: at 100, a bill of 150 alone gives 200, and its refund alone -100.
- A step rounds as described above. Each known period's total is a multiple of it, is less than one
  step from the total with no step, and never has the opposite sign. `before` and `after` also move
  by less than a step.
- A step changes no piece and no coverage, and the same periods are unknown.

Averages and labels:
- An average lies between the lowest and the highest value in its period, so it's finite, and a
  steady value comes back unchanged. Pieces that weigh 0 are left out of that, unless they all do.
  That it's the weighted mean is only tested.
- A period's label is that of an item in it, and no other label covers more weight there. A tie is
  broken as NOTES.md says.

Accruals:
- The recorded part is exactly what `totals` gives with no step. No covered position is estimated,
  nor is one before the earliest item or beyond the reach.
- Each period's gaps, pieces, bases, estimate and full total are as described above. A piece never
  has the opposite sign to its basis's total.
- Each piece's amount follows from the basis that's shown with it, and that basis has some weight or
  some total. The total leaves out the recorded pieces that weigh 0, unless they all do.
- A basis's overlapped length is exactly the number of its positions that lie in two or more items.
- Fine periods' estimates add up to that of any coarse period with the same ends, and it has none
  exactly when they all have none.
- Where both calls succeed, adding an item to the end of the list changes nothing, recorded or
  estimated, in a period that ends by that item's start.
- A call fails exactly for the four kinds of reason above, in that order, and never panics. A
  missing weight is the lowest one that's needed, and the number that an error names doesn't fit.

Totals, averages and labels:
- A period has one piece for each item that overlaps it and no others, and is unknown exactly when
  there are none. So a coarse period is unknown exactly when all of its fine ones are.
- Coverage counts each covered position once, and is complete exactly when the period has no gap.
- A period's overlapped length is exactly the number of its positions that lie in two or more items.
- A call fails exactly for the reasons above, and the input that its error names is at fault. A
  missing weight is the lowest one that's needed. It's reported after bad boundaries, empty
  items and a step below 1, and ahead of a total that's too large.
- No integer sum or index goes out of range, and nothing panics but the check for NaN below.

Weightings and dates:
- A weighting gives each position its stretch's weight, or else `elsewhere`. Without that, it has
  weights for its stretches alone, and other positions add nothing to a span's weight. It's refused
  exactly when a stretch is empty, a weight is negative or two stretches overlap, and its error
  names the input at fault.
- If any of the four calls succeeds with a weighting that has no `elsewhere`, it gives the very same
  result with any `elsewhere`.
- `days` holds the dates from its first through its last, and no others.
- The boundaries from `months` rise, and make one period of each month, from its first day through
  its last.

The proofs stop in these places:
- The rules for `labels` are proved for the seven types of label in
  [importers/labels.stet](importers/labels.stet), which include Int and Text, and the seven with
  claims in [importers/claimed_labels.stet](importers/claimed_labels.stet). Two are proved only for
  Text: when a coarse period is unknown, and that `elsewhere` changes no result.
- Coverage is proved to match a period's pieces for all three kinds of value. The rules that put
  completeness and overlapped length in terms of the items are proved only for Int values.
- The proofs rely on what the standard library claims, including how it numbers days. The rules
  about making a weighting, and about `elsewhere`, also rely on a fact about its sorting that
  nothing proves.
- They don't cover running out of memory.

Your own claims can rest on the proved rules, as those in
[importers/claims.stet](importers/claims.stet) do. A module that says `must not panic` can't be
released if it calls `totals`, `averages`, `labels`, `accruals`, `Weighting(…)` or `weight_of`, so
write `must only panic explicitly` there.

## What's checked at run time

Every call of `averages` checks that no mean is NaN, and panics if one is. The proved rules about
averages are for calls that pass that check.

## What's only tested

- That an average is the weighted mean, to within three floats of the nearest one. Generated tests
  compare it with exact arithmetic, for values, spans and weights of every size, and for values that
  nearly cancel. They look at the mean before it's kept among the values too.
- That an average doesn't depend on the order of the items.
- Which number `EstimateTooLarge` names if several are too large, and that the position it gives for
  a running estimate is a piece's end.
- Which total `TooLarge` names if several are too large. It's proved that one that's too large with
  no step comes ahead of one that's only too large once it's rounded.
- That a program can be released whatever its type of label claims. It's tried for the types in
  importers/.
- The wording of the errors, that an average that isn't finite is reported ahead of a missing
  weight, and that each position weighs 1 if you leave out the weighting.

Generated tests also compare the pieces, coverage, missing weights, accruals and all three kinds of
value with models that go a position at a time, and steps with one that rounds each boundary by
itself. `days` and `months` are tried on every month of the years 0 to 9999, and
[test/large.stet](test/large.stet) runs a million items through each call.
[test/importers.sh](test/importers.sh) adds the package to a new project, and there releases and
runs a small program that makes all four calls. [slow/importers.sh](slow/importers.sh) does that for
the demo and every program in importers/. It takes a few minutes, so `stet test --scripts`
doesn't run it. Run `sh slow/importers.sh` from this folder after changing the code or a proof.
