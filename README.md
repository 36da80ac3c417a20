# recut

Moves amounts that were recorded over one set of spans onto different boundaries, as when bills run
from mid-month to mid-month and the report wants calendar months. Totals are spread, averages are
weighted, and the label that covers most is chosen. Each new period comes with its value, its pieces
and its coverage.

Add it to your project with `stet add PATH/TO/THIS/FOLDER local/recut`, and then:

```stet
import local/recut { Item, Span, Stretch, Weighting }

fn main() {
  // Two bills, in cents. A span includes its start and leaves out its end.
  bills = [Item { span: Span(-15, 15), value: 9000 }, Item { span: Span(15, 45), value: 6000 }]

  // Days 30 to 34 count four times as much as the rest. The whole weighting is optional.
  weighting = Weighting([Stretch { span: Span(30, 35), weight: 4 }], elsewhere: 1)

  spread = recut.totals(bills, [0, 30, 60, 90], weighting)
  Console.print("before: {spread.before}, after: {spread.after}")
  for period in spread.periods {
    covered = "{period.coverage.covered_length} of {period.coverage.length} days"
    match period.value {
      some(cents) => Console.print("from day {period.span.start}: {cents}, {covered}")
      none => Console.print("from day {period.span.start}: unknown")
    }
  }
}
```
```text
before: 4500, after: 0
from day 0: 6500, 30 of 30 days
from day 30: 4000, 15 of 30 days
from day 60: unknown
```

[demo/main.stet](demo/main.stet) does the same with real dates, dollars, temperatures and tariffs.

## Calls

A position is any Int: a day, a second or a meter. Boundaries must rise, and each two neighbors make
a period. Items may come in any order, overlap, and leave gaps. Totals and averages count every
item, so one that's entered twice counts twice. To spot that, look at a period's
`coverage.overlapped_length`.

| Call | What it gives |
|-|-|
| `totals(items, boundaries, weighting)` | `periods` with the sum of each item's share, and what falls `before` and `after` them. Values are Ints, so pass a Decimal's `.units`. |
| `averages(items, boundaries, weighting)` | Periods with the weighted mean of their F64 values. Gaps don't count. |
| `labels(items, boundaries, weighting)` | Periods with the label that covers the most weight. A label is anything that can be a Map's key. |
| `Weighting(stretches, elsewhere)` | A whole-number weight of 0 or more for each stretch, and `elsewhere` for all other positions. If you leave out `elsewhere`, those have no weight, and `weight_of(span)` counts just the stretches. For "half as much", give the stretch 1 and `elsewhere` 2. Without a weighting, every position weighs 1. |
| `days(first, last)` | The span of two `time.Date`s, with both included. |
| `months(first, last)` | The boundaries of the `time.YearMonth`s from first through last. |

| A period's field | What it holds |
|-|-|
| `span` | Its start and end. |
| `value` | none, for unknown, if no item overlaps it. A partly covered total isn't scaled up. |
| `pieces` | One for each item that overlaps it, in the items' order, with the `item`'s index, and the piece's `span`, `weight` and `value`. |
| `coverage` | `covered_length` of `length`, `covered_weight` of `weight`, and `is_complete()`. `overlapped_length` is how many of its positions lie in two or more items. These numbers are i128s. |

A call fails, saying which input is at fault, for an empty or backward span, boundaries that are
missing or don't rise, a negative weight, stretches that overlap, an average that isn't finite, a
missing weight, or a total that doesn't fit in an Int. [NOTES.md](NOTES.md) has the rules for
rounding, ties and weights of 0.

A weight is never guessed. Every call needs one for each position of each period, covered or not,
and `totals` also needs one for each position of any item that has a boundary strictly inside it. So
bills that lie wholly outside the periods need none. If one is missing, the call fails with
`MissingWeight`, whose `position` is the lowest such position.

Each item is rounded by itself, and like items round alike. So count in units that are small beside
your values: a thousand items of 1 over the same week all fall on its middle day.

Time and memory grow with the number of items, periods and pieces, and time by a logarithm more. A
million items in a million periods take about two seconds a call, with a million stretches. A
million that all overlap in one period take about as long.

## What's proved

Totals:
- The periods' totals, `before` and `after` add up to exactly the items' totals.
- Fine periods add up to the total of any coarse period with the same ends, for the same items and
  weighting. Each item's fine pieces add up to its coarse piece too.
- A piece's share is less than one unit from its exact proportion, and lies between 0 and its item's
  value. A period's total is the sum of its pieces, so it may be off by up to a unit for each.
- A refund over the same span gets exactly the opposite of its bill's share.

Averages and labels:
- An average lies between the lowest and the highest value that counts in its period, so it's
  finite, and a steady value comes back unchanged. It's the mean that was worked out from the
  period's pieces, or the nearest of those values if that mean is outside them. Working it out is
  only tested.
- A period's label is that of an item in it, and no other label covers more weight there. A tie is
  broken as NOTES.md says.

All three calls:
- A period has one piece for each item that overlaps it and no others, and is unknown exactly when
  there are none. So a coarse period is unknown exactly when all of its fine ones are.
- Coverage counts each covered position once, and is complete exactly when the period has no gap.
- A period's overlapped length is exactly the number of its positions that lie in two or more items.
- If a call succeeds with a weighting that has no `elsewhere`, it gives the very same result with
  any `elsewhere`.
- A call fails exactly for the reasons above, and the input that its error names is at fault. A
  missing weight is the lowest one that's needed. It's reported after bad boundaries and empty
  items, and ahead of a total that's too large.
- No integer sum or index goes out of range, and nothing panics but the check for NaN below.

Weightings and dates:
- A weighting gives each position its stretch's weight, or else `elsewhere`. Without that, it has
  weights for its stretches alone, and other positions add nothing to a span's weight. It's refused
  exactly when a stretch is empty, a weight is negative or two stretches overlap, and its error
  names the input at fault.
- `days` holds the dates from its first through its last, and no others.
- The boundaries from `months` rise, and make one period of each month, from its first day through
  its last.

The proofs stop in these places:
- Those about `labels` are checked for the types in [importers/labels.stet](importers/labels.stet),
  which include Int and Text. Those about unknown coarse periods and about any `elsewhere` are for
  Text labels, and those about complete coverage and overlapped length are checked for Int values.
- They take the standard library's claims as given, including how it numbers days. Those about
  making a weighting, and about any `elsewhere`, also trust a claim of its sort that nothing
  proves.
- They don't cover running out of memory.

Your own claims can rest on these, as those in [importers/claims.stet](importers/claims.stet) do. A
module that says `must not panic` can't be released if it calls `totals`, `averages` or `labels`, so
write `must only panic explicitly` there.

## What's checked at run time

That a mean isn't NaN is checked on every call, which panics if it is. The proof that an average
lies among its values relies on that check, and the one that `elsewhere` changes no average is about
calls that pass it.

## What's only tested

- That an average is the weighted mean, to within three floats of the nearest one. Generated tests
  compare it with exact arithmetic, for values, spans and weights of every size, and for values that
  nearly cancel. They look at the mean before it's kept among the values too.
- That an average doesn't depend on the order of the items.
- The wording of the errors, that an average that isn't finite is reported ahead of a missing
  weight, and that each position weighs 1 if you leave out the weighting.

Generated tests also compare the pieces, coverage, missing weights and all three kinds of value with
models that go a position at a time. `days` and `months` are tried on every month of the years 0 to
9999, and [test/large.stet](test/large.stet) runs a million items through each call.
[test/importers.sh](test/importers.sh) adds the package to a new project, and releases the demo and
the programs in importers/ there.
