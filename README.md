# recut

Moves amounts that were recorded over one set of spans onto different boundaries, as when bills run
from mid-month to mid-month and the report wants calendar months. Totals are spread, averages are
weighted, and the label that covers most is chosen. Each new period comes with its value, its pieces
and its coverage.

Add it to your project with `stet add PATH/TO/THIS/FOLDER local/recut`, and then:

```stet
import local/recut { Item, Span, Stretch, Weighting }

fn main() {
  // Two bills, in cents. A span includes its start and leaves out its end.
  bills = [Item { span: Span(-15, 15), value: 9000 }, Item { span: Span(15, 45), value: 6000 }]

  // Days 30 to 34 count four times as much as the rest. The weighting is optional.
  weighting = Weighting([Stretch { span: Span(30, 35), weight: 4 }])

  spread = recut.totals(bills, [0, 30, 60, 90], weighting)
  Console.print("before: {spread.before}, after: {spread.after}")
  for period in spread.periods {
    covered = "{period.coverage.covered_length} of {period.coverage.length} days"
    match period.value {
      some(cents) => Console.print("from day {period.span.start}: {cents}, {covered}")
      none => Console.print("from day {period.span.start}: unknown")
    }
  }
}
```
```text
before: 4500, after: 0
from day 0: 6500, 30 of 30 days
from day 30: 4000, 15 of 30 days
from day 60: unknown
```

[demo/main.stet](demo/main.stet) does the same with real dates, dollars, temperatures and tariffs.

## Calls

A position is any Int: a day, a second or a meter. Boundaries must rise, and each two neighbors make
a period. Items may come in any order, overlap, and leave gaps.

| Call | What it gives |
|-|-|
| `totals(items, boundaries, weighting)` | `periods` with the sum of each item's share, and what falls `before` and `after` them. Values are Ints, so pass a Decimal's `.units`. |
| `averages(items, boundaries, weighting)` | Periods with the weighted mean of their F64 values. Gaps don't count. |
| `labels(items, boundaries, weighting)` | Periods with the label that covers the most weight. A label is anything that can be a Map's key. |
| `Weighting(stretches, elsewhere: 1)` | A whole-number weight of 0 or more for each position. For "half as much", give the stretch 1 and `elsewhere` 2. Without a weighting, every position weighs 1. |
| `days(first, last)` | The span of two `time.Date`s, with both included. |
| `months(first, last)` | The boundaries of the `time.YearMonth`s from first through last. |

| A period's field | What it holds |
|-|-|
| `span` | Its start and end. |
| `value` | none, for unknown, if no item overlaps it. A partly covered total isn't scaled up. |
| `pieces` | One for each item that overlaps it, in the items' order, with the `item`'s index, and the piece's `span`, `weight` and `value`. |
| `coverage` | `covered_length` of `length`, `covered_weight` of `weight`, and `is_complete()`. These numbers are i128s. |

A call fails, saying which input is at fault, for an empty or backward span, boundaries that are
missing or don't rise, a negative weight, stretches that overlap, an average that isn't finite, or a
total that doesn't fit in an Int. [NOTES.md](NOTES.md) has the rules for rounding, ties and weights of 0.

Time and memory grow with the number of items, periods and pieces, and time by a logarithm more. A
million items in a million periods take about two seconds a call, with a million stretches.

## What's proved

- The periods' totals, `before` and `after` add up to exactly the items' totals.
- Fine periods add up to the total of any coarse period with the same ends, for the same items and
  weighting.
- A piece's share is less than one unit from its exact proportion, and lies between 0 and its item's
  value. A period's total is the sum of its pieces.
- A period has one piece for each item that overlaps it and no others, and is unknown exactly when
  there are none. Its coverage counts each covered position once.
- A period's label is that of an item in it, and no other label covers more weight there.
- A weighting gives each position its stretch's weight, or else `elsewhere`.
- `totals`, `averages` and `labels` fail only for the reasons above, and no integer sum or index goes
  out of range.

The proofs about `labels` are checked for labels that are Ints or Texts. The one about a weighting's
weights also trusts what the standard library says of its own functions.

## What's only tested

- An average's value, and that it lies among the values that went into it.
- How a tie between labels is broken.
- Which weightings are refused, and which input a failure names.
- `days`, `months` and `is_complete`.

Generated tests compare the pieces, coverage and all three kinds of value with models that go a
position at a time. Two assumptions are checked at run time: that a share fits in an i128, and that a
label being compared has a piece.
