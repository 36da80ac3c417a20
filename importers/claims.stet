// Has claims that rest on the package's, so its release has to prove those again.
import recut { Item, Span, Weighting }

fn costs(bills: [Item<Int>], cuts: [Int], weighting: Weighting) -> recut.Totals {
  claim if succeeds {
    result.before + result.periods.sum(period => period.value else 0) + result.after
      == bills.sum(bill => bill.value)
  }

  recut.totals(bills, cuts, weighting)
}

fn main() {
  _ = costs([Item { span: Span(0, 30), value: 100 }], [0, 15, 30], Weighting.even())
}
