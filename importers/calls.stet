// Makes each of the four calls, and claims nothing of them, so it's quick enough for the ordinary
// tests to release.
import recut { Item, Span }

type Band { low: Int, high: Int }
  claim @low <= @high

fn check(holds: Bool, what: Str) {
  if not holds { panic("wrong answer for {what}") }
}

fn main() {
  (span, cuts) = (Span(0, 15), [0, 30])
  bills = [Item { span, value: 4567 }]
  check(recut.totals(bills, cuts, step: 100).periods[0].value == 4600, "totals")
  check(recut.averages([Item { span, value: 2.5 }], cuts)[0].value == 2.5, "averages")
  check(recut.labels<Text>([Item { span, value: "Fixed" }], cuts)[0].value == "Fixed", "labels")
  band = Band { low: 1, high: 2 }
  check(recut.labels([Item { span, value: band }], cuts)[0].value == band, "a label with a claim")
  accrued = recut.accruals(bills, cuts, look_back: 30, reach: 30)
  check(accrued.periods[0].full_total == 9134, "accruals")
}
