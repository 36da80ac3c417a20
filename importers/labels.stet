// Has no claims, so its release has to do without the package's. `labels` is checked again for each
// type of label, and these are the kinds of type that a label can have.
import recut { Item, Span }

type Tariff = standard | fixed(Int)
data Owner { name: Text, id: Int }

fn check<Label: Owned + Copy + Key>(short: Label, long: Label) {
  items = [Item { span: Span(0, 4), value: short }, Item { span: Span(4, 10), value: long }]
  periods = recut.labels(items, [0, 10, 20])
  if periods.map(period => period.value) != [some(long), none] {
    panic("the longer label wins, and the gap is unknown")
  }
}

fn main() {
  check<Text>("Standard", "Fixed")
  check(1, 2)
  check(Tariff.standard, Tariff.fixed(12))
  check(Owner { name: "Ann", id: 1 }, Owner { name: "Ann", id: 2 })
  check((1, true), (1, false))
  check<List<Int>>([1], [])
  check<Int?>(1, none)
}
