// Releases `labels` for types that have claims, which change what a release can work out about
// generic code. These are the places where a label can hold a claim, and the kinds of claim.
import recut { Item, Period, Span }

type Band { low: Int, high: Int }
  claim @low <= @high

data Plan { name: Text, band: Band }

type Customer { name: Text }
  claim @name.size > 0

// Its claims use a quantifier, a sum, a product, a recursive spec and ordinary code.
type Ladder { rungs: List<Int>, total: Int, side: Int, area: Int }
  claim every at in 1..@rungs.size { @rungs[at - 1] < @rungs[at] }
  claim @total == @rungs.sum()
  claim @area == @side * @side
  claim triangle(@side) <= @area
  claim is_even(@side)

spec fn triangle(side: Int) -> Int {
  if side <= 0 { 0 } else { side + triangle(side - 1) }
}

fn is_even(number: Int) -> Bool { number % 2 == 0 }

fn check<Label: Owned + Copy + Key>(label: Label) {
  periods = recut.labels([Item { span: Span(0, 30), value: label }], [0, 30])
  if periods.map(period => period.value) != [some(label)] { panic("the only label wins") }
}

// The importer's own claims can rest on the package's for such a type too.
fn bands(plans: [Item<Band>], cuts: [Int], weighting: recut.Weighting) -> List<Period<Band>> {
  claim never panics
  claim if succeeds {
    every period in result {
      if period.value is some(band) {
        recut.covers_most(band, period.pieces, period.span, weighting)
      }
    }
  }

  recut.labels(plans, cuts, weighting)
}

fn main() {
  band = Band { low: 1, high: 2 }
  check(band)
  check<Band?>(band)
  check<List<Band>>([band])
  check((7, band))
  check(Plan { name: "Fixed", band })
  check(Customer { name: "Ann" })
  check(Ladder { rungs: [1, 2], total: 3, side: 2, area: 4 })
  _ = bands([Item { span: Span(0, 30), value: band }], [0, 30], recut.Weighting.even())
}
