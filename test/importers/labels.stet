// Has no claims, so its release has to do without the package's.
import recut { Item, Span }

fn main() {
  periods = recut.labels([Item { span: Span(0, 10), value: "Standard" }], [0, 10])
  if periods[0].value != "Standard" { panic("the only label wins") }
}
