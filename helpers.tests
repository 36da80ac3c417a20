// Short ways to write test data, and small generated inputs whose spans often overlap.

import ./cutting { Item }
import ./recut { Accruals, Totals, accruals }
import ./spans { Span }
import ./weighting { Stretch, Weighting }

pub const most = Int.max_value()
pub const least = Int.min_value()

pub fn item<Value: Owned>(start: Int, end: Int, take value: Value) -> Item<Value> {
  Item { span: Span(start, end), value }
}

pub fn stretch(start: Int, end: Int, weight: Int) -> Stretch {
  Stretch { span: Span(start, end), weight }
}

// What falls before the periods, each one's total, and what falls after them.
pub fn amounts(spread: Totals) -> (Int, List<Int?>, Int) {
  (spread.before, spread.periods.map(period => period.value), spread.after)
}

pub fn as_readings(items: [Item<Int>]) -> List<Item<F64>> {
  items.map(each => Item { span: each.span, value: F64(each.value) })
}

pub type Position = Int where -12 <= it <= 12
pub type Length = Int where 1 <= it <= 12
pub type SmallWeight = Int where 0 <= it <= 4

// weights gives the weight of each position from -12 on, and the rest weigh `elsewhere`.
pub data Scene<Value: Owned> {
  recorded: List<(Position, Length, Value)>,
  first_cut: Position,
  cuts: List<Position>,
  weights: List<SmallWeight>,
  elsewhere: SmallWeight,
}

pub fn Scene.items<Value: Owned + Copy>(self) -> List<Item<Value>> {
  @recorded.map(((start, length, value)) => item(start, start + length, value))
}

// A test draws its bills' values from a narrow type, so that their totals fit in an Int.
pub trait Narrow { widened(self) -> Int }

pub i8 is Narrow {
  fn widened(self) -> Int { self }
}

pub i16 is Narrow {
  fn widened(self) -> Int { self }
}

pub i32 is Narrow {
  fn widened(self) -> Int { self }
}

pub fn Scene.bills<Value: Owned + Copy + Narrow>(self) -> List<Item<Int>> {
  @items().map(each => Item { span: each.span, value: each.value.widened() })
}

pub fn Scene.boundaries(self) -> List<Int> {
  var all = @cuts.map(cut => Int(cut))
  all.push(@first_cut)
  all.sort()
  all.dedup()
  all
}

pub fn Scene.weighting(self) -> Weighting {
  stretches = List.filled_by(@weights.size, at => stretch(at - 12, at - 11, @weights[at]))
  Weighting(stretches.reversed(), @elsewhere)
}

// The input of `accruals`. Its scene's items are shortened, so that they leave several gaps.
pub data Account { scene: Scene<i8>, longest: Length, look_back: Length, reach: Length }

pub fn Account.items(self, scale: Int = 1) -> List<Item<Int>> {
  @scene.recorded.map(((start, length, value)) => {
    item(start, start + 1 + length % @longest, value * scale)
  })
}

// Gives about half of the positions a weight of 0, so that whole pieces and bases often weigh 0.
pub fn Account.often_closed(self) -> Account {
  weights = positions(Span(-12, 24)).map(at => SmallWeight(@scene.weigh([at]) * (at & 2) / 2))
  Account { ..self, scene: Scene { ..@scene, weights } }
}

pub fn Account.accrue(self, items: [Item<Int>], boundaries: [Int]) -> Accruals {
  accruals(items, boundaries, @look_back, @reach, @scene.weighting())
}

// The models go a position at a time, and use these in place of the package's own arithmetic.

pub fn positions(span: Span) -> List<Int> {
  List.filled_by(max(span.end - span.start, 0), offset => span.start + offset)
}

pub fn is_in(position: Int, span: Span) -> Bool { span.start <= position and position < span.end }

pub fn is_billed(position: Int, items: [Item<Int>]) -> Bool {
  items.any(bill => is_in(position, bill.span))
}

pub fn Scene.weigh(self, some_positions: [Int]) -> Int {
  some_positions.sum(position => Int(@weights.get(position + 12) else @elsewhere))
}
