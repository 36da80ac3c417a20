// Short ways to write test data, and small generated inputs whose spans often overlap.

import ./cutting { Item }
import ./spans { Span }
import ./weighting { Stretch, Weighting }

pub fn item<Value: Owned>(start: Int, end: Int, take value: Value) -> Item<Value> {
  Item { span: Span(start, end), value }
}

pub fn stretch(start: Int, end: Int, weight: Int) -> Stretch {
  Stretch { span: Span(start, end), weight }
}

pub type Position = Int where -12 <= it <= 12
pub type Length = Int where 1 <= it <= 12
pub type SmallWeight = Int where 0 <= it <= 4

// weights gives the weight of each position from -12 on, and the rest weigh `elsewhere`.
pub data Scene<Value: Owned> {
  recorded: List<(Position, Length, Value)>,
  first_cut: Position,
  cuts: List<Position>,
  weights: List<SmallWeight>,
  elsewhere: SmallWeight,
}

pub fn Scene.items<Value: Owned + Copy>(self) -> List<Item<Value>> {
  @recorded.map(((start, length, value)) => item(start, start + length, value))
}

pub fn Scene.boundaries(self) -> List<Int> {
  var all = @cuts.map(cut => Int(cut))
  all.push(@first_cut)
  all.sort()
  all.dedup()
  all
}

pub fn Scene.weighting(self) -> Weighting {
  stretches = List.filled_by(@weights.size, at => stretch(at - 12, at - 11, @weights[at]))
  Weighting(stretches.reversed(), @elsewhere)
}

// The models go a position at a time, and use these in place of the package's own arithmetic.

pub fn positions(span: Span) -> List<Int> {
  List.filled_by(max(span.end - span.start, 0), offset => span.start + offset)
}

pub fn is_in(position: Int, span: Span) -> Bool { span.start <= position and position < span.end }

pub fn Scene.weigh(self, some_positions: [Int]) -> Int {
  some_positions.sum(position => Int(@weights.get(position + 12) else @elsewhere))
}
