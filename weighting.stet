// Says how much each position counts.

import ./spans { Span }

// Every position in the span has this weight.
pub data Stretch { span: Span, weight: Int }

// The numbers are indexes into the caller's list of stretches.
pub type WeightingError =
  | empty_stretch(Int)
  | negative_weight(Int)
  | negative_weight_elsewhere
  | overlapping_stretches(Int, Int)

WeightingError is Shown {
  fn text(self) -> Text {
    match self {
      :empty_stretch(index) => "stretch {index} doesn't end after it starts"
      :negative_weight(index) => "stretch {index} has a negative weight"
      :negative_weight_elsewhere => "the weight outside the stretches is negative"
      :overlapping_stretches(a, b) => "stretches {a} and {b} overlap"
    }
  }
}

type Weight = Int where it >= 0

// The weight of each position from start to the next step's start. weight_before is the weight of
// all earlier positions. It always fits: there are under 2^64 of them, each weighing under 2^63.
type Step { start: Int, weight: Weight, weight_before: i128 }

fn Step.weight_up_to(self, position: Int) -> i128 {
  @weight_before + Span(@start, position).length() * @weight
}

// The steps are in order, and the first starts at the smallest Int.
pub type Weighting { steps: List<Step> }

// Gives every position a weight of 1, so that a span weighs its length.
pub fn Weighting.even() -> Weighting { Weighting.flat(1) }

// Gives the positions in each stretch its weight, and all others the weight `elsewhere`. The
// stretches may be in any order. They mustn't overlap, since there'd be no telling whether their
// weights were meant to add, multiply or replace each other.
pub fn Weighting.new(stretches: [Stretch], elsewhere: Int = 1) -> Weighting fails WeightingError {
  usual = Weight.of(elsewhere) else fail :negative_weight_elsewhere
  order =
    List.filled_by(stretches.size, index => index).sorted_by(index => stretches[index].span.start)

  var weighting = Weighting.flat(usual)
  for rank, index in order {
    span = stretches[index].span
    if span.is_empty() { fail :empty_stretch(index) }
    weight = Weight.of(stretches[index].weight) else fail :negative_weight(index)
    if span.start < weighting.last_start() { fail :overlapping_stretches(order[rank - 1], index) }
    weighting.change_at(span.start, weight)
    weighting.change_at(span.end, usual)
  }

  weighting
}

fn Weighting.flat(weight: Weight) -> Weighting {
  Weighting { steps: [Step { start: Int.min_value(), weight, weight_before: 0 }] }
}

fn Weighting.last_start(self) -> Int { @steps[@steps.size - 1].start }

// Sets the weight of every position from start on.
fn Weighting.change_at(edit self, start: Int, weight: Weight) {
  require start >= @last_start()

  @steps.push(Step { start, weight, weight_before: @steps[@steps.size - 1].weight_up_to(start) })
}

// Returns the sum of the weights of the span's positions.
pub fn Weighting.weight_of(self, span: Span) -> i128 {
  if span.is_empty() { 0 } else { @weight_up_to(span.end) - @weight_up_to(span.start) }
}

fn Weighting.weight_up_to(self, position: Int) -> i128 {
  @steps[@steps.partition_point(step => step.start <= position) - 1].weight_up_to(position)
}
