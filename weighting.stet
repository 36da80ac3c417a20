// Says how much each position counts.

part proofs/weighting

import ./spans { Span, are_apart, covers, first_outside, merged, overlaps }

// Every position in the span has this weight.
pub data Stretch { span: Span, weight: Int }

// The numbers are indexes into the caller's list of stretches.
pub type WeightingError =
  | empty_stretch(Int)
  | negative_weight(Int)
  | negative_weight_elsewhere
  | overlapping_stretches(Int, Int)

WeightingError is Shown {
  fn text(self) -> Text {
    match self {
      :empty_stretch(index) => "stretch {index} doesn't end after it starts"
      :negative_weight(index) => "stretch {index} has a negative weight"
      :negative_weight_elsewhere => "the weight outside the stretches is negative"
      :overlapping_stretches(a, b) => "stretches {a} and {b} overlap"
    }
  }
}

type Weight = Int where it >= 0

// The weight of each position from start to the next segment's start. weight_before is the weight
// of all earlier positions. It always fits: there are under 2^64 of them, each weighing under 2^63.
type Segment { start: Int, weight: Weight, weight_before: i128 }

fn Segment.weight_up_to(self, position: Int) -> i128 {
  proved require @start <= position and is_possible(@weight_before, @start)
  claim result == extended(self, position) and is_possible(result, position)

  proof mul_monotonic(@weight, Int.max_value(), position - @start)
  @weight_before + Span(@start, position).length() * @weight
}

// `given` holds the positions that have a weight. The segments count all others as 0.
pub type Weighting { segments: List<Segment>, given: List<Span> }
  claim are_chained(@segments)
  claim are_apart(@given)

// Gives every position a weight of 1, so that a span weighs its length.
pub fn Weighting.even() -> Weighting {
  claim every span: Span { result.exact_weight(span) == max(span.end - span.start, 0) }
  claim every position in Int.min_value()..Int.max_value() { result.has_weight(position) }

  Weighting.flat(1)
}

// Gives the positions in each stretch its weight, and all others the weight `elsewhere`. Without
// that they have none, and a call that needs one fails. The stretches may be in any order. They
// mustn't overlap, since there'd be no telling whether their weights were meant to add, multiply or
// replace each other.
pub fn Weighting.new(stretches: [Stretch], elsewhere: Int? = none) -> Weighting
    fails WeightingError {
  claim never panics
  claim succeeds == can_weigh(stretches, elsewhere)
  claim if fails WeightingError(error) { is_at_fault(error, stretches, elsewhere) }
  claim if succeeds {
    every position in Int.min_value()..Int.max_value() {
      has_given_weight(result.weight_at(position), position, stretches, elsewhere else 0)
    }
  }

  claim if succeeds {
    every position in Int.min_value()..Int.max_value() {
      result.has_weight(position)
        == (elsewhere is not none
          or any each in stretches { each.span.start <= position < each.span.end })
    }
  }

  usual = Weight.of(elsewhere else 0) else fail :negative_weight_elsewhere
  order =
    List.filled_by(stretches.size, index => index).sorted_by(index => stretches[index].span.start)

  var weighting = Weighting.flat(usual)
  if elsewhere is none { weighting.limit_to(stretches) }
  for rank, index in order {
    invariant every done in order[..rank] { stretches[done].span.end <= weighting.last_start() }
    invariant every done in order[..rank] {
      every other in order[..rank] {
        done == other or not overlaps(stretches[done].span, stretches[other].span)
      }
    }

    invariant every done in order[..rank] {
      every position in stretches[done].span.start..stretches[done].span.end {
        weighting.weight_at(position) == stretches[done].weight
      }
    }

    invariant every position in Int.min_value()..Int.max_value() {
      weighting.weight_at(position) == usual or any done in order[..rank] {
        stretches[done].span.start <= position < stretches[done].span.end
      }
    }

    span = stretches[index].span
    if span.is_empty() { fail :empty_stretch(index) }
    weight = Weight.of(stretches[index].weight) else fail :negative_weight(index)
    if span.start < weighting.last_start() {
      prove order[rank - 1] != index and overlaps(stretches[order[rank - 1]].span, span)
      fail :overlapping_stretches(order[rank - 1], index)
    }

    weighting.change_at(span.start, weight)
    weighting.change_at(span.end, usual)
  }

  prove every index in 0..stretches.size { order.has(index) }
  weighting
}

fn Weighting.flat(weight: Weight) -> Weighting {
  claim result.last_start() == Int.min_value()
  claim every position: Int { result.weight_at(position) == weight }
  claim every position in Int.min_value()..Int.max_value() { result.has_weight(position) }

  Weighting {
    segments: [Segment { start: Int.min_value(), weight, weight_before: 0 }],
    given: [Span(Int.min_value(), Int.max_value())],
  }
}

// Leaves the positions outside the stretches without a weight. If `new` did this itself, every
// proof about a weighting would rest on the unproved claim of its sort.
fn Weighting.limit_to(edit self, stretches: [Stretch]) {
  @given = merged(stretches.map(each => each.span)).runs
}

fn Weighting.last_start(self) -> Int { @segments[@segments.size - 1].start }

// Sets the weight of every position from start on.
fn Weighting.change_at(edit self, start: Int, weight: Weight) {
  require start >= @last_start()
  claim @last_start() == start
  claim every position: Int {
    @weight_at(position) == if position >= start { weight } else { (old self).weight_at(position) }
  }

  @segments.push(Segment {
    start,
    weight,
    weight_before: @segments[@segments.size - 1].weight_up_to(start),
  })
}

// Returns the lowest position in the span that has no weight.
internal fn Weighting.first_missing(self, span: Span) -> Int? {
  claim every position in span.start..(result else span.end) { @has_weight(position) }
  claim if result is some(position) { span.has(position) and not @has_weight(position) }

  position = first_outside(@given, span.start)
  if position < span.end { position } else { none }
}

// Returns the weight of runs that don't overlap.
internal fn Weighting.weight_of_runs(self, runs: [Span]) -> i128 {
  proved require are_apart(runs)
  claim result == runs.sum(run => @exact_weight(run))

  var total: i128 = 0
  for at, run in runs {
    invariant total == 0 or (at > 0 and 0 <= total <= running_weight(@segments, runs[at - 1].end))

    proof running_weight_rises(@segments, run.start, run.end)
    prove if at > 0 {
      running_weight(@segments, runs[at - 1].end) <= running_weight(@segments, run.start)
    } by {
      running_weight_rises(@segments, runs[at - 1].end, run.start)
    }

    total += @weight_of(run)
  }

  total
}

// Returns the sum of the weights of the span's positions. One that has no weight adds nothing.
pub fn Weighting.weight_of(self, span: Span) -> i128 {
  claim result == @exact_weight(span)

  if span.is_empty() { 0 } else { @weight_up_to(span.end) - @weight_up_to(span.start) }
}

fn Weighting.weight_up_to(self, position: Int) -> i128 {
  claim result == running_weight(@segments, position) and is_possible(result, position)

  at = @segments.partition_point(segment => segment.start <= position) - 1
  proof found_by_segment(@segments, at, position)
  @segments[at].weight_up_to(position)
}

// No weight is negative, no stretch is empty, and no two stretches share a position.
pub spec fn can_weigh(stretches: [Stretch], elsewhere: Int?) -> Bool {
  (elsewhere else 0) >= 0
    and (every each in stretches { each.span.start < each.span.end and each.weight >= 0 })
    and every i in 0..stretches.size {
      every j in 0..stretches.size { i == j or not overlaps(stretches[i].span, stretches[j].span) }
    }
}

// Whether what the error says of the input is true.
pub spec fn is_at_fault(error: WeightingError, stretches: [Stretch], elsewhere: Int?) -> Bool {
  match error {
    :empty_stretch(i) =>
      0 <= i < stretches.size and stretches[i].span.end <= stretches[i].span.start
    :negative_weight(i) => 0 <= i < stretches.size and stretches[i].weight < 0
    :negative_weight_elsewhere => elsewhere is some(weight) and weight < 0
    :overlapping_stretches(i, j) => 0 <= i < stretches.size
      and 0 <= j < stretches.size
      and i != j
      and overlaps(stretches[i].span, stretches[j].span)
  }
}

spec fn has_given_weight(weight: Int, position: Int, stretches: [Stretch], elsewhere: Int) -> Bool {
  (every each in stretches {
    if each.span.start <= position < each.span.end { weight == each.weight }
  })
    and (weight == elsewhere
      or any each in stretches { each.span.start <= position < each.span.end })
}

// What claims call the weight of a span.
pub spec fn Weighting.exact_weight(self, span: Span) -> Int {
  if span.end <= span.start { return 0 }
  running_weight(@segments, span.end) - running_weight(@segments, span.start)
}

// Whether the position was given a weight, even one of 0.
pub spec fn Weighting.has_weight(self, position: Int) -> Bool { covers(@given, position) }

pub spec fn Weighting.weight_at(self, position: Int) -> Int {
  running_weight(@segments, position + 1) - running_weight(@segments, position)
}

// The segments are in order from the smallest Int, and each carries on from the one before.
spec fn are_chained(segments: [Segment]) -> Bool {
  segments.size > 0
    and segments[0].start == Int.min_value()
    and (every segment in segments { is_possible(segment.weight_before, segment.start) })
    and (every i in 0..segments.size {
      every j in 0..i { segments[j].start <= segments[i].start }
    })
    and every i in 1..segments.size {
      segments[i].weight_before == extended(segments[i - 1], segments[i].start)
    }
}

// Whether all the positions before this one could weigh so much together.
spec fn is_possible(weight: Int, position: Int) -> Bool {
  0 <= weight <= (position - Int.min_value()) * Int.max_value()
}

spec fn extended(segment: Segment, position: Int) -> Int {
  segment.weight_before + (position - segment.start) * segment.weight
}

spec fn running_weight(segments: [Segment], position: Int) -> Int {
  last = segments.last() else return 0
  if segments.size == 1 or last.start <= position { return extended(last, position) }
  running_weight(segments[..segments.size - 1], position)
}
