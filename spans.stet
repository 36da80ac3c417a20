// Spans of whole-number positions, such as days, seconds or meters.

// The positions from start up to, but not including, end.
pub data Span { start: Int, end: Int }

pub fn Span.new(start: Int, end: Int) -> Span { Span { start, end } }

// This is an i128 because a span can be longer than the largest Int.
pub fn Span.length(self) -> i128 { i128(@end) - @start }

pub fn Span.is_empty(self) -> Bool { @end <= @start }

pub fn Span.has(self, position: Int) -> Bool { @start <= position < @end }

// Returns the positions that are in both spans. The result is empty if there are none.
pub fn Span.intersection(self, other: Span) -> Span {
  claim every position: Int {
    result.has(position) == (@has(position) and other.has(position))
  }

  Span(max(@start, other.start), min(@end, other.end))
}

// Returns the same positions as a list of spans that are in order and don't touch.
pub fn merged(spans: [Span]) -> List<Span> {
  var runs = List<Span>()
  for span in spans.sorted_by(span => span.start) {
    if edit runs.last() is some(run) and span.start <= run.end {
      run.end = max(run.end, span.end)
    } else {
      runs.push(span)
    }
  }

  runs
}
