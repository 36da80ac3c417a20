// Spans and boundaries whose positions are days, as time.Date numbers them.

part of recut

// Returns the span from the first day through the last. Both are included, as they are on a bill.
pub fn days(first: time.Date, last: time.Date) -> Span {
  Span(first.day_number(), last.day_number() + 1)
}

// Returns boundaries that make one period of each month from the first through the last. It's empty
// if the last is earlier than the first.
pub fn months(first: time.YearMonth, last: time.YearMonth) -> List<Int> {
  var boundaries = first.through(last).map(month => Int(month.first_day().day_number()))
  if first <= last { boundaries.push(last.last_day().day_number() + 1) }
  boundaries
}
