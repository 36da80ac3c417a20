// Spans and boundaries whose positions are days, as time.Date numbers them.

part of recut

// Returns the span from the first day through the last. Both are included, as they are on a bill.
pub fn days(first: time.Date, last: time.Date) -> Span {
  claim never panics
  claim result.start == time.epoch_day(first) and result.end == time.epoch_day(last) + 1

  // No day of the bill is left out, and no other day gets in.
  claim every date: time.Date {
    result.has(date.day_number()) == (first <= date and date <= last)
  }

  Span(first.day_number(), last.day_number() + 1)
}

// Returns boundaries that make one period of each month from the first through the last. It's empty
// if the last is earlier than the first.
pub fn months(first: time.YearMonth, last: time.YearMonth) -> List<Int> {
  claim never panics
  claim result.size == if first <= last { first.months_until(last) + 2 } else { 0 }
  claim is_rising(result)

  // Each period runs from the first day of its month through the last.
  claim every month: time.YearMonth {
    if first <= month and month <= last {
      at = first.months_until(month)
      result[at] == start_of(month)
        and result[at + 1] == start_of(month) + time.month_length(month.year, month.month)
    }
  }

  all = first.through(last)
  prove every at, month in all { first.months_until(month) == at }
  prove every at in 1..all.size {
    start_of(all[at])
      == start_of(all[at - 1]) + time.month_length(all[at - 1].year, all[at - 1].month)
  } by {
    next_month_follows(all[at - 1], all[at])
  }

  var boundaries = all.map(month => Int(month.first_day().day_number()))
  if first <= last { boundaries.push(last.last_day().day_number() + 1) }

  boundaries
}

// The number of the month's first day.
pub spec fn start_of(month: time.YearMonth) -> Int {
  time.epoch_day(time.Date { year: month.year, month: month.month, day: 1 })
}
