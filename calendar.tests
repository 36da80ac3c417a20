fn date(text: Str) -> time.Date { time.Date.parse(text) else panic("that's a date") }

fn month_lengths(first: Str, last: Str) -> List<Int> {
  boundaries = months(date("{first}-01").year_month(), date("{last}-01").year_month())
  List.filled_by(boundaries.size - 1, at => boundaries[at + 1] - boundaries[at])
}

expect days(date("1970-01-01"), date("1970-01-01")) == Span(0, 1)
expect days(date("2027-01-15"), date("2027-02-14")).length() == 31
expect days(date("2027-01-15"), date("2027-01-14")).is_empty()

expect month_lengths("2027-12", "2028-03") == [31, 31, 29, 31]
expect month_lengths("9999-12", "9999-12") == [31]
expect months(date("2027-02-01").year_month(), date("2027-01-01").year_month()).is_empty()

test "a bill for a calendar month falls wholly in that month" {
  (first, last) = (date("2027-02-01"), date("2027-02-28"))
  spread = totals(
    [Item { span: days(first, last), value: 99 }],
    months(first.year_month(), last.year_month()),
  )
  expect spread.periods.map(period => (period.span, period.value))
    == [(days(first, last), some(99))]
  expect spread.before == 0 and spread.after == 0
}

// This counts the days by itself, so it also checks what the claims take from `time`.
test "every month of the years 0 to 9999 has its boundaries and its span of days" {
  boundaries =
    months(time.YearMonth { year: 0, month: 1 }, time.YearMonth { year: 9999, month: 12 })
  expect boundaries.size == 120_001 and boundaries[1970 * 12] == 0
  for year in 0..=9999 {
    february = if year % 400 == 0 or (year % 4 == 0 and year % 100 != 0) { 29 } else { 28 }
    for index, length in [31, february, 31, 30, 31, 30, 31, 31, 30, 31, 30, 31] {
      at = year * 12 + index
      expect boundaries[at + 1] - boundaries[at] == length
      first = time.Date { year, month: index + 1, day: 1 }
      last = time.Date { year, month: index + 1, day: length }
      expect days(first, last) == Span(boundaries[at], boundaries[at + 1])
    }
  }
}

test "any months' boundaries rise, and each follows a month's last day" (
  first: time.YearMonth,
  count: u8,
) {
  last = first.plus_months(count) else time.YearMonth { year: 9999, month: 12 }
  boundaries = months(first, last)
  expect boundaries.size == first.months_until(last) + 2
  for at in 0..boundaries.size - 1 {
    month = first.plus_months(at) else panic("it's no later than the last")
    expect boundaries[at] < boundaries[at + 1]
    expect time.Date.from_day_number(boundaries[at]) == month.first_day()
    expect time.Date.from_day_number(boundaries[at + 1] - 1) == month.last_day()
  }

  expect first == last or months(last, first).is_empty()
}
