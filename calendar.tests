fn date(text: Str) -> time.Date { time.Date.parse(text) else panic("that's a date") }

fn month_lengths(first: Str, last: Str) -> List<Int> {
  boundaries = months(date("{first}-01").year_month(), date("{last}-01").year_month())
  List.filled_by(boundaries.size - 1, at => boundaries[at + 1] - boundaries[at])
}

expect days(date("1970-01-01"), date("1970-01-01")) == Span(0, 1)
expect days(date("2027-01-15"), date("2027-02-14")).length() == 31
expect days(date("2027-01-15"), date("2027-01-14")).is_empty()

expect month_lengths("2027-12", "2028-03") == [31, 31, 29, 31]
expect month_lengths("9999-12", "9999-12") == [31]
expect months(date("2027-02-01").year_month(), date("2027-01-01").year_month()).is_empty()

test "a bill for a calendar month falls wholly in that month" {
  (first, last) = (date("2027-02-01"), date("2027-02-28"))
  spread = totals(
    [Item { span: days(first, last), value: 99 }],
    months(first.year_month(), last.year_month()),
  )
  expect spread.periods.map(period => (period.span, period.value))
    == [(days(first, last), some(99))]
  expect spread.before == 0 and spread.after == 0
}
