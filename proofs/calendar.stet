// Lemmas about months.

part of recut

proof fn next_month_follows(month: time.YearMonth, next: time.YearMonth) {
  require month.months_until(next) == 1

  claim start_of(next) == start_of(month) + time.month_length(month.year, month.month)

  time.year_length(month.year)
}
