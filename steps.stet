// Rounds totals to multiples of a step, such as whole dollars for bills in cents.

part of recut

// As in `share`, it's the running total that's rounded, and never a period's own. It counts from
// before every item, and not from the first boundary, so days add up to months wherever they start.
fn in_steps(take spread: Totals, step: Int) -> Totals fails TooLarge {
  proved require step >= 1

  var periods = take spread.periods, running = i128(spread.before)
  for at, edit period in periods {
    total = period.value else continue
    start = nearest_multiple(running, step)
    running += total
    period.value = Int.of(nearest_multiple(running, step) - start) else fail :period(at)
  }

  left_over = running - nearest_multiple(running, step)
  Totals {
    periods,
    before: Int.of(nearest_multiple(spread.before, step)) else fail :before,
    after: Int.of(left_over + spread.after) else fail :after,
  }
}

// Halves go up, even below 0. If they went away from 0, a period that took the running total from
// -50 to 50 would get 200 with a step of 100.
fn nearest_multiple(total: i128, step: Int) -> i128 {
  proved require step >= 1

  raised = total + step / 2
  raised - raised.floor_mod(step)
}
