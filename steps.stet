// Rounds totals to multiples of a step, such as whole dollars for bills in cents.

part of recut

// As in `share`, it's the running total that's rounded, and never a period's own. It counts from
// before every item, and not from the first boundary, so days add up to months wherever they start.
fn in_steps(take spread: Totals, step: Int) -> Totals fails TooLarge {
  proved require step >= 1
  spec exact = old spread
  claim if succeeds {
    result.periods.size == exact.periods.size and every at, period in result.periods {
      differs_only_in_total(period, exact.periods[at])
        and (period.value else 0) == exact.stepped_total(at, step)
    }
  }

  claim if succeeds {
    result.before == stepped(exact.before, step)
      and result.after == exact.stepped_after(step)
      and result.running_total(result.periods.size) + result.after
        == exact.running_total(exact.periods.size) + exact.after
  }

  claim if fails TooLarge(error) {
    match error {
      :period(at) => 0 <= at < exact.periods.size and not fits(exact.stepped_total(at, step))
      :before => not fits(stepped(exact.before, step))
      :after => not fits(exact.stepped_after(step))
    }
  }

  var periods = take spread.periods, running = i128(spread.before)
  for at, edit period in periods {
    invariant running == exact.running_total(at)
    invariant (at + 1) * Int.min_value() <= running <= (at + 1) * Int.max_value()
    invariant periods[..at].sum(each => each.value else 0)
      == stepped(running, step) - stepped(exact.before, step)
    invariant every done in 0..at {
      differs_only_in_total(periods[done], exact.periods[done])
        and (periods[done].value else 0) == exact.stepped_total(done, step)
    }

    total = period.value else continue
    start = nearest_multiple(running, step)
    running += total
    period.value = Int.of(nearest_multiple(running, step) - start) else fail :period(at)
  }

  left_over = running - nearest_multiple(running, step)
  Totals {
    periods,
    before: Int.of(nearest_multiple(spread.before, step)) else fail :before,
    after: Int.of(left_over + spread.after) else fail :after,
  }
}

// The claims are written in terms of these definitions.

pub spec fn differs_only_in_total(period: Period<Int>, other: Period<Int>) -> Bool {
  period.span == other.span
    and identical(period.pieces, other.pieces)
    and period.coverage == other.coverage
    and (period.value is none) == (other.value is none)
}

// All that comes before the period at this index.
spec fn Totals.running_total(self, at: Int) -> Int {
  @before + @periods[..at.clamp(0, @periods.size)].sum(period => period.value else 0)
}

spec fn Totals.stepped_total(self, at: Int, step: Int) -> Int {
  stepped(@running_total(at + 1), step) - stepped(@running_total(at), step)
}

spec fn Totals.stepped_after(self, step: Int) -> Int {
  running = @running_total(@periods.size)
  @after + running - stepped(running, step)
}
