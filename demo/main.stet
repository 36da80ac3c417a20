// Turns gas bills that run from mid-month to mid-month into a report by calendar month. The bill
// for mid-February to mid-March is missing, and so is everything after mid-April, so the report
// ends with accruals for those days.
import recut { Item, Stretch, Weighting }
import time { Date }

type Usd = Decimal(2)

data Bill { first: Date, last: Date, cost: Usd, temperature: F64, tariff: Text }

fn date(text: Str) -> Date { Date.parse(text) else panic("the demo's dates are valid") }

fn bill(first: Str, last: Str, cost: Usd, temperature: F64, tariff: Str) -> Bill {
  Bill { first: date(first), last: date(last), cost, temperature, tariff }
}

fn Bill.span(self) -> recut.Span { recut.days(@first, @last) }

fn main() {
  bills = [
    bill("2026-12-15", "2027-01-14", 186.00, 2.5, "Standard"),
    bill("2027-01-15", "2027-02-14", 201.37, 0.8, "Fixed"),
    bill("2027-03-15", "2027-04-14", 94.10, 9.4, "Saver"),
  ]

  boundaries = recut.months(date("2027-01-01").year_month(), date("2027-05-01").year_month())

  // A day of the cold snap used three times as much gas as any other.
  cold_snap = recut.days(date("2027-02-01"), date("2027-02-07"))
  heating = Weighting([Stretch { span: cold_snap, weight: 3 }], elsewhere: 1)

  cost_items = bills.map(each => Item { span: each.span(), value: each.cost.units })
  temperature_items = bills.map(each => Item { span: each.span(), value: each.temperature })
  tariff_items = bills.map(each => Item { span: each.span(), value: each.tariff })

  costs = recut.totals(cost_items, boundaries, heating)
  temperatures = recut.averages(temperature_items, boundaries)
  tariffs = recut.labels(tariff_items, boundaries)

  Console.print("Earlier  ${Usd.units(costs.before)}")
  for at, period in costs.periods {
    month = Date.from_day_number(period.span.start).year_month()
    values = (period.value, temperatures[at].value, tariffs[at].value)
    (some(cents), some(degrees), some(tariff)) = values else {
      Console.print("{month}  unknown")
      continue
    }

    covered = "{period.coverage.covered_length} of {period.coverage.length} days"
    Console.print("{month}  ${Usd.units(cents)}, {degrees.to_fixed(1)} C, {tariff}, {covered}")
    for piece in period.pieces {
      source = bills[piece.item]
      Console.print("           ${Usd.units(piece.value)} from the bill of {source.last}")
    }
  }

  Console.print("Later    ${Usd.units(costs.after)}")

  // Up to 31 days of each gap are estimated, from the 31 days before it.
  Console.print("Accruals")
  for period in recut.accruals(cost_items, boundaries, look_back: 31, reach: 31, heating).periods {
    print_accrual(period)
  }
}

fn print_accrual(period: recut.Accrual) {
  estimate = period.estimate else return
  month = Date.from_day_number(period.span.start).year_month()
  full_total = period.full_total.map(cents => "${Usd.units(cents)}") else "unknown"
  Console.print("{month}  ${Usd.units(estimate)} estimated, {full_total} in all")
  for piece in period.pieces {
    basis = piece.basis
    source = "${Usd.units(basis.total)} for {dates(basis.span)}"
    Console.print("           ${Usd.units(piece.amount)} for {dates(piece.span)}")
    Console.print("             based on {source}, with a weight of {basis.covered_weight}")
  }
}

fn dates(span: recut.Span) -> Text {
  "{Date.from_day_number(span.start)} to {Date.from_day_number(span.end - 1)}"
}
