import ./airport { Airport, Statement }
import ./relief
import ./traffic { Gate, Route }

// Month 1 is January 2026, and month 13 is January 2027.
fn month(number: Int) -> YearMonth {
  YearMonth { year: 2026, month: 1 }.plus_months(number - 1) else panic("tests stay near 2026")
}

// One kiosk, whose lease begins in February 2026 and whose years end in April. It owes 10% of sales
// of 3,000, or 1,000 at least, and has paid that in each month from `first` through `last`.
fn records(first: Int, last: Int) -> Airport {
  passengers: Map<YearMonth, units.Passengers> =
    Map.of(month(1).through(month(48)), each => (each, 100))
  lease = Lease {
    minimum: 1_000,
    percent_of_sales: 10,
    baseline: :agreed(100),
    relief: relief.Terms { threshold: 80, months_to_start: 2, months_to_stop: 2 },
    first_month: month(2),
    year_ends: 4,
  }

  accounts = List.filled_by(last - first + 1, at => Account {
    month: month(first + at),
    sales: 3_000,
    paid: 1_000,
  })

  Airport {
    places: ["hall"],
    gates: [Gate { name: "A1", routes: [Route { via: ["hall"] }], passengers }],
    kiosks: [Kiosk { name: "Coffee", frontage: ["hall"], lease, accounts }],
  }
}

fn years_of(airport: Airport) -> List<Year> {
  airport.settle()[0].years else panic("the lease has years")
}

fn outline(airport: Airport) -> Text {
  years_of(airport).map(year => "{year.status} {year.from} {year.through}").join(", ")
}

test "a year's status says which of its ends have accounts" {
  expect outline(records(2, 3)) == "open 2026-02 2026-03"
  expect outline(records(2, 4)) == "final 2026-02 2026-04"
  expect outline(records(3, 3)) == "partial 2026-03 2026-03"
  expect outline(records(4, 5)) == "partial 2026-04 2026-04, open 2026-05 2026-05"
  expect outline(records(5, 16)) == "final 2026-05 2027-04"
  expect outline(records(6, 28)) == "partial 2026-06 2027-04, final 2027-05 2028-04"

  // February only begins the first year.
  expect outline(records(14, 16)) == "partial 2027-02 2027-04"
}

test "the first and the last year may be as short as a month" {
  var airport = records(4, 5)
  airport.kiosks[0].lease.first_month = month(4)
  airport.kiosks[0].lease.last_month = month(5)
  expect outline(airport) == "final 2026-04 2026-04, final 2026-05 2026-05"

  // May only ends the last year.
  airport.kiosks[0].lease.last_month = month(17)
  expect outline(airport) == "final 2026-04 2026-04, open 2026-05 2026-05"
}

test "a year can end in the last month that can be written" {
  var airport = records(2, 2)
  last = YearMonth { year: 9999, month: 12 }
  airport.gates[0].passengers[last] = 100
  edit tenant = airport.kiosks[0]
  tenant.accounts[0].month = last
  tenant.lease.first_month = last
  tenant.lease.year_ends = 12
  expect outline(airport) == "final 9999-12 9999-12"
}

test "a strong month only makes up for weak ones in a final year" {
  var airport = records(2, 6)
  for at in [0, 3] { airport.kiosks[0].accounts[at].sales = 15_000 }

  years = years_of(airport)
  expect years[0] is Year { rent: 3_000, true_up: 500, paid: 3_000, credit: 0, due: 0, .. }
  expect years[1] is Year { rent: 2_500, true_up: 0, paid: 2_000, credit: 0, due: 500, .. }
}

test "a credit is set against a debt within a final year, and nowhere else" {
  var airport = records(2, 6)
  for at in [0, 3] {
    airport.kiosks[0].accounts[at].paid = 1_300
    airport.kiosks[0].accounts[at + 1].paid = 900
  }

  expect years_of(airport) is [Year { credit: 200, due: 0, .. }, Year { credit: 300, due: 100, .. }]
  expect airport.settle()[0] is Statement { total_credit: 500, total_due: 100, .. }
}

test "a run carries on across a year end, and relief and a month's own minimum reach the year" {
  var airport = records(2, 6)
  for number in [4, 5] { airport.gates[0].passengers[month(number)] = 50 }
  airport.kiosks[0].accounts[4].minimum = 1_200
  airport.kiosks[0].lease.last_month = month(6)
  expect years_of(airport)[1] is Year { full_minimum: 2_200, minimum: 1_700, relief: 500, .. }
}

// The same kiosk with `backdate`. Its traffic is low from March through June, and it takes four
// such months to start relief.
fn closed_over_year_end(first: Int, last: Int) -> Airport {
  var airport = records(first, last)
  for number in 3..=6 { airport.gates[0].passengers[month(number)] = 50 }
  airport.kiosks[0].lease.relief.months_to_start = 4
  airport.kiosks[0].lease.relief.backdate = true
  airport
}

fn months_with_relief(airport: Airport) -> List<Int> {
  airport.settle()[0].lines.filter(line => line.in_relief).map(line => line.month.month)
}

test "a run that's completed after a year end leaves the final year as it was" {
  before = closed_over_year_end(2, 4).settle()[0]
  after = closed_over_year_end(2, 6).settle()[0]
  expect before.years is some([Year { status: :final, relief: 0, .. }])
  expect after.years?.get(0) == before.years?.get(0) and after.lines[..3] == before.lines
  expect months_with_relief(closed_over_year_end(2, 6)) == [5, 6]
}

test "a partial year isn't backdated into either, so its lines are those of the final year" {
  first = each(3, 4, 5)
  expect closed_over_year_end(first, 6).settle()[0].lines
    == closed_over_year_end(2, 6).settle()[0].lines[first - 2..]
}

test "accounts can't begin inside a run that they complete, except at the start of a year" {
  expect closed_over_year_end(6, 6).settle() fails :bad_accounts(
    "Coffee",
    :backdated_without_account(named),
  ) and named == month(5)

  // The run isn't complete until June has an account, and from July on it's in the past.
  var airport = closed_over_year_end(4, 5)
  airport.kiosks[0].lease.year_ends = none
  expect months_with_relief(airport).is_empty()
  expect months_with_relief(closed_over_year_end(7, 7)) == [7]
}

test "a run that no year end splits is backdated in full" {
  var airport = closed_over_year_end(2, 6)
  airport.kiosks[0].lease.year_ends = each(none, 2, 6, 12)
  expect months_with_relief(airport) == [3, 4, 5, 6]
}

test "a lease with no year end has no years, and one with no accounts has an empty list" {
  expect years_of(records(2, 1)).is_empty()

  var airport = records(2, each(1, 6))
  airport.kiosks[0].lease.year_ends = none
  expect airport.settle()[0].years is none
}

test "a year end needs a first month, with or without accounts" {
  var airport = records(2, each(1, 6))
  airport.kiosks[0].lease.first_month = none
  expect airport.settle() fails :bad_accounts("Coffee", :years_without_first_month)
}

test "a refund comes off its own year's payments, and can be as much as all of them" {
  var airport = records(2, 16)
  airport.kiosks[0].accounts[0].paid = 1_300
  plain = airport.settle()[0]
  (refunded, credit, due): (Money, Money, Money) =
    each((100, 200, 0), (300, 0, 0), (3_300, 0, 3_000))
  airport.kiosks[0].accounts[2].refunded = refunded

  years = years_of(airport)
  expect years[0].refunded == refunded and years[0].paid == 3_300 - refunded
  expect years[0].credit == credit and years[0].due == due
  expect years[1] == plain.years?.get(1) and airport.settle()[0].lines == plain.lines
}

test "a refund of more than its year's payments is refused" {
  var airport = records(2, 16)
  airport.kiosks[0].accounts[2].refunded = 3_000.01
  expect airport.settle() fails :bad_accounts("Coffee", :refund_too_large(_, 3_000.01, 3_000))
}

test "a refund is only accepted on the last account of a final year" {
  // These make a partial year, a final one and an open one.
  var airport = records(3, 18)
  has_years = each(true, false)
  if not has_years { airport.kiosks[0].lease.year_ends = none }

  number = each(3..=18)
  airport.kiosks[0].accounts[number - 3].refunded = 0.01
  if has_years and number == 16 {
    expect airport.settle()[0].total_due == 0.01
  } else {
    expect airport.settle() fails :bad_accounts("Coffee", :misplaced_refund(named))
      and named == month(number)
  }
}

const most: Money = 92_233_720_368_547_758.07

test "a year's sums are accepted up to the last cent that fits" {
  var airport = records(2, each(3, 4))
  for edit account in airport.kiosks[0].accounts {
    account = Account { month: account.month, sales: 0, paid: 0, minimum: 0 }
  }

  field = each("sales", "paid", "minimum")
  extra: Money = each(0, 0.01)
  for at, amount in [most, extra] {
    edit account = airport.kiosks[0].accounts[at]
    match field {
      "sales" => account.sales = amount
      "paid" => account.paid = amount
      else => account.minimum = amount
    }
  }

  if extra == 0 {
    year = years_of(airport)[0]
    expect year.sales + year.paid + year.minimum == most
  } else {
    expect airport.settle() fails :total_too_large("Coffee")
  }
}

test "a year is refused if only its months' rents add up to too much" {
  var airport = records(2, 4)
  airport.kiosks[0].lease.minimum = 0
  airport.kiosks[0].accounts[0].minimum = most
  expect airport.settle() fails :total_too_large("Coffee")
}

test "it's the years' credits that have to fit in the total, and not the months'" {
  var airport = records(4, 6)
  edit tenant = airport.kiosks[0]
  tenant.accounts = [
    Account { month: month(4), sales: 0, paid: most, minimum: 0 },
    Account { month: month(5), sales: 0, paid: 1_000, minimum: 0 },
    Account { month: month(6), sales: 0, paid: 0 },
  ]
  expect airport.settle() fails :total_too_large("Coffee")

  airport.kiosks[0].lease.last_month = month(6)
  expect airport.settle()[0].total_credit == most
}
