// A slow model of the library, which follows each passenger. It shares the records' types, and
// calls none of the library's code. properties.tests compares the two.
import time { YearMonth }
import ./kiosk { Kiosk, Lease }
import ./traffic { Gate }

// The months that the model knows: a baseline year, and then those that are settled.
pub const months: List<YearMonth> =
  YearMonth { year: 2024, month: 10 }.through(YearMonth { year: 2027, month: 3 })

fn nearest(numerator: Int, denominator: Int) -> Int {
  (2 * numerator + denominator) / (2 * denominator)
}

fn model_traffic(gates: [Gate], frontage: [Text], month: YearMonth) -> Int {
  var seen = Set<Int>(), walker = 0
  for gate in gates {
    detour =
      gate.detours.first_where(each => each.from <= month and month <= (each.through else month))
    routes = if detour is some(found) { found.routes } else { gate.routes }
    count = gate.passengers.get(month) else panic("every month has a count")
    for route in routes {
      for _ in 0..count * route.share.units / 2_500 {
        walker += 1
        for place in route.via {
          if frontage.has(place) { seen.add(walker) }
        }
      }
    }
  }

  nearest(seen.size, 4)
}

// The amounts are in cents.
pub data Outcome {
  month: YearMonth,
  traffic: Int,
  baseline: Int,
  lost: Int,
  is_low: Bool,
  in_relief: Bool,
  sales: Int,
  full_minimum: Int,
  minimum: Int,
  percentage_rent: Int,
  rent: Int,
  relief: Int,
  paid: Int,
  credit: Int,
  due: Int,
}

pub data Measured {
  month: YearMonth,
  actual: Int,
  baseline: Int,
  is_low: Bool,
  in_relief: Bool,
  backdated_by: YearMonth? = none,  // the month that completed its run
}

// Numbers the lease years by the calendar year that they end in. A lease with none is all one.
fn model_year_of(lease: Lease, month: YearMonth) -> Int {
  year_ends = lease.year_ends else return 0
  if month.month <= year_ends { month.year } else { month.year + 1 }
}

pub fn model_relief(gates: [Gate], tenant: Kiosk) -> List<Measured> {
  terms = tenant.lease.relief
  var measured = List<Measured>(), history = "", in_relief = false
  for at, month in months {
    if month < (tenant.lease.first_month else tenant.accounts[0].month) { continue }

    actual = model_traffic(gates, tenant.frontage, month)
    baseline = match tenant.lease.baseline {
      :agreed(passengers) => passengers
      :year_starting(_) => model_traffic(gates, tenant.frontage, months[at % 12])
    }

    is_low = actual * 10_000 < baseline * terms.threshold.units
    history.add(if baseline == 0 { "0" } else if is_low { "L" } else { "." })
    starts = not in_relief and history.ends_with("L".repeat(terms.months_to_start))
    if starts { in_relief = true }
    if history.ends_with(".".repeat(terms.months_to_stop)) { in_relief = false }
    measured.push(Measured { month, actual, baseline, is_low, in_relief })

    if starts and terms.backdate {
      for edit earlier in measured[measured.size - terms.months_to_start..] {
        if model_year_of(tenant.lease, earlier.month) == model_year_of(tenant.lease, month) {
          earlier.in_relief = true
          earlier.backdated_by = month
        }
      }
    }
  }

  measured
}

// Returns the earliest month that has no account, and is backdated by a month that has one.
pub fn model_missing_month(gates: [Gate], tenant: Kiosk) -> YearMonth? {
  accounted = tenant.accounts.map(account => account.month)
  model_relief(gates, tenant)
    .first_where(
      each => not accounted.has(each.month) and each.backdated_by is some(by) and accounted.has(by)
    )?.month
}

pub fn model_months(gates: [Gate], tenant: Kiosk) -> List<Outcome> {
  var outcomes = List<Outcome>()
  for measured in model_relief(gates, tenant) {
    Measured { month, actual, baseline, is_low, in_relief, .. } = measured
    account = tenant.accounts.first_where(each => each.month == month) else continue
    lost = max(baseline - actual, 0)
    full_minimum = (account.minimum else tenant.lease.minimum).units
    var minimum = full_minimum
    if in_relief and lost > 0 { minimum = nearest(minimum * (baseline - lost), baseline) }
    rate = account.percent_of_sales else tenant.lease.percent_of_sales
    percentage_rent = nearest(account.sales.units * rate.units, 10_000)
    rent = max(minimum, percentage_rent)
    overpaid = account.paid.units - rent
    outcomes.push(Outcome {
      month: account.month,
      traffic: actual,
      baseline,
      lost,
      is_low,
      in_relief,
      sales: account.sales.units,
      full_minimum,
      minimum,
      percentage_rent,
      rent,
      relief: max(full_minimum - rent, 0),
      paid: account.paid.units,
      credit: max(overpaid, 0),
      due: max(-overpaid, 0),
    })
  }

  outcomes
}

pub data YearOutcome {
  from: YearMonth,
  through: YearMonth,
  status: Text,
  sales: Int,
  full_minimum: Int,
  minimum: Int,
  percentage_rent: Int,
  rent: Int,
  relief: Int,
  true_up: Int,
  refunded: Int,
  paid: Int,
  credit: Int,
  due: Int,
}

// Walks through the lease a month at a time, until well after the accounts, and lists each year's
// months.
fn model_calendar(lease: Lease) -> List<List<YearMonth>> {
  first = lease.first_month else panic("a lease with years has a first month")
  var years = List<List<YearMonth>>(), current = List<YearMonth>()
  for month in first.through(lease.last_month else YearMonth { year: 2030, month: 1 }) {
    current.push(month)
    if lease.year_ends == month.month or lease.last_month == month {
      years.push(replace(edit current, []))
    }
  }

  years
}

pub fn model_years(gates: [Gate], tenant: Kiosk) -> List<YearOutcome>? {
  if tenant.lease.year_ends is none { return none }

  outcomes = model_months(gates, tenant)
  var years = List<YearOutcome>()
  for calendar in model_calendar(tenant.lease) {
    rows = outcomes.filter(row => calendar.has(row.month))
    if rows.is_empty() { continue }

    var year = YearOutcome {
      from: rows[0].month,
      through: rows[rows.size - 1].month,
      status: if rows.any(row => row.month == calendar[0]) { "open" } else { "partial" },
      sales: rows.sum(row => row.sales),
      full_minimum: rows.sum(row => row.full_minimum),
      minimum: rows.sum(row => row.minimum),
      percentage_rent: rows.sum(row => row.percentage_rent),
      rent: rows.sum(row => row.rent),
      relief: rows.sum(row => row.relief),
      true_up: 0,
      refunded: 0,
      paid: rows.sum(row => row.paid),
      credit: rows.sum(row => row.credit),
      due: rows.sum(row => row.due),
    }

    if rows.size == calendar.size {
      year.status = "final"
      year.rent = max(year.minimum, year.percentage_rent)
      year.true_up = rows.sum(row => row.rent) - year.rent
      year.relief = max(year.full_minimum - year.rent, 0)
      year.refunded =
        tenant.accounts.filter(each => calendar.has(each.month)).sum(each => each.refunded.units)
      year.paid -= year.refunded
      year.credit = max(year.paid - year.rent, 0)
      year.due = max(year.rent - year.paid, 0)
    }

    years.push(year)
  }

  years
}

// Returns the total credit and the total due.
fn model_totals(gates: [Gate], tenant: Kiosk) -> (Int, Int) {
  if model_years(gates, tenant) is some(years) {
    return (years.sum(year => year.credit), years.sum(year => year.due))
  }

  outcomes = model_months(gates, tenant)
  (outcomes.sum(row => row.credit), outcomes.sum(row => row.due))
}

// The generated amounts are too small to need commas.
fn money(cents: Int) -> Text { "{cents / 100}.{(cents % 100).zero_pad(2)}" }

fn yes_or_no(flag: Bool) -> Str {
  if flag { "yes" } else { "no" }
}

// A kiosk's table, with one space between its columns.
pub fn model_table(gates: [Gate], tenant: Kiosk) -> Text {
  outcomes = model_months(gates, tenant)
  years = model_years(gates, tenant) else []
  var text = "{tenant.name}\n"
  text.add("month traffic baseline lost low relief minimum of sales rent paid credit due\n")
  for row in outcomes {
    amounts = [row.minimum, row.percentage_rent, row.rent, row.paid, row.credit, row.due]
    text.add("{row.month} {row.traffic} {row.baseline} {row.lost} ")
    text.add("{yes_or_no(row.is_low)} {yes_or_no(row.in_relief)} {amounts.map(money).join(" ")}\n")
    if years.first_where(year => year.through == row.month) is some(year) {
      if year.refunded > 0 { text.add("refund -{money(year.refunded)}\n") }
      sums = [year.minimum, year.percentage_rent, year.rent, year.paid, year.credit, year.due]
      text.add("{year.status} {sums.map(money).join(" ")}\n")
    }
  }

  (credit, due) = model_totals(gates, tenant)
  text + "total {money(credit)} {money(due)}\n"
}

fn model_years_json(gates: [Gate], tenant: Kiosk) -> Text {
  years = model_years(gates, tenant) else return ""
  rows = years.map(year => """
    \{"from":"{year.from}","through":"{year.through}","status":"{year.status}",
    "sales":{money(year.sales)},"full_minimum":{money(year.full_minimum)},
    "minimum":{money(year.minimum)},"percentage_rent":{money(year.percentage_rent)},
    "rent":{money(year.rent)},"relief":{money(year.relief)},"true_up":{money(year.true_up)},
    "refunded":{money(year.refunded)},"paid":{money(year.paid)},"credit":{money(year.credit)},
    "due":{money(year.due)}}
    """)

  "\"years\":[{rows.join(",")}],"
}

pub fn model_json(gates: [Gate], tenant: Kiosk) -> Text {
  outcomes = model_months(gates, tenant)
  rows = outcomes.map(row => """
    \{"month":"{row.month}","traffic":{row.traffic},"baseline":{row.baseline},"lost":{row.lost},
    "is_low":{row.is_low},"in_relief":{row.in_relief},"sales":{money(row.sales)},
    "full_minimum":{money(row.full_minimum)},"minimum":{money(row.minimum)},
    "percentage_rent":{money(row.percentage_rent)},"rent":{money(row.rent)},
    "relief":{money(row.relief)},"paid":{money(row.paid)},"credit":{money(row.credit)},
    "due":{money(row.due)}}
    """)

  (credit, due) = model_totals(gates, tenant)
  """
    \{"kiosk":"{tenant.name}","months":[{rows.join(",")}],{model_years_json(gates, tenant)}
    "total_credit":{money(credit)},"total_due":{money(due)}}
    """
}
