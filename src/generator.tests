// Generates small airports that the library accepts, and tests that they often have the hard cases.
import random { Rng }
import time { YearMonth }
import ./airport { Airport }
import ./kiosk { Account, CalendarMonth, Kiosk, Lease }
import ./lease_year
import ./model { model_missing_month, model_months, model_relief, model_years, months }
import ./relief
import ./traffic { Detour, Gate, Route, Routes }
import ./units { Amount, LeasePercent, Percentage }

const places: List<Text> = ["hall", "east", "west", "bridge"]

fn any_walk(edit rng: Rng) -> List<Text> {
  List.filled_by(1 + rng.below(4), _ => places[rng.below(places.size)])
}

// Shares come in quarters, so that the model can follow a quarter of a passenger at a time.
fn any_routes(edit rng: Rng) -> Routes {
  quarters = rng.below(5)
  [quarters, 4 - quarters].map(count => Route {
    share: Percentage(25 * count),
    via: any_walk(edit rng),
  })
}

fn any_gate(edit rng: Rng, name: Str) -> Gate {
  first = rng.below(months.size - 6)
  through = if rng.below(4) == 0 { none } else { some(months[first + rng.below(6)]) }
  detour = Detour { from: months[first], through, routes: any_routes(edit rng) }

  // Counts are small, for ties with the threshold, and tend to stay put, for long runs.
  var passengers = Map<YearMonth, units.Passengers>(), count = rng.below(9)
  for month in months {
    if rng.below(3) == 0 { count = rng.below(9) }
    passengers[month] = count
  }

  Gate { name, routes: any_routes(edit rng), detours: [detour], passengers }
}

fn any_rate(edit rng: Rng) -> LeasePercent {
  rate = Percentage.units(rng.below(2_000))
  if rate < 1 { 0 } else { rate }
}

fn any_account(edit rng: Rng, month: YearMonth) -> Account {
  Account {
    month,
    sales: Amount.units(rng.below(6_000)),
    paid: Amount.units(rng.below(1_200)),
    minimum: if rng.below(6) == 0 { some(Amount.units(rng.below(1_000))) } else { none },
    percent_of_sales: if rng.below(6) == 0 { some(any_rate(edit rng)) } else { none },
  }
}

// A year seldom ends inside a backdated run by chance, so if the kiosk has one, half end there.
fn any_year_end(edit rng: Rng, gates: [Gate], tenant: Kiosk) -> CalendarMonth {
  backdated =
    model_relief(gates, tenant).filter(each => each.backdated_by is some(by) and each.month < by)
  if backdated.is_empty() or rng.below(2) == 0 { return 1 + rng.below(12) }
  backdated[rng.below(backdated.size)].month.month
}

fn any_kiosk(edit rng: Rng, name: Str, gates: [Gate]) -> Kiosk {
  lease_start = if rng.below(2) == 0 { 12 } else { 12 + rng.below(6) }
  has_first_month = rng.below(2) == 0
  has_years = has_first_month and rng.below(4) > 0
  first_account = if has_first_month { lease_start + rng.below(6) } else { lease_start }
  lease = Lease {
    minimum: Amount.units(rng.below(1_000)),
    percent_of_sales: any_rate(edit rng),
    baseline: if rng.below(3) == 0 { :agreed(rng.below(13)) } else { :year_starting(months[0]) },
    relief: relief.Terms {
      threshold: Percentage(25 * rng.below(5)),
      months_to_start: 1 + rng.below(3),
      months_to_stop: 1 + rng.below(3),
      backdate: rng.below(2) == 0,
    },
    first_month: if has_first_month { some(months[lease_start]) } else { none },
    last_month: if rng.below(2) == 0 {
      months[months.size - 1].plus_months(rng.below(2))
    } else {
      none
    },
  }

  accounts = months[first_account..].map(month => any_account(edit rng, month))
  frontage = List.filled_by(1 + rng.below(3), _ => places[rng.below(places.size)])
  var tenant = Kiosk { name, frontage, lease, accounts }
  if has_years {
    tenant.lease.year_ends = any_year_end(edit rng, gates, tenant)
  }

  // Accounts that begin late are refused unless they go back to any month that they backdate.
  if model_missing_month(gates, tenant) is some(first) {
    missing = months[..first_account].filter(month => month >= first)
    tenant.accounts = missing.map(month => any_account(edit rng, month)) + tenant.accounts
  }

  tenant
}

pub fn any_airport(seed: u64) -> Airport {
  var rng = random.new(seed)

  // This gate is always closed. Its route puts every kiosk on the map.
  closed = Gate {
    name: "Z",
    routes: [Route { via: places }],
    passengers: Map.of(months, month => (month, 0)),
  }

  gates = ["A", "B", "C"].map(name => any_gate(edit rng, name)) + [closed]
  kiosks = ["Coffee", "News"].map(name => any_kiosk(edit rng, name, gates))
  Airport { places, gates, kiosks }
}

// Returns the same airport, with a refund of up to all that was paid for some of its final years.
pub fn any_refunded_airport(seed: u64) -> Airport {
  var rng = random.new(seed), records = any_airport(seed)
  for edit tenant in records.kiosks {
    for year in model_years(records.gates, tenant) else [] {
      if year.status == "final" and rng.below(2) == 0 {
        last = tenant.accounts[0].month.months_until(year.through)
        tenant.accounts[last].refunded = Amount.units(rng.below(year.paid + 1))
      }
    }
  }

  records
}

test "the generated airports often start relief and stop it again" {
  var stops = 0
  for seed in 0..50 {
    for statement in any_airport(u64(seed)).settle() {
      lines = statement.lines
      for at in 1..lines.size {
        if lines[at - 1].in_relief and not lines[at].in_relief { stops += 1 }
      }
    }
  }

  expect stops >= 25
}

test "the generated airports often have each kind of year, true-ups and refunds" {
  years = List
    .filled_by(50, seed => any_refunded_airport(u64(seed)).settle())
    .flat_map(statements => statements.flat_map(statement => statement.years else []))
  for status in lease_year.Status.all { expect years.count(year => year.status == status) >= 10 }
  expect years.count(year => year.true_up > 0) >= 10
  expect years.count(year => year.refunded > 0) >= 5
}

fn months_of_relief(records: Airport) -> Int {
  records.kiosks.sum(tenant => model_months(records.gates, tenant).count(row => row.in_relief))
}

test "the generated airports often backdate a month, and often stop at a year end" {
  var backdated = 0, stopped = 0
  for seed in 0..100 {
    var records = any_airport(u64(seed))
    given = months_of_relief(records)
    for edit tenant in records.kiosks { tenant.lease.year_ends = none }
    unstopped = months_of_relief(records)
    for edit tenant in records.kiosks { tenant.lease.relief.backdate = false }
    backdated += given - months_of_relief(records)
    stopped += unstopped - given
  }

  expect backdated >= 25 and stopped >= 3
}
