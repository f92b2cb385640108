// Compares the library with a slow model that follows each passenger, and calls none of its code.
import random { Rng }
import time { YearMonth }
import ./airport { Airport }
import ./kiosk { Account, Kiosk, Lease }
import ./relief
import ./traffic { Detour, Gate, Route, Routes }
import ./units { Amount, Percentage }

const places: List<Text> = ["hall", "east", "west", "bridge"]

// A baseline year, and then the months that are settled.
const months: List<YearMonth> =
  YearMonth { year: 2024, month: 10 }.through(YearMonth { year: 2027, month: 3 })

fn any_walk(edit rng: Rng) -> List<Text> {
  List.filled_by(rng.below(5), _ => places[rng.below(places.size)])
}

// Shares come in quarters, so that the model can follow a quarter of a passenger at a time.
fn any_routes(edit rng: Rng) -> Routes {
  quarters = rng.below(5)
  [quarters, 4 - quarters].map(count => Route {
    share: Percentage(25 * count),
    via: any_walk(edit rng),
  })
}

fn any_gate(edit rng: Rng, name: Str) -> Gate {
  first = rng.below(months.size - 6)
  through = if rng.below(4) == 0 { none } else { some(months[first + rng.below(6)]) }
  detour = Detour { from: months[first], through, routes: any_routes(edit rng) }

  // Counts are small, for ties with the threshold, and tend to stay put, for long runs.
  var passengers = Map<YearMonth, units.Passengers>(), count = rng.below(9)
  for month in months {
    if rng.below(3) == 0 { count = rng.below(9) }
    passengers[month] = count
  }

  Gate { name, routes: any_routes(edit rng), detours: [detour], passengers }
}

fn any_kiosk(edit rng: Rng, name: Str) -> Kiosk {
  lease = Lease {
    minimum: Amount.units(rng.below(1_000)),
    percent_of_sales: Percentage.units(rng.below(2_000)),
    baseline: if rng.below(3) == 0 { :agreed(rng.below(13)) } else { :year_starting(months[0]) },
    relief: relief.Terms {
      threshold: Percentage(25 * rng.below(5)),
      months_to_start: 1 + rng.below(3),
      months_to_stop: 1 + rng.below(3),
    },
  }

  accounts = months[12..].map(month => Account {
    month,
    sales: Amount.units(rng.below(6_000)),
    paid: Amount.units(rng.below(1_200)),
    minimum: if rng.below(6) == 0 { some(Amount.units(rng.below(1_000))) } else { none },
  })

  frontage = List.filled_by(1 + rng.below(3), _ => places[rng.below(places.size)])
  Kiosk { name, frontage, lease, accounts }
}

fn any_airport(seed: u64) -> Airport {
  var rng = random.new(seed)

  // This gate is always closed. Its route puts every kiosk on the map.
  closed = Gate {
    name: "Z",
    routes: [Route { via: places }],
    passengers: Map.of(months, month => (month, 0)),
  }

  gates = ["A", "B", "C"].map(name => any_gate(edit rng, name)) + [closed]
  Airport { places, gates, kiosks: ["Coffee", "News"].map(name => any_kiosk(edit rng, name)) }
}

fn nearest(numerator: Int, denominator: Int) -> Int {
  (2 * numerator + denominator) / (2 * denominator)
}

fn model_traffic(gates: [Gate], frontage: [Text], month: YearMonth) -> Int {
  var seen = Set<Int>(), walker = 0
  for gate in gates {
    detour =
      gate.detours.first_where(each => each.from <= month and month <= (each.through else month))
    routes = if detour is some(found) { found.routes } else { gate.routes }
    count = gate.passengers.get(month) else panic("every month has a count")
    for route in routes {
      for _ in 0..count * route.share.units / 2_500 {
        walker += 1
        for place in route.via {
          if frontage.has(place) { seen.add(walker) }
        }
      }
    }
  }

  nearest(seen.size, 4)
}

// The amounts are in cents.
data Outcome { lost: Int, in_relief: Bool, rent: Int, credit: Int, due: Int }

fn model(gates: [Gate], tenant: Kiosk) -> List<Outcome> {
  terms = tenant.lease.relief
  var outcomes = List<Outcome>(), history = "", in_relief = false
  for at, account in tenant.accounts {
    actual = model_traffic(gates, tenant.frontage, account.month)
    baseline = match tenant.lease.baseline {
      :agreed(passengers) => passengers
      :year_starting(_) => model_traffic(gates, tenant.frontage, months[at % 12])
    }

    history.add(if actual * 10_000 < baseline * terms.threshold.units { "L" } else { "." })
    if history.ends_with("L".repeat(terms.months_to_start)) { in_relief = true }
    if history.ends_with(".".repeat(terms.months_to_stop)) { in_relief = false }

    lost = max(baseline - actual, 0)
    var minimum = (account.minimum else tenant.lease.minimum).units
    if in_relief and lost > 0 { minimum = nearest(minimum * (baseline - lost), baseline) }
    rent = max(minimum, nearest(account.sales.units * tenant.lease.percent_of_sales.units, 10_000))
    overpaid = account.paid.units - rent
    outcomes.push(Outcome {
      lost,
      in_relief,
      rent,
      credit: max(overpaid, 0),
      due: max(-overpaid, 0),
    })
  }

  outcomes
}

test "the statements match the model" (seed: u64) {
  records = any_airport(seed)
  statements = records.settle()
  for at, tenant in records.kiosks {
    outcomes = statements[at].lines.map(line => Outcome {
      lost: line.traffic.lost(),
      in_relief: line.in_relief,
      rent: line.settlement.rent.units,
      credit: line.settlement.credit.units,
      due: line.settlement.due.units,
    })

    expect outcomes == model(records.gates, tenant)
  }
}

test "the generated airports often start relief and stop it again" {
  var stops = 0
  for seed in 0..50 {
    for statement in any_airport(u64(seed)).settle() {
      lines = statement.lines
      for at in 1..lines.size {
        if lines[at - 1].in_relief and not lines[at].in_relief { stops += 1 }
      }
    }
  }

  expect stops >= 25
}

test "once the credits and debts are paid, settling again finds nothing more" (seed: u64) {
  var records = any_airport(seed)
  for number, statement in records.settle() {
    for at, line in statement.lines {
      edit account = records.kiosks[number].accounts[at]
      account.paid = account.paid - line.settlement.credit + line.settlement.due
    }
  }

  expect records.settle().all(statement => statement.total_credit == 0 and statement.total_due == 0)
}

test "later months never change a month that's already settled" (seed: u64, kept: u8) {
  var records = any_airport(seed)
  all_lines = records.settle()[0].lines
  records.kiosks[0].accounts.truncate(Int(kept) % all_lines.size)
  lines = records.settle()[0].lines
  expect lines == all_lines[..lines.size]
}
