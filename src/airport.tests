import time { YearMonth }
import ./kiosk { Account, Lease }
import ./relief
import ./traffic { Detour, Route }

const may = YearMonth { year: 2026, month: 5 }
const june = YearMonth { year: 2026, month: 6 }

fn gate_on(pier: Str, in_may: units.Passengers, in_june: units.Passengers) -> Gate {
  passengers = Map.of_pairs([(may, in_may), (june, in_june)])
  Gate { name: "{pier}1", routes: [Route { via: ["hall", pier] }], passengers }
}

fn kiosk_at(place: Str, baseline: units.Passengers) -> Kiosk {
  terms = relief.Terms { threshold: 80, months_to_start: 1, months_to_stop: 1 }
  Kiosk {
    name: place,
    frontage: [place],
    lease: Lease {
      minimum: 1_000,
      percent_of_sales: 10,
      baseline: :agreed(baseline),
      relief: terms,
    },
    accounts: [may, june].map(month => Account { month, sales: 2_000, paid: 1_000 }),
  }
}

// Half of pier A's passengers move to pier B in May, and the rest follow in June.
fn sample() -> Airport {
  Airport {
    places: ["hall", "A", "B", "lounge"],
    gates: [gate_on("A", 50, 0), gate_on("B", 150, 200)],
    kiosks: [kiosk_at("hall", 200), kiosk_at("A", 100), kiosk_at("B", 100)],
  }
}

test "when flights move, only the kiosk that they no longer pass is credited" {
  totals = sample().settle().map(statement => "{statement.kiosk} {statement.total_credit}")
  expect totals == ["hall 0.00", "A 1300.00", "B 0.00"]
}

test "a gate or a kiosk that's listed twice is refused" {
  expect Airport {
    ..sample(),
    gates: sample().gates + [gate_on("A", 1, 1)],
  }.settle() fails :repeated_gate("A1")

  expect Airport {
    ..sample(),
    kiosks: sample().kiosks + [kiosk_at("A", 1)],
  }.settle() fails :repeated_kiosk("A")
}

// Returns the sample with these names for two of its gates, or else for two of its kiosks.
fn sample_named(first: Str, second: Str, are_gates: Bool) -> Airport {
  var airport = sample()
  if are_gates {
    airport.gates[0].name = first
    airport.gates[1].name = second
  } else {
    airport.kiosks[0].name = first
    airport.kiosks[2].name = second
  }

  airport
}

test "a name is a repeat whatever its case and its outer spaces" (name: Text, left: u8, right: u8) {
  first = "{" ".repeat(left % 3)}z{name.upper_ascii()} "
  second = " Z{name.lower_ascii()}{" ".repeat(right % 3)}"
  expect sample_named(first, second, are_gates: true).settle() fails :repeated_gate(named)
    and named == second
  expect sample_named(first, second, are_gates: false).settle() fails :repeated_kiosk(named)
    and named == second
}

test "names that differ in any other way are accepted, and kept as they were written" {
  other = each(" CafÉ 1 ", "Café  1", "Café1", "Café 1\t", "\u{a0}Café 1")
  statements = sample_named(" Café 1 ", other, are_gates: false).settle()
  expect statements[0].kiosk == " Café 1 " and statements[2].kiosk == other
  expect sample_named(" Café 1 ", other, are_gates: true).settle() == sample().settle()
}

test "a misspelled place is refused" {
  var airport = sample()
  airport.kiosks[0].frontage.push("Hall")
  expect airport.settle() fails :unknown_frontage("hall", "Hall")
  airport.gates[1].detours = [Detour { from: june, routes: [Route { via: ["hal"] }] }]
  expect airport.settle() fails :unknown_on_route("B1", "hal")
  airport.gates[0].routes = [Route { via: ["a"] }]
  expect airport.settle() fails :unknown_on_route("A1", "a")
}

test "a misspelled place is refused on any route, whatever its share or its dates" {
  share = units.Percentage(each(0, 40, 100))
  var routes = [Route { share, via: ["hall", "b"] }, Route { share: 100 - share, via: ["B"] }]
  if each(false, true) { routes.reverse() }

  var usual = sample(), detoured = sample()
  usual.gates[1].routes = copy routes
  expect usual.settle() fails :unknown_on_route("B1", "b")

  from = YearMonth { year: each(2020, 2026, 2090), month: 6 }
  detoured.gates[1].detours = [
    Detour { from: may, through: may, routes: [Route { via: ["B"] }] },
    Detour { from, through: from, routes: copy routes },
  ]
  expect detoured.settle() fails :unknown_on_route("B1", "b")
}

fn traffic_of(statement: Statement) -> List<Int> {
  statement.lines.map(line => line.traffic.actual)
}

test "a kiosk is accepted if only part of its frontage is walked" {
  var tenant = kiosk_at("lounge", 100)
  tenant.frontage.insert(each(0, 1), "A")
  expect traffic_of(Airport { ..sample(), kiosks: [tenant] }.settle()[0]) == [50, 0]
}

test "a kiosk is accepted if only a detour passes it" {
  var airport = Airport { ..sample(), kiosks: [kiosk_at("lounge", 100)] }
  routes = [Route { share: 70, via: ["B"] }, Route { share: 30, via: ["lounge", "B"] }]
  airport.gates[1].detours = [Detour { from: june, routes: copy routes }]
  expect traffic_of(airport.settle()[0]) == [0, 60]
}

test "a kiosk that no route passes is refused" {
  expect Airport { ..sample(), kiosks: [kiosk_at("lounge", 100)] }.settle() fails :on_no_route(
    "lounge"
  )
  expect Airport { ..sample(), gates: [] }.settle() fails :on_no_route("hall")
}

test "a route with no places is refused, whatever its share or its dates" {
  share = units.Percentage(each(0, 40, 100))
  var routes = [Route { share, via: [] }, Route { share: 100 - share, via: ["B"] }]
  if each(false, true) { routes.reverse() }

  var usual = sample(), detoured = sample()
  usual.gates[1].routes = copy routes
  expect usual.settle() fails :empty_route("B1")

  from = YearMonth { year: each(2020, 2026, 2090), month: 6 }
  detoured.gates[1].detours = [Detour { from, through: from, routes: copy routes }]
  expect detoured.settle() fails :empty_route("B1")
}

test "a route only puts a kiosk on the map if it has a share" {
  share: units.Percent = each(0, 0.01)
  routes = [Route { share, via: ["lounge", "B"] }, Route { share: 100 - share, via: ["B"] }]
  var airport = Airport { ..sample(), kiosks: [kiosk_at("lounge", 100)] }
  if each(false, true) {
    airport.gates[1].routes = copy routes
  } else {
    airport.gates[1].detours = [Detour { from: may, routes: copy routes }]
  }

  if share > 0 {
    expect traffic_of(airport.settle()[0]) == [0, 0]
  } else {
    expect airport.settle() fails :on_no_route("lounge")
  }
}

// Only `detour` passes the lounge. Its baseline year is 2024, its lease begins in March 2026, and
// its accounts are for May and June.
fn lounge_reached_by(detour: Detour) -> Airport {
  start = YearMonth { year: 2024, month: 1 }
  var airport = Airport { ..sample(), kiosks: [kiosk_at("lounge", 100)] }
  airport.kiosks[0].lease.baseline = :year_starting(start)
  airport.kiosks[0].lease.first_month = YearMonth { year: 2026, month: 3 }
  for edit gate in airport.gates {
    gate.passengers = Map.of(start.through(june), month => (month, 9))
  }

  airport.gates[1].detours = [detour]
  airport
}

test "a detour only counts if it covers a month of the baseline year or of the lease" {
  // This has a letter for each month from December 2023, which is a Y if the month counts.
  counted = ".YYYYYYYYYYYY..............YYYY."
  months = YearMonth { year: 2023, month: 12 }.through(YearMonth { year: 2026, month: 7 })
  first = each(0..months.size)
  end = each(first + 1..=months.size)
  through = if end == months.size { none } else { some(months[end - 1]) }
  routes = [Route { via: ["lounge"] }]
  airport = lounge_reached_by(Detour { from: months[first], through, routes: copy routes })
  if counted[first..end].has('Y') {
    expect airport.settle()[0].lines.size == 2
  } else {
    expect airport.settle() fails :on_no_route("lounge")
  }
}

test "with no accounts, a detour only counts in the baseline year" {
  from = YearMonth { year: each(2024, 2025), month: 12 }
  var airport = lounge_reached_by(Detour { from, routes: [Route { via: ["lounge"] }] })
  airport.kiosks[0].accounts.clear()
  if from.year == 2024 {
    expect airport.settle()[0].lines.is_empty()
  } else {
    expect airport.settle() fails :on_no_route("lounge")
  }
}

test "months that are out of order aren't reported as a missing route" {
  var airport = lounge_reached_by(Detour { from: june, routes: [Route { via: ["lounge"] }] })
  airport.kiosks[0].accounts.reverse()
  expect airport.settle() fails :bad_accounts("lounge", :not_consecutive(_, _))

  airport.kiosks[0].accounts.reverse()
  airport.kiosks[0].lease.first_month = YearMonth { year: 2027, month: 3 }
  expect airport.settle() fails :bad_accounts("lounge", :first_month_too_late(_, _))
}

test "a year end with no first month isn't reported as a missing route" {
  april = YearMonth { year: 2026, month: 4 }
  detour = Detour { from: april, through: april, routes: [Route { via: ["lounge"] }] }
  var airport = lounge_reached_by(detour)
  airport.kiosks[0].lease.year_ends = 12
  expect airport.settle() succeeds

  airport.kiosks[0].lease.first_month = none
  expect airport.settle() fails :bad_accounts("lounge", :years_without_first_month)
}

test "a problem with a kiosk's months names the kiosk" {
  var airport = sample()
  airport.kiosks[1].accounts.reverse()
  expect airport.settle() fails :bad_accounts("A", :not_consecutive(_, _))
  airport.gates[1].passengers.clear()
  expect airport.settle() fails :bad_traffic("hall", :no_count("B1", _))
}

test "a total that doesn't fit is refused" {
  var airport = sample()
  for edit account in airport.kiosks[0].accounts { account.paid = 90_000_000_000_000_000 }
  expect airport.settle() fails :total_too_large("hall")
}

test "credits or debts are accepted up to the last cent that fits" {
  half: Money = 46_116_860_184_273_879.03
  is_credit = each(true, false)
  var airport = sample()
  airport.kiosks[0].accounts = [(may, half), (june, half + 0.01)].map(((month, amount)) => Account {
    month,
    sales: 0,
    paid: if is_credit { amount } else { 0 },
    minimum: some(if is_credit { 0 } else { amount }),
  })

  statement = airport.settle()[0]
  expect (if is_credit { statement.total_credit } else { statement.total_due }).units
    == Int.max_value()

  edit first = airport.kiosks[0].accounts[0]
  if is_credit { first.paid = half + 0.01 } else { first.minimum = half + 0.01 }
  expect airport.settle() fails :total_too_large("hall")
}

test "an airport with no kiosks, or a kiosk with no accounts, is accepted" {
  expect Airport { places: [], gates: [], kiosks: [] }.settle().is_empty()
  expect Airport { ..sample(), kiosks: [Kiosk { ..kiosk_at("A", 100), accounts: [] }] }.settle()
    == [Statement { kiosk: "A", lines: [], total_credit: 0, total_due: 0 }]
}

test "a total has to be met exactly, in just the months that have one" {
  var airport = Airport { ..sample(), total_passengers: Map.of_pairs([(june, 200)]) }
  expect airport.settle() == sample().settle()

  wrong = each(0, 199, 201)
  airport.total_passengers[june] = wrong
  expect airport.settle() fails :bad_total(:wrong_total(month, 200, published))
    and month == june
    and published == wrong
}

test "the earliest month that's wrong is named, in whatever order the totals are listed" {
  april = YearMonth { year: 2026, month: 4 }
  july = YearMonth { year: 2026, month: 7 }
  var totals: List<(YearMonth, Passengers)> = [(may, 200), (june, 7), (july, 7)]
  if each(false, true) { totals.reverse() }

  var airport = Airport { ..sample(), total_passengers: Map.of_pairs(totals) }
  expect airport.settle() fails :bad_total(:wrong_total(month, _, _)) and month == june

  // Nobody settles April, and A1 alone makes up its total, but B1 still needs a count.
  airport.gates[0].passengers[april] = 7
  airport.total_passengers[april] = 7
  expect airport.settle() fails :bad_total(:no_count("B1", month)) and month == april
}

test "counts that add up to more than an Int holds don't wrap around to the total" {
  most = Int.max_value()
  airport = Airport {
    ..sample(),
    gates: [gate_on("A", most, 0), gate_on("B", most, 0), gate_on("lounge", 2, 0)],
    total_passengers: Map.of_pairs([(may, 0)]),
  }

  expect airport.settle() fails :bad_total(:wrong_total(_, counted, 0))
    and counted == 2 * i128(most) + 2
}

// Returns the message that refuses the records.
fn refusal_of(airport: Airport) -> Text {
  _ = airport.settle() catch e { return "{e}" }
  "accepted"
}

// Each step adds a problem that's named in place of all those before it.
test "of the airport's problems, the first in the order of the checks is named" {
  var airport = sample()
  airport.kiosks[0].accounts.reverse()
  expect refusal_of(airport).starts_with("kiosk hall: its accounts must be for consecutive months")
  airport.kiosks[2].frontage.push("b")
  expect refusal_of(airport) == `kiosk B: "b" isn't one of the places`
  airport.kiosks[1].frontage = ["lounge"]
  expect refusal_of(airport).starts_with("kiosk A: no route passes it")
  airport.kiosks[1].lease.last_month = may
  expect refusal_of(airport).starts_with("kiosk A: its last_month, 2026-05, is before")
  airport.kiosks[1].frontage.push("a")
  expect refusal_of(airport) == `kiosk A: "a" isn't one of the places`
  airport.gates[1].routes = [Route { via: ["b"] }]
  expect refusal_of(airport) == `gate B1: "b" isn't one of the places`
  airport.gates[0].routes = [Route { via: [] }]
  expect refusal_of(airport) == "gate A1: a route has no places"
  airport.gates[0].detours = [Detour { from: june, routes: [Route { via: ["a"] }] }]
  expect refusal_of(airport) == `gate A1: "a" isn't one of the places`
  airport.total_passengers[june] = 7
  expect refusal_of(airport).starts_with("the gates' counts for 2026-06 add up to 200")
  airport.kiosks[2].name = "A"
  expect refusal_of(airport) == "kiosk A is listed twice"
  airport.gates[1].name = "A1"
  expect refusal_of(airport) == "gate A1 is listed twice"
}

// The steps work in the same way. The second kiosk's problem waits for all of the first one's.
test "of a kiosk's problems, the first in the order of the checks is named" {
  april = YearMonth { year: 2026, month: 4 }
  var airport = Airport { ..sample(), kiosks: [kiosk_at("A", 100), kiosk_at("B", 100)] }
  airport.kiosks[1].accounts.reverse()
  expect airport.settle() fails :bad_accounts("B", :not_consecutive(_, _))
  for edit account in airport.kiosks[0].accounts { account.paid = 90_000_000_000_000_000 }
  expect airport.settle() fails :total_too_large("A")
  airport.kiosks[0].accounts[0].refunded = 1
  expect airport.settle() fails :bad_accounts("A", :misplaced_refund(_))

  for edit gate in airport.gates { gate.passengers[april] = 0 }
  airport.kiosks[0].lease.first_month = april
  airport.kiosks[0].lease.relief.months_to_start = 2
  airport.kiosks[0].lease.relief.backdate = true
  expect airport.settle() fails :bad_accounts("A", :backdated_without_account(_))
  _ = airport.gates[1].passengers.swap_remove(june)
  expect airport.settle() fails :bad_traffic("A", :no_count("B1", _))
  airport.kiosks[0].lease.baseline = :year_starting(april)
  expect airport.settle() fails :bad_accounts("A", :baseline_too_late(_, _))

  airport.kiosks[0].lease.last_month = april
  expect airport.settle() fails :bad_accounts("A", :after_last_month(_, _))
  airport.kiosks[0].lease.first_month = YearMonth { year: 2026, month: 7 }
  expect airport.settle() fails :bad_accounts("A", :first_month_too_late(_, _))
  airport.kiosks[0].accounts.reverse()
  expect airport.settle() fails :bad_accounts("A", :not_consecutive(_, _))
  airport.kiosks[0].lease.first_month = none
  airport.kiosks[0].lease.year_ends = 12
  expect airport.settle() fails :bad_accounts("A", :years_without_first_month)
}
