// Compares the library with a slow model that follows each passenger, and calls none of its code.
import json
import random { Rng }
import time { YearMonth }
import ./airport { Airport }
import ./kiosk { Account, CalendarMonth, Kiosk, Lease, Line }
import ./lease_year { Year }
import ./relief
import ./report
import ./traffic { Detour, Gate, Route, Routes }
import ./units { Amount, LeasePercent, Percentage }

const places: List<Text> = ["hall", "east", "west", "bridge"]

// A baseline year, and then the months that are settled.
const months: List<YearMonth> =
  YearMonth { year: 2024, month: 10 }.through(YearMonth { year: 2027, month: 3 })

fn any_walk(edit rng: Rng) -> List<Text> {
  List.filled_by(1 + rng.below(4), _ => places[rng.below(places.size)])
}

// Shares come in quarters, so that the model can follow a quarter of a passenger at a time.
fn any_routes(edit rng: Rng) -> Routes {
  quarters = rng.below(5)
  [quarters, 4 - quarters].map(count => Route {
    share: Percentage(25 * count),
    via: any_walk(edit rng),
  })
}

fn any_gate(edit rng: Rng, name: Str) -> Gate {
  first = rng.below(months.size - 6)
  through = if rng.below(4) == 0 { none } else { some(months[first + rng.below(6)]) }
  detour = Detour { from: months[first], through, routes: any_routes(edit rng) }

  // Counts are small, for ties with the threshold, and tend to stay put, for long runs.
  var passengers = Map<YearMonth, units.Passengers>(), count = rng.below(9)
  for month in months {
    if rng.below(3) == 0 { count = rng.below(9) }
    passengers[month] = count
  }

  Gate { name, routes: any_routes(edit rng), detours: [detour], passengers }
}

fn any_rate(edit rng: Rng) -> LeasePercent {
  rate = Percentage.units(rng.below(2_000))
  if rate < 1 { 0 } else { rate }
}

fn any_account(edit rng: Rng, month: YearMonth) -> Account {
  Account {
    month,
    sales: Amount.units(rng.below(6_000)),
    paid: Amount.units(rng.below(1_200)),
    minimum: if rng.below(6) == 0 { some(Amount.units(rng.below(1_000))) } else { none },
    percent_of_sales: if rng.below(6) == 0 { some(any_rate(edit rng)) } else { none },
  }
}

// A year seldom ends inside a backdated run by chance, so if the kiosk has one, half end there.
fn any_year_end(edit rng: Rng, gates: [Gate], tenant: Kiosk) -> CalendarMonth {
  backdated =
    model_relief(gates, tenant).filter(each => each.backdated_by is some(by) and each.month < by)
  if backdated.is_empty() or rng.below(2) == 0 { return 1 + rng.below(12) }
  backdated[rng.below(backdated.size)].month.month
}

fn any_kiosk(edit rng: Rng, name: Str, gates: [Gate]) -> Kiosk {
  lease_start = if rng.below(2) == 0 { 12 } else { 12 + rng.below(6) }
  has_first_month = rng.below(2) == 0
  has_years = has_first_month and rng.below(4) > 0
  first_account = if has_first_month { lease_start + rng.below(6) } else { lease_start }
  lease = Lease {
    minimum: Amount.units(rng.below(1_000)),
    percent_of_sales: any_rate(edit rng),
    baseline: if rng.below(3) == 0 { :agreed(rng.below(13)) } else { :year_starting(months[0]) },
    relief: relief.Terms {
      threshold: Percentage(25 * rng.below(5)),
      months_to_start: 1 + rng.below(3),
      months_to_stop: 1 + rng.below(3),
      backdate: rng.below(2) == 0,
    },
    first_month: if has_first_month { some(months[lease_start]) } else { none },
    last_month: if rng.below(2) == 0 {
      months[months.size - 1].plus_months(rng.below(2))
    } else {
      none
    },
  }

  accounts = months[first_account..].map(month => any_account(edit rng, month))
  frontage = List.filled_by(1 + rng.below(3), _ => places[rng.below(places.size)])
  var tenant = Kiosk { name, frontage, lease, accounts }
  if has_years {
    tenant.lease.year_ends = any_year_end(edit rng, gates, tenant)
  }

  // Accounts that begin late are refused unless they go back to any month that they backdate.
  if model_missing_month(gates, tenant) is some(first) {
    missing = months[..first_account].filter(month => month >= first)
    tenant.accounts = missing.map(month => any_account(edit rng, month)) + tenant.accounts
  }

  tenant
}

fn any_airport(seed: u64) -> Airport {
  var rng = random.new(seed)

  // This gate is always closed. Its route puts every kiosk on the map.
  closed = Gate {
    name: "Z",
    routes: [Route { via: places }],
    passengers: Map.of(months, month => (month, 0)),
  }

  gates = ["A", "B", "C"].map(name => any_gate(edit rng, name)) + [closed]
  kiosks = ["Coffee", "News"].map(name => any_kiosk(edit rng, name, gates))
  Airport { places, gates, kiosks }
}

// Returns the same airport, with a refund of up to all that was paid for some of its final years.
fn any_refunded_airport(seed: u64) -> Airport {
  var rng = random.new(seed), records = any_airport(seed)
  for edit tenant in records.kiosks {
    for year in model_years(records.gates, tenant) else [] {
      if year.status == "final" and rng.below(2) == 0 {
        last = tenant.accounts[0].month.months_until(year.through)
        tenant.accounts[last].refunded = Amount.units(rng.below(year.paid + 1))
      }
    }
  }

  records
}

fn nearest(numerator: Int, denominator: Int) -> Int {
  (2 * numerator + denominator) / (2 * denominator)
}

fn model_traffic(gates: [Gate], frontage: [Text], month: YearMonth) -> Int {
  var seen = Set<Int>(), walker = 0
  for gate in gates {
    detour =
      gate.detours.first_where(each => each.from <= month and month <= (each.through else month))
    routes = if detour is some(found) { found.routes } else { gate.routes }
    count = gate.passengers.get(month) else panic("every month has a count")
    for route in routes {
      for _ in 0..count * route.share.units / 2_500 {
        walker += 1
        for place in route.via {
          if frontage.has(place) { seen.add(walker) }
        }
      }
    }
  }

  nearest(seen.size, 4)
}

// The amounts are in cents.
data Outcome {
  month: YearMonth,
  traffic: Int,
  baseline: Int,
  lost: Int,
  is_low: Bool,
  in_relief: Bool,
  sales: Int,
  full_minimum: Int,
  minimum: Int,
  percentage_rent: Int,
  rent: Int,
  relief: Int,
  paid: Int,
  credit: Int,
  due: Int,
}

data Measured {
  month: YearMonth,
  actual: Int,
  baseline: Int,
  is_low: Bool,
  in_relief: Bool,
  backdated_by: YearMonth? = none,  // the month that completed its run
}

// Numbers the lease years by the calendar year that they end in. A lease with none is all one.
fn model_year_of(lease: Lease, month: YearMonth) -> Int {
  year_ends = lease.year_ends else return 0
  if month.month <= year_ends { month.year } else { month.year + 1 }
}

fn model_relief(gates: [Gate], tenant: Kiosk) -> List<Measured> {
  terms = tenant.lease.relief
  var measured = List<Measured>(), history = "", in_relief = false
  for at, month in months {
    if month < (tenant.lease.first_month else tenant.accounts[0].month) { continue }

    actual = model_traffic(gates, tenant.frontage, month)
    baseline = match tenant.lease.baseline {
      :agreed(passengers) => passengers
      :year_starting(_) => model_traffic(gates, tenant.frontage, months[at % 12])
    }

    is_low = actual * 10_000 < baseline * terms.threshold.units
    history.add(if baseline == 0 { "0" } else if is_low { "L" } else { "." })
    starts = not in_relief and history.ends_with("L".repeat(terms.months_to_start))
    if starts { in_relief = true }
    if history.ends_with(".".repeat(terms.months_to_stop)) { in_relief = false }
    measured.push(Measured { month, actual, baseline, is_low, in_relief })

    if starts and terms.backdate {
      for edit earlier in measured[measured.size - terms.months_to_start..] {
        if model_year_of(tenant.lease, earlier.month) == model_year_of(tenant.lease, month) {
          earlier.in_relief = true
          earlier.backdated_by = month
        }
      }
    }
  }

  measured
}

// Returns the earliest month that has no account, and is backdated by a month that has one.
fn model_missing_month(gates: [Gate], tenant: Kiosk) -> YearMonth? {
  accounted = tenant.accounts.map(account => account.month)
  model_relief(gates, tenant)
    .first_where(
      each => not accounted.has(each.month) and each.backdated_by is some(by) and accounted.has(by)
    )?.month
}

fn model(gates: [Gate], tenant: Kiosk) -> List<Outcome> {
  var outcomes = List<Outcome>()
  for measured in model_relief(gates, tenant) {
    Measured { month, actual, baseline, is_low, in_relief, .. } = measured
    account = tenant.accounts.first_where(each => each.month == month) else continue
    lost = max(baseline - actual, 0)
    full_minimum = (account.minimum else tenant.lease.minimum).units
    var minimum = full_minimum
    if in_relief and lost > 0 { minimum = nearest(minimum * (baseline - lost), baseline) }
    rate = account.percent_of_sales else tenant.lease.percent_of_sales
    percentage_rent = nearest(account.sales.units * rate.units, 10_000)
    rent = max(minimum, percentage_rent)
    overpaid = account.paid.units - rent
    outcomes.push(Outcome {
      month: account.month,
      traffic: actual,
      baseline,
      lost,
      is_low,
      in_relief,
      sales: account.sales.units,
      full_minimum,
      minimum,
      percentage_rent,
      rent,
      relief: max(full_minimum - rent, 0),
      paid: account.paid.units,
      credit: max(overpaid, 0),
      due: max(-overpaid, 0),
    })
  }

  outcomes
}

data YearOutcome {
  from: YearMonth,
  through: YearMonth,
  status: Text,
  sales: Int,
  full_minimum: Int,
  minimum: Int,
  percentage_rent: Int,
  rent: Int,
  relief: Int,
  true_up: Int,
  refunded: Int,
  paid: Int,
  credit: Int,
  due: Int,
}

// Walks through the lease a month at a time, until well after the accounts, and lists each year's
// months.
fn model_calendar(lease: Lease) -> List<List<YearMonth>> {
  first = lease.first_month else panic("a lease with years has a first month")
  var years = List<List<YearMonth>>(), current = List<YearMonth>()
  for month in first.through(lease.last_month else YearMonth { year: 2030, month: 1 }) {
    current.push(month)
    if lease.year_ends == month.month or lease.last_month == month {
      years.push(replace(edit current, []))
    }
  }

  years
}

fn model_years(gates: [Gate], tenant: Kiosk) -> List<YearOutcome>? {
  if tenant.lease.year_ends is none { return none }

  outcomes = model(gates, tenant)
  var years = List<YearOutcome>()
  for calendar in model_calendar(tenant.lease) {
    rows = outcomes.filter(row => calendar.has(row.month))
    if rows.is_empty() { continue }

    var year = YearOutcome {
      from: rows[0].month,
      through: rows[rows.size - 1].month,
      status: if rows.any(row => row.month == calendar[0]) { "open" } else { "partial" },
      sales: rows.sum(row => row.sales),
      full_minimum: rows.sum(row => row.full_minimum),
      minimum: rows.sum(row => row.minimum),
      percentage_rent: rows.sum(row => row.percentage_rent),
      rent: rows.sum(row => row.rent),
      relief: rows.sum(row => row.relief),
      true_up: 0,
      refunded: 0,
      paid: rows.sum(row => row.paid),
      credit: rows.sum(row => row.credit),
      due: rows.sum(row => row.due),
    }

    if rows.size == calendar.size {
      year.status = "final"
      year.rent = max(year.minimum, year.percentage_rent)
      year.true_up = rows.sum(row => row.rent) - year.rent
      year.relief = max(year.full_minimum - year.rent, 0)
      year.refunded =
        tenant.accounts.filter(each => calendar.has(each.month)).sum(each => each.refunded.units)
      year.paid -= year.refunded
      year.credit = max(year.paid - year.rent, 0)
      year.due = max(year.rent - year.paid, 0)
    }

    years.push(year)
  }

  years
}

// Returns the total credit and the total due.
fn model_totals(gates: [Gate], tenant: Kiosk) -> (Int, Int) {
  if model_years(gates, tenant) is some(years) {
    return (years.sum(year => year.credit), years.sum(year => year.due))
  }

  outcomes = model(gates, tenant)
  (outcomes.sum(row => row.credit), outcomes.sum(row => row.due))
}

fn outcome_of_line(line: Line) -> Outcome {
  Outcome {
    month: line.month,
    traffic: line.traffic.actual,
    baseline: line.traffic.baseline,
    lost: line.traffic.lost(),
    is_low: line.is_low,
    in_relief: line.in_relief,
    sales: line.sales.units,
    full_minimum: line.settlement.full_minimum.units,
    minimum: line.settlement.minimum.units,
    percentage_rent: line.settlement.percentage_rent.units,
    rent: line.settlement.rent.units,
    relief: line.settlement.relief.units,
    paid: line.settlement.paid.units,
    credit: line.settlement.credit.units,
    due: line.settlement.due.units,
  }
}

fn outcome_of_year(year: Year) -> YearOutcome {
  YearOutcome {
    from: year.from,
    through: year.through,
    status: year.status.name,
    sales: year.sales.units,
    full_minimum: year.full_minimum.units,
    minimum: year.minimum.units,
    percentage_rent: year.percentage_rent.units,
    rent: year.rent.units,
    relief: year.relief.units,
    true_up: year.true_up.units,
    refunded: year.refunded.units,
    paid: year.paid.units,
    credit: year.credit.units,
    due: year.due.units,
  }
}

test "the statements match the model" (seed: u64) {
  records = any_refunded_airport(seed)
  statements = records.settle()
  for at, tenant in records.kiosks {
    expect statements[at].lines.map(outcome_of_line) == model(records.gates, tenant)
    expect statements[at].years.map(years => years.map(outcome_of_year))
      == model_years(records.gates, tenant)
  }
}

// The generated amounts are too small to need commas.
fn money(cents: Int) -> Text { "{cents / 100}.{(cents % 100).zero_pad(2)}" }

fn yes_or_no(flag: Bool) -> Str {
  if flag { "yes" } else { "no" }
}

// A kiosk's table, with one space between its columns.
fn model_table(gates: [Gate], tenant: Kiosk) -> Text {
  outcomes = model(gates, tenant)
  years = model_years(gates, tenant) else []
  var text = "{tenant.name}\n"
  text.add("month traffic baseline lost low relief minimum of sales rent paid credit due\n")
  for row in outcomes {
    amounts = [row.minimum, row.percentage_rent, row.rent, row.paid, row.credit, row.due]
    text.add("{row.month} {row.traffic} {row.baseline} {row.lost} ")
    text.add("{yes_or_no(row.is_low)} {yes_or_no(row.in_relief)} {amounts.map(money).join(" ")}\n")
    if years.first_where(year => year.through == row.month) is some(year) {
      if year.refunded > 0 { text.add("refund -{money(year.refunded)}\n") }
      sums = [year.minimum, year.percentage_rent, year.rent, year.paid, year.credit, year.due]
      text.add("{year.status} {sums.map(money).join(" ")}\n")
    }
  }

  (credit, due) = model_totals(gates, tenant)
  text + "total {money(credit)} {money(due)}\n"
}

test "the tables match the model" (seed: u64) {
  records = any_refunded_airport(seed)
  printed = report.tables(records.settle()).lines().map(line => line.words().list().join(" "))
  expect printed
    == records.kiosks
      .map(tenant => model_table(records.gates, tenant))
      .join("\n")
      .lines()
      .map(line => Text(line))
}

test "a year's payments in the table are the sum of the rows above" (seed: u64) {
  for statement in any_refunded_airport(seed).settle() {
    if statement.years is none { continue }

    rows = report.tables([statement]).lines().map(line => Text(line))
    end = (rows[1].find_bytes("paid") else panic("there's a column of payments")) + "paid".size
    var sum = Amount(0)
    for row in rows[2..rows.size - 1] {
      paid = Amount.read(row[..end].cut_last(' ').1 else "") else panic("each row has a payment")
      if lease_year.Status.from_name(row.cut(' ').0) is none {
        sum += paid
      } else {
        expect replace(edit sum, 0) == paid
      }
    }
  }
}

fn model_years_json(gates: [Gate], tenant: Kiosk) -> Text {
  years = model_years(gates, tenant) else return ""
  rows = years.map(year => """
    \{"from":"{year.from}","through":"{year.through}","status":"{year.status}",
    "sales":{money(year.sales)},"full_minimum":{money(year.full_minimum)},
    "minimum":{money(year.minimum)},"percentage_rent":{money(year.percentage_rent)},
    "rent":{money(year.rent)},"relief":{money(year.relief)},"true_up":{money(year.true_up)},
    "refunded":{money(year.refunded)},"paid":{money(year.paid)},"credit":{money(year.credit)},
    "due":{money(year.due)}}
    """)

  "\"years\":[{rows.join(",")}],"
}

fn model_json(gates: [Gate], tenant: Kiosk) -> Text {
  outcomes = model(gates, tenant)
  rows = outcomes.map(row => """
    \{"month":"{row.month}","traffic":{row.traffic},"baseline":{row.baseline},"lost":{row.lost},
    "is_low":{row.is_low},"in_relief":{row.in_relief},"sales":{money(row.sales)},
    "full_minimum":{money(row.full_minimum)},"minimum":{money(row.minimum)},
    "percentage_rent":{money(row.percentage_rent)},"rent":{money(row.rent)},
    "relief":{money(row.relief)},"paid":{money(row.paid)},"credit":{money(row.credit)},
    "due":{money(row.due)}}
    """)

  (credit, due) = model_totals(gates, tenant)
  """
    \{"kiosk":"{tenant.name}","months":[{rows.join(",")}],{model_years_json(gates, tenant)}
    "total_credit":{money(credit)},"total_due":{money(due)}}
    """
}

test "the JSON matches the model, for records that were read from JSON" (seed: u64) {
  records = any_refunded_airport(seed)
  printed = report.as_json(json.decode_strict<Airport>(json.encode(records)).settle())
  expected = records.kiosks.map(tenant => model_json(records.gates, tenant)).join(",")
  expect printed.replace(" ", "").replace("\n", "") == "[{expected}]".replace("\n", "")
}

// Lists each number that has a point, as the steps that lead to it and the path in a refusal.
fn decimals_in(node: json.Node, steps: [Text], path: Str) -> List<(List<Text>, Text, Text)> {
  var found = List<(List<Text>, Text, Text)>()
  match node.value() {
    :number(written) => if written.has('.') { found.push((copy steps, Text(path), Text(written))) }
    :list(items) => for at, item in items.list() {
      found.append(decimals_in(item, steps + ["{at}"], "{path}[{at}]"))
    }
    :object(members) => for member in members {
      found.append(decimals_in(member.value, steps + [Text(member.name)], "{path}.{member.name}"))
    }
    else => {}
  }

  found
}

// The records are written with a point in every amount and percentage, so this finds them all.
test "any amount or percentage is read with two places, and refused with more" (seed: u64) {
  var rng = random.new(seed)
  records = any_refunded_airport(seed)
  document = json.parse(json.encode(records))
  fields = decimals_in(document.root(), [], "").group_by(((steps, _, _)) => steps.last())
  places_of_field = fields.values()[rng.below(fields.size)]
  (steps, path, written) = places_of_field[rng.below(places_of_field.size)]

  extra = ["", "0", "00", "5", "0".repeat(30)][rng.below(5)]
  spelling = if rng.below(2) == 0 { written + extra } else { json.quote(written + extra) }
  var tree = document.tree()
  value = json.Tree.read_json(spelling) else panic("it's a number or a string")
  expect tree.put_at(steps.map(step => step[..]), value)
  if extra.is_empty() {
    expect json.decode_strict<Airport>(tree.json()).settle() == records.settle()
  } else {
    expect json.decode_strict<Airport>(tree.json()) fails json.Error(e)
      and e.public_message() == "\"{path[1..]}\": must have at most 2 digits after the point"
  }
}

test "the generated airports often start relief and stop it again" {
  var stops = 0
  for seed in 0..50 {
    for statement in any_airport(u64(seed)).settle() {
      lines = statement.lines
      for at in 1..lines.size {
        if lines[at - 1].in_relief and not lines[at].in_relief { stops += 1 }
      }
    }
  }

  expect stops >= 25
}

test "the generated airports often have each kind of year, true-ups and refunds" {
  years = List
    .filled_by(50, seed => any_refunded_airport(u64(seed)).settle())
    .flat_map(statements => statements.flat_map(statement => statement.years else []))
  for status in lease_year.Status.all { expect years.count(year => year.status == status) >= 10 }
  expect years.count(year => year.true_up > 0) >= 10
  expect years.count(year => year.refunded > 0) >= 5
}

test "the generated airports often backdate a month, and often stop at a year end" {
  var backdated = 0, stopped = 0
  for seed in 0..100 {
    var records = any_airport(u64(seed))
    given = months_of_relief(records)
    for edit tenant in records.kiosks { tenant.lease.year_ends = none }
    unstopped = months_of_relief(records)
    for edit tenant in records.kiosks { tenant.lease.relief.backdate = false }
    backdated += given - months_of_relief(records)
    stopped += unstopped - given
  }

  expect backdated >= 25 and stopped >= 3
}

fn months_of_relief(records: Airport) -> Int {
  records.kiosks.sum(tenant => model(records.gates, tenant).count(row => row.in_relief))
}

test "once the credits and debts are paid, settling again finds nothing more" (seed: u64) {
  var records = any_airport(seed)
  for number, statement in records.settle() {
    for at, line in statement.lines {
      edit account = records.kiosks[number].accounts[at]
      account.paid = account.paid - line.settlement.credit + line.settlement.due
    }

    // With its months square, all that a year is still owed is its true-up.
    for year in statement.years else [] {
      last = statement.lines[0].month.months_until(year.through)
      records.kiosks[number].accounts[last].refunded = year.true_up
    }
  }

  expect records.settle().all(statement => statement.total_credit == 0 and statement.total_due == 0)
}

test "new terms in a lease don't reprice accounts that keep the old ones" (
  seed: u64,
  minimum: units.Money,
  rate: LeasePercent,
) {
  var records = any_refunded_airport(seed)
  settled = records.settle()
  for edit tenant in records.kiosks {
    for edit account in tenant.accounts {
      account.minimum = account.minimum else tenant.lease.minimum
      account.percent_of_sales = account.percent_of_sales else tenant.lease.percent_of_sales
    }

    tenant.lease.minimum = minimum
    tenant.lease.percent_of_sales = rate
  }

  expect records.settle() == settled
}

// Expects `later` to begin with `lines`. With `backdate`, the exception is a closing run of low
// months that's still waiting for relief, and whose year hasn't ended.
fn expect_kept(lease: Lease, lines: [Line], later: [Line]) {
  for at, line in lines {
    is_waiting = lease.relief.backdate
      and lines[at..].all(
        each => each.is_low and not each.in_relief and lease.year_ends != each.month.month
      )
    expect later[at] == line or (is_waiting and later[at].in_relief)
  }
}

// Expects the records to be refused, since the kiosk's accounts begin inside a run that they
// backdate, or inside a refunded year. If they do both, the backdated month is named.
fn expect_split_refused(records: Airport, tenant: Kiosk) {
  if model_missing_month(records.gates, tenant) is some(month) {
    expect records.settle() fails :bad_accounts(name, :backdated_without_account(named))
      and name == tenant.name
      and named == month
  } else {
    expect records.settle() fails :bad_accounts(name, :misplaced_refund(_)) and name == tenant.name
  }
}

test "leaving off earlier accounts changes no line, unless it splits a run or a refund" (
  seed: u64,
) {
  var records = any_refunded_airport(seed)
  records.kiosks.truncate(1)
  edit tenant = records.kiosks[0]
  tenant.lease.first_month = tenant.lease.first_month else tenant.accounts[0].month
  whole = records.settle()[0]
  for count, line in whole.lines {
    splits_refund = (whole.years else []).any(
      year => year.refunded > 0 and year.from < line.month <= year.through
    )
    splits_run = model_missing_month(records.gates, records.kiosks[0]) is not none
    if splits_run or splits_refund {
      expect_split_refused(records, records.kiosks[0])
    } else {
      expect records.settle()[0].lines == whole.lines[count..]
    }

    _ = records.kiosks[0].accounts.remove(0)
  }

  expect records.settle()[0].lines.is_empty()
}

test "settling a few months at a time never loses a month's relief" (seed: u64, batch: u8) {
  var records = any_airport(seed)
  records.kiosks.truncate(1)
  edit tenant = records.kiosks[0]
  tenant.lease.relief.backdate = true
  tenant.lease.first_month = tenant.accounts[0].month
  accounts = copy tenant.accounts
  whole = records.settle()[0].lines

  // The clerk goes back to the month that a refusal names, and keeps each month's latest line.
  var billed = Map<YearMonth, Line>()
  for latest in accounts.chunks(1 + Int(batch) % 4) {
    records.kiosks[0].accounts = copy latest
    statements = records.settle() catch e {
      :bad_accounts(_, :backdated_without_account(first)) = e else fail e
      last = latest[latest.size - 1].month
      records.kiosks[0].accounts = accounts.filter(account => first <= account.month <= last)
      records.settle()
    }

    for line in statements[0].lines { billed[line.month] = line }
  }

  expect billed.values() == whole
}

test "later accounts only backdate, and never change a final year" (seed: u64, kept: u8) {
  var records = any_refunded_airport(seed)
  later = records.settle()
  for edit tenant in records.kiosks { tenant.accounts.truncate(Int(kept) % tenant.accounts.size) }
  for number, statement in records.settle() {
    expect_kept(records.kiosks[number].lease, statement.lines, later[number].lines)
    for at, year in statement.years else [] {
      if year.status == :final { expect later[number].years?.get(at) == year }
    }
  }
}

test "later counts only backdate, and never change a final year" (seed: u64, kept: u8) {
  var records = any_refunded_airport(seed)
  later = records.settle()[0]
  last = later.lines[Int(kept) % later.lines.size].month
  for edit tenant in records.kiosks { tenant.accounts.retain(account => account.month <= last) }
  for edit gate in records.gates { gate.passengers.retain((month, _) => month <= last) }

  statement = records.settle()[0]
  expect statement.lines.size == later.lines.count(line => line.month <= last)
  expect_kept(records.kiosks[0].lease, statement.lines, later.lines)
  expect (statement.years else []).filter(year => year.status == :final)
    == (later.years else []).filter(year => year.status == :final and year.through <= last)
}

test "accounts can begin with any year, but not partway through a refunded one" (seed: u64) {
  records = any_refunded_airport(seed)
  for number, statement in records.settle() {
    years = statement.years else continue
    for at, year in years {
      var rest = copy records
      rest.kiosks[number].accounts.retain(account => account.month >= year.from)
      expect rest.settle()[number].years == years[at..]

      if year.refunded > 0 and year.from < year.through {
        rest.kiosks[number].accounts.remove(0)
        expect_split_refused(rest, rest.kiosks[number])
      }
    }
  }
}
