// Tests what has to hold of every airport, on those that generator.tests makes.
import json
import random
import time { YearMonth }
import ./airport { Airport }
import ./generator { any_airport, any_refunded_airport }
import ./kiosk { Kiosk, Lease, Line }
import ./lease_year { Year }
import ./model {
  Outcome, YearOutcome, model_json, model_missing_month, model_months, model_table, model_years,
}
import ./report
import ./units { Amount, LeasePercent }

// The library agrees with the model.

fn outcome_of_line(line: Line) -> Outcome {
  Outcome {
    month: line.month,
    traffic: line.traffic.actual,
    baseline: line.traffic.baseline,
    lost: line.traffic.lost(),
    is_low: line.is_low,
    in_relief: line.in_relief,
    sales: line.sales.units,
    full_minimum: line.settlement.full_minimum.units,
    minimum: line.settlement.minimum.units,
    percentage_rent: line.settlement.percentage_rent.units,
    rent: line.settlement.rent.units,
    relief: line.settlement.relief.units,
    paid: line.settlement.paid.units,
    credit: line.settlement.credit.units,
    due: line.settlement.due.units,
  }
}

fn outcome_of_year(year: Year) -> YearOutcome {
  YearOutcome {
    from: year.from,
    through: year.through,
    status: year.status.name,
    sales: year.sales.units,
    full_minimum: year.full_minimum.units,
    minimum: year.minimum.units,
    percentage_rent: year.percentage_rent.units,
    rent: year.rent.units,
    relief: year.relief.units,
    true_up: year.true_up.units,
    refunded: year.refunded.units,
    paid: year.paid.units,
    credit: year.credit.units,
    due: year.due.units,
  }
}

test "the statements match the model" (seed: u64) {
  records = any_refunded_airport(seed)
  statements = records.settle()
  for at, tenant in records.kiosks {
    expect statements[at].lines.map(outcome_of_line) == model_months(records.gates, tenant)
    expect statements[at].years.map(years => years.map(outcome_of_year))
      == model_years(records.gates, tenant)
  }
}

test "the tables match the model" (seed: u64) {
  records = any_refunded_airport(seed)
  printed = report.tables(records.settle()).lines().map(line => line.words().list().join(" "))
  expect printed
    == records.kiosks
      .map(tenant => model_table(records.gates, tenant))
      .join("\n")
      .lines()
      .map(line => Text(line))
}

test "the JSON matches the model, for records that were read from JSON" (seed: u64) {
  records = any_refunded_airport(seed)
  printed = report.as_json(json.decode_strict<Airport>(json.encode(records)).settle())
  expected = records.kiosks.map(tenant => model_json(records.gates, tenant)).join(",")
  expect printed.replace(" ", "").replace("\n", "") == "[{expected}]".replace("\n", "")
}

// Reading the records, and printing the statements.

// Lists each number that has a point, as the steps that lead to it and the path in a refusal.
fn decimals_in(node: json.Node, steps: [Text], path: Str) -> List<(List<Text>, Text, Text)> {
  var found = List<(List<Text>, Text, Text)>()
  match node.value() {
    :number(written) => if written.has('.') { found.push((copy steps, Text(path), Text(written))) }
    :list(items) => for at, item in items.list() {
      found.append(decimals_in(item, steps + ["{at}"], "{path}[{at}]"))
    }
    :object(members) => for member in members {
      found.append(decimals_in(member.value, steps + [Text(member.name)], "{path}.{member.name}"))
    }
    else => {}
  }

  found
}

// The records are written with a point in every amount and percentage, so this finds them all.
test "any amount or percentage is read with two decimals, and refused with more" (seed: u64) {
  var rng = random.new(seed)
  records = any_refunded_airport(seed)
  document = json.parse(json.encode(records))
  fields = decimals_in(document.root(), [], "").group_by(((steps, _, _)) => steps.last())
  numbers = fields.values()[rng.below(fields.size)]
  (steps, path, written) = numbers[rng.below(numbers.size)]

  extra = ["", "0", "00", "5", "0".repeat(30)][rng.below(5)]
  spelling = if rng.below(2) == 0 { written + extra } else { json.quote(written + extra) }
  var tree = document.tree()
  value = json.Tree.read_json(spelling) else panic("it's a number or a string")
  expect tree.put_at(steps.map(step => step[..]), value)
  if extra.is_empty() {
    expect json.decode_strict<Airport>(tree.json()).settle() == records.settle()
  } else {
    expect json.decode_strict<Airport>(tree.json()) fails json.Error(e)
      and e.public_message() == "\"{path[1..]}\": must have at most 2 digits after the point"
  }
}

test "a year's payments in the table are the sum of the rows above" (seed: u64) {
  for statement in any_refunded_airport(seed).settle() {
    if statement.years is none { continue }

    rows = report.tables([statement]).lines().map(line => Text(line))
    end = (rows[1].find_bytes("paid") else panic("there's a column of payments")) + "paid".size
    var sum = Amount(0)
    for row in rows[2..rows.size - 1] {
      paid = Amount.read(row[..end].cut_last(' ').1 else "") else panic("each row has a payment")
      if lease_year.Status.from_name(row.cut(' ').0) is none {
        sum += paid
      } else {
        expect replace(edit sum, 0) == paid
      }
    }
  }
}

// Settling again, after a payment or with new terms.

test "once the credits and debts are paid, settling again finds nothing more" (seed: u64) {
  var records = any_airport(seed)
  for number, statement in records.settle() {
    for at, line in statement.lines {
      edit account = records.kiosks[number].accounts[at]
      account.paid = account.paid - line.settlement.credit + line.settlement.due
    }

    // With its months square, all that a year is still owed is its true-up.
    for year in statement.years else [] {
      last = statement.lines[0].month.months_until(year.through)
      records.kiosks[number].accounts[last].refunded = year.true_up
    }
  }

  expect records.settle().all(statement => statement.total_credit == 0 and statement.total_due == 0)
}

test "new terms in a lease don't reprice accounts that keep the old ones" (
  seed: u64,
  minimum: units.Money,
  rate: LeasePercent,
) {
  var records = any_refunded_airport(seed)
  settled = records.settle()
  for edit tenant in records.kiosks {
    for edit account in tenant.accounts {
      account.minimum = account.minimum else tenant.lease.minimum
      account.percent_of_sales = account.percent_of_sales else tenant.lease.percent_of_sales
    }

    tenant.lease.minimum = minimum
    tenant.lease.percent_of_sales = rate
  }

  expect records.settle() == settled
}

// Adding later accounts.

// Expects `later` to begin with `lines`. With `backdate`, the exception is a closing run of low
// months that's still waiting for relief, and whose year hasn't ended.
fn expect_kept(lease: Lease, lines: [Line], later: [Line]) {
  for at, line in lines {
    is_waiting = lease.relief.backdate
      and lines[at..].all(
        each => each.is_low and not each.in_relief and lease.year_ends != each.month.month
      )
    expect later[at] == line or (is_waiting and later[at].in_relief)
  }
}

test "later accounts only backdate, and never change a final year" (seed: u64, kept: u8) {
  var records = any_refunded_airport(seed)
  later = records.settle()
  for edit tenant in records.kiosks { tenant.accounts.truncate(Int(kept) % tenant.accounts.size) }
  for number, statement in records.settle() {
    expect_kept(records.kiosks[number].lease, statement.lines, later[number].lines)
    for at, year in statement.years else [] {
      if year.status == :final { expect later[number].years?.get(at) == year }
    }
  }
}

test "later counts only backdate, and never change a final year" (seed: u64, kept: u8) {
  var records = any_refunded_airport(seed)
  later = records.settle()[0]
  last = later.lines[Int(kept) % later.lines.size].month
  for edit tenant in records.kiosks { tenant.accounts.retain(account => account.month <= last) }
  for edit gate in records.gates { gate.passengers.retain((month, _) => month <= last) }

  statement = records.settle()[0]
  expect statement.lines.size == later.lines.count(line => line.month <= last)
  expect_kept(records.kiosks[0].lease, statement.lines, later.lines)
  expect (statement.years else []).filter(year => year.status == :final)
    == (later.years else []).filter(year => year.status == :final and year.through <= last)
}

// Leaving off earlier accounts.

// Expects the records to be refused, since the kiosk's accounts begin inside a run that they
// backdate, or inside a refunded year. If they do both, the backdated month is named.
fn expect_split_refused(records: Airport, tenant: Kiosk) {
  if model_missing_month(records.gates, tenant) is some(month) {
    expect records.settle() fails :bad_accounts(name, :backdated_without_account(named))
      and name == tenant.name
      and named == month
  } else {
    expect records.settle() fails :bad_accounts(name, :misplaced_refund(_)) and name == tenant.name
  }
}

test "leaving off earlier accounts changes no line, unless it splits a run or a refund" (
  seed: u64,
) {
  var records = any_refunded_airport(seed)
  records.kiosks.truncate(1)
  edit tenant = records.kiosks[0]
  tenant.lease.first_month = tenant.lease.first_month else tenant.accounts[0].month
  whole = records.settle()[0]
  for count, line in whole.lines {
    splits_refund = (whole.years else []).any(
      year => year.refunded > 0 and year.from < line.month <= year.through
    )
    splits_run = model_missing_month(records.gates, records.kiosks[0]) is not none
    if splits_run or splits_refund {
      expect_split_refused(records, records.kiosks[0])
    } else {
      expect records.settle()[0].lines == whole.lines[count..]
    }

    _ = records.kiosks[0].accounts.remove(0)
  }

  expect records.settle()[0].lines.is_empty()
}

test "accounts can begin with any year, but not partway through a refunded one" (seed: u64) {
  records = any_refunded_airport(seed)
  for number, statement in records.settle() {
    years = statement.years else continue
    for at, year in years {
      var rest = copy records
      rest.kiosks[number].accounts.retain(account => account.month >= year.from)
      expect rest.settle()[number].years == years[at..]

      if year.refunded > 0 and year.from < year.through {
        rest.kiosks[number].accounts.remove(0)
        expect_split_refused(rest, rest.kiosks[number])
      }
    }
  }
}

test "settling a few months at a time never loses a month's relief" (seed: u64, batch: u8) {
  var records = any_airport(seed)
  records.kiosks.truncate(1)
  edit tenant = records.kiosks[0]
  tenant.lease.relief.backdate = true
  tenant.lease.first_month = tenant.accounts[0].month
  accounts = copy tenant.accounts
  whole = records.settle()[0].lines

  // The clerk goes back to the month that a refusal names, and keeps each month's latest line.
  var billed = Map<YearMonth, Line>()
  for latest in accounts.chunks(1 + Int(batch) % 4) {
    records.kiosks[0].accounts = copy latest
    statements = records.settle() catch e {
      :bad_accounts(_, :backdated_without_account(first)) = e else fail e
      last = latest[latest.size - 1].month
      records.kiosks[0].accounts = accounts.filter(account => first <= account.month <= last)
      records.settle()
    }

    for line in statements[0].lines { billed[line.month] = line }
  }

  expect billed.values() == whole
}
