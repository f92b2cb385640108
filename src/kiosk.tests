import ./traffic { Route }

fn month_at(offset: Int) -> YearMonth {
  YearMonth { year: 2025, month: 7 }.plus_months(offset) else panic("tests stay near 2025")
}

// One gate, whose passengers all pass the kiosk, with a count for each month from July 2025.
fn gates_with(counts: [Passengers]) -> List<Gate> {
  var passengers = Map<YearMonth, Passengers>()
  for offset, count in counts { passengers[month_at(offset)] = count }
  [Gate { name: "A1", routes: [Route { via: ["hall"] }], passengers }]
}

// A kiosk that owes 10% of sales of 3,000, or 1,000 at least, and has paid that for these months.
fn kiosk_with(baseline: Baseline, offsets: [Int]) -> Kiosk {
  terms = relief.Terms { threshold: 80, months_to_start: 2, months_to_stop: 2 }
  Kiosk {
    name: "Coffee",
    frontage: ["hall"],
    lease: Lease { minimum: 1_000, percent_of_sales: 10, baseline, relief: terms },
    accounts: offsets.map(offset => Account { month: month_at(offset), sales: 3_000, paid: 1_000 }),
  }
}

fn credits(lines: [Line]) -> Text { lines.map(line => "{line.settlement.credit}").join(" ") }

test "a closure earns credits from the month that relief starts until it stops" {
  lines = kiosk_with(:agreed(100), [0, 1, 2, 3, 4, 5]).settle(gates_with([100, 50, 50, 10, 90, 90]))
  expect lines.map(line => line.traffic.lost()) == [0, 50, 50, 90, 10, 10]
  expect lines.map(line => line.in_relief) == [false, false, true, true, true, false]
  expect credits(lines) == "0.00 0.00 500.00 700.00 100.00 0.00"
}

test "each month is compared with the same month of the baseline year, however long ago that was" {
  gates = gates_with(List.filled_by(37, offset => if offset < 12 { 100 + offset } else { 50 }))
  lines = kiosk_with(:year_starting(month_at(0)), List.filled_by(25, at => at + 12)).settle(gates)
  expect lines.map(line => line.traffic.baseline) == List.filled_by(25, at => 100 + at % 12)
  expect lines[1..].all(line => line.in_relief)
}

test "a month can have a minimum of its own" {
  var kiosk = kiosk_with(:agreed(100), [0, 1])
  kiosk.accounts[1].minimum = 1_200
  expect credits(kiosk.settle(gates_with([50, 50]))) == "0.00 400.00"
}

test "a credit that has been given isn't given again" {
  var kiosk = kiosk_with(:agreed(100), [0, 1])
  kiosk.accounts[1].paid = 500
  expect credits(kiosk.settle(gates_with([50, 50]))) == "0.00 0.00"
}

test "a kiosk with no accounts has no lines" {
  expect kiosk_with(:agreed(100), []).settle([]).is_empty()
}

test "a month that's skipped, repeated or out of order is refused" {
  kiosk = kiosk_with(:agreed(100), [1, each(0, 1, 3)])
  expect kiosk.settle(gates_with([50, 50, 50, 50])) fails Problem.not_consecutive(_, _)
}

test "a month can't be settled until the baseline year is over" {
  kiosk = kiosk_with(:year_starting(month_at(0)), [each(-1, 0, 11)])
  expect kiosk.settle(gates_with(List.filled(12, 100))) fails Problem.baseline_too_late(_, _)
}

test "a baseline year needs counts only for the months that are compared with it" {
  kiosk = kiosk_with(:year_starting(month_at(0)), [13])
  var gates = gates_with(List.filled(14, 100))
  gates[0].passengers.retain((month, _) => month == month_at(1) or month == month_at(13))
  expect kiosk.settle(gates)[0].traffic == Traffic { actual: 100, baseline: 100 }

  _ = gates[0].passengers.swap_remove(month_at(each(1, 13)))
  expect kiosk.settle(gates) fails traffic.Problem.no_count("A1", _)
}

test "runs are counted from the lease's first month, and only the accounts get lines" {
  var kiosk = kiosk_with(:agreed(100), [2, 3])
  gates = gates_with([50, 50, 90, 90])
  kiosk.lease.first_month = month_at(0)
  expect credits(kiosk.settle(gates)) == "100.00 0.00"

  kiosk.lease.first_month = month_at(each(1, 2))
  expect credits(kiosk.settle(gates)) == "0.00 0.00"
}

test "a month before the first account needs its count, and its baseline's" {
  var kiosk = kiosk_with(:year_starting(month_at(0)), [14])
  kiosk.lease.first_month = month_at(12)
  var gates = gates_with(List.filled(15, 100))
  expect kiosk.settle(gates).size == 1

  missing = month_at(each(0, 1, 12, 13))
  _ = gates[0].passengers.swap_remove(missing)
  expect kiosk.settle(gates) fails traffic.Problem.no_count("A1", month) and month == missing
}

test "a first month after the first account, or before the baseline year is over, is refused" {
  var kiosk = kiosk_with(:year_starting(month_at(0)), [12, 13])
  gates = gates_with(List.filled(15, 100))
  kiosk.lease.first_month = month_at(each(13, 14))
  expect kiosk.settle(gates) fails Problem.first_month_too_late(_, _)

  kiosk.lease.first_month = month_at(each(-1, 0, 11))
  expect kiosk.settle(gates) fails Problem.baseline_too_late(_, _)
}

test "the first month of a kiosk with no accounts is ignored" {
  var kiosk = kiosk_with(:year_starting(month_at(0)), [])
  kiosk.lease.first_month = month_at(each(-1, 5, 40))
  expect kiosk.settle(gates_with([])).is_empty()
}

test "accounts may run through the lease's last month, and no further" {
  var kiosk = kiosk_with(:agreed(100), [0, 1, 2])
  gates = gates_with([50, 50, 50])
  lines = kiosk.settle(gates)
  kiosk.lease.last_month = month_at(each(2, 3, 40))
  expect kiosk.settle(gates) == lines

  // An account that's too late may well have no counts, and those aren't what's at fault.
  kiosk.lease.last_month = month_at(each(-1, 0, 1))
  expect kiosk.settle(gates_with([50, 50])) fails Problem.after_last_month(_, _)
}

test "the last month of a kiosk with no accounts is ignored" {
  var kiosk = kiosk_with(:agreed(100), [])
  kiosk.lease.first_month = month_at(5)
  kiosk.lease.last_month = month_at(each(4, 5, 6))
  expect kiosk.settle(gates_with([])).is_empty()
}
