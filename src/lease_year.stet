// Gathers a kiosk's months into lease years, and trues up each year that's complete.
must not panic

import time { YearMonth }
import ./kiosk { Account, CalendarMonth, Kiosk, Lease, Line, Problem }
import ./rent
import ./traffic { Gate }
import ./units { Money, are_distinct, total }

pub type Status =
  | partial  // Its first month has no account.
  | open     // Its first month has an account, but its last doesn't yet.
  | final    // Every one of its months has an account.

// One lease year of a kiosk's statement. Unless it's final, each amount is the sum of its months'.
pub data Year {
  from: YearMonth,     // the month of its first account
  through: YearMonth,  // the month of its last account
  status: Status,
  sales: Money,
  full_minimum: Money,
  minimum: Money,
  percentage_rent: Money,
  rent: Money,
  relief: Money,
  true_up: Money,  // how much less the rent is than the sum of its months' rents
  refunded: Money,
  paid: Money,    // its months' payments, less `refunded`
  credit: Money,  // in place of its months' credits
  due: Money,     // in place of its months' debts
}

// One of a year's sums doesn't fit in a Money.
pub data TooLarge {}

// The positions of one year's accounts among a kiosk's, from `start` up to but not including `end`.
data Span { start: Size, end: Size }

// Returns how many months of a full lease year come before `month`.
fn months_into_year(year_ends: CalendarMonth, month: YearMonth) -> Int {
  (month.month - year_ends - 1).floor_mod(12)
}

spec fn are_consecutive(lines: [Line]) -> Bool {
  every at, line in lines { lines[0].month.months_until(line.month) == at }
}

// Splits the lines of consecutive months at each year end.
fn year_spans(year_ends: CalendarMonth, lines: [Line]) -> List<Span> {
  // Each month is in exactly one year.
  claim result.is_empty() == lines.is_empty()
  claim every at, span in result {
    span.start < span.end <= lines.size
      and span.start == (if at == 0 { 0 } else { result[at - 1].end })
      and (span.end == lines.size) == (at == result.size - 1)
  }

  // They're split at every year end, and nowhere else.
  claim if are_consecutive(lines) {
    every span in result {
      every at in span.start..span.end - 1 { lines[at].month.month != year_ends }
        and (span.end == lines.size or lines[span.end - 1].month.month == year_ends)
    }
  }

  // None runs on into the next year.
  claim if are_consecutive(lines) {
    every span in result {
      months_into_year(year_ends, lines[span.start].month) + span.end - span.start <= 12
    }
  }

  first = lines.first() else return []
  skipped = months_into_year(year_ends, first.month)
  List.filled_by((skipped + lines.size).ceil_div(12), year => Span {
    start: max(12 * year - skipped, 0),
    end: min(12 * (year + 1) - skipped, lines.size),
  })
}

fn status_of(
  lease: Lease,
  year_ends: CalendarMonth,
  from: YearMonth,
  through: YearMonth,
) -> Status {
  has_start = months_into_year(year_ends, from) == 0 or lease.first_month == from
  has_end = through.month == year_ends or lease.last_month == through
  if not has_start { :partial } else if has_end { :final } else { :open }
}

fn sum(amounts: [Money]) -> Money { total(amounts) else fail TooLarge {} }

// Says that the months' amounts add up to no more cents than an Int can hold. Each of the other
// sums is at most one of these.
spec fn sums_fit(months: [Line]) -> Bool {
  months.sum(line => line.sales.units) <= Int.max_value()
    and months.sum(line => line.settlement.full_minimum.units) <= Int.max_value()
    and months.sum(line => line.settlement.rent.units) <= Int.max_value()
    and months.sum(line => line.settlement.paid.units) <= Int.max_value()
}

proof fn sums_are_ordered(months: [Line]) {
  spec minimum = months.sum(line => line.settlement.minimum.units)
  spec full_minimum = months.sum(line => line.settlement.full_minimum.units)
  spec rents = months.sum(line => line.settlement.rent.units)

  claim minimum <= full_minimum and minimum <= rents
  claim months.sum(line => line.settlement.percentage_rent.units) <= rents
  claim months.sum(line => line.settlement.relief.units) <= full_minimum
  claim months.sum(line => line.settlement.due.units) <= rents
  claim months.sum(line => line.settlement.credit.units)
    <= months.sum(line => line.settlement.paid.units)
}

// Says that these are the year's months, and that it has the sums which no true-up changes.
spec fn has_sums_of(year: Year, months: [Line]) -> Bool {
  not months.is_empty()
    and year.from == months[0].month
    and year.through == months[months.size - 1].month
    and year.sales.units == months.sum(line => line.sales.units)
    and year.full_minimum.units == months.sum(line => line.settlement.full_minimum.units)
    and year.minimum.units == months.sum(line => line.settlement.minimum.units)
    and year.percentage_rent.units == months.sum(line => line.settlement.percentage_rent.units)
    and year.rent.units + year.true_up.units == months.sum(line => line.settlement.rent.units)
    and year.paid.units + year.refunded.units == months.sum(line => line.settlement.paid.units)
}

spec fn is_plain_sum(year: Year, months: [Line]) -> Bool {
  year.true_up == 0
    and year.refunded == 0
    and year.relief.units == months.sum(line => line.settlement.relief.units)
    and year.credit.units == months.sum(line => line.settlement.credit.units)
    and year.due.units == months.sum(line => line.settlement.due.units)
}

spec fn is_trued_up(year: Year) -> Bool {
  year.rent == max(year.minimum, year.percentage_rent)
    and year.rent.units + year.relief.units == max(year.full_minimum, year.percentage_rent).units
    and year.credit.units == max(year.paid.units - year.rent.units, 0)
    and year.due.units == max(year.rent.units - year.paid.units, 0)
}

// Returns the year that these months make, before any true-up.
fn add_up(months: [Line], status: Status) -> Year {
  require not months.is_empty()

  claim succeeds == sums_fit(months)
  claim if succeeds {
    result.status == status and has_sums_of(result, months) and is_plain_sum(result, months)
  }

  claim if succeeds {
    result.minimum <= result.full_minimum
      and max(result.minimum, result.percentage_rent) <= result.rent
  }

  proof sums_are_ordered(months)

  Year {
    from: months[0].month,
    through: months[months.size - 1].month,
    status,
    sales: sum(months.map(line => line.sales)),
    full_minimum: sum(months.map(line => line.settlement.full_minimum)),
    minimum: sum(months.map(line => line.settlement.minimum)),
    percentage_rent: sum(months.map(line => line.settlement.percentage_rent)),
    rent: sum(months.map(line => line.settlement.rent)),
    relief: sum(months.map(line => line.settlement.relief)),
    true_up: 0,
    refunded: 0,
    paid: sum(months.map(line => line.settlement.paid)),
    credit: sum(months.map(line => line.settlement.credit)),
    due: sum(months.map(line => line.settlement.due)),
  }
}

fn check_no_refunds(accounts: [Account]) {
  claim succeeds == accounts.all(account => account.refunded == 0)

  if accounts.first_where(account => account.refunded > 0) is some(account) {
    fail Problem.misplaced_refund(account.month)
  }
}

// Says that the year's sums fit, and that any refund is on a final year's last account and is no
// more than was paid for the year.
spec fn is_sound_year(accounts: [Account], months: [Line], status: Status) -> Bool {
  sums_fit(months) and every at, account in accounts {
    account.refunded == 0
      or (status == :final
        and at == accounts.size - 1
        and account.refunded.units <= months.sum(line => line.settlement.paid.units))
  }
}

// Says that the year's amounts are what these accounts and their lines make, given its status.
spec fn is_year_of(year: Year, accounts: [Account], months: [Line]) -> Bool {
  has_sums_of(year, months)
    and year.refunded == accounts.last()?.refunded
    and if year.status == :final { is_trued_up(year) } else { is_plain_sum(year, months) }
}

// A final year is settled just as a month is, from its months' sums.
fn settle_year(accounts: [Account], months: [Line], status: Status) -> Year {
  require accounts.size == months.size > 0

  claim succeeds == is_sound_year(accounts, months, status)
  claim if succeeds {
    result.status == status and is_year_of(result, accounts, months)
  }

  // The airport keeps its share of sales, and a true-up never costs the vendor anything.
  claim if succeeds {
    months.sum(line => line.settlement.percentage_rent.units)
      <= result.rent.units
      <= months.sum(line => line.settlement.rent.units)
  }

  // The year ends square, and no money is returned twice, or without having been paid.
  claim if succeeds {
    paid = months.sum(line => line.settlement.paid.units)
    returned = accounts.sum(account => account.refunded.units) + result.credit.units
    returned <= paid and paid - returned + result.due.units == result.rent.units
  }

  last = accounts.size - 1
  check_no_refunds(if status == :final { accounts[..last] } else { accounts })
  sums = add_up(months, status)
  if status != :final { return sums }

  refunded = accounts[last].refunded
  if refunded > sums.paid {
    fail Problem.refund_too_large(sums.through, refunded, sums.paid)
  }

  settled = rent.settle(sums.full_minimum, sums.minimum, sums.percentage_rent, sums.paid - refunded)
  Year {
    ..sums,
    rent: settled.rent,
    relief: settled.relief,
    true_up: sums.rent - settled.rent,
    refunded,
    paid: settled.paid,
    credit: settled.credit,
    due: settled.due,
  }
}

// Says that each of the lease's years is sound. If it has none, nothing can have been refunded.
pub spec fn has_sound_years(tenant: Kiosk, lines: [Line]) -> Bool {
  lines.size == tenant.accounts.size
    and if tenant.lease.year_ends is some(year_ends) {
      every span in year_spans(year_ends, lines) {
        is_sound_year(
          tenant.accounts[span.start..span.end],
          lines[span.start..span.end],
          status_of(tenant.lease, year_ends, lines[span.start].month, lines[span.end - 1].month),
        )
      }
    } else {
      tenant.accounts.all(account => account.refunded == 0)
    }
}

// Takes the lines that the kiosk's accounts were settled to, and returns each lease year that has
// an account. It returns none if the lease has no years.
internal fn settle(tenant: Kiosk, lines: [Line]) -> List<Year>? {
  proved require lines.size == tenant.accounts.size

  claim succeeds == has_sound_years(tenant, lines)
  claim if succeeds { (result is none) == (tenant.lease.year_ends is none) }
  claim if succeeds and result is some(years) and tenant.lease.year_ends is some(last) {
    years.size == year_spans(last, lines).size and every at, span in year_spans(last, lines) {
      year = years[at]
      year.status == status_of(tenant.lease, last, year.from, year.through)
        and is_year_of(year, tenant.accounts[span.start..span.end], lines[span.start..span.end])
    }
  }

  year_ends = tenant.lease.year_ends else {
    check_no_refunds(tenant.accounts)
    return none
  }

  year_spans(year_ends, lines).map(span => {
    status = status_of(tenant.lease, year_ends, lines[span.start].month, lines[span.end - 1].month)
    settle_year(tenant.accounts[span.start..span.end], lines[span.start..span.end], status)
  })
}

// Says that the month that's `offset` months after `from` is in the lease, and in the same lease
// year. It counts months, since a year may end after the last one that can be written.
spec fn is_in_year(lease: Lease, from: YearMonth, offset: Int) -> Bool {
  lease.year_ends is some(year_ends)
    and lease.first_month is some(first)
    and from.months_until(first) <= offset
    and (if lease.last_month is some(last) { offset <= from.months_until(last) })
    and (from.month + offset - year_ends).ceil_div(12) == (from.month - year_ends).ceil_div(12)
}

// Says that the year's status is what its accounts show. It's final just when each of its months
// has an account, and partial just when it has a month before its first account.
spec fn has_true_status(lease: Lease, year: Year) -> Bool {
  (year.status == :partial) == is_in_year(lease, year.from, -1)
    and (year.status == :final) == every offset: Int {
      if is_in_year(lease, year.from, offset) {
        0 <= offset <= year.from.months_until(year.through)
      }
    }
}

proof fn status_is_true(lease: Lease, year_ends: CalendarMonth, year: Year) {
  spec last = year.from.months_until(year.through)

  require lease.year_ends == year_ends and last >= 0
  require months_into_year(year_ends, year.from) + last < 12
  require lease.first_month is some(first) and first <= year.from
  require year.through <= (lease.last_month else year.through)
  require year.status == status_of(lease, year_ends, year.from, year.through)

  claim has_true_status(lease, year)

  prove if year.status == :partial { is_in_year(lease, year.from, -1) }
  prove if year.status == :open { is_in_year(lease, year.from, last + 1) }
}

// No year is trued up while one of its months is missing, and no complete year is passed over.
pub proof fn statuses_follow_the_accounts(tenant: Kiosk, gates: [Gate]) {
  require are_distinct(gates.map(gate => gate.name))

  claim if tenant.settle(gates) returns lines and settle(tenant, lines) returns some(years) {
    are_consecutive(lines) and every year in years { has_true_status(tenant.lease, year) }
  }

  if tenant.settle(gates) returns lines
      and settle(tenant, lines) returns some(years)
      and tenant.lease.year_ends is some(year_ends) {
    prove are_consecutive(lines)
    prove every at, year in years { has_true_status(tenant.lease, year) } by {
      spec span = year_spans(year_ends, lines)[at]
      prove year.from == lines[span.start].month and year.through == lines[span.end - 1].month
      prove year.from.months_until(year.through) == span.end - 1 - span.start

      // Its accounts are all in one lease year, and within the lease.
      prove months_into_year(year_ends, year.from) + year.from.months_until(year.through) < 12
      prove tenant.lease.first_month is some(first) and first <= year.from
      status_is_true(tenant.lease, year_ends, year)
    }
  }
}

// A year that's final, and each of its lines, stays as it is when later accounts are added.
pub proof fn later_accounts_change_no_final_year(tenant: Kiosk, gates: [Gate], kept: Size) {
  require are_distinct(gates.map(gate => gate.name))
  require kept <= tenant.accounts.size

  spec earlier = Kiosk { ..tenant, accounts: tenant.accounts[..kept] }
  claim if tenant.settle(gates) returns lines
      and settle(tenant, lines) returns some(years)
      and earlier.settle(gates) returns earlier_lines
      and settle(earlier, earlier_lines) returns some(earlier_years) {
    every at, year in earlier_years {
      if year.status == :final {
        years.get(at) == year and every number, line in earlier_lines {
          if line.month <= year.through { lines.get(number) == line }
        }
      }
    }
  }

  kiosk.later_accounts_only_backdate(tenant, gates, kept)
  if tenant.settle(gates) returns lines
      and settle(tenant, lines) returns some(years)
      and earlier.settle(gates) returns earlier_lines
      and settle(earlier, earlier_lines) returns some(earlier_years)
      and tenant.lease.year_ends is some(year_ends) {
    prove every at, line in earlier_lines { line.month == lines[at].month }
    prove are_consecutive(lines)
    prove every at, year in earlier_years {
      if year.status == :final {
        years.get(at) == year and every number, line in earlier_lines {
          if line.month <= year.through { lines.get(number) == line }
        }
      }
    } by {
      spec span = year_spans(year_ends, earlier_lines)[at]
      prove year.through == lines[span.end - 1].month
      prove tenant.lease.last_month != year.through or span.end == lines.size
      prove year_spans(year_ends, lines).get(at) == span
      prove earlier_lines[..span.end] == lines[..span.end]
    }
  }
}
