// Gathers a kiosk's months into lease years, and trues up each year that's complete.
must not panic

import time { YearMonth }
import ./kiosk { Account, CalendarMonth, Kiosk, Lease, Line, Problem }
import ./rent
import ./units { Money, total }

pub type Status =
  | partial  // Its first month has no account.
  | open     // Its first month has an account, but its last doesn't yet.
  | final    // Every one of its months has an account.

// One lease year of a kiosk's statement. Unless it's final, each amount is the sum of its months'.
// The command's JSON has these fields, in this order.
pub data Year {
  from: YearMonth,     // the month of its first account
  through: YearMonth,  // the month of its last account
  status: Status,
  sales: Money,
  full_minimum: Money,
  minimum: Money,
  percentage_rent: Money,
  rent: Money,
  relief: Money,
  true_up: Money,  // how much less the rent is than the sum of its months' rents
  refunded: Money,
  paid: Money,    // its months' payments, less `refunded`
  credit: Money,  // in place of its months' credits
  due: Money,     // in place of its months' debts
}

// One of a year's sums doesn't fit in a Money.
pub data TooLarge {}

// The positions of one year's accounts among a kiosk's, from `start` up to but not including `end`.
data Span { start: Size, end: Size }

// Returns how many months of a full lease year come before `month`.
fn months_into_year(year_ends: CalendarMonth, month: YearMonth) -> Int {
  (month.month - year_ends - 1).floor_mod(12)
}

// Splits the lines of consecutive months at each year end.
fn year_spans(year_ends: CalendarMonth, lines: [Line]) -> List<Span> {
  first = lines.first() else return []
  skipped = months_into_year(year_ends, first.month)
  List.filled_by((skipped + lines.size).ceil_div(12), year => Span {
    start: max(12 * year - skipped, 0),
    end: min(12 * (year + 1) - skipped, lines.size),
  })
}

fn status_of(
  lease: Lease,
  year_ends: CalendarMonth,
  from: YearMonth,
  through: YearMonth,
) -> Status {
  has_start = months_into_year(year_ends, from) == 0 or lease.first_month == from
  has_end = through.month == year_ends or lease.last_month == through
  if not has_start { :partial } else if has_end { :final } else { :open }
}

fn sum(amounts: [Money]) -> Money { total(amounts) else fail TooLarge {} }

// Returns the year that these months make, before any true-up.
fn add_up(months: [Line], status: Status) -> Year {
  require not months.is_empty()

  Year {
    from: months[0].month,
    through: months[months.size - 1].month,
    status,
    sales: sum(months.map(line => line.sales)),
    full_minimum: sum(months.map(line => line.settlement.full_minimum)),
    minimum: sum(months.map(line => line.settlement.minimum)),
    percentage_rent: sum(months.map(line => line.settlement.percentage_rent)),
    rent: sum(months.map(line => line.settlement.rent)),
    relief: sum(months.map(line => line.settlement.relief)),
    true_up: 0,
    refunded: 0,
    paid: sum(months.map(line => line.settlement.paid)),
    credit: sum(months.map(line => line.settlement.credit)),
    due: sum(months.map(line => line.settlement.due)),
  }
}

fn check_no_refunds(accounts: [Account]) {
  if accounts.first_where(account => account.refunded > 0) is some(account) {
    fail Problem.misplaced_refund(account.month)
  }
}

// A final year is settled just as a month is, from its months' sums.
fn settle_year(accounts: [Account], months: [Line], status: Status) -> Year {
  require accounts.size == months.size > 0

  last = accounts.size - 1
  check_no_refunds(if status == :final { accounts[..last] } else { accounts })
  sums = add_up(months, status)
  if status != :final { return sums }

  refunded = accounts[last].refunded
  if refunded > sums.paid {
    fail Problem.refund_too_large(sums.through, refunded, sums.paid)
  }

  settled = rent.settle(sums.full_minimum, sums.minimum, sums.percentage_rent, sums.paid - refunded)
  Year {
    ..sums,
    rent: settled.rent,
    relief: settled.relief,
    true_up: sums.rent - settled.rent,
    refunded,
    paid: settled.paid,
    credit: settled.credit,
    due: settled.due,
  }
}

// Takes the lines that the kiosk's accounts were settled to, and returns each lease year that has
// an account. It returns none if the lease has no years.
internal fn settle(tenant: Kiosk, lines: [Line]) -> List<Year>? {
  require lines.size == tenant.accounts.size

  year_ends = tenant.lease.year_ends else {
    check_no_refunds(tenant.accounts)
    return none
  }

  year_spans(year_ends, lines).map(span => {
    status = status_of(tenant.lease, year_ends, lines[span.start].month, lines[span.end - 1].month)
    settle_year(tenant.accounts[span.start..span.end], lines[span.start..span.end], status)
  })
}
