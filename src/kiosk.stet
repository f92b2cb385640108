// Applies a kiosk's lease to its traffic and its sales, month by month.
import time { YearMonth }
import ./relief
import ./rent { Settlement }
import ./traffic { Gate, footfall }
import ./units { Money, Passengers, Percent, Traffic, is_nearest, whole }

// The traffic that the lease assumed.
pub type Baseline =
  | year_starting(YearMonth)  // the kiosk's own traffic in the same calendar month of that year
  | agreed(Passengers)        // the same number every month

pub data Lease {
  minimum: Money,  // for each month
  percent_of_sales: Percent,
  baseline: Baseline,
  relief: relief.Terms,
}

// One month from the kiosk's books.
pub data Account {
  month: YearMonth,
  sales: Money,
  paid: Money,             // the rent paid for this month, less any credit already given for it
  minimum: Money? = none,  // in place of the lease's, as after a yearly rise
}

pub data Kiosk {
  name: Text,
  frontage: List<Text>,  // the places from which a passenger can step up to it
  lease: Lease,
  accounts: List<Account>,
}

// One month of a kiosk's statement.
pub data Line {
  month: YearMonth,
  sales: Money,
  traffic: Traffic,
  is_low: Bool,
  in_relief: Bool,
  settlement: Settlement,
}

pub type Problem =
  | not_consecutive(previous: YearMonth, next: YearMonth)
  | baseline_too_late(start: YearMonth, month: YearMonth)

Problem is Shown {
  fn text(self) -> Text {
    match self {
      :not_consecutive(previous, next) =>
        "its accounts must be for consecutive months, but {next} follows {previous}"
      :baseline_too_late(start, month) =>
        "its baseline year, which starts in {start}, must end before {month}"
    }
  }
}

// Returns the month of the baseline year that `month` is compared with.
fn baseline_month(start: YearMonth, month: YearMonth) -> YearMonth {
  claim fails == (start.months_until(month) < 12)
  claim if succeeds {
    result.month == month.month and 0 <= start.months_until(result) < 12
  }

  if start.months_until(month) < 12 { fail Problem.baseline_too_late(start, month) }
  YearMonth {
    year: if month.month < start.month { start.year + 1 } else { start.year },
    month: month.month,
  }
}

pub fn Kiosk.traffic_in(self, gates: [Gate], month: YearMonth) -> Traffic {
  baseline = match @lease.baseline {
    :year_starting(start) => footfall(gates, @frontage, baseline_month(start, month))
    :agreed(passengers) => passengers
  }

  Traffic { actual: footfall(gates, @frontage, month), baseline }
}

fn Lease.line_for(self, account: Account, traffic: Traffic, is_low: Bool, in_relief: Bool) -> Line {
  full_minimum = account.minimum else @minimum
  minimum = if in_relief { rent.reduced_minimum(full_minimum, traffic) } else { full_minimum }
  percentage_rent = rent.percentage_rent(account.sales, @percent_of_sales)
  settlement = rent.settle(full_minimum, minimum, percentage_rent, account.paid)
  Line { month: account.month, sales: account.sales, traffic, is_low, in_relief, settlement }
}

// Returns a line for each of the kiosk's accounts. It has no relief before the first of them.
pub fn Kiosk.settle(self, gates: [Gate]) -> List<Line> {
  for at in 1..@accounts.size {
    previous = @accounts[at - 1].month
    next = @accounts[at].month
    if previous.months_until(next) != 1 { fail Problem.not_consecutive(previous, next) }
  }

  traffic = @accounts.map(account => @traffic_in(gates, account.month))
  lows = traffic.map(each => @lease.relief.is_low(each))
  in_relief = @lease.relief.months_in_relief(lows)
  List.filled_by(
    @accounts.size,
    at => @lease.line_for(@accounts[at], traffic[at], lows[at], in_relief[at]),
  )
}
