// Applies a kiosk's lease to its traffic and its sales, month by month.
must not panic

import time { YearMonth }
import ./relief
import ./rent { Settlement }
import ./traffic { Catchment, Detour, Gate, Route, is_countable, is_during, is_footfall }
import ./units { LeasePercent, Money, Passengers, Traffic, are_distinct, is_nearest, whole }

// The traffic that the lease assumed.
pub type Baseline =
  | year_starting(YearMonth)  // the kiosk's own traffic in the same calendar month of that year
  | agreed(Passengers)        // the same number every month

pub type CalendarMonth = Int where 1 <= it <= 12, "must be a month from 1 to 12"

pub data Lease {
  minimum: Money,  // for each month
  percent_of_sales: LeasePercent,
  baseline: Baseline,
  relief: relief.Terms,
  first_month: YearMonth? = none,  // where runs are counted from, if it's not the first account
  last_month: YearMonth? = none,
  year_ends: CalendarMonth? = none,  // the month that ends each lease year, if they're trued up
}

// One month from the kiosk's books.
pub data Account {
  month: YearMonth,
  sales: Money,
  paid: Money,  // the rent paid for this month, less any credit already given for it
  minimum: Money? = none,  // in place of the lease's, as after a yearly rise
  percent_of_sales: LeasePercent? = none,  // likewise
  refunded: Money = 0,  // on a final year's last account, what's been returned for that year
}

pub data Kiosk {
  name: Text,
  frontage: List<Text>,  // the places from which a passenger can step up to it
  lease: Lease,
  accounts: List<Account>,
}

// One month of a kiosk's statement.
pub data Line {
  month: YearMonth,
  sales: Money,
  traffic: Traffic,
  is_low: Bool,
  in_relief: Bool,
  settlement: Settlement,
}

pub type Problem =
  | not_consecutive(previous: YearMonth, next: YearMonth)
  | baseline_too_late(start: YearMonth, month: YearMonth)
  | first_month_too_late(first_month: YearMonth, first_account: YearMonth)
  | after_last_month(last_month: YearMonth, last_account: YearMonth)
  | years_without_first_month
  | backdated_without_account(month: YearMonth)
  | misplaced_refund(month: YearMonth)
  | refund_too_large(month: YearMonth, refunded: Money, paid: Money)

Problem is Shown {
  fn text(self) -> Text {
    match self {
      :not_consecutive(previous, next) =>
        "its accounts must be for consecutive months, but {next} follows {previous}"
      :baseline_too_late(start, month) =>
        "its baseline year, which starts in {start}, must end before {month}"
      :first_month_too_late(first_month, first_account) =>
        "its first_month, {first_month}, is after its first account, which is for {first_account}"
      :after_last_month(last_month, last_account) =>
        "its last_month, {last_month}, is before its last account, which is for {last_account}"
      :years_without_first_month => "its lease has year_ends, so it needs a first_month"
      :backdated_without_account(month) =>
        "relief is backdated to {month}, so that month needs an account"
      :misplaced_refund(month) =>
        "refunded can only be on the last account of a final year, and {month} isn't one"
      :refund_too_large(month, refunded, paid) =>
        "refunded is {refunded} in {month}, but only {paid} was paid for that year"
    }
  }
}

// Returns the month of the baseline year that `month` is compared with.
fn baseline_month(start: YearMonth, month: YearMonth) -> YearMonth {
  claim fails == (start.months_until(month) < 12)
  claim if succeeds {
    result.month == month.month and 0 <= start.months_until(result) < 12
  }

  if start.months_until(month) < 12 { fail Problem.baseline_too_late(start, month) }
  YearMonth {
    year: if month.month < start.month { start.year + 1 } else { start.year },
    month: month.month,
  }
}

// Says that `traffic` is what this kiosk had in `month`, and what its lease compares that with.
spec fn is_traffic_of(kiosk: Kiosk, gates: [Gate], month: YearMonth, traffic: Traffic) -> Bool {
  is_footfall(traffic.actual, gates, kiosk.frontage, month) and match kiosk.lease.baseline {
    :agreed(passengers) => traffic.baseline == passengers
    :year_starting(start) => any earlier: YearMonth {
      earlier.month == month.month
        and 0 <= start.months_until(earlier) < 12
        and is_footfall(traffic.baseline, gates, kiosk.frontage, earlier)
    }
  }
}

// Says that `month` can be counted, and so can the month that it's compared with, in a baseline
// year that's already over.
spec fn is_measurable(kiosk: Kiosk, gates: [Gate], month: YearMonth) -> Bool {
  is_countable(gates, kiosk.frontage, month) and match kiosk.lease.baseline {
    :agreed(_) => true
    :year_starting(start) => start.months_until(month) >= 12 and any earlier: YearMonth {
      earlier.month == month.month
        and 0 <= start.months_until(earlier) < 12
        and is_countable(gates, kiosk.frontage, earlier)
    }
  }
}

fn Kiosk.traffic_in(self, catchment: Catchment, month: YearMonth) -> Traffic {
  proved require catchment.frontage == @frontage

  claim succeeds == is_measurable(self, catchment.gates, month)
  claim if succeeds { is_traffic_of(self, catchment.gates, month, result) }

  baseline = match @lease.baseline {
    :year_starting(start) => catchment.footfall(baseline_month(start, month))
    :agreed(passengers) => passengers
  }

  Traffic { actual: catchment.footfall(month), baseline }
}

// Says that `month` is the lease's first month or its last account's, or is between them. A kiosk
// with no accounts has no such months.
spec fn is_lease_month(kiosk: Kiosk, month: YearMonth) -> Bool {
  accounts = kiosk.accounts
  not accounts.is_empty()
    and (kiosk.lease.first_month else accounts[0].month).months_until(month) >= 0
    and month.months_until(accounts[accounts.size - 1].month) >= 0
}

// Returns the lease's first month, and how many months there are from it through the last account.
fn Kiosk.lease_span(self) -> (YearMonth, Size)? {
  last = try @accounts.last()
  first = @lease.first_month else @accounts[0].month
  (first, max(first.months_until(last.month) + 1, 0))
}

// Returns the months that runs are counted in, in order.
fn Kiosk.lease_months(self) -> List<YearMonth> {
  claim every month: YearMonth { result.has(month) == is_lease_month(self, month) }
  claim every at, month in result { result[0].months_until(month) == at }

  (first, count) = @lease_span() else return []
  months = List.filled_by(count, at => first.plus_months(at) else never)
  prove every month: YearMonth {
    if is_lease_month(self, month) { months[first.months_until(month)] == month }
  }

  months
}

// Returns the traffic in each of the lease's months, whether or not it has an account.
fn Kiosk.traffic_history(self, gates: [Gate]) -> List<Traffic> {
  proved require are_distinct(gates.map(gate => gate.name))

  claim succeeds == @lease_months().all(month => is_measurable(self, gates, month))
  claim if succeeds {
    result.size == @lease_months().size
      and every at, month in @lease_months() { is_traffic_of(self, gates, month, result[at]) }
  }

  catchment = Catchment(gates, @frontage)
  @lease_months().map(month => @traffic_in(catchment, month))
}

// Returns the positions of those of `months` that end a lease year.
fn Lease.year_ends_in(self, months: [YearMonth]) -> Set<Int> {
  claim every at, month in months { result.has(at) == (@year_ends == month.month) }

  var positions = Set<Int>()
  for at, month in months {
    if @year_ends == month.month { positions.add(at) }
  }

  positions
}

fn Lease.months_in_relief(self, history: [Traffic], year_ends: Set<Int>) -> List<Bool> {
  spec standings = history.map(traffic => @relief.standing(traffic))
  spec in_force = @relief.months_in_force(standings)

  claim result.size == history.size and every at in 0..history.size {
    relief.follows_terms(@relief, standings, in_force, at)
      and result[at] == (in_force[at] or relief.is_backdated(@relief, in_force, year_ends, at))
  }

  // A vendor only loses relief once passengers have been seen to come back, for long enough.
  claim every last in 1..history.size {
    if result[last - 1] and not result[last] {
      @relief.months_to_stop <= last + 1
        and every at in last + 1 - @relief.months_to_stop..last + 1 {
          history[at].baseline > 0
            and history[at].actual * whole >= history[at].baseline * @relief.threshold.units
        }
    }
  }

  @relief.months_in_relief(history.map(traffic => @relief.standing(traffic)), year_ends)
}

spec fn is_in_baseline_year(kiosk: Kiosk, month: YearMonth) -> Bool {
  kiosk.lease.baseline is :year_starting(start) and 0 <= start.months_until(month) < 12
}

spec fn bring_passengers(routes: [Route], kiosk: Kiosk) -> Bool {
  routes.any(route => route.share > 0 and route.via.any(place => kiosk.frontage.has(place)))
}

// Says that a share of some gate's passengers are routed past the kiosk, either usually, or in a
// month of its baseline year or its lease. Otherwise its lack of traffic shows no loss.
pub spec fn is_on_a_route(kiosk: Kiosk, gates: [Gate]) -> Bool {
  gates.any(
    gate => bring_passengers(gate.routes, kiosk)
      or gate.detours.any(
        detour => bring_passengers(detour.routes, kiosk) and any month: YearMonth {
          is_during(detour, month)
            and (is_in_baseline_year(kiosk, month) or is_lease_month(kiosk, month))
        }
      )
  )
}

internal fn Kiosk.has_route(self, gates: [Gate]) -> Bool {
  claim result == is_on_a_route(self, gates)

  gates.any(gate => @is_reached_by(gate.routes))
    or gates.any(
      gate => gate.detours.any(
        detour => @is_measured_during(detour) and @is_reached_by(detour.routes)
      )
    )
}

fn Kiosk.is_reached_by(self, routes: [Route]) -> Bool {
  claim result == bring_passengers(routes, self)

  routes.any(route => route.share > 0 and route.passes(@frontage))
}

fn Kiosk.is_measured_during(self, detour: Detour) -> Bool {
  claim result == any month: YearMonth {
    is_during(detour, month) and (is_in_baseline_year(self, month) or is_lease_month(self, month))
  }

  if @lease.baseline is :year_starting(start) and detour.covers_any(start, 12) { return true }
  (first, count) = @lease_span() else return false
  detour.covers_any(first, count)
}

// Says that a line's amounts come from this account and this lease. Settlement's own claims then
// fix the rent and the credit.
spec fn is_priced_by(lease: Lease, account: Account, line: Line) -> Bool {
  amounts = line.settlement
  line.month == account.month
    and line.sales == account.sales
    and amounts.paid == account.paid
    and amounts.full_minimum == (account.minimum else lease.minimum)
    and is_nearest(
      amounts.percentage_rent.units,
      account.sales.units * (account.percent_of_sales else lease.percent_of_sales).units,
      whole,
    )
    and if line.in_relief and line.traffic.actual < line.traffic.baseline {
      is_nearest(
        amounts.minimum.units,
        amounts.full_minimum.units * line.traffic.actual,
        line.traffic.baseline,
      )
    } else {
      amounts.minimum == amounts.full_minimum
    }
}

fn Lease.line_for(self, account: Account, traffic: Traffic, is_low: Bool, in_relief: Bool) -> Line {
  claim is_priced_by(self, account, result)
  claim result.traffic == traffic and result.is_low == is_low and result.in_relief == in_relief

  full_minimum = account.minimum else @minimum
  minimum = if in_relief { rent.reduced_minimum(full_minimum, traffic) } else { full_minimum }
  rate = account.percent_of_sales else @percent_of_sales
  percentage_rent = rent.percentage_rent(account.sales, rate)
  settlement = rent.settle(full_minimum, minimum, percentage_rent, account.paid)
  Line { month: account.month, sales: account.sales, traffic, is_low, in_relief, settlement }
}

// Says that a month with an account completes a run, which backdates the month before the first
// account.
pub spec fn omits_backdated_month(kiosk: Kiosk, gates: [Gate]) -> Bool {
  terms = kiosk.lease.relief
  kiosk.traffic_history(gates) returns history
    and relief.is_backdated(
      terms,
      terms.months_in_force(history.map(traffic => terms.standing(traffic))),
      kiosk.lease.year_ends_in(kiosk.lease_months()),
      history.size - kiosk.accounts.size - 1,
    )
}

// Says that the kiosk's accounts are for consecutive months of its lease, that every month of the
// lease can be measured, that a lease with years says when it begins, and that no month which the
// accounts backdate is left out.
pub spec fn has_sound_accounts(kiosk: Kiosk, gates: [Gate]) -> Bool {
  accounts = kiosk.accounts
  (kiosk.lease.year_ends is none or kiosk.lease.first_month is not none)
    and accounts.all(account => is_lease_month(kiosk, account.month))
    and accounts.all(
      account => account.month.months_until(kiosk.lease.last_month else account.month) >= 0
    )
    and every month: YearMonth {
      if is_lease_month(kiosk, month) { is_measurable(kiosk, gates, month) }
    }
    and every at in 1..accounts.size {
      accounts[at - 1].month.months_until(accounts[at].month) == 1
    }
    and not omits_backdated_month(kiosk, gates)
}

// Checks that the accounts are for consecutive months, and are neither before the lease nor after
// it.
internal fn Kiosk.check_order(self) {
  // Without a first month, accounts that begin midyear would pass for a short first year.
  if @lease.year_ends is not none and @lease.first_month is none {
    fail Problem.years_without_first_month
  }

  for at in 1..@accounts.size {
    previous = @accounts[at - 1].month
    next = @accounts[at].month
    if previous.months_until(next) != 1 { fail Problem.not_consecutive(previous, next) }
  }

  if @lease.first_month is some(first)
      and @accounts.first() is some(account)
      and first > account.month {
    fail Problem.first_month_too_late(first, account.month)
  }

  if @lease.last_month is some(last)
      and @accounts.last() is some(account)
      and last < account.month {
    fail Problem.after_last_month(last, account.month)
  }
}

// Returns a line for each of the kiosk's accounts. It has no relief before its lease's first month.
// Callers outside the library use `Airport.settle`, which checks the names and places first.
internal fn Kiosk.settle(self, gates: [Gate]) -> List<Line> {
  proved require are_distinct(gates.map(gate => gate.name))

  claim succeeds == has_sound_accounts(self, gates)
  claim if succeeds {
    result.size == @accounts.size and every at, line in result {
      is_traffic_of(self, gates, line.month, line.traffic)
        and line.is_low == @lease.relief.is_low(line.traffic)
        and is_priced_by(@lease, @accounts[at], line)
    }
  }

  // Relief follows the runs in all of the lease's months, and the lines are for the last of those.
  claim if succeeds {
    history = @traffic_history(gates)
    relieved = @lease.months_in_relief(history, @lease.year_ends_in(@lease_months()))
    history.size >= result.size and every at, line in result {
      position = history.size - result.size + at
      line.month == @lease_months()[position] and line.in_relief == relieved[position]
    }
  }

  // If one of the lines completes a run, the vendor gets a line for every month that it backdates.
  claim if succeeds and @lease.relief.backdate {
    terms = @lease.relief
    months = @lease_months()
    in_force = terms.months_in_force(@traffic_history(gates).map(each => terms.standing(each)))
    every last in 1..months.size {
      if in_force[last] and not in_force[last - 1] and months[last] >= @accounts[0].month {
        every month in max(last + 1 - terms.months_to_start, 0)..last {
          if every at in month..last { @lease.year_ends != months[at].month } {
            result.any(line => line.month == months[month] and line.in_relief)
          }
        }
      }
    }
  }

  claim if succeeds {
    every at in 1..result.size { result[at - 1].month.months_until(result[at].month) == 1 }
  }

  // The airport always keeps its share of sales, to within half a cent of rounding, and the vendor
  // never gets back more than they paid.
  claim if succeeds {
    every at, account in @accounts {
      kept =
        account.paid.units - result[at].settlement.credit.units + result[at].settlement.due.units
      rate = account.percent_of_sales else @lease.percent_of_sales
      kept * whole + whole / 2 > account.sales.units * rate.units
        and result[at].settlement.credit <= account.paid
    }
  }

  // A vendor never ends up paying more than they would with no relief clause, and never pays less
  // than the minimum for a month in which they lost no passengers.
  claim if succeeds {
    every at, account in @accounts {
      line = result[at]
      kept = account.paid.units - line.settlement.credit.units + line.settlement.due.units
      guaranteed = (account.minimum else @lease.minimum).units
      rate = account.percent_of_sales else @lease.percent_of_sales
      (kept <= guaranteed or kept * whole - whole / 2 <= account.sales.units * rate.units)
        and (kept >= guaranteed or line.traffic.actual < line.traffic.baseline)
    }
  }

  @check_order()

  months = @lease_months()
  prove every at, account in @accounts { @accounts[0].month.months_until(account.month) == at }
  prove months.size >= @accounts.size
  prove every at, account in @accounts {
    months[months.size - @accounts.size + at] == account.month
  }

  traffic = @traffic_history(gates)
  year_ends = @lease.year_ends_in(months)
  months_before = traffic.size - @accounts.size

  // With no line, the month's credit would never reach the vendor.
  standings = traffic.map(each => @lease.relief.standing(each))
  if @lease.relief.first_backdated_before(standings, year_ends, months_before) is some(month) {
    fail Problem.backdated_without_account(months[month])
  }

  in_relief = @lease.months_in_relief(traffic, year_ends)
  List.filled_by(@accounts.size, at => {
    month = months_before + at
    @lease.line_for(
      @accounts[at],
      traffic[month],
      @lease.relief.is_low(traffic[month]),
      in_relief[month],
    )
  })
}

// If the lease gives its first month, a kiosk's later accounts can be settled without the earlier
// ones, and get the same lines. They're refused only if they backdate a month that was left off.
pub proof fn earlier_accounts_change_nothing(kiosk: Kiosk, gates: [Gate], left_off: Size) {
  require are_distinct(gates.map(gate => gate.name))
  require kiosk.lease.first_month is not none and left_off <= kiosk.accounts.size

  spec later = Kiosk { ..kiosk, accounts: kiosk.accounts[left_off..] }
  claim if kiosk.settle(gates) returns lines and not omits_backdated_month(later, gates) {
    later.settle(gates) == lines[left_off..]
  }

  if kiosk.settle(gates) returns lines
      and left_off < kiosk.accounts.size
      and not omits_backdated_month(later, gates) {
    prove later.lease_months() == kiosk.lease_months()
    prove every at, traffic in later.traffic_history(gates) {
      traffic == kiosk.traffic_history(gates)[at]
    }

    prove every at, line in later.settle(gates) { line == lines[left_off + at] } by {
      spec other = lines[left_off + at]
      prove line.traffic == other.traffic
      prove line.in_relief == other.in_relief
      prove line.settlement.minimum == other.settlement.minimum
      prove line.settlement == other.settlement
    }
  }
}

// A new minimum or rate in the lease doesn't reprice an account that gives its own.
pub proof fn own_terms_fix_the_price(
  kiosk: Kiosk,
  gates: [Gate],
  minimum: Money,
  rate: LeasePercent,
) {
  require are_distinct(gates.map(gate => gate.name))

  spec amended = Kiosk { ..kiosk, lease: Lease { ..kiosk.lease, minimum, percent_of_sales: rate } }
  claim if kiosk.settle(gates) returns lines and amended.settle(gates) returns repriced {
    every at, account in kiosk.accounts {
      if account.minimum is not none and account.percent_of_sales is not none {
        repriced[at] == lines[at]
      }
    }
  }

  if kiosk.settle(gates) returns lines and amended.settle(gates) returns repriced {
    prove amended.lease_months() == kiosk.lease_months()
    prove every at, traffic in amended.traffic_history(gates) {
      traffic == kiosk.traffic_history(gates)[at]
    }

    prove amended.traffic_history(gates) == kiosk.traffic_history(gates)
    prove every at, account in kiosk.accounts {
      if account.minimum is not none and account.percent_of_sales is not none {
        repriced[at] == lines[at]
      }
    } by {
      prove repriced[at].traffic == lines[at].traffic
      prove repriced[at].in_relief == lines[at].in_relief
      prove repriced[at].settlement.minimum == lines[at].settlement.minimum
      prove repriced[at].settlement == lines[at].settlement
    }
  }
}

// Says that the lease backdates, and that these months are all low and none of them ends a lease
// year, so a later month could still bring them relief.
pub spec fn may_be_backdated(lease: Lease, lines: [Line]) -> Bool {
  lease.relief.backdate
    and every line in lines { line.is_low and lease.year_ends != line.month.month }
}

// Accounts that are accepted still are without the later ones, which can only complete more runs.
proof fn first_accounts_are_accepted(kiosk: Kiosk, gates: [Gate], kept: Size) {
  require are_distinct(gates.map(gate => gate.name))
  require 0 < kept <= kiosk.accounts.size and kiosk.settle(gates) succeeds

  spec earlier = Kiosk { ..kiosk, accounts: kiosk.accounts[..kept] }
  claim earlier.settle(gates) succeeds

  prove every at, account in kiosk.accounts {
    kiosk.accounts[0].month.months_until(account.month) == at
  }

  prove every month: YearMonth {
    if is_lease_month(earlier, month) { is_lease_month(kiosk, month) }
  }

  prove earlier.traffic_history(gates) succeeds and kiosk.traffic_history(gates) succeeds
  spec history = kiosk.traffic_history(gates)
  spec start = earlier.traffic_history(gates)
  prove start.size == history.size - kiosk.accounts.size + kept
  prove every at, month in earlier.lease_months() { month == kiosk.lease_months()[at] }
  prove every at, traffic in start { traffic == history[at] }

  spec terms = kiosk.lease.relief
  spec standings = history.map(traffic => terms.standing(traffic))
  prove start.map(traffic => terms.standing(traffic)) == standings[..start.size]
  relief.later_months_undo_no_backdating(
    terms,
    standings,
    kiosk.lease.year_ends_in(kiosk.lease_months()),
    start.size,
    kiosk.lease.year_ends_in(earlier.lease_months()),
    start.size - kept - 1,
  )
  prove not omits_backdated_month(kiosk, gates)
  prove not omits_backdated_month(earlier, gates)
}

// A month's line doesn't depend on the accounts that come after it, unless they backdate relief.
pub proof fn later_accounts_only_backdate(kiosk: Kiosk, gates: [Gate], kept: Size) {
  require are_distinct(gates.map(gate => gate.name))
  require kept <= kiosk.accounts.size

  spec earlier = Kiosk { ..kiosk, accounts: kiosk.accounts[..kept] }
  claim if kiosk.settle(gates) returns lines {
    earlier.settle(gates) returns before and before.size == kept and every at, line in before {
      line == lines[at]
        or (not line.in_relief
          and lines[at].in_relief
          and may_be_backdated(kiosk.lease, lines[at..kept]))
    }
  }

  if kiosk.settle(gates) returns lines and kept > 0 {
    first_accounts_are_accepted(kiosk, gates, kept)
    prove earlier.settle(gates) succeeds
    prove earlier.traffic_history(gates) succeeds and kiosk.traffic_history(gates) succeeds
    spec history = kiosk.traffic_history(gates)
    spec start = earlier.traffic_history(gates)
    prove start.size == history.size - kiosk.accounts.size + kept
    prove every at, month in earlier.lease_months() { month == kiosk.lease_months()[at] }
    prove every at, traffic in start { traffic == history[at] }

    spec terms = kiosk.lease.relief
    spec standings = history.map(traffic => terms.standing(traffic))
    spec year_ends = kiosk.lease.year_ends_in(kiosk.lease_months())
    relief.later_months_only_backdate(
      terms,
      standings,
      year_ends,
      start.size,
      kiosk.lease.year_ends_in(earlier.lease_months()),
    )
    prove start.map(traffic => terms.standing(traffic)) == standings[..start.size]
    prove every at, line in earlier.settle(gates) {
      if line.in_relief != lines[at].in_relief {
        lines[at].in_relief and may_be_backdated(kiosk.lease, lines[at..kept])
      }
    } by {
      spec skipped = history.size - lines.size
      prove every later in at..kept {
        if line.in_relief != lines[at].in_relief {
          lines[later].is_low and kiosk.lease.year_ends != lines[later].month.month
        }
      } by {
        prove standings[skipped + later] == :low and not year_ends.has(skipped + later)
        prove lines[later].month == kiosk.lease_months()[skipped + later]
        prove lines[later].traffic == history[skipped + later]
      }
    }

    prove every at, line in earlier.settle(gates) {
      if line.in_relief == lines[at].in_relief { line == lines[at] }
    } by {
      prove line.traffic == lines[at].traffic
      prove line.settlement.minimum == lines[at].settlement.minimum
      prove line.settlement == lines[at].settlement
    }
  }
}

// Against the same lease without `backdate`, no month's rent is higher, or below what's owed on its
// sales. The only lines that differ are those of low months that gain relief.
pub proof fn backdating_never_raises_rent(kiosk: Kiosk, gates: [Gate]) {
  require are_distinct(gates.map(gate => gate.name))

  spec terms = relief.Terms { ..kiosk.lease.relief, backdate: false }
  spec plain = Kiosk { ..kiosk, lease: Lease { ..kiosk.lease, relief: terms } }
  claim if kiosk.settle(gates) returns lines {
    plain.settle(gates) returns plain_lines and every at, line in lines {
      other = plain_lines[at]
      other.settlement.percentage_rent <= line.settlement.rent <= other.settlement.rent
        and (line == other or (line.is_low and line.in_relief and not other.in_relief))
    }
  }

  if kiosk.settle(gates) succeeds {
    prove plain.settle(gates) succeeds
    prove plain.lease_months() == kiosk.lease_months()
    prove every at, traffic in plain.traffic_history(gates) {
      traffic == kiosk.traffic_history(gates)[at]
    }

    prove plain.traffic_history(gates) == kiosk.traffic_history(gates)
    prove every at, line in kiosk.settle(gates) {
      other = plain.settle(gates)[at]
      line.traffic == other.traffic
        and line.settlement.percentage_rent == other.settlement.percentage_rent
    }

    prove every at, line in kiosk.settle(gates) {
      other = plain.settle(gates)[at]
      if line.in_relief != other.in_relief { line.is_low and line.in_relief }
    }

    prove every at, line in kiosk.settle(gates) {
      other = plain.settle(gates)[at]
      if line.in_relief == other.in_relief { line.settlement.minimum == other.settlement.minimum }
    }
  }
}
