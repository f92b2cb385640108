// Works out which months a lease covers, and checks that its dates fit its accounts.
part of kiosk

// Says that `month` is the lease's first month or its last account's, or is between them. A kiosk
// with no accounts has no such months.
spec fn is_lease_month(kiosk: Kiosk, month: YearMonth) -> Bool {
  accounts = kiosk.accounts
  not accounts.is_empty()
    and (kiosk.lease.first_month else accounts[0].month).months_until(month) >= 0
    and month.months_until(accounts[accounts.size - 1].month) >= 0
}

// Returns the lease's first month, and how many months there are from it through the last account.
fn Kiosk.lease_span(self) -> (YearMonth, Size)? {
  last = try @accounts.last()
  first = @lease.first_month else @accounts[0].month
  (first, max(first.months_until(last.month) + 1, 0))
}

// Returns the months that runs are counted in, in order.
fn Kiosk.lease_months(self) -> List<YearMonth> {
  claim every month: YearMonth { result.has(month) == is_lease_month(self, month) }
  claim every at, month in result { result[0].months_until(month) == at }

  (first, count) = @lease_span() else return []
  months = List.filled_by(count, at => first.plus_months(at) else never)
  prove every month: YearMonth {
    if is_lease_month(self, month) { months[first.months_until(month)] == month }
  }

  months
}

// Returns the positions of those of `months` that end a lease year.
fn Lease.year_end_positions(self, months: [YearMonth]) -> Set<Int> {
  claim every at, month in months { result.has(at) == (@year_ends == month.month) }

  var positions = Set<Int>()
  for at, month in months {
    if @year_ends == month.month { positions.add(at) }
  }

  positions
}

// Returns the first thing that's wrong with the kiosk's dates: lease years with no first month,
// accounts that aren't for consecutive months, or an account before the lease or after it.
internal fn Kiosk.problem_with_dates(self) -> Problem? {
  // Without a first month, accounts that begin midyear would pass for a short first year.
  if @lease.year_ends is not none and @lease.first_month is none {
    return Problem.years_without_first_month
  }

  for at in 1..@accounts.size {
    previous = @accounts[at - 1].month
    next = @accounts[at].month
    if previous.months_until(next) != 1 { return Problem.not_consecutive(previous, next) }
  }

  if @lease.first_month is some(first)
      and @accounts.first() is some(account)
      and first > account.month {
    return Problem.first_month_too_late(first, account.month)
  }

  if @lease.last_month is some(last)
      and @accounts.last() is some(account)
      and last < account.month {
    return Problem.after_last_month(last, account.month)
  }

  none
}
