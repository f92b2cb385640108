// Settles a kiosk's accounts, from its traffic, its months of relief and their prices.
part of kiosk

// Says that a month with an account completes a run, which backdates the month before the first
// account.
pub spec fn omits_backdated_month(kiosk: Kiosk, gates: [Gate]) -> Bool {
  terms = kiosk.lease.relief
  kiosk.traffic_history(gates) returns history
    and relief.is_backdated(
      terms,
      terms.months_in_force(history.map(traffic => terms.standing(traffic))),
      kiosk.lease.year_end_positions(kiosk.lease_months()),
      history.size - kiosk.accounts.size - 1,
    )
}

// Says that the kiosk's accounts are for consecutive months of its lease, that every month of the
// lease can be measured, that a lease with years says when it begins, and that no month which the
// accounts backdate is left out.
pub spec fn has_sound_accounts(kiosk: Kiosk, gates: [Gate]) -> Bool {
  accounts = kiosk.accounts
  (kiosk.lease.year_ends is none or kiosk.lease.first_month is not none)
    and accounts.all(account => is_lease_month(kiosk, account.month))
    and accounts.all(
      account => account.month.months_until(kiosk.lease.last_month else account.month) >= 0
    )
    and every month: YearMonth {
      if is_lease_month(kiosk, month) { is_measurable(kiosk, gates, month) }
    }
    and every at in 1..accounts.size {
      accounts[at - 1].month.months_until(accounts[at].month) == 1
    }
    and not omits_backdated_month(kiosk, gates)
}

// Returns a line for each of the kiosk's accounts. It has no relief before its lease's first month.
// Callers outside the library use `Airport.settle`, which checks the names and places first.
internal fn Kiosk.settle(self, gates: [Gate]) -> List<Line> {
  proved require are_distinct(gates.map(gate => gate.name))

  claim succeeds == has_sound_accounts(self, gates)
  claim if succeeds {
    result.size == @accounts.size and every at, line in result {
      is_traffic_of(self, gates, line.month, line.traffic)
        and line.is_low == @lease.relief.is_low(line.traffic)
        and is_priced_by(@lease, @accounts[at], line)
    }
  }

  // Relief follows the runs in all of the lease's months, and the lines are for the last of those.
  claim if succeeds {
    terms = @lease.relief
    standings = @traffic_history(gates).map(each => terms.standing(each))
    relieved = terms.months_in_relief(standings, @lease.year_end_positions(@lease_months()))
    standings.size >= result.size and every at, line in result {
      position = standings.size - result.size + at
      line.month == @lease_months()[position] and line.in_relief == relieved[position]
    }
  }

  // If one of the lines completes a run, the vendor gets a line for every month that it backdates.
  claim if succeeds and @lease.relief.backdate {
    terms = @lease.relief
    months = @lease_months()
    in_force = terms.months_in_force(@traffic_history(gates).map(each => terms.standing(each)))
    every last in 1..months.size {
      if in_force[last] and not in_force[last - 1] and months[last] >= @accounts[0].month {
        every earlier in max(last + 1 - terms.months_to_start, 0)..last {
          if every at in earlier..last { @lease.year_ends != months[at].month } {
            result.any(line => line.month == months[earlier] and line.in_relief)
          }
        }
      }
    }
  }

  claim if succeeds {
    every at in 1..result.size { result[at - 1].month.months_until(result[at].month) == 1 }
  }

  // The airport always keeps its share of sales, to within half a cent of rounding, and the vendor
  // never gets back more than they paid.
  claim if succeeds {
    every at, account in @accounts {
      kept =
        account.paid.units - result[at].settlement.credit.units + result[at].settlement.due.units
      rate = account.percent_of_sales else @lease.percent_of_sales
      kept * whole + whole / 2 > account.sales.units * rate.units
        and result[at].settlement.credit <= account.paid
    }
  }

  // A vendor never ends up paying more than they would with no relief clause, and never pays less
  // than the minimum for a month in which they lost no passengers.
  claim if succeeds {
    every at, account in @accounts {
      line = result[at]
      kept = account.paid.units - line.settlement.credit.units + line.settlement.due.units
      guaranteed = (account.minimum else @lease.minimum).units
      rate = account.percent_of_sales else @lease.percent_of_sales
      (kept <= guaranteed or kept * whole - whole / 2 <= account.sales.units * rate.units)
        and (kept >= guaranteed or line.traffic.actual < line.traffic.baseline)
    }
  }

  if @problem_with_dates() is some(problem) { fail problem }

  months = @lease_months()
  prove every at, account in @accounts { @accounts[0].month.months_until(account.month) == at }
  prove months.size >= @accounts.size
  prove every at, account in @accounts {
    months[months.size - @accounts.size + at] == account.month
  }

  terms = @lease.relief
  traffic = @traffic_history(gates)
  standings = traffic.map(each => terms.standing(each))
  year_end_positions = @lease.year_end_positions(months)
  skipped = traffic.size - @accounts.size  // how many of the lease's months have no account

  // With no line, the month's credit would never reach the vendor.
  if terms.first_backdated_before(standings, year_end_positions, skipped) is some(position) {
    fail Problem.backdated_without_account(months[position])
  }

  in_relief = terms.months_in_relief(standings, year_end_positions)
  lines = List.filled_by(@accounts.size, at => {
    position = skipped + at
    is_low = terms.is_low(traffic[position])
    @lease.line_for(@accounts[at], traffic[position], is_low, in_relief[position])
  })

  // This gives the prover each backdated month's line, which otherwise takes it a long search.
  prove every position in skipped..months.size {
    line = lines[position - skipped]
    line.month == months[position] and line.in_relief == in_relief[position]
  }

  lines
}
