// Prices one account under its lease.
part of kiosk

// Says that a line's amounts come from this account and this lease. Settlement's own claims then
// fix the rent and the credit.
spec fn is_priced_by(lease: Lease, account: Account, line: Line) -> Bool {
  amounts = line.settlement
  line.month == account.month
    and line.sales == account.sales
    and amounts.paid == account.paid
    and amounts.full_minimum == (account.minimum else lease.minimum)
    and is_nearest(
      amounts.percentage_rent.units,
      account.sales.units * (account.percent_of_sales else lease.percent_of_sales).units,
      whole,
    )
    and if line.in_relief and line.traffic.actual < line.traffic.baseline {
      is_nearest(
        amounts.minimum.units,
        amounts.full_minimum.units * line.traffic.actual,
        line.traffic.baseline,
      )
    } else {
      amounts.minimum == amounts.full_minimum
    }
}

fn Lease.line_for(self, account: Account, traffic: Traffic, is_low: Bool, in_relief: Bool) -> Line {
  claim is_priced_by(self, account, result)
  claim result.traffic == traffic and result.is_low == is_low and result.in_relief == in_relief

  full_minimum = account.minimum else @minimum
  minimum = if in_relief { rent.reduced_minimum(full_minimum, traffic) } else { full_minimum }
  rate = account.percent_of_sales else @percent_of_sales
  percentage_rent = rent.percentage_rent(account.sales, rate)
  settlement = rent.settle(full_minimum, minimum, percentage_rent, account.paid)
  Line { month: account.month, sales: account.sales, traffic, is_low, in_relief, settlement }
}
