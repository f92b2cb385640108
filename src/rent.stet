// Works out one month's rent, and resettles it against what was paid.
must not panic

import ./units { Money, Percent, Traffic, is_nearest, whole }

pub type Settlement {
  pub readonly full_minimum: Money,
  pub readonly minimum: Money,  // after any relief
  pub readonly percentage_rent: Money,
  pub readonly rent: Money,
  pub readonly relief: Money,  // how much less the rent is than it would have been
  pub readonly paid: Money,
  pub readonly credit: Money,  // what the airport owes the vendor
  pub readonly due: Money,     // what the vendor still owes the airport
}
  claim @rent == max(@minimum, @percentage_rent)
  claim @rent + @relief == max(@full_minimum, @percentage_rent)
  claim @minimum <= @full_minimum
  // The month ends square, money moves only one way, and none is returned that wasn't paid.
  claim @paid - @credit + @due == @rent
  claim @credit == 0 or @due == 0
  claim @credit <= @paid

pub fn percentage_rent(sales: Money, rate: Percent) -> Money {
  claim is_nearest(result.units, sales.units * rate.units, whole)

  // The claims share `whole` with the code, so this one pins its scale.
  claim if rate == 100 { result == sales }

  sales.mul_div(rate.units, whole, :half_up) else never
}

// Lowers the minimum by the share of the baseline traffic that was lost.
pub fn reduced_minimum(minimum: Money, traffic: Traffic) -> Money {
  claim result <= minimum
  claim if traffic.actual >= traffic.baseline {
    result == minimum
  } else {
    is_nearest(result.units, minimum.units * traffic.actual, traffic.baseline)
  }

  if traffic.actual >= traffic.baseline { return minimum }
  minimum.mul_div(traffic.actual, traffic.baseline, :half_up) else never
}

// `minimum` is the one that applies, which is `full_minimum` in a month without relief.
pub fn settle(
  full_minimum: Money,
  minimum: Money,
  percentage_rent: Money,
  paid: Money,
) -> Settlement {
  require minimum <= full_minimum

  claim result.full_minimum == full_minimum and result.minimum == minimum
  claim result.percentage_rent == percentage_rent and result.paid == paid

  rent = max(minimum, percentage_rent)
  Settlement {
    full_minimum,
    minimum,
    percentage_rent,
    rent,
    relief: max(full_minimum, percentage_rent) - rent,
    paid,
    credit: if paid > rent { paid - rent } else { 0 },
    due: if rent > paid { rent - paid } else { 0 },
  }
}
