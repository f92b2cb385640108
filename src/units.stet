// The quantities that the other modules share.

// An exact amount in the lease's currency.
pub type Amount = Decimal(2)
pub type Money = Amount where it >= 0, "can't be negative"

// Returns none if the sum doesn't fit.
pub fn total(amounts: [Money]) -> Money? {
  claim (result is none) == (amounts.sum(amount => amount.units) > Int.max_value())
  claim if result is some(sum) { sum.units == amounts.sum(amount => amount.units) }

  cents = try Int.of(amounts.sum(amount => i128(amount.units)))
  Money.of(Amount.units(cents))
}

pub type Percentage = Decimal(2)
pub type Percent = Percentage where 0 <= it <= 100, "must be a percentage from 0 to 100"

// 100%, in the hundredths of a percent that a Percent's `units` counts.
pub const whole = 10_000

pub type Passengers = Int where it >= 0, "can't be negative"

// The passengers who walked past a kiosk in one month, and the number that its lease assumed.
pub data Traffic { actual: Passengers, baseline: Passengers }

pub fn Traffic.lost(self) -> Passengers {
  claim result == max(@baseline - @actual, 0)

  if @actual < @baseline { @baseline - @actual } else { 0 }
}

expect Traffic { actual: 60, baseline: 100 }.lost() == 40
expect Traffic { actual: 130, baseline: 100 }.lost() == 0

// Says that `rounded` is `numerator / denominator` to the nearest whole number, with halves going
// up.
pub spec fn is_nearest(rounded: Int, numerator: Int, denominator: Int) -> Bool {
  -denominator < 2 * (rounded * denominator - numerator) <= denominator
}

// Says that any two names differ in more than the case of A to Z, and spaces at either end.
pub spec fn are_distinct(names: [Text]) -> Bool {
  every i in 0..names.size {
    every j in 0..i {
      names[i].trim_chars(" ").lower_ascii() != names[j].trim_chars(" ").lower_ascii()
    }
  }
}
