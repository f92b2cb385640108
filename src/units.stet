// The quantities that the other modules share.
import format
import json { Json }

// An exact amount in the lease's currency. It has the arithmetic and the JSON reader, and may be
// negative, as the difference of two payments may be.
pub type Amount = Decimal(2)

// An Amount that isn't negative, which is what the records and the statements hold.
pub type Money = Amount where it >= 0, "can't be negative"

// Returns none if the sum doesn't fit.
pub fn total(amounts: [Money]) -> Money? {
  claim (result is none) == (amounts.sum(amount => amount.units) > Int.max_value())
  claim if result is some(sum) { sum.units == amounts.sum(amount => amount.units) }

  cents = try Int.of(amounts.sum(amount => i128(amount.units)))
  Money.of(Amount.units(cents))
}

// Any number in percent. Like Amount, it has the arithmetic and the JSON reader, and no range.
pub type Percentage = Decimal(2)

// A Percentage that's a share of a whole, such as the passengers who take one route.
pub type Percent = Percentage where 0 <= it <= 100, "must be a percentage from 0 to 100"

// A threshold or a share of sales. One below 1% was surely meant as a fraction.
pub type LeasePercent = Percent
  where it == 0 or it >= 1, "is in percent, so it must be 0 or at least 1 (write 80 for 80%)"

pub Amount is Json {
  fn put_to(self, edit out: json.Out, _: format.Levels) { out.put_units(@units, 2) }

  fn get_from<I: format.Reader of json.In>(edit input: I, _: format.Levels) -> Amount? {
    Amount.units(try read_hundredths(edit input))
  }
}

pub Percentage is Json {
  fn put_to(self, edit out: json.Out, _: format.Levels) { out.put_units(@units, 2) }

  fn get_from<I: format.Reader of json.In>(edit input: I, _: format.Levels) -> Percentage? {
    Percentage.units(try read_hundredths(edit input))
  }
}

// Reads a number as any Decimal(2) is read, but refuses a third digit after the point, even a 0.
// Whoever writes 9.000 may well mean nine thousand.
fn read_hundredths<I: format.Reader of json.In>(edit input: I) -> Int? {
  (written, hundredths) = try input.own(reader => {
    var ahead = copy reader
    (ahead.digits() else "", try reader.units(2))
  })

  accepted = if digits_after_point(written) <= 2 { some(hundredths) } else { none }
  input.read_or_unfit(accepted, "must have at most 2 digits after the point")
}

const digits = ascii_set("0123456789")

// Counts the digits between a number's point and any exponent.
fn digits_after_point(number: Str) -> Int {
  fraction = number.cut('.').1 else return 0
  fraction.skip(0, digits)
}

expect ["9000", "9.5", "9.000", "9.00e3", "9.000E+3"].map(digits_after_point) == [0, 1, 3, 2, 3]

// 100%, in the hundredths of a percent that a Percent's `units` counts.
pub const whole = 10_000

pub type Passengers = Int where it >= 0, "can't be negative"

// The passengers who walked past a kiosk in one month, and the number that its lease assumed.
pub data Traffic { actual: Passengers, baseline: Passengers }

pub fn Traffic.lost(self) -> Passengers {
  claim result == max(@baseline - @actual, 0)

  if @actual < @baseline { @baseline - @actual } else { 0 }
}

expect Traffic { actual: 60, baseline: 100 }.lost() == 40
expect Traffic { actual: 130, baseline: 100 }.lost() == 0

// Says that `rounded` is `numerator / denominator` to the nearest whole number, with halves going
// up.
pub spec fn is_nearest(rounded: Int, numerator: Int, denominator: Int) -> Bool {
  -denominator < 2 * (rounded * denominator - numerator) <= denominator
}

// Says that any two names differ in more than the case of A to Z, and spaces at either end.
pub spec fn are_distinct(names: [Text]) -> Bool {
  every i in 0..names.size {
    every j in 0..i {
      names[i].trim_chars(" ").lower_ascii() != names[j].trim_chars(" ").lower_ascii()
    }
  }
}
