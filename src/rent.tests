test "the percentage rent is rounded to the nearest cent, and a half goes up" {
  expect percentage_rent(50_000, 12.5) == 6_250
  expect percentage_rent(0.04, 10) == 0
  expect percentage_rent(0.05, 10) == 0.01
}

test "the minimum falls with the traffic, and doesn't rise with it" {
  expect reduced_minimum(9_000, Traffic { actual: 400, baseline: 1_000 }) == 3_600
  expect reduced_minimum(100, Traffic { actual: 2, baseline: 3 }) == 66.67
  expect reduced_minimum(9_000, Traffic { actual: 0, baseline: 1_000 }) == 0
  expect reduced_minimum(9_000, Traffic { actual: 1_500, baseline: 1_000 }) == 9_000
  expect reduced_minimum(9_000, Traffic { actual: 0, baseline: 0 }) == 9_000
}

test "the largest amounts don't overflow" {
  most: Money = 92_233_720_368_547_758.07
  traffic = Traffic { actual: Int.max_value() - 1, baseline: Int.max_value() }
  expect percentage_rent(most, 100) == most
  expect reduced_minimum(most, traffic) == most - 0.01
}

test "the credit stops at the percentage rent" {
  expect settle(full_minimum: 9_000, minimum: 3_600, percentage_rent: 5_000, paid: 9_000)
    is Settlement { rent: 5_000, relief: 4_000, credit: 4_000, due: 0, .. }
}

test "a kiosk that pays on its sales gains nothing from a lower minimum" {
  expect settle(full_minimum: 9_000, minimum: 3_600, percentage_rent: 9_500, paid: 9_500)
    is Settlement { rent: 9_500, relief: 0, credit: 0, due: 0, .. }
}

test "relief on unpaid rent lowers the debt, and isn't paid out" {
  expect settle(full_minimum: 9_000, minimum: 3_600, percentage_rent: 2_000, paid: 1_000)
    is Settlement { rent: 3_600, relief: 5_400, credit: 0, due: 2_600, .. }
}
