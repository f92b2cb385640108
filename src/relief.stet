// Decides in which months a kiosk has relief.
must not panic

import ./units { Percent, Traffic, whole }

pub type MonthCount = Int where it >= 1, "must be at least 1"

pub data Terms {
  threshold: Percent,  // Traffic is low when it's below this share of the baseline.
  months_to_start: MonthCount,
  months_to_stop: MonthCount,
}

pub fn Terms.is_low(self, traffic: Traffic) -> Bool {
  claim result == (traffic.actual * whole < traffic.baseline * @threshold.units)

  i128(traffic.actual) * whole < i128(traffic.baseline) * i128(@threshold.units)
}

// Says that the `length` months that end with month `last` were all low, or if `is_low` is false,
// that none of them was.
pub spec fn ends_run(lows: [Bool], last: Int, length: Int, is_low: Bool) -> Bool {
  length <= last + 1 <= lows.size
    and every month in last + 1 - length..last + 1 { lows[month] == is_low }
}

// Takes whether each of a series of consecutive months was low, and returns whether each has
// relief. A change takes effect in the month that completes its run.
pub fn Terms.months_in_relief(self, lows: [Bool]) -> List<Bool> {
  claim result.size == lows.size
  claim every month in 0..lows.size { follows_terms(self, lows, result, month) }

  // The airport never gives relief to a kiosk that hasn't had enough low months.
  claim every month in 0..lows.size {
    if result[month] {
      lows[..month + 1].count(is_low => is_low) >= @months_to_start
    }
  }

  // A vendor never loses relief in a low month, and never gains it in another.
  claim every month in 1..lows.size {
    if result[month] != result[month - 1] { result[month] == lows[month] }
  }

  var in_relief = List<Bool>(), is_on = false
  var run = 0  // How many months in a row have counted toward a change.
  for month, is_low in lows {
    // `run` is the whole of the current run, and is still too short to change anything.
    invariant 0 <= run <= month and run < (if is_on { @months_to_stop } else { @months_to_start })
    invariant every earlier in month - run..month { lows[earlier] != is_on }
    invariant run == month or lows[month - run - 1] == is_on

    run = if is_low != is_on { run + 1 } else { 0 }
    if run == (if is_on { @months_to_stop } else { @months_to_start }) {
      is_on = not is_on
      run = 0
    }

    in_relief.push(is_on)
  }

  in_relief
}

// The lease's rule for one month: relief changes when a run is complete, and at no other time.
pub spec fn follows_terms(terms: Terms, lows: [Bool], in_relief: [Bool], month: Int) -> Bool {
  0 <= month < in_relief.size
    and in_relief[month]
      == if month > 0 and in_relief[month - 1] {
        not ends_run(lows, month, terms.months_to_stop, false)
      } else {
        ends_run(lows, month, terms.months_to_start, true)
      }
}
