// Decides in which months a kiosk has relief.
must not panic

import ./units { LeasePercent, Traffic, whole }

pub type MonthCount = Int where it >= 1, "must be at least 1"

pub data Terms {
  threshold: LeasePercent,  // Traffic is low when it's below this share of the baseline.
  months_to_start: MonthCount,
  months_to_stop: MonthCount,
  backdate: Bool = false,  // whether the earlier months of a run that starts relief get it too
}

pub fn Terms.is_low(self, traffic: Traffic) -> Bool {
  claim result == (traffic.actual * whole < traffic.baseline * @threshold.units)

  i128(traffic.actual) * whole < i128(traffic.baseline) * i128(@threshold.units)
}

// Which kind of run a month counts toward. One whose baseline is 0 shows nothing either way.
pub type Standing = low | recovered | no_baseline

pub fn Terms.standing(self, traffic: Traffic) -> Standing {
  claim (result == :low) == @is_low(traffic)
  claim (result == :no_baseline) == (traffic.baseline == 0)

  if traffic.baseline == 0 { :no_baseline } else if @is_low(traffic) { :low } else { :recovered }
}

// Says that the `length` months that end with month `last` all had this standing.
pub spec fn ends_run(standings: [Standing], last: Int, length: Int, standing: Standing) -> Bool {
  length <= last + 1 <= standings.size
    and every month in last + 1 - length..last + 1 { standings[month] == standing }
}

// Takes the standing of each of a series of consecutive months, and returns whether each has
// relief. `year_ends` has the positions of those that end a lease year. Relief is never backdated
// across one, since that would change a year that's already final.
pub fn Terms.months_in_relief(
  self,
  standings: [Standing],
  year_ends: Set<Int> = Set(),
) -> List<Bool> {
  spec in_force = @months_in_force(standings)

  claim result.size == standings.size
  claim every month in 0..standings.size {
    result[month] == (in_force[month] or is_backdated(self, in_force, year_ends, month))
  }

  // A month is only backdated if it's a low month of a completed run.
  claim every month in 0..standings.size {
    if result[month] and not in_force[month] {
      standings[month] == :low and any last in month + 1..standings.size {
        ends_run(standings, last, @months_to_start, :low) and last - month < @months_to_start
      }
    }
  }

  // A vendor still only gains relief in a low month, and its end isn't moved.
  claim every month in 1..standings.size {
    if result[month] and not result[month - 1] { standings[month] == :low }
  }

  claim every month in 1..standings.size {
    (result[month - 1] and not result[month]) == (in_force[month - 1] and not in_force[month])
  }

  var in_relief = @months_in_force(standings)
  if not @backdate { return in_relief }

  // A low month that leads into relief is part of the run that started it.
  for month in reverse 0..standings.size - 1 {
    invariant in_relief.size == standings.size and every at in 0..standings.size {
      in_relief[at]
        == (in_force[at] or (at >= month and is_backdated(self, in_force, year_ends, at)))
    }

    if standings[month] == :low and in_relief[month + 1] and not year_ends.has(month) {
      in_relief[month] = true
    }
  }

  in_relief
}

// Says that the lease backdates, and that `month` is an earlier month of a run that starts relief
// in the same lease year.
pub spec fn is_backdated(terms: Terms, in_force: [Bool], year_ends: Set<Int>, month: Int) -> Bool {
  terms.backdate and month >= 0 and any start in month + 1..in_force.size {
    in_force[start]
      and not in_force[start - 1]
      and start - month < terms.months_to_start
      and every at in month..start { not year_ends.has(at) }
  }
}

// Returns the earliest month before `first` that's backdated by a run completed from `first` on.
pub fn Terms.first_backdated_before(
  self,
  standings: [Standing],
  year_ends: Set<Int>,
  first: Size,
) -> Size? {
  require first <= standings.size

  // A run that reaches any month before `first` reaches the last of them.
  claim (result is not none)
    == is_backdated(self, @months_in_force(standings), year_ends, first - 1)
  claim if result is some(month) { month < first }

  proof later_months_change_nothing(self, standings, first)

  // They're the months that have no relief until the later ones are counted.
  before = @months_in_relief(standings[..first], year_ends)
  after = @months_in_relief(standings, year_ends)
  for month in 0..first {
    if after[month] and not before[month] { return month }
  }

  none
}

// Returns whether each month has relief, before any backdating. A change takes effect in the month
// that completes its run.
internal fn Terms.months_in_force(self, standings: [Standing]) -> List<Bool> {
  claim result.size == standings.size
  claim every month in 0..standings.size { follows_terms(self, standings, result, month) }

  // The airport never gives relief to a kiosk that hasn't had enough low months.
  claim every month in 0..standings.size {
    if result[month] {
      standings[..month + 1].count(standing => standing == :low) >= @months_to_start
    }
  }

  // A vendor only gains relief in a low month, and only loses it in a recovered one.
  claim every month in 1..standings.size {
    if result[month] != result[month - 1] {
      standings[month] == if result[month] { :low } else { :recovered }
    }
  }

  var in_relief = List<Bool>(), is_on = false
  var run = 0  // How many months in a row have counted toward a change.
  for month, standing in standings {
    // `run` is the whole of the current run, and is still too short to change anything.
    invariant 0 <= run <= month and run < (if is_on { @months_to_stop } else { @months_to_start })
    invariant every earlier in month - run..month {
      counts_toward_change(standings[earlier], is_on)
    }

    invariant run == month or not counts_toward_change(standings[month - run - 1], is_on)

    run = if counts_toward_change(standing, is_on) { run + 1 } else { 0 }
    if run == (if is_on { @months_to_stop } else { @months_to_start }) {
      is_on = not is_on
      run = 0
    }

    in_relief.push(is_on)
  }

  in_relief
}

fn counts_toward_change(standing: Standing, in_relief: Bool) -> Bool {
  standing == if in_relief { :recovered } else { :low }
}

// The lease's rule for one month: relief changes when a run is complete, and at no other time.
pub spec fn follows_terms(
  terms: Terms,
  standings: [Standing],
  in_relief: [Bool],
  month: Int,
) -> Bool {
  0 <= month < in_relief.size
    and in_relief[month]
      == if month > 0 and in_relief[month - 1] {
        not ends_run(standings, month, terms.months_to_stop, :recovered)
      } else {
        ends_run(standings, month, terms.months_to_start, :low)
      }
}

// A vendor only loses relief once passengers have been seen to come back, for long enough.
pub proof fn relief_lasts_until_traffic_returns(
  terms: Terms,
  history: [Traffic],
  year_ends: Set<Int>,
) {
  spec in_relief = terms.months_in_relief(history.map(each => terms.standing(each)), year_ends)
  claim every last in 1..history.size {
    if in_relief[last - 1] and not in_relief[last] {
      terms.months_to_stop <= last + 1 and every at in last + 1 - terms.months_to_stop..last + 1 {
        history[at].baseline > 0
          and history[at].actual * whole >= history[at].baseline * terms.threshold.units
      }
    }
  }
}

// Before any backdating, whether a month has relief doesn't depend on the months after it.
pub proof fn later_months_change_nothing(terms: Terms, standings: [Standing], kept: Size) {
  require kept <= standings.size

  claim every month in 0..kept {
    terms.months_in_force(standings[..kept])[month] == terms.months_in_force(standings)[month]
  }
}

// Later months can only backdate relief, into a closing run of low months whose year hasn't ended.
pub proof fn later_months_only_backdate(
  terms: Terms,
  standings: [Standing],
  year_ends: Set<Int>,
  kept: Size,
  kept_year_ends: Set<Int>,
) {
  require kept <= standings.size
  require every month in 0..kept { kept_year_ends.has(month) == year_ends.has(month) }

  spec before = terms.months_in_relief(standings[..kept], kept_year_ends)
  spec after = terms.months_in_relief(standings, year_ends)
  claim every month in 0..kept {
    if before[month] != after[month] {
      terms.backdate
        and after[month]
        and every at in month..kept { standings[at] == :low and not year_ends.has(at) }
    }
  }

  later_months_change_nothing(terms, standings, kept)
}

// A month that's backdated still is once there are later months.
pub proof fn later_months_undo_no_backdating(
  terms: Terms,
  standings: [Standing],
  year_ends: Set<Int>,
  kept: Size,
  kept_year_ends: Set<Int>,
  month: Int,
) {
  require kept <= standings.size
  require every at in 0..kept { kept_year_ends.has(at) == year_ends.has(at) }

  claim if is_backdated(terms, terms.months_in_force(standings[..kept]), kept_year_ends, month) {
    is_backdated(terms, terms.months_in_force(standings), year_ends, month)
  }

  later_months_change_nothing(terms, standings, kept)
}
