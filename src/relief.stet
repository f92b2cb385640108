// Decides in which months a kiosk has relief. It knows no calendar: it's given a list of
// consecutive months, and refers to each by its position in that list.
must not panic

import ./units { LeasePercent, Traffic, whole }

pub type MonthCount = Int where it >= 1, "must be at least 1"

pub data Terms {
  threshold: LeasePercent,  // Traffic is low when it's below this share of the baseline.
  months_to_start: MonthCount,
  months_to_stop: MonthCount,
  backdate: Bool = false,  // whether the earlier months of a run that starts relief get it too
}

pub fn Terms.is_low(self, traffic: Traffic) -> Bool {
  claim result == (traffic.actual * whole < traffic.baseline * @threshold.units)

  i128(traffic.actual) * whole < i128(traffic.baseline) * i128(@threshold.units)
}

// Which kind of run a month counts toward. One whose baseline is 0 shows nothing either way.
pub type Standing = low | recovered | no_baseline

pub fn Terms.standing(self, traffic: Traffic) -> Standing {
  claim (result == :low) == @is_low(traffic)
  claim (result == :no_baseline) == (traffic.baseline == 0)

  if traffic.baseline == 0 { :no_baseline } else if @is_low(traffic) { :low } else { :recovered }
}

// Says that the `length` months that end at position `last` all had this standing.
pub spec fn ends_run(standings: [Standing], last: Int, length: Int, standing: Standing) -> Bool {
  length <= last + 1 <= standings.size
    and every at in last + 1 - length..last + 1 { standings[at] == standing }
}

// Takes the standing of each of a series of consecutive months, and returns whether each has
// relief. It's never backdated across the end of a lease year, since that would change a year
// that's already final.
//
// Here and in `first_backdated_before`, `year_ends` has the positions of the months that end a
// lease year, unlike a lease's field of that name. It can't be renamed, since the library's callers
// may pass it by its label.
pub fn Terms.months_in_relief(
  self,
  standings: [Standing],
  year_ends: Set<Int> = Set(),
) -> List<Bool> {
  spec in_force = @months_in_force(standings)

  claim result.size == standings.size
  claim every at in 0..standings.size {
    result[at] == (in_force[at] or is_backdated(self, in_force, year_ends, at))
  }

  // A month is only backdated if it's a low month of a completed run.
  claim every at in 0..standings.size {
    if result[at] and not in_force[at] {
      standings[at] == :low and any last in at + 1..standings.size {
        ends_run(standings, last, @months_to_start, :low) and last - at < @months_to_start
      }
    }
  }

  // A vendor still only gains relief in a low month, and its end isn't moved.
  claim every at in 1..standings.size {
    if result[at] and not result[at - 1] { standings[at] == :low }
  }

  claim every at in 1..standings.size {
    (result[at - 1] and not result[at]) == (in_force[at - 1] and not in_force[at])
  }

  var in_relief = @months_in_force(standings)
  if not @backdate { return in_relief }

  // A low month that leads into relief is part of the run that started it.
  for at in reverse 0..standings.size - 1 {
    invariant in_relief.size == standings.size and every other in 0..standings.size {
      in_relief[other]
        == (in_force[other] or (other >= at and is_backdated(self, in_force, year_ends, other)))
    }

    if standings[at] == :low and in_relief[at + 1] and not year_ends.has(at) {
      in_relief[at] = true
    }
  }

  in_relief
}

// Says that the lease backdates, and that position `at` is an earlier month of a run that starts
// relief in the same lease year.
pub spec fn is_backdated(
  terms: Terms,
  in_force: [Bool],
  year_end_positions: Set<Int>,
  at: Int,
) -> Bool {
  terms.backdate and at >= 0 and any start in at + 1..in_force.size {
    in_force[start]
      and not in_force[start - 1]
      and start - at < terms.months_to_start
      and every later in at..start { not year_end_positions.has(later) }
  }
}

// Returns the earliest position before `first` that's backdated by a run completed from `first` on.
pub fn Terms.first_backdated_before(
  self,
  standings: [Standing],
  year_ends: Set<Int>,
  first: Size,
) -> Size? {
  require first <= standings.size

  // A run that reaches any month before `first` reaches the last of them.
  claim (result is not none)
    == is_backdated(self, @months_in_force(standings), year_ends, first - 1)
  claim if result is some(at) { at < first }

  proof later_months_change_nothing(self, standings, first)

  // They're the months that have no relief until the later ones are counted.
  before = @months_in_relief(standings[..first], year_ends)
  after = @months_in_relief(standings, year_ends)
  for at in 0..first {
    if after[at] and not before[at] { return at }
  }

  none
}

// Returns whether each month has relief, before any backdating. A change takes effect in the month
// that completes its run.
internal fn Terms.months_in_force(self, standings: [Standing]) -> List<Bool> {
  claim result.size == standings.size
  claim every at in 0..standings.size { follows_terms(self, standings, result, at) }

  // The airport never gives relief to a kiosk that hasn't had enough low months.
  claim every at in 0..standings.size {
    if result[at] {
      standings[..at + 1].count(standing => standing == :low) >= @months_to_start
    }
  }

  // A vendor only gains relief in a low month, and only loses it in a recovered one.
  claim every at in 1..standings.size {
    if result[at] != result[at - 1] {
      standings[at] == if result[at] { :low } else { :recovered }
    }
  }

  var in_relief = List<Bool>(), is_on = false
  var run = 0  // How many months in a row have counted toward a change.
  for at, standing in standings {
    // `run` is the whole of the current run, and is still too short to change anything.
    invariant 0 <= run <= at and run < (if is_on { @months_to_stop } else { @months_to_start })
    invariant every earlier in at - run..at { counts_toward_change(standings[earlier], is_on) }
    invariant run == at or not counts_toward_change(standings[at - run - 1], is_on)

    run = if counts_toward_change(standing, is_on) { run + 1 } else { 0 }
    if run == (if is_on { @months_to_stop } else { @months_to_start }) {
      is_on = not is_on
      run = 0
    }

    in_relief.push(is_on)
  }

  in_relief
}

fn counts_toward_change(standing: Standing, in_relief: Bool) -> Bool {
  standing == if in_relief { :recovered } else { :low }
}

// The lease's rule for one month: relief changes when a run is complete, and at no other time.
pub spec fn follows_terms(terms: Terms, standings: [Standing], in_relief: [Bool], at: Int) -> Bool {
  0 <= at < in_relief.size
    and in_relief[at]
      == if at > 0 and in_relief[at - 1] {
        not ends_run(standings, at, terms.months_to_stop, :recovered)
      } else {
        ends_run(standings, at, terms.months_to_start, :low)
      }
}

// A vendor only loses relief once passengers have been seen to come back, for long enough.
pub proof fn relief_lasts_until_traffic_returns(
  terms: Terms,
  history: [Traffic],
  year_end_positions: Set<Int>,
) {
  spec in_relief =
    terms.months_in_relief(history.map(each => terms.standing(each)), year_end_positions)
  claim every last in 1..history.size {
    if in_relief[last - 1] and not in_relief[last] {
      terms.months_to_stop <= last + 1 and every at in last + 1 - terms.months_to_stop..last + 1 {
        history[at].baseline > 0
          and history[at].actual * whole >= history[at].baseline * terms.threshold.units
      }
    }
  }
}

// Before any backdating, whether a month has relief doesn't depend on the months after it.
pub proof fn later_months_change_nothing(terms: Terms, standings: [Standing], kept: Size) {
  require kept <= standings.size

  claim every at in 0..kept {
    terms.months_in_force(standings[..kept])[at] == terms.months_in_force(standings)[at]
  }
}

// Later months can only backdate relief, into a closing run of low months whose year hasn't ended.
pub proof fn later_months_only_backdate(
  terms: Terms,
  standings: [Standing],
  year_end_positions: Set<Int>,
  kept: Size,
  kept_year_end_positions: Set<Int>,
) {
  require kept <= standings.size
  require every at in 0..kept {
    kept_year_end_positions.has(at) == year_end_positions.has(at)
  }

  spec before = terms.months_in_relief(standings[..kept], kept_year_end_positions)
  spec after = terms.months_in_relief(standings, year_end_positions)
  claim every at in 0..kept {
    if before[at] != after[at] {
      terms.backdate and after[at] and every later in at..kept {
        standings[later] == :low and not year_end_positions.has(later)
      }
    }
  }

  later_months_change_nothing(terms, standings, kept)
}

// A month that's backdated still is once there are later months.
pub proof fn later_months_undo_no_backdating(
  terms: Terms,
  standings: [Standing],
  year_end_positions: Set<Int>,
  kept: Size,
  kept_year_end_positions: Set<Int>,
  at: Int,
) {
  require kept <= standings.size
  require every other in 0..kept {
    kept_year_end_positions.has(other) == year_end_positions.has(other)
  }

  claim if is_backdated(
    terms,
    terms.months_in_force(standings[..kept]),
    kept_year_end_positions,
    at,
  ) {
    is_backdated(terms, terms.months_in_force(standings), year_end_positions, at)
  }

  later_months_change_nothing(terms, standings, kept)
}
