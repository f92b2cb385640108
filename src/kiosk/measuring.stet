// Measures a kiosk's traffic in each month of its lease, and the baseline that it's compared with.
part of kiosk

// Returns the month of the baseline year that `month` is compared with.
fn baseline_month(start: YearMonth, month: YearMonth) -> YearMonth {
  claim fails == (start.months_until(month) < 12)
  claim if succeeds {
    result.month == month.month and 0 <= start.months_until(result) < 12
  }

  if start.months_until(month) < 12 { fail Problem.baseline_too_late(start, month) }
  YearMonth {
    year: if month.month < start.month { start.year + 1 } else { start.year },
    month: month.month,
  }
}

// Says that `traffic` is what this kiosk had in `month`, and what its lease compares that with.
spec fn is_traffic_of(kiosk: Kiosk, gates: [Gate], month: YearMonth, traffic: Traffic) -> Bool {
  is_footfall(traffic.actual, gates, kiosk.frontage, month) and match kiosk.lease.baseline {
    :agreed(passengers) => traffic.baseline == passengers
    :year_starting(start) => any earlier: YearMonth {
      earlier.month == month.month
        and 0 <= start.months_until(earlier) < 12
        and is_footfall(traffic.baseline, gates, kiosk.frontage, earlier)
    }
  }
}

// Says that `month` can be counted, and so can the month that it's compared with, in a baseline
// year that's already over.
spec fn is_measurable(kiosk: Kiosk, gates: [Gate], month: YearMonth) -> Bool {
  is_countable(gates, kiosk.frontage, month) and match kiosk.lease.baseline {
    :agreed(_) => true
    :year_starting(start) => start.months_until(month) >= 12 and any earlier: YearMonth {
      earlier.month == month.month
        and 0 <= start.months_until(earlier) < 12
        and is_countable(gates, kiosk.frontage, earlier)
    }
  }
}

fn Kiosk.traffic_in(self, catchment: Catchment, month: YearMonth) -> Traffic {
  proved require catchment.frontage == @frontage

  claim succeeds == is_measurable(self, catchment.gates, month)
  claim if succeeds { is_traffic_of(self, catchment.gates, month, result) }

  baseline = match @lease.baseline {
    :year_starting(start) => catchment.footfall(baseline_month(start, month))
    :agreed(passengers) => passengers
  }

  Traffic { actual: catchment.footfall(month), baseline }
}

// Returns the traffic in each of the lease's months, whether or not it has an account.
fn Kiosk.traffic_history(self, gates: [Gate]) -> List<Traffic> {
  proved require are_distinct(gates.map(gate => gate.name))

  claim succeeds == @lease_months().all(month => is_measurable(self, gates, month))
  claim if succeeds {
    result.size == @lease_months().size
      and every at, month in @lease_months() { is_traffic_of(self, gates, month, result[at]) }
  }

  catchment = Catchment(gates, @frontage)
  @lease_months().map(month => @traffic_in(catchment, month))
}
