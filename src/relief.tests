table standing_of(letter: u8) -> Standing {
  'L'  => :low
  '0'  => :no_baseline
  else => :recovered
}

// `months` has a letter for each month. In the result, an R is a month with relief.
fn timeline(months: Str, start: MonthCount, stop: MonthCount) -> Text {
  terms = Terms { threshold: 80, months_to_start: start, months_to_stop: stop }
  in_relief = terms.months_in_relief(months.bytes.map(standing_of))
  in_relief.map(is_on => if is_on { "R" } else { "." }).join("")
}

test "relief starts and stops in the month that completes a run" {
  expect timeline(".LLLL...", start: 3, stop: 2) == "...RRR.."
  expect timeline("L.LL.", start: 1, stop: 1) == "R.RR."
  expect timeline("", start: 1, stop: 1) == ""
}

test "a broken run counts for nothing" {
  expect timeline("LL.LL.LL", start: 3, stop: 2) == "........"
  expect timeline("LLL.L.L..", start: 3, stop: 2) == "..RRRRRR."
}

test "a month with a baseline of 0 breaks either run, and leaves relief as it was" {
  expect timeline("L0L0LL", start: 2, stop: 2) == ".....R"
  expect timeline("LL.0.0..", start: 2, stop: 2) == ".RRRRRR."
  expect timeline("00L00.00", start: 1, stop: 1) == "..RRR..."
}

test "a second closure needs a full run of its own" {
  expect timeline("LLL..LLL", start: 3, stop: 2) == "..RR...R"
}

test "a run that's longer than the records never completes" {
  expect timeline("LLLL", start: Int.max_value(), stop: 1) == "...."
  expect timeline("L...", start: 1, stop: Int.max_value()) == "RRRR"
}

// The same with `backdate`, where the months at the positions `ends_at` each end a lease year.
fn backdated(months: Str, start: MonthCount, stop: MonthCount, ends_at: [Int] = []) -> Text {
  terms = Terms { threshold: 80, months_to_start: start, months_to_stop: stop, backdate: true }
  in_relief = terms.months_in_relief(months.bytes.map(standing_of), Set.of(ends_at))
  in_relief.map(is_on => if is_on { "R" } else { "." }).join("")
}

test "backdated relief begins with each run that starts it, and stops as usual" {
  expect backdated(".LLLL...", start: 3, stop: 2) == ".RRRRR.."
  expect backdated("LLL..LLL", start: 3, stop: 2) == "RRRR.RRR"
  expect backdated("L.LL.", start: 1, stop: 1) == "R.RR."
  expect backdated("", start: 1, stop: 1) == ""
}

test "a run that's broken or still too short isn't backdated" {
  expect backdated("LL.LL", start: 3, stop: 2) == "....."
  expect backdated("LL.LLL", start: 3, stop: 2) == "...RRR"
  expect backdated("LL0LLL", start: 3, stop: 2) == "...RRR"
  expect backdated("LLL..LL", start: 3, stop: 2) == "RRRR..."
  expect backdated("LLLL", start: Int.max_value(), stop: 1) == "...."
}

test "a run counts across a year end, but isn't backdated across one" {
  expect backdated(".LLLL", start: 3, stop: 2, ends_at: [0]) == ".RRRR"
  expect backdated(".LLLL", start: 3, stop: 2, ends_at: [1]) == "..RRR"
  expect backdated(".LLLL", start: 3, stop: 2, ends_at: [2]) == "...RR"
  expect backdated(".LLLL", start: 3, stop: 2, ends_at: [3]) == ".RRRR"
  expect backdated("L".repeat(16), start: 16, stop: 2, ends_at: [1, 13]) == "..............RR"
}

test "traffic is low only below the threshold" {
  terms = Terms { threshold: 80, months_to_start: 1, months_to_stop: 1 }
  expect terms.is_low(Traffic { actual: 799, baseline: 1_000 })
  expect not terms.is_low(Traffic { actual: 800, baseline: 1_000 })
  expect not terms.is_low(Traffic { actual: 0, baseline: 0 })
  expect not terms.is_low(Traffic { actual: Int.max_value(), baseline: Int.max_value() })
}

test "a month has recovered only if it has a baseline, and reaches the threshold" {
  terms = Terms { threshold: 80, months_to_start: 1, months_to_stop: 1 }
  expect terms.standing(Traffic { actual: 799, baseline: 1_000 }) == :low
  expect terms.standing(Traffic { actual: 800, baseline: 1_000 }) == :recovered
  expect terms.standing(Traffic { actual: each(0, 800), baseline: 0 }) == :no_baseline
}
