// Tests which records the command refuses, and what it says about them.
import json
import server/scenarios { CommandResult, run_command }
import ./airport { Airport }
import ./main { expect_refusal, with_tool }
import ./samples {
  backdate_path, backdated_example_between, corner_books, edited, example, example_from_march,
  example_statement, example_totals, example_with, first_kiosk, first_kiosk_as, with_years,
}
import ./units

// Each row is an edit that spoils the example, and part of the message that refuses it.
table Mistake       | from: Str              | to: Str                                | message: Str {
  shares            | `"share": 75`          | `"share": 70`                          | `"gates[1].routes": must have shares that add up to 100`
  backward_detour   | `"through": "2026-03"` | `"through": "2026-02"`                 | "ends before it begins"
  overlap           | `"detours": [`         | `"detours": [{"from":"2026-01","routes":[{"via":[]}]},` | "must not overlap"
  misspelled_field  | `"detours"`            | `"detour"`                             | "Did you mean detours?"
  misspelled_place  | `["pier A"]`           | `["pier a"]`                           | `"pier a" isn't one of the places`
  repeated_gate     | `"B1"`                 | `"A1"`                                 | "gate A1 is listed twice"
  misspelled_detour | `"bridge", "pier B"`   | `"brige", "pier B"`                    | `gate B1: "brige" isn't one of the places`
  on_no_route       | `["pier A"]`           | "[]"                                   | "kiosk Pier A Coffee: no route passes it"
  huge_count        | `"2026-01": 40000`     | `"2026-01": 9223372036854775807`       | "too many passengers to count in 2026-01"
  huge_total        | `"paid": 9000`         | `"paid": 90000000000000000`            | "kiosk Pier A Coffee: its total is too large"
  respelled_month   | `"2026-03": 0`         | `"2026-03": 0, "2026-3": 9`            | "must be a year and month"
  two_baselines     | `"agreed": 50000`      | `"agreed": 50000, "year_starting": "2025-01"` | "lease.baseline"
  missing_count     | `"2026-03": 0,`        | ""                                     | "gate A1 has no passenger count for 2026-03"
  repeated_count    | `"2026-03": 0`         | `"2026-02": 0`                         | "appears twice"
  negative_count    | `"2026-03": 0`         | `"2026-03": -4`                        | "can't be negative"
  negative_sales    | "2500"                 | "-2500"                                | `accounts[2].sales": can't be negative`
  part_of_a_cent    | "2500"                 | "2500.005"                             | "at most 2 digits after the point"
  thousands         | `"minimum": 9000`      | `"minimum": 9.000`                     | `lease.minimum": must have at most 2 digits after the point`
  quoted_thousands  | "48000"                | `"48.000"`                             | `accounts[3].sales": must have at most 2 digits after the point`
  missing_payment   | `, "paid": 8000`       | ""                                     | `accounts[4].paid": is needed`
  skipped_month     | `"month": "2026-06"`   | `"month": "2026-07"`                   | "2026-07 follows 2026-05"
  threshold         | `"threshold": 80`      | `"threshold": 180`                     | "must be a percentage from 0 to 100"
  low_as_fraction   | `"threshold": 80`      | `"threshold": 0.8`                     | `relief.threshold": is in percent`
  rate_as_fraction  | `sales": 12`           | `sales": 0.12`                         | `lease.percent_of_sales": is in percent`
  empty_run         | `start": 2`            | `start": 0`                            | "must be at least 1"
  late_baseline     | `"agreed": 50000`      | `"year_starting": "2025-06"`           | "must end before 2026-01"
  late_first_month  | `"baseline"`           | `"first_month": "2026-02", "baseline"` | "first_month, 2026-02, is after its first account"
  early_first_month | `"baseline"`           | `"first_month": "0000-01", "baseline"` | "count for 0000-01"
  early_last_month  | `"baseline"`           | `"last_month": "2026-05", "baseline"`  | "last_month, 2026-05, is before its last account"
  monthly_refund    | `"paid": 8000`         | `"paid": 8000, "refunded": 1`          | "refunded can only be on the last account of a final year"
  missing_baseline  | `"agreed": 50000`      | `"year_starting": "2025-01"`           | "count for 2025-01"
}

test "bad records exit with 1, say what's wrong, and print no statement" with scenarios {
  with_tool(
    () => for mistake in Mistake.all {
      expect_refusal(example.replace(mistake.from, mistake.to), mistake.message)
    }
  )
}

// Single fields, which are refused as the JSON is read.

// A default for any of these would turn a gap in the records into a wrong bill.
const required_fields: List<Text> = [
  "places", "gates", "kiosks",
  "gates.1.name", "gates.1.routes", "gates.1.routes.1.via", "gates.1.passengers",
  "gates.1.detours.0.from", "gates.1.detours.0.routes", "gates.1.detours.0.routes.0.via",
  "kiosks.0.name", "kiosks.0.frontage", "kiosks.0.lease", "kiosks.0.accounts",
  "kiosks.0.lease.minimum", "kiosks.0.lease.percent_of_sales", "kiosks.0.lease.baseline",
  "kiosks.0.lease.relief", "kiosks.0.lease.relief.threshold",
  "kiosks.0.lease.relief.months_to_start", "kiosks.0.lease.relief.months_to_stop",
  "kiosks.0.accounts.2.month", "kiosks.0.accounts.2.sales", "kiosks.0.accounts.2.paid",
]

test "a required field that's missing or null is refused" with scenarios {
  with_tool(() => {
    for path in required_fields {
      field = path.cut_last('.').1 else path
      expect_refusal(example_with(path, none), "{field}\": is needed")
      expect_refusal(example_with(path, "null"), "{field}\": ")
    }

    expect_refusal(example_with("gates.0.passengers.2026-03", "null"), "is null")
  })
}

// Each row is a number in the records, a value at the end of its range, and one just beyond it.
table Limit       | path: Str                               | last: Str | beyond: Str | message: Str {
  count           | "gates.0.passengers.2026-01"            | "0"       | "-1"        | "can't be negative"
  whole_count     | "gates.0.passengers.2026-01"            | "1"       | "1.5"       | "whole number"
  agreed          | "kiosks.0.lease.baseline.agreed"        | "0"       | "-1"        | "can't be negative"
  minimum         | "kiosks.0.lease.minimum"                | "0"       | "-0.01"     | "can't be negative"
  low_percent     | "kiosks.0.lease.percent_of_sales"       | "0"       | "-0.01"     | "from 0 to 100"
  high_percent    | "kiosks.0.lease.percent_of_sales"       | "100"     | "100.01"    | "from 0 to 100"
  low_threshold   | "kiosks.0.lease.relief.threshold"       | "0"       | "-0.01"     | "from 0 to 100"
  high_threshold  | "kiosks.0.lease.relief.threshold"       | "100"     | "100.01"    | "from 0 to 100"
  months_to_start | "kiosks.0.lease.relief.months_to_start" | "1"       | "0"         | "at least 1"
  months_to_stop  | "kiosks.0.lease.relief.months_to_stop"  | "1"       | "0"         | "at least 1"
  sales           | "kiosks.0.accounts.2.sales"             | "0"       | "-0.01"     | "can't be negative"
  paid            | "kiosks.0.accounts.2.paid"              | "0"       | "-0.01"     | "can't be negative"
  own_minimum     | "kiosks.0.accounts.2.minimum"           | "0"       | "-0.01"     | "can't be negative"
  refunded        | "kiosks.0.accounts.2.refunded"          | "0"       | "-0.01"     | `refunded": can't be negative`
  low_share       | "gates.1.detours.0.routes.0.share"      | "100"     | "99.99"     | "add up to 100"
  high_share      | "gates.1.routes.0.share"                | "75"      | "75.01"     | "add up to 100"
}

test "each number is accepted to the end of its range, and refused beyond it" with scenarios {
  with_tool(
    () => for limit in Limit.all {
      expect run_command("", input: example_with(limit.path, limit.last)).exit_code == 0
      expect_refusal(example_with(limit.path, limit.beyond), limit.message)
    }
  )
}

test "a percentage that sets the rent is accepted just if it's 0, or from 1 to 100" {
  field = each("lease.relief.threshold", "lease.percent_of_sales", "accounts.2.percent_of_sales")
  records = example_with("kiosks.0.{field}", `"VALUE"`)
  for hundredths in -100..=10_100 {
    text = records.replace(`"VALUE"`, "{units.Percentage.units(hundredths)}")
    if hundredths == 0 or 100 <= hundredths <= 10_000 {
      expect json.decode_strict<Airport>(text) succeeds
    } else {
      reason = if 0 < hundredths < 100 { "is in percent" } else { "from 0 to 100" }
      expect json.decode_strict<Airport>(text) fails json.Error(e)
        and e.path == "kiosks[0].{field.replace(".2", "[2]")}"
        and e.public_message().contains(reason)
    }
  }
}

test "a third decimal is refused however it's spelled or decoded, but not in a name"
    with scenarios {
  with_tool(() => {
    for minimum in ["9.000e3", "0.000", `"9\u002e000"`, `"9.00\u0030"`] {
      records = example.replace(`"minimum": 9000`, `"minimum": ` + minimum)
      expect_refusal(records, `lease.minimum": must have at most 2 digits after the point`)
      expect json.decode<Airport>(records) fails json.Error { path: "kiosks[0].lease.minimum", .. }
      expect json.parse(records).root().decode<Airport>() fails json.Error { .. }
    }

    for minimum in ["9000.0", "9e3", "9.00e3", `"9000.00"`] {
      records = example.replace(`"minimum": 9000`, `"minimum": ` + minimum)
      expect run_command("", input: records) == CommandResult { stdout: example_statement }
      expect json.parse(records).root().decode<Airport>().kiosks[0].lease.minimum == 9_000
    }

    renamed = example.replace(`"pier A"`, `"9.000"`).replace(`"A1"`, `"1.000"`)
    expect run_command("", input: renamed) == CommandResult { stdout: example_statement }
  })
}

test "a backdate of false changes nothing, and one that isn't a Bool is refused" with scenarios {
  with_tool(() => {
    expect run_command("", input: example_with(backdate_path, "false"))
      == CommandResult { stdout: example_statement }
    for value in [`"yes"`, `"true"`, "1", "0", "null", "[]", "\{}"] {
      expect_refusal(example_with(backdate_path, value), `lease.relief.backdate": `)
    }
  })
}

test "a bad count's month, or an unknown field, is named without its control codes" with scenarios {
  with_tool(() => {
    for bad in ["-4", "1.5", "null"] {
      expect_refusal(example_with("gates.1.passengers.2026-04", bad), "passengers.2026-04")
    }

    outcome = run_command("", input: example.replace(`"detours"`, `"closures\u001b[2J"`))
    expect outcome.exit_code == 1 and outcome.stdout == ""
    expect outcome.stderr.contains("gates[1].closures") and not outcome.stderr.contains("\u{1b}")
  })
}

// Names, counts and routes.

test "a kiosk or a gate that's listed again in another spelling is refused" with scenarios {
  tenant = first_kiosk(example)
  respelled = first_kiosk_as(example, "pier a coffee ")
  with_tool(() => {
    expect_refusal(
      example_with("kiosks", "[{tenant},{respelled}]"),
      "kiosk pier a coffee  is listed twice",
    )
    expect_refusal(example_with("gates.1.name", `" a1"`), "gate  a1 is listed twice")
  })
}

test "a kiosk that's listed twice is named, without its control codes" with scenarios {
  tenant = first_kiosk(example.replace("Coffee", `\u001b[2J`))
  with_tool(() => {
    outcome = run_command("", input: example_with("kiosks", "[{tenant},{tenant}]"))
    expect outcome.exit_code == 1 and outcome.stdout == ""
    expect outcome.stderr.contains("[2J is listed twice") and not outcome.stderr.contains("\u{1b}")
  })
}

test "a gate that's left out is caught by the airport's totals" with scenarios {
  complete = example_with("total_passengers", example_totals)
  with_tool(() => {
    expect_refusal(
      edited(complete, "gates.0", none),
      "the gates' counts for 2026-01 add up to 40000, but total_passengers has 80000",
    )
    expect_refusal(
      edited(complete, "total_passengers.2025-12", "0"),
      "gate A1 has no passenger count for 2025-12",
    )
    expect_refusal(edited(complete, "total_passengers.2026-02", "-1"), "can't be negative")
    expect run_command("", input: complete) == CommandResult { stdout: example_statement }
  })
}

test "a missing count is refused, though the other gate has one" with scenarios {
  records = edited(corner_books, "gates.1.passengers.2026-02", none)
  with_tool(() => expect_refusal(records, "gate A2 has no passenger count for 2026-02"))
}

test "a route with no places is refused" with scenarios {
  with_tool(() => {
    expect_refusal(example_with("gates.0.routes.0.via", "[]"), "gate A1: a route has no places")
  })
}

test "a kiosk that's only on routes that nobody walks is refused" with scenarios {
  var records = example_with("gates.0", none)
  records = edited(records, "gates.0.routes.0.share", "100")
  records = edited(records, "gates.0.routes.1.share", "0")
  detours = `[{"from": "2090-01", "routes": [{"via": ["security", "pier A", "pier B"]}]}]`
  records = edited(records, "gates.0.detours", detours)
  with_tool(() => expect_refusal(records, "kiosk Pier A Coffee: no route passes it"))
}

// A kiosk's dates.

test "a year end that isn't a month, or has no first month, is refused" with scenarios {
  with_tool(() => {
    for month in [1, 12] {
      expect run_command("", input: with_years(example, month)).exit_code == 0
    }

    for month in [0, 13] {
      expect_refusal(with_years(example, month), `lease.year_ends": must be a month from 1 to 12`)
    }

    expect_refusal(
      example_with("kiosks.0.lease.year_ends", "12"),
      "has year_ends, so it needs a first_month",
    )
  })
}

test "an account after the last month of a lease with years is refused" with scenarios {
  records = edited(with_years(example, 12), "kiosks.0.lease.last_month", `"2026-05"`)
  with_tool(() => expect_refusal(records, "its last_month, 2026-05, is before its last account"))
}

test "accounts out of order are named, though they also hide the kiosk's route" with scenarios {
  detours = `[{"from": "2026-02", "routes": [{"via": ["lounge", "pier"]}]}]`
  var records = edited(corner_books, "places", `["hall", "court", "pier", "train", "lounge"]`)
  records = edited(records, "gates.0.detours", detours)
  records = edited(records, "kiosks.0.frontage", `["lounge"]`)
  records = edited(records, "kiosks.0.accounts.0.month", `"2026-02"`)
  records = edited(records, "kiosks.0.accounts.1.month", `"2026-01"`)
  with_tool(() => expect_refusal(records, "2026-01 follows 2026-02"))
}

// Backdated months and refunds.

test "a run can't be completed while a month that it backdates has no account" with scenarios {
  first = each(4, 5)
  with_tool(() => {
    expect run_command("", input: backdated_example_between(first, 12)) == CommandResult {
      exit_code: 1,
      stderr: "kiosk-relief: kiosk Pier A: relief is backdated to 2026-03, so that month needs an account\n",
    }
  })
}

test "a backdated month with no account is named before a split refund" with scenarios {
  records = edited(
    with_years(backdated_example_between(4, 12), 12),
    "kiosks.0.accounts.8.refunded",
    "29456.8",
  )
  with_tool(() => expect_refusal(records, "backdated to 2026-03"))
}

test "a refund for a partial year, or of more than was paid, is refused" with scenarios {
  with_tool(() => {
    expect_refusal(
      edited(with_years(example_from_march(), 4), "kiosks.0.accounts.1.refunded", "13650"),
      "refunded can only be on the last account of a final year, and 2026-04 isn't one",
    )
    expect_refusal(
      edited(with_years(example, 4), "kiosks.0.accounts.3.refunded", "36600.01"),
      "refunded is 36600.01 in 2026-04, but only 36600.00 was paid for that year",
    )
  })
}

test "a refund of a cent more than a short year's payments is refused" with scenarios {
  records = edited(with_years(corner_books, 2), "kiosks.0.accounts.1.refunded", `"2200.02"`)
  with_tool(() => expect_refusal(records, "only 2200.01 was paid"))
}
