// These tests run the real main on a simulated machine.
import server/scenarios { CommandResult, run_command, start_command }
import ./samples {
  accounts_of, backdate_path, backdated_example, backdated_example_between,
  backdated_example_statement, corner_books, edited, example, example_from_march, example_statement,
  example_totals, example_with, example_with_backdate, first_kiosk, first_kiosk_as, shut_twice,
  unusual_records, with_accounts, with_years, year_example, year_example_statement,
}
import ./units

fn with_tool(scene: fn()) {
  scenarios.run(main, autostart: false, files: [("in", example)], scene)
}

test "the example is settled, from a file or from standard input" with scenarios {
  with_tool(() => {
    expect run_command("in") == CommandResult { stdout: example_statement }
    expect run_command("", input: example) == CommandResult { stdout: example_statement }
  })
}

test "a large debt is printed with commas, in its month and in the total" with scenarios {
  with_tool(() => {
    lines = run_command("", input: example.replace(`"paid": 8000`, `"paid": 0`)).stdout.lines()
    expect lines[6].ends_with(" 8,460.00") and lines[8].ends_with(" 11,940.00  8,460.00")
  })
}

test "--json gives every figure of a month" with scenarios {
  april = `{"month":"2026-04","traffic":27500,"baseline":50000,"lost":22500,"is_low":true,`
    + `"in_relief":true,"sales":48000.00,"full_minimum":9000.00,"minimum":4950.00,`
    + `"percentage_rent":5760.00,"rent":5760.00,"relief":3240.00,"paid":9000.00,`
    + `"credit":3240.00,"due":0.00}`
  with_tool(() => {
    compact = run_command("--json in").stdout.replace(" ", "").replace("\n", "")
    expect compact.starts_with(`[{"kiosk":"PierACoffee","months":[{"month":"2026-01",`)
    expect compact.contains(april)
    expect compact.contains(
      `"rent":8460.00,"relief":540.00,"paid":8000.00,"credit":0.00,"due":460.00}`
    )
    expect compact.ends_with(`"total_credit":11940.00,"total_due":460.00}]`)
  })
}

// The example's figures, worked out by hand. May has relief though it isn't low, February is the
// reverse, and the vendor paid more than the minimum in January and less in May.
const example_figures: Str = """
  month     traffic baseline lost  is_low in_relief sales    full_minimum minimum percentage_rent rent    relief  paid    credit  due
  "2026-01" 50000   50000    0     false  false     80000.00 9000.00      9000.00 9600.00         9600.00 0.00    9600.00 0.00    0.00
  "2026-02" 29000   50000    21000 true   false     45000.00 9000.00      9000.00 5400.00         9000.00 0.00    9000.00 0.00    0.00
  "2026-03" 0       50000    50000 true   true      2500.00  9000.00      0.00    300.00          300.00  8700.00 9000.00 8700.00 0.00
  "2026-04" 27500   50000    22500 true   true      48000.00 9000.00      4950.00 5760.00         5760.00 3240.00 9000.00 3240.00 0.00
  "2026-05" 47000   50000    3000  false  true      66000.00 9000.00      8460.00 7920.00         8460.00 540.00  8000.00 0.00    460.00
  "2026-06" 51000   50000    0     false  false     74000.00 9000.00      9000.00 8880.00         9000.00 0.00    9000.00 0.00    0.00
  """

// Turns a table of figures into a JSON list, with an object for each row.
fn json_of(figures: Str) -> Text {
  if figures.is_empty() { return "[]" }

  rows = figures.lines().map(line => line.words().list())
  objects = rows[1..].map(row => {
    members = List.filled_by(row.size, at => "\"{rows[0][at]}\":{row[at]}")
    `{` + members.join(",") + `}`
  })

  "[{objects.join(",")}]"
}

// Returns what --json prints for one kiosk, from tables of its months' figures and of any years'.
fn statement_json(kiosk: Str, months: Str, credit: Str, due: Str, years: Str? = none) -> Text {
  var members = "\"kiosk\":{json.quote(kiosk)},\"months\":{json_of(months)}"
  if years is some(figures) { members.add(",\"years\":{json_of(figures)}") }
  members.add(",\"total_credit\":{credit},\"total_due\":{due}")
  json.pretty(`[{` + members + `}]`) + "\n"
}

test "--json prints the whole example, and nothing else" with scenarios {
  expected = statement_json("Pier A Coffee", example_figures, credit: "11940.00", due: "460.00")
  with_tool(() => {
    expect run_command("--json in") == CommandResult { stdout: expected }
  })
}

test "a file that can't be read exits with 2" with scenarios {
  with_tool(() => {
    expect run_command("missing.json") == CommandResult {
      exit_code: 2,
      stderr: "kiosk-relief: \"missing.json\": no such file or folder\n",
    }
  })
}

test "a wrong option exits with 2" with scenarios {
  with_tool(() => {
    expect run_command("--jsno in") == CommandResult {
      exit_code: 2,
      stderr: "kiosk-relief: unknown option --jsno. Did you mean --json? (see --help)\n",
    }

    expect run_command("--nope") == CommandResult {
      exit_code: 2,
      stderr: "kiosk-relief: unknown option --nope (see --help)\n",
    }
  })
}

test "statements that can't be written exit with 3" with scenarios {
  arguments = each("", "--json")
  with_tool(() => {
    tool = start_command(arguments)
    tool.close_output()
    tool.type_text(example)
    tool.close_input()
    expect tool.wait_for_exit(1s) == 3
    expect tool.stderr().starts_with("kiosk-relief: the output is incomplete: ")
  })
}

// Expects the command to print just these tables, and a newline after their last row.
fn expect_tables(input: Str, tables: Str) {
  expect run_command("", input: input) == CommandResult { stdout: "{tables}\n" }
}

// Expects the command to refuse `input`, with a message that has `reason` in it.
fn expect_refusal(input: Str, reason: Str) {
  outcome = run_command("", input: input)
  expect outcome.exit_code == 1 and outcome.stdout == ""
  expect outcome.stderr.contains(reason)
}

// Each row is an edit that spoils the example, and part of the message that refuses it.
table Mistake       | from: Str              | to: Str                                | message: Str {
  shares            | `"share": 75`          | `"share": 70`                          | `"gates[1].routes": must have shares that add up to 100`
  backward_detour   | `"through": "2026-03"` | `"through": "2026-02"`                 | "ends before it begins"
  overlap           | `"detours": [`         | `"detours": [{"from":"2026-01","routes":[{"via":[]}]},` | "must not overlap"
  misspelled_field  | `"detours"`            | `"detour"`                             | "Did you mean detours?"
  misspelled_place  | `["pier A"]`           | `["pier a"]`                           | `"pier a" isn't one of the places`
  repeated_gate     | `"B1"`                 | `"A1"`                                 | "gate A1 is listed twice"
  misspelled_detour | `"bridge", "pier B"`   | `"brige", "pier B"`                    | `gate B1: "brige" isn't one of the places`
  on_no_route       | `["pier A"]`           | "[]"                                   | "kiosk Pier A Coffee: no route passes it"
  huge_count        | `"2026-01": 40000`     | `"2026-01": 9223372036854775807`       | "too many passengers to count in 2026-01"
  huge_total        | `"paid": 9000`         | `"paid": 90000000000000000`            | "kiosk Pier A Coffee: its total is too large"
  respelled_month   | `"2026-03": 0`         | `"2026-03": 0, "2026-3": 9`            | "must be a year and month"
  two_baselines     | `"agreed": 50000`      | `"agreed": 50000, "year_starting": "2025-01"` | "lease.baseline"
  missing_count     | `"2026-03": 0,`        | ""                                     | "gate A1 has no passenger count for 2026-03"
  repeated_count    | `"2026-03": 0`         | `"2026-02": 0`                         | "appears twice"
  negative_count    | `"2026-03": 0`         | `"2026-03": -4`                        | "can't be negative"
  negative_sales    | "2500"                 | "-2500"                                | `accounts[2].sales": can't be negative`
  part_of_a_cent    | "2500"                 | "2500.005"                             | "at most 2 digits after the point"
  thousands         | `"minimum": 9000`      | `"minimum": 9.000`                     | `lease.minimum": must have at most 2 digits after the point`
  quoted_thousands  | "48000"                | `"48.000"`                             | `accounts[3].sales": must have at most 2 digits after the point`
  missing_payment   | `, "paid": 8000`       | ""                                     | `accounts[4].paid": is needed`
  skipped_month     | `"month": "2026-06"`   | `"month": "2026-07"`                   | "2026-07 follows 2026-05"
  threshold         | `"threshold": 80`      | `"threshold": 180`                     | "must be a percentage from 0 to 100"
  low_as_fraction   | `"threshold": 80`      | `"threshold": 0.8`                     | `relief.threshold": is in percent`
  rate_as_fraction  | `sales": 12`           | `sales": 0.12`                         | `lease.percent_of_sales": is in percent`
  empty_run         | `start": 2`            | `start": 0`                            | "must be at least 1"
  late_baseline     | `"agreed": 50000`      | `"year_starting": "2025-06"`           | "must end before 2026-01"
  late_first_month  | `"baseline"`           | `"first_month": "2026-02", "baseline"` | "first_month, 2026-02, is after its first account"
  early_first_month | `"baseline"`           | `"first_month": "0000-01", "baseline"` | "count for 0000-01"
  early_last_month  | `"baseline"`           | `"last_month": "2026-05", "baseline"`  | "last_month, 2026-05, is before its last account"
  monthly_refund    | `"paid": 8000`         | `"paid": 8000, "refunded": 1`          | "refunded can only be on the last account of a final year"
  missing_baseline  | `"agreed": 50000`      | `"year_starting": "2025-01"`           | "count for 2025-01"
}

test "bad records exit with 1, say what's wrong, and print no statement" with scenarios {
  with_tool(
    () => for mistake in Mistake.all {
      expect_refusal(example.replace(mistake.from, mistake.to), mistake.message)
    }
  )
}

// A default for any of these would turn a gap in the records into a wrong bill.
const required_fields: List<Text> = [
  "places", "gates", "kiosks",
  "gates.1.name", "gates.1.routes", "gates.1.routes.1.via", "gates.1.passengers",
  "gates.1.detours.0.from", "gates.1.detours.0.routes", "gates.1.detours.0.routes.0.via",
  "kiosks.0.name", "kiosks.0.frontage", "kiosks.0.lease", "kiosks.0.accounts",
  "kiosks.0.lease.minimum", "kiosks.0.lease.percent_of_sales", "kiosks.0.lease.baseline",
  "kiosks.0.lease.relief", "kiosks.0.lease.relief.threshold",
  "kiosks.0.lease.relief.months_to_start", "kiosks.0.lease.relief.months_to_stop",
  "kiosks.0.accounts.2.month", "kiosks.0.accounts.2.sales", "kiosks.0.accounts.2.paid",
]

test "a required field that's missing or null is refused" with scenarios {
  with_tool(() => {
    for path in required_fields {
      field = path.cut_last('.').1 else path
      expect_refusal(example_with(path, none), "{field}\": is needed")
      expect_refusal(example_with(path, "null"), "{field}\": ")
    }

    expect_refusal(example_with("gates.0.passengers.2026-03", "null"), "is null")
  })
}

// Each row is a number in the records, a value at the end of its range, and one just beyond it.
table Limit       | path: Str                               | last: Str | beyond: Str | message: Str {
  count           | "gates.0.passengers.2026-01"            | "0"       | "-1"        | "can't be negative"
  whole_count     | "gates.0.passengers.2026-01"            | "1"       | "1.5"       | "whole number"
  agreed          | "kiosks.0.lease.baseline.agreed"        | "0"       | "-1"        | "can't be negative"
  minimum         | "kiosks.0.lease.minimum"                | "0"       | "-0.01"     | "can't be negative"
  low_percent     | "kiosks.0.lease.percent_of_sales"       | "0"       | "-0.01"     | "from 0 to 100"
  high_percent    | "kiosks.0.lease.percent_of_sales"       | "100"     | "100.01"    | "from 0 to 100"
  low_threshold   | "kiosks.0.lease.relief.threshold"       | "0"       | "-0.01"     | "from 0 to 100"
  high_threshold  | "kiosks.0.lease.relief.threshold"       | "100"     | "100.01"    | "from 0 to 100"
  months_to_start | "kiosks.0.lease.relief.months_to_start" | "1"       | "0"         | "at least 1"
  months_to_stop  | "kiosks.0.lease.relief.months_to_stop"  | "1"       | "0"         | "at least 1"
  sales           | "kiosks.0.accounts.2.sales"             | "0"       | "-0.01"     | "can't be negative"
  paid            | "kiosks.0.accounts.2.paid"              | "0"       | "-0.01"     | "can't be negative"
  own_minimum     | "kiosks.0.accounts.2.minimum"           | "0"       | "-0.01"     | "can't be negative"
  refunded        | "kiosks.0.accounts.2.refunded"          | "0"       | "-0.01"     | `refunded": can't be negative`
  low_share       | "gates.1.detours.0.routes.0.share"      | "100"     | "99.99"     | "add up to 100"
  high_share      | "gates.1.routes.0.share"                | "75"      | "75.01"     | "add up to 100"
}

test "each number is accepted to the end of its range, and refused beyond it" with scenarios {
  with_tool(
    () => for limit in Limit.all {
      expect run_command("", input: example_with(limit.path, limit.last)).exit_code == 0
      expect_refusal(example_with(limit.path, limit.beyond), limit.message)
    }
  )
}

test "a percentage that sets the rent is accepted just if it's 0, or from 1 to 100" {
  field = each("lease.relief.threshold", "lease.percent_of_sales", "accounts.2.percent_of_sales")
  records = example_with("kiosks.0.{field}", `"VALUE"`)
  for hundredths in -100..=10_100 {
    text = records.replace(`"VALUE"`, "{units.Percentage.units(hundredths)}")
    if hundredths == 0 or 100 <= hundredths <= 10_000 {
      expect json.decode_strict<Airport>(text) succeeds
    } else {
      reason = if 0 < hundredths < 100 { "is in percent" } else { "from 0 to 100" }
      expect json.decode_strict<Airport>(text) fails json.Error(e)
        and e.path == "kiosks[0].{field.replace(".2", "[2]")}"
        and e.public_message().contains(reason)
    }
  }
}

test "a third place is refused however it's spelled or decoded, but not in a name" with scenarios {
  with_tool(() => {
    for minimum in ["9.000e3", "0.000", `"9\u002e000"`, `"9.00\u0030"`] {
      records = example.replace(`"minimum": 9000`, `"minimum": ` + minimum)
      expect_refusal(records, `lease.minimum": must have at most 2 digits after the point`)
      expect json.decode<Airport>(records) fails json.Error { path: "kiosks[0].lease.minimum", .. }
      expect json.parse(records).root().decode<Airport>() fails json.Error { .. }
    }

    for minimum in ["9000.0", "9e3", "9.00e3", `"9000.00"`] {
      records = example.replace(`"minimum": 9000`, `"minimum": ` + minimum)
      expect run_command("", input: records) == CommandResult { stdout: example_statement }
      expect json.parse(records).root().decode<Airport>().kiosks[0].lease.minimum == 9_000
    }

    renamed = example.replace(`"pier A"`, `"9.000"`).replace(`"A1"`, `"1.000"`)
    expect run_command("", input: renamed) == CommandResult { stdout: example_statement }
  })
}

test "a bad count's month, or an unknown field, is named without its control codes" with scenarios {
  with_tool(() => {
    for bad in ["-4", "1.5", "null"] {
      expect_refusal(example_with("gates.1.passengers.2026-04", bad), "passengers.2026-04")
    }

    outcome = run_command("", input: example.replace(`"detours"`, `"closures\u001b[2J"`))
    expect outcome.exit_code == 1 and outcome.stdout == ""
    expect outcome.stderr.contains("gates[1].closures") and not outcome.stderr.contains("\u{1b}")
  })
}

test "a kiosk that's listed twice is named, without its control codes" with scenarios {
  tenant = first_kiosk(example.replace("Coffee", `\u001b[2J`))
  with_tool(() => {
    outcome = run_command("", input: example_with("kiosks", "[{tenant},{tenant}]"))
    expect outcome.exit_code == 1 and outcome.stdout == ""
    expect outcome.stderr.contains("[2J is listed twice") and not outcome.stderr.contains("\u{1b}")
  })
}

test "a kiosk's name can't send control codes to the terminal" with scenarios {
  with_tool(() => {
    outcome = run_command("", input: example.replace("Coffee", `\u001b[2J`))
    expect outcome.exit_code == 0 and not outcome.stdout.contains("\u{1b}")
  })
}

test "a gate that's left out is caught by the airport's totals" with scenarios {
  complete = example_with("total_passengers", example_totals)
  with_tool(() => {
    expect_refusal(
      edited(complete, "gates.0", none),
      "the gates' counts for 2026-01 add up to 40000, but total_passengers has 80000",
    )
    expect_refusal(
      edited(complete, "total_passengers.2025-12", "0"),
      "gate A1 has no passenger count for 2025-12",
    )
    expect_refusal(edited(complete, "total_passengers.2026-02", "-1"), "can't be negative")
    expect run_command("", input: complete) == CommandResult { stdout: example_statement }
  })
}

test "accounts that begin during a closure get relief from the lease's first month" with scenarios {
  dated = edited(example_from_march(), "kiosks.0.lease.first_month", `"2026-01"`)
  rows = example_statement.lines()
  expected = "{rows[..2].join("\n")}\n{rows[4..].join("\n")}\n"
  with_tool(() => {
    expect run_command("", input: edited(dated, "total_passengers", example_totals))
      == CommandResult { stdout: expected }
  })
}

test "a lease with no first month begins with its first account" with scenarios {
  with_tool(() => {
    total = run_command("", input: example_from_march()).stdout.lines()[6]
    expect total.words().list() == ["total", "3,240.00", "460.00"]
  })
}

const shut_twice_statement: Str = """
  Pier A Coffee
  month    traffic  baseline    lost  low  relief   minimum  of sales      rent      paid     credit   due
  2026-01   50,000    50,000       0   no      no  9,000.00  6,000.00  9,000.00  9,000.00       0.00  0.00
  2026-02        0    50,000  50,000  yes      no  9,000.00      0.00  9,000.00  9,000.00       0.00  0.00
  2026-03        0    50,000  50,000  yes     yes      0.00      0.00      0.00  9,000.00   9,000.00  0.00
  2026-04        0         0       0   no     yes  9,000.00      0.00  9,000.00  9,000.00       0.00  0.00
  2026-05        0         0       0   no     yes  9,000.00      0.00  9,000.00  9,000.00       0.00  0.00
  2026-06        0    50,000  50,000  yes     yes      0.00      0.00      0.00  9,000.00   9,000.00  0.00
  2026-07   50,000    50,000       0   no     yes  9,000.00  6,000.00  9,000.00  9,000.00       0.00  0.00
  2026-08   50,000         0       0   no     yes  9,000.00  6,000.00  9,000.00  9,000.00       0.00  0.00
  2026-09   45,000    50,000   5,000   no     yes  8,100.00  5,400.00  8,100.00  9,000.00     900.00  0.00
  2026-10   45,000    50,000   5,000   no      no  9,000.00  5,400.00  9,000.00  9,000.00       0.00  0.00
  total                                                                                    18,900.00  0.00
  """

test "months with a baseline of 0 don't end relief while the pier is shut" with scenarios {
  with_tool(() => expect_tables(shut_twice, shut_twice_statement))
}

test "a route with no places is refused" with scenarios {
  with_tool(() => {
    expect_refusal(example_with("gates.0.routes.0.via", "[]"), "gate A1: a route has no places")
  })
}

test "a kiosk that's only on routes that nobody walks is refused" with scenarios {
  var records = example_with("gates.0", none)
  records = edited(records, "gates.0.routes.0.share", "100")
  records = edited(records, "gates.0.routes.1.share", "0")
  detours = `[{"from": "2090-01", "routes": [{"via": ["security", "pier A", "pier B"]}]}]`
  records = edited(records, "gates.0.detours", detours)
  with_tool(() => expect_refusal(records, "kiosk Pier A Coffee: no route passes it"))
}

test "a kiosk is settled though a detour keeps everyone away throughout" with scenarios {
  detours = `[{"from": "2025-06", "routes": [{"via": ["security", "bridge", "pier B"]}]}]`
  accounts =
    ["01", "02", "03"].map(month => `{"month": "2026-` + month + `", "sales": 2500, "paid": 9000}`)
  var records = example_with("gates.0", none)
  records = edited(records, "gates.0.detours", detours)
  records = with_accounts(records, accounts)
  expected = """
    Pier A Coffee
    month    traffic  baseline    lost  low  relief   minimum  of sales      rent      paid     credit   due
    2026-01        0    50,000  50,000  yes      no  9,000.00    300.00  9,000.00  9,000.00       0.00  0.00
    2026-02        0    50,000  50,000  yes     yes      0.00    300.00    300.00  9,000.00   8,700.00  0.00
    2026-03        0    50,000  50,000  yes     yes      0.00    300.00    300.00  9,000.00   8,700.00  0.00
    total                                                                                    17,400.00  0.00
    """
  with_tool(() => expect_tables(records, expected))
}

test "a kiosk or a gate that's listed again in another spelling is refused" with scenarios {
  tenant = first_kiosk(example)
  respelled = first_kiosk_as(example, "pier a coffee ")
  with_tool(() => {
    expect_refusal(
      example_with("kiosks", "[{tenant},{respelled}]"),
      "kiosk pier a coffee  is listed twice",
    )
    expect_refusal(example_with("gates.1.name", `" a1"`), "gate  a1 is listed twice")
  })
}

test "a year with a closure is credited more than its months are" with scenarios {
  with_tool(() => {
    expect run_command("", input: year_example) == CommandResult { stdout: year_example_statement }
  })
}

test "a seasonal kiosk gets back what it overpaid in an ordinary year" with scenarios {
  spring = [
    ("2026-03", 95_000, 85_500, 10_260),
    ("2026-04", 100_000, 90_000, 10_800),
    ("2026-05", 105_000, 94_500, 11_340),
    ("2026-06", 118_000, 106_200, 12_744),
  ]
  var records = Text(year_example)
  for at, (month, passengers, sales, paid) in spring {
    for gate in 0..2 {
      records = edited(records, "gates.{gate}.passengers.{month}", "{passengers}")
    }

    records = edited(records, "kiosks.0.accounts.{2 + at}.sales", "{sales}")
    records = edited(records, "kiosks.0.accounts.{2 + at}.paid", "{paid}")
  }

  expected = """
    Pier A
    month    traffic  baseline  lost  low  relief     minimum    of sales        rent        paid    credit   due
    2026-01   80,000    80,000     0   no      no   10,000.00    8,640.00   10,000.00   10,000.00      0.00  0.00
    2026-02   78,000    78,000     0   no      no   10,000.00    8,424.00   10,000.00   10,000.00      0.00  0.00
    2026-03   95,000    95,000     0   no      no   10,000.00   10,260.00   10,260.00   10,260.00      0.00  0.00
    2026-04  100,000   100,000     0   no      no   10,000.00   10,800.00   10,800.00   10,800.00      0.00  0.00
    2026-05  105,000   105,000     0   no      no   10,000.00   11,340.00   11,340.00   11,340.00      0.00  0.00
    2026-06  118,000   118,000     0   no      no   10,000.00   12,744.00   12,744.00   12,744.00      0.00  0.00
    2026-07  125,000   125,000     0   no      no   10,000.00   13,500.00   13,500.00   13,500.00      0.00  0.00
    2026-08  122,000   122,000     0   no      no   10,000.00   13,176.00   13,176.00   13,176.00      0.00  0.00
    2026-09   98,000    98,000     0   no      no   10,000.00   10,584.00   10,584.00   10,584.00      0.00  0.00
    2026-10  100,000   100,000     0   no      no   10,000.00   10,800.00   10,800.00   10,800.00      0.00  0.00
    2026-11   92,000    92,000     0   no      no   10,000.00    9,936.00   10,000.00   10,000.00      0.00  0.00
    2026-12   97,000    97,000     0   no      no   10,000.00   10,476.00   10,476.00   10,476.00      0.00  0.00
    final                                          120,000.00  130,680.00  130,680.00  133,680.00  3,000.00  0.00
    total                                                                                          3,000.00  0.00
    """
  with_tool(() => expect_tables(records, expected))
}

test "short first and last years are trued up, and a monthly lease isn't" with scenarios {
  records = edited(with_years(example, 2), "kiosks.0.lease.last_month", `"2026-06"`)
  yearly = first_kiosk(records)
  monthly = first_kiosk_as(example, "Monthly News")
  expected = """
    Pier A Coffee
    month    traffic  baseline    lost  low  relief    minimum   of sales       rent       paid     credit     due
    2026-01   50,000    50,000       0   no      no   9,000.00   9,600.00   9,600.00   9,600.00       0.00    0.00
    2026-02   29,000    50,000  21,000  yes      no   9,000.00   5,400.00   9,000.00   9,000.00       0.00    0.00
    final                                            18,000.00  15,000.00  18,000.00  18,600.00     600.00    0.00
    2026-03        0    50,000  50,000  yes     yes       0.00     300.00     300.00   9,000.00   8,700.00    0.00
    2026-04   27,500    50,000  22,500  yes     yes   4,950.00   5,760.00   5,760.00   9,000.00   3,240.00    0.00
    2026-05   47,000    50,000   3,000   no     yes   8,460.00   7,920.00   8,460.00   8,000.00       0.00  460.00
    2026-06   51,000    50,000       0   no      no   9,000.00   8,880.00   9,000.00   9,000.00       0.00    0.00
    final                                            22,410.00  22,860.00  22,860.00  35,000.00  12,140.00    0.00
    total                                                                                        12,740.00    0.00

    Monthly News
    month    traffic  baseline    lost  low  relief   minimum  of sales      rent      paid     credit     due
    2026-01   50,000    50,000       0   no      no  9,000.00  9,600.00  9,600.00  9,600.00       0.00    0.00
    2026-02   29,000    50,000  21,000  yes      no  9,000.00  5,400.00  9,000.00  9,000.00       0.00    0.00
    2026-03        0    50,000  50,000  yes     yes      0.00    300.00    300.00  9,000.00   8,700.00    0.00
    2026-04   27,500    50,000  22,500  yes     yes  4,950.00  5,760.00  5,760.00  9,000.00   3,240.00    0.00
    2026-05   47,000    50,000   3,000   no     yes  8,460.00  7,920.00  8,460.00  8,000.00       0.00  460.00
    2026-06   51,000    50,000       0   no      no  9,000.00  8,880.00  9,000.00  9,000.00       0.00    0.00
    total                                                                                    11,940.00  460.00
    """
  with_tool(() => expect_tables(example_with("kiosks", "[{yearly},{monthly}]"), expected))
}

test "a partial year and an open one are the sums of their months" with scenarios {
  expected = """
    Pier A Coffee
    month    traffic  baseline    lost  low  relief    minimum   of sales       rent       paid     credit     due
    2026-03        0    50,000  50,000  yes     yes       0.00     300.00     300.00   9,000.00   8,700.00    0.00
    2026-04   27,500    50,000  22,500  yes     yes   4,950.00   5,760.00   5,760.00   9,000.00   3,240.00    0.00
    partial                                           4,950.00   6,060.00   6,060.00  18,000.00  11,940.00    0.00
    2026-05   47,000    50,000   3,000   no     yes   8,460.00   7,920.00   8,460.00   8,000.00       0.00  460.00
    2026-06   51,000    50,000       0   no      no   9,000.00   8,880.00   9,000.00   9,000.00       0.00    0.00
    open                                             17,460.00  16,800.00  17,460.00  17,000.00       0.00  460.00
    total                                                                                        11,940.00  460.00
    """
  with_tool(() => expect_tables(with_years(example_from_march(), 4), expected))
}

test "with a year end and no accounts, --json has an empty list of years" with scenarios {
  records = with_years(example_with("kiosks.0.accounts", "[]"), 12)
  expected = statement_json("Pier A Coffee", months: "", credit: "0.00", due: "0.00", years: "")
  with_tool(() => {
    expect run_command("--json", input: records) == CommandResult { stdout: expected }
  })
}

test "a year end that isn't a month, or has no first month, is refused" with scenarios {
  with_tool(() => {
    for month in [1, 12] {
      expect run_command("", input: with_years(example, month)).exit_code == 0
    }

    for month in [0, 13] {
      expect_refusal(with_years(example, month), `lease.year_ends": must be a month from 1 to 12`)
    }

    expect_refusal(
      example_with("kiosks.0.lease.year_ends", "12"),
      "has year_ends, so it needs a first_month",
    )
  })
}

test "an account after the last month of a lease with years is refused" with scenarios {
  records = edited(with_years(example, 12), "kiosks.0.lease.last_month", `"2026-05"`)
  with_tool(() => expect_refusal(records, "its last_month, 2026-05, is before its last account"))
}

test "--json gives every figure of a refunded year, and of an open one" with scenarios {
  records = edited(with_years(example, 4), "kiosks.0.accounts.3.refunded", "11940")
  year_figures = """
    from      through   status  sales     full_minimum minimum  percentage_rent rent     relief   true_up refunded paid     credit  due
    "2026-01" "2026-04" "final" 175500.00 36000.00     22950.00 21060.00        22950.00 13050.00 1710.00 11940.00 24660.00 1710.00 0.00
    "2026-05" "2026-06" "open"  140000.00 18000.00     17460.00 16800.00        17460.00 540.00   0.00    0.00     17000.00 0.00    460.00
    """
  expected = statement_json(
    "Pier A Coffee",
    example_figures,
    credit: "1710.00",
    due: "460.00",
    years: year_figures,
  )
  with_tool(() => {
    expect run_command("--json", input: records) == CommandResult { stdout: expected }
  })
}

test "a year's refund is shown under its payments" with scenarios {
  records = edited(year_example, "kiosks.0.accounts.11.refunded", "22536")
  expected = """
    Pier A
    month    traffic  baseline    lost  low  relief     minimum   of sales        rent        paid    credit   due
    2026-01   80,000    80,000       0   no      no   10,000.00   8,640.00   10,000.00   10,000.00      0.00  0.00
    2026-02   78,000    78,000       0   no      no   10,000.00   8,424.00   10,000.00   10,000.00      0.00  0.00
    2026-03   28,500    95,000  66,500  yes      no   10,000.00   3,078.00   10,000.00   10,000.00      0.00  0.00
    2026-04   30,000   100,000  70,000  yes      no   10,000.00   3,240.00   10,000.00   10,000.00      0.00  0.00
    2026-05   31,500   105,000  73,500  yes     yes    3,000.00   3,402.00    3,402.00   10,000.00  6,598.00  0.00
    2026-06   35,400   118,000  82,600  yes     yes    3,000.00   3,823.20    3,823.20   10,000.00  6,176.80  0.00
    2026-07  125,000   125,000       0   no     yes   10,000.00  13,500.00   13,500.00   13,500.00      0.00  0.00
    2026-08  122,000   122,000       0   no      no   10,000.00  13,176.00   13,176.00   13,176.00      0.00  0.00
    2026-09   98,000    98,000       0   no      no   10,000.00  10,584.00   10,584.00   10,584.00      0.00  0.00
    2026-10  100,000   100,000       0   no      no   10,000.00  10,800.00   10,800.00   10,800.00      0.00  0.00
    2026-11   92,000    92,000       0   no      no   10,000.00   9,936.00   10,000.00   10,000.00      0.00  0.00
    2026-12   97,000    97,000       0   no      no   10,000.00  10,476.00   10,476.00   10,476.00      0.00  0.00
    refund                                                                              -22,536.00
    final                                            106,000.00  99,079.20  106,000.00  106,000.00      0.00  0.00
    total                                                                                               0.00  0.00
    """
  with_tool(() => expect_tables(records, expected))
}

test "a refund for a partial year, or of more than was paid, is refused" with scenarios {
  with_tool(() => {
    expect_refusal(
      edited(with_years(example_from_march(), 4), "kiosks.0.accounts.1.refunded", "13650"),
      "refunded can only be on the last account of a final year, and 2026-04 isn't one",
    )
    expect_refusal(
      edited(with_years(example, 4), "kiosks.0.accounts.3.refunded", "36600.01"),
      "refunded is 36600.01 in 2026-04, but only 36600.00 was paid for that year",
    )
  })
}

test "backdating credits the months that the vendor waited" with scenarios {
  with_tool(() => {
    expect run_command("", input: backdated_example)
      == CommandResult { stdout: backdated_example_statement }
  })
}

test "backdated months count in their year" with scenarios {
  expected = """
    Pier A
    month    traffic  baseline    lost  low  relief    minimum   of sales       rent        paid     credit   due
    2026-01   80,000    80,000       0   no      no  10,000.00   8,640.00  10,000.00   10,000.00       0.00  0.00
    2026-02   78,000    78,000       0   no      no  10,000.00   8,424.00  10,000.00   10,000.00       0.00  0.00
    2026-03   28,500    95,000  66,500  yes     yes   3,000.00   3,078.00   3,078.00   10,000.00   6,922.00  0.00
    2026-04   30,000   100,000  70,000  yes     yes   3,000.00   3,240.00   3,240.00   10,000.00   6,760.00  0.00
    2026-05   31,500   105,000  73,500  yes     yes   3,000.00   3,402.00   3,402.00   10,000.00   6,598.00  0.00
    2026-06   35,400   118,000  82,600  yes     yes   3,000.00   3,823.20   3,823.20   10,000.00   6,176.80  0.00
    2026-07  125,000   125,000       0   no     yes  10,000.00  13,500.00  13,500.00   13,500.00       0.00  0.00
    2026-08  122,000   122,000       0   no      no  10,000.00  13,176.00  13,176.00   13,176.00       0.00  0.00
    2026-09   98,000    98,000       0   no      no  10,000.00  10,584.00  10,584.00   10,584.00       0.00  0.00
    2026-10  100,000   100,000       0   no      no  10,000.00  10,800.00  10,800.00   10,800.00       0.00  0.00
    2026-11   92,000    92,000       0   no      no  10,000.00   9,936.00  10,000.00   10,000.00       0.00  0.00
    2026-12   97,000    97,000       0   no      no  10,000.00  10,476.00  10,476.00   10,476.00       0.00  0.00
    final                                            92,000.00  99,079.20  99,079.20  128,536.00  29,456.80  0.00
    total                                                                                         29,456.80  0.00
    """
  with_tool(() => expect_tables(with_years(backdated_example, 12), expected))
}

test "a broken run isn't backdated, nor one that only a later count completes" with scenarios {
  records = example_with_backdate(
    months_to_start: 3,
    counts: [20_000, 20_000, 37_500, 20_000, 20_000, 20_000],
    sales: [25_000, 25_000, 50_000, 25_000, 25_000],
  )
  expected = """
    Pier A Coffee
    month    traffic  baseline    lost  low  relief   minimum  of sales      rent      paid  credit   due
    2026-01   20,000    50,000  30,000  yes      no  9,000.00  3,000.00  9,000.00  9,000.00    0.00  0.00
    2026-02   20,000    50,000  30,000  yes      no  9,000.00  3,000.00  9,000.00  9,000.00    0.00  0.00
    2026-03   37,500    50,000  12,500   no      no  9,000.00  6,000.00  9,000.00  9,000.00    0.00  0.00
    2026-04   20,000    50,000  30,000  yes      no  9,000.00  3,000.00  9,000.00  9,000.00    0.00  0.00
    2026-05   20,000    50,000  30,000  yes      no  9,000.00  3,000.00  9,000.00  9,000.00    0.00  0.00
    total                                                                                      0.00  0.00
    """
  with_tool(() => expect_tables(records, expected))
}

test "each closure is backdated, for just the lease that says so" with scenarios {
  records = example_with_backdate(
    months_to_start: 2,
    counts: [25_000, 10_000, 40_000, 45_000, 30_000, 0, 50_000],
    sales: [30_000, 20_000, 50_000, 60_000, 50_000, 0, 70_000],
  )
  coffee = first_kiosk(records)
  news = first_kiosk_as(edited(records, backdate_path, "false"), "Pier A News")
  expected = """
    Pier A Coffee
    month    traffic  baseline    lost  low  relief   minimum  of sales      rent      paid     credit   due
    2026-01   25,000    50,000  25,000  yes     yes  4,500.00  3,600.00  4,500.00  9,000.00   4,500.00  0.00
    2026-02   10,000    50,000  40,000  yes     yes  1,800.00  2,400.00  2,400.00  9,000.00   6,600.00  0.00
    2026-03   40,000    50,000  10,000   no     yes  7,200.00  6,000.00  7,200.00  9,000.00   1,800.00  0.00
    2026-04   45,000    50,000   5,000   no      no  9,000.00  7,200.00  9,000.00  9,000.00       0.00  0.00
    2026-05   30,000    50,000  20,000  yes     yes  5,400.00  6,000.00  6,000.00  9,000.00   3,000.00  0.00
    2026-06        0    50,000  50,000  yes     yes      0.00      0.00      0.00  9,000.00   9,000.00  0.00
    2026-07   50,000    50,000       0   no     yes  9,000.00  8,400.00  9,000.00  9,000.00       0.00  0.00
    total                                                                                    24,900.00  0.00

    Pier A News
    month    traffic  baseline    lost  low  relief   minimum  of sales      rent      paid     credit   due
    2026-01   25,000    50,000  25,000  yes      no  9,000.00  3,600.00  9,000.00  9,000.00       0.00  0.00
    2026-02   10,000    50,000  40,000  yes     yes  1,800.00  2,400.00  2,400.00  9,000.00   6,600.00  0.00
    2026-03   40,000    50,000  10,000   no     yes  7,200.00  6,000.00  7,200.00  9,000.00   1,800.00  0.00
    2026-04   45,000    50,000   5,000   no      no  9,000.00  7,200.00  9,000.00  9,000.00       0.00  0.00
    2026-05   30,000    50,000  20,000  yes      no  9,000.00  6,000.00  9,000.00  9,000.00       0.00  0.00
    2026-06        0    50,000  50,000  yes     yes      0.00      0.00      0.00  9,000.00   9,000.00  0.00
    2026-07   50,000    50,000       0   no     yes  9,000.00  8,400.00  9,000.00  9,000.00       0.00  0.00
    total                                                                                    17,400.00  0.00
    """
  with_tool(() => expect_tables(edited(records, "kiosks", "[{coffee},{news}]"), expected))
}

test "--json shows backdated months, once each of them has an account" with scenarios {
  accounts = `[{"month": "2026-01", "sales": 25000, "paid": 9000},`
    + `{"month": "2026-02", "sales": 25000, "paid": 3000, "minimum": 9500.01},`
    + `{"month": "2026-03", "sales": 10000, "paid": 9000}]`
  var records =
    example_with_backdate(months_to_start: 3, counts: [20_000, 20_000, 10_000], sales: [])
  records = edited(records, "kiosks.0.lease.first_month", `"2026-01"`)
  records = edited(records, "kiosks.0.accounts", accounts)
  figures = """
    month     traffic baseline lost  is_low in_relief sales    full_minimum minimum percentage_rent rent    relief  paid    credit  due
    "2026-01" 20000   50000    30000 true   true      25000.00 9000.00      3600.00 3000.00         3600.00 5400.00 9000.00 5400.00 0.00
    "2026-02" 20000   50000    30000 true   true      25000.00 9500.01      3800.00 3000.00         3800.00 5700.01 3000.00 0.00    800.00
    "2026-03" 10000   50000    40000 true   true      10000.00 9000.00      1800.00 1200.00         1800.00 7200.00 9000.00 7200.00 0.00
    """
  expected = statement_json("Pier A Coffee", figures, credit: "12600.00", due: "800.00")
  with_tool(() => {
    expect_refusal(edited(records, "kiosks.0.accounts.0", none), "backdated to 2026-01")
    expect run_command("--json", input: records) == CommandResult { stdout: expected }
  })
}

test "backdating doesn't reach past a month with a baseline of 0" with scenarios {
  var records = example_with_backdate(
    months_to_start: 2,
    counts: [20_000, 0, 20_000, 20_000, 50_000],
    sales: [25_000, 0, 25_000, 25_000, 70_000],
  )
  records = edited(records, "kiosks.0.lease.baseline", `{"year_starting": "2025-01"}`)
  for month in 1..=12 {
    count = if month == 2 { "0" } else { "50000" }
    records = edited(records, "gates.0.passengers.2025-{month.zero_pad(2)}", count)
  }

  expected = """
    Pier A Coffee
    month    traffic  baseline    lost  low  relief   minimum  of sales      rent      paid     credit   due
    2026-01   20,000    50,000  30,000  yes      no  9,000.00  3,000.00  9,000.00  9,000.00       0.00  0.00
    2026-02        0         0       0   no      no  9,000.00      0.00  9,000.00  9,000.00       0.00  0.00
    2026-03   20,000    50,000  30,000  yes     yes  3,600.00  3,000.00  3,600.00  9,000.00   5,400.00  0.00
    2026-04   20,000    50,000  30,000  yes     yes  3,600.00  3,000.00  3,600.00  9,000.00   5,400.00  0.00
    2026-05   50,000    50,000       0   no     yes  9,000.00  8,400.00  9,000.00  9,000.00       0.00  0.00
    total                                                                                    10,800.00  0.00
    """
  with_tool(() => expect_tables(records, expected))
}

test "a backdate of false changes nothing, and one that isn't a Bool is refused" with scenarios {
  with_tool(() => {
    expect run_command("", input: example_with(backdate_path, "false"))
      == CommandResult { stdout: example_statement }
    for value in [`"yes"`, `"true"`, "1", "0", "null", "[]", "\{}"] {
      expect_refusal(example_with(backdate_path, value), `lease.relief.backdate": `)
    }
  })
}

test "a run can't be completed while a month that it backdates has no account" with scenarios {
  first = each(4, 5)
  with_tool(() => {
    expect run_command("", input: backdated_example_between(first, 12)) == CommandResult {
      exit_code: 1,
      stderr: "kiosk-relief: kiosk Pier A: relief is backdated to 2026-03, so that month needs an account\n",
    }
  })
}

test "accounts may begin after a run, in one that's too short, or with a year" with scenarios {
  tenants = [
    first_kiosk_as(backdated_example_between(6, 6), "After the run"),
    first_kiosk_as(backdated_example_between(4, 4), "Before it is complete"),
    first_kiosk_as(with_years(backdated_example_between(4, 6), 3), "From a year's start"),
  ]
  expected = """
    After the run
    month    traffic  baseline    lost  low  relief   minimum  of sales      rent       paid    credit   due
    2026-06   35,400   118,000  82,600  yes     yes  3,000.00  3,823.20  3,823.20  10,000.00  6,176.80  0.00
    total                                                                                     6,176.80  0.00

    Before it is complete
    month    traffic  baseline    lost  low  relief    minimum  of sales       rent       paid  credit   due
    2026-04   30,000   100,000  70,000  yes      no  10,000.00  3,240.00  10,000.00  10,000.00    0.00  0.00
    total                                                                                         0.00  0.00

    From a year's start
    month    traffic  baseline    lost  low  relief   minimum   of sales       rent       paid     credit   due
    2026-04   30,000   100,000  70,000  yes     yes  3,000.00   3,240.00   3,240.00  10,000.00   6,760.00  0.00
    2026-05   31,500   105,000  73,500  yes     yes  3,000.00   3,402.00   3,402.00  10,000.00   6,598.00  0.00
    2026-06   35,400   118,000  82,600  yes     yes  3,000.00   3,823.20   3,823.20  10,000.00   6,176.80  0.00
    open                                             9,000.00  10,465.20  10,465.20  30,000.00  19,534.80  0.00
    total                                                                                       19,534.80  0.00
    """
  with_tool(
    () => expect_tables(edited(backdated_example, "kiosks", "[{tenants.join(",")}]"), expected)
  )
}

test "a rate can change midyear, and again without repricing the year" with scenarios {
  var records = edited(year_example, "kiosks.0.accounts.11.refunded", "20000")
  for at in 6..12 {
    records = edited(records, "kiosks.0.accounts.{at}.percent_of_sales", "15")
  }

  for gate in 0..2 {
    records = edited(records, "gates.{gate}.passengers.2027-01", "80000")
  }

  january = `{"month": "2027-01", "sales": 80000, "paid": 10000, "percent_of_sales": 14}`
  records = with_accounts(records, accounts_of(records) + [Text(january)])
  expected = """
    Pier A
    month    traffic  baseline    lost  low  relief     minimum    of sales        rent        paid    credit       due
    2026-01   80,000    80,000       0   no      no   10,000.00    8,640.00   10,000.00   10,000.00      0.00      0.00
    2026-02   78,000    78,000       0   no      no   10,000.00    8,424.00   10,000.00   10,000.00      0.00      0.00
    2026-03   28,500    95,000  66,500  yes      no   10,000.00    3,078.00   10,000.00   10,000.00      0.00      0.00
    2026-04   30,000   100,000  70,000  yes      no   10,000.00    3,240.00   10,000.00   10,000.00      0.00      0.00
    2026-05   31,500   105,000  73,500  yes     yes    3,000.00    3,402.00    3,402.00   10,000.00  6,598.00      0.00
    2026-06   35,400   118,000  82,600  yes     yes    3,000.00    3,823.20    3,823.20   10,000.00  6,176.80      0.00
    2026-07  125,000   125,000       0   no     yes   10,000.00   16,875.00   16,875.00   13,500.00      0.00  3,375.00
    2026-08  122,000   122,000       0   no      no   10,000.00   16,470.00   16,470.00   13,176.00      0.00  3,294.00
    2026-09   98,000    98,000       0   no      no   10,000.00   13,230.00   13,230.00   10,584.00      0.00  2,646.00
    2026-10  100,000   100,000       0   no      no   10,000.00   13,500.00   13,500.00   10,800.00      0.00  2,700.00
    2026-11   92,000    92,000       0   no      no   10,000.00   12,420.00   12,420.00   10,000.00      0.00  2,420.00
    2026-12   97,000    97,000       0   no      no   10,000.00   13,095.00   13,095.00   10,476.00      0.00  2,619.00
    refund                                                                               -20,000.00
    final                                            106,000.00  116,197.20  116,197.20  108,536.00      0.00  7,661.20
    2027-01   80,000    80,000       0   no      no   10,000.00   11,200.00   11,200.00   10,000.00      0.00  1,200.00
    open                                              10,000.00   11,200.00   11,200.00   10,000.00      0.00  1,200.00
    total                                                                                                0.00  8,861.20
    """
  with_tool(() => expect_tables(records, expected))
}

test "a month's own rate is for that month alone, even if it's 0" with scenarios {
  figures = """
    month     traffic baseline lost  is_low in_relief sales    full_minimum minimum percentage_rent rent    relief paid   credit due
    "2026-01" 499     50000    49501 true   true      2000.00  500.00       4.99    0.00            4.99    495.01 500.00 495.01 0.00
    "2026-02" 500     50000    49500 false  false     8000.20  500.00       500.00  1000.03         1000.03 0.00   500.00 0.00   500.03
    "2026-03" 50000   50000    0     false  false     60000.00 500.00       500.00  600.00          600.00  0.00   600.00 0.00   0.00
    """
  expected = statement_json("Unit 1.000", figures, credit: "495.01", due: "500.03")
  with_tool(() => {
    expect run_command("--json", input: unusual_records) == CommandResult { stdout: expected }
  })
}

test "a passenger counts once, and halves of a passenger or a cent go up" with scenarios {
  expected = """
    Corner Books
    month    traffic  baseline  lost  low  relief   minimum  of sales      rent      paid  credit   due
    2026-01      800     1,000   200   no      no  1,000.01  1,200.01  1,200.01  1,200.00    0.00  0.01
    2026-02      500     1,000   500  yes     yes    500.01    300.00    500.01  1,000.01  500.00  0.00
    total                                                                                  500.00  0.01
    """
  with_tool(() => expect_tables(corner_books, expected))
}

test "a table replaces a name's control characters and marks, and the JSON doesn't" with scenarios {
  renamed = edited(corner_books, "kiosks.0.name", `"Corner\u200f Books\u001b"`)
  records = edited(renamed, "kiosks.0.accounts", "[]")
  expected = """
    Corner\u{fffd} Books\u{fffd}
    month  traffic  baseline  lost  low  relief  minimum  of sales  rent  paid  credit   due
    total                                                                         0.00  0.00
    """
  with_tool(() => {
    expect_tables(records, expected)
    printed = json.parse(run_command("--json", input: records).stdout)
    expect printed.root().item(0).at("kiosk").text() == "Corner\u{200f} Books\u{1b}"
  })
}

test "a missing count is refused, though the other gate has one" with scenarios {
  records = edited(corner_books, "gates.1.passengers.2026-02", none)
  with_tool(() => expect_refusal(records, "gate A2 has no passenger count for 2026-02"))
}

test "accounts out of order are named, though they also hide the kiosk's route" with scenarios {
  detours = `[{"from": "2026-02", "routes": [{"via": ["lounge", "pier"]}]}]`
  var records = edited(corner_books, "places", `["hall", "court", "pier", "train", "lounge"]`)
  records = edited(records, "gates.0.detours", detours)
  records = edited(records, "kiosks.0.frontage", `["lounge"]`)
  records = edited(records, "kiosks.0.accounts.0.month", `"2026-02"`)
  records = edited(records, "kiosks.0.accounts.1.month", `"2026-01"`)
  with_tool(() => expect_refusal(records, "2026-01 follows 2026-02"))
}

test "a refund of a cent more than a short year's payments is refused" with scenarios {
  records = edited(with_years(corner_books, 2), "kiosks.0.accounts.1.refunded", `"2200.02"`)
  with_tool(() => expect_refusal(records, "only 2200.01 was paid"))
}

test "a backdated month with no account is named before a split refund" with scenarios {
  records = edited(
    with_years(backdated_example_between(4, 12), 12),
    "kiosks.0.accounts.8.refunded",
    "29456.8",
  )
  with_tool(() => expect_refusal(records, "backdated to 2026-03"))
}

test "backdating stops at the end of a year, which can still owe a refund back" with scenarios {
  records =
    edited(with_years(backdated_example_between(1, 6), 3), "kiosks.0.accounts.2.refunded", "250")
  expected = """
    Pier A
    month    traffic  baseline    lost  low  relief    minimum   of sales       rent       paid     credit     due
    2026-01   80,000    80,000       0   no      no  10,000.00   8,640.00  10,000.00  10,000.00       0.00    0.00
    2026-02   78,000    78,000       0   no      no  10,000.00   8,424.00  10,000.00  10,000.00       0.00    0.00
    2026-03   28,500    95,000  66,500  yes      no  10,000.00   3,078.00  10,000.00  10,000.00       0.00    0.00
    refund                                                                              -250.00
    final                                            30,000.00  20,142.00  30,000.00  29,750.00       0.00  250.00
    2026-04   30,000   100,000  70,000  yes     yes   3,000.00   3,240.00   3,240.00  10,000.00   6,760.00    0.00
    2026-05   31,500   105,000  73,500  yes     yes   3,000.00   3,402.00   3,402.00  10,000.00   6,598.00    0.00
    2026-06   35,400   118,000  82,600  yes     yes   3,000.00   3,823.20   3,823.20  10,000.00   6,176.80    0.00
    open                                              9,000.00  10,465.20  10,465.20  30,000.00  19,534.80    0.00
    total                                                                                        19,534.80  250.00
    """
  with_tool(() => expect_tables(records, expected))
}

test "leaving off a refunded year's last account takes the refund with it" with scenarios {
  refunded = edited(year_example, "kiosks.0.accounts.11.refunded", "22536")
  with_tool(() => {
    rows = run_command("", input: edited(refunded, "kiosks.0.accounts.11", none)).stdout.lines()
    expect rows[13].starts_with("open ")
    expect rows[14].words().list() == ["total", "12,774.80", "0.00"]
  })
}
