// These tests run the real main on a simulated machine.
import server/scenarios { CommandResult, run_command, start_command }

const example: Str = embed "../examples/pier-closure.json"
const example_statement: Str = embed "../examples/pier-closure.txt"

fn with_tool(scene: fn()) {
  scenarios.run(main, autostart: false, files: [("in", example)], scene)
}

test "the example is settled, from a file or from standard input" with scenarios {
  with_tool(() => {
    expect run_command("in") == CommandResult { stdout: example_statement }
    expect run_command("", input: example) == CommandResult { stdout: example_statement }
  })
}

test "--json gives every figure of a month" with scenarios {
  april = `{"month":"2026-04","traffic":27500,"baseline":50000,"lost":22500,"is_low":true,`
    + `"in_relief":true,"sales":48000.00,"full_minimum":9000.00,"minimum":4950.00,`
    + `"percentage_rent":5760.00,"rent":5760.00,"relief":3240.00,"paid":9000.00,`
    + `"credit":3240.00,"due":0.00}`
  with_tool(() => {
    compact = run_command("--json in").stdout.replace(" ", "").replace("\n", "")
    expect compact.starts_with(`[{"kiosk":"PierACoffee","months":[{"month":"2026-01",`)
    expect compact.contains(april)
    expect compact.contains(
      `"rent":8460.00,"relief":540.00,"paid":8000.00,"credit":0.00,"due":460.00}`
    )
    expect compact.ends_with(`"total_credit":11940.00,"total_due":460.00}]`)
  })
}

// The example's figures, worked out by hand. May has relief though it isn't low, February is the
// reverse, and the vendor paid more than the minimum in January and less in May.
const example_figures: Str = """
  month     traffic baseline lost  is_low in_relief sales    full_minimum minimum percentage_rent rent    relief  paid    credit  due
  "2026-01" 50000   50000    0     false  false     80000.00 9000.00      9000.00 9600.00         9600.00 0.00    9600.00 0.00    0.00
  "2026-02" 29000   50000    21000 true   false     45000.00 9000.00      9000.00 5400.00         9000.00 0.00    9000.00 0.00    0.00
  "2026-03" 0       50000    50000 true   true      2500.00  9000.00      0.00    300.00          300.00  8700.00 9000.00 8700.00 0.00
  "2026-04" 27500   50000    22500 true   true      48000.00 9000.00      4950.00 5760.00         5760.00 3240.00 9000.00 3240.00 0.00
  "2026-05" 47000   50000    3000  false  true      66000.00 9000.00      8460.00 7920.00         8460.00 540.00  8000.00 0.00    460.00
  "2026-06" 51000   50000    0     false  false     74000.00 9000.00      9000.00 8880.00         9000.00 0.00    9000.00 0.00    0.00
  """

test "--json prints the whole example, and nothing else" with scenarios {
  rows = example_figures.lines().map(line => line.words().list())
  months = rows[1..].map(row => {
    members = List.filled_by(row.size, at => "\"{rows[0][at]}\":{row[at]}")
    `{` + members.join(",") + `}`
  })

  expected = `[{"kiosk":"Pier A Coffee","months":[`
    + months.join(",")
    + `],"total_credit":11940.00,"total_due":460.00}]`
  with_tool(() => {
    expect run_command("--json in") == CommandResult { stdout: "{json.pretty(expected)}\n" }
  })
}

test "a file that can't be read exits with 2" with scenarios {
  with_tool(() => {
    expect run_command("x")
      == CommandResult { exit_code: 2, stderr: "kiosk-relief: \"x\": no such file or folder\n" }
  })
}

test "a wrong option exits with 2" with scenarios {
  with_tool(() => {
    expect run_command("--jsno in") == CommandResult {
      exit_code: 2,
      stderr: "kiosk-relief: unknown option --jsno. Did you mean --json? (see --help)\n",
    }
  })
}

test "statements that can't be written exit with 3" with scenarios {
  arguments = each("", "--json")
  with_tool(() => {
    tool = start_command(arguments)
    tool.close_output()
    tool.type_text(example)
    tool.close_input()
    expect tool.wait_for_exit(1s) == 3
    expect tool.stderr().starts_with("kiosk-relief: the output is incomplete: ")
  })
}

// Each row is an edit that spoils the example, and part of the message that refuses it.
table Mistake      | from: Str              | to: Str                      | message: Str {
  shares           | `"share": 75`          | `"share": 70`                | `"gates[1].routes": must have shares that add up to 100`
  backward_detour  | `"through": "2026-03"` | `"through": "2026-02"`       | "ends before it begins"
  overlap          | `"detours": [`         | `"detours": [{"from":"2026-01","routes":[{"via":[]}]},` | "must not overlap"
  misspelled_field | `"detours"`            | `"detour"`                   | "Did you mean detours?"
  misspelled_place | `["pier A"]`           | `["pier a"]`                 | `"pier a" isn't one of the places`
  repeated_gate    | `"B1"`                 | `"A1"`                       | "gate A1 is listed twice"
  missing_count    | `"2026-03": 0,`        | ""                           | "gate A1 has no passenger count for 2026-03"
  repeated_count   | `"2026-03": 0`         | `"2026-02": 0`               | "appears twice"
  negative_count   | `"2026-03": 0`         | `"2026-03": -4`              | "can't be negative"
  negative_sales   | "2500"                 | "-2500"                      | `accounts[2].sales": can't be negative`
  part_of_a_cent   | "2500"                 | "2500.005"                   | "at most 2 digits after the point"
  missing_payment  | `, "paid": 8000`       | ""                           | `accounts[4].paid": is needed`
  skipped_month    | `"month": "2026-06"`   | `"month": "2026-07"`         | "2026-07 follows 2026-05"
  threshold        | `"threshold": 80`      | `"threshold": 180`           | "must be a percentage from 0 to 100"
  empty_run        | `start": 2`            | `start": 0`                  | "must be at least 1"
  late_baseline    | `"agreed": 50000`      | `"year_starting": "2025-06"` | "must end before 2026-01"
  missing_baseline | `"agreed": 50000`      | `"year_starting": "2025-01"` | "count for 2025-01"
}

test "bad records exit with 1, say what's wrong, and print no statement" with scenarios {
  with_tool(
    () => for mistake in Mistake.all {
      outcome = run_command("", input: example.replace(mistake.from, mistake.to))
      expect outcome.exit_code == 1 and outcome.stdout == ""
      expect outcome.stderr.contains(mistake.message)
    }
  )
}

test "a kiosk's name can't send control codes to the terminal" with scenarios {
  with_tool(() => {
    outcome = run_command("", input: example.replace("Coffee", `\u001b[2J`))
    expect outcome.exit_code == 0 and not outcome.stdout.contains("\u{1b}")
  })
}
