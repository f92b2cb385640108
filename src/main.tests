// Tests the command's input, options, output and exit codes. With the same helpers,
// statements.tests checks its figures, and refusals.tests checks which records it refuses.
import server/scenarios { CommandResult, run_command, start_command }
import ./samples { corner_books, edited, example, example_statement }

// Runs `scene` on a simulated machine that has the real main, and `example` in the file "in".
pub fn with_tool(scene: fn()) {
  scenarios.run(main, autostart: false, files: [("in", example)], scene)
}

// Expects the command to print just these tables, and a newline after their last row.
pub fn expect_tables(input: Str, tables: Str) {
  expect run_command("", input: input) == CommandResult { stdout: "{tables}\n" }
}

// Expects the command to refuse `input`, with a message that has `reason` in it.
pub fn expect_refusal(input: Str, reason: Str) {
  outcome = run_command("", input: input)
  expect outcome.exit_code == 1 and outcome.stdout == ""
  expect outcome.stderr.contains(reason)
}

test "the example is settled, from a file or from standard input" with scenarios {
  with_tool(() => {
    expect run_command("in") == CommandResult { stdout: example_statement }
    expect run_command("", input: example) == CommandResult { stdout: example_statement }
  })
}

test "a file that can't be read exits with 2" with scenarios {
  with_tool(() => {
    expect run_command("missing.json") == CommandResult {
      exit_code: 2,
      stderr: "kiosk-relief: \"missing.json\": no such file or folder\n",
    }
  })
}

test "a wrong option exits with 2" with scenarios {
  with_tool(() => {
    expect run_command("--jsno in") == CommandResult {
      exit_code: 2,
      stderr: "kiosk-relief: unknown option --jsno. Did you mean --json? (see --help)\n",
    }

    expect run_command("--nope") == CommandResult {
      exit_code: 2,
      stderr: "kiosk-relief: unknown option --nope (see --help)\n",
    }
  })
}

test "statements that can't be written exit with 3" with scenarios {
  arguments = each("", "--json")
  with_tool(() => {
    tool = start_command(arguments)
    tool.close_output()
    tool.type_text(example)
    tool.close_input()
    expect tool.wait_for_exit(1s) == 3
    expect tool.stderr().starts_with("kiosk-relief: the output is incomplete: ")
  })
}

test "a large debt is printed with commas, in its month and in the total" with scenarios {
  with_tool(() => {
    lines = run_command("", input: example.replace(`"paid": 8000`, `"paid": 0`)).stdout.lines()
    expect lines[6].ends_with(" 8,460.00") and lines[8].ends_with(" 11,940.00  8,460.00")
  })
}

test "a kiosk's name can't send control codes to the terminal" with scenarios {
  with_tool(() => {
    outcome = run_command("", input: example.replace("Coffee", `\u001b[2J`))
    expect outcome.exit_code == 0 and not outcome.stdout.contains("\u{1b}")
  })
}

test "a table replaces a name's control characters and marks, and the JSON doesn't" with scenarios {
  renamed = edited(corner_books, "kiosks.0.name", `"Corner\u200f Books\u001b"`)
  records = edited(renamed, "kiosks.0.accounts", "[]")
  expected = """
    Corner\u{fffd} Books\u{fffd}
    month  traffic  baseline  lost  low  relief  minimum  of sales  rent  paid  credit   due
    total                                                                         0.00  0.00
    """
  with_tool(() => {
    expect_tables(records, expected)
    printed = json.parse(run_command("--json", input: records).stdout)
    expect printed.root().item(0).at("kiosk").text() == "Corner\u{200f} Books\u{1b}"
  })
}
