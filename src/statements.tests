// Compares the command's statements with figures that were worked out by hand.
import json
import server/scenarios { CommandResult, run_command }
import ./main { expect_refusal, expect_tables, with_tool }
import ./samples {
  accounts_of, backdate_path, backdated_example, backdated_example_between,
  backdated_example_statement, corner_books, edited, example, example_from_march, example_statement,
  example_totals, example_with, example_with_backdate, first_kiosk, first_kiosk_as, shut_twice,
  unusual_records, with_accounts, with_years, year_example, year_example_statement,
}

// Turns a table of figures into a JSON list, with an object for each row.
fn json_of(figures: Str) -> Text {
  if figures.is_empty() { return "[]" }

  rows = figures.lines().map(line => line.words().list())
  objects = rows[1..].map(row => {
    members = List.filled_by(row.size, at => "\"{rows[0][at]}\":{row[at]}")
    `{` + members.join(",") + `}`
  })

  "[{objects.join(",")}]"
}

// Returns what --json prints for one kiosk, from tables of its months' figures and of any years'.
fn statement_json(kiosk: Str, months: Str, credit: Str, due: Str, years: Str? = none) -> Text {
  var members = "\"kiosk\":{json.quote(kiosk)},\"months\":{json_of(months)}"
  if years is some(figures) { members.add(",\"years\":{json_of(figures)}") }
  members.add(",\"total_credit\":{credit},\"total_due\":{due}")
  json.pretty(`[{` + members + `}]`) + "\n"
}

// Months that each stand alone.

// The example's figures, worked out by hand. May has relief though it isn't low, February is the
// reverse, and the vendor paid more than the minimum in January and less in May.
const example_figures: Str = """
  month     traffic baseline lost  is_low in_relief sales    full_minimum minimum percentage_rent rent    relief  paid    credit  due
  "2026-01" 50000   50000    0     false  false     80000.00 9000.00      9000.00 9600.00         9600.00 0.00    9600.00 0.00    0.00
  "2026-02" 29000   50000    21000 true   false     45000.00 9000.00      9000.00 5400.00         9000.00 0.00    9000.00 0.00    0.00
  "2026-03" 0       50000    50000 true   true      2500.00  9000.00      0.00    300.00          300.00  8700.00 9000.00 8700.00 0.00
  "2026-04" 27500   50000    22500 true   true      48000.00 9000.00      4950.00 5760.00         5760.00 3240.00 9000.00 3240.00 0.00
  "2026-05" 47000   50000    3000  false  true      66000.00 9000.00      8460.00 7920.00         8460.00 540.00  8000.00 0.00    460.00
  "2026-06" 51000   50000    0     false  false     74000.00 9000.00      9000.00 8880.00         9000.00 0.00    9000.00 0.00    0.00
  """

test "--json prints the whole example, and nothing else" with scenarios {
  expected = statement_json("Pier A Coffee", example_figures, credit: "11940.00", due: "460.00")
  with_tool(() => {
    expect run_command("--json in") == CommandResult { stdout: expected }
  })
}

test "--json gives every figure of a month" with scenarios {
  april = `{"month":"2026-04","traffic":27500,"baseline":50000,"lost":22500,"is_low":true,`
    + `"in_relief":true,"sales":48000.00,"full_minimum":9000.00,"minimum":4950.00,`
    + `"percentage_rent":5760.00,"rent":5760.00,"relief":3240.00,"paid":9000.00,`
    + `"credit":3240.00,"due":0.00}`
  with_tool(() => {
    compact = run_command("--json in").stdout.replace(" ", "").replace("\n", "")
    expect compact.starts_with(`[{"kiosk":"PierACoffee","months":[{"month":"2026-01",`)
    expect compact.contains(april)
    expect compact.contains(
      `"rent":8460.00,"relief":540.00,"paid":8000.00,"credit":0.00,"due":460.00}`
    )
    expect compact.ends_with(`"total_credit":11940.00,"total_due":460.00}]`)
  })
}

test "a passenger counts once, and halves of a passenger or a cent go up" with scenarios {
  expected = """
    Corner Books
    month    traffic  baseline  lost  low  relief   minimum  of sales      rent      paid  credit   due
    2026-01      800     1,000   200   no      no  1,000.01  1,200.01  1,200.01  1,200.00    0.00  0.01
    2026-02      500     1,000   500  yes     yes    500.01    300.00    500.01  1,000.01  500.00  0.00
    total                                                                                  500.00  0.01
    """
  with_tool(() => expect_tables(corner_books, expected))
}

test "a kiosk is settled though a detour keeps everyone away throughout" with scenarios {
  detours = `[{"from": "2025-06", "routes": [{"via": ["security", "bridge", "pier B"]}]}]`
  accounts =
    ["01", "02", "03"].map(month => `{"month": "2026-` + month + `", "sales": 2500, "paid": 9000}`)
  var records = example_with("gates.0", none)
  records = edited(records, "gates.0.detours", detours)
  records = with_accounts(records, accounts)
  expected = """
    Pier A Coffee
    month    traffic  baseline    lost  low  relief   minimum  of sales      rent      paid     credit   due
    2026-01        0    50,000  50,000  yes      no  9,000.00    300.00  9,000.00  9,000.00       0.00  0.00
    2026-02        0    50,000  50,000  yes     yes      0.00    300.00    300.00  9,000.00   8,700.00  0.00
    2026-03        0    50,000  50,000  yes     yes      0.00    300.00    300.00  9,000.00   8,700.00  0.00
    total                                                                                    17,400.00  0.00
    """
  with_tool(() => expect_tables(records, expected))
}

test "accounts that begin during a closure get relief from the lease's first month" with scenarios {
  dated = edited(example_from_march(), "kiosks.0.lease.first_month", `"2026-01"`)
  rows = example_statement.lines()
  expected = "{rows[..2].join("\n")}\n{rows[4..].join("\n")}\n"
  with_tool(() => {
    expect run_command("", input: edited(dated, "total_passengers", example_totals))
      == CommandResult { stdout: expected }
  })
}

test "a lease with no first month begins with its first account" with scenarios {
  with_tool(() => {
    total = run_command("", input: example_from_march()).stdout.lines()[6]
    expect total.words().list() == ["total", "3,240.00", "460.00"]
  })
}

const shut_twice_statement: Str = """
  Pier A Coffee
  month    traffic  baseline    lost  low  relief   minimum  of sales      rent      paid     credit   due
  2026-01   50,000    50,000       0   no      no  9,000.00  6,000.00  9,000.00  9,000.00       0.00  0.00
  2026-02        0    50,000  50,000  yes      no  9,000.00      0.00  9,000.00  9,000.00       0.00  0.00
  2026-03        0    50,000  50,000  yes     yes      0.00      0.00      0.00  9,000.00   9,000.00  0.00
  2026-04        0         0       0   no     yes  9,000.00      0.00  9,000.00  9,000.00       0.00  0.00
  2026-05        0         0       0   no     yes  9,000.00      0.00  9,000.00  9,000.00       0.00  0.00
  2026-06        0    50,000  50,000  yes     yes      0.00      0.00      0.00  9,000.00   9,000.00  0.00
  2026-07   50,000    50,000       0   no     yes  9,000.00  6,000.00  9,000.00  9,000.00       0.00  0.00
  2026-08   50,000         0       0   no     yes  9,000.00  6,000.00  9,000.00  9,000.00       0.00  0.00
  2026-09   45,000    50,000   5,000   no     yes  8,100.00  5,400.00  8,100.00  9,000.00     900.00  0.00
  2026-10   45,000    50,000   5,000   no      no  9,000.00  5,400.00  9,000.00  9,000.00       0.00  0.00
  total                                                                                    18,900.00  0.00
  """

test "months with a baseline of 0 don't end relief while the pier is shut" with scenarios {
  with_tool(() => expect_tables(shut_twice, shut_twice_statement))
}

// Lease years and their refunds.

test "a year with a closure is credited more than its months are" with scenarios {
  with_tool(() => {
    expect run_command("", input: year_example) == CommandResult { stdout: year_example_statement }
  })
}

test "a seasonal kiosk gets back what it overpaid in an ordinary year" with scenarios {
  spring = [
    ("2026-03", 95_000, 85_500, 10_260),
    ("2026-04", 100_000, 90_000, 10_800),
    ("2026-05", 105_000, 94_500, 11_340),
    ("2026-06", 118_000, 106_200, 12_744),
  ]
  var records = Text(year_example)
  for at, (month, passengers, sales, paid) in spring {
    for gate in 0..2 {
      records = edited(records, "gates.{gate}.passengers.{month}", "{passengers}")
    }

    records = edited(records, "kiosks.0.accounts.{2 + at}.sales", "{sales}")
    records = edited(records, "kiosks.0.accounts.{2 + at}.paid", "{paid}")
  }

  expected = """
    Pier A
    month    traffic  baseline  lost  low  relief     minimum    of sales        rent        paid    credit   due
    2026-01   80,000    80,000     0   no      no   10,000.00    8,640.00   10,000.00   10,000.00      0.00  0.00
    2026-02   78,000    78,000     0   no      no   10,000.00    8,424.00   10,000.00   10,000.00      0.00  0.00
    2026-03   95,000    95,000     0   no      no   10,000.00   10,260.00   10,260.00   10,260.00      0.00  0.00
    2026-04  100,000   100,000     0   no      no   10,000.00   10,800.00   10,800.00   10,800.00      0.00  0.00
    2026-05  105,000   105,000     0   no      no   10,000.00   11,340.00   11,340.00   11,340.00      0.00  0.00
    2026-06  118,000   118,000     0   no      no   10,000.00   12,744.00   12,744.00   12,744.00      0.00  0.00
    2026-07  125,000   125,000     0   no      no   10,000.00   13,500.00   13,500.00   13,500.00      0.00  0.00
    2026-08  122,000   122,000     0   no      no   10,000.00   13,176.00   13,176.00   13,176.00      0.00  0.00
    2026-09   98,000    98,000     0   no      no   10,000.00   10,584.00   10,584.00   10,584.00      0.00  0.00
    2026-10  100,000   100,000     0   no      no   10,000.00   10,800.00   10,800.00   10,800.00      0.00  0.00
    2026-11   92,000    92,000     0   no      no   10,000.00    9,936.00   10,000.00   10,000.00      0.00  0.00
    2026-12   97,000    97,000     0   no      no   10,000.00   10,476.00   10,476.00   10,476.00      0.00  0.00
    final                                          120,000.00  130,680.00  130,680.00  133,680.00  3,000.00  0.00
    total                                                                                          3,000.00  0.00
    """
  with_tool(() => expect_tables(records, expected))
}

test "short first and last years are trued up, and a monthly lease isn't" with scenarios {
  records = edited(with_years(example, 2), "kiosks.0.lease.last_month", `"2026-06"`)
  yearly = first_kiosk(records)
  monthly = first_kiosk_as(example, "Monthly News")
  expected = """
    Pier A Coffee
    month    traffic  baseline    lost  low  relief    minimum   of sales       rent       paid     credit     due
    2026-01   50,000    50,000       0   no      no   9,000.00   9,600.00   9,600.00   9,600.00       0.00    0.00
    2026-02   29,000    50,000  21,000  yes      no   9,000.00   5,400.00   9,000.00   9,000.00       0.00    0.00
    final                                            18,000.00  15,000.00  18,000.00  18,600.00     600.00    0.00
    2026-03        0    50,000  50,000  yes     yes       0.00     300.00     300.00   9,000.00   8,700.00    0.00
    2026-04   27,500    50,000  22,500  yes     yes   4,950.00   5,760.00   5,760.00   9,000.00   3,240.00    0.00
    2026-05   47,000    50,000   3,000   no     yes   8,460.00   7,920.00   8,460.00   8,000.00       0.00  460.00
    2026-06   51,000    50,000       0   no      no   9,000.00   8,880.00   9,000.00   9,000.00       0.00    0.00
    final                                            22,410.00  22,860.00  22,860.00  35,000.00  12,140.00    0.00
    total                                                                                        12,740.00    0.00

    Monthly News
    month    traffic  baseline    lost  low  relief   minimum  of sales      rent      paid     credit     due
    2026-01   50,000    50,000       0   no      no  9,000.00  9,600.00  9,600.00  9,600.00       0.00    0.00
    2026-02   29,000    50,000  21,000  yes      no  9,000.00  5,400.00  9,000.00  9,000.00       0.00    0.00
    2026-03        0    50,000  50,000  yes     yes      0.00    300.00    300.00  9,000.00   8,700.00    0.00
    2026-04   27,500    50,000  22,500  yes     yes  4,950.00  5,760.00  5,760.00  9,000.00   3,240.00    0.00
    2026-05   47,000    50,000   3,000   no     yes  8,460.00  7,920.00  8,460.00  8,000.00       0.00  460.00
    2026-06   51,000    50,000       0   no      no  9,000.00  8,880.00  9,000.00  9,000.00       0.00    0.00
    total                                                                                    11,940.00  460.00
    """
  with_tool(() => expect_tables(example_with("kiosks", "[{yearly},{monthly}]"), expected))
}

test "a partial year and an open one are the sums of their months" with scenarios {
  expected = """
    Pier A Coffee
    month    traffic  baseline    lost  low  relief    minimum   of sales       rent       paid     credit     due
    2026-03        0    50,000  50,000  yes     yes       0.00     300.00     300.00   9,000.00   8,700.00    0.00
    2026-04   27,500    50,000  22,500  yes     yes   4,950.00   5,760.00   5,760.00   9,000.00   3,240.00    0.00
    partial                                           4,950.00   6,060.00   6,060.00  18,000.00  11,940.00    0.00
    2026-05   47,000    50,000   3,000   no     yes   8,460.00   7,920.00   8,460.00   8,000.00       0.00  460.00
    2026-06   51,000    50,000       0   no      no   9,000.00   8,880.00   9,000.00   9,000.00       0.00    0.00
    open                                             17,460.00  16,800.00  17,460.00  17,000.00       0.00  460.00
    total                                                                                        11,940.00  460.00
    """
  with_tool(() => expect_tables(with_years(example_from_march(), 4), expected))
}

test "with a year end and no accounts, --json has an empty list of years" with scenarios {
  records = with_years(example_with("kiosks.0.accounts", "[]"), 12)
  expected = statement_json("Pier A Coffee", months: "", credit: "0.00", due: "0.00", years: "")
  with_tool(() => {
    expect run_command("--json", input: records) == CommandResult { stdout: expected }
  })
}

test "--json gives every figure of a refunded year, and of an open one" with scenarios {
  records = edited(with_years(example, 4), "kiosks.0.accounts.3.refunded", "11940")
  year_figures = """
    from      through   status  sales     full_minimum minimum  percentage_rent rent     relief   true_up refunded paid     credit  due
    "2026-01" "2026-04" "final" 175500.00 36000.00     22950.00 21060.00        22950.00 13050.00 1710.00 11940.00 24660.00 1710.00 0.00
    "2026-05" "2026-06" "open"  140000.00 18000.00     17460.00 16800.00        17460.00 540.00   0.00    0.00     17000.00 0.00    460.00
    """
  expected = statement_json(
    "Pier A Coffee",
    example_figures,
    credit: "1710.00",
    due: "460.00",
    years: year_figures,
  )
  with_tool(() => {
    expect run_command("--json", input: records) == CommandResult { stdout: expected }
  })
}

test "a year's refund is shown under its payments" with scenarios {
  records = edited(year_example, "kiosks.0.accounts.11.refunded", "22536")
  expected = """
    Pier A
    month    traffic  baseline    lost  low  relief     minimum   of sales        rent        paid    credit   due
    2026-01   80,000    80,000       0   no      no   10,000.00   8,640.00   10,000.00   10,000.00      0.00  0.00
    2026-02   78,000    78,000       0   no      no   10,000.00   8,424.00   10,000.00   10,000.00      0.00  0.00
    2026-03   28,500    95,000  66,500  yes      no   10,000.00   3,078.00   10,000.00   10,000.00      0.00  0.00
    2026-04   30,000   100,000  70,000  yes      no   10,000.00   3,240.00   10,000.00   10,000.00      0.00  0.00
    2026-05   31,500   105,000  73,500  yes     yes    3,000.00   3,402.00    3,402.00   10,000.00  6,598.00  0.00
    2026-06   35,400   118,000  82,600  yes     yes    3,000.00   3,823.20    3,823.20   10,000.00  6,176.80  0.00
    2026-07  125,000   125,000       0   no     yes   10,000.00  13,500.00   13,500.00   13,500.00      0.00  0.00
    2026-08  122,000   122,000       0   no      no   10,000.00  13,176.00   13,176.00   13,176.00      0.00  0.00
    2026-09   98,000    98,000       0   no      no   10,000.00  10,584.00   10,584.00   10,584.00      0.00  0.00
    2026-10  100,000   100,000       0   no      no   10,000.00  10,800.00   10,800.00   10,800.00      0.00  0.00
    2026-11   92,000    92,000       0   no      no   10,000.00   9,936.00   10,000.00   10,000.00      0.00  0.00
    2026-12   97,000    97,000       0   no      no   10,000.00  10,476.00   10,476.00   10,476.00      0.00  0.00
    refund                                                                              -22,536.00
    final                                            106,000.00  99,079.20  106,000.00  106,000.00      0.00  0.00
    total                                                                                               0.00  0.00
    """
  with_tool(() => expect_tables(records, expected))
}

test "leaving off a refunded year's last account takes the refund with it" with scenarios {
  refunded = edited(year_example, "kiosks.0.accounts.11.refunded", "22536")
  with_tool(() => {
    rows = run_command("", input: edited(refunded, "kiosks.0.accounts.11", none)).stdout.lines()
    expect rows[13].starts_with("open ")
    expect rows[14].words().list() == ["total", "12,774.80", "0.00"]
  })
}

// Backdating.

test "backdating credits the months that the vendor waited" with scenarios {
  with_tool(() => {
    expect run_command("", input: backdated_example)
      == CommandResult { stdout: backdated_example_statement }
  })
}

test "backdated months count in their year" with scenarios {
  expected = """
    Pier A
    month    traffic  baseline    lost  low  relief    minimum   of sales       rent        paid     credit   due
    2026-01   80,000    80,000       0   no      no  10,000.00   8,640.00  10,000.00   10,000.00       0.00  0.00
    2026-02   78,000    78,000       0   no      no  10,000.00   8,424.00  10,000.00   10,000.00       0.00  0.00
    2026-03   28,500    95,000  66,500  yes     yes   3,000.00   3,078.00   3,078.00   10,000.00   6,922.00  0.00
    2026-04   30,000   100,000  70,000  yes     yes   3,000.00   3,240.00   3,240.00   10,000.00   6,760.00  0.00
    2026-05   31,500   105,000  73,500  yes     yes   3,000.00   3,402.00   3,402.00   10,000.00   6,598.00  0.00
    2026-06   35,400   118,000  82,600  yes     yes   3,000.00   3,823.20   3,823.20   10,000.00   6,176.80  0.00
    2026-07  125,000   125,000       0   no     yes  10,000.00  13,500.00  13,500.00   13,500.00       0.00  0.00
    2026-08  122,000   122,000       0   no      no  10,000.00  13,176.00  13,176.00   13,176.00       0.00  0.00
    2026-09   98,000    98,000       0   no      no  10,000.00  10,584.00  10,584.00   10,584.00       0.00  0.00
    2026-10  100,000   100,000       0   no      no  10,000.00  10,800.00  10,800.00   10,800.00       0.00  0.00
    2026-11   92,000    92,000       0   no      no  10,000.00   9,936.00  10,000.00   10,000.00       0.00  0.00
    2026-12   97,000    97,000       0   no      no  10,000.00  10,476.00  10,476.00   10,476.00       0.00  0.00
    final                                            92,000.00  99,079.20  99,079.20  128,536.00  29,456.80  0.00
    total                                                                                         29,456.80  0.00
    """
  with_tool(() => expect_tables(with_years(backdated_example, 12), expected))
}

test "backdating stops at the end of a year, which can still owe a refund back" with scenarios {
  records =
    edited(with_years(backdated_example_between(1, 6), 3), "kiosks.0.accounts.2.refunded", "250")
  expected = """
    Pier A
    month    traffic  baseline    lost  low  relief    minimum   of sales       rent       paid     credit     due
    2026-01   80,000    80,000       0   no      no  10,000.00   8,640.00  10,000.00  10,000.00       0.00    0.00
    2026-02   78,000    78,000       0   no      no  10,000.00   8,424.00  10,000.00  10,000.00       0.00    0.00
    2026-03   28,500    95,000  66,500  yes      no  10,000.00   3,078.00  10,000.00  10,000.00       0.00    0.00
    refund                                                                              -250.00
    final                                            30,000.00  20,142.00  30,000.00  29,750.00       0.00  250.00
    2026-04   30,000   100,000  70,000  yes     yes   3,000.00   3,240.00   3,240.00  10,000.00   6,760.00    0.00
    2026-05   31,500   105,000  73,500  yes     yes   3,000.00   3,402.00   3,402.00  10,000.00   6,598.00    0.00
    2026-06   35,400   118,000  82,600  yes     yes   3,000.00   3,823.20   3,823.20  10,000.00   6,176.80    0.00
    open                                              9,000.00  10,465.20  10,465.20  30,000.00  19,534.80    0.00
    total                                                                                        19,534.80  250.00
    """
  with_tool(() => expect_tables(records, expected))
}

test "a broken run isn't backdated, nor one that only a later count completes" with scenarios {
  records = example_with_backdate(
    months_to_start: 3,
    counts: [20_000, 20_000, 37_500, 20_000, 20_000, 20_000],
    sales: [25_000, 25_000, 50_000, 25_000, 25_000],
  )
  expected = """
    Pier A Coffee
    month    traffic  baseline    lost  low  relief   minimum  of sales      rent      paid  credit   due
    2026-01   20,000    50,000  30,000  yes      no  9,000.00  3,000.00  9,000.00  9,000.00    0.00  0.00
    2026-02   20,000    50,000  30,000  yes      no  9,000.00  3,000.00  9,000.00  9,000.00    0.00  0.00
    2026-03   37,500    50,000  12,500   no      no  9,000.00  6,000.00  9,000.00  9,000.00    0.00  0.00
    2026-04   20,000    50,000  30,000  yes      no  9,000.00  3,000.00  9,000.00  9,000.00    0.00  0.00
    2026-05   20,000    50,000  30,000  yes      no  9,000.00  3,000.00  9,000.00  9,000.00    0.00  0.00
    total                                                                                      0.00  0.00
    """
  with_tool(() => expect_tables(records, expected))
}

test "each closure is backdated, for just the lease that says so" with scenarios {
  records = example_with_backdate(
    months_to_start: 2,
    counts: [25_000, 10_000, 40_000, 45_000, 30_000, 0, 50_000],
    sales: [30_000, 20_000, 50_000, 60_000, 50_000, 0, 70_000],
  )
  coffee = first_kiosk(records)
  news = first_kiosk_as(edited(records, backdate_path, "false"), "Pier A News")
  expected = """
    Pier A Coffee
    month    traffic  baseline    lost  low  relief   minimum  of sales      rent      paid     credit   due
    2026-01   25,000    50,000  25,000  yes     yes  4,500.00  3,600.00  4,500.00  9,000.00   4,500.00  0.00
    2026-02   10,000    50,000  40,000  yes     yes  1,800.00  2,400.00  2,400.00  9,000.00   6,600.00  0.00
    2026-03   40,000    50,000  10,000   no     yes  7,200.00  6,000.00  7,200.00  9,000.00   1,800.00  0.00
    2026-04   45,000    50,000   5,000   no      no  9,000.00  7,200.00  9,000.00  9,000.00       0.00  0.00
    2026-05   30,000    50,000  20,000  yes     yes  5,400.00  6,000.00  6,000.00  9,000.00   3,000.00  0.00
    2026-06        0    50,000  50,000  yes     yes      0.00      0.00      0.00  9,000.00   9,000.00  0.00
    2026-07   50,000    50,000       0   no     yes  9,000.00  8,400.00  9,000.00  9,000.00       0.00  0.00
    total                                                                                    24,900.00  0.00

    Pier A News
    month    traffic  baseline    lost  low  relief   minimum  of sales      rent      paid     credit   due
    2026-01   25,000    50,000  25,000  yes      no  9,000.00  3,600.00  9,000.00  9,000.00       0.00  0.00
    2026-02   10,000    50,000  40,000  yes     yes  1,800.00  2,400.00  2,400.00  9,000.00   6,600.00  0.00
    2026-03   40,000    50,000  10,000   no     yes  7,200.00  6,000.00  7,200.00  9,000.00   1,800.00  0.00
    2026-04   45,000    50,000   5,000   no      no  9,000.00  7,200.00  9,000.00  9,000.00       0.00  0.00
    2026-05   30,000    50,000  20,000  yes      no  9,000.00  6,000.00  9,000.00  9,000.00       0.00  0.00
    2026-06        0    50,000  50,000  yes     yes      0.00      0.00      0.00  9,000.00   9,000.00  0.00
    2026-07   50,000    50,000       0   no     yes  9,000.00  8,400.00  9,000.00  9,000.00       0.00  0.00
    total                                                                                    17,400.00  0.00
    """
  with_tool(() => expect_tables(edited(records, "kiosks", "[{coffee},{news}]"), expected))
}

test "--json shows backdated months, once each of them has an account" with scenarios {
  accounts = `[{"month": "2026-01", "sales": 25000, "paid": 9000},`
    + `{"month": "2026-02", "sales": 25000, "paid": 3000, "minimum": 9500.01},`
    + `{"month": "2026-03", "sales": 10000, "paid": 9000}]`
  var records =
    example_with_backdate(months_to_start: 3, counts: [20_000, 20_000, 10_000], sales: [])
  records = edited(records, "kiosks.0.lease.first_month", `"2026-01"`)
  records = edited(records, "kiosks.0.accounts", accounts)
  figures = """
    month     traffic baseline lost  is_low in_relief sales    full_minimum minimum percentage_rent rent    relief  paid    credit  due
    "2026-01" 20000   50000    30000 true   true      25000.00 9000.00      3600.00 3000.00         3600.00 5400.00 9000.00 5400.00 0.00
    "2026-02" 20000   50000    30000 true   true      25000.00 9500.01      3800.00 3000.00         3800.00 5700.01 3000.00 0.00    800.00
    "2026-03" 10000   50000    40000 true   true      10000.00 9000.00      1800.00 1200.00         1800.00 7200.00 9000.00 7200.00 0.00
    """
  expected = statement_json("Pier A Coffee", figures, credit: "12600.00", due: "800.00")
  with_tool(() => {
    expect_refusal(edited(records, "kiosks.0.accounts.0", none), "backdated to 2026-01")
    expect run_command("--json", input: records) == CommandResult { stdout: expected }
  })
}

test "backdating doesn't reach past a month with a baseline of 0" with scenarios {
  var records = example_with_backdate(
    months_to_start: 2,
    counts: [20_000, 0, 20_000, 20_000, 50_000],
    sales: [25_000, 0, 25_000, 25_000, 70_000],
  )
  records = edited(records, "kiosks.0.lease.baseline", `{"year_starting": "2025-01"}`)
  for month in 1..=12 {
    count = if month == 2 { "0" } else { "50000" }
    records = edited(records, "gates.0.passengers.2025-{month.zero_pad(2)}", count)
  }

  expected = """
    Pier A Coffee
    month    traffic  baseline    lost  low  relief   minimum  of sales      rent      paid     credit   due
    2026-01   20,000    50,000  30,000  yes      no  9,000.00  3,000.00  9,000.00  9,000.00       0.00  0.00
    2026-02        0         0       0   no      no  9,000.00      0.00  9,000.00  9,000.00       0.00  0.00
    2026-03   20,000    50,000  30,000  yes     yes  3,600.00  3,000.00  3,600.00  9,000.00   5,400.00  0.00
    2026-04   20,000    50,000  30,000  yes     yes  3,600.00  3,000.00  3,600.00  9,000.00   5,400.00  0.00
    2026-05   50,000    50,000       0   no     yes  9,000.00  8,400.00  9,000.00  9,000.00       0.00  0.00
    total                                                                                    10,800.00  0.00
    """
  with_tool(() => expect_tables(records, expected))
}

test "accounts may begin after a run, in one that's too short, or with a year" with scenarios {
  tenants = [
    first_kiosk_as(backdated_example_between(6, 6), "After the run"),
    first_kiosk_as(backdated_example_between(4, 4), "Before it is complete"),
    first_kiosk_as(with_years(backdated_example_between(4, 6), 3), "From a year's start"),
  ]
  expected = """
    After the run
    month    traffic  baseline    lost  low  relief   minimum  of sales      rent       paid    credit   due
    2026-06   35,400   118,000  82,600  yes     yes  3,000.00  3,823.20  3,823.20  10,000.00  6,176.80  0.00
    total                                                                                     6,176.80  0.00

    Before it is complete
    month    traffic  baseline    lost  low  relief    minimum  of sales       rent       paid  credit   due
    2026-04   30,000   100,000  70,000  yes      no  10,000.00  3,240.00  10,000.00  10,000.00    0.00  0.00
    total                                                                                         0.00  0.00

    From a year's start
    month    traffic  baseline    lost  low  relief   minimum   of sales       rent       paid     credit   due
    2026-04   30,000   100,000  70,000  yes     yes  3,000.00   3,240.00   3,240.00  10,000.00   6,760.00  0.00
    2026-05   31,500   105,000  73,500  yes     yes  3,000.00   3,402.00   3,402.00  10,000.00   6,598.00  0.00
    2026-06   35,400   118,000  82,600  yes     yes  3,000.00   3,823.20   3,823.20  10,000.00   6,176.80  0.00
    open                                             9,000.00  10,465.20  10,465.20  30,000.00  19,534.80  0.00
    total                                                                                       19,534.80  0.00
    """
  with_tool(
    () => expect_tables(edited(backdated_example, "kiosks", "[{tenants.join(",")}]"), expected)
  )
}

// An account's own rate.

test "a month's own rate is for that month alone, even if it's 0" with scenarios {
  figures = """
    month     traffic baseline lost  is_low in_relief sales    full_minimum minimum percentage_rent rent    relief paid   credit due
    "2026-01" 499     50000    49501 true   true      2000.00  500.00       4.99    0.00            4.99    495.01 500.00 495.01 0.00
    "2026-02" 500     50000    49500 false  false     8000.20  500.00       500.00  1000.03         1000.03 0.00   500.00 0.00   500.03
    "2026-03" 50000   50000    0     false  false     60000.00 500.00       500.00  600.00          600.00  0.00   600.00 0.00   0.00
    """
  expected = statement_json("Unit 1.000", figures, credit: "495.01", due: "500.03")
  with_tool(() => {
    expect run_command("--json", input: unusual_records) == CommandResult { stdout: expected }
  })
}

test "a rate can change midyear, and again without repricing the year" with scenarios {
  var records = edited(year_example, "kiosks.0.accounts.11.refunded", "20000")
  for at in 6..12 {
    records = edited(records, "kiosks.0.accounts.{at}.percent_of_sales", "15")
  }

  for gate in 0..2 {
    records = edited(records, "gates.{gate}.passengers.2027-01", "80000")
  }

  january = `{"month": "2027-01", "sales": 80000, "paid": 10000, "percent_of_sales": 14}`
  records = with_accounts(records, accounts_of(records) + [Text(january)])
  expected = """
    Pier A
    month    traffic  baseline    lost  low  relief     minimum    of sales        rent        paid    credit       due
    2026-01   80,000    80,000       0   no      no   10,000.00    8,640.00   10,000.00   10,000.00      0.00      0.00
    2026-02   78,000    78,000       0   no      no   10,000.00    8,424.00   10,000.00   10,000.00      0.00      0.00
    2026-03   28,500    95,000  66,500  yes      no   10,000.00    3,078.00   10,000.00   10,000.00      0.00      0.00
    2026-04   30,000   100,000  70,000  yes      no   10,000.00    3,240.00   10,000.00   10,000.00      0.00      0.00
    2026-05   31,500   105,000  73,500  yes     yes    3,000.00    3,402.00    3,402.00   10,000.00  6,598.00      0.00
    2026-06   35,400   118,000  82,600  yes     yes    3,000.00    3,823.20    3,823.20   10,000.00  6,176.80      0.00
    2026-07  125,000   125,000       0   no     yes   10,000.00   16,875.00   16,875.00   13,500.00      0.00  3,375.00
    2026-08  122,000   122,000       0   no      no   10,000.00   16,470.00   16,470.00   13,176.00      0.00  3,294.00
    2026-09   98,000    98,000       0   no      no   10,000.00   13,230.00   13,230.00   10,584.00      0.00  2,646.00
    2026-10  100,000   100,000       0   no      no   10,000.00   13,500.00   13,500.00   10,800.00      0.00  2,700.00
    2026-11   92,000    92,000       0   no      no   10,000.00   12,420.00   12,420.00   10,000.00      0.00  2,420.00
    2026-12   97,000    97,000       0   no      no   10,000.00   13,095.00   13,095.00   10,476.00      0.00  2,619.00
    refund                                                                               -20,000.00
    final                                            106,000.00  116,197.20  116,197.20  108,536.00      0.00  7,661.20
    2027-01   80,000    80,000       0   no      no   10,000.00   11,200.00   11,200.00   10,000.00      0.00  1,200.00
    open                                              10,000.00   11,200.00   11,200.00   10,000.00      0.00  1,200.00
    total                                                                                                0.00  8,861.20
    """
  with_tool(() => expect_tables(records, expected))
}
