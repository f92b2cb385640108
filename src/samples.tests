// The records that the command's tests start from, as JSON, and ways to edit them.
import json

// Returns `records` with the value at `path` replaced, or left out if `value` is none.
pub fn edited(records: Str, path: Str, value: Str?) -> Text {
  var tree = json.Tree.read_json(records) else panic("the records are JSON")
  steps = path.split('.').list()
  if value is some(text) {
    expect tree.put_at(steps, json.Tree.read_json(text) else panic("the value is JSON"))
  } else {
    expect tree.remove_at(steps) is not none
  }

  tree.json()
}

pub fn first_kiosk(records: Str) -> Text { json.parse(records).at("kiosks").item(0).json() }

pub fn first_kiosk_as(records: Str, name: Str) -> Text {
  edited(first_kiosk(records), "name", json.quote(name))
}

// Returns the first kiosk's accounts.
pub fn accounts_of(records: Str) -> List<Text> {
  json.parse(first_kiosk(records)).at("accounts").items().list().map(account => account.json())
}

// Gives the first kiosk these accounts in place of its own.
pub fn with_accounts(records: Str, accounts: [Text]) -> Text {
  edited(records, "kiosks.0.accounts", "[{accounts.join(",")}]")
}

// Gives the first kiosk a lease that begins in January 2026, and whose years end in this month.
pub fn with_years(records: Str, year_ends: Int) -> Text {
  dated = edited(records, "kiosks.0.lease.first_month", `"2026-01"`)
  edited(dated, "kiosks.0.lease.year_ends", "{year_ends}")
}

pub const backdate_path = "kiosks.0.lease.relief.backdate"

// Pier A is shut in March 2026. The lease has an agreed baseline, no years and no backdating.
pub const example: Str = embed "../examples/pier-closure.json"
pub const example_statement: Str = embed "../examples/pier-closure.txt"

pub const example_totals: Str = """
  \{"2026-01": 80000, "2026-02": 80000, "2026-03": 80000,
  "2026-04": 80000, "2026-05": 80000, "2026-06": 81000}
  """

pub fn example_with(path: Str, value: Str?) -> Text { edited(example, path, value) }

// Returns `example` with its accounts from March only.
pub fn example_from_march() -> Text { with_accounts(example, accounts_of(example)[2..]) }

// Returns `example` with `backdate`, and only one gate, which has these counts from January 2026
// on. The kiosk has an account from then on for each of `sales`, and paid 9,000 in each.
pub fn example_with_backdate(months_to_start: Int, counts: [Int], sales: [Int]) -> Text {
  terms = """
    \{"threshold": 75, "months_to_start": {months_to_start}, "months_to_stop": 2, "backdate": true}
    """
  var records = example_with("gates.1", none)
  records = edited(records, "kiosks.0.lease.relief", terms)
  records = edited(records, "gates.0.passengers", "\{}")
  for at, count in counts {
    records = edited(records, "gates.0.passengers.2026-{(at + 1).zero_pad(2)}", "{count}")
  }

  accounts = List.filled_by(sales.size, at => """
    \{"month": "2026-{(at + 1).zero_pad(2)}", "sales": {sales[at]}, "paid": 9000}
    """)
  with_accounts(records, accounts)
}

// Pier A is low from March through June 2026, against the year before. Its lease year ends in
// December.
pub const year_example: Str = embed "../examples/year-end.json"
pub const year_example_statement: Str = embed "../examples/year-end.txt"

// The same airport and accounts, but the lease has `backdate` and no years.
pub const backdated_example: Str = embed "../examples/backdated.json"
pub const backdated_example_statement: Str = embed "../examples/backdated.txt"

// Returns `backdated_example` with just the accounts from month `first` through `last` of 2026.
pub fn backdated_example_between(first: Int, last: Int) -> Text {
  with_accounts(backdated_example, accounts_of(backdated_example)[first - 1..last])
}

// The pier was also shut in April, May and August of its baseline year.
pub const shut_twice: Str = """
  \{"places": ["hall", "pier A"],
  "gates": [\{"name": "A1", "routes": [\{"via": ["hall", "pier A"]}], "passengers": \{
    "2025-01": 50000, "2025-02": 50000, "2025-03": 50000, "2025-04": 0, "2025-05": 0,
    "2025-06": 50000, "2025-07": 50000, "2025-08": 0, "2025-09": 50000, "2025-10": 50000,
    "2025-11": 50000, "2025-12": 50000,
    "2026-01": 50000, "2026-02": 0, "2026-03": 0, "2026-04": 0, "2026-05": 0,
    "2026-06": 0, "2026-07": 50000, "2026-08": 50000, "2026-09": 45000, "2026-10": 45000}}],
  "kiosks": [\{"name": "Pier A Coffee", "frontage": ["pier A"],
    "lease": \{"minimum": 9000, "percent_of_sales": 12, "baseline": \{"year_starting": "2025-01"},
      "relief": \{"threshold": 80, "months_to_start": 2, "months_to_stop": 2}},
    "accounts": [
      \{"month": "2026-01", "sales": 50000, "paid": 9000},
      \{"month": "2026-02", "sales": 0, "paid": 9000},
      \{"month": "2026-03", "sales": 0, "paid": 9000},
      \{"month": "2026-04", "sales": 0, "paid": 9000},
      \{"month": "2026-05", "sales": 0, "paid": 9000},
      \{"month": "2026-06", "sales": 0, "paid": 9000},
      \{"month": "2026-07", "sales": 50000, "paid": 9000},
      \{"month": "2026-08", "sales": 50000, "paid": 9000},
      \{"month": "2026-09", "sales": 45000, "paid": 9000},
      \{"month": "2026-10", "sales": 45000, "paid": 9000}]}]}
  """

// Half of each gate's passengers pass the kiosk, and A1's pass it three times.
pub const corner_books: Str = """
  \{"places": ["hall", "court", "pier", "train"],
  "gates": [
    \{"name": "A1", "passengers": \{"2026-01": 1001, "2026-02": 401}, "routes": [
      \{"share": 50, "via": ["hall", "court", "hall", "pier"]},
      \{"share": 50, "via": ["train", "pier"]}]},
    \{"name": "A2", "passengers": \{"2026-01": 599, "2026-02": 598}, "routes": [
      \{"share": 50, "via": ["court"]},
      \{"share": 50, "via": ["train"]}]}],
  "kiosks": [\{"name": "Corner Books", "frontage": ["hall", "court"],
    "lease": \{"minimum": "1000.01", "percent_of_sales": 10, "baseline": \{"agreed": 1000},
      "relief": \{"threshold": 80, "months_to_start": 1, "months_to_stop": 1}},
    "accounts": [
      \{"month": "2026-01", "sales": "12000.05", "paid": 1200},
      \{"month": "2026-02", "sales": 3000, "paid": "1000.01"}]}]}
  """

// Each of these is close to a mistake, but isn't one.
pub const unusual_records: Str = """
  \{"places": ["hall"],
  "gates": [\{"name": "A1",
    "routes": [\{"share": 99.5, "via": ["hall"]}, \{"share": 0.5, "via": ["hall"]}],
    "passengers": \{"2026-01": 499, "2026-02": 500, "2026-03": 50000}}],
  "kiosks": [\{"name": "Unit 1.000", "frontage": ["hall"],
    "lease": \{"minimum": "500.00", "percent_of_sales": 1, "baseline": \{"agreed": 50000},
      "relief": \{"threshold": 1, "months_to_start": 1, "months_to_stop": 1}},
    "accounts": [
      \{"month": "2026-01", "sales": 2000, "paid": 500, "percent_of_sales": 0},
      \{"month": "2026-02", "sales": "8000.20", "paid": 500, "percent_of_sales": 12.5},
      \{"month": "2026-03", "sales": 60000, "paid": 600}]}]}
  """
