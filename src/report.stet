// Lays out statements for a person to read, or as JSON for another program.
import json { Json }
import printf
import time { YearMonth }
import unicode
import ./airport { Statement }
import ./kiosk { Line }
import ./lease_year { Year }
import ./units { Money, Passengers }

const headings: List<Text> = [
  "month", "traffic", "baseline", "lost", "low", "relief", "minimum", "of sales", "rent", "paid",
  "credit", "due",
]

fn cells(line: Line) -> List<Text> {
  traffic = line.traffic
  amounts = line.settlement
  counts = [traffic.actual, traffic.baseline, traffic.lost()].map(count => count.with_commas())
  flags = [line.is_low, line.in_relief].map(flag => Text(if flag { "yes" } else { "no" }))
  money = [
    amounts.minimum,
    amounts.percentage_rent,
    amounts.rent,
    amounts.paid,
    amounts.credit,
    amounts.due,
  ]
  ["{line.month}"] + counts + flags + money.map(amount => amount.text().with_commas())
}

fn year_cells(year: Year) -> List<Text> {
  money = [year.minimum, year.percentage_rent, year.rent, year.paid, year.credit, year.due]
  summary_cells(year.status.name, money)
}

// The refund goes under `paid`, so that the column adds up to the year's.
fn refund_cells(year: Year) -> List<Text> {
  paid = headings.find("paid") else panic("there's a column of payments")
  ["refund"] + List<Text>.filled(paid - 1, "") + ["-{year.refunded.text().with_commas()}"]
}

// A row with a label in the first column, and amounts in the last ones.
fn summary_cells(label: Str, money: [Money]) -> List<Text> {
  require money.size < headings.size

  blanks = List<Text>.filled(headings.size - 1 - money.size, "")
  [Text(label)] + blanks + money.map(amount => amount.text().with_commas())
}

fn section(statement: Statement) -> Text {
  year_through = Map.of(statement.years else [], year => (year.through, year))
  var rows: List<List<Text>> = [headings]
  for line in statement.lines {
    rows.push(cells(line))
    if year_through.get(line.month) is some(year) {
      if year.refunded > 0 { rows.push(refund_cells(year)) }
      rows.push(year_cells(year))
    }
  }

  rows.push(summary_cells("total", [statement.total_credit, statement.total_due]))
  alignments =
    List.filled_by(headings.size, at => if at == 0 { unicode.Align.left } else { :right })
  "{printf.replace_control_chars(statement.kiosk)}\n{unicode.format_table(rows, alignments)}"
}

// Returns a table for each kiosk, with a blank line between them.
pub fn tables(statements: [Statement]) -> Text { statements.map(section).join("\n") }

data JsonStatement {
  kiosk: Text,
  months: List<JsonMonth>,
  years: List<Year>? = none,
  total_credit: Money,
  total_due: Money,
}

data JsonMonth {
  month: YearMonth,
  traffic: Passengers,
  baseline: Passengers,
  lost: Passengers,
  is_low: Bool,
  in_relief: Bool,
  sales: Money,
  full_minimum: Money,
  minimum: Money,
  percentage_rent: Money,
  rent: Money,
  relief: Money,
  paid: Money,
  credit: Money,
  due: Money,
}

JsonStatement is Json

// Says that each figure of `line` is in `written`, under its own name.
spec fn is_json_of_line(written: JsonMonth, line: Line) -> Bool {
  amounts = line.settlement
  written.month == line.month
    and written.traffic == line.traffic.actual
    and written.baseline == line.traffic.baseline
    and written.lost == max(line.traffic.baseline - line.traffic.actual, 0)
    and written.is_low == line.is_low
    and written.in_relief == line.in_relief
    and written.sales == line.sales
    and written.full_minimum == amounts.full_minimum
    and written.minimum == amounts.minimum
    and written.percentage_rent == amounts.percentage_rent
    and written.rent == amounts.rent
    and written.relief == amounts.relief
    and written.paid == amounts.paid
    and written.credit == amounts.credit
    and written.due == amounts.due
}

spec fn is_json_of(written: [JsonStatement], statements: [Statement]) -> Bool {
  written.size == statements.size and every at, statement in statements {
    written[at].kiosk == statement.kiosk
      and written[at].years == statement.years
      and written[at].total_credit == statement.total_credit
      and written[at].total_due == statement.total_due
      and written[at].months.size == statement.lines.size
      and every month, line in statement.lines { is_json_of_line(written[at].months[month], line) }
  }
}

fn json_month(line: Line) -> JsonMonth {
  claim is_json_of_line(result, line)

  amounts = line.settlement
  JsonMonth {
    month: line.month,
    traffic: line.traffic.actual,
    baseline: line.traffic.baseline,
    lost: line.traffic.lost(),
    is_low: line.is_low,
    in_relief: line.in_relief,
    sales: line.sales,
    full_minimum: amounts.full_minimum,
    minimum: amounts.minimum,
    percentage_rent: amounts.percentage_rent,
    rent: amounts.rent,
    relief: amounts.relief,
    paid: amounts.paid,
    credit: amounts.credit,
    due: amounts.due,
  }
}

pub fn as_json(statements: [Statement]) -> Text {
  // Another program bills from this, so the claim is about what a reader of the text gets.
  claim json.try_decode<List<JsonStatement>>(result) is some(parsed)
    and is_json_of(parsed, statements)

  written = statements.map(statement => JsonStatement {
    kiosk: statement.kiosk,
    months: statement.lines.map(json_month),
    years: statement.years,
    total_credit: statement.total_credit,
    total_due: statement.total_due,
  })

  "{json.pretty(json.encode(written))}\n"
}
