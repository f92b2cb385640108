// Lays out statements for a person to read, or as JSON for another program.
import json { Json }
import printf
import time { YearMonth }
import unicode
import ./airport { Statement }
import ./kiosk { Line }
import ./lease_year { Status, Year }
import ./units { Money, Passengers }

// One row of a table. A column that isn't given is blank.
data Row {
  label: Text,
  traffic: Text = "",
  baseline: Text = "",
  lost: Text = "",
  low: Text = "",
  relief: Text = "",
  minimum: Text = "",
  of_sales: Text = "",
  rent: Text = "",
  paid: Text = "",
  credit: Text = "",
  due: Text = "",
}

// The headings are in the same order as a row's cells.
const headings: List<Text> = [
  "month", "traffic", "baseline", "lost", "low", "relief", "minimum", "of sales", "rent", "paid",
  "credit", "due",
]

fn Row.cells(take self) -> List<Text> {
  Row { label, traffic, baseline, lost, low, relief, minimum, of_sales, rent, paid, credit, due } =
    take self
  [label, traffic, baseline, lost, low, relief, minimum, of_sales, rent, paid, credit, due]
}

fn money(amount: Money) -> Text { amount.text().with_commas() }

fn yes_or_no(flag: Bool) -> Text {
  if flag { "yes" } else { "no" }
}

fn month_row(line: Line) -> Row {
  amounts = line.settlement
  Row {
    label: "{line.month}",
    traffic: line.traffic.actual.with_commas(),
    baseline: line.traffic.baseline.with_commas(),
    lost: line.traffic.lost().with_commas(),
    low: yes_or_no(line.is_low),
    relief: yes_or_no(line.in_relief),
    minimum: money(amounts.minimum),
    of_sales: money(amounts.percentage_rent),
    rent: money(amounts.rent),
    paid: money(amounts.paid),
    credit: money(amounts.credit),
    due: money(amounts.due),
  }
}

// The refund goes under `paid`, so that the column adds up to the year's.
fn refund_row(year: Year) -> Row { Row { label: "refund", paid: "-{money(year.refunded)}" } }

fn year_row(year: Year) -> Row {
  Row {
    label: year.status.name,
    minimum: money(year.minimum),
    of_sales: money(year.percentage_rent),
    rent: money(year.rent),
    paid: money(year.paid),
    credit: money(year.credit),
    due: money(year.due),
  }
}

fn total_row(statement: Statement) -> Row {
  Row { label: "total", credit: money(statement.total_credit), due: money(statement.total_due) }
}

fn section(statement: Statement) -> Text {
  year_through = Map.of(statement.years else [], year => (year.through, year))
  var rows: List<List<Text>> = [headings]
  for line in statement.lines {
    rows.push(month_row(line).cells())
    if year_through.get(line.month) is some(year) {
      if year.refunded > 0 { rows.push(refund_row(year).cells()) }
      rows.push(year_row(year).cells())
    }
  }

  rows.push(total_row(statement).cells())
  alignments =
    List.filled_by(headings.size, at => if at == 0 { unicode.Align.left } else { :right })
  "{printf.replace_control_chars(statement.kiosk)}\n{unicode.format_table(rows, alignments)}"
}

// Returns a table for each kiosk, with a blank line between them.
pub fn tables(statements: [Statement]) -> Text { statements.map(section).join("\n") }

// An amount in the JSON. `as_json` claims that its text reads back as the same figures, and the
// prover can only show that of a type whose JSON reader the compiler writes. Money has its own
// reader, which refuses a third digit after the point, so the records below use this plain decimal
// instead.
type Figure = Decimal(2)

fn figure(amount: Money) -> Figure { Figure.units(amount.units) }

data JsonStatement {
  kiosk: Text,
  months: List<JsonMonth>,
  years: List<JsonYear>? = none,
  total_credit: Figure,
  total_due: Figure,
}

data JsonMonth {
  month: YearMonth,
  traffic: Passengers,
  baseline: Passengers,
  lost: Passengers,
  is_low: Bool,
  in_relief: Bool,
  sales: Figure,
  full_minimum: Figure,
  minimum: Figure,
  percentage_rent: Figure,
  rent: Figure,
  relief: Figure,
  paid: Figure,
  credit: Figure,
  due: Figure,
}

// This repeats `Year` only to hold a Figure in place of each Money. A field that's added there has
// to be added here too, or it won't be in the JSON.
data JsonYear {
  from: YearMonth,
  through: YearMonth,
  status: Status,
  sales: Figure,
  full_minimum: Figure,
  minimum: Figure,
  percentage_rent: Figure,
  rent: Figure,
  relief: Figure,
  true_up: Figure,
  refunded: Figure,
  paid: Figure,
  credit: Figure,
  due: Figure,
}

JsonStatement is Json

// Says that each figure of `line` is in `written`, under its own name.
spec fn is_json_of_line(written: JsonMonth, line: Line) -> Bool {
  amounts = line.settlement
  written.month == line.month
    and written.traffic == line.traffic.actual
    and written.baseline == line.traffic.baseline
    and written.lost == max(line.traffic.baseline - line.traffic.actual, 0)
    and written.is_low == line.is_low
    and written.in_relief == line.in_relief
    and written.sales.units == line.sales.units
    and written.full_minimum.units == amounts.full_minimum.units
    and written.minimum.units == amounts.minimum.units
    and written.percentage_rent.units == amounts.percentage_rent.units
    and written.rent.units == amounts.rent.units
    and written.relief.units == amounts.relief.units
    and written.paid.units == amounts.paid.units
    and written.credit.units == amounts.credit.units
    and written.due.units == amounts.due.units
}

spec fn is_json_of_year(written: JsonYear, year: Year) -> Bool {
  written.from == year.from
    and written.through == year.through
    and written.status == year.status
    and written.sales.units == year.sales.units
    and written.full_minimum.units == year.full_minimum.units
    and written.minimum.units == year.minimum.units
    and written.percentage_rent.units == year.percentage_rent.units
    and written.rent.units == year.rent.units
    and written.relief.units == year.relief.units
    and written.true_up.units == year.true_up.units
    and written.refunded.units == year.refunded.units
    and written.paid.units == year.paid.units
    and written.credit.units == year.credit.units
    and written.due.units == year.due.units
}

spec fn is_json_of_years(written: List<JsonYear>?, years: List<Year>?) -> Bool {
  settled = years else return written is none
  written is some(rows)
    and rows.size == settled.size
    and every at, year in settled { is_json_of_year(rows[at], year) }
}

spec fn is_json_of(written: [JsonStatement], statements: [Statement]) -> Bool {
  written.size == statements.size and every at, statement in statements {
    written[at].kiosk == statement.kiosk
      and is_json_of_years(written[at].years, statement.years)
      and written[at].total_credit.units == statement.total_credit.units
      and written[at].total_due.units == statement.total_due.units
      and written[at].months.size == statement.lines.size
      and every month, line in statement.lines { is_json_of_line(written[at].months[month], line) }
  }
}

fn json_month(line: Line) -> JsonMonth {
  claim is_json_of_line(result, line)

  amounts = line.settlement
  JsonMonth {
    month: line.month,
    traffic: line.traffic.actual,
    baseline: line.traffic.baseline,
    lost: line.traffic.lost(),
    is_low: line.is_low,
    in_relief: line.in_relief,
    sales: figure(line.sales),
    full_minimum: figure(amounts.full_minimum),
    minimum: figure(amounts.minimum),
    percentage_rent: figure(amounts.percentage_rent),
    rent: figure(amounts.rent),
    relief: figure(amounts.relief),
    paid: figure(amounts.paid),
    credit: figure(amounts.credit),
    due: figure(amounts.due),
  }
}

fn json_year(year: Year) -> JsonYear {
  claim is_json_of_year(result, year)

  JsonYear {
    from: year.from,
    through: year.through,
    status: year.status,
    sales: figure(year.sales),
    full_minimum: figure(year.full_minimum),
    minimum: figure(year.minimum),
    percentage_rent: figure(year.percentage_rent),
    rent: figure(year.rent),
    relief: figure(year.relief),
    true_up: figure(year.true_up),
    refunded: figure(year.refunded),
    paid: figure(year.paid),
    credit: figure(year.credit),
    due: figure(year.due),
  }
}

pub fn as_json(statements: [Statement]) -> Text {
  // Another program bills from this, so the claim is about what a reader of the text gets.
  claim json.try_decode<List<JsonStatement>>(result) is some(parsed)
    and is_json_of(parsed, statements)

  written = statements.map(statement => JsonStatement {
    kiosk: statement.kiosk,
    months: statement.lines.map(json_month),
    years: statement.years.map(years => years.map(json_year)),
    total_credit: figure(statement.total_credit),
    total_due: figure(statement.total_due),
  })

  "{json.pretty(json.encode(written))}\n"
}
