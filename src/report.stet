// Lays out statements for a person to read, or as JSON for another program.
import json { Json }
import printf
import time { YearMonth }
import unicode
import ./airport { Statement }
import ./kiosk { Line }
import ./lease_year { Status, Year }
import ./units { Money, Passengers }

const headings: List<Text> = [
  "month", "traffic", "baseline", "lost", "low", "relief", "minimum", "of sales", "rent", "paid",
  "credit", "due",
]

fn cells(line: Line) -> List<Text> {
  traffic = line.traffic
  amounts = line.settlement
  counts = [traffic.actual, traffic.baseline, traffic.lost()].map(count => count.with_commas())
  flags = [line.is_low, line.in_relief].map(flag => Text(if flag { "yes" } else { "no" }))
  money = [
    amounts.minimum,
    amounts.percentage_rent,
    amounts.rent,
    amounts.paid,
    amounts.credit,
    amounts.due,
  ]
  ["{line.month}"] + counts + flags + money.map(amount => amount.text().with_commas())
}

fn year_cells(year: Year) -> List<Text> {
  money = [year.minimum, year.percentage_rent, year.rent, year.paid, year.credit, year.due]
  summary_cells(year.status.name, money)
}

// The refund goes under `paid`, so that the column adds up to the year's.
fn refund_cells(year: Year) -> List<Text> {
  paid = headings.find("paid") else panic("there's a column of payments")
  ["refund"] + List<Text>.filled(paid - 1, "") + ["-{year.refunded.text().with_commas()}"]
}

// A row with a label in the first column, and amounts in the last ones.
fn summary_cells(label: Str, money: [Money]) -> List<Text> {
  require money.size < headings.size

  blanks = List<Text>.filled(headings.size - 1 - money.size, "")
  [Text(label)] + blanks + money.map(amount => amount.text().with_commas())
}

fn section(statement: Statement) -> Text {
  year_through = Map.of(statement.years else [], year => (year.through, year))
  var rows: List<List<Text>> = [headings]
  for line in statement.lines {
    rows.push(cells(line))
    if year_through.get(line.month) is some(year) {
      if year.refunded > 0 { rows.push(refund_cells(year)) }
      rows.push(year_cells(year))
    }
  }

  rows.push(summary_cells("total", [statement.total_credit, statement.total_due]))
  alignments =
    List.filled_by(headings.size, at => if at == 0 { unicode.Align.left } else { :right })
  "{printf.replace_control_chars(statement.kiosk)}\n{unicode.format_table(rows, alignments)}"
}

// Returns a table for each kiosk, with a blank line between them.
pub fn tables(statements: [Statement]) -> Text { statements.map(section).join("\n") }

// An amount in the JSON. Money's reader is written by hand, so it can't be proved to read back.
type Figure = Decimal(2)

fn figure(amount: Money) -> Figure { Figure.units(amount.units) }

data JsonStatement {
  kiosk: Text,
  months: List<JsonMonth>,
  years: List<JsonYear>? = none,
  total_credit: Figure,
  total_due: Figure,
}

data JsonMonth {
  month: YearMonth,
  traffic: Passengers,
  baseline: Passengers,
  lost: Passengers,
  is_low: Bool,
  in_relief: Bool,
  sales: Figure,
  full_minimum: Figure,
  minimum: Figure,
  percentage_rent: Figure,
  rent: Figure,
  relief: Figure,
  paid: Figure,
  credit: Figure,
  due: Figure,
}

data JsonYear {
  from: YearMonth,
  through: YearMonth,
  status: Status,
  sales: Figure,
  full_minimum: Figure,
  minimum: Figure,
  percentage_rent: Figure,
  rent: Figure,
  relief: Figure,
  true_up: Figure,
  refunded: Figure,
  paid: Figure,
  credit: Figure,
  due: Figure,
}

JsonStatement is Json

// Says that each figure of `line` is in `written`, under its own name.
spec fn is_json_of_line(written: JsonMonth, line: Line) -> Bool {
  amounts = line.settlement
  written.month == line.month
    and written.traffic == line.traffic.actual
    and written.baseline == line.traffic.baseline
    and written.lost == max(line.traffic.baseline - line.traffic.actual, 0)
    and written.is_low == line.is_low
    and written.in_relief == line.in_relief
    and written.sales.units == line.sales.units
    and written.full_minimum.units == amounts.full_minimum.units
    and written.minimum.units == amounts.minimum.units
    and written.percentage_rent.units == amounts.percentage_rent.units
    and written.rent.units == amounts.rent.units
    and written.relief.units == amounts.relief.units
    and written.paid.units == amounts.paid.units
    and written.credit.units == amounts.credit.units
    and written.due.units == amounts.due.units
}

spec fn is_json_of_year(written: JsonYear, year: Year) -> Bool {
  written.from == year.from
    and written.through == year.through
    and written.status == year.status
    and written.sales.units == year.sales.units
    and written.full_minimum.units == year.full_minimum.units
    and written.minimum.units == year.minimum.units
    and written.percentage_rent.units == year.percentage_rent.units
    and written.rent.units == year.rent.units
    and written.relief.units == year.relief.units
    and written.true_up.units == year.true_up.units
    and written.refunded.units == year.refunded.units
    and written.paid.units == year.paid.units
    and written.credit.units == year.credit.units
    and written.due.units == year.due.units
}

spec fn is_json_of_years(written: List<JsonYear>?, years: List<Year>?) -> Bool {
  settled = years else return written is none
  written is some(rows)
    and rows.size == settled.size
    and every at, year in settled { is_json_of_year(rows[at], year) }
}

spec fn is_json_of(written: [JsonStatement], statements: [Statement]) -> Bool {
  written.size == statements.size and every at, statement in statements {
    written[at].kiosk == statement.kiosk
      and is_json_of_years(written[at].years, statement.years)
      and written[at].total_credit.units == statement.total_credit.units
      and written[at].total_due.units == statement.total_due.units
      and written[at].months.size == statement.lines.size
      and every month, line in statement.lines { is_json_of_line(written[at].months[month], line) }
  }
}

fn json_month(line: Line) -> JsonMonth {
  claim is_json_of_line(result, line)

  amounts = line.settlement
  JsonMonth {
    month: line.month,
    traffic: line.traffic.actual,
    baseline: line.traffic.baseline,
    lost: line.traffic.lost(),
    is_low: line.is_low,
    in_relief: line.in_relief,
    sales: figure(line.sales),
    full_minimum: figure(amounts.full_minimum),
    minimum: figure(amounts.minimum),
    percentage_rent: figure(amounts.percentage_rent),
    rent: figure(amounts.rent),
    relief: figure(amounts.relief),
    paid: figure(amounts.paid),
    credit: figure(amounts.credit),
    due: figure(amounts.due),
  }
}

fn json_year(year: Year) -> JsonYear {
  claim is_json_of_year(result, year)

  JsonYear {
    from: year.from,
    through: year.through,
    status: year.status,
    sales: figure(year.sales),
    full_minimum: figure(year.full_minimum),
    minimum: figure(year.minimum),
    percentage_rent: figure(year.percentage_rent),
    rent: figure(year.rent),
    relief: figure(year.relief),
    true_up: figure(year.true_up),
    refunded: figure(year.refunded),
    paid: figure(year.paid),
    credit: figure(year.credit),
    due: figure(year.due),
  }
}

pub fn as_json(statements: [Statement]) -> Text {
  // Another program bills from this, so the claim is about what a reader of the text gets.
  claim json.try_decode<List<JsonStatement>>(result) is some(parsed)
    and is_json_of(parsed, statements)

  written = statements.map(statement => JsonStatement {
    kiosk: statement.kiosk,
    months: statement.lines.map(json_month),
    years: statement.years.map(years => years.map(json_year)),
    total_credit: figure(statement.total_credit),
    total_due: figure(statement.total_due),
  })

  "{json.pretty(json.encode(written))}\n"
}
