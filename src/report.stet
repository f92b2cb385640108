// Lays out statements for a person to read.
import printf
import unicode
import ./airport { Statement }
import ./kiosk { Line }

const headings: List<Text> = [
  "month", "traffic", "baseline", "lost", "low", "relief", "minimum", "of sales", "rent", "paid",
  "credit", "due",
]

fn cells(line: Line) -> List<Text> {
  traffic = line.traffic
  amounts = line.settlement
  counts = [traffic.actual, traffic.baseline, traffic.lost()].map(count => count.with_commas())
  flags = [line.is_low, line.in_relief].map(flag => Text(if flag { "yes" } else { "no" }))
  money = [
    amounts.minimum,
    amounts.percentage_rent,
    amounts.rent,
    amounts.paid,
    amounts.credit,
    amounts.due,
  ]
  ["{line.month}"] + counts + flags + money.map(amount => amount.text().with_commas())
}

fn section(statement: Statement) -> Text {
  var totals = List<Text>.filled(headings.size - 2, "")
  totals[0] = "total"
  totals.push(statement.total_credit.text().with_commas())
  totals.push(statement.total_due.text().with_commas())

  rows = [headings] + statement.lines.map(cells) + [totals]
  alignments =
    List.filled_by(headings.size, at => if at == 0 { unicode.Align.left } else { :right })
  "{printf.replace_control_chars(statement.kiosk)}\n{unicode.format_table(rows, alignments)}"
}

// Returns a table for each kiosk, with a blank line between them.
pub fn tables(statements: [Statement]) -> Text { statements.map(section).join("\n") }
