// Lays out a job's pay.
import unicode
import ./names
import ./pay { Amount, Payroll, Row }

// No name has a colon, so this can't be taken for a shearer or a class.
const all = "all:"

pub fn format(payroll: Payroll) -> Text {
  var lines: List<List<Text>> = [["Shearer", "Class", "Head", "Rate", "Pay"]]
  rows = payroll.rows.group_by(row => row.terms.account.shearer)
  for shearer in alphabetical(rows.keys()) {
    for row in rows[shearer].sorted_by(each => names.key(each.terms.account.class)) {
      lines.push(row_cells(row))
    }

    lines.push(cells(shearer, all, payroll.by_shearer[shearer]))
  }

  for class in alphabetical(payroll.by_class.keys()) {
    lines.push(cells(all, class, payroll.by_class[class]))
  }

  lines.push(cells(all, all, payroll.whole))
  unicode.format_table(lines, [:left, :left, :right, :right, :right])
}

fn row_cells(row: Row) -> List<Text> {
  account = row.terms.account
  var line = cells(account.shearer, account.class, row.amount, rate: money(row.terms.rate))
  if not row.withheld_by.is_empty() { line.push("see {row.withheld_by.join(", ")}") }
  line
}

fn cells(shearer: Str, class: Str, amount: Amount, rate: Str = "") -> List<Text> {
  match amount {
    :given(heads, cents) => [shearer, class, "{heads}", rate, money(cents)]
    :withheld => [shearer, class, "withheld", rate, "withheld"]
  }
}

fn money(cents: i128) -> Text { "{cents / 100}.{Int(cents % 100).zero_pad(2)}" }

fn alphabetical(spellings: [Text]) -> List<Text> { spellings.sorted_by(name => names.key(name)) }
