// Adds up a job's days, and works out the pay.
import ./day { Credit }
import ./rate_line { Rate }
import ./rates { Terms }

// A head count and its pay. One that's withheld has no numbers, so a report can't show any. It
// would take a trillion lines of the largest reading, at the highest rate, to overflow an i128.
pub type Amount = given(heads: i128, cents: i128) | withheld

// One shearer's work on one class over the whole job, and the sheets that withhold it.
pub data Row { terms: Terms, amount: Amount, withheld_by: List<Text> }

pub data Payroll {
  rows: List<Row>,
  by_shearer: Map<Text, Amount>,
  by_class: Map<Text, Amount>,
  whole: Amount,
}

pub fn work_out(credits: [Credit]) -> Payroll {
  rows = credits.group_by(credit => credit.terms).map(row_for)
  Payroll {
    by_shearer: sum_each(rows.group_by(row => row.terms.account.shearer)),
    by_class: sum_each(rows.group_by(row => row.terms.account.class)),
    whole: sum(rows),
    rows,
  }
}

fn row_for(terms: Terms, credits: [Credit]) -> Row {
  var heads: i128 = 0, withheld_by = List<Text>()
  for credit in credits {
    match credit.total {
      :heads(more) => heads += more
      :withheld(_) => withheld_by.push(credit.sheet)
    }
  }

  amount: Amount = if withheld_by.is_empty() {
    :given(heads, cents_for(heads, terms.rate))
  } else {
    :withheld
  }

  Row { terms, amount, withheld_by }
}

// Half a cent goes up.
fn cents_for(heads: i128, rate: Rate) -> i128 {
  require heads >= 0

  (heads * rate + 50) / 100
}

fn sum_each(groups: Map<Text, List<Row>>) -> Map<Text, Amount> {
  var sums = Map<Text, Amount>()
  for name, rows in groups { sums[name] = sum(rows) }
  sums
}

fn sum(rows: [Row]) -> Amount {
  var heads: i128 = 0, cents: i128 = 0
  for row in rows {
    :given(row_heads, row_cents) = row.amount else return :withheld
    heads += row_heads
    cents += row_cents
  }

  :given(heads, cents)
}
