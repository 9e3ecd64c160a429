// Adds up a job's days, and works out the pay.
import ./day { Credit }
import ./rate_line { Rate }
import ./rates { Terms }

// A head count and its pay. One that's withheld has no numbers, so a report can't show any. It
// would take a trillion lines of the largest reading, at the highest rate, to overflow an i128.
pub type Amount = given(heads: i128, cents: i128) | withheld

// One shearer's work on one class over the whole job, and the sheets that withhold it.
pub data Row { terms: Terms, amount: Amount, withheld_by: List<Text> }

pub data Payroll {
  rows: List<Row>,
  by_shearer: Map<Text, Amount>,
  by_class: Map<Text, Amount>,
  whole: Amount,
}

spec fn heads_in(credit: Credit) -> Int {
  if credit.total is :heads(heads) { heads } else { 0 }
}

spec fn heads_of(row: Row) -> Int {
  if row.amount is :given(heads, _) { heads } else { 0 }
}

spec fn cents_of(row: Row) -> Int {
  if row.amount is :given(_, cents) { cents } else { 0 }
}

// The pay is the cent that's nearest to heads × rate ÷ 100, or the higher of two that are as near.
spec fn is_rounded(cents: Int, heads: Int, rate: Int) -> Bool {
  -50 < 100 * cents - heads * rate <= 50
}

// The row pays for all of these credits, unless one is withheld, and then it names their sheets.
spec fn pays_for(row: Row, credits: [Credit]) -> Bool {
  is_right = match row.amount {
    :given(heads, cents) => {
      credits.all(credit => credit.total is :heads(_))
        and heads == credits.sum(credit => heads_in(credit))
        and is_rounded(cents, heads, row.terms.rate)
    }
    :withheld => credits.any(credit => credit.total is :withheld(_))
  }

  withheld = credits.filter(credit => credit.total is :withheld(_))
  is_right and row.withheld_by == withheld.map(credit => credit.sheet)
}

// The amount is the sum of these rows, and is withheld just if one of them is.
spec fn is_sum(amount: Amount, rows: [Row]) -> Bool {
  match amount {
    :given(heads, cents) => {
      rows.all(row => row.amount is not :withheld)
        and heads == rows.sum(row => heads_of(row))
        and cents == rows.sum(row => cents_of(row))
    }
    :withheld => rows.any(row => row.amount is :withheld)
  }
}

pub fn work_out(credits: [Credit]) -> Payroll {
  // Each credit has one row, and each row has a credit.
  claim every credit in credits {
    any row in result.rows { row.terms == credit.terms }
  }

  claim every row in result.rows {
    any credit in credits { credit.terms == row.terms }
  }

  claim every at, row in result.rows {
    every earlier in 0..at { result.rows[earlier].terms != row.terms }
  }

  // A row pays for just the credits that are on its terms.
  claim every row in result.rows {
    pays_for(row, credits.filter(credit => credit.terms == row.terms))
  }

  // Each shearer and class that has a row has a sum, and each sum is exactly that of its rows.
  claim every row in result.rows {
    result.by_shearer.has(row.terms.account.shearer)
      and result.by_class.has(row.terms.account.class)
  }

  claim every shearer, amount in result.by_shearer {
    is_sum(amount, result.rows.filter(row => row.terms.account.shearer == shearer))
  }

  claim every class, amount in result.by_class {
    is_sum(amount, result.rows.filter(row => row.terms.account.class == class))
  }

  claim is_sum(result.whole, result.rows)

  // No sheep is lost or paid twice, and the job has a figure unless a total is withheld.
  claim if result.whole is :given(heads, _) { heads == credits.sum(credit => heads_in(credit)) }
  claim (result.whole is :withheld) == credits.any(credit => credit.total is :withheld(_))

  groups = credits.group_by(credit => credit.terms)
  rows = groups.map(row_for)

  proof sum_by_groups(credits, credit => credit.terms, groups, credit => heads_in(credit))
  prove if rows.all(row => row.amount is not :withheld) {
    rows.sum(row => heads_of(row)) == credits.sum(credit => heads_in(credit))
  } by {
    rows_add_up_as_groups(rows, groups.entry_list())
  }

  Payroll {
    by_shearer: sum_each(rows.group_by(row => row.terms.account.shearer)),
    by_class: sum_each(rows.group_by(row => row.terms.account.class)),
    whole: sum(rows),
    rows,
  }
}

fn row_for(terms: Terms, credits: [Credit]) -> Row {
  claim result.terms == terms and pays_for(result, credits)

  var heads: i128 = 0, withheld_by = List<Text>()
  for credit in credits {
    match credit.total {
      :heads(more) => heads += more
      :withheld(_) => withheld_by.push(credit.sheet)
    }
  }

  amount: Amount = if withheld_by.is_empty() {
    :given(heads, cents_for(heads, terms.rate))
  } else {
    :withheld
  }

  Row { terms, amount, withheld_by }
}

// Half a cent goes up.
fn cents_for(heads: i128, rate: Rate) -> i128 {
  require heads >= 0

  (heads * rate + 50) / 100
}

fn sum_each(groups: Map<Text, List<Row>>) -> Map<Text, Amount> {
  claim every name, _ in groups { result.has(name) }
  claim every name, amount in result { groups.get(name) is some(rows) and is_sum(amount, rows) }

  var sums = Map<Text, Amount>()
  for name, rows in groups { sums[name] = sum(rows) }
  sums
}

fn sum(rows: [Row]) -> Amount {
  claim is_sum(result, rows)

  var heads: i128 = 0, cents: i128 = 0
  for row in rows {
    :given(row_heads, row_cents) = row.amount else return :withheld
    heads += row_heads
    cents += row_cents
  }

  :given(heads, cents)
}

proof fn rows_add_up_as_groups(rows: [Row], groups: [MapEntry<Terms, List<Credit>>]) {
  require rows.size == groups.size
  require every at, row in rows {
    heads_of(row) == groups[at].value.sum(credit => heads_in(credit))
  }

  claim rows.sum(row => heads_of(row))
    == groups.sum(group => group.value.sum(credit => heads_in(credit)))
}

// The order of the sheets changes nobody's head count or pay.
pub proof fn order_is_ignored(credits: [Credit], reordered: [Credit], rows: [Row], others: [Row]) {
  require is_permutation(credits, reordered)
  require rows == work_out(credits).rows and others == work_out(reordered).rows
  claim every row in rows {
    any other in others { other.terms == row.terms and other.amount == row.amount }
  }

  prove every row in rows {
    every other in others {
      if other.terms == row.terms { other.amount == row.amount }
    }
  } by {
    rows_agree(row, other, credits, reordered)
  }
}

proof fn rows_agree(row: Row, other: Row, credits: [Credit], reordered: [Credit]) {
  require is_permutation(credits, reordered) and row.terms == other.terms
  require pays_for(row, credits.filter(credit => credit.terms == row.terms))
  require pays_for(other, reordered.filter(credit => credit.terms == other.terms))
  claim row.amount == other.amount

  permutation_filter(credits, reordered, credit => credit.terms == row.terms)
}
