// Words the totals and the problems.
import unicode
import ./board { Account, Figure }
import ./names
import ./problems { Change, Problem }
import ./tally { Total }
import ./text_file { Mistake }

// Returns a row for each shearer and class, in alphabetical order.
pub fn totals_table(totals: Map<Account, Total>) -> Text {
  var rows: List<List<Text>> = [["Shearer", "Class", "Head"]]
  for account in in_order(totals.keys()) { rows.push(row(account, totals[account])) }
  unicode.format_table(rows, [:left, :left, :right])
}

fn row(account: Account, total: Total) -> List<Text> {
  match total {
    :heads(heads) => [account.shearer, account.class, "{heads}"]
    :withheld(lines) => {
      noun = if lines.size == 1 { "line" } else { "lines" }
      numbers = lines.map(line => "{line}").join(", ")
      [account.shearer, account.class, "withheld", "see {noun} {numbers}"]
    }
  }
}

pub fn mistake_message(mistake: Mistake) -> Text { "line {mistake.line}: {mistake.reason}" }

pub fn problem_message(problem: Problem) -> Text {
  what: Text = match problem.fault {
    :unread(change) => "{describe_change(change)} with no reading on this line"
    :drop(from, to) => "drops from {describe_figure(from)} to {to.value} with no reset noted"
    :rise_while_vacant(from, to) => "rises from {describe_figure(from)} to {to.value} while vacant"
    :no_closing_reading => "is held but has no reading after this line"
  }

  message = "line {problem.line}: stand {problem.stand} {what}"
  if problem.affected.is_empty() { return message }

  accounts = in_order(Set.of(problem.affected).keys())
  listed = accounts.map(account => "{account.shearer} ({account.class})")
  "{message}; withheld: {listed.join(", ")}"
}

table describe_change(change: Change) -> Str {
  :handover => "changes hands"
  :class    => "changes class"
  :reset    => "is reset"
}

fn describe_figure(figure: Figure) -> Text {
  "{figure.value} ({if figure.is_from_reset { "reset on line" } else { "line" }} {figure.line})"
}

fn in_order(accounts: [Account]) -> List<Account> {
  keyed = accounts.map(each => (names.key(each.shearer), names.key(each.class), each))
  keyed.sorted_by(each => (Str(each.0), Str(each.1))).map(each => each.2)
}
