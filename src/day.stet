// Settles one of a job's sheets, and matches its totals to the rates.
import ./board { Account }
import ./problems { Problem }
import ./rates { Rates, Terms }
import ./sheet { Entry, Mistake, Refused, Sheet }
import ./tally { Total }

// One total from the sheet with this name, and the terms that it's paid on.
pub data Credit { sheet: Text, terms: Terms, total: Total }

pub data Day { credits: List<Credit>, problems: List<Problem> }

// What the rates lack for somebody who holds a stand.
type Gap = not_in_crew(Text) | no_rate(Account)

pub fn settle(name: Str, written: Sheet, agreed: Rates) -> Day {
  unrated = first_gaps(written.entries, agreed).map(gap_mistake)
  settled = tally.settle(written) catch refused {
    fail Refused { mistakes: (refused.mistakes + unrated).sorted_by(mistake => mistake.line) }
  }

  if not unrated.is_empty() { fail Refused { mistakes: unrated } }

  credits = settled.totals.map((account, total) => {
    terms = agreed.terms(account) else panic("only those who held a stand have totals")
    Credit { sheet: name, terms, total }
  })

  Day { credits, problems: settled.problems }
}

// Returns the first line on which each gap shows.
fn first_gaps(entries: [Entry], agreed: Rates) -> Map<Gap, Int> {
  var lines = Map<Gap, Int>()
  for step in board.replay(entries) {
    gap = find_gap(step.after.shearer, step.after.class, agreed) else continue
    if not lines.has(gap) { lines[gap] = step.line }
  }

  lines
}

fn find_gap(holder: Text?, class: Text?, agreed: Rates) -> Gap? {
  shearer = try holder
  if not agreed.is_in_crew(shearer) { return :not_in_crew(shearer) }

  account = Account { shearer, class: try class }
  if agreed.terms(account) is none { :no_rate(account) } else { none }
}

fn gap_mistake(gap: Gap, line: Int) -> Mistake {
  reason: Text = match gap {
    :not_in_crew(shearer) => "{shearer} holds a stand but isn't in the crew"
    :no_rate(account) => "{account.shearer} has no rate for {account.class}"
  }

  Mistake { line, reason }
}
