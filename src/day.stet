// Settles one of a job's sheets, and matches its totals to the rates.
import ./board { Account }
import ./problems { Problem }
import ./rates { Rates, Terms }
import ./rules
import ./sheet { Entry, Sheet }
import ./tally { Total }
import ./text_file { Mistake, Refused }

// One total from the sheet with this name, and the terms that it's paid on.
pub data Credit { sheet: Text, terms: Terms, total: Total }

pub data Day { credits: List<Credit>, problems: List<Problem> }

// What the rates lack for somebody who holds a stand.
type Gap = not_in_crew(Text) | no_rate(Account)

// What the rates lack for whoever the entry leaves on its stand.
spec fn gap_at(entries: [Entry], at: Int, agreed: Rates) -> Gap? {
  if not (0 <= at < entries.size) { return none }
  stand = entries[at].record.stand
  shearer = rules.shearer_on(entries[..at + 1], stand) else return none
  if not agreed.crew.has(shearer) { return :not_in_crew(shearer) }

  class = rules.class_on(entries[..at + 1], stand) else return none
  account = Account { shearer, class }
  if agreed.terms(account) is none { :no_rate(account) } else { none }
}

pub fn settle(name: Str, written: Sheet, agreed: Rates) -> Day {
  // A sheet that would be accepted alone is accepted just if the rates cover all who hold a stand.
  claim succeeds
    == (rules.has_no_mistake(written.entries)
      and every at in 0..written.entries.size { gap_at(written.entries, at, agreed) is none })

  // The day has the sheet's own problems, and one credit for each of its totals.
  claim before tally.settle(given) { given == written }
  claim if succeeds {
    last tally.settle returned settled
      and result.problems == settled.problems
      and result.credits.size == settled.totals.size
      and every at, entry in settled.totals.entry_list() {
        credit = result.credits[at]
        credit.sheet == name
          and agreed.terms(entry.key) == credit.terms
          and credit.total == entry.value
      }
  }

  unrated = first_gaps(written.entries, agreed).map(gap_mistake)
  settled = tally.settle(written) catch refused {
    fail Refused { mistakes: (refused.mistakes + unrated).sorted_by(mistake => mistake.line) }
  }

  if not unrated.is_empty() { fail Refused { mistakes: unrated } }

  credits = settled.totals.map((account, total) => {
    terms = agreed.terms(account) else panic("only those who held a stand have totals")
    Credit { sheet: name, terms, total }
  })

  Day { credits, problems: settled.problems }
}

// Returns the first line on which each gap shows.
fn first_gaps(entries: [Entry], agreed: Rates) -> Map<Gap, Int> {
  proved require sheet.is_numbered_in_order(entries)
  claim result.is_empty() == every at in 0..entries.size { gap_at(entries, at, agreed) is none }
  claim every at, entry in entries {
    if gap_at(entries, at, agreed) is some(gap) {
      result.get(gap) is some(line) and line <= entry.line
    }
  }

  claim every gap, line in result {
    any at, entry in entries { entry.line == line and gap_at(entries, at, agreed) == gap }
  }

  var lines = Map<Gap, Int>()
  for done, step in board.replay(entries) {
    invariant every at in 0..done {
      if gap_at(entries, at, agreed) is some(each) {
        lines.get(each) is some(line) and line <= entries[at].line
      }
    }

    invariant every each, line in lines {
      any at in 0..done {
        entries[at].line == line and gap_at(entries, at, agreed) == each
      }
    }

    gap = find_gap(step.after.shearer, step.after.class, agreed) else continue
    if not lines.has(gap) { lines[gap] = step.line }
  }

  lines
}

fn find_gap(holder: Text?, class: Text?, agreed: Rates) -> Gap? {
  shearer = try holder
  if not agreed.crew.has(shearer) { return :not_in_crew(shearer) }

  account = Account { shearer, class: try class }
  if agreed.terms(account) is none { :no_rate(account) } else { none }
}

fn gap_mistake(gap: Gap, line: Int) -> Mistake {
  reason: Text = match gap {
    :not_in_crew(shearer) => "{shearer} holds a stand but isn't in the crew"
    :no_rate(account) => "{account.shearer} has no rate for {account.class}"
  }

  Mistake { line, reason }
}
