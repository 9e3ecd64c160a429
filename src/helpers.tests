// Helpers for the tests that call a module directly. Those that run the command use tool.tests.
import ./board { Account }
import ./day { Credit }
import ./rate_line { Rate }
import ./rates { Terms }
import ./tally { Total }
import ./text_file { Refused, Unreadable }

// Returns why the line can't be understood, or else "accepted".
pub fn verdict<T>(parse: fn([u8]) -> T fails Unreadable, bytes: [u8]) -> Text {
  _ = parse(bytes) catch e { return e.reason }
  "accepted"
}

// Returns each mistake that refuses a file of these lines, as "line: reason".
pub fn mistakes_in<T>(parse: fn([u8]) -> T fails Refused, lines: [Str]) -> List<Text> {
  _ = parse(lines.join("\n")) catch refused {
    return refused.mistakes.map(mistake => "{mistake.line}: {mistake.reason}")
  }

  []
}

pub fn credit_of(
  sheet: Str,
  shearer: Str,
  class: Str,
  take total: Total,
  rate: Rate = 24_550,
) -> Credit {
  Credit { sheet, terms: Terms { account: Account { shearer, class }, rate }, total }
}
