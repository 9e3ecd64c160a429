// Reads the whole file of rates, and says what each shearer is paid for each class.
import ./board { Account }
import ./names { Spellings }
import ./rate_line { Rate }
import ./sheet { Mistake, Refused }

// What a rate is for, by the keys of the names. A class rate has no shearer.
data Scope { shearer: Text?, class: Text }

// A rate, and the line that gives it.
data Listed { rate: Rate, line: Int }

pub type Rates { crew: Spellings, classes: Spellings, by_scope: Map<Scope, Listed> }

// A shearer and a class as the rates first spell them, and the rate that applies.
pub data Terms { account: Account, rate: Rate }

fn scope_of(shearer: Text?, class: Str) -> Scope {
  Scope { shearer: shearer.map(name => names.key(name)), class: names.key(class) }
}

pub fn Rates.is_in_crew(self, shearer: Str) -> Bool { @crew.find(shearer) is not none }

// Returns none if the shearer isn't in the crew, or has no rate for the class.
pub fn Rates.terms(self, account: Account) -> Terms? {
  shearer = try @crew.find(account.shearer)
  class = try @classes.find(account.class)
  own = @by_scope.get(scope_of(account.shearer, account.class))
  listed = try (own else @by_scope.get(scope_of(none, account.class)))
  Terms { account: Account { shearer, class }, rate: listed.rate }
}

pub fn parse(bytes: [u8]) -> Rates { parse_lines(sheet.lines(bytes)) }

// Fails with every line that can't be understood, or that gives a second rate.
fn parse_lines(texts: [[u8]]) -> Rates {
  var crew = Spellings(), classes = Spellings(), by_scope = Map<Scope, Listed>()
  var mistakes = List<Mistake>()
  for index, text in texts {
    parsed = rate_line.parse(text) catch e {
      mistakes.push(Mistake { line: index + 1, reason: e.reason })
      continue
    }

    if parsed.shearer is some(name) { _ = crew.first(name) }
    price = parsed.price else continue
    _ = classes.first(price.class)

    scope = scope_of(parsed.shearer, price.class)
    if by_scope.get(scope) is some(first) {
      reason = second_rate_reason(parsed.shearer, price.class, first.line)
      mistakes.push(Mistake { line: index + 1, reason })
    } else {
      by_scope[scope] = Listed { rate: price.rate, line: index + 1 }
    }
  }

  if not mistakes.is_empty() { fail Refused { mistakes } }
  Rates { crew, classes, by_scope }
}

fn second_rate_reason(shearer: Text?, class: Str, first_line: Int) -> Text {
  subject: Text = if shearer is some(name) { "{name} ({class})" } else { "class {class}" }
  "{subject} already has a rate, on line {first_line}"
}
