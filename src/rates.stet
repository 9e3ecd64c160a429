// Reads the whole file of rates, and says what each shearer is paid for each class.
import ./board { Account }
import ./crew { Crew }
import ./names { Key, Spellings }
import ./rate_line { Rate, RateLine }
import ./rate_rules { gives_taken_name, is_due, is_priced, is_second_rate, scope_on, stands_for }
import ./text_file { Mistake, Refused }

// What a rate is for. A class rate has no shearer.
pub data Scope { shearer: Key?, class: Key }

// A rate, the line that gives it, and the class as that line spells it.
data Listed { rate: Rate, line: Int, class: Text }

pub type Rates { pub readonly crew: Crew, classes: Spellings, by_scope: Map<Scope, Listed> }
  claim @classes.are_by_key()

// A shearer and a class as the rates first spell them, and the rate that applies.
pub data Terms { account: Account, rate: Rate }

fn scope_of(shearer: Text?, class: Str) -> Scope {
  Scope { shearer: shearer.map(name => names.key(name)), class: names.key(class) }
}

// The shearer may go by any of their names. Returns none if they aren't in the crew, or have no
// rate for the class.
pub fn Rates.terms(self, account: Account) -> Terms? {
  claim if result is some(found) {
    names.key(found.account.shearer) == @crew.aliases.shearer_key(account.shearer)
      and is_same_name(found.account.class, account.class)
  }

  shearer_key = @crew.aliases.shearer_key(account.shearer)
  class_key = names.key(account.class)
  shearer = try @crew.find(shearer_key)
  class = try @classes.find(class_key)
  own = @by_scope.get(Scope { shearer: shearer_key, class: class_key })
  listed = try (own else @by_scope.get(Scope { shearer: none, class: class_key }))
  Terms { account: Account { shearer, class }, rate: listed.rate }
}

// The line gives a shearer's own rate for the class, which has no class rate.
spec fn Rates.has_only_own_rate(self, line: Int, class: Key) -> Bool {
  not @by_scope.has(Scope { shearer: none, class })
    and any scope, listed in @by_scope { listed.line == line and scope.class == class }
}

// The line's rate is for a class that's named nowhere else but in own rates.
pub spec fn Rates.is_stray(self, line: Int, worked: [Text]) -> Bool {
  any class: Key {
    @has_only_own_rate(line, class) and every each in worked { names.key(each) != class }
  }
}

// Takes the classes that anybody holds a stand under, on any of a job's sheets. An own rate for
// another class that has no class rate is probably misspelled, and would underpay its shearer.
pub fn Rates.stray_rates(self, worked: [Text]) -> List<Mistake> {
  claim every line: Int {
    @is_stray(line, worked) == any mistake in result { mistake.line == line }
  }

  keys = Set.of(worked.map(class => names.key(class)))
  @by_scope.filter_map((scope, listed) => {
    has_class_rate = @by_scope.has(Scope { shearer: none, class: scope.class })
    if has_class_rate or keys.has(scope.class) { return none }

    reason = "class {listed.class} has no class rate, and nobody holds a stand under it: "
      + "is it misspelled?"
    Mistake { line: listed.line, reason }
  })
}

spec fn is_same_name(one: Text, other: Text) -> Bool { names.key(one) == names.key(other) }

spec fn Rates.is_same_shearer(self, one: Text, other: Text) -> Bool {
  @crew.aliases.shearer_key(one) == @crew.aliases.shearer_key(other)
}

// Totals share their terms, and so a row of pay, just if they have the same shearer and class.
pub proof fn terms_follow_names(agreed: Rates, one: Account, other: Account) {
  require agreed.terms(one) is not none
  claim (agreed.terms(one) == agreed.terms(other))
    == (agreed.is_same_shearer(one.shearer, other.shearer) and is_same_name(one.class, other.class))
  claim if agreed.terms(one)?.account == agreed.terms(other)?.account {
    agreed.terms(one) == agreed.terms(other)
  }
}

// Fails with every line that can't be understood, or that gives a second rate or a name that's
// taken.
pub fn parse(bytes: [u8]) -> Rates {
  claim before collect(lines) { last parse_lines returned (parsed, _) and lines == parsed }
  claim if succeeds {
    last parse_lines returned (_, unreadable) and unreadable.is_empty()
  }

  claim if succeeds {
    last collect returned (collected, repeated)
      and repeated.is_empty()
      and identical(result, collected)
  }

  (lines, unreadable) = parse_lines(text_file.lines(bytes))
  (collected, repeated) = collect(lines)
  mistakes = (unreadable + repeated).sorted_by(mistake => mistake.line)
  if not mistakes.is_empty() { fail Refused { mistakes } }
  collected
}

// A line that can't be understood is returned as a blank one, and as a mistake.
fn parse_lines(texts: [[u8]]) -> (List<RateLine>, List<Mistake>) {
  claim result.0.size == texts.size
  claim every at, text in texts {
    if rate_line.parse(text) returns line { result.0[at] == line }
  }

  claim every at, text in texts {
    rate_line.parse(text) succeeds or any mistake in result.1 { mistake.line == at + 1 }
  }

  claim every mistake in result.1 {
    1 <= mistake.line <= texts.size and rate_line.parse(texts[mistake.line - 1]) fails
  }

  var lines = List<RateLine>(), mistakes = List<Mistake>()
  for index, text in texts {
    line = rate_line.parse(text) catch e {
      mistakes.push(Mistake { line: index + 1, reason: e.reason })
      RateLine {}
    }

    lines.push(line)
  }

  (lines, mistakes)
}

fn collect(lines: [RateLine]) -> (Rates, List<Mistake>) {
  // The mistakes point to each second rate and each name that's taken, and to nothing else.
  claim every mistake in result.1 {
    is_second_rate(lines, mistake.line - 1) or gives_taken_name(lines, mistake.line - 1)
  }

  claim every at in 0..lines.size {
    if is_second_rate(lines, at) or gives_taken_name(lines, at) {
      any mistake in result.1 { mistake.line == at + 1 }
    }
  }

  // The crew is the one that these lines list.
  claim identical(result.0.crew, crew.collect(lines).0)

  // The sheep shorn under a name are never paid to anybody else.
  claim if result.1.is_empty() {
    every account: Account {
      if result.0.terms(account) is some(paid) {
        stands_for(lines, names.key(account.shearer), names.key(paid.account.shearer))
      }
    }
  }

  // With no mistakes, everybody gets the rate that they're due, and no terms where none is due.
  claim if result.1.is_empty() {
    every account: Account {
      every rate: Rate {
        (result.0.terms(account)?.rate == rate) == is_due(
          lines,
          result.0.crew.aliases.shearer_key(account.shearer),
          names.key(account.class),
          rate,
        )
      }
    }
  }

  // With no mistakes, the rates know each line whose class has own rates alone.
  claim if result.1.is_empty() {
    every line: Int {
      every class: Key {
        result.0.has_only_own_rate(line, class)
          == (1 <= line <= lines.size
            and scope_on(lines[line - 1])?.class == class
            and not is_priced(lines, Scope { shearer: none, class }))
      }
    }
  }

  var classes = Spellings(), by_scope = Map<Scope, Listed>()
  var mistakes = List<Mistake>()
  for index, line in lines {
    invariant classes.are_by_key()
    invariant every each: Scope { by_scope.has(each) == is_priced(lines[..index], each) }
    invariant every each, listed in by_scope {
      1 <= listed.line <= index
        and scope_on(lines[listed.line - 1]) == each
        and lines[listed.line - 1].price?.rate == listed.rate
        and classes.has(each.class)
    }

    invariant every at in 0..index {
      if mistakes.is_empty() and scope_on(lines[at]) is some(each) {
        by_scope.get(each)?.line == at + 1
      }
    }

    invariant every mistake in mistakes { is_second_rate(lines, mistake.line - 1) }
    invariant every at in 0..index {
      if is_second_rate(lines, at) {
        any mistake in mistakes { mistake.line == at + 1 }
      }
    }

    price = line.price else continue
    _ = classes.first(names.key(price.class), price.class)

    scope = scope_of(line.shearer, price.class)
    if by_scope.get(scope) is some(first) {
      reason = second_rate_reason(line.shearer, price.class, first.line)
      mistakes.push(Mistake { line: index + 1, reason })
    } else {
      by_scope[scope] = Listed { rate: price.rate, line: index + 1, class: price.class }
    }
  }

  (members, taken) = crew.collect(lines)
  (Rates { crew: members, classes, by_scope }, mistakes + taken)
}

fn second_rate_reason(shearer: Text?, class: Str, first_line: Int) -> Text {
  subject: Text = if shearer is some(name) { "{name} ({class})" } else { "class {class}" }
  "{subject} already has a rate, on line {first_line}"
}
