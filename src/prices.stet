// Collects the class rates and the shearers' own rates, and finds those that are second or stray.
import ./names { Key, Spellings }
import ./rate_line { Price, Rate, RateLine }
import ./rate_rules { is_priced, is_rate_for, is_second_rate, scope_on }
import ./text_file { Mistake }

// What a rate is for. A class rate has no shearer.
pub data Scope { shearer: Key?, class: Key }

// A rate, the line that gives it, and the class as that line spells it.
data Listed { rate: Rate, line: Int, class: Text }

pub type Prices { classes: Spellings, by_scope: Map<Scope, Listed> }
  claim @classes.are_by_key()

// Returns the shearer's own rate, or else the class's, with the class as the rates first spell it.
pub fn Prices.find(self, shearer: Key, class: Key) -> Price? {
  own = @by_scope.get(Scope { shearer, class })
  listed = try (own else @by_scope.get(Scope { shearer: none, class }))
  Price { class: try @classes.find(class), rate: listed.rate }
}

// Also returns a mistake for each second rate.
pub fn collect(lines: [RateLine]) -> (Prices, List<Mistake>) {
  claim every mistake in result.1 { is_second_rate(lines, mistake.line - 1) }
  claim every at in 0..lines.size {
    if is_second_rate(lines, at) {
      any mistake in result.1 { mistake.line == at + 1 }
    }
  }

  // With no mistakes, the rate that's found is the one that the lines give, if they give any.
  claim if result.1.is_empty() {
    every shearer: Key {
      every class: Key {
        every rate: Rate {
          (result.0.find(shearer, class)?.rate == rate) == is_rate_for(lines, shearer, class, rate)
        }
      }
    }
  }

  // With no mistakes, the prices know each line whose class has own rates alone.
  claim if result.1.is_empty() {
    every line: Int {
      every class: Key {
        result.0.has_only_own_rate(line, class)
          == (1 <= line <= lines.size
            and scope_on(lines[line - 1])?.class == class
            and not is_priced(lines, Scope { shearer: none, class }))
      }
    }
  }

  var classes = Spellings(), by_scope = Map<Scope, Listed>()
  var mistakes = List<Mistake>()
  for index, line in lines {
    invariant classes.are_by_key()
    invariant every each: Scope { by_scope.has(each) == is_priced(lines[..index], each) }
    invariant every each, listed in by_scope {
      1 <= listed.line <= index
        and scope_on(lines[listed.line - 1]) == each
        and lines[listed.line - 1].price?.rate == listed.rate
        and classes.has(each.class)
    }

    invariant every at in 0..index {
      if mistakes.is_empty() and scope_on(lines[at]) is some(each) {
        by_scope.get(each)?.line == at + 1
      }
    }

    invariant every mistake in mistakes { is_second_rate(lines, mistake.line - 1) }
    invariant every at in 0..index {
      if is_second_rate(lines, at) {
        any mistake in mistakes { mistake.line == at + 1 }
      }
    }

    price = line.price else continue
    scope = Scope {
      shearer: line.shearer.map(name => names.key(name)),
      class: names.key(price.class),
    }

    _ = classes.first(scope.class, price.class)
    if by_scope.get(scope) is some(first) {
      reason = second_rate_reason(line.shearer, price.class, first.line)
      mistakes.push(Mistake { line: index + 1, reason })
    } else {
      by_scope[scope] = Listed { rate: price.rate, line: index + 1, class: price.class }
    }
  }

  (Prices { classes, by_scope }, mistakes)
}

fn second_rate_reason(shearer: Text?, class: Str, first_line: Int) -> Text {
  subject: Text = if shearer is some(name) { "{name} ({class})" } else { "class {class}" }
  "{subject} already has a rate, on line {first_line}"
}

// The line gives a shearer's own rate for the class, which has no class rate.
spec fn Prices.has_only_own_rate(self, line: Int, class: Key) -> Bool {
  not @by_scope.has(Scope { shearer: none, class })
    and any scope, listed in @by_scope { listed.line == line and scope.class == class }
}

// The line's rate is for a class that's named nowhere else but in own rates.
pub spec fn Prices.is_stray(self, line: Int, worked: [Text]) -> Bool {
  any class: Key {
    @has_only_own_rate(line, class) and every each in worked { names.key(each) != class }
  }
}

// Takes the classes that anybody holds a stand under, on any of a job's sheets. An own rate for
// another class that has no class rate is probably misspelled, and would underpay its shearer.
pub fn Prices.stray_rates(self, worked: [Text]) -> List<Mistake> {
  claim every line: Int {
    @is_stray(line, worked) == any mistake in result { mistake.line == line }
  }

  keys = Set.of(worked.map(class => names.key(class)))
  @by_scope.filter_map((scope, listed) => {
    has_class_rate = @by_scope.has(Scope { shearer: none, class: scope.class })
    if has_class_rate or keys.has(scope.class) { return none }

    reason = "class {listed.class} has no class rate, and nobody holds a stand under it: "
      + "is it misspelled?"
    Mistake { line: listed.line, reason }
  })
}
