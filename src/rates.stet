// Reads the whole file of rates, and says what each shearer is paid for each class.
import ./board { Account }
import ./names { Aliases, Key, Spellings }
import ./rate_line { Rate, RateLine }
import ./rate_rules {
  alias_on, gives_taken_name, is_due, is_priced, is_second_rate, lists, scope_on, stands_for,
}
import ./text_file { Mistake, Refused }

// What a rate is for. A class rate has no shearer.
pub data Scope { shearer: Key?, class: Key }

// A rate, the line that gives it, and the class as that line spells it.
data Listed { rate: Rate, line: Int, class: Text }

// The shearer that a line gives another name to, as it spells them.
data Owner { shearer: Text, line: Int }

pub type Rates {
  crew: Spellings,
  pub readonly aliases: Aliases,
  classes: Spellings,
  by_scope: Map<Scope, Listed>,
}
  claim @crew.are_by_key() and @classes.are_by_key()

// A shearer and a class as the rates first spell them, and the rate that applies.
pub data Terms { account: Account, rate: Rate }

fn scope_of(shearer: Text?, class: Str) -> Scope {
  Scope { shearer: shearer.map(name => names.key(name)), class: names.key(class) }
}

pub fn Rates.is_in_crew(self, shearer: Str) -> Bool {
  @crew.find(@aliases.shearer_key(shearer)) is not none
}

// The shearer may go by any of their names. Returns none if they aren't in the crew, or have no
// rate for the class.
pub fn Rates.terms(self, account: Account) -> Terms? {
  claim if result is some(found) {
    names.key(found.account.shearer) == @aliases.shearer_key(account.shearer)
      and is_same_name(found.account.class, account.class)
  }

  shearer_key = @aliases.shearer_key(account.shearer)
  class_key = names.key(account.class)
  shearer = try @crew.find(shearer_key)
  class = try @classes.find(class_key)
  own = @by_scope.get(Scope { shearer: shearer_key, class: class_key })
  listed = try (own else @by_scope.get(Scope { shearer: none, class: class_key }))
  Terms { account: Account { shearer, class }, rate: listed.rate }
}

// The line gives a shearer's own rate for the class, which has no class rate.
spec fn Rates.has_only_own_rate(self, line: Int, class: Key) -> Bool {
  not @by_scope.has(Scope { shearer: none, class })
    and any scope, listed in @by_scope { listed.line == line and scope.class == class }
}

// The line's rate is for a class that's named nowhere else but in own rates.
pub spec fn Rates.is_stray(self, line: Int, worked: [Text]) -> Bool {
  any class: Key {
    @has_only_own_rate(line, class) and every each in worked { names.key(each) != class }
  }
}

// Takes the classes that anybody holds a stand under, on any of a job's sheets. An own rate for
// another class that has no class rate is probably misspelled, and would underpay its shearer.
pub fn Rates.stray_rates(self, worked: [Text]) -> List<Mistake> {
  claim every line: Int {
    @is_stray(line, worked) == any mistake in result { mistake.line == line }
  }

  keys = Set.of(worked.map(class => names.key(class)))
  @by_scope.filter_map((scope, listed) => {
    has_class_rate = @by_scope.has(Scope { shearer: none, class: scope.class })
    if has_class_rate or keys.has(scope.class) { return none }

    reason = "class {listed.class} has no class rate, and nobody holds a stand under it: "
      + "is it misspelled?"
    Mistake { line: listed.line, reason }
  })
}

spec fn is_same_name(one: Text, other: Text) -> Bool { names.key(one) == names.key(other) }

spec fn Rates.is_same_shearer(self, one: Text, other: Text) -> Bool {
  @aliases.shearer_key(one) == @aliases.shearer_key(other)
}

// Totals share their terms, and so a row of pay, just if they have the same shearer and class.
pub proof fn terms_follow_names(agreed: Rates, one: Account, other: Account) {
  require agreed.terms(one) is not none
  claim (agreed.terms(one) == agreed.terms(other))
    == (agreed.is_same_shearer(one.shearer, other.shearer) and is_same_name(one.class, other.class))
  claim if agreed.terms(one)?.account == agreed.terms(other)?.account {
    agreed.terms(one) == agreed.terms(other)
  }
}

// Fails with every line that can't be understood, or that gives a second rate or a name that's
// taken.
pub fn parse(bytes: [u8]) -> Rates {
  claim before collect(lines) { last parse_lines returned (parsed, _) and lines == parsed }
  claim if succeeds {
    last parse_lines returned (_, unreadable) and unreadable.is_empty()
  }

  claim if succeeds {
    last collect returned (collected, repeated)
      and repeated.is_empty()
      and identical(result, collected)
  }

  (lines, unreadable) = parse_lines(text_file.lines(bytes))
  (collected, repeated) = collect(lines)
  mistakes = (unreadable + repeated).sorted_by(mistake => mistake.line)
  if not mistakes.is_empty() { fail Refused { mistakes } }
  collected
}

// A line that can't be understood is returned as a blank one, and as a mistake.
fn parse_lines(texts: [[u8]]) -> (List<RateLine>, List<Mistake>) {
  claim result.0.size == texts.size
  claim every at, text in texts {
    if rate_line.parse(text) returns line { result.0[at] == line }
  }

  claim every at, text in texts {
    rate_line.parse(text) succeeds or any mistake in result.1 { mistake.line == at + 1 }
  }

  claim every mistake in result.1 {
    1 <= mistake.line <= texts.size and rate_line.parse(texts[mistake.line - 1]) fails
  }

  var lines = List<RateLine>(), mistakes = List<Mistake>()
  for index, text in texts {
    line = rate_line.parse(text) catch e {
      mistakes.push(Mistake { line: index + 1, reason: e.reason })
      RateLine {}
    }

    lines.push(line)
  }

  (lines, mistakes)
}

fn collect(lines: [RateLine]) -> (Rates, List<Mistake>) {
  // The mistakes point to each second rate and each name that's taken, and to nothing else.
  claim every mistake in result.1 {
    is_second_rate(lines, mistake.line - 1) or gives_taken_name(lines, mistake.line - 1)
  }

  claim every at in 0..lines.size {
    if is_second_rate(lines, at) or gives_taken_name(lines, at) {
      any mistake in result.1 { mistake.line == at + 1 }
    }
  }

  claim every name: Text {
    result.0.is_in_crew(name) == any line in lines {
      lists(line, names.key(name)) or alias_on(line) == names.key(name)
    }
  }

  // With no mistakes, a name is taken for the shearer that it stands for, so there's one at most.
  claim if result.1.is_empty() {
    every name: Text {
      every shearer: Key {
        stands_for(lines, names.key(name), shearer)
          == (result.0.is_in_crew(name) and result.0.aliases.shearer_key(name) == shearer)
      }
    }
  }

  // The sheep shorn under a name are never paid to anybody else.
  claim if result.1.is_empty() {
    every account: Account {
      if result.0.terms(account) is some(paid) {
        stands_for(lines, names.key(account.shearer), names.key(paid.account.shearer))
      }
    }
  }

  // Rates with no `also` line rename nobody.
  claim if lines.all(line => line.alias is none) {
    every name: Text { result.0.aliases.shearer_key(name) == names.key(name) }
  }

  // With no mistakes, everybody gets the rate that they're due, and no terms where none is due.
  claim if result.1.is_empty() {
    every account: Account {
      every rate: Rate {
        (result.0.terms(account)?.rate == rate) == is_due(
          lines,
          result.0.aliases.shearer_key(account.shearer),
          names.key(account.class),
          rate,
        )
      }
    }
  }

  // With no mistakes, the rates know each line whose class has own rates alone.
  claim if result.1.is_empty() {
    every line: Int {
      every class: Key {
        result.0.has_only_own_rate(line, class)
          == (1 <= line <= lines.size
            and scope_on(lines[line - 1])?.class == class
            and not is_priced(lines, Scope { shearer: none, class }))
      }
    }
  }

  var crew = Spellings(), classes = Spellings(), by_scope = Map<Scope, Listed>()
  var mistakes = List<Mistake>()
  for index, line in lines {
    invariant every key: Key {
      crew.has(key) == any earlier in lines[..index] { lists(earlier, key) }
    }

    invariant crew.are_by_key() and classes.are_by_key()
    invariant every each: Scope { by_scope.has(each) == is_priced(lines[..index], each) }
    invariant every each, listed in by_scope {
      1 <= listed.line <= index
        and scope_on(lines[listed.line - 1]) == each
        and lines[listed.line - 1].price?.rate == listed.rate
        and classes.has(each.class)
    }

    invariant every at in 0..index {
      if mistakes.is_empty() and scope_on(lines[at]) is some(each) {
        by_scope.get(each)?.line == at + 1
      }
    }

    invariant every mistake in mistakes { is_second_rate(lines, mistake.line - 1) }
    invariant every at in 0..index {
      if is_second_rate(lines, at) {
        any mistake in mistakes { mistake.line == at + 1 }
      }
    }

    if line.shearer is some(name) { _ = crew.first(names.key(name), name) }
    price = line.price else continue
    _ = classes.first(names.key(price.class), price.class)

    scope = scope_of(line.shearer, price.class)
    if by_scope.get(scope) is some(first) {
      reason = second_rate_reason(line.shearer, price.class, first.line)
      mistakes.push(Mistake { line: index + 1, reason })
    } else {
      by_scope[scope] = Listed { rate: price.rate, line: index + 1, class: price.class }
    }
  }

  (aliases, taken) = collect_aliases(lines, crew)
  prove every name: Key {
    every shearer: Key {
      if taken.is_empty() and stands_for(lines, name, shearer) {
        (aliases.owners.get(name) else name) == shearer
      }
    }
  } by {
    name_leads_to_its_shearer(lines, aliases, name, shearer)
  }

  (Rates { crew, aliases, classes, by_scope }, mistakes + taken)
}

// Each other name on these lines leads to a shearer that one of them gives it to, and no more do.
spec fn are_given_by(aliases: Aliases, lines: [RateLine]) -> Bool {
  every alias: Key {
    match aliases.owners.get(alias) {
      some(shearer) => any line in lines { alias_on(line) == alias and lists(line, shearer) }
      none => every line in lines { alias_on(line) != alias }
    }
  }
}

proof fn name_leads_to_its_shearer(lines: [RateLine], aliases: Aliases, name: Key, shearer: Key) {
  require every at in 0..lines.size { not gives_taken_name(lines, at) }
  require are_given_by(aliases, lines) and stands_for(lines, name, shearer)
  claim (aliases.owners.get(name) else name) == shearer

  // Of two lines that gave the name to different shearers, the later would be a mistake.
  prove every later in 0..lines.size {
    every earlier in 0..later {
      if alias_on(lines[earlier]) == name and alias_on(lines[later]) == name {
        not gives_taken_name(lines, later)
          and lists(lines[earlier], shearer) == lists(lines[later], shearer)
      }
    }
  }
}

// This needs the whole crew, since a later line may list somebody by a name that's given here.
fn collect_aliases(lines: [RateLine], crew: Spellings) -> (Aliases, List<Mistake>) {
  proved require every key: Key {
    crew.has(key) == any line in lines { lists(line, key) }
  }

  claim every mistake in result.1 { gives_taken_name(lines, mistake.line - 1) }
  claim every at in 0..lines.size {
    if gives_taken_name(lines, at) {
      any mistake in result.1 { mistake.line == at + 1 }
    }
  }

  claim are_given_by(result.0, lines)

  var aliases = Aliases {}, given_to = Map<Key, List<Owner>>(), mistakes = List<Mistake>()
  for index, line in lines {
    invariant are_given_by(aliases, lines[..index])
    invariant every key, kept in given_to {
      every owner in kept {
        1 <= owner.line <= index
          and alias_on(lines[owner.line - 1]) == key
          and lines[owner.line - 1].shearer == owner.shearer
      }
    }

    invariant every earlier in lines[..index] {
      if alias_on(earlier) is some(key) {
        given_to.get(key) is some(kept)
          and any owner in kept { lists(earlier, names.key(owner.shearer)) }
      }
    }

    invariant every mistake in mistakes { gives_taken_name(lines, mistake.line - 1) }
    invariant every at in 0..index {
      if gives_taken_name(lines, at) {
        any mistake in mistakes { mistake.line == at + 1 }
      }
    }

    (some(shearer), some(alias)) = (line.shearer, line.alias) else continue
    shearer_key = names.key(shearer)
    alias_key = names.key(alias)
    edit owners = given_to.get_or_insert(alias_key, [])
    if crew.find(alias_key) is not none {
      reason = "{alias} is in the crew, so can't be another name for {shearer}"
      mistakes.push(Mistake { line: index + 1, reason })
    } else if owners.first_where(owner => names.key(owner.shearer) != shearer_key) is some(rival) {
      reason = "{alias} is already another name for {rival.shearer}, on line {rival.line}"
      mistakes.push(Mistake { line: index + 1, reason })
    }

    // Repeats aren't kept, so the search above never goes past the second owner.
    if aliases.owners.get(alias_key) != shearer_key {
      owners.push(Owner { shearer, line: index + 1 })
      aliases.owners[alias_key] = shearer_key
    }
  }

  (aliases, mistakes)
}

fn second_rate_reason(shearer: Text?, class: Str, first_line: Int) -> Text {
  subject: Text = if shearer is some(name) { "{name} ({class})" } else { "class {class}" }
  "{subject} already has a rate, on line {first_line}"
}
