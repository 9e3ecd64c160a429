// What the lines of the rates mean, for the claims to refer to. These search the lines each time,
// and share no code with the modules that collect them.
import ./names { Key }
import ./prices { Scope }
import ./rate_line { Rate, RateLine }

// The line puts the shearer in the crew.
pub spec fn lists(line: RateLine, key: Key) -> Bool {
  line.shearer is some(name) and names.key(name) == key
}

// The other name that the line gives to its shearer.
pub spec fn alias_on(line: RateLine) -> Key? {
  if line.shearer is not none and line.alias is some(alias) { names.key(alias) } else { none }
}

// The name is that of this shearer in the crew, or a line gives it to them.
pub spec fn stands_for(lines: [RateLine], name: Key, shearer: Key) -> Bool {
  any line in lines {
    lists(line, shearer) and (name == shearer or alias_on(line) == name)
  }
}

// The line's other name is in the crew, or was given to a different shearer on an earlier line.
pub spec fn gives_taken_name(lines: [RateLine], at: Int) -> Bool {
  if not (0 <= at < lines.size) { return false }
  shearer = lines[at].shearer else return false
  alias = alias_on(lines[at]) else return false
  (any line in lines { lists(line, alias) })
    or (any line in lines[..at] {
      alias_on(line) == alias and not lists(line, names.key(shearer))
    })
}

// What the line gives a rate for.
pub spec fn scope_on(line: RateLine) -> Scope? {
  price = line.price else return none
  name = line.shearer else return Scope { shearer: none, class: names.key(price.class) }
  Scope { shearer: names.key(name), class: names.key(price.class) }
}

pub spec fn is_priced(lines: [RateLine], scope: Scope) -> Bool {
  any line in lines { scope_on(line) == scope }
}

pub spec fn is_second_rate(lines: [RateLine], at: Int) -> Bool {
  0 <= at < lines.size and scope_on(lines[at]) is some(scope) and is_priced(lines[..at], scope)
}

// This is the shearer's own rate, or the class's if they have none.
pub spec fn is_rate_for(lines: [RateLine], shearer: Key, class: Key, rate: Rate) -> Bool {
  own = Scope { shearer, class }
  scope = if is_priced(lines, own) { own } else { Scope { shearer: none, class } }
  any line in lines { scope_on(line) == scope and line.price?.rate == rate }
}

// The shearer is in the crew, and this is their rate for the class.
pub spec fn is_due(lines: [RateLine], shearer: Key, class: Key, rate: Rate) -> Bool {
  (any line in lines { lists(line, shearer) }) and is_rate_for(lines, shearer, class, rate)
}
