// Collects the crew from the lines of the rates, with the other names that they go by.
import ./names { Aliases, Key, Spellings }
import ./rate_line { RateLine }
import ./rate_rules { alias_on, gives_taken_name, lists, stands_for }
import ./text_file { Mistake }

pub type Crew { listed: Spellings, pub readonly aliases: Aliases }
  claim @listed.are_by_key()

// The name may be any of a shearer's.
pub fn Crew.has(self, name: Str) -> Bool { @find(@aliases.shearer_key(name)) is not none }

// Returns the shearer's own name, as the rates first spell it.
pub fn Crew.find(self, shearer: Key) -> Text? { @listed.find(shearer) }

// Also returns a mistake for each line that gives a name that's taken.
pub fn collect(lines: [RateLine]) -> (Crew, List<Mistake>) {
  claim are_taken_names(result.1, lines)

  // The crew is those whom a line lists, under any name that a line gives them.
  claim every shearer: Key {
    (result.0.find(shearer) is not none) == any line in lines { lists(line, shearer) }
  }

  claim every name: Text {
    result.0.has(name) == any line in lines {
      lists(line, names.key(name)) or alias_on(line) == names.key(name)
    }
  }

  // With no mistakes, a name is taken for the shearer that it stands for, so there's one at most.
  claim if result.1.is_empty() {
    every name: Text {
      every shearer: Key {
        stands_for(lines, names.key(name), shearer)
          == (result.0.has(name) and result.0.aliases.shearer_key(name) == shearer)
      }
    }
  }

  // Rates with no `also` line rename nobody.
  claim if lines.all(line => line.alias is none) {
    every name: Text { result.0.aliases.shearer_key(name) == names.key(name) }
  }

  listed = listed_shearers(lines)
  (given, taken) = collect_owners(lines, listed)
  aliases = first_owners(given)
  prove are_given_by(aliases, lines)
  prove every name: Key {
    every shearer: Key {
      if taken.is_empty() and stands_for(lines, name, shearer) {
        (aliases.owners.get(name) else name) == shearer
      }
    }
  } by {
    name_leads_to_its_shearer(lines, aliases, name, shearer)
  }

  (Crew { listed, aliases }, taken)
}

fn listed_shearers(lines: [RateLine]) -> Spellings {
  claim result.are_by_key() and are_listed_by(result, lines)

  var listed = Spellings()
  for index, line in lines {
    invariant listed.are_by_key() and are_listed_by(listed, lines[..index])

    if line.shearer is some(name) { _ = listed.first(names.key(name), name) }
  }

  listed
}

// A shearer who's given another name, as the line that gives it spells them.
data Owner { key: Key, spelling: Text, line: Int }

// The first shearer to be given a name, and the next different one, if any. Whoever is given it
// later differs from one of these two, so no more are needed.
data Owners { first: Owner, second: Owner? = none }

// Returns the earliest owner who isn't this shearer.
fn Owners.rival_of(self, shearer: Key) -> read Owner? {
  if @first.key != shearer { @first } else { @second }
}

// This needs the whole crew, since a later line may list somebody by a name that's given here.
fn collect_owners(lines: [RateLine], listed: Spellings) -> (Map<Key, Owners>, List<Mistake>) {
  proved require are_listed_by(listed, lines)
  claim are_owners_on(result.0, lines) and are_taken_names(result.1, lines)

  var given = Map<Key, Owners>(), taken = List<Mistake>()
  for index, line in lines {
    invariant are_owners_on(given, lines[..index])
    invariant every mistake in taken { gives_taken_name(lines, mistake.line - 1) }
    invariant every at in 0..index {
      if gives_taken_name(lines, at) {
        any mistake in taken { mistake.line == at + 1 }
      }
    }

    (some(shearer), some(alias)) = (line.shearer, line.alias) else continue
    shearer_key = names.key(shearer)
    alias_key = names.key(alias)
    edit owners = given.get_or_insert_by(alias_key, () => Owners {
      first: Owner { key: shearer_key, spelling: shearer, line: index + 1 },
    })

    if listed.find(alias_key) is not none {
      reason = "{alias} is in the crew, so can't be another name for {shearer}"
      taken.push(Mistake { line: index + 1, reason })
    } else if owners.rival_of(shearer_key) is some(rival) {
      reason = "{alias} is already another name for {rival.spelling}, on line {rival.line}"
      taken.push(Mistake { line: index + 1, reason })
    }

    if owners.second is none and owners.first.key != shearer_key {
      owners.second = Owner { key: shearer_key, spelling: shearer, line: index + 1 }
    }
  }

  (given, taken)
}

fn first_owners(given: Map<Key, Owners>) -> Aliases {
  claim every alias: Key { result.owners.get(alias) == given.get(alias)?.first.key }

  var aliases = Aliases {}
  for alias, owners in given { aliases.owners[alias] = owners.first.key }
  aliases
}

spec fn are_listed_by(listed: Spellings, lines: [RateLine]) -> Bool {
  every shearer: Key {
    listed.has(shearer) == any line in lines { lists(line, shearer) }
  }
}

// The mistakes point to each line that gives a name that's taken, and to no other.
spec fn are_taken_names(mistakes: [Mistake], lines: [RateLine]) -> Bool {
  (every mistake in mistakes { gives_taken_name(lines, mistake.line - 1) })
    and (every at in 0..lines.size {
      if gives_taken_name(lines, at) {
        any mistake in mistakes { mistake.line == at + 1 }
      }
    })
}

spec fn gives(lines: [RateLine], alias: Key, shearer: Key) -> Bool {
  any line in lines { alias_on(line) == alias and lists(line, shearer) }
}

// Each owner was given the name on these lines, and a name with one owner was given to nobody else.
spec fn are_owners_on(given: Map<Key, Owners>, lines: [RateLine]) -> Bool {
  (every alias, owners in given {
    gives(lines, alias, owners.first.key)
      and if owners.second is some(second) {
        second.key != owners.first.key and gives(lines, alias, second.key)
      }
  })
    and (every line in lines {
      if alias_on(line) is some(alias) {
        given.get(alias) is some(owners)
          and (owners.second is not none or lists(line, owners.first.key))
      }
    })
}

// Each other name on these lines leads to a shearer that one of them gives it to, and no more do.
spec fn are_given_by(aliases: Aliases, lines: [RateLine]) -> Bool {
  every alias: Key {
    match aliases.owners.get(alias) {
      some(shearer) => gives(lines, alias, shearer)
      none => every line in lines { alias_on(line) != alias }
    }
  }
}

proof fn name_leads_to_its_shearer(lines: [RateLine], aliases: Aliases, name: Key, shearer: Key) {
  require every at in 0..lines.size { not gives_taken_name(lines, at) }
  require are_given_by(aliases, lines) and stands_for(lines, name, shearer)
  claim (aliases.owners.get(name) else name) == shearer

  // Of two lines that gave the name to different shearers, the later would be a mistake.
  prove every later in 0..lines.size {
    every earlier in 0..later {
      if alias_on(lines[earlier]) == name and alias_on(lines[later]) == name {
        not gives_taken_name(lines, later)
          and lists(lines[earlier], shearer) == lists(lines[later], shearer)
      }
    }
  }
}
