// Says what each shearer is paid for each class.
import ./board { Account }
import ./crew { Crew }
import ./names
import ./prices { Prices }
import ./rate_line { Rate, RateLine }
import ./rate_rules { gives_taken_name, is_due, is_second_rate, stands_for }
import ./text_file { Mistake }

pub type Rates { pub readonly crew: Crew, pub readonly prices: Prices }

// A shearer and a class as the rates first spell them, and the rate that applies.
pub data Terms { account: Account, rate: Rate }

// The shearer may go by any of their names. Returns none if they aren't in the crew, or have no
// rate for the class.
pub fn Rates.terms(self, account: Account) -> Terms? {
  claim if result is some(found) {
    names.key(found.account.shearer) == @crew.aliases.shearer_key(account.shearer)
      and is_same_name(found.account.class, account.class)
  }

  shearer_key = @crew.aliases.shearer_key(account.shearer)
  shearer = try @crew.find(shearer_key)
  price = try @prices.find(shearer_key, names.key(account.class))
  Terms { account: Account { shearer, class: price.class }, rate: price.rate }
}

spec fn is_same_name(one: Text, other: Text) -> Bool { names.key(one) == names.key(other) }

spec fn Rates.is_same_shearer(self, one: Text, other: Text) -> Bool {
  @crew.aliases.shearer_key(one) == @crew.aliases.shearer_key(other)
}

// Totals share their terms, and so a row of pay, just if they have the same shearer and class.
pub proof fn terms_follow_names(agreed: Rates, one: Account, other: Account) {
  require agreed.terms(one) is not none
  claim (agreed.terms(one) == agreed.terms(other))
    == (agreed.is_same_shearer(one.shearer, other.shearer) and is_same_name(one.class, other.class))
  claim if agreed.terms(one)?.account == agreed.terms(other)?.account {
    agreed.terms(one) == agreed.terms(other)
  }
}

// Also returns the lines that clash with others, by giving a second rate or a name that's taken.
pub fn collect(lines: [RateLine]) -> (Rates, List<Mistake>) {
  // The mistakes point to each second rate and each name that's taken, and to nothing else.
  claim every mistake in result.1 {
    is_second_rate(lines, mistake.line - 1) or gives_taken_name(lines, mistake.line - 1)
  }

  claim every at in 0..lines.size {
    if is_second_rate(lines, at) or gives_taken_name(lines, at) {
      any mistake in result.1 { mistake.line == at + 1 }
    }
  }

  // The crew and the prices are those of these lines, so what's claimed of each holds here.
  claim identical(result.0.crew, crew.collect(lines).0)
  claim identical(result.0.prices, prices.collect(lines).0)

  // The sheep shorn under a name are never paid to anybody else.
  claim if result.1.is_empty() {
    every account: Account {
      if result.0.terms(account) is some(paid) {
        stands_for(lines, names.key(account.shearer), names.key(paid.account.shearer))
      }
    }
  }

  // With no mistakes, everybody gets the rate that they're due, and no terms where none is due.
  claim if result.1.is_empty() {
    every account: Account {
      every rate: Rate {
        (result.0.terms(account)?.rate == rate) == is_due(
          lines,
          result.0.crew.aliases.shearer_key(account.shearer),
          names.key(account.class),
          rate,
        )
      }
    }
  }

  (priced, second_rates) = prices.collect(lines)
  (members, taken) = crew.collect(lines)
  (Rates { crew: members, prices: priced }, second_rates + taken)
}
