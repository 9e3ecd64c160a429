// Parses one line of the rates, by the grammar in FORMAT.md.
import unicode
import ./names
import ./text_file { content_of, lower_words, unreadable }

// In cents per hundred head.
pub type Rate = Int where 0 <= it <= 9_999_999

pub data Price { class: Text, rate: Rate }

// A line with a shearer may give their own rate or another name. One with no parts is blank.
pub data RateLine { shearer: Text? = none, price: Price? = none, alias: Text? = none }

pub fn parse(bytes: [u8]) -> RateLine {
  content = content_of(bytes)
  (heading, figure) = content.cut(':')
  parts = heading.split(',').list()
  match (parts.map(lower_words)[..], figure) {
    ([[]], none) => RateLine {}
    ([["class", _, ..]], some(rate)) => RateLine { price: parse_price(parts[0], rate) }
    ([["shearer", _, ..]], none) => RateLine { shearer: names.parse(parts[0]) }
    ([["shearer", _, ..], ["class", _, ..]], some(rate)) => {
      RateLine { shearer: names.parse(parts[0]), price: parse_price(parts[1], rate) }
    }
    ([["shearer", _, ..], ["also", _, ..]], none) => {
      RateLine { shearer: names.parse(parts[0]), alias: names.parse(parts[1]) }
    }
    else => fail unreadable(
      `expected a line like "class ewes: 245.50", "shearer Ana", "shearer Ana, also Annie" or `
        + `"shearer Ben, class ewes: 260"`
    )
  }
}

fn parse_price(class: Str, rate: Str) -> Price {
  Price { class: names.parse(class), rate: parse_rate(unicode.trim(rate)) }
}

fn parse_rate(text: Str) -> Rate {
  (whole, fraction) = text.cut('.')
  cents = fraction else "00"
  if not (is_digits(whole) and is_digits(cents) and cents.size <= 2) {
    found = if text.is_empty() { "nothing" } else { "\"{text}\"" }
    fail unreadable("expected a rate like 260, 245.5 or 245.50, but found {found}")
  }

  if "{whole}{cents.pad_end(2, '0')}".parse_digits(10) is some(number)
      and Rate.of(number) is some(rate) {
    return rate
  }

  fail unreadable("the rate {text} is above 99999.99")
}

fn is_digits(text: Str) -> Bool {
  not text.is_empty() and text.bytes.all(byte => byte.is_digit())
}
