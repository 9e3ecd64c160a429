// Decides what a shearer or a class may be called, and which spellings are the same one.
import unicode
import ./text_file { unreadable }

const keywords: List<Text> = ["stand", "reads", "shearer", "vacant", "class", "reset"]

// Returns the words that follow a part's keyword, with one space between each two.
pub fn parse(part: Str) -> Text {
  name = unicode.words(part)[1..].join(" ")
  if name.has(':') { fail unreadable("the name \"{name}\" has a colon in it") }

  // A separate accent isn't a letter, so it's joined to its own first, or it would split a word.
  for word in unicode.split_where(unicode.nfc(name), char => not unicode.is_letter(char)) {
    if keywords.has(word.lower_ascii()) {
      fail unreadable("the name \"{name}\" has the word \"{word}\" in it: is a comma missing?")
    }
  }

  name
}

// Two spellings are one name if they have the same key, and names sort by their keys. A name that's
// a plain Text is a spelling.
pub type Key = distinct Text

pub fn key(name: Str) -> Key {
  var plain = ""
  for char in fold(name).chars { plain.push_char(plain_punctuation(char)) }
  Key(plain)
}

// name_key would turn ß into ss, so a colon stands in for it there. `parse` keeps colons out
// of names.
fn fold(name: Str) -> Text {
  if name.is_ascii() { return unicode.name_key(name) }
  unicode.name_key(name.replace("ß", ":").replace("ẞ", ":")).replace(":", "ß")
}

// Keyboards and editors differ in which apostrophe or hyphen they give. U+02BB is the okina of
// Polynesian names, which is often typed as an apostrophe.
fn plain_punctuation(char: Char) -> Char {
  match char {
    '\u{2018}' | '\u{2019}' | '\u{2bb}' | '\u{2bc}' | '`' | '\u{b4}' => '\''
    '\u{2010}'..='\u{2015}' | '\u{2212}' => '-'
    else => char
  }
}

// The other names that shearers go by. Each one's key leads to the key of its shearer's own name.
pub data Aliases { owners: Map<Key, Key> = Map() }

// Two names are one shearer if this gives them the same key.
pub fn Aliases.shearer_key(self, name: Str) -> Key {
  name_key = key(name)
  if @owners.get(name_key) is some(owner) { return owner }
  name_key
}

// The first spelling that was seen with each key, so that "Ana" and "ANA" are one shearer.
pub type Spellings { by_key: Map<Key, Text> }

pub fn Spellings.new() -> Spellings { Spellings { by_key: Map() } }

// Returns none if the key hasn't been seen.
pub fn Spellings.find(self, name_key: Key) -> Text? { @by_key.get(name_key) }

// Returns the key's first spelling, which is this one if the key is new.
pub fn Spellings.first(edit self, take name_key: Key, spelling: Str) -> Text {
  claim result == ((old self).find(name_key) else spelling)
  claim every each: Key {
    @find(each) == if each == name_key { result } else { (old self).find(each) }
  }

  @by_key.get_or_insert(name_key, spelling)
}

pub spec fn Spellings.has(self, name_key: Key) -> Bool { @by_key.has(name_key) }

// Each spelling is filed under its own key.
pub spec fn Spellings.are_by_key(self) -> Bool {
  every filed_under, spelling in @by_key { key(spelling) == filed_under }
}

// Each spelling is filed under the key of the shearer who goes by it.
pub spec fn Spellings.are_by_shearer(self, aliases: Aliases) -> Bool {
  every filed_under, spelling in @by_key { aliases.shearer_key(spelling) == filed_under }
}
