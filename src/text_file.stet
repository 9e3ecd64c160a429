// What the sheets and the rates have in common: how a file is split into lines and words, and how
// it's refused.
import unicode

// Why one line can't be understood.
pub type Unreadable { pub reason: Text }

// A mistake in the way a file is written. It could affect anybody, so it refuses the whole file.
pub data Mistake { line: Int, reason: Text }
pub data Refused { mistakes: List<Mistake> }

pub fn unreadable(take reason: Text) -> Unreadable { Unreadable { reason } }

// Splits at LF or CR LF, and drops the byte-order mark that some editors begin a file with.
pub fn lines(bytes: [u8]) -> List<[u8]> {
  text = bytes.strip_prefix("\u{feff}") else bytes
  text.split('\n').map(each => each.strip_suffix("\r") else each)
}

// Returns what a line says, without its comment or any invisible characters.
pub fn content_of(bytes: [u8]) -> Text {
  text = bytes.utf8() else fail unreadable("the line isn't UTF-8 text")

  // Comments are checked too, or one could swallow the lines after it where they end in a bare CR.
  if text.char_list().any(char => char != '\t' and char.is_unsafe_to_print()) {
    fail unreadable("the line has a control character in it")
  }

  visible(text.cut('#').0)
}

// Drops such characters as zero-width spaces and soft hyphens, which come along with pasted text.
fn visible(text: Str) -> Text {
  if text.is_ascii() { return text }
  unicode.split_where(text, unicode.is_default_ignorable).join("")
}

pub fn lower_words(text: Str) -> List<Text> { unicode.words(text).map(word => word.lower_ascii()) }
