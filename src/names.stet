// Compares the names in a file by how they look to the person who reads it.
import unicode

// Names have the same key if they differ only in case, in the kind or number of spaces between
// their words, in the kind of a dash, or in characters that can't be seen.
pub fn key_of(name: Str) -> Text {
  var seen = ""
  for char in name.chars {
    if is_space(char) {
      seen.push(' ')
    } else if is_dash(char) {
      seen.push('-')
    } else if not is_hidden(char) {
      seen.push_char(char)
    }
  }

  unicode.name_key(unicode.words(seen).join(" "))
}

pub fn can_be_seen(name: Str) -> Bool {
  name.chars.any(char => not is_space(char) and not is_hidden(char))
}

// U+2800 is the braille cell with no dots.
fn is_space(char: Char) -> Bool { char.is_space() or char == '\u{2800}' }

// Unicode files the swung dash and three minus signs under other categories.
fn is_dash(char: Char) -> Bool {
  unicode.category(char) is :dash_punctuation
    or char is '\u{2053}' | '\u{207b}' | '\u{208b}' | '\u{2212}'
}

// The last two stand in for a pasted object and for a missing notehead, and are drawn as nothing.
fn is_hidden(char: Char) -> Bool {
  unicode.category(char) is :control | :format
    or unicode.is_default_ignorable(char)
    or char is '\u{fffc}' | '\u{1d159}'
}
