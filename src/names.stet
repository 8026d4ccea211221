// Compares the names in a file by how they look to the person who reads it.
import unicode

const dot_above: Char = '\u{307}'

// Names have the same key if they differ only in case, in the kind or number of spaces between
// their words, in the kind of a dash, in the dot of an i, in being typed at full width, or in
// characters that can't be seen.
pub fn key_of(name: Str) -> Text {
  var seen = ""
  for char in name.chars {
    if char is '!'..='~' {
      seen.push_char(char)  // Most characters are these, which need no search of Unicode's tables.
    } else if is_space(char) {
      seen.push(' ')
    } else if is_dash(char) {
      seen.push('-')
    } else if not is_hidden(char) {
      seen.push_char(at_ordinary_width(char))
    }
  }

  with_plain_i(unicode.name_key(unicode.words(seen).join(" ")))
}

// The full-width forms are in the same order as ASCII's characters from ! to ~.
fn at_ordinary_width(char: Char) -> Char {
  if char is '\u{ff01}'..='\u{ff5e}' { Char(u32(char) - 0xff01 + u32('!')) } else { char }
}

// Turkish pairs i with İ and ı with I, where other languages pair i with I. A key is in lower case,
// so it has an İ as an i and a dot above, and other accents may stand between the two.
fn with_plain_i(take key: Text) -> Text {
  if key.is_ascii() { return key }

  var plain = "", is_on_i = false
  for char in unicode.nfd(key).chars {
    if not is_mark(char) { is_on_i = char is 'i' | 'ı' }
    if char == 'ı' {
      plain.push('i')
    } else if not (is_on_i and char == dot_above) {
      plain.push_char(char)
    }
  }

  plain
}

pub fn can_be_seen(name: Str) -> Bool {
  name.chars.any(char => not is_space(char) and not is_hidden(char))
}

fn is_mark(char: Char) -> Bool {
  unicode.category(char) is :nonspacing_mark | :spacing_mark | :enclosing_mark
}

// U+2800 is the braille cell with no dots.
fn is_space(char: Char) -> Bool { char.is_space() or char == '\u{2800}' }

// Unicode files the swung dash and four minus signs under other categories. The hyphen bullet
// (U+2043) and the Japanese long-vowel mark (U+30FC) aren't dashes to it, but get typed for them.
fn is_dash(char: Char) -> Bool {
  unicode.category(char) is :dash_punctuation
    or char is '\u{2053}' | '\u{2d7}' | '\u{207b}' | '\u{208b}' | '\u{2212}'
    or char is '\u{2043}' | '\u{30fc}'
}

// The last two stand in for a pasted object and for a missing notehead, and are drawn as nothing.
fn is_hidden(char: Char) -> Bool {
  unicode.category(char) is :control | :format
    or unicode.is_default_ignorable(char)
    or char is '\u{fffc}' | '\u{1d159}'
}
