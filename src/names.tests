// The four letters, and the two ways to type a dotted one as a letter and a dot.
const turkish_is: List<Text> = ["i", "I", "ı", "İ", "I\u{307}", "i\u{307}"]

// Accents that Unicode sorts before a dot above, with it and after it.
const accents: List<Text> = ["", "\u{323}", "\u{328}", "\u{301}", "\u{302}", "\u{307}", "\u{35c}"]

test "any i will do for any other, whatever is around it" (before: Text, after: Text) {
  for letter in turkish_is {
    expect key_of("{before}{letter}{after}") == key_of("{before}i{after}")
  }
}

test "any i will do for any other, whatever accents it has and however they're typed" {
  marks = "{each(accents)}{each(accents)}"
  for letter in turkish_is {
    name = "K{letter}{marks}r"
    for spelling in [name, unicode.nfc(name), unicode.nfd(name)] {
      expect key_of(spelling) == key_of("Ki{marks}r")
    }
  }
}

fn turkish_upper(name: Str) -> Text { unicode.upper(name.replace("i", "İ")) }

fn turkish_lower(name: Str) -> Text { unicode.lower(name.replace("I", "ı").replace("İ", "i")) }

test "no letter of any alphabet makes another name by its case, in Turkish or not" {
  for code in unicode.case_pairs() + [Int('ı'), Int('İ')] {
    name = "{Char(u32(code))}"
    spellings = [
      unicode.upper(name),
      unicode.lower(name),
      turkish_upper(name),
      turkish_lower(name),
      unicode.nfd(name),
    ]
    for spelling in spellings { expect key_of(spelling) == key_of(name) }
  }
}

test "other accents count, and so does a dot on another letter" {
  (a, b) = each(("ï", "i"), ("î", "İ"), ("ị", "ı"), ("iż", "iz"), ("ș", "ş"), ("Σιτάρι", "ΣΙΤΑΡΙ"))
  expect key_of(a) != key_of(b)
}

// Unicode's own table says which ordinary character each full-width one stands for.
test "a full-width character is its ordinary form, whatever is around it" (
  before: Text,
  after: Text,
) {
  for code in 0xff01..=0xff5e {
    wide = "{Char(u32(code))}"
    expect key_of("{before}{wide}{after}") == key_of("{before}{unicode.nfkc(wide)}{after}")
  }
}

test "a full-width letter takes accents as its ordinary form does" {
  (wide, ordinary) = each(("Ｅ\u{301}", "é"), ("Ｉ\u{307}", "İ"), ("ｉ", "ı"), ("ｓ\u{327}", "Ş"))
  expect key_of(wide) == key_of(ordinary)
}

test "no other form of a character is taken for its ordinary one" {
  (a, b) = each(("\u{ff5f}", "\u{2985}"), ("\u{ff70}", "-"), ("ｱ", "ア"), ("²", "2"), ("①", "1"))
  expect key_of(a) != key_of(b)
}
