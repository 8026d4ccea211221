// Which spellings are one name: first by their keys, and then in a file.
import ./helpers { Format, mistake_in }
import ./inputs { parse_lots, parse_table }
import ./sheet { Mistake }

// The four letters, and the two ways to type a dotted one as a letter and a dot.
const turkish_is: List<Text> = ["i", "I", "ı", "İ", "I\u{307}", "i\u{307}"]

// Accents that Unicode sorts before a dot above, with it and after it.
const accents: List<Text> = ["", "\u{323}", "\u{328}", "\u{301}", "\u{302}", "\u{307}", "\u{35c}"]

fn turkish_upper(name: Str) -> Text { unicode.upper(name.replace("i", "İ")) }

fn turkish_lower(name: Str) -> Text { unicode.lower(name.replace("I", "ı").replace("İ", "i")) }

// Every character that has one of these Unicode properties.
fn chars_with(properties: [Str]) -> List<Char> {
  var found = List<Char>()
  for property in properties {
    ranges = unicode.property_ranges(property) else panic("Unicode has this property")
    for range in ranges.chunks(2) {
      for code in range[0]..=range[1] { found.push(Char.of(u32(code)) else panic("a character")) }
    }
  }

  found
}

// The last three are symbols that are drawn as nothing, which no property lists.
fn unseen_chars() -> List<Char> {
  chars_with(["Cc", "Cf", "White_Space", "Default_Ignorable_Code_Point"])
    + "\u{2800}\u{fffc}\u{1d159}".char_list()
}

// Expects that neither a lot nor a tray can be counted as two by these spellings of its name.
fn expect_one_name(a: Str, b: Str) {
  if a != b {
    expect mistake_in(:trays, "{a},1,9,9\n\"{b}\",2,9,0").starts_with("3: lot ")
  }

  expect mistake_in(:trays, "L,{a},9,9\nL,\"{b}\",9,9").ends_with("is already on line 2")
}

test "any i will do for any other, whatever is around it" (before: Text, after: Text) {
  for letter in turkish_is {
    expect key_of("{before}{letter}{after}") == key_of("{before}i{after}")
  }
}

test "any i will do for any other, whatever accents it has and however they're typed" {
  marks = "{each(accents)}{each(accents)}"
  for letter in turkish_is {
    name = "K{letter}{marks}r"
    for spelling in [name, unicode.nfc(name), unicode.nfd(name)] {
      expect key_of(spelling) == key_of("Ki{marks}r")
    }
  }
}

test "no letter of any alphabet makes another name by its case, in Turkish or not" {
  for code in unicode.case_pairs() + [Int('ı'), Int('İ')] {
    name = "{Char(u32(code))}"
    spellings = [
      unicode.upper(name),
      unicode.lower(name),
      turkish_upper(name),
      turkish_lower(name),
      unicode.nfd(name),
    ]
    for spelling in spellings { expect key_of(spelling) == key_of(name) }
  }
}

test "other accents count, and so does a dot on another letter" {
  (a, b) = each(("ï", "i"), ("î", "İ"), ("ị", "ı"), ("iż", "iz"), ("ș", "ş"), ("Σιτάρι", "ΣΙΤΑΡΙ"))
  expect key_of(a) != key_of(b)
}

// Unicode's own table says which ordinary character each full-width one stands for.
test "a full-width character is its ordinary form, whatever is around it" (
  before: Text,
  after: Text,
) {
  for code in 0xff01..=0xff5e {
    wide = "{Char(u32(code))}"
    expect key_of("{before}{wide}{after}") == key_of("{before}{unicode.nfkc(wide)}{after}")
  }
}

test "a full-width letter takes accents as its ordinary form does" {
  (wide, ordinary) = each(("Ｅ\u{301}", "é"), ("Ｉ\u{307}", "İ"), ("ｉ", "ı"), ("ｓ\u{327}", "Ş"))
  expect key_of(wide) == key_of(ordinary)
}

test "no other form of a character is taken for its ordinary one" {
  (a, b) = each(("\u{ff5f}", "\u{2985}"), ("\u{ff70}", "-"), ("ｱ", "ア"), ("²", "2"), ("①", "1"))
  expect key_of(a) != key_of(b)
}

// Any of these would split a lot in two, and both halves could then pass.
test "a name that only looks like an earlier one is refused" {
  name = each("A 1\u{200e}", "\u{feff}A 1", "A\u{200b} 1", "A \u{ad} 1", "A\u{a0}1", "A  1")
  expect mistake_in(:trays, "A 1,1,100,90\n{name},2,100,50")
    == "3: lot \"{name}\" is written \"A 1\" above (case, spaces, dashes and hidden characters count)"
  expect mistake_in(:trays, "L,A 1,100,90\nL,{name},100,90")
    == "3: tray \"{name}\" of lot \"L\" is already on line 2"
}

test "a scanner's control character or a pasted hyphen doesn't make a second lot" {
  name = each("A-1\u{1d}", "A-1\u{7f}", "A-1\u{2800}", "A\u{2010}1", "A\u{2011}1")
  expect mistake_in(:trays, "A-1,1,100,90\n{name},2,100,50").starts_with("3: lot ")
}

test "no character that can't be seen makes a second lot, tray or column" {
  for char in unseen_chars() {
    expect_one_name("A 1", "{char}A {char}1{char}")
    text = "lot,tray,sown,sprouted,\"sprouted{char}\"\nA,1,9,9,0"
    expect parse_lots(text) fails Mistake { line: 1, .. }
  }
}

test "no kind of dash makes a second lot or tray" {
  for dash in chars_with(["Dash"]) + "\u{30fc}\u{2043}\u{2d7}".char_list() {
    expect_one_name("A-1", "A{dash}1")
  }
}

test "full-width letters count as ordinary ones wherever names are compared" {
  expect_one_name("Sıra-1", "ＳＩＲＡ－１")
  expect mistake_in(:trays, "A,Ｍｅａｎ,100,87")
    == `2: "Ｍｅａｎ" names a summary and not a tray, so remove this row`
  expect parse_lots("ｌｏｔ,ＴＲＡＹ,sown,sprouted\nA,1,9,9")
    == parse_lots(Format.trays.header + "A,1,9,9")
  expect parse_lots("lot,tray,sown,sprouted,ｓｏｗｎ\nA,1,9,9,8") fails Mistake { line: 1, .. }
  expect parse_table(
    Format.tolerances.header.replace("_", "＿") + "4,100,91,92,11",
    :trays,
  ).rows.size == 1

  // Ignoring this column would merge the two tests.
  retested = parse_lots("lot,ｔｅｓｔ,tray,sown,sprouted\nA,1,1,9,9\nA,2,2,9,0")
  expect retested.lots.map(lot => lot.tests.size) == [2]
}

test "names that a reader can tell apart are different lots" {
  names: List<Text> = ["A 1", "A1", "A-1", "A 01", "\u{c4} 1"]
  text = Format.trays.header + names.map(name => "{name},1,9,9\n").join("")
  expect parse_lots(text).lots.map(lot => lot.name) == names
}

test "a name that only has hidden characters is blank" {
  expect mistake_in(:trays, "A,1,100,90\n\u{200b},2,100,50") == "3: lot is blank"
  expect mistake_in(:trays, "A,1,100,90\nA,\u{feff},100,90") == "3: tray is blank"
}

test "no character that can't be seen will do for a name" {
  for char in unseen_chars() {
    expect mistake_in(:trays, "\"{char} {char}\",1,9,9") == "2: lot is blank"
    expect mistake_in(:trays, "A,\"{char}\",9,9") == "2: tray is blank"
  }
}
