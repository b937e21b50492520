// Names are typed afresh every season, so the book keeps the first spelling that it saw of each,
// and whatever is typed later is turned into that. The rest of the program compares names exactly.
import unicode
import ./refusal { refusal }

// Returns the text on one line, with single spaces between its words.
pub fn tidy(typed: Str) -> Text {
  text = unicode.words(typed).join(" ")
  if text.chars.any(c => c.is_unsafe_to_print()) {
    fail refusal("\"{text}\" has a control character in it")
  }

  text
}

const apostrophes = "'‘’‛´`ˊ\u{02cb}ʹʻʼʽʾʿˈ′\u{2035}ꞌꞋ＇"

// Accents and apostrophes tell Quechua and Aymara words apart, so they count. Which of the
// apostrophes a keyboard or a spreadsheet chose doesn't, and nor does what can't be seen.
fn key(name: Str) -> Text {
  var visible = ""
  for c in name.chars {
    if unicode.is_default_ignorable(c) { continue }
    visible.push_char(if apostrophes.chars.has(c) { '\'' } else { c })
  }

  unicode.name_key(unicode.words(visible).join(" "))
}

pub fn is_blank(typed: Str) -> Bool { key(typed).is_empty() }

pub fn is_same(a: Str, b: Str) -> Bool { key(a) == key(b) }

// An older book may have two spellings with one key. Each is still found if it's typed exactly, so
// that the secretary can join them or forget one.
pub type Spellings { exact: Set<Text>, by_key: Map<Text, Text> }

pub fn Spellings.new(known: [Text]) -> Spellings {
  // Of two with one key, the first that was recorded is kept.
  by_key = Map.of(known.reversed(), name => (key(name), name))
  Spellings { exact: Set.of(known), by_key }
}

pub fn Spellings.find(self, typed: Str) -> Text? {
  if @exact.has(typed) { typed } else { copy try @by_key.get(key(typed)) }
}

// Returns the known spelling of a name. A new name becomes known as it was typed.
pub fn Spellings.adopt(edit self, typed: Str) -> Text {
  if @exact.has(typed) { typed } else { @by_key.get_or_insert(key(typed), typed) }
}

test "case, spaces and the kind of apostrophe don't make a new name" {
  var spellings = Spellings(["Q'ello Runtu", "Imilla Ñawi"])
  expect spellings.adopt("q’ello  RUNTU") == "Q'ello Runtu"
  expect spellings.adopt("imilla n\u{303}awi") == "Imilla Ñawi"
}

test "no character that's unseen, or is drawn as an apostrophe, makes a new name" {
  spellings = Spellings(["Q'ello Ñawi"])
  for code in 0..0xf0000 {
    c = Char.of(u32(code)) else continue
    if unicode.is_default_ignorable(c) {
      expect spellings.find("{c} Q'e{c}llo {c} N{c}\u{303}awi{c}") == "Q'ello Ñawi"
    }
  }

  // Quotation marks, accents by themselves, modifier letters, the prime, the saltillo and others.
  for c in "‘’‛´`ˊ\u{02cb}ʹʻʼʽʾʿˈ′\u{2035}ꞌꞋ＇".chars {
    expect spellings.find("Q{c}ello Ñawi") == "Q'ello Ñawi"
  }
}

test "both of two spellings that an older book has can still be named" {
  var spellings = Spellings(["Q'ello", "Q′ello"])
  for name in ["Q'ello", "Q′ello"] {
    expect spellings.find(name) == name and spellings.adopt(name) == name
  }

  expect spellings.find("q’ello") == "Q'ello"
}

test "names that only look alike stay apart" {
  var spellings = Spellings(["Q'ello Runtu", "Imilla Ñawi"])
  for name in ["Qello Runtu", "Imilla Nawi", "Q'ello"] { expect spellings.adopt(name) == name }
}

expect tidy(" Puka\u{a0}\n Mama ") == "Puka Mama"
expect tidy("Puka\u{1b}[2J") fails _
