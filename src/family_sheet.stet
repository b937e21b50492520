// Copies a sheet of families into the book.
import ./book { Book, Home, changes_only, max_altitude }
import ./refusal { refusal }
import ./sheet
import ./spelling { Spellings }

// A family may only move if `is_correction`, since a second family with the same name would
// otherwise take the first one's varieties to its own valley.
pub fn record_families(edit book: Book, file: [u8], is_correction: Bool) -> Text {
  claim changes_only(old book, book, [:families])
  claim every family, home in old book.families {
    book.families.has(family) and (is_correction or book.families[family] == home)
  }

  var families = Spellings(book.families.keys())
  var valleys = Spellings(book.families.map((_, home) => home.valley))
  var seen = Set<Text>()
  sheet.each_row(file, ["family", "valley", "altitude"], [], row => {
    family = families.adopt(row.name("family"))
    if not seen.add(family) { fail refusal("{family} is listed twice") }
    valley = valleys.adopt(row.name("valley"))
    altitude = row.number("altitude", max_altitude)
    if is_correction or not book.families.has(family) {
      book.set_home(family, Home { valley, altitude })
    } else {
      check_unmoved(family, book.families[family], Home { valley, altitude })
    }
  })

  // A misspelled valley would make a variety look safer than it is, so show them all.
  var lines: List<Text> = [
    "Recorded {seen.size.with_noun("family", "families")}. The book now has:",
  ]
  for valley, homes in book.families.values().group_by(home => home.valley) {
    lines.push("  {valley}: {homes.size.with_noun("family", "families")}")
  }

  lines.join("\n")
}

// An older book may have two spellings of one valley, and either matches the other.
fn check_unmoved(family: Str, recorded: Home, typed: Home) {
  if typed.altitude != recorded.altitude or not spelling.is_same(typed.valley, recorded.valley) {
    home = "{recorded.valley}, at {recorded.altitude} m"
    fail refusal("{family} is already recorded in {home}. To change that, add --correct")
  }
}
