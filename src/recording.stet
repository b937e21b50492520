// Copies the secretary's sheets into the book. Each function returns what to tell the secretary.
// One that fails may have changed the book in part, so that book mustn't be saved.
import ./book { Book, Home, max_altitude }
import ./refusal { refusal }
import ./sheet
import ./spelling { Spellings }

pub fn record_families(edit book: Book, file: [u8]) -> Text {
  var families = Spellings(book.families.keys())
  var valleys = Spellings(book.families.map((_, home) => home.valley))
  var seen = Set<Text>()
  sheet.each_row(file, ["family", "valley", "altitude"], [], row => {
    family = families.adopt(row.name("family"))
    if not seen.add(family) { fail refusal("{family} is listed twice") }
    valley = valleys.adopt(row.name("valley"))
    book.set_home(family, Home { valley, altitude: row.number("altitude", max_altitude) })
  })

  // A misspelled valley would make a variety look safer than it is, so show them all.
  var lines: List<Text> = [
    "Recorded {seen.size.with_noun("family", "families")}. The book now has:",
  ]
  for valley, homes in book.families.values().group_by(home => home.valley) {
    lines.push("  {valley}: {homes.size.with_noun("family", "families")}")
  }

  lines.join("\n")
}
