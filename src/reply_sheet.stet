// Copies a sheet of replies about the next fair into the book.
import ./book { Book, Reply, Room, Year, changes_only }
import ./lookup { find_member }
import ./refusal { refusal }
import ./sheet
import ./spelling { Spellings }

// Other years are as they were. In this one no reply is lost, and only a correction changes one.
spec fn replies_last(was: Book, now: Book, year: Int, is_correction: Bool) -> Bool {
  every family: Text, when: Year {
    before = was.reply(family, when)
    after = now.reply(family, when)
    after == before or (when == year and after is not none and (before is none or is_correction))
  }
}

// `year` needn't be a Year, since every number but the latest harvest's gets the same refusal.
pub fn record_replies(edit book: Book, year: Int, file: [u8], is_correction: Bool) -> Text {
  claim changes_only(old book, book, [:replies])
  claim if succeeds { (old book).season() is some(latest) and latest == year }
  claim replies_last(old book, book, year, is_correction)

  season = book.season()
    else fail refusal("replies are for the latest harvest, and no harvest is recorded yet")
  if year != season {
    fail refusal("replies are for the latest harvest, which is {season}")
  }

  families = Spellings(book.families.keys())
  var seen = Set<Text>()
  sheet.each_row(file, ["family", "coming", "room"], [], row => {
    invariant replies_last(old book, book, year, is_correction)

    family = find_member(families, row.name("family"))
    if not seen.add(family) { fail refusal("{family} is listed twice") }
    reply = Reply { is_coming: read_coming(row.text("coming")), room: read_room(row.text("room")) }
    if not is_correction and book.reply(family, season) is some(was) and was != reply {
      fail refusal("{family}'s reply is already recorded for {year}. To change it, add --correct")
    }

    book.set_reply(family, season, reply)
  })

  count = seen.size.with_noun("reply", "replies")
  summary = "Recorded {count} for the fair after the {season} harvest."
  silent = book.reporters(season).keys().filter(family => book.reply(family, season) is none)
  if silent.is_empty() { summary } else { "{summary}\nNo reply yet: {silent.sorted().join(", ")}" }
}

fn read_coming(cell: Str) -> Bool {
  match cell.lower_ascii() {
    "yes" => true
    "no" => false
    else => fail refusal("coming must be yes or no, not \"{cell}\"")
  }
}

fn read_room(cell: Str) -> Room? {
  if cell.is_empty() { return none }
  if cell.to_int() is some(room) and room >= 0 { return room }
  fail refusal("room must be blank or a whole number from 0, not \"{cell}\"")
}
