// Copies a harvest sheet into the book, and points out what the secretary should look over.
import ./book { Book, Harvest, Home, Outcome, Year, changes_only, max_altitude, max_tubers }
import ./lookup { find_member }
import ./refusal { refusal }
import ./sheet { Row }
import ./spelling { Spellings }
import ./variety { name_groups, varieties }

spec fn privacy_lasts(was: Book, now: Book) -> Bool {
  every family: Text, name: Text {
    if was.keeps_private(family, name) { now.keeps_private(family, name) }
  }
}

// Other years are as they were. In this one no row is lost, and only a correction changes one.
spec fn harvests_last(was: Book, now: Book, year: Year, is_correction: Bool) -> Bool {
  every name: Text, when: Year, family: Text {
    before = was.row_of(name, when, family)
    after = now.row_of(name, when, family)
    after == before or (when == year and after is not none and (before is none or is_correction))
  }
}

// A row may only replace a different one if `is_correction`, since a sheet that's given the wrong
// year would otherwise erase that year's records.
pub fn record_harvest(edit book: Book, year: Year, file: [u8], is_correction: Bool) -> Text {
  claim changes_only(old book, book, [:harvests, :privacy])
  claim privacy_lasts(old book, book)
  claim harvests_last(old book, book, year, is_correction)

  families = Spellings(book.families.keys())
  known_names = book.names.keys()
  var names = Spellings(known_names), seen = Set<(Text, Text)>()
  var private_to = Map<Text, List<Text>>()
  required = ["family", "variety", "tubers", "offered", "fared"]
  sheet.each_row(file, required, ["altitude", "tip"], row => {
    invariant harvests_last(old book, book, year, is_correction)

    family = find_member(families, row.name("family"))
    name = names.adopt(row.name("variety"))
    if not seen.add((family, name)) { fail refusal("{family}'s {name} is listed twice") }

    recorded = book.harvest(name, year, family)
    harvest = read_harvest(row, year, family, book.families[family], recorded)
    if not is_correction and recorded is some(was) and was != harvest {
      fail refusal("{family}'s {name} is already recorded for {year}. To change it, add --correct")
    }

    book.set_harvest(name, harvest)
    if says_private(row) { private_to.get_or_insert(name, []).push(family) }
  })

  add_privacy_wishes(edit book, private_to)
  summary: List<Text> = ["Recorded {seen.size.with_noun("row", "rows")} for {year}."]
  (summary + new_name_notes(book, known_names) + private_offer_notes(book)).join("\n")
}

// A sheet that says nothing of the altitude or of tips leaves them as they were recorded.
fn read_harvest(row: Row, year: Year, family: Str, home: Home, recorded: read Harvest?) -> Harvest {
  tubers = row.number("tubers", max_tubers)
  offered = if says_private(row) { 0 } else { row.optional_number("offered", max_tubers) else 0 }
  if offered > tubers {
    fail refusal("{family} offers {offered} tubers, but has only {tubers}")
  }

  tip: Str = if row.has_column("tip") { row.text("tip") } else { recorded?.tip else "" }
  Harvest {
    year,
    family,
    tubers,
    offered,
    altitude: row.optional_number("altitude", max_altitude)
      else recorded?.altitude
      else home.altitude,
    fared: read_outcome(row.text("fared")),
    tip: if tip.is_empty() { none } else { tip },
  }
}

fn read_outcome(cell: Str) -> Outcome? {
  if cell.is_empty() { return none }
  if Outcome.from_name(cell.lower_ascii()) is some(outcome) { return outcome }
  choices = Outcome.all.map(outcome => outcome.name).join(", ")
  fail refusal("fared must be blank or one of {choices}, not \"{cell}\"")
}

fn says_private(row: Row) -> Bool { row.text("offered").equals_no_case_ascii("private") }

// Takes the families that wrote `private` beside each name. As with `papa private`, that covers all
// of the variety's names, so that a later split doesn't free an offer under another of them.
fn add_privacy_wishes(edit book: Book, private_to: Map<Text, List<Text>>) {
  claim changes_only(old book, book, [:privacy])
  claim privacy_lasts(old book, book)

  for names in name_groups(book) {
    for family in names.flat_map(name => copy private_to.get(name) else []) {
      for name in names { book.set_private(name, family, true) }
    }
  }
}

// A misspelled name would count as a variety of its own, so the secretary gets to look them over.
fn new_name_notes(book: Book, known_names: [Text]) -> List<Text> {
  known = Set.of(known_names)
  added = book.names.keys().filter(name => not known.has(name))
  if added.is_empty() { [] } else { ["New names (check the spelling): {added.join(", ")}"] }
}

// An offer doesn't end privacy, since it may be a slip, or be made under another of the names.
// Only the latest harvest's offers count, but any year's sheet can make one of them private.
fn private_offer_notes(book: Book) -> List<Text> {
  season = book.season() else return []
  varieties(book).flat_map(variety => {
    records = variety.records
    records.harvests
      .filter(
        each => each.year == season and each.offered > 0 and records.private_to.has(each.family)
      )
      .map(
        each => "{each.family} keeps {variety.title()} private, so its offer waits for `papa share`."
      )
  })
}
