// Copies the secretary's sheets into the book. Each function returns what to tell the secretary.
// One that fails may have changed the book in part, so that book mustn't be saved.
import ./book {
  Book, Harvest, Home, Outcome, Reply, Room, Year, max_altitude, max_tubers, same_gifts,
  same_harvests, same_privacy, same_replies,
}
import ./lookup { find_member, find_name }
import ./means { check_means, makes_no_tubers, total_gifts }
import ./refusal { refusal }
import ./sheet { Row }
import ./spelling { Spellings }
import ./variety { are_name_groups, linked, name_groups, varieties }

// A family may only move if `is_correction`, since a second family with the same name would
// otherwise take the first one's varieties to its own valley.
pub fn record_families(edit book: Book, file: [u8], is_correction: Bool) -> Text {
  claim same_replies(old book, book)
  claim same_privacy(old book, book)
    and same_harvests(old book, book)
    and same_gifts(old book, book)
  claim book.joins == old book.joins
  claim every family, home in old book.families {
    book.families.has(family) and (is_correction or book.families[family] == home)
  }

  var families = Spellings(book.families.keys())
  var valleys = Spellings(book.families.map((_, home) => home.valley))
  var seen = Set<Text>()
  sheet.each_row(file, ["family", "valley", "altitude"], [], row => {
    family = families.adopt(row.name("family"))
    if not seen.add(family) { fail refusal("{family} is listed twice") }
    valley = valleys.adopt(row.name("valley"))
    altitude = row.number("altitude", max_altitude)
    if is_correction or not book.families.has(family) {
      book.set_home(family, Home { valley, altitude })
    } else {
      check_unmoved(family, book.families[family], Home { valley, altitude })
    }
  })

  // A misspelled valley would make a variety look safer than it is, so show them all.
  var lines: List<Text> = [
    "Recorded {seen.size.with_noun("family", "families")}. The book now has:",
  ]
  for valley, homes in book.families.values().group_by(home => home.valley) {
    lines.push("  {valley}: {homes.size.with_noun("family", "families")}")
  }

  lines.join("\n")
}

// An older book may have two spellings of one valley, and either matches the other.
fn check_unmoved(family: Str, recorded: Home, typed: Home) {
  if typed.altitude != recorded.altitude or not spelling.is_same(typed.valley, recorded.valley) {
    home = "{recorded.valley}, at {recorded.altitude} m"
    fail refusal("{family} is already recorded in {home}. To change that, add --correct")
  }
}

spec fn privacy_lasts(was: Book, now: Book) -> Bool {
  every family: Text, name: Text {
    if was.keeps_private(family, name) { now.keeps_private(family, name) }
  }
}

// Other years are as they were. In this one no row is lost, and only a correction changes one.
spec fn harvests_last(was: Book, now: Book, year: Year, is_correction: Bool) -> Bool {
  every name: Text, when: Year, family: Text {
    before = was.row_of(name, when, family)
    after = now.row_of(name, when, family)
    after == before or (when == year and after is not none and (before is none or is_correction))
  }
}

// A row may only replace a different one if `is_correction`, since a sheet that's given the wrong
// year would otherwise erase that year's records.
pub fn record_harvest(edit book: Book, year: Year, file: [u8], is_correction: Bool) -> Text {
  claim same_replies(old book, book)
  claim privacy_lasts(old book, book)
  claim harvests_last(old book, book, year, is_correction)
  claim same_gifts(old book, book)
  claim book.joins == old book.joins and book.families == old book.families

  families = Spellings(book.families.keys())
  known_names = book.names.keys()
  var names = Spellings(known_names), seen = Set<(Text, Text)>()
  var private_to = Map<Text, List<Text>>()
  required = ["family", "variety", "tubers", "offered", "fared"]
  sheet.each_row(file, required, ["altitude", "tip"], row => {
    invariant harvests_last(old book, book, year, is_correction)

    family = find_member(families, row.name("family"))
    name = names.adopt(row.name("variety"))
    if not seen.add((family, name)) { fail refusal("{family}'s {name} is listed twice") }

    recorded = book.harvest(name, year, family)
    harvest = read_harvest(row, year, family, book.families[family], recorded)
    if not is_correction and recorded is some(was) and was != harvest {
      fail refusal("{family}'s {name} is already recorded for {year}. To change it, add --correct")
    }

    book.set_harvest(name, harvest)
    if says_private(row) { private_to.get_or_insert(name, []).push(family) }
  })

  keep_private(edit book, private_to)
  summary: List<Text> = ["Recorded {seen.size.with_noun("row", "rows")} for {year}."]
  (summary + new_name_notes(book, known_names) + private_offer_notes(book)).join("\n")
}

fn says_private(row: Row) -> Bool { row.text("offered").equals_no_case_ascii("private") }

// Takes the families that wrote `private` beside each name. As with `papa private`, that covers all
// of the variety's names, so that a later split doesn't free an offer under another of them.
fn keep_private(edit book: Book, private_to: Map<Text, List<Text>>) {
  claim same_replies(old book, book)
  claim privacy_lasts(old book, book)
  claim same_harvests(old book, book) and same_gifts(old book, book)
  claim book.joins == old book.joins and book.families == old book.families

  for names in name_groups(book) {
    for family in names.flat_map(name => copy private_to.get(name) else []) {
      for name in names { book.set_private(name, family, true) }
    }
  }
}

// A sheet that says nothing of the altitude or of tips leaves them as they were recorded.
fn read_harvest(row: Row, year: Year, family: Str, home: Home, recorded: read Harvest?) -> Harvest {
  tubers = row.number("tubers", max_tubers)
  offered = if says_private(row) { 0 } else { row.optional_number("offered", max_tubers) else 0 }
  if offered > tubers {
    fail refusal("{family} offers {offered} tubers, but has only {tubers}")
  }

  tip: Str = if row.has_column("tip") { row.text("tip") } else { recorded?.tip else "" }
  Harvest {
    year,
    family,
    tubers,
    offered,
    altitude: row.optional_number("altitude", max_altitude)
      else recorded?.altitude
      else home.altitude,
    fared: read_outcome(row.text("fared")),
    tip: if tip.is_empty() { none } else { tip },
  }
}

fn read_outcome(cell: Str) -> Outcome? {
  if cell.is_empty() { return none }
  if Outcome.from_name(cell.lower_ascii()) is some(outcome) { return outcome }
  choices = Outcome.all.map(outcome => outcome.name).join(", ")
  fail refusal("fared must be blank or one of {choices}, not \"{cell}\"")
}

// Other years are as they were. In this one, only a correction changes a gift or takes it back.
spec fn gifts_last(was: Book, now: Book, year: Year, is_correction: Bool) -> Bool {
  every name: Text, when: Year, giver: Text, receiver: Text {
    before = was.gift_of(name, when, giver, receiver)
    after = now.gift_of(name, when, giver, receiver)
    after == before or (when == year and (before is none or is_correction))
  }
}

// Any gift that's new or changed is from a harvest that some family reported.
spec fn gifts_have_harvests(was: Book, now: Book) -> Bool {
  every name: Text, when: Year, giver: Text, receiver: Text {
    after = now.gift_of(name, when, giver, receiver)
    after is none or after == was.gift_of(name, when, giver, receiver) or was.has_harvest(when)
  }
}

// A gift that's new has no twin, with the same year and families, under a name that's joined to
// its.
spec fn gifts_have_one_name(was: Book, now: Book) -> Bool {
  every name: Text, other: Text, when: Year, giver: Text, receiver: Text {
    is_new = was.gift_of(name, when, giver, receiver) is none
      and now.gift_of(name, when, giver, receiver) is not none
    if is_new and other != name and linked(was.joins, name, other) {
      now.gift_of(other, when, giver, receiver) is none
    }
  }
}

// The gifts are facts, so one may be more than was offered. A row of 0 says that it didn't happen,
// and is allowed in any year, so that a misfiled gift can be taken back.
pub fn record_gifts(edit book: Book, year: Year, file: [u8], is_correction: Bool) -> Text {
  claim same_replies(old book, book)
  claim gifts_last(old book, book, year, is_correction)
  claim gifts_have_harvests(old book, book)
  claim gifts_have_one_name(old book, book)
  claim if succeeds {
    every names in name_groups(old book) { makes_no_tubers(old book, book, names, year) }
  }

  claim same_privacy(old book, book) and same_harvests(old book, book)
  claim book.joins == old book.joins and book.families == old book.families

  has_harvest = book.has_harvest(year)
  families = Spellings(book.families.keys())
  names = Spellings(book.names.keys())
  groups = name_groups(book)
  earlier = groups.map(group => total_gifts(book, group, year))
  var seen = Set<(Text, Text, Text)>(), recorded = 0, is_misfiled = false
  sheet.each_row(file, ["from", "to", "variety", "tubers"], [], row => {
    invariant gifts_last(old book, book, year, is_correction)
    invariant gifts_have_harvests(old book, book)
    invariant gifts_have_one_name(old book, book)

    // That's a mistake in the year and not in this row, so it's refused below.
    if not has_harvest and row.number("tubers", max_tubers) > 0 {
      is_misfiled = true
      return
    }

    giver = find_member(families, row.name("from"))
    receiver = find_member(families, row.name("to"))
    name = find_name(names, row.name("variety"))
    tubers = row.number("tubers", max_tubers)
    if giver == receiver { fail refusal("{giver} can't give to itself") }
    gift = "{giver}'s gift of {name} to {receiver}"
    if not seen.add((giver, receiver, name)) { fail refusal("{gift} is listed twice") }
    was = book.gift(name, year, giver, receiver)?.tubers
    if was is none and name_of_gift(book, groups, name, year, giver, receiver) is some(other) {
      fail refusal("{gift} is recorded under {other}, so use that name")
    }

    if not is_correction and was is some(before) and before != tubers {
      fail refusal("{gift} is already recorded as {before}. To change it, add --correct")
    }

    book.set_gift(name, year, giver, receiver, tubers)
    if tubers > 0 { recorded += 1 }
  })

  if is_misfiled {
    fail refusal("no {year} harvest is recorded. Give the year that the tubers were harvested")
  }

  // A family may pass on what a later row gives it, so this waits for the whole sheet.
  for at, group in groups { check_means(book, group, year, earlier[at]) }

  summary = "Recorded {recorded.with_noun("gift", "gifts")} from the {year} harvest."
  if recorded > 0 and book.season() is some(season) and year < season {
    "{summary}\nThe latest harvest is {season}, so these don't count against its offers."
  } else {
    summary
  }
}

// Returns the name that this gift is recorded under, among all the names of its variety.
fn name_of_gift(
  book: Book,
  groups: [List<Text>],
  name: Text,
  year: Year,
  giver: Text,
  receiver: Text,
) -> Text? {
  require book.names.has(name)
  proved require are_name_groups(groups, book)
  claim if result is none {
    every other: Text {
      if linked(book.joins, name, other) or linked(book.joins, other, name) {
        book.gift_of(other, year, giver, receiver) is none
      }
    }
  }

  names = groups.first_where(group => group.has(name)) else panic("every name is in a variety")
  copy names.first_where(each => book.gift(each, year, giver, receiver) is not none)
}

// Other years are as they were. In this one no reply is lost, and only a correction changes one.
spec fn replies_last(was: Book, now: Book, year: Int, is_correction: Bool) -> Bool {
  every family: Text, when: Year {
    before = was.reply(family, when)
    after = now.reply(family, when)
    after == before or (when == year and after is not none and (before is none or is_correction))
  }
}

// `year` needn't be a Year, since every number but the latest harvest's gets the same refusal.
pub fn record_replies(edit book: Book, year: Int, file: [u8], is_correction: Bool) -> Text {
  claim if succeeds { (old book).season() is some(latest) and latest == year }
  claim replies_last(old book, book, year, is_correction)
  claim same_privacy(old book, book)
    and same_harvests(old book, book)
    and same_gifts(old book, book)
  claim book.joins == old book.joins and book.families == old book.families

  season = book.season()
    else fail refusal("replies are for the latest harvest, and no harvest is recorded yet")
  if year != season {
    fail refusal("replies are for the latest harvest, which is {season}")
  }

  families = Spellings(book.families.keys())
  var seen = Set<Text>()
  sheet.each_row(file, ["family", "coming", "room"], [], row => {
    invariant replies_last(old book, book, year, is_correction)

    family = find_member(families, row.name("family"))
    if not seen.add(family) { fail refusal("{family} is listed twice") }
    reply = Reply { is_coming: read_coming(row.text("coming")), room: read_room(row.text("room")) }
    if not is_correction and book.reply(family, season) is some(was) and was != reply {
      fail refusal("{family}'s reply is already recorded for {year}. To change it, add --correct")
    }

    book.set_reply(family, season, reply)
  })

  count = seen.size.with_noun("reply", "replies")
  summary = "Recorded {count} for the fair after the {season} harvest."
  silent = book.reporters(season).keys().filter(family => book.reply(family, season) is none)
  if silent.is_empty() { summary } else { "{summary}\nNo reply yet: {silent.sorted().join(", ")}" }
}

fn read_coming(cell: Str) -> Bool {
  match cell.lower_ascii() {
    "yes" => true
    "no" => false
    else => fail refusal("coming must be yes or no, not \"{cell}\"")
  }
}

fn read_room(cell: Str) -> Room? {
  if cell.is_empty() { return none }
  if cell.to_int() is some(room) and room >= 0 { return room }
  fail refusal("room must be blank or a whole number from 0, not \"{cell}\"")
}

// A misspelled name would count as a variety of its own, so the secretary gets to look them over.
fn new_name_notes(book: Book, known_names: [Text]) -> List<Text> {
  known = Set.of(known_names)
  added = book.names.keys().filter(name => not known.has(name))
  if added.is_empty() { [] } else { ["New names (check the spelling): {added.join(", ")}"] }
}

// An offer doesn't end privacy, since it may be a slip, or be made under another of the names.
// Only the latest harvest's offers count, but any year's sheet can make one of them private.
fn private_offer_notes(book: Book) -> List<Text> {
  season = book.season() else return []
  varieties(book).flat_map(variety => {
    records = variety.records
    records.harvests
      .filter(
        each => each.year == season and each.offered > 0 and records.private_to.has(each.family)
      )
      .map(
        each => "{each.family} keeps {variety.title()} private, so its offer waits for `papa share`."
      )
  })
}
