// Copies a sheet of gifts into the book.
import ./book { Book, Tubers, Year, changes_only, max_tubers }
import ./gift_rules {
  check_means, check_one_name, check_year, gifts_have_harvests, gifts_have_one_name,
  makes_no_tubers, total_gifts,
}
import ./lookup { find_member, find_name }
import ./refusal { refusal }
import ./sheet { Row }
import ./spelling { Spellings }
import ./variety { name_groups }

// Other years are as they were. In this one, only a correction changes a gift or takes it back.
spec fn gifts_last(was: Book, now: Book, year: Year, is_correction: Bool) -> Bool {
  every name: Text, when: Year, giver: Text, receiver: Text {
    before = was.gift_of(name, when, giver, receiver)
    after = now.gift_of(name, when, giver, receiver)
    after == before or (when == year and (before is none or is_correction))
  }
}

// The gifts are facts, so one may be more than was offered. A row of 0 says that it didn't happen,
// and is allowed in any year, so that a misfiled gift can be taken back.
pub fn record_gifts(edit book: Book, year: Year, file: [u8], is_correction: Bool) -> Text {
  claim changes_only(old book, book, [:gifts])
  claim gifts_last(old book, book, year, is_correction)
  claim gifts_have_harvests(old book, book)
  claim gifts_have_one_name(old book, book)
  claim if succeeds {
    every names in name_groups(old book) { makes_no_tubers(old book, book, names, year) }
  }

  has_harvest = book.has_harvest(year)
  families = Spellings(book.families.keys())
  names = Spellings(book.names.keys())
  groups = name_groups(book)
  earlier = groups.map(group => total_gifts(book, group, year))
  var seen = Set<(Text, Text, Text)>(), gift_count = 0
  sheet.each_row(file, ["from", "to", "variety", "tubers"], [], row => {
    invariant gifts_last(old book, book, year, is_correction)
    invariant gifts_have_harvests(old book, book)
    invariant gifts_have_one_name(old book, book)

    // A gift in a year with no harvest is only counted, since the mistake isn't in its row.
    if has_harvest or read_tubers(row) == 0 {
      gift = read_gift(row, families, names)
      GiftRow { giver, receiver, name, tubers } = gift
      if not seen.add((giver, receiver, name)) { fail refusal("{gift.label()} is listed twice") }
      check_one_name(book, groups, name, year, giver, receiver)
      if not is_correction { check_unchanged(book, year, gift) }
      book.set_gift(name, year, giver, receiver, tubers)
    }

    if read_tubers(row) > 0 { gift_count += 1 }
  })

  check_year(year, has_harvest, gift_count)

  // A family may pass on what a later row gives it, so this waits for the whole sheet.
  for at, group in groups {
    invariant every done in 0..at { makes_no_tubers(old book, book, groups[done], year) }

    check_means(book, group, year, earlier[at])
  }

  summary = "Recorded {gift_count.with_noun("gift", "gifts")} from the {year} harvest."
  if gift_count > 0 and book.season() is some(season) and year < season {
    "{summary}\nThe latest harvest is {season}, so these don't count against its offers."
  } else {
    summary
  }
}

data GiftRow { giver: Text, receiver: Text, name: Text, tubers: Tubers }

fn GiftRow.label(self) -> Text { "{@giver}'s gift of {@name} to {@receiver}" }

fn read_gift(row: Row, families: Spellings, names: Spellings) -> GiftRow {
  giver = find_member(families, row.name("from"))
  receiver = find_member(families, row.name("to"))
  name = find_name(names, row.name("variety"))
  tubers = read_tubers(row)
  if giver == receiver { fail refusal("{giver} can't give to itself") }
  GiftRow { giver, receiver, name, tubers }
}

fn read_tubers(row: Row) -> Tubers { row.number("tubers", max_tubers) }

fn check_unchanged(book: Book, year: Year, gift: GiftRow) {
  was = book.gift(gift.name, year, gift.giver, gift.receiver)?.tubers else return
  if was != gift.tubers {
    fail refusal("{gift.label()} is already recorded as {was}. To change it, add --correct")
  }
}
