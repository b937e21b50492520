// Copies a sheet of gifts into the book.
import ./book { Book, Year, max_tubers, same_harvests, same_privacy, same_replies }
import ./lookup { find_member, find_name }
import ./means { check_means, makes_no_tubers, total_gifts }
import ./refusal { refusal }
import ./sheet
import ./spelling { Spellings }
import ./variety { are_name_groups, linked, name_groups }

// Other years are as they were. In this one, only a correction changes a gift or takes it back.
spec fn gifts_last(was: Book, now: Book, year: Year, is_correction: Bool) -> Bool {
  every name: Text, when: Year, giver: Text, receiver: Text {
    before = was.gift_of(name, when, giver, receiver)
    after = now.gift_of(name, when, giver, receiver)
    after == before or (when == year and (before is none or is_correction))
  }
}

// Any gift that's new or changed is from a harvest that some family reported.
spec fn gifts_have_harvests(was: Book, now: Book) -> Bool {
  every name: Text, when: Year, giver: Text, receiver: Text {
    after = now.gift_of(name, when, giver, receiver)
    after is none or after == was.gift_of(name, when, giver, receiver) or was.has_harvest(when)
  }
}

// A gift that's new has no twin, with the same year and families, under a name that's joined to
// its.
spec fn gifts_have_one_name(was: Book, now: Book) -> Bool {
  every name: Text, other: Text, when: Year, giver: Text, receiver: Text {
    is_new = was.gift_of(name, when, giver, receiver) is none
      and now.gift_of(name, when, giver, receiver) is not none
    if is_new and other != name and linked(was.joins, name, other) {
      now.gift_of(other, when, giver, receiver) is none
    }
  }
}

// The gifts are facts, so one may be more than was offered. A row of 0 says that it didn't happen,
// and is allowed in any year, so that a misfiled gift can be taken back.
pub fn record_gifts(edit book: Book, year: Year, file: [u8], is_correction: Bool) -> Text {
  claim same_replies(old book, book)
  claim gifts_last(old book, book, year, is_correction)
  claim gifts_have_harvests(old book, book)
  claim gifts_have_one_name(old book, book)
  claim if succeeds {
    every names in name_groups(old book) { makes_no_tubers(old book, book, names, year) }
  }

  claim same_privacy(old book, book) and same_harvests(old book, book)
  claim book.joins == old book.joins and book.families == old book.families

  has_harvest = book.has_harvest(year)
  families = Spellings(book.families.keys())
  names = Spellings(book.names.keys())
  groups = name_groups(book)
  earlier = groups.map(group => total_gifts(book, group, year))
  var seen = Set<(Text, Text, Text)>(), recorded = 0, is_misfiled = false
  sheet.each_row(file, ["from", "to", "variety", "tubers"], [], row => {
    invariant gifts_last(old book, book, year, is_correction)
    invariant gifts_have_harvests(old book, book)
    invariant gifts_have_one_name(old book, book)

    // That's a mistake in the year and not in this row, so it's refused below.
    if not has_harvest and row.number("tubers", max_tubers) > 0 {
      is_misfiled = true
      return
    }

    giver = find_member(families, row.name("from"))
    receiver = find_member(families, row.name("to"))
    name = find_name(names, row.name("variety"))
    tubers = row.number("tubers", max_tubers)
    if giver == receiver { fail refusal("{giver} can't give to itself") }
    gift = "{giver}'s gift of {name} to {receiver}"
    if not seen.add((giver, receiver, name)) { fail refusal("{gift} is listed twice") }
    was = book.gift(name, year, giver, receiver)?.tubers
    if was is none and name_of_gift(book, groups, name, year, giver, receiver) is some(other) {
      fail refusal("{gift} is recorded under {other}, so use that name")
    }

    if not is_correction and was is some(before) and before != tubers {
      fail refusal("{gift} is already recorded as {before}. To change it, add --correct")
    }

    book.set_gift(name, year, giver, receiver, tubers)
    if tubers > 0 { recorded += 1 }
  })

  if is_misfiled {
    fail refusal("no {year} harvest is recorded. Give the year that the tubers were harvested")
  }

  // A family may pass on what a later row gives it, so this waits for the whole sheet.
  for at, group in groups { check_means(book, group, year, earlier[at]) }

  summary = "Recorded {recorded.with_noun("gift", "gifts")} from the {year} harvest."
  if recorded > 0 and book.season() is some(season) and year < season {
    "{summary}\nThe latest harvest is {season}, so these don't count against its offers."
  } else {
    summary
  }
}

// Returns the name that this gift is recorded under, among all the names of its variety.
fn name_of_gift(
  book: Book,
  groups: [List<Text>],
  name: Text,
  year: Year,
  giver: Text,
  receiver: Text,
) -> Text? {
  require book.names.has(name)
  proved require are_name_groups(groups, book)
  claim if result is none {
    every other: Text {
      if linked(book.joins, name, other) or linked(book.joins, other, name) {
        book.gift_of(other, year, giver, receiver) is none
      }
    }
  }

  names = groups.first_where(group => group.has(name)) else panic("every name is in a variety")
  copy names.first_where(each => book.gift(each, year, giver, receiver) is not none)
}
