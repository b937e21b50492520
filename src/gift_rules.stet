// The three rules that a sheet of gifts has to keep. Each one's spec comes just before its check.
import ./book { Book, Gift, Year }
import ./refusal { refusal }
import ./variety { are_name_groups, linked }

// Rule 1: a gift comes from a recorded harvest.

// Any gift that's new or changed is from a harvest that some family reported.
pub spec fn gifts_have_harvests(was: Book, now: Book) -> Bool {
  every name: Text, when: Year, giver: Text, receiver: Text {
    after = now.gift_of(name, when, giver, receiver)
    after is none or after == was.gift_of(name, when, giver, receiver) or was.has_harvest(when)
  }
}

// `gift_count` leaves out the rows of 0, so that a misfiled gift can be taken back.
pub fn check_year(year: Year, has_harvest: Bool, gift_count: Int) {
  if gift_count > 0 and not has_harvest {
    fail refusal("no {year} harvest is recorded. Give the year that the tubers were harvested")
  }
}

// Rule 2: a gift has one name.

// A new gift has no twin, with the same year and families, under a name that's joined to its own.
pub spec fn gifts_have_one_name(was: Book, now: Book) -> Bool {
  every name: Text, other: Text, when: Year, giver: Text, receiver: Text {
    is_new = was.gift_of(name, when, giver, receiver) is none
      and now.gift_of(name, when, giver, receiver) is not none
    if is_new and other != name and linked(was.joins, name, other) {
      now.gift_of(other, when, giver, receiver) is none
    }
  }
}

// Refuses a gift that's recorded under another of the variety's names, and not under this one.
pub fn check_one_name(
  book: Book,
  groups: [List<Text>],
  name: Text,
  year: Year,
  giver: Text,
  receiver: Text,
) {
  require book.names.has(name)
  proved require are_name_groups(groups, book)
  claim if succeeds and book.gift_of(name, year, giver, receiver) is none {
    every other: Text {
      if linked(book.joins, name, other) or linked(book.joins, other, name) {
        book.gift_of(other, year, giver, receiver) is none
      }
    }
  }

  if book.gift(name, year, giver, receiver) is not none { return }
  names = groups.first_where(group => group.has(name)) else panic("every name is in a variety")
  other = names.first_where(each => book.gift(each, year, giver, receiver) is not none) else return
  fail refusal("{giver}'s gift of {name} to {receiver} is recorded under {other}, so use that name")
}

// Rule 3: a family can't give more than it had. `names` is all the names of one variety.

spec fn given_in(gifts: [Gift], year: Year, family: Text) -> Int {
  gifts.sum(gift => if gift.year == year and gift.giver == family { gift.tubers } else { 0 })
}

spec fn given_by(book: Book, names: [Text], year: Year, family: Text) -> Int {
  given_in(names.flat_map(name => book.gifts_of(name)), year, family)
}

// The family gave no more from that harvest than it counted and was given, if it has a row at all.
spec fn is_covered(book: Book, names: [Text], year: Year, family: Text) -> Bool {
  rows = names.flat_map(
    name => book.harvests_of(name).filter(row => row.year == year and row.family == family)
  )
  received = names.flat_map(
    name => book.gifts_of(name).filter(gift => gift.year == year and gift.receiver == family)
  )
  rows.is_empty()
    or given_by(book, names, year, family)
      <= rows.sum(row => row.tubers) + received.sum(gift => gift.tubers)
}

// Each family's gifts are covered, or else come to no more than they did.
pub spec fn makes_no_tubers(was: Book, now: Book, names: [Text], year: Year) -> Bool {
  every family: Text {
    is_covered(now, names, year, family)
      or given_by(now, names, year, family) <= given_by(was, names, year, family)
  }
}

// Returns how many tubers each family has given from that harvest.
pub fn total_gifts(book: Book, names: [Text], year: Year) -> Map<Text, Int> {
  require names.all(name => book.names.has(name))
  claim every family: Text {
    (result.get(family) else 0) == given_by(book, names, year, family)
  }

  gifts = names.flat_map(name => book.names[name].gifts)
  prove gifts == names.flat_map(name => book.gifts_of(name))
  var given = Map<Text, Int>()
  for at, gift in gifts {
    invariant every family: Text {
      (given.get(family) else 0) == given_in(gifts[..at], year, family)
    }

    if gift.year == year { given.get_or_insert(gift.giver, 0) += gift.tubers }
  }

  given
}

// Refuses a family's gifts if they come to more than they did in `earlier`, and more than it had.
pub fn check_means(book: Book, names: [Text], year: Year, earlier: Map<Text, Int>) {
  require names.all(name => book.names.has(name))
  claim if succeeds {
    every family: Text {
      is_covered(book, names, year, family)
        or given_by(book, names, year, family) <= max(earlier.get(family) else 0, 0)
    }
  }

  for family, given in total_gifts(book, names, year) {
    if given <= (earlier.get(family) else 0) { continue }
    if most_to_give(book, names, year, family) is some(limit) and given > limit {
      gifts = "{family}'s gifts of {names.join(" = ")} come to {given}"
      most = "the most that it can give from the {year} harvest is {limit}"
      fail refusal("{gifts}, but {most}: what it counted, and was given")
    }
  }
}

// Returns none if the family has no row that year, since nobody knows how many it had.
fn most_to_give(book: Book, names: [Text], year: Year, family: Text) -> Int? {
  require names.all(name => book.names.has(name))
  claim is_covered(book, names, year, family)
    == if result is some(limit) { given_by(book, names, year, family) <= limit } else { true }

  rows = names.flat_map(
    name => book.names[name].harvests.filter(row => row.year == year and row.family == family)
  )
  if rows.is_empty() { return none }
  received = names.flat_map(
    name => book.names[name].gifts.filter(gift => gift.year == year and gift.receiver == family)
  )
  rows.sum(row => Int(row.tubers)) + received.sum(gift => Int(gift.tubers))
}
