// A family can't give more of a variety than it had. `names` is all the names of one variety.
import ./book { Book, Year }

spec fn given_by(book: Book, names: [Text], year: Year, family: Text) -> Int {
  names
    .flat_map(name => book.gifts_of(name))
    .sum(gift => if gift.year == year and gift.giver == family { gift.tubers } else { 0 })
}

// The family gave no more from that harvest than it counted and was given, if it has a row at all.
spec fn is_covered(book: Book, names: [Text], year: Year, family: Text) -> Bool {
  rows = names
    .flat_map(name => book.harvests_of(name))
    .filter(row => row.year == year and row.family == family)
  received = names
    .flat_map(name => book.gifts_of(name))
    .sum(gift => if gift.year == year and gift.receiver == family { gift.tubers } else { 0 })
  rows.is_empty() or given_by(book, names, year, family) <= rows.sum(row => row.tubers) + received
}

// Each family's gifts are covered, or else come to no more than they did.
pub spec fn makes_no_tubers(was: Book, now: Book, names: [Text], year: Year) -> Bool {
  every family: Text {
    is_covered(now, names, year, family)
      or given_by(now, names, year, family) <= given_by(was, names, year, family)
  }
}
