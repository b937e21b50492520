// The commands that join two local names, and take them apart again.
import ./book { Book, Join }
import ./recording { known_name, member }
import ./refusal { refusal }
import ./spelling { Spellings }
import ./variety { variety_named }

pub fn join(edit book: Book, first_typed: Str, second_typed: Str, growers: [Text]) -> Text {
  first = known_name(book, first_typed)
  second = known_name(book, second_typed)
  if first == second { fail refusal("those are the same name") }
  families = Spellings(book.families.keys())
  confirmed_by = growers.map(typed => member(families, typed))
  if not book.join(Join { first, second, confirmed_by }) {
    fail refusal("it takes two families to confirm that: a grower of {first}, and one of {second}")
  }

  "Now one variety: {variety_named(book, first).title()}"
}

pub fn split(edit book: Book, first_typed: Str, second_typed: Str) -> Text {
  first = known_name(book, first_typed)
  second = known_name(book, second_typed)
  if not book.joins.any(join => join.is_between(first, second)) {
    fail refusal("{first} and {second} weren't joined to each other")
  }

  book.split(first, second)
  variety = variety_named(book, first)
  if variety.names.has(second) {
    "That join is undone, but others still make one variety: {variety.title()}"
  } else {
    "{first} and {second} are two varieties again."
  }
}
