// The commands that join two local names, and take them apart again.
import ./book { Book, Join, changes_only }
import ./lookup { known_name, member_named }
import ./refusal { refusal }
import ./variety { variety_named }

pub fn join(edit book: Book, first_typed: Str, second_typed: Str, growers: [Text]) -> Text {
  claim changes_only(old book, book, [:joins])
  claim every each in old book.joins { book.joins.has(each) }

  // It joins only the names that were typed, on the word of the families that were.
  claim if succeeds {
    every each in book.joins {
      (old book).joins.has(each)
        or (each.first == known_name(old book, first_typed)
          and each.second == known_name(old book, second_typed)
          and each.confirmed_by == growers.map(typed => member_named(old book, typed)))
    }
  }

  first = known_name(book, first_typed)
  second = known_name(book, second_typed)
  if first == second { fail refusal("those are the same name") }
  confirmed_by = growers.map(typed => member_named(book, typed))
  if not book.join(Join { first, second, confirmed_by }) {
    fail refusal("it takes two families to confirm that: a grower of {first}, and one of {second}")
  }

  "Now one variety: {variety_named(book, first).title()}"
}

pub fn split(edit book: Book, first_typed: Str, second_typed: Str) -> Text {
  claim changes_only(old book, book, [:joins])
  claim if succeeds {
    a = known_name(old book, first_typed)
    b = known_name(old book, second_typed)
    book.joins == (old book).joins.filter(each => not each.is_between(a, b))
  }

  first = known_name(book, first_typed)
  second = known_name(book, second_typed)
  if not book.joins.any(join => join.is_between(first, second)) {
    fail refusal("{first} and {second} weren't joined to each other")
  }

  book.split(first, second)
  variety = variety_named(book, first)
  if variety.names.has(second) {
    "That join is undone, but others still make one variety: {variety.title()}"
  } else {
    "{first} and {second} are two varieties again."
  }
}
