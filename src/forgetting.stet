// The commands that take back a mistake, such as a misspelled name.
import ./book { Book, Year, changes_only, without_row }
import ./lookup { known_name, member_named }
import ./refusal { refusal }

pub fn forget_harvest(edit book: Book, year: Year, family_typed: Str, name_typed: Str) -> Text {
  claim changes_only(old book, book, [:harvests])

  // It removes the row that was named, and no other.
  claim if succeeds {
    whose = member_named(old book, family_typed)
    every each: Text {
      was = (old book).harvests_of(each)
      book.harvests_of(each)
        == if each == known_name(old book, name_typed) {
          without_row(was, year, whose)
        } else {
          was
        }
    }
  }

  family = member_named(book, family_typed)
  name = known_name(book, name_typed)
  tubers = book.harvest(name, year, family)?.tubers
    else fail refusal("{family}'s {name} isn't recorded for {year}")
  book.remove_harvest(name, year, family)
  "Forgot {family}'s {tubers} {name} of {year}."
}

pub fn forget_family(edit book: Book, typed: Str) -> Text {
  claim changes_only(old book, book, [:families, :replies])
  claim if succeeds {
    every other: Text {
      book.families.get(other)
        == if other == member_named(old book, typed) {
          none
        } else {
          (old book).families.get(other)
        }
    }
  }

  // Its replies go with it, and nobody else's do.
  claim if succeeds {
    whose = member_named(old book, typed)
    every who: Text, year: Year {
      book.reply(who, year) == if who == whose { none } else { (old book).reply(who, year) }
    }
  }

  family = member_named(book, typed)
  if not book.remove_family(family) { fail refusal("{family} has records, so it has to stay") }
  "Forgot {family}."
}
