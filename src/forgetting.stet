// The commands that take back a mistake, such as a misspelled name.
import ./book { Book, Year }
import ./recording { known_name, member }
import ./refusal { refusal }
import ./spelling { Spellings }

pub fn forget_harvest(edit book: Book, year: Year, family_typed: Str, name_typed: Str) -> Text {
  family = member(Spellings(book.families.keys()), family_typed)
  name = known_name(book, name_typed)
  tubers = book.harvest(name, year, family)?.tubers
    else fail refusal("{family}'s {name} isn't recorded for {year}")
  book.remove_harvest(name, year, family)
  "Forgot {family}'s {tubers} {name} of {year}."
}

pub fn forget_family(edit book: Book, typed: Str) -> Text {
  family = member(Spellings(book.families.keys()), typed)
  if not book.remove_family(family) { fail refusal("{family} has records, so it has to stay") }
  "Forgot {family}."
}
