// The commands by which a family keeps a variety private, and shares it again. Both cover all of
// the variety's names, so a variety stays private even if those are split later.
import ./book { Book }
import ./recording { known_name, member }
import ./spelling { Spellings }
import ./variety { variety_named }

pub fn set_private(edit book: Book, family_typed: Str, name_typed: Str, is_private: Bool) -> Text {
  family = member(Spellings(book.families.keys()), family_typed)
  variety = variety_named(book, known_name(book, name_typed))
  for name in variety.names { book.set_private(name, family, is_private) }
  "{family} {if is_private { "keeps" } else { "doesn't keep" }} {variety.title()} private."
}
