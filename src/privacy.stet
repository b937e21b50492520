// The commands by which a family keeps a variety private, and shares it again. Both cover all of
// the variety's names, so a variety stays private even if those are split later.
import ./book { Book, same_gifts, same_harvests }
import ./recording { known_name, member_named }
import ./variety { linked, variety_named }

pub fn set_private(edit book: Book, family_typed: Str, name_typed: Str, is_private: Bool) -> Text {
  claim same_harvests(old book, book) and same_gifts(old book, book)
  claim book.joins == old book.joins and book.families == old book.families

  // It changes that family's wish under each of the variety's names, and no other wish.
  claim if succeeds {
    whose = member_named(old book, family_typed)
    named = known_name(old book, name_typed)
    every who: Text, what: Text {
      is_meant = who == whose and (old book).names.has(what) and linked(book.joins, named, what)
      book.keeps_private(who, what)
        == if is_meant { is_private } else { (old book).keeps_private(who, what) }
    }
  }

  family = member_named(book, family_typed)
  variety = variety_named(book, known_name(book, name_typed))
  for at, name in variety.names {
    invariant every who: Text, what: Text {
      is_done = who == family and variety.names[..at].has(what)
      book.keeps_private(who, what)
        == if is_done { is_private } else { (old book).keeps_private(who, what) }
    }

    book.set_private(name, family, is_private)
  }

  "{family} {if is_private { "keeps" } else { "doesn't keep" }} {variety.title()} private."
}
