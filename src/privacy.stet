// The commands by which a family keeps a variety private, and shares it again. A join may be a
// mistake, so `private` covers all of the variety's names, and `share` only the one that's typed.
import ./book { Book, changes_only }
import ./lookup { known_name, member_named }
import ./variety { linked, variety_named }

pub fn keep_private(edit book: Book, family_typed: Str, name_typed: Str) -> Text {
  claim changes_only(old book, book, [:privacy])

  // It adds that family's wish under each of the variety's names, and changes no other wish.
  claim if succeeds {
    whose = member_named(old book, family_typed)
    named = known_name(old book, name_typed)
    every who: Text, what: Text {
      is_meant = who == whose and (old book).names.has(what) and linked(book.joins, named, what)
      book.keeps_private(who, what) == (is_meant or (old book).keeps_private(who, what))
    }
  }

  family = member_named(book, family_typed)
  variety = variety_named(book, known_name(book, name_typed))
  for at, name in variety.names {
    invariant every who: Text, what: Text {
      is_done = who == family and variety.names[..at].has(what)
      book.keeps_private(who, what) == (is_done or (old book).keeps_private(who, what))
    }

    book.set_private(name, family, true)
  }

  "{family} keeps {variety.title()} private."
}

pub fn share(edit book: Book, family_typed: Str, name_typed: Str) -> Text {
  claim changes_only(old book, book, [:privacy])

  // It ends that family's wish under that very name, and changes no other wish.
  claim if succeeds {
    whose = member_named(old book, family_typed)
    named = known_name(old book, name_typed)
    every who: Text, what: Text {
      is_meant = who == whose and what == named
      book.keeps_private(who, what) == ((old book).keeps_private(who, what) and not is_meant)
    }
  }

  family = member_named(book, family_typed)
  name = known_name(book, name_typed)
  book.set_private(name, family, false)

  variety = variety_named(book, name)
  kept = variety.names.filter(each => book.names[each].private_to.has(family))
  if kept.is_empty() {
    "{family} doesn't keep {variety.title()} private."
  } else {
    "{family} still keeps {variety.title()} private, until it also shares: {kept.join(", ")}"
  }
}
