// Finds the family or the local name that the secretary typed, and refuses one that isn't recorded.
import ./book { Book }
import ./refusal { refusal }
import ./spelling { Spellings }

pub fn known_name(book: Book, typed: Str) -> Text { find_name(Spellings(book.names.keys()), typed) }

pub fn member_named(book: Book, typed: Str) -> Text {
  find_member(Spellings(book.families.keys()), typed)
}

// A sheet gathers the spellings once, and calls these two for each row.
pub fn find_name(names: Spellings, typed: Str) -> Text {
  names.find(typed) else fail refusal("no variety is called \"{typed}\"")
}

pub fn find_member(families: Spellings, typed: Str) -> Text {
  families.find(typed) else fail refusal("no family is called \"{typed}\"")
}
