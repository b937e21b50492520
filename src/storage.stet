// Keeps the book in one JSON file.
import io
import json
import ./book { Book }
import ./refusal { Refusal, refusal }

pub fn load(path: Path) -> Book { decode(io.read(path)) }

// Saves all of a change or none of it, while other runs wait, and returns the change's message.
// A change that's refused may have edited the book in part, so that book is thrown away.
pub fn change(path: Path, apply: readonly fn(edit Book) -> Text fails Refusal) -> Text {
  var message = ""
  io.update(path, saved => {
    var book = if saved is some(contents) { decode(contents) } else { Book() }
    message = apply(edit book)
    json.encode(book).into_bytes()
  })

  message
}

fn decode(contents: [u8]) -> Book {
  book = json.decode_saved<Book>(contents) catch e { fail unreadable("{e}") }
  check_hand_edits(book)
  book
}

fn unreadable(reason: Str) -> Refusal { refusal("the book can't be read: {reason}") }

// No command makes these mistakes, but they would double an offer or end a family's privacy.
fn check_hand_edits(book: Book) {
  for name, records in book.names {
    var rows = Set<(Int, Text)>(), gifts = Set<(Int, Text, Text)>()
    for row in records.harvests {
      if not rows.add((row.year, row.family)) {
        fail unreadable("{row.family}'s {name} of {row.year} is there twice")
      }
    }

    for gift in records.gifts {
      if not gifts.add((gift.year, gift.giver, gift.receiver)) {
        fail unreadable(
          "{gift.giver}'s {gift.year} gift of {name} to {gift.receiver} is there twice"
        )
      }
    }

    if records.private_to.first_where(family => not book.families.has(family)) is some(stranger) {
      fail unreadable("{name} is private to {stranger}, who isn't a member")
    }
  }
}
