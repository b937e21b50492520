// Keeps the book in one JSON file.
import io
import json
import ./book { Book }
import ./refusal { Refusal, refusal }

pub fn load(path: Path) -> Book { decode(io.read(path)) }

// Saves all of a change or none of it, while other runs wait, and returns the change's message.
pub fn change(path: Path, apply: readonly fn(edit Book) -> Text fails Refusal) -> Text {
  var message = ""
  io.update(path, saved => {
    var book = if saved is some(contents) { decode(contents) } else { Book() }
    message = apply(edit book)
    json.encode(book).into_bytes()
  })

  message
}

fn decode(contents: [u8]) -> Book {
  json.decode_saved<Book>(contents) catch e { fail refusal("the book can't be read: {e}") }
}
