// Keeps a book in one JSON file, which is only ever replaced whole.

import error
import io
import json
import ./book { Book }

pub fn create(path: Path, book: Book) { io.save_new(path, encode(book)) }

pub fn load(path: Path) -> Book { decode(io.read(path)) }

// Applies a change while other runs wait, and returns the book as it was saved.
pub fn update<E>(path: Path, change: fn(edit Book) fails E) -> Book {
  var saved: Book? = none
  io.update(path, contents => {
    var book = decode(contents else fail io.error(path, :missing))
    change(edit book)
    saved = book
    encode(book)
  })

  saved else panic("an update that succeeds has run its closure")
}

fn decode(contents: [u8]) -> Book {
  json.decode_saved<Book>(contents) catch e {
    fail error.other("the book is damaged, or isn't a book: {e}")
  }
}

fn encode(book: Book) -> List<u8> { (json.pretty(json.encode(book)) + "\n").into_bytes() }
