// Keeps a book in one JSON file, which is only ever replaced whole.

import io
import json
import ./book { Book }

pub fn create(path: Path, book: Book) { io.save_new(path, encode(book)) }

fn encode(book: Book) -> List<u8> { (json.pretty(json.encode(book)) + "\n").into_bytes() }
