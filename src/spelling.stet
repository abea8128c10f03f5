// Finds names that differ only by what a spreadsheet, a web page or a typist does to them.

import unicode

// Leaves out case, invisible characters and the spaces at either end.
pub fn plain(name: Str) -> Text {
  // This may run on every cell of a large file, and no ASCII character is left out below.
  if name.is_ascii() { return unicode.name_key(name) }

  var visible = ""
  for char in name.chars {
    if not unicode.is_default_ignorable(char) { visible.push_char(char) }
  }

  unicode.name_key(visible)
}

pub fn looks_blank(name: Str) -> Bool { plain(name).is_empty() }

// Two notes or part numbers with one key look alike. A spreadsheet drops leading zeros.
pub fn key(name: Str) -> Text {
  unicode.split_prefix_where(plain(name), char => char == '0').1
}
