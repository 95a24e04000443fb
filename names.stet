// Prints ids and categories. They may be any text, so one mustn't be able to pass for the words
// around it, start a line or send codes to a terminal.

import json

const word_bytes = ascii_set_where(c => c.is_letter() or c.is_digit() or c is '-' | '_' | '.' | '@')

// A name as it is if it's one plain word, and otherwise in quotes.
pub fn word_or_quoted(name: Str) -> Text {
  if not name.is_empty() and name.skip(0, word_bytes) == name.size { name } else { quoted(name) }
}

// A name as a JSON string. JSON lets some unsafe characters through, so those are escaped too.
pub fn quoted(name: Str) -> Text {
  var text = ""
  for c in json.quote(name).chars {
    if c.is_unsafe_to_print() {
      for unit in "{c}".to_utf16() { text.add("\\u{Int(unit).hex(4)}") }
    } else {
      text.push_char(c)
    }
  }

  text
}
