// Prints names and text so that no character in them is hidden.

import json
import unicode

// Names are compared exactly, so one is quoted if a reader could otherwise miss a part of it, or
// take a part of it for the wording around it.
internal fn shown_name(name: Str) -> Text {
  is_one_word = not name.is_empty()
    and name.chars.all(c => is_visible(c) and c is not ' ' | '"' | ',' | '(' | ')')
  if is_one_word { name } else { quoted(name) }
}

// Returns a JSON string in which every character that can't be seen is escaped.
internal fn quoted(text: Str) -> Text {
  var shown = ""
  for c in json.quote(text).chars {
    if is_visible(c) {
      shown.push_char(c)
    } else {
      for unit in "{c}".to_utf16() { shown.add("\\u{Int(unit).hex(4)}") }
    }
  }

  shown
}

// The only space that counts as visible is the plain one.
fn is_visible(c: Char) -> Bool {
  unicode.is_printable(c) and not unicode.is_default_ignorable(c) and not is_blank_symbol(c)
}

// Unicode counts these as printable, but they're drawn as nothing: the blank Braille pattern, the
// Khitan filler, the null notehead, and the Egyptian full and half blanks.
fn is_blank_symbol(c: Char) -> Bool {
  c is '\u{2800}' | '\u{16fe4}' | '\u{1d159}' | '\u{13441}' | '\u{13442}'
}
