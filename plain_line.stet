// Writes a name that isn't trusted as one plain line, so that a failure's message can show it.
part proofs/plain_line

import ./meaning { is_one_plain_line }

// Returns the name with each character that could end a line or control a terminal written as its
// code, such as `\u{1b}`.
pub fn as_plain_line(name: Str) -> Text {
  claim is_one_plain_line(result)

  var text = ""
  for char in name.chars {
    invariant is_one_plain_line(text)

    if char is '\0'..='\u{1f}' | '\u{7f}'..='\u{9f}' | '\u{2028}' | '\u{2029}' {
      code = written_as_code(char)
      proof utf8_chars_join(text, code)
      proof printable_ascii_is_plain(code)
      text.add(code)
    } else {
      text.push_char(char)
    }
  }

  text
}

fn written_as_code(char: Char) -> Text {
  claim is_printable_ascii(result)

  `\u{` + Int(char).hex(1) + "}"
}
