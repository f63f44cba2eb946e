part of plain_line

spec fn is_printable_ascii(text: [u8]) -> Bool {
  every byte in text { ' ' <= byte <= '~' }
}

pub proof fn printable_ascii_is_plain(text: [u8]) {
  require is_printable_ascii(text)
  claim is_one_plain_line(text)

  if text.size > 0 { printable_ascii_is_plain(text[1..]) }
}

pub proof fn plain_parts_make_a_plain_line(before: Str, name: Str, after: Str) {
  require is_printable_ascii(before), is_one_plain_line(name), is_printable_ascii(after)
  claim is_one_plain_line(before.bytes + name.bytes + after.bytes)

  printable_ascii_is_plain(before)
}
