part of stand_ins

// An ASCII character is one byte, which is in no other character.
proof fn codes_match_bytes(name: [u8]) {
  require is_utf8(name)
  claim every byte in name { byte >= 128 or utf8_chars(name).has(Int(byte)) }
  claim every code in utf8_chars(name) { code >= 128 or (code >= 0 and name.has(u8(code))) }
  decreases name.size

  if name.size > 0 { codes_match_bytes(name[utf8_width(name[0])..]) }
}

proof fn stand_ins_share_a_byte(name: [u8]) {
  require is_utf8(name)
  claim if holds_stand_in(name) { name.has(0xef) }
  decreases name.size

  if name.size > 0 { stand_ins_share_a_byte(name[utf8_width(name[0])..]) }
}

proof fn nothing_to_swap(name: [u8], style: Style) {
  require is_utf8(name)

  spec has_swap = if style == :posix {
    any byte in name { meaning.is_reserved(byte) }
  } else {
    holds_stand_in(name)
  }

  claim if not has_swap { carried(name, style) == name }

  decreases name.size

  if name.size > 0 { nothing_to_swap(name[utf8_width(name[0])..], style) }
}

pub proof fn swap_is_one_for_one(name: [u8], style: Style) {
  require is_utf8(name)
  claim is_utf8(carried(name, style))
  claim utf8_chars(carried(name, style)) == utf8_chars(name).map(code => carried_code(code, style))
  decreases name.size

  if name.size > 0 {
    rest = name[utf8_width(name[0])..]
    code = carried_code(utf8_point(name, 0), style)
    swap_is_one_for_one(rest, style)
    utf8_one(code)
    utf8_join(utf8_of(code), carried(rest, style))
  }
}

// The other style's swap undoes this one, if the name has nothing that that one would swap.
pub proof fn swap_is_undone(name: [u8], style: Style) {
  require is_utf8(name)
  require if style == :posix {
    not holds_stand_in(name)
  } else {
    every byte in name { not meaning.is_reserved(byte) }
  }

  spec answer = carried(name, style)
  claim carried(answer, style.other()) == name
  claim style == :posix or not holds_stand_in(answer)

  codes_match_bytes(name)
  swap_is_one_for_one(name, style)
  swap_is_one_for_one(answer, style.other())

  // Each character comes back, so the whole name does.
  prove every code in utf8_chars(name) {
    carried_code(carried_code(code, style), style.other()) == code
  }

  utf8_back(carried(answer, style.other()), name)
}

pub proof fn swap_keeps_other_bytes(name: [u8], style: Style) {
  require is_utf8(name)

  spec answer = carried(name, style)
  claim every byte in answer { byte >= 128 or meaning.is_reserved(byte) or name.has(byte) }
  claim style == :windows or every byte in answer { not meaning.is_reserved(byte) }
}

// Whether a character that's swapped could begin with this byte.
pub spec fn may_begin_swap(byte: u8) -> Bool { byte == 0xef or meaning.is_reserved(byte) }

// Where the first character that's swapped begins, or else the name's size.
pub spec fn first_swap(name: [u8], style: Style) -> Int {
  decreases name.size

  if name.size == 0 or not utf8_whole(name, 0) { return name.size }
  if carried_code(utf8_point(name, 0), style) != utf8_point(name, 0) { return 0 }
  utf8_width(name[0]) + first_swap(name[utf8_width(name[0])..], style)
}

pub proof fn swap_keeps_start(name: [u8], style: Style) {
  require is_utf8(name)

  spec answer = carried(name, style)
  spec at = first_swap(name, style)
  claim 0 <= at <= name.size and at <= answer.size and answer[..at] == name[..at]
  claim if at == name.size {
    answer == name
  } else {
    at < answer.size and may_begin_swap(name[at]) and may_begin_swap(answer[at])
  }

  decreases name.size

  if name.size > 0 { swap_keeps_start(name[utf8_width(name[0])..], style) }
}

pub proof fn swap_keeps_end(name: [u8], style: Style) {
  require is_utf8(name)

  spec answer = carried(name, style)
  claim (answer == "") == (name == "")
  claim if answer.last() == '.' or answer.last() == ' ' { name.last() == answer.last() }

  decreases name.size

  if name.size > 0 { swap_keeps_end(name[utf8_width(name[0])..], style) }
}

// No name becomes a "." or a "..", and no ".." becomes a name.
pub proof fn swap_keeps_kinds_of_step(steps: [Text], style: Style) {
  claim every step in steps {
    is_name(carried(step, style)) == is_name(step)
      and (carried(step, style) == "..") == (step == "..")
  }
}
