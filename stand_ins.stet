// Swaps the characters that a Windows name can't have with the stand-ins that it has instead.
part proofs/stand_ins

import ./meaning { carried, carried_code, carried_steps, holds_stand_in, is_name }
import ./roots { Style }

// A stand-in's code is this plus its character's.
const offset = 0xf000

// Whether this is the code of one of the seven characters that have a stand-in.
fn is_reserved(code: Int) -> Bool { code is '"' | '*' | ':' | '<' | '>' | '?' | '|' }

fn is_stand_in(char: Char) -> Bool { is_reserved(Int(char) - offset) }

pub fn has_reserved(name: Str) -> Bool {
  claim result == any byte in name.bytes { meaning.is_reserved(byte) }

  name.bytes.any(byte => is_reserved(byte))
}

pub fn has_stand_in(name: Str) -> Bool {
  claim result == holds_stand_in(name)

  proof stand_ins_share_a_byte(name)

  // In UTF-8 every stand-in begins with this byte, so most names needn't be decoded.
  name.has(0xef) and name.char_list().any(is_stand_in)
}

pub fn swapped_steps(steps: [Text], style: Style) -> List<Text> {
  claim result == carried_steps(steps, style)

  steps.map(step => swapped(step, style))
}

// Returns a name that's written in `style` as the other style writes it.
fn swapped(name: Str, style: Style) -> Text {
  claim result == carried(name, style)

  proof nothing_to_swap(name, style)
  has_swap = if style == :posix { has_reserved(name) } else { has_stand_in(name) }
  if not has_swap { return name }

  var text = ""
  for char in name.chars {
    invariant text.bytes + carried(_rest, style) == carried(name, style)

    text.push_char(swapped_char(char, style))
  }

  text
}

fn swapped_char(char: Char, style: Style) -> Char {
  claim Int(result) == carried_code(Int(char), style)

  code = Int(char)
  match style {
    :posix if is_reserved(code) => Char(u32(code + offset))
    :windows if is_stand_in(char) => Char(u32(code - offset))
    else => char
  }
}
