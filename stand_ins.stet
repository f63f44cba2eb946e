// Swaps the characters that a Windows name can't have with the stand-ins that it has instead.
import ./roots { Style }

// A stand-in's code is this plus its character's.
const offset = 0xf000

// Whether this is the code of one of the seven characters that have a stand-in.
fn is_reserved(code: Int) -> Bool { code is '"' | '*' | ':' | '<' | '>' | '?' | '|' }

fn is_stand_in(code: Int) -> Bool { is_reserved(code - offset) }

pub fn has_reserved(name: Str) -> Bool { name.bytes.any(byte => is_reserved(byte)) }

pub fn has_stand_in(name: Str) -> Bool {
  // In UTF-8 every stand-in begins with this byte, so most names needn't be decoded.
  name.has(0xef) and name.chars.any(char => is_stand_in(Int(char)))
}

pub fn swapped_steps(steps: [Text], style: Style) -> List<Text> {
  steps.map(step => swapped(step, style))
}

// Returns a name that's written in `style` as the other style writes it.
fn swapped(name: Str, style: Style) -> Text {
  has_swap = if style == :posix { has_reserved(name) } else { has_stand_in(name) }
  if not has_swap { return name }

  var text = ""
  for char in name.chars { text.push_char(swapped_char(char, style)) }

  text
}

fn swapped_char(char: Char, style: Style) -> Char {
  code = Int(char)
  match style {
    :posix if is_reserved(code) => Char(u32(code + offset))
    :windows if is_stand_in(code) => Char(u32(code - offset))
    else => char
  }
}
