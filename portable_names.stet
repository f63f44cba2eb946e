// Says which names `translate` can carry from one style to the other.
part proofs/portable_names

import ./devices { is_device_name }
import ./meaning { carried, holds_raw_byte, is_portable, names_a_device }
import ./roots { Style }
import ./stand_ins { has_reserved }

// Whether a name that's written in `style` can be carried to the other.
pub fn is_portable_name(name: Str, style: Style) -> Bool {
  claim result == is_portable(name, style)

  name.bytes.all(byte => byte >= ' ' and byte != '\\')
    and (style == :posix or not has_reserved(name))
    and not name.ends_with(".")
    and not name.ends_with(" ")
    and not is_device_name(name)
    and not has_raw_byte(name)
}

// Stet reads a byte that isn't UTF-8 as one of these characters. They can't say what another system
// calls the file.
fn has_raw_byte(name: Str) -> Bool {
  claim result == holds_raw_byte(name)

  proof raw_bytes_begin_alike(name)

  // In UTF-8 each of them begins with this byte, so most names needn't be decoded.
  name.has(0xf4) and name.char_list().any(char => char is '\u{10fe80}'..='\u{10feff}')
}
