// Recognizes the names that look as if they're inside a folder, but may lead somewhere else,
// and those that can't be carried from one style to the other.
part proofs/unsafe_names

import ./meaning {
  carried, holds_raw_byte, is_device, is_ignored, is_ordinary, is_portable, names_a_device,
}
import ./roots { Style }
import ./stand_ins { has_reserved }

pub fn is_unsafe_name(name: Str, style: Style) -> Bool {
  claim result == not is_ordinary(name, style)

  // A system call stops reading at a NUL, so it would take "..\0a" for "..".
  if name.has(0) { return true }
  if style == :posix { return false }

  // A colon can name a drive, a device or a stream, and a question mark can begin a device path.
  // Windows drops a name's trailing dots and spaces, so ".. " may be read as another step.
  name.has(':')
    or name.has('?')
    or name.bytes.all(byte => byte == '.' or byte == ' ')
    or is_device_name(name)
}

// Whether a name that's written in `style` can be carried to the other.
pub fn is_portable_name(name: Str, style: Style) -> Bool {
  claim result == is_portable(name, style)

  name.bytes.all(byte => byte >= ' ' and byte != '\\')
    and (style == :posix or not has_reserved(name))
    and not name.ends_with(".")
    and not name.ends_with(" ")
    and not is_device_name(name)
    and not has_raw_byte(name)
}

// Stet reads a byte that isn't UTF-8 as one of these characters. They can't say what another system
// calls the file.
fn has_raw_byte(name: Str) -> Bool {
  claim result == holds_raw_byte(name)

  proof raw_bytes_begin_alike(name)

  // In UTF-8 each of them begins with this byte, so most names needn't be decoded.
  name.has(0xf4) and name.char_list().any(char => char is '\u{10fe80}'..='\u{10feff}')
}

// Windows finds these devices in every folder. Before Windows 11, an extension makes no difference.
fn is_device_name(name: Str) -> Bool {
  claim result == names_a_device(name)

  stem = name.cut('.').0.trim_end_chars(" ").upper_ascii()
  proof only_the_stem_counts(name, stem.size)
  proof case_is_ignored(name[..stem.size], stem)
  if stem is "CON" | "PRN" | "AUX" | "NUL" | "CONIN$" | "CONOUT$" { return true }
  number = stem.strip_prefix("COM") else stem.strip_prefix("LPT") else return false
  number is "1" | "2" | "3" | "4" | "5" | "6" | "7" | "8" | "9" | "¹" | "²" | "³"
}
