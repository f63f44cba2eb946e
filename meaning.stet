// Says what a path's text means, in the terms that the claims use. None of this is compiled. It
// calls none of the package's code, and has to stay that way, so that one slip can't change both.
import ./roots { Style }

// Whether a system would look for this name inside its folder, and nowhere else.
pub spec fn is_ordinary(name: [u8], style: Style) -> Bool {
  match style {
    :posix => not name.has(0)
    :windows => (every byte in name { byte != 0 and byte != ':' and byte != '?' })
      and (any byte in name { byte != '.' and byte != ' ' })
      and not names_a_device(name)
  }
}

// A device's name may be in either case, and be followed by spaces and then by any extension.
pub spec fn names_a_device(name: [u8]) -> Bool {
  any size in 0..=name.size {
    is_device(name[..size].lower_ascii()) and is_ignored(name[size..])
  }
}

pub spec fn is_device(word: [u8]) -> Bool {
  if word.starts_with("com") or word.starts_with("lpt") { return is_port_number(word[3..]) }
  word == "con"
    or word == "prn"
    or word == "aux"
    or word == "nul"
    or word == "conin$"
    or word == "conout$"
}

spec fn is_port_number(text: [u8]) -> Bool {
  (text.size == 1 and '1' <= text[0] <= '9') or text == "¹" or text == "²" or text == "³"
}

// Whether there's nothing but spaces before the first dot.
pub spec fn is_ignored(ending: [u8]) -> Bool {
  every i in 0..ending.find_or_end('.') { ending[i] == ' ' }
}
