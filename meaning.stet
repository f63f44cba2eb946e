// Says what a path's text means, in the terms that the claims use. None of this is compiled. It
// calls none of the package's code, and has to stay that way, so that one slip can't change both.
import ./roots { BadRoot, Style }
import ./translation { PairProblem }

// A path as it was given, with nothing simplified. Its volume is spelled as in a clean path, so
// it's like `C:` or `\\server\share`, or else empty. Its parts follow the volume, from the top if
// it's anchored.
pub spec data Reading { volume: [u8], is_anchored: Bool, parts: [[u8]] }

pub spec fn reading(path: [u8], style: Style) -> Reading fails BadRoot {
  if style == :posix { return on_volume("", path, '/') }
  text = with_backslashes(path)
  if text.starts_with(`\??\`) { fail :device_path }
  if text.starts_with(`\\`) { return on_share(text[2..].parts('\\')) }
  if has_drive(text) {
    return on_volume([text[0].upper_ascii(), ':'], text[2..], '\\')
  }

  on_volume("", text, '\\')
}

pub spec fn with_backslashes(path: [u8]) -> [u8] {
  path.map(byte => if byte == '/' { '\\' } else { byte })
}

spec fn has_drive(path: [u8]) -> Bool { path.size >= 2 and path[0].is_letter() and path[1] == ':' }

spec fn on_volume(volume: [u8], rest: [u8], separator: u8) -> Reading {
  Reading { volume, is_anchored: rest.starts_with([separator]), parts: rest.parts(separator) }
}

// The first part is the server, and the next that isn't empty is the share.
pub spec fn on_share(parts: [[u8]]) -> Reading fails BadRoot {
  server = parts.first() else fail :incomplete_share
  if server == "?" or server == "." { fail :device_path }
  rest = without_empty_start(parts[1..])
  share = rest.first() else fail :incomplete_share
  if not is_name(server) or not is_name(share) { fail :incomplete_share }
  volume = `\\` + server.lower_ascii() + `\` + share.lower_ascii()
  Reading { volume, is_anchored: true, parts: rest[1..] }
}

pub spec fn without_empty_start(parts: [[u8]]) -> [[u8]] {
  if parts.size > 0 and parts[0] == "" { without_empty_start(parts[1..]) } else { parts }
}

// Whether a path depends on no current folder or drive. On Windows, `\a` is anchored, but isn't
// absolute.
pub spec fn Reading.is_absolute(self, style: Style) -> Bool {
  @is_anchored and (style == :posix or @volume != "")
}

// Whether a path is relative, and names no drive.
pub spec fn Reading.is_relative(self) -> Bool { not @is_anchored and @volume == "" }

pub spec fn opposite(style: Style) -> Style {
  match style {
    :posix => :windows
    :windows => :posix
  }
}

// Whether a part of a path names a file or a folder.
pub spec fn is_name(part: [u8]) -> Bool { part != "" and part != "." and part != ".." }

// The steps that are left after following one more part.
pub spec fn stepped(steps: [[u8]], part: [u8], is_anchored: Bool) -> [[u8]] {
  if is_name(part) { return steps + [part] }
  if part != ".." { return steps }
  if steps.size > 0 and steps[steps.size - 1] != ".." { return steps[..steps.size - 1] }
  if is_anchored { steps } else { steps + [part] }
}

// The steps that are left after following each of `parts` from `start`.
pub spec fn walked(start: [[u8]], parts: [[u8]], is_anchored: Bool) -> [[u8]] {
  last = parts.last() else return start
  stepped(walked(start, parts[..parts.size - 1], is_anchored), last, is_anchored)
}

// How far below its start a path ends.
pub spec fn depth(parts: [[u8]]) -> Int {
  parts.count(part => is_name(part)) - parts.count(part => part == "..")
}

// Whether a path is above its start at any point along the way.
pub spec fn climbs(parts: [[u8]]) -> Bool {
  any done in 0..=parts.size { depth(parts[..done]) < 0 }
}

// The clean way to write a path.
pub spec fn clean_text(path: Reading, style: Style) -> [u8] {
  separator: [u8] = if style == :windows { `\` } else { "/" }
  root = path.volume + if path.is_anchored { separator } else { "" }
  steps = walked([], path.parts, path.is_anchored).join(separator)
  text = root + steps
  if text == "" { return "." }

  // A "." keeps the first name from being read as a root.
  if style == :windows and path.volume == "" and (has_drive(text) or text.starts_with(`\??\`)) {
    return root + `.\` + steps
  }

  text
}

// One path after another, with nothing simplified.
pub spec fn combined(base: Reading, path: Reading) -> Reading {
  if path.volume != "" and path.volume != base.volume { return path }
  if path.is_anchored { return Reading { ..path, volume: base.volume } }
  Reading { ..base, parts: base.parts + path.parts }
}

// A folder, as its volume and the names that lead to it from the top.
pub spec data Place { volume: [u8], names: [[u8]] }

// A shell is on one volume at a time. Its current folder on each is the last that it visited there,
// and the latest visit is listed first.
pub spec data Shell { volume: [u8], visited: [Place] }

pub spec fn Shell.folder_on(self, volume: [u8]) -> [[u8]] {
  at = @visited.find_where(place => place.volume == volume) else return []
  @visited[at].names
}

pub spec fn Shell.destination(self, path: Reading) -> Place {
  volume = if path.volume == "" { @volume } else { path.volume }
  start = if path.is_anchored { [] } else { @folder_on(volume) }
  Place { volume, names: followed(start, path.parts) }
}

pub spec fn Shell.after(self, path: Reading) -> Shell {
  place = @destination(path)
  Shell { volume: place.volume, visited: [place] + @visited }
}

// Goes up or down one folder at a time. Unlike `walked`, this simplifies nothing.
pub spec fn followed(start: [[u8]], parts: [[u8]]) -> [[u8]] {
  part = parts.last() else return start
  here = followed(start, parts[..parts.size - 1])
  if part == "" or part == "." { return here }
  if part == ".." { here[..max(here.size - 1, 0)] } else { here + [part] }
}

pub spec fn is_network_path(path: [u8]) -> Bool { with_backslashes(path).starts_with(`\\`) }

// The first two things that a Windows path names, in lower case. This doesn't depend on `reading`.
pub spec fn server_and_share(path: [u8]) -> ([u8], [u8]) {
  names = with_backslashes(path).parts('\\').filter(part => part != "")
  if names.size < 2 { ("", "") } else { (names[0].lower_ascii(), names[1].lower_ascii()) }
}

// Whether a system would look for this name inside its folder, and nowhere else.
pub spec fn is_ordinary(name: [u8], style: Style) -> Bool {
  match style {
    :posix => not name.has(0)
    :windows => (every byte in name { byte != 0 and byte != ':' and byte != '?' })
      and (any byte in name { byte != '.' and byte != ' ' })
      and not names_a_device(name)
  }
}

// Whether this is the code of one of the seven characters that have a stand-in.
pub spec fn is_reserved(code: Int) -> Bool { 0 <= code < 128 and `"*:<>?|`.bytes.has(u8(code)) }

// What a character of a name that's written in `style` becomes in the other style.
pub spec fn carried_code(code: Int, style: Style) -> Int {
  if style == :posix and is_reserved(code) { return 0xf000 + code }
  if style == :windows and is_reserved(code - 0xf000) { return code - 0xf000 }
  code
}

// The same for a whole name.
pub spec fn carried(name: [u8], style: Style) -> [u8] {
  decreases name.size

  if name.size == 0 or not utf8_whole(name, 0) { return name }
  utf8_of(carried_code(utf8_point(name, 0), style)) + carried(name[utf8_width(name[0])..], style)
}

pub spec fn carried_steps(steps: [[u8]], style: Style) -> [[u8]] {
  steps.map(step => carried(step, style))
}

pub spec fn holds_stand_in(name: [u8]) -> Bool {
  any code in utf8_chars(name) { is_reserved(code - 0xf000) }
}

// A byte of a file's name that isn't UTF-8 is read as the character at U+10FE00 plus that byte.
pub spec fn holds_raw_byte(name: [u8]) -> Bool {
  any code in utf8_chars(name) { 0x10_fe80 <= code <= 0x10_feff }
}

// Whether a translation may carry this name over from `style`.
pub spec fn is_portable(name: [u8], style: Style) -> Bool {
  (every byte in name {
    byte >= 32 and byte != '\\' and (style == :posix or not is_reserved(byte))
  })
    and name.last() != '.'
    and name.last() != ' '
    and not names_a_device(name)
    and not holds_raw_byte(name)
}

pub spec fn first_unportable(steps: [[u8]], style: Style) -> Int? {
  steps.find_where(step => step != ".." and not is_portable(step, style))
}

// The first name that wouldn't come back as it was, though it may be portable.
pub spec fn first_irreversible(steps: [[u8]], style: Style) -> Int? {
  steps.find_where(step => style == :posix and holds_stand_in(step))
}

// A device's name may be in either case, and be followed by spaces and then by any extension.
pub spec fn names_a_device(name: [u8]) -> Bool {
  any size in 0..=name.size {
    is_device(name[..size].lower_ascii()) and is_ignored(name[size..])
  }
}

pub spec fn is_device(word: [u8]) -> Bool {
  if word.starts_with("com") or word.starts_with("lpt") { return is_port_number(word[3..]) }
  word == "con"
    or word == "prn"
    or word == "aux"
    or word == "nul"
    or word == "conin$"
    or word == "conout$"
}

spec fn is_port_number(text: [u8]) -> Bool {
  (text.size == 1 and '1' <= text[0] <= '9') or text == "¹" or text == "²" or text == "³"
}

// Whether there's nothing but spaces before the first dot.
pub spec fn is_ignored(ending: [u8]) -> Bool {
  every i in 0..ending.find_or_end('.') { ending[i] == ' ' }
}

// The folder that an absolute path names.
pub spec fn Reading.place(self) -> Place {
  Place { volume: @volume, names: walked([], @parts, true) }
}

// Whether this folder is the other, or lies above it.
pub spec fn Place.covers(self, other: Place) -> Bool {
  @volume == other.volume and @names.is_prefix_of(other.names)
}

// One of a pair's folders. It's only meaningful if the pair is good.
pub spec fn folder_of(pair: (Text, Text), style: Style) -> Place {
  text = if style == :windows { pair.0 } else { pair.1 }
  if reading(text, style) returns folder { folder.place() } else { Place { volume: "", names: [] } }
}

// What's wrong with a pair that follows the `earlier` ones, if anything is.
pub spec fn pair_problem(earlier: [(Text, Text)], pair: (Text, Text)) -> PairProblem? {
  windows = reading(pair.0, :windows) catch problem { return :malformed(problem) }
  if not windows.is_absolute(:windows) or not pair.1.starts_with("/") { return :not_absolute }
  is_repeated = any other in earlier {
    folder_of(other, :windows) == folder_of(pair, :windows)
      or folder_of(other, :posix) == folder_of(pair, :posix)
  }

  if is_repeated { :repeated_folder } else { none }
}

pub spec fn are_good_pairs(pairs: [(Text, Text)]) -> Bool {
  every at, pair in pairs { pair_problem(pairs[..at], pair) is none }
}

// Whether any pair's folder covers a place, and has more than `depth` names.
pub spec fn is_covered_below(
  pairs: [(Text, Text)],
  place: Place,
  depth: Int,
  style: Style,
) -> Bool {
  any pair in pairs {
    folder_of(pair, style).covers(place) and folder_of(pair, style).names.size > depth
  }
}

// Whether some names have crossed from `style` unharmed. This doesn't depend on how the swap is
// defined, or on which names are refused.
pub spec fn are_only_swapped(names: [[u8]], answer: [[u8]], style: Style) -> Bool {
  answer.size == names.size and every at, name in names { is_only_swapped(name, answer[at], style) }
}

pub spec fn is_only_swapped(name: [u8], answer: [u8], style: Style) -> Bool {
  seven = `"*:<>?|`.bytes
  (posix, windows) = if style == :posix { (name, answer) } else { (answer, name) }
  posix_codes = utf8_chars(posix)
  windows_codes = utf8_chars(windows)

  (every byte in seven { not windows.has(byte) })
    and posix_codes.size == windows_codes.size
    and every at, code in posix_codes {
      windows_codes[at] == code
        or (windows_codes[at] == 0xf000 + code and any byte in seven { Int(byte) == code })
    }
}

// Whether none of these names stands for a byte that isn't UTF-8. This doesn't use
// `holds_raw_byte`, which defines the names that are refused, so that one slip can't change both.
pub spec fn have_no_raw_bytes(names: [[u8]]) -> Bool {
  every name in names {
    every code in utf8_chars(name) { code < 0x10_fe80 or code > 0x10_feff }
  }
}

// Whether printing this text can neither start a new line nor control a terminal.
pub spec fn is_one_plain_line(text: [u8]) -> Bool {
  every code in utf8_chars(text) {
    code >= 0x20 and not (0x7f <= code <= 0x9f) and code != 0x2028 and code != 0x2029
  }
}
