// Reads and writes the start of a path, which says where its steps begin.
part proofs/roots

import ./meaning { Reading, on_share, reading }

// How a path is written.
pub table Style | separator: Ascii {
  posix         | '/'
  windows       | '\\'
}

internal fn Style.other(self) -> Style {
  if self == :posix { :windows } else { :posix }
}

// Windows ignores the case of these, so a drive is kept in upper case and a share in lower case.
pub type Volume = unnamed | drive(DriveLetter) | share(Text, Text)
type DriveLetter = u8 where 'A' <= it <= 'Z'

// A path that's anchored starts at the top of its volume, and any other starts in a current folder.
pub data Root { volume: Volume, is_anchored: Bool }

// The root of a plain relative path.
pub const current_folder = Root { volume: :unnamed, is_anchored: false }

// Whether a path from this root depends on no current folder or drive. On Windows, `\a` is
// anchored, but isn't absolute.
pub fn Root.is_absolute(self, style: Style) -> Bool {
  @is_anchored and (style == :posix or @volume != :unnamed)
}

// Why the start of a Windows path can't be read. Every POSIX path can be.
pub type BadRoot = incomplete_share | device_path

pub BadRoot is Shown {
  fn text(self) -> Text {
    match self {
      :incomplete_share => "a path that begins with two separators has to name a server and a share"
      :device_path => "Windows device paths aren't supported"
    }
  }
}

// Returns a path's root, and the text that follows it. The path's separators have to be the
// style's own.
pub fn split_root(text: Str, style: Style) -> (Root, Str) fails BadRoot {
  proved require has_own_separators(text, style)
  claim if fails {
    style == :windows and (text.starts_with(`\\`) or text.starts_with(`\??\`))
  }

  claim if succeeds {
    result.0.suits(style) and has_own_separators(result.1, style)
  }

  claim succeeds == (reading(text, style) succeeds)
  claim if fails problem { reading(text, style) fails problem }
  claim if succeeds { is_split_of(reading(text, style), result.0, result.1, style) }

  if style == :windows {
    if is_nt_device_path(text) { fail :device_path }
    if text.strip_prefix(`\\`) is some(rest) { return split_share(rest) }
    if starts_with_drive(text) {
      volume = Volume.drive(text[0].upper_ascii())
      return (Root { volume, is_anchored: text.get(2) == '\\' }, text[2..])
    }
  }

  (Root { volume: :unnamed, is_anchored: text.get(0) == style.separator }, text)
}

// Reads what follows the two separators that begin a network path.
fn split_share(text: Str) -> (Root, Str) fails BadRoot {
  proved require not text.has('/')
  claim if succeeds { result.0.suits(:windows) and not result.1.has('/') }

  spec parts = text.parts('\\')
  claim succeeds == (on_share(parts) succeeds)
  claim if fails problem { on_share(parts) fails problem }
  claim if succeeds { is_split_of(on_share(parts), result.0, result.1, :windows) }

  (server, after_server) = text.cut('\\')

  // Windows doesn't treat "." and ".." the same way in these, so a cleaned one could name another
  // file.
  if server == "?" or server == "." { fail :device_path }

  proof share_follows_separators(after_server else "")
  (share, rest) = (after_server else "").trim_start_chars(`\`).cut('\\')
  if not is_name(server) or not is_name(share) { fail :incomplete_share }
  volume = Volume.share(server.lower_ascii(), share.lower_ascii())
  (Root { volume, is_anchored: true }, rest else "")
}

fn is_name(part: Str) -> Bool { part != "" and part != "." and part != ".." }

fn starts_with_drive(text: Str) -> Bool {
  text.size >= 2 and text[0].is_letter() and text[1] == ':'
}

fn is_nt_device_path(text: Str) -> Bool { text.starts_with(`\??\`) }

// Returns the path that has this root, followed by `steps`, which are already joined.
pub fn Root.written_before(self, steps: Str, style: Style) -> Text {
  top = if @is_anchored { "{Char(style.separator)}" } else { "" }
  match @volume {
    :drive(letter) => "{Char(letter)}:{top}{steps}"
    :share(server, share) => "\\\\{server}\\{share}\\{steps}"
    :unnamed => {
      text = top + steps

      // Cleaning `a\..\C:\b` mustn't turn the name "C:" into a drive, so a "." stays before it.
      if style == :windows and (starts_with_drive(text) or is_nt_device_path(text)) {
        return "{top}.\\{steps}"
      }

      if text.is_empty() { "." } else { text }
    }
  }
}

pub spec fn Volume.spelling(self) -> [u8] {
  match self {
    :unnamed => ""
    :drive(letter) => [letter, ':']
    :share(server, share) => `\\` + server.bytes + `\` + share.bytes
  }
}

// Whether a root and the text after it say the same as a path does.
spec fn is_split_of(path: Reading, root: Root, rest: [u8], style: Style) -> Bool {
  root.volume.spelling() == path.volume
    and root.is_anchored == path.is_anchored
    and (rest.parts(style.separator) == path.parts or (rest == "" and path.parts == []))
}

pub spec fn has_own_separators(text: [u8], style: Style) -> Bool {
  style == :posix or not text.has('/')
}

// Whether a path in this style can have this root.
pub spec fn Root.suits(self, style: Style) -> Bool {
  match @volume {
    :unnamed => true
    :drive(_) => style == :windows
    :share(server, share) => style == :windows
      and @is_anchored
      and server != "?"
      and is_share_part(server)
      and is_share_part(share)
  }
}

spec fn is_share_part(name: [u8]) -> Bool {
  name != ""
    and name != "."
    and name != ".."
    and every byte in name { byte != '/' and byte != '\\' and not ('A' <= byte <= 'Z') }
}
