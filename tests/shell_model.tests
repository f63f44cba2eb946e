// Compares `clean`, `join`, `relative` and `confine` with a shell that changes folders one step at
// a time. The model shares no code with the package, and never simplifies a path.
import pathclean { Style, clean, confine, join, relative }
import ./samples { Sample, names, rooted_paths, short_paths, starts }

// The shell starts deeper than any test climbs, in folders that have their depths for names.
const start_depth = 12

// A shell starts on a volume that no path can name.
pub data Shell {
  volume: Text = "home",
  folders: List<Text> = List.filled_by(start_depth, depth => "{depth}"),
  least_depth: Int = start_depth,
  has_jumped: Bool = false,
}

fn Shell.place(self) -> (Text, List<Text>) { (@volume, @folders) }

fn Shell.jump(edit self, volume: Str, folders: [Text]) {
  @volume = volume
  @folders = folders
  @has_jumped = true
}

// Returns the shell after it has followed a path, or none if the path's root is malformed.
fn Shell.after(take self, path: Str, style: Style) -> Shell? {
  var parts = parts_of(path, style)
  if style == :windows and parts.size > 2 and parts[0] == "" and parts[1] == "" {
    server = parts[2]
    parts = parts[3..].filter(part => part != "")
    share = try parts.first()
    if server is "" | "." | ".." | "?" or share is "." | ".." { return none }
    @jump("{server}/{share}".lower_ascii(), [])
    parts.remove(0)
  } else if style == :windows and parts.size > 2 and parts[0] == "" and parts[1] == "??" {
    return none
  } else {
    if style == :windows and path.size > 1 and path[0].is_letter() and path[1] == ':' {
      drive = path[..2].lower_ascii()
      @jump(drive, if drive == @volume { @folders } else { Shell {}.folders })
      parts[0] = parts[0][2..]
    }

    if parts.size > 1 and parts[0] == "" { @jump(@volume, []) }
  }

  for part in parts {
    match part {
      "" | "." => {}
      ".." => _ = @folders.pop()
      else => @folders.push(part)
    }

    @least_depth = min(@least_depth, @folders.size)
  }

  self
}

pub fn parts_of(path: Str, style: Style) -> List<Text> {
  var parts: List<Text> = [""]
  for char in path.chars {
    if char == '/' or (char == '\\' and style == :windows) {
      parts.push("")
    } else {
      parts[parts.size - 1].push_char(char)
    }
  }

  parts
}

pub fn reached(path: Str, style: Style) -> Shell? { Shell {}.after(path, style) }

fn check_clean(path: Str, style: Style) {
  shell = reached(path, style) else {
    expect clean(path, style) fails _
    return
  }

  cleaned = clean(path, style)
  expect reached(cleaned, style)?.place() == shell.place()
  expect clean(cleaned, style) == cleaned
}

test "a cleaned path leads to the same place, and cleaning it again changes nothing" {
  style = each(Style.all)
  for path in short_paths(5) { check_clean(path, style) }
}

test "paths that lead to the same place from the same root are cleaned to the same text" {
  style = each(Style.all)
  var spellings = Map<(Text, List<Text>), Text>()
  for path in short_paths(5) {
    shell = reached(path, style) else continue
    cleaned = clean(path, style)
    expect spellings.get_or_insert(shell.place(), cleaned) == cleaned
  }
}

fn check_join(base: Str, start: Shell, path: Str, style: Style) {
  end = start.after(path, style) else {
    expect join(base, path, style) fails _
    return
  }

  joined = join(base, path, style)
  expect reached(joined, style)?.place() == end.place()
  expect clean(joined, style) == joined
}

test "a join leads where following one path and then the other does" {
  set_time_limit(120s)
  style = each(Style.all)
  paths = rooted_paths().filter(path => path.size < 9 or path.ends_with("/../")) + short_paths(2)
  for base in paths {
    start = reached(base, style) else continue
    for path in paths { check_join(base, start, path, style) }
  }
}

test "there's a route whenever the paths name all of its folders, and it's the shortest" {
  set_time_limit(120s)
  style = each(Style.all)
  paths = rooted_paths().map(path => (path, reached(path, style) else panic("a bad root")))
  for (base, from) in paths {
    for (target, to) in paths {
      // Only a path that begins in a current folder reaches the ones with numbers for names.
      if from.volume != to.volume or from.folders.has("0") != to.folders.has("0") {
        expect relative(base, target, style) fails :different_roots
        continue
      }

      common = from.folders.common_prefix(to.folders).size
      if to.folders[common..].any(name => name[0].is_digit()) {
        expect relative(base, target, style) fails :unknown_folder
        continue
      }

      route = relative(base, target, style)
      expect join(base, route, style) == clean(target, style)
      expect parts_of(route, style).filter(part => part != ".")
        == List<Text>.filled(from.folders.size - common, "..") + to.folders[common..]
    }
  }
}

fn check_confine(root: Str, start: Shell, path: Str, style: Style) {
  alone = reached(path, style) else {
    expect confine(root, path, style) fails _
    return
  }

  if alone.has_jumped {
    expect confine(root, path, style) fails :own_root
  } else if alone.least_depth < start_depth {
    expect confine(root, path, style) fails :above_root
  } else if alone.folders.first_where(name => is_unsafe(name, style)) is some(unsafe_name) {
    expect confine(root, path, style) fails :unsafe_name(refused) and refused == unsafe_name
  } else {
    expect reached(confine(root, path, style), style)?.place()
      == (start.volume, start.folders + alone.folders[start_depth..])
  }
}

test "a confined join is allowed just when it stays beneath its root" {
  set_time_limit(120s)
  style = each(Style.all)
  root = each("", "..", "/", "/a/a", "c:", `C:\a`, "//host/a")
  start = reached(root, style) else panic("a bad root")
  for path in short_paths(4) { check_confine(root, start, path, style) }
}

const devices = """
  con prn aux nul conin$ conout$
  com1 com2 com3 com4 com5 com6 com7 com8 com9 com¹ com² com³
  lpt1 lpt2 lpt3 lpt4 lpt5 lpt6 lpt7 lpt8 lpt9 lpt¹ lpt² lpt³
  """

// Whether `confine` has to refuse this name.
pub fn is_unsafe(name: Str, style: Style) -> Bool {
  if name.has(0) { return true }
  style == :windows
    and (name.has(':')
      or name.has('?')
      or name.chars.all(char => char is '.' | ' ')
      or devices.words().has(name.lower_ascii().cut('.').0.trim_end_chars(" ")))
}

test "each call agrees with the shell on names with spaces, punctuation and other scripts" {
  set_time_limit(120s)
  style = each(Style.all)
  for first in names {
    for root in starts.map(start => start + first) {
      start = reached(root, style) else panic("a bad root")
      for name in names {
        for path in [name, "{name}//./{first}/", "{first}/..\\{name}", "../{name}"] {
          check_clean("{root}/{path}", style)
          check_join(root, start, path, style)
          check_confine(root, start, path, style)
        }
      }
    }
  }
}

test "each call agrees with the shell on generated paths" (
  first: Sample,
  second: Sample,
  style: Style,
) {
  base = first.text()
  check_clean(base, style)
  start = reached(base, style) else return
  for path in [second.text(), Sample { ..second, start: 0 }.text()] {
    check_join(base, start, path, style)
    check_confine(base, start, path, style)

    // A target that's reached without a jump always has a route.
    end = start.after(path, style) else continue
    if reached(path, style)?.has_jumped == false {
      route = relative(base, join(base, path, style), style)
      expect start.after(route, style)?.place() == end.place()
    }
  }
}
