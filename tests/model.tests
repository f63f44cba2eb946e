// Compares the package with a shell that changes folders one step at a time. The model shares no
// code with the package, and never simplifies a path.
import pathclean { PathMap, Style, clean, confine, join, path_map, relative, translate }

// The shell starts deeper than any test climbs, on a volume that no path can name.
data Shell {
  volume: Text = "home",
  folders: List<Text> = ["0", "1", "2", "3", "4", "5", "6", "7", "8", "9", "10", "11"],
  least_depth: Int = 12,
  has_jumped: Bool = false,
}

fn Shell.place(self) -> (Text, List<Text>) { (@volume, @folders) }

fn Shell.jump(edit self, volume: Str, folders: [Text]) {
  @volume = volume
  @folders = folders
  @has_jumped = true
}

// Returns the shell after it has followed a path, or none if the path's root is malformed.
fn Shell.after(take self, path: Str, style: Style) -> Shell? {
  var parts = parts_of(path, style)
  if style == :windows and parts.size > 2 and parts[0] == "" and parts[1] == "" {
    server = parts[2]
    parts = parts[3..].filter(part => part != "")
    share = try parts.first()
    if server is "" | "." | ".." | "?" or share is "." | ".." { return none }
    @jump("{server}/{share}".lower_ascii(), [])
    parts.remove(0)
  } else if style == :windows and parts.size > 2 and parts[0] == "" and parts[1] == "??" {
    return none
  } else {
    if style == :windows and path.size > 1 and path[0].is_letter() and path[1] == ':' {
      drive = path[..2].lower_ascii()
      @jump(drive, if drive == @volume { @folders } else { Shell {}.folders })
      parts[0] = parts[0][2..]
    }

    if parts.size > 1 and parts[0] == "" { @jump(@volume, []) }
  }

  for part in parts {
    match part {
      "" | "." => {}
      ".." => _ = @folders.pop()
      else => @folders.push(part)
    }

    @least_depth = min(@least_depth, @folders.size)
  }

  self
}

fn parts_of(path: Str, style: Style) -> List<Text> {
  var parts: List<Text> = [""]
  for char in path.chars {
    if char == '/' or (char == '\\' and style == :windows) {
      parts.push("")
    } else {
      parts[parts.size - 1].push_char(char)
    }
  }

  parts
}

fn reached(path: Str, style: Style) -> Shell? { Shell {}.after(path, style) }

// Returns every text that's made of at most `count` of these pieces.
fn texts_of(pieces: [Text], count: Int) -> List<Text> {
  if count == 0 { return [""] }
  var texts: List<Text> = [""]
  for rest in texts_of(pieces, count - 1) { texts.extend(pieces.map(piece => piece + rest)) }
  texts
}

fn short_paths(count: Int) -> List<Text> {
  texts_of(["/", `\`, ".", "..", "a", "A", "c:", "??"], count)
}

// Returns paths with every kind of root, and up to three steps.
fn rooted_paths() -> List<Text> {
  roots = ["", "/", "c:", "C:/", "D:", `D:\`, "//host/a/", `\\HOST\A\`, `\\host\b\`]
  steps = texts_of(["a/", "A/", "../", "c:/"], 3)
  roots.flat_map(root => steps.map(rest => root + rest))
}

fn check_clean(path: Str, style: Style) {
  shell = reached(path, style) else {
    expect clean(path, style) fails _
    return
  }

  cleaned = clean(path, style)
  expect reached(cleaned, style)?.place() == shell.place()
  expect clean(cleaned, style) == cleaned
}

test "a cleaned path leads to the same place, and cleaning it again changes nothing" {
  style = each(Style.all)
  for path in short_paths(5) { check_clean(path, style) }
}

test "paths that lead to the same place from the same root are cleaned to the same text" {
  style = each(Style.all)
  var spellings = Map<(Text, List<Text>), Text>()
  for path in short_paths(5) {
    shell = reached(path, style) else continue
    cleaned = clean(path, style)
    expect spellings.get_or_insert(shell.place(), cleaned) == cleaned
  }
}

fn check_join(base: Str, start: Shell, path: Str, style: Style) {
  end = start.after(path, style) else {
    expect join(base, path, style) fails _
    return
  }

  joined = join(base, path, style)
  expect reached(joined, style)?.place() == end.place()
  expect clean(joined, style) == joined
}

test "a join leads where following one path and then the other does" {
  set_time_limit(120s)
  style = each(Style.all)
  paths = rooted_paths().filter(path => path.size < 9 or path.ends_with("/../")) + short_paths(2)
  for base in paths {
    start = reached(base, style) else continue
    for path in paths { check_join(base, start, path, style) }
  }
}

test "there's a route whenever the paths name all of its folders, and it's the shortest" {
  set_time_limit(120s)
  style = each(Style.all)
  paths = rooted_paths().map(path => (path, reached(path, style) else panic("a bad root")))
  for (base, from) in paths {
    for (target, to) in paths {
      // Only a path that begins in a current folder reaches the ones with numbers for names.
      if from.volume != to.volume or from.folders.has("0") != to.folders.has("0") {
        expect relative(base, target, style) fails :different_roots
        continue
      }

      common = from.folders.common_prefix(to.folders).size
      if to.folders[common..].any(name => name[0].is_digit()) {
        expect relative(base, target, style) fails :unknown_folder
        continue
      }

      route = relative(base, target, style)
      expect join(base, route, style) == clean(target, style)
      expect parts_of(route, style).filter(part => part != ".")
        == List<Text>.filled(from.folders.size - common, "..") + to.folders[common..]
    }
  }
}

fn check_confine(root: Str, start: Shell, path: Str, style: Style) {
  alone = reached(path, style) else {
    expect confine(root, path, style) fails _
    return
  }

  if alone.has_jumped {
    expect confine(root, path, style) fails :own_root
  } else if alone.least_depth < 12 {
    expect confine(root, path, style) fails :above_root
  } else if alone.folders.first_where(name => is_odd(name, style)) is some(odd) {
    expect confine(root, path, style) fails :unsafe_name(refused) and refused == odd
  } else {
    expect reached(confine(root, path, style), style)?.place()
      == (start.volume, start.folders + alone.folders[12..])
  }
}

test "a confined join is allowed just when it stays beneath its root" {
  set_time_limit(120s)
  style = each(Style.all)
  root = each("", "..", "/", "/a/a", "c:", `C:\a`, "//host/a")
  start = reached(root, style) else panic("a bad root")
  for path in short_paths(4) { check_confine(root, start, path, style) }
}

const devices = """
  con prn aux nul conin$ conout$
  com1 com2 com3 com4 com5 com6 com7 com8 com9 com¹ com² com³
  lpt1 lpt2 lpt3 lpt4 lpt5 lpt6 lpt7 lpt8 lpt9 lpt¹ lpt² lpt³
  """

fn is_odd(name: Str, style: Style) -> Bool {
  if name.has(0) { return true }
  style == :windows
    and (name.has(':')
      or name.has('?')
      or name.chars.all(char => char is '.' | ' ')
      or devices.words().has(name.lower_ascii().cut('.').0.trim_end_chars(" ")))
}

// Names as people write them, and some that only look like a separator, a dot or a drive.
const names: List<Text> = [
  "My Documents",
  "my-file.c",
  " a",
  "a ",
  "a.",
  ".git",
  "~",
  "%2e%2e",
  "a\tb",
  "a\nb",
  "É",
  "é",
  "e\u{301}",
  "日本語",
  "🙂",
  "é:",
  "．．",
  "a\u{ff0f}b",
  "a\u{ff3c}b",
  ". ",
  ".. ",
  "Com5.log",
  "<a*b>",
  "a\u{f03a}b",
  "caf\u{10fee9}.c",
  "a\0b",
  "a-very-long-name-".repeat(20),
]

const starts: List<Text> = [
  "",
  "/",
  "../",
  "c:",
  `D:\`,
  "//Büro 1/My Files/",
  `\\büro 1\\my files\`,
]

test "each call agrees with the shell on names with spaces, punctuation and other scripts" {
  set_time_limit(120s)
  style = each(Style.all)
  for first in names {
    for root in starts.map(start => start + first) {
      start = reached(root, style) else panic("a bad root")
      for name in names {
        for path in [name, "{name}//./{first}/", "{first}/..\\{name}", "../{name}"] {
          check_clean("{root}/{path}", style)
          check_join(root, start, path, style)
          check_confine(root, start, path, style)
        }
      }
    }
  }
}

// Random text seldom has the shape of a path, so it's mixed with pieces that do.
type Piece = up | here | empty | listed(u8) | other(Text)
data Sample { start: u8, pieces: List<(Piece, Bool)> }

fn Sample.text(self) -> Text {
  var text = starts[Int(@start) % starts.size]
  for index, (piece, has_backslash) in @pieces {
    if index > 0 {
      text.add(if has_backslash { `\` } else { "/" })
    }

    text.add(match piece {
      :up => ".."
      :here => "."
      :empty => ""
      :listed(at) => names[Int(at) % names.size]
      :other(other) => other
    })
  }

  text
}

test "each call agrees with the shell on generated paths" (
  first: Sample,
  second: Sample,
  style: Style,
) {
  base = first.text()
  check_clean(base, style)
  start = reached(base, style) else return
  for path in [second.text(), Sample { ..second, start: 0 }.text()] {
    check_join(base, start, path, style)
    check_confine(base, start, path, style)

    // A target that's reached without a jump always has a route.
    end = start.after(path, style) else continue
    if reached(path, style)?.has_jumped == false {
      route = relative(base, join(base, path, style), style)
      expect start.after(route, style)?.place() == end.place()
    }
  }
}

// The model of a map is its list of pairs, which is searched from end to end. It compares the texts
// that `clean` gives, which the tests above have checked.

fn opposite(style: Style) -> Style {
  if style == :windows { :posix } else { :windows }
}

fn separator_of(style: Style) -> Text {
  if style == :windows { `\` } else { "/" }
}

fn is_absolute(cleaned: Str, style: Style) -> Bool {
  if style == :posix { return cleaned.starts_with("/") }
  cleaned.starts_with(`\\`) or (cleaned[0].is_letter() and cleaned.bytes[1..].starts_with(`:\`))
}

// Returns a clean path with one separator at its end.
fn as_folder(cleaned: Str, style: Style) -> Text {
  cleaned.trim_suffix(separator_of(style)) + separator_of(style)
}

fn folder_of(pair: (Text, Text), style: Style) -> Text {
  as_folder(clean(if style == :windows { pair.0 } else { pair.1 }, style), style)
}

const stand_ins: List<(Text, Text)> = [
  (`"`, "\u{f022}"),
  ("*", "\u{f02a}"),
  (":", "\u{f03a}"),
  ("<", "\u{f03c}"),
  (">", "\u{f03e}"),
  ("?", "\u{f03f}"),
  ("|", "\u{f07c}"),
]

fn carried(name: Str, style: Style) -> Text {
  var text: Text = name
  for (posix, windows) in stand_ins {
    text = if style == :posix { text.replace(posix, windows) } else { text.replace(windows, posix) }
  }

  text
}

// The model judges a name as Windows would have it.
fn is_portable(given: Str, style: Style) -> Bool {
  name: Text = if style == :posix { carried(given, style) } else { given }
  not is_odd(name, :windows)
    and name.chars.all(char => char >= ' ' and not `\<>:"|?*`.contains("{char}"))
    and name.chars.all(char => char < '\u{10fe80}' or char > '\u{10feff}')
    and name.trim_end_chars(" ").trim_end_chars(".") == name
}

// Returns the map, if the model agrees that there is one.
fn checked_map(pairs: [(Text, Text)]) -> PathMap? {
  for index, pair in pairs {
    position = index + 1
    windows = clean(pair.0, :windows) catch problem {
      expect path_map(pairs) fails bad
        and bad.position == position
        and bad.reason == :malformed(problem)
      return none
    }

    if not is_absolute(windows, :windows) or not pair.1.starts_with("/") {
      expect path_map(pairs) fails bad and bad.position == position and bad.reason == :not_absolute
      return none
    }

    for style in Style.all {
      if pairs[..index].any(earlier => folder_of(earlier, style) == folder_of(pair, style)) {
        expect path_map(pairs) fails bad
          and bad.position == position
          and bad.reason == :repeated_folder
        return none
      }
    }
  }

  path_map(pairs)
}

fn check_translate(pairs: [(Text, Text)], map: PathMap, path: Str, style: Style) {
  other = opposite(style)
  cleaned = clean(path, style) catch problem {
    expect translate(map, path, style) fails pathclean.BadRoot(given) and given == problem
    return
  }

  var rest = as_folder(cleaned, style), start = ""
  if is_absolute(cleaned, style) {
    covering = pairs.filter(pair => rest.starts_with(folder_of(pair, style)))
    used = covering.max_by(pair => folder_of(pair, style).size) else {
      expect translate(map, path, style) fails :no_pair
      return
    }

    rest = rest[folder_of(used, style).size..]
    start = folder_of(used, other)
  } else if reached(path, style)?.has_jumped == true {
    expect translate(map, path, style) fails :needs_current_folder
    return
  }

  steps = parts_of(rest, style).filter(part => part is not "" | ".")
  if steps.first_where(step => step != ".." and not is_portable(step, style)) is some(name) {
    expect translate(map, path, style) fails :unportable_name(refused) and refused == name
    return
  }

  answer = clean(start + carried(steps.join(separator_of(other)), style), other)
  for pair in pairs {
    folder = folder_of(pair, other)
    if folder.size > start.size and as_folder(answer, other).starts_with(folder) {
      expect translate(map, path, style) fails :hidden
      return
    }
  }

  // What's left is only refused if it wouldn't come back.
  if steps.first_where(step => carried(carried(step, style), other) != step) is some(name) {
    expect translate(map, path, style) fails :unportable_name(refused) and refused == name
    return
  }

  expect translate(map, path, style) == answer
  expect translate(map, answer, other) == cleaned
  expect is_absolute(answer, other) == (start != "")
  if start == "" {
    expect (confine("", answer, other) succeeds) == (confine("", path, style) succeeds)
  }
}

test "translation agrees with the model on every small map, in every order" {
  set_time_limit(120s)
  windows = [`C:\`, "c:/a", `C:\a\a\`, "//host/a"]
  var choices = List<(Text, Text)>()
  for folder in windows {
    for posix in ["/", "/a", "/a/a"] { choices.push((folder, posix)) }
  }

  steps = texts_of(["a/", "aa/"], 3)
  first = choices[each(0..12)]
  for second in choices {
    for third in choices {
      pairs = [first, second, third]
      map = checked_map(pairs) else continue
      for rest in steps {
        check_translate(pairs, map, "/{rest}", :posix)
        for root in [`C:\`, `\\HOST\a\`] { check_translate(pairs, map, root + rest, :windows) }
      }
    }
  }
}

test "translation agrees with the model on every short path, and on unusual names" {
  set_time_limit(120s)
  style = each(Style.all)
  pairs: List<(Text, Text)> = [(`C:\`, "/a"), (`C:\a`, "/"), ("//Büro 1/My Files/a.", `/a/c:\`)]
  map = path_map(pairs)
  for path in short_paths(4) + rooted_paths() { check_translate(pairs, map, path, style) }
  for start in starts + ["//Büro 1/My Files/a./", `/a/c:\/`] {
    for first in names {
      for name in names { check_translate(pairs, map, "{start}{first}/{name}", style) }
    }
  }
}

test "translation agrees with the model on short paths of reserved characters and stand-ins" {
  set_time_limit(120s)
  style = each(Style.all)
  pairs: List<(Text, Text)> = [
    (`C:\`, "/"),
    ("C:/\u{f03a}", "/\u{f03f}"),
    (`C:\?`, "/:"),
    ("C:/nul:", "/\u{f03a}/?"),
  ]

  map = path_map(pairs)
  for rest in texts_of(["/", ":", "?", "\u{f03a}", "\u{f03f}", "\u{f02f}", ".", " ", "nul"], 4) {
    for root in ["", "/", "c:/"] { check_translate(pairs, map, root + rest, style) }
  }
}

test "translation agrees with the model on generated maps and paths" (
  folders: List<(Sample, Sample)>,
  sample: Sample,
  style: Style,
) {
  // A bad pair is checked and then left out, so that the map can grow.
  var pairs = List<(Text, Text)>()
  for (windows, posix) in folders {
    for pair in [(windows.text(), posix.text()), ("C:/{windows.text()}", "/{posix.text()}")] {
      pairs.push(pair)
      if checked_map(pairs) is none { _ = pairs.pop() }
    }
  }

  map = path_map(pairs)
  check_translate(pairs, map, sample.text(), style)
  rest = Sample { ..sample, start: 0 }.text()
  for pair in pairs {
    check_translate(pairs, map, folder_of(pair, style) + rest, style)
  }
}
