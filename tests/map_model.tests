// Compares `path_map` and `translate` with a list of pairs that's searched from end to end. This
// model compares the texts that `clean` gives, which shell_model.tests checks.
import pathclean { PathMap, Style, clean, confine, path_map, translate }
import ./samples { Sample, names, rooted_paths, short_paths, starts, texts_of }
import ./shell_model { is_unsafe, parts_of, reached }

fn opposite(style: Style) -> Style {
  if style == :windows { :posix } else { :windows }
}

fn separator_of(style: Style) -> Text {
  if style == :windows { `\` } else { "/" }
}

fn is_absolute(cleaned: Str, style: Style) -> Bool {
  if style == :posix { return cleaned.starts_with("/") }
  cleaned.starts_with(`\\`) or (cleaned[0].is_letter() and cleaned.bytes[1..].starts_with(`:\`))
}

// Returns a clean path with one separator at its end.
fn as_folder(cleaned: Str, style: Style) -> Text {
  cleaned.trim_suffix(separator_of(style)) + separator_of(style)
}

fn folder_of(pair: (Text, Text), style: Style) -> Text {
  as_folder(clean(if style == :windows { pair.0 } else { pair.1 }, style), style)
}

const stand_ins: List<(Text, Text)> = [
  (`"`, "\u{f022}"),
  ("*", "\u{f02a}"),
  (":", "\u{f03a}"),
  ("<", "\u{f03c}"),
  (">", "\u{f03e}"),
  ("?", "\u{f03f}"),
  ("|", "\u{f07c}"),
]

fn carried(name: Str, style: Style) -> Text {
  var text: Text = name
  for (posix, windows) in stand_ins {
    text = if style == :posix { text.replace(posix, windows) } else { text.replace(windows, posix) }
  }

  text
}

// The model judges a name as Windows would have it.
fn is_portable(given: Str, style: Style) -> Bool {
  name: Text = if style == :posix { carried(given, style) } else { given }
  not is_unsafe(name, :windows)
    and name.chars.all(char => char >= ' ' and not `\<>:"|?*`.contains("{char}"))
    and name.chars.all(char => char < '\u{10fe80}' or char > '\u{10feff}')
    and name.trim_end_chars(" ").trim_end_chars(".") == name
}

// Returns the map, if the model agrees that there is one.
fn checked_map(pairs: [(Text, Text)]) -> PathMap? {
  for index, pair in pairs {
    position = index + 1
    windows = clean(pair.0, :windows) catch problem {
      expect path_map(pairs) fails bad
        and bad.position == position
        and bad.reason == :malformed(problem)
      return none
    }

    if not is_absolute(windows, :windows) or not pair.1.starts_with("/") {
      expect path_map(pairs) fails bad and bad.position == position and bad.reason == :not_absolute
      return none
    }

    for style in Style.all {
      if pairs[..index].any(earlier => folder_of(earlier, style) == folder_of(pair, style)) {
        expect path_map(pairs) fails bad
          and bad.position == position
          and bad.reason == :repeated_folder
        return none
      }
    }
  }

  path_map(pairs)
}

fn check_translate(pairs: [(Text, Text)], map: PathMap, path: Str, style: Style) {
  other = opposite(style)
  cleaned = clean(path, style) catch problem {
    expect translate(map, path, style) fails pathclean.BadRoot(given) and given == problem
    return
  }

  var rest = as_folder(cleaned, style), start = ""
  if is_absolute(cleaned, style) {
    covering = pairs.filter(pair => rest.starts_with(folder_of(pair, style)))
    used = covering.max_by(pair => folder_of(pair, style).size) else {
      expect translate(map, path, style) fails :no_pair
      return
    }

    rest = rest[folder_of(used, style).size..]
    start = folder_of(used, other)
  } else if reached(path, style)?.has_jumped == true {
    expect translate(map, path, style) fails :needs_current_folder
    return
  }

  steps = parts_of(rest, style).filter(part => part is not "" | ".")
  if steps.first_where(step => step != ".." and not is_portable(step, style)) is some(name) {
    expect translate(map, path, style) fails :unportable_name(refused) and refused == name
    return
  }

  answer = clean(start + carried(steps.join(separator_of(other)), style), other)
  for pair in pairs {
    folder = folder_of(pair, other)
    if folder.size > start.size and as_folder(answer, other).starts_with(folder) {
      expect translate(map, path, style) fails :hidden
      return
    }
  }

  // What's left is only refused if it wouldn't come back.
  if steps.first_where(step => carried(carried(step, style), other) != step) is some(name) {
    expect translate(map, path, style) fails :unportable_name(refused) and refused == name
    return
  }

  expect translate(map, path, style) == answer
  expect translate(map, answer, other) == cleaned
  expect is_absolute(answer, other) == (start != "")
  if start == "" {
    expect (confine("", answer, other) succeeds) == (confine("", path, style) succeeds)
  }
}

test "translation agrees with the model on every small map, in every order" {
  set_time_limit(120s)
  windows = [`C:\`, "c:/a", `C:\a\a\`, "//host/a"]
  var choices = List<(Text, Text)>()
  for folder in windows {
    for posix in ["/", "/a", "/a/a"] { choices.push((folder, posix)) }
  }

  steps = texts_of(["a/", "aa/"], 3)
  first = choices[each(0..12)]
  for second in choices {
    for third in choices {
      pairs = [first, second, third]
      map = checked_map(pairs) else continue
      for rest in steps {
        check_translate(pairs, map, "/{rest}", :posix)
        for root in [`C:\`, `\\HOST\a\`] { check_translate(pairs, map, root + rest, :windows) }
      }
    }
  }
}

test "translation agrees with the model on every short path, and on unusual names" {
  set_time_limit(120s)
  style = each(Style.all)
  pairs: List<(Text, Text)> = [(`C:\`, "/a"), (`C:\a`, "/"), ("//Büro 1/My Files/a.", `/a/c:\`)]
  map = path_map(pairs)
  for path in short_paths(4) + rooted_paths() { check_translate(pairs, map, path, style) }
  for start in starts + ["//Büro 1/My Files/a./", `/a/c:\/`] {
    for first in names {
      for name in names { check_translate(pairs, map, "{start}{first}/{name}", style) }
    }
  }
}

test "translation agrees with the model on short paths of reserved characters and stand-ins" {
  set_time_limit(120s)
  style = each(Style.all)
  pairs: List<(Text, Text)> = [
    (`C:\`, "/"),
    ("C:/\u{f03a}", "/\u{f03f}"),
    (`C:\?`, "/:"),
    ("C:/nul:", "/\u{f03a}/?"),
  ]

  map = path_map(pairs)
  for rest in texts_of(["/", ":", "?", "\u{f03a}", "\u{f03f}", "\u{f02f}", ".", " ", "nul"], 4) {
    for root in ["", "/", "c:/"] { check_translate(pairs, map, root + rest, style) }
  }
}

test "translation agrees with the model on generated maps and paths" (
  folders: List<(Sample, Sample)>,
  sample: Sample,
  style: Style,
) {
  // A bad pair is checked and then left out, so that the map can grow.
  var pairs = List<(Text, Text)>()
  for (windows, posix) in folders {
    for pair in [(windows.text(), posix.text()), ("C:/{windows.text()}", "/{posix.text()}")] {
      pairs.push(pair)
      if checked_map(pairs) is none { _ = pairs.pop() }
    }
  }

  map = path_map(pairs)
  check_translate(pairs, map, sample.text(), style)
  rest = Sample { ..sample, start: 0 }.text()
  for pair in pairs {
    check_translate(pairs, map, folder_of(pair, style) + rest, style)
  }
}
